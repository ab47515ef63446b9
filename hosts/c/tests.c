// Tests the library through its header, as a player would call it.
#include <stdio.h>
#include <stdlib.h>

#include "phosphor.h"

#define CHECK(condition)                                                      \
  do {                                                                        \
    if (!(condition)) {                                                       \
      fprintf(stderr, "%s:%d: failed: %s\n", __FILE__, __LINE__, #condition); \
      exit(1);                                                                \
    }                                                                         \
  } while (0)

static const int64_t MILLISECOND = 1000000;

static phosphor_Display new_display(void) {
  phosphor_Settings settings = phosphor_default_settings();
  phosphor_DisplayOrBadSetting made = phosphor_Display_new(&settings);
  CHECK(made.kind == phosphor_DisplayOrBadSetting_ok);
  return made.ok;
}

static void submit(phosphor_Display *display, phosphor_Action action, int32_t x, int32_t y) {
  phosphor_Command command = {.action = action, .x = x, .y = y, .intensity = 255};
  phosphor_CommandSlice batch = {&command, 1};
  CHECK(phosphor_Display_submit(display, batch).kind == phosphor_NothingOrBadCommand_ok);
}

static phosphor_Report advance(phosphor_Display *display, int64_t until) {
  phosphor_ReportOrBadFrame frame = phosphor_Display_advance(display, until);
  CHECK(frame.kind == phosphor_ReportOrBadFrame_ok);
  return frame.ok;
}

static void test_a_long_picture_falls_behind_and_is_finished(void) {
  phosphor_Display display = new_display();
  for (int i = 0; i < 40; i++) submit(&display, phosphor_Action_line, i % 2 ? 0 : 1000, 0);
  CHECK(phosphor_Display_free_at(&display) == 40 * MILLISECOND);

  phosphor_Report report = advance(&display, 16 * MILLISECOND);
  CHECK(report.finished == 16 && report.pending == 24 && !report.is_behind);
  report = advance(&display, 48 * MILLISECOND);
  CHECK(report.finished == 24 && report.pending == 0 && report.is_behind);
  CHECK(report.lag == 40 * MILLISECOND);
  CHECK(!advance(&display, 64 * MILLISECOND).is_behind);
  phosphor_drop_Display(&display);
}

static void test_mistakes_are_refused_and_change_nothing(void) {
  phosphor_Settings settings = phosphor_default_settings();
  settings.draw_speed = 0;
  phosphor_DisplayOrBadSetting made = phosphor_Display_new(&settings);
  CHECK(made.kind == phosphor_DisplayOrBadSetting_failed);
  CHECK(made.failed == phosphor_BadSetting_speed);

  phosphor_Display display = new_display();
  phosphor_Command backward[] = {{.due = 2}, {.due = 1}};
  phosphor_NothingOrBadCommand submitted =
      phosphor_Display_submit(&display, (phosphor_CommandSlice){backward, 2});
  CHECK(submitted.kind == phosphor_NothingOrBadCommand_failed);
  CHECK(submitted.failed.index == 1 && submitted.failed.reason == phosphor_Reason_out_of_order);

  CHECK(phosphor_Display_advance(&display, -1).kind == phosphor_ReportOrBadFrame_failed);
  phosphor_Report report = advance(&display, MILLISECOND);
  CHECK(report.finished == 0 && report.pending == 0);
  phosphor_drop_Display(&display);
}

int main(void) {
  test_a_long_picture_falls_behind_and_is_finished();
  test_mistakes_are_refused_and_change_nothing();
  puts("The C tests passed.");
}
