// Submits commands as a player might read them from a damaged recording.
#include <stdio.h>

#include "check.h"
#include "phosphor.h"

// The next number after those of the other reasons.
enum { UNKNOWN_ACTION = 3 };

static phosphor_Display new_display(phosphor_Settings settings) {
  phosphor_DisplayOrBadSetting made = phosphor_Display_new(&settings);
  CHECK(made.kind == phosphor_DisplayOrBadSetting_ok);
  return made.ok;
}

static phosphor_NothingOrBadCommand submit(phosphor_Display *display,
                                           const phosphor_Command *commands, size_t count) {
  return phosphor_Display_submit(display, (phosphor_CommandSlice){commands, count});
}

static bool is_refusal(phosphor_NothingOrBadCommand answer, int64_t index, phosphor_Reason reason) {
  return answer.kind == phosphor_NothingOrBadCommand_failed && answer.failed.index == index &&
         answer.failed.reason == reason;
}

static phosphor_Report advance(phosphor_Display *display, int64_t until) {
  phosphor_ReportOrBadFrame frame = phosphor_Display_advance(display, until);
  CHECK(frame.kind == phosphor_ReportOrBadFrame_ok);
  return frame.ok;
}

static void test_actions_and_reasons_keep_their_numbers(void) {
  phosphor_Action actions[] = {phosphor_Action_move, phosphor_Action_line, phosphor_Action_dot};
  phosphor_Reason reasons[] = {phosphor_Reason_negative_time, phosphor_Reason_out_of_order,
                               phosphor_Reason_past_end_of_clock, UNKNOWN_ACTION};
  for (int i = 0; i < 3; i++) CHECK(actions[i] == i);
  for (int i = 0; i < 4; i++) CHECK(reasons[i] == i);
}

static void test_an_unknown_action_is_refused_and_changes_nothing(void) {
  phosphor_Settings settings = phosphor_default_settings();
  phosphor_Display display = new_display(settings);
  phosphor_Command move = {.action = phosphor_Action_move, .x = 100, .y = 100};
  phosphor_Command line = {.action = phosphor_Action_line, .x = 300, .y = 100, .intensity = 255};
  for (int action = 3; action <= 255; action++) {
    phosphor_Command damaged = {.action = action, .x = 200, .y = 100, .intensity = 255};
    CHECK(is_refusal(submit(&display, (phosphor_Command[]){move, damaged, line}, 3), 1,
                     UNKNOWN_ACTION));
    CHECK(phosphor_Display_free_at(&display) == 0);
  }

  phosphor_Report report = advance(&display, settings.refresh_period);
  CHECK(report.finished == 0 && report.pending == 0);
  enum { SIDE = 1024, PIXELS = SIDE * SIDE };
  static uint32_t pixels[PIXELS];
  phosphor_MutableU32Slice image = {pixels, PIXELS};
  CHECK(phosphor_Display_read_pixels(&display, image, SIDE).kind == phosphor_NothingOrBadBuffer_ok);
  for (int i = 0; i < PIXELS; i++) CHECK(pixels[i] == 0xff000000);

  CHECK(submit(&display, (phosphor_Command[]){move, line}, 2).kind ==
        phosphor_NothingOrBadCommand_ok);
  CHECK(phosphor_Display_hold_pen(&display, 200, 100, 5).kind == phosphor_NothingOrBadPen_ok);
  advance(&display, 2 * settings.refresh_period);
  phosphor_Hit hit;
  phosphor_MutableHitSlice hits = {&hit, 1};
  CHECK(phosphor_Display_read_hits(&display, hits).kind == phosphor_NothingOrBadBuffer_ok);
  CHECK(phosphor_Display_hit_count(&display) == 1 && hit.number == 1);
  phosphor_drop_Display(&display);
}

static void test_the_first_bad_command_is_named_and_its_action_comes_first(void) {
  phosphor_Display display = new_display(phosphor_default_settings());
  phosphor_Command move = {.due = 5, .action = phosphor_Action_move};
  phosphor_Command negative = {.due = 5, .action = phosphor_Action_line, .duration = -1};
  phosphor_Command damaged = {.due = 5, .action = 3};
  CHECK(is_refusal(submit(&display, (phosphor_Command[]){move, negative, damaged}, 3), 1,
                   phosphor_Reason_negative_time));
  CHECK(is_refusal(submit(&display, (phosphor_Command[]){move, damaged, negative}, 3), 1,
                   UNKNOWN_ACTION));

  damaged.due = -1;
  CHECK(is_refusal(submit(&display, &damaged, 1), 0, UNKNOWN_ACTION));
  phosphor_drop_Display(&display);
}

int main(void) {
  test_actions_and_reasons_keep_their_numbers();
  test_an_unknown_action_is_refused_and_changes_nothing();
  test_the_first_bad_command_is_named_and_its_action_comes_first();
  puts("The tests of damaged commands passed.");
}
