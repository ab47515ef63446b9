// Tests that a backlog's memory is given back. It takes 2 GB, and reads its size as on Linux.
#include <stdio.h>
#include <stdlib.h>
#include <unistd.h>

#include "check.h"
#include "phosphor.h"

static const int64_t SECOND = 1000000000, HOUR = 3600 * SECOND, MEGABYTE = 1000000;

static int64_t process_size(void) {
  FILE *file = fopen("/proc/self/statm", "r");
  long pages;
  CHECK(file && fscanf(file, "%*d %ld", &pages) == 1);
  fclose(file);
  return pages * sysconf(_SC_PAGESIZE);
}

static phosphor_Display new_display(phosphor_Settings settings) {
  phosphor_DisplayOrBadSetting made = phosphor_Display_new(&settings);
  CHECK(made.kind == phosphor_DisplayOrBadSetting_ok);
  return made.ok;
}

static void submit(phosphor_Display *display, const phosphor_Command *commands, size_t count) {
  phosphor_CommandSlice batch = {commands, count};
  CHECK(phosphor_Display_submit(display, batch).kind == phosphor_NothingOrBadCommand_ok);
}

static phosphor_Report advance(phosphor_Display *display, int64_t until) {
  phosphor_ReportOrBadFrame frame = phosphor_Display_advance(display, until);
  CHECK(frame.kind == phosphor_ReportOrBadFrame_ok);
  return frame.ok;
}

static void test_the_process_shrinks_after_ten_million_lines(void) {
  enum { LINES = 10000000, BATCH = 1000, SIDE = 1024 };
  phosphor_Display display = new_display(phosphor_default_settings());
  int64_t frames = 1, finished = 0;
  advance(&display, SECOND / 60);
  int64_t at_first = process_size();

  static phosphor_Command batch[BATCH];
  for (int i = 0; i < BATCH; i++) {
    int x = BATCH / 2 - abs(i + 1 - BATCH / 2);
    batch[i] = (phosphor_Command){.action = phosphor_Action_line, .x = x, .intensity = 255};
  }
  for (int i = 0; i < LINES / BATCH; i++) submit(&display, batch, BATCH);
  phosphor_Command dot = {.due = HOUR, .action = phosphor_Action_dot, .x = 700, .y = 700,
                          .intensity = 255, .duration = 1000};
  submit(&display, &dot, 1);

  phosphor_Report report;
  do {
    report = advance(&display, ++frames * SECOND / 60);
    finished += report.finished;
  } while (report.pending > 1);
  for (int i = 0; i < 60; i++) finished += advance(&display, ++frames * SECOND / 60).finished;
  CHECK(finished == LINES);
  CHECK(process_size() - at_first < 50 * MEGABYTE);

  static phosphor_Light light[SIDE * SIDE];
  for (int is_due = 0; is_due <= 1; is_due++) {
    report = advance(&display, HOUR + is_due * SECOND / 60);
    CHECK(report.finished == is_due && report.pending == !is_due);
    phosphor_MutableLightSlice image = {light, SIDE * SIDE};
    CHECK(phosphor_Display_read_light(&display, image).kind == phosphor_NothingOrBadBuffer_ok);
    CHECK((light[(SIDE - 1 - dot.y) * SIDE + dot.x].blue > 0) == is_due);
  }
  phosphor_drop_Display(&display);
}

int main(void) {
  test_the_process_shrinks_after_ten_million_lines();
  puts("The tests of memory passed.");
}
