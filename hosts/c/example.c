#include <stdio.h>
#include "phosphor.h"

int main(void) {
  phosphor_Settings settings = phosphor_default_settings();  // 1024 by 1024, at 60 Hz
  phosphor_DisplayOrBadSetting made = phosphor_Display_new(&settings);
  if (made.kind != phosphor_DisplayOrBadSetting_ok) return 1;
  phosphor_Display *display = &made.ok;

  phosphor_Command commands[] = {
      {.due = 0, .action = phosphor_Action_move, .x = 100, .y = 100},
      {.due = 0, .action = phosphor_Action_line, .x = 900, .y = 700, .intensity = 255},
  };
  phosphor_CommandSlice batch = {commands, 2};
  if (phosphor_Display_submit(display, batch).kind != phosphor_NothingOrBadCommand_ok) return 1;

  // Once for each of your frames, pass the time at which it ends, in nanoseconds.
  phosphor_ReportOrBadFrame report = phosphor_Display_advance(display, 16666667);
  if (report.kind != phosphor_ReportOrBadFrame_ok) return 1;
  printf("%d drawn, %s\n", (int)report.ok.finished, report.ok.is_behind ? "behind" : "on time");

  static uint32_t pixels[1024 * 1024];
  phosphor_MutableU32Slice image = {pixels, 1024 * 1024};
  phosphor_NothingOrBadBuffer read = phosphor_Display_read_pixels(display, image, 1024);
  if (read.kind != phosphor_NothingOrBadBuffer_ok) return 1;

  phosphor_drop_Display(display);
}
