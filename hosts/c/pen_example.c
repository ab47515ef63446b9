// Turns up the beam's speeds, and then watches a line with the light pen.
#include <stdio.h>
#include <stdlib.h>
#include "phosphor.h"

int main(void) {
  phosphor_Settings settings = phosphor_default_settings();
  phosphor_DisplayOrBadSetting made = phosphor_Display_new(&settings);
  if (made.kind != phosphor_DisplayOrBadSetting_ok) return 1;
  phosphor_Display *display = &made.ok;

  // This is for the commands that are submitted afterward.
  phosphor_NothingOrBadSetting changed =
      phosphor_Display_set_speeds(display, 4 * settings.draw_speed, 4 * settings.move_speed);
  if (changed.kind != phosphor_NothingOrBadSetting_ok) return 1;

  phosphor_Command commands[] = {
      {.due = 0, .action = phosphor_Action_move, .x = 100, .y = 100},
      {.due = 0, .action = phosphor_Action_line, .x = 900, .y = 700, .intensity = 255},
  };
  phosphor_CommandSlice batch = {commands, 2};
  if (phosphor_Display_submit(display, batch).kind != phosphor_NothingOrBadCommand_ok) return 1;

  // The pen's center is the grid point (500, 400), and its radius is 10.
  phosphor_NothingOrBadPen held = phosphor_Display_hold_pen(display, 500, 400, 10);
  if (held.kind != phosphor_NothingOrBadPen_ok) return 1;

  // If your machine can't wait for the frame, ask for the next hit of command 1 or a later one.
  phosphor_HitOrNone coming = phosphor_Display_next_hit(display, 1);
  if (coming.is_some) printf("a hit is coming at %lld ns\n", (long long)coming.value.time);

  if (phosphor_Display_advance(display, 16666667).kind != phosphor_ReportOrBadFrame_ok) return 1;

  size_t count = phosphor_Display_hit_count(display);
  phosphor_MutableHitSlice hits = {calloc(count, sizeof(phosphor_Hit)), count};
  if (count > 0 && !hits.data) return 1;
  if (phosphor_Display_read_hits(display, hits).kind != phosphor_NothingOrBadBuffer_ok) return 1;
  for (size_t i = 0; i < count; i++) {
    phosphor_Hit hit = hits.data[i];
    printf("command %lld was hit at (%d, %d)\n", (long long)hit.number, hit.x, hit.y);
  }

  free(hits.data);
  phosphor_drop_Display(display);
}
