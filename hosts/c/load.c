// Keeps the beam busy with a long backlog, checks that every line gets drawn, and prints the time
// that a frame takes. With the argument "largest", it tries the largest image, which needs 9 GiB.
#include <stdio.h>
#include <stdlib.h>
#include <string.h>
#include <time.h>

#include "check.h"
#include "phosphor.h"

// A zigzag whose lines run `step` units across and up, and turn back at the edges.
static void submit_zigzag(phosphor_Display *display, int lines, int step) {
  phosphor_Command *commands = malloc(lines * sizeof *commands);
  CHECK(commands);
  for (int i = 0; i < lines; i++) {
    int x = abs((i * step + 1021) % 2042 - 1021), y = abs((i * step + 997) % 1994 - 997);
    commands[i] = (phosphor_Command){.action = phosphor_Action_line, .x = x, .y = y, .intensity = 99};
  }

  phosphor_CommandSlice batch = {commands, lines};
  CHECK(phosphor_Display_submit(display, batch).kind == phosphor_NothingOrBadCommand_ok);
  free(commands);
}

static void run(int width, int height, int speed, int lines, int step) {
  phosphor_Settings settings = phosphor_default_settings();
  settings.image_width = width;
  settings.image_height = height;
  settings.draw_speed = speed;
  phosphor_DisplayOrBadSetting made = phosphor_Display_new(&settings);
  CHECK(made.kind == phosphor_DisplayOrBadSetting_ok);

  size_t pixels = (size_t)width * height;
  phosphor_MutableU32Slice image = {calloc(pixels, sizeof(uint32_t)), pixels};
  CHECK(image.data);
  submit_zigzag(&made.ok, lines, step);

  clock_t start = clock();
  int64_t end = phosphor_Display_free_at(&made.ok), finished = 0;
  int frames = 0;
  while (frames * settings.refresh_period < end) {
    int64_t until = ++frames * settings.refresh_period;
    phosphor_ReportOrBadFrame report = phosphor_Display_advance(&made.ok, until);
    CHECK(report.kind == phosphor_ReportOrBadFrame_ok);
    finished += report.ok.finished;
    CHECK(finished + report.ok.pending == lines && report.ok.is_behind == (frames > 1));

    phosphor_NothingOrBadBuffer read = phosphor_Display_read_pixels(&made.ok, image, width);
    CHECK(read.kind == phosphor_NothingOrBadBuffer_ok);
  }

  CHECK(finished == lines);
  printf("%5d x %5d pixels, %8d units/s, %7d lines: %6.1f ms a frame\n", width, height, speed,
         lines, 1000.0 * (clock() - start) / CLOCKS_PER_SEC / frames);
  free(image.data);
  phosphor_drop_Display(&made.ok);
}

int main(int argc, char **argv) {
  if (argc > 1) {
    CHECK(argc == 2 && strcmp(argv[1], "largest") == 0);
    run(phosphor_max_image_side, phosphor_max_image_side, 1000000, 100, 300);
    return 0;
  }

  run(1024, 1024, 1000000, 3000, 300);
  run(1024, 1024, 1000000, 1000000, 1);
  run(1024, 1024, 5000000, 15000, 300);
  run(2160, 2160, 1000000, 3000, 300);
  run(phosphor_max_image_side, 64, 1000000, 300, 300);
  run(64, phosphor_max_image_side, 1000000, 300, 300);
}
