// Keeps the beam busy with a long backlog, checks that every line gets drawn, and prints the time
// that a frame takes. With the argument "largest", it tries the largest image, which needs 9 GiB.
// With "spots", it tries wider spots.
#include <stdio.h>
#include <stdlib.h>
#include <string.h>
#include <time.h>

#include "calls.h"
#include "check.h"
#include "phosphor.h"

// A zigzag whose lines run `step` units across and up, and turn back at the edges.
static void submit_zigzag(phosphor_Display *display, int lines, int step) {
  phosphor_Command *commands = malloc(lines * sizeof *commands);
  CHECK(commands);
  for (int i = 0; i < lines; i++) {
    int x = abs((i * step + 1021) % 2042 - 1021), y = abs((i * step + 997) % 1994 - 997);
    commands[i] = (phosphor_Command){.action = phosphor_Action_line, .x = x, .y = y, .intensity = 99};
  }

  submit(display, commands, lines);
  free(commands);
}

static void run(int width, int height, int speed, int lines, int step) {
  phosphor_Settings settings = phosphor_default_settings();
  settings.image_width = width;
  settings.image_height = height;
  settings.draw_speed = speed;
  phosphor_Display display = new_display(settings);

  size_t size = (size_t)width * height;
  uint32_t *pixels = calloc(size, sizeof *pixels);
  CHECK(pixels);
  submit_zigzag(&display, lines, step);

  clock_t start = clock();
  int64_t end = phosphor_Display_free_at(&display), finished = 0;
  int frames = 0;
  while (frames * settings.refresh_period < end) {
    phosphor_Report report = advance(&display, ++frames * settings.refresh_period);
    finished += report.finished;
    CHECK(finished + report.pending == lines && report.is_behind == (frames > 1));
    read_pixels(&display, pixels, size, width);
  }

  CHECK(finished == lines);
  printf("%5d x %5d pixels, %8d units/s, %7d lines: %6.1f ms a frame\n", width, height, speed,
         lines, 1000.0 * (clock() - start) / CLOCKS_PER_SEC / frames);
  free(pixels);
  phosphor_drop_Display(&display);
}

// The milliseconds that a frame takes, in which lines of this length cover 16,000 units of one row.
static double time_with_spot(double spot_width, int length) {
  enum { UNITS = 16000, SIDE = 1024, FRAMES = 3 };
  phosphor_Settings settings = phosphor_default_settings();
  settings.spot_width = spot_width;
  phosphor_Display display = new_display(settings);

  static phosphor_Command picture[1 + UNITS];
  static uint32_t pixels[SIDE * SIDE];
  size_t size = 1 + UNITS / length;
  for (size_t i = 0; i < size; i++) {
    int x = 112 + abs((int)i * length % 1600 - 800);
    phosphor_Action action = i == 0 ? phosphor_Action_move : phosphor_Action_line;
    picture[i] = (phosphor_Command){.action = action, .x = x, .y = 512, .intensity = 255};
  }

  // Frame 0 isn't timed, since it's the first to touch the display's memory.
  clock_t start = 0;
  for (int frame = 0; frame <= FRAMES; frame++) {
    if (frame == 1) start = clock();
    submit(&display, picture, size);
    CHECK(advance(&display, (frame + 1) * settings.refresh_period).pending == 0);
    read_pixels(&display, pixels, SIDE * SIDE, SIDE);
  }

  double time = 1000.0 * (clock() - start) / CLOCKS_PER_SEC / FRAMES;
  phosphor_drop_Display(&display);
  return time;
}

int main(int argc, char **argv) {
  if (argc == 2 && strcmp(argv[1], "spots") == 0) {
    for (int width = 2; width <= 128; width *= 4) {
      printf("a spot of %3d: %7.1f ms a frame with lines of 1 unit, %6.1f with lines of 800\n",
             width, time_with_spot(width, 1), time_with_spot(width, 800));
    }
    return 0;
  }

  if (argc > 1) {
    CHECK(argc == 2 && strcmp(argv[1], "largest") == 0);
    run(phosphor_max_image_side, phosphor_max_image_side, 1000000, 100, 300);
    return 0;
  }

  run(1024, 1024, 1000000, 3000, 300);
  run(1024, 1024, 1000000, 1000000, 1);
  run(1024, 1024, 5000000, 15000, 300);
  run(2160, 2160, 1000000, 3000, 300);
  run(phosphor_max_image_side, 64, 1000000, 300, 300);
  run(64, phosphor_max_image_side, 1000000, 300, 300);
}
