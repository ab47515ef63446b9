// Tests the library through its header, as a player would call it.
#include <math.h>
#include <stdio.h>
#include <stdlib.h>
#include <time.h>

#include "calls.h"
#include "check.h"
#include "mouse.h"
#include "phosphor.h"

enum { WIDTH = 64, HEIGHT = 48 };

static phosphor_Settings small_settings(void) {
  phosphor_Settings settings = phosphor_default_settings();
  settings.image_width = settings.grid_width = WIDTH;
  settings.image_height = settings.grid_height = HEIGHT;
  return settings;
}

static void submit_one(phosphor_Display *display, phosphor_Action action, int32_t x, int32_t y) {
  phosphor_Command command = {.action = action, .x = x, .y = y, .intensity = 255};
  submit(display, &command, 1);
}

static void test_a_long_picture_falls_behind_and_is_finished(void) {
  phosphor_Display display = new_display(small_settings());
  for (int i = 0; i < 40; i++) submit_one(&display, phosphor_Action_line, i % 2 ? 0 : 1000, 0);
  CHECK(phosphor_Display_free_at(&display) == 40 * MILLISECOND);

  phosphor_Report report = advance(&display, 16 * MILLISECOND);
  CHECK(report.finished == 16 && report.pending == 24 && !report.is_behind);
  report = advance(&display, 48 * MILLISECOND);
  CHECK(report.finished == 24 && report.pending == 0 && report.is_behind);
  CHECK(report.lag == 40 * MILLISECOND);
  report = advance(&display, 74 * MILLISECOND);
  CHECK(report.is_behind && report.lag == 0);
  CHECK(!advance(&display, 90 * MILLISECOND).is_behind);
  phosphor_drop_Display(&display);
}

// Sweeps along a row in strokes of one unit, at 60 frames a second, and adds up one glow's light.
static double light_of_strokes(int strokes, phosphor_Glow glow) {
  phosphor_Settings settings = small_settings();
  settings.fast = settings.slow = glow;
  phosphor_Display display = new_display(settings);
  submit_one(&display, phosphor_Action_move, 50, 20);
  for (int i = 1; i <= strokes; i++) {
    submit_one(&display, phosphor_Action_line, 10 + abs(i % 80 - 40), 20);
  }

  static phosphor_Light light[WIDTH * HEIGHT];
  int64_t frame = 16666667, faded = phosphor_Display_free_at(&display) + 4000 * MILLISECOND;
  double total = 0;
  for (int64_t until = frame; until < faded; until += frame) {
    advance(&display, until);
    read_light(&display, light, WIDTH * HEIGHT);
    for (int i = 0; i < WIDTH * HEIGHT; i++) total += light[i].red + light[i].green + light[i].blue;
  }
  phosphor_drop_Display(&display);
  return total;
}

// That's 16,667 strokes in a frame, and a lag that grows to three seconds.
static void test_millions_of_strokes_give_all_of_their_light(void) {
  const int strokes = 3000000;
  phosphor_Glow fast = phosphor_default_settings().fast, slow = phosphor_default_settings().slow;
  CHECK(fabs(light_of_strokes(strokes, fast) / (strokes * light_of_strokes(1, fast)) - 1) < 1e-6);
  CHECK(fabs(light_of_strokes(strokes, slow) / (strokes * light_of_strokes(1, slow)) - 1) < 1e-6);
}

// A line along every row, and past every edge, gives each pixel the light across one whole line.
static void test_every_pixel_of_a_large_image_is_lit_and_fades(void) {
  enum { COLUMNS = 1920, ROWS = 1200, PIXELS = COLUMNS * ROWS };
  phosphor_Settings settings = phosphor_default_settings();
  settings.image_width = settings.grid_width = COLUMNS;
  settings.image_height = settings.grid_height = ROWS;
  settings.refresh_period = 4000 * MILLISECOND;
  settings.fast = (phosphor_Glow){.decay = MILLISECOND, .red = 1};
  settings.slow = (phosphor_Glow){.decay = settings.refresh_period, .green = 1};
  phosphor_Display display = new_display(settings);

  for (int y = -5; y < ROWS + 5; y++) {
    submit_one(&display, phosphor_Action_move, -5, y);
    submit_one(&display, phosphor_Action_line, COLUMNS + 5, y);
  }

  static phosphor_Light frames[3][PIXELS];
  for (int frame = 0; frame < 3; frame++) {
    advance(&display, (frame + 1) * settings.refresh_period);
    read_light(&display, frames[frame], PIXELS);
  }

  const double bell_area = 1.064467, level = settings.brightness * settings.spot_width * bell_area;
  for (int i = 0; i < PIXELS; i++) {
    CHECK(fabs(frames[0][i].red / level - 1) < 0.005 && frames[1][i].red == 0);
    CHECK(fabs(frames[2][i].green / frames[1][i].green - exp(-1)) < 1e-6);
  }
  phosphor_drop_Display(&display);
}

static void test_a_line_flashes_blue_and_trails_green(void) {
  phosphor_Display display = new_display(small_settings());
  submit_one(&display, phosphor_Action_move, 10, 40);
  submit_one(&display, phosphor_Action_line, 50, 40);

  static phosphor_Light light[WIDTH * HEIGHT];
  const phosphor_Light *on_line = &light[(HEIGHT - 1 - 40) * WIDTH + 30];

  advance(&display, 16 * MILLISECOND);
  read_light(&display, light, WIDTH * HEIGHT);
  CHECK(on_line->blue > 1 && on_line->blue > on_line->green);

  advance(&display, 84 * MILLISECOND);
  advance(&display, 100 * MILLISECOND);
  read_light(&display, light, WIDTH * HEIGHT);
  CHECK(on_line->green > 0.01 && on_line->green > 10 * on_line->blue);
  phosphor_drop_Display(&display);
}

static void test_pixels_fill_their_rows_and_nothing_else(void) {
  phosphor_Display display = new_display(small_settings());
  submit_one(&display, phosphor_Action_move, 10, 40);
  submit_one(&display, phosphor_Action_line, 50, 40);
  advance(&display, 16 * MILLISECOND);

  enum { STRIDE = WIDTH + 3 };
  static uint32_t pixels[STRIDE * HEIGHT];
  read_pixels(&display, pixels, STRIDE * HEIGHT, STRIDE);

  const uint32_t black = 0xff000000;
  for (int y = 0; y < HEIGHT; y++) {
    for (int x = 0; x < STRIDE; x++) {
      uint32_t pixel = pixels[(HEIGHT - 1 - y) * STRIDE + x];
      if (x >= WIDTH) CHECK(pixel == 0);
      else if (y == 40 && abs(x - 30) <= 20) CHECK(pixel > black);
      else if (abs(y - 40) > 3 || abs(x - 30) > 23) CHECK(pixel == black);
    }
  }
  phosphor_drop_Display(&display);
}

static void test_mistakes_are_refused_and_change_nothing(void) {
  phosphor_Settings settings = phosphor_default_settings();
  settings.draw_speed = 0;
  phosphor_DisplayOrBadSetting made = phosphor_Display_new(&settings);
  CHECK(made.kind == phosphor_DisplayOrBadSetting_failed);
  CHECK(made.failed == phosphor_BadSetting_speed);

  phosphor_Display display = new_display(small_settings());
  phosphor_Command backward[] = {{.due = 2}, {.due = 1}};
  CHECK(is_refusal(try_submit(&display, backward, 2), 1, phosphor_Reason_out_of_order));

  CHECK(phosphor_Display_advance(&display, -1).kind == phosphor_ReportOrBadFrame_failed);
  phosphor_Report report = advance(&display, MILLISECOND);
  CHECK(report.finished == 0 && report.pending == 0);
  phosphor_drop_Display(&display);
}

// Each line takes 40 microseconds, and passes (20, 0).
static phosphor_Display display_with_sweeps(int lines) {
  phosphor_Display display = new_display(small_settings());
  for (int i = 0; i < lines; i++) submit_one(&display, phosphor_Action_line, i % 2 ? 0 : 40, 0);
  hold_pen(&display, 20, 0, 5);
  return display;
}

static bool is_hit_of_sweep(phosphor_Hit hit, int64_t number) {
  return hit.number == number && hit.time == number * 40000 + 15000 &&
         hit.x == (number % 2 ? 25 : 15) && hit.y == 0;
}

static void test_a_frame_can_have_a_million_hits(void) {
  enum { LINES = 1000000 };
  phosphor_Display display = display_with_sweeps(LINES);
  phosphor_NothingOrBadPen held = phosphor_Display_hold_pen(&display, 0, 0, 0);
  CHECK(held.kind == phosphor_NothingOrBadPen_failed && held.failed == phosphor_BadPen_radius);

  advance(&display, phosphor_Display_free_at(&display));
  phosphor_Display_lift_pen(&display);
  CHECK(phosphor_Display_hit_count(&display) == LINES);

  static phosphor_Hit hits[LINES];
  phosphor_NothingOrBadBuffer read =
      phosphor_Display_read_hits(&display, (phosphor_MutableHitSlice){hits, LINES - 1});
  CHECK(read.kind == phosphor_NothingOrBadBuffer_failed);
  CHECK(read.failed == phosphor_BadBuffer_too_small && hits[0].time == 0);

  read_hits(&display, hits, LINES);
  for (int i = 0; i < LINES; i++) CHECK(is_hit_of_sweep(hits[i], i));

  advance(&display, INT64_MAX);
  read_hits(&display, NULL, 0);
  CHECK(phosphor_Display_hit_count(&display) == 0);
  phosphor_drop_Display(&display);
}

// The best of several tries, since a busy machine can only make one slower.
static clock_t time_to_ask_about_newest(int waiting) {
  phosphor_Display display = display_with_sweeps(waiting);
  clock_t best = 0;
  for (int attempt = 0; attempt < 5; attempt++) {
    clock_t start = clock();
    for (int i = 0; i < 20000; i++) {
      phosphor_HitOrNone hit = phosphor_Display_next_hit(&display, waiting - 1);
      CHECK(hit.is_some && is_hit_of_sweep(hit.value, waiting - 1));
    }
    clock_t time = clock() - start;
    if (attempt == 0 || time < best) best = time;
  }

  CHECK(!phosphor_Display_next_hit(&display, waiting).is_some);
  phosphor_drop_Display(&display);
  return best;
}

// A walk along the queue would take thousands of times as long.
static void test_asking_about_the_newest_is_as_quick_with_a_million_waiting(void) {
  CHECK(time_to_ask_about_newest(1000000) < 5 * time_to_ask_about_newest(10));
}

// Runs a second of pictures that take 40 ms at the default speeds, and holds the machine for each.
// Returns how many frames of its second half were behind.
static int frames_behind(phosphor_Display *display, int second, int64_t *due) {
  int64_t refresh = phosphor_default_settings().refresh_period;
  int behind = 0;
  for (int frame = 1; frame <= 60; frame++) {
    int64_t until = (60 * second + frame) * refresh;
    while (*due < until) {
      phosphor_Command picture[40];
      for (int i = 0; i < 40; i++) {
        picture[i] = (phosphor_Command){
            .due = *due, .action = phosphor_Action_line, .x = i % 2 ? 0 : 1000, .intensity = 255};
      }
      submit(display, picture, 40);
      int64_t free_at = phosphor_Display_free_at(display);
      *due = free_at > *due + refresh ? free_at : *due + refresh;
    }
    if (advance(display, until).is_behind && frame > 30) behind++;
  }
  return behind;
}

static void test_a_busy_program_keeps_up_just_while_the_speeds_are_turned_up(void) {
  phosphor_Display display = new_display(small_settings());
  int64_t due = 0;
  CHECK(frames_behind(&display, 0, &due) == 30);
  set_speeds(&display, 4000000, 16000000);
  CHECK(frames_behind(&display, 1, &due) == 0);

  phosphor_NothingOrBadSetting changed = phosphor_Display_set_speeds(&display, 1000000, 0);
  CHECK(changed.kind == phosphor_NothingOrBadSetting_failed);
  CHECK(changed.failed == phosphor_BadSetting_speed);
  CHECK(frames_behind(&display, 2, &due) == 0);

  set_speeds(&display, 1000000, 4000000);
  CHECK(frames_behind(&display, 3, &due) == 30);
  phosphor_drop_Display(&display);
}

// A walk along the queue for each change would take about an hour.
static void test_the_speeds_can_change_a_million_times_with_a_million_waiting(void) {
  enum { LINES = 1000000 };
  phosphor_Display display = display_with_sweeps(LINES);
  for (int speed = 1; speed <= 1000000; speed++) set_speeds(&display, 2 * speed, speed);

  phosphor_HitOrNone hit = phosphor_Display_next_hit(&display, LINES - 1);
  CHECK(hit.is_some && is_hit_of_sweep(hit.value, LINES - 1));
  submit_one(&display, phosphor_Action_line, 40, 0);
  CHECK(phosphor_Display_free_at(&display) == (int64_t)LINES * 40000 + 20000);
  phosphor_drop_Display(&display);
}

// A grid unit is three pixels wide and five high, so a dot has a middle pixel.
static void test_a_mouse_on_a_dot_gives_its_grid_point(int32_t x, int32_t y) {
  enum { COLUMNS = 3 * WIDTH, ROWS = 5 * HEIGHT };
  phosphor_Settings settings = phosphor_default_settings();
  settings.grid_width = WIDTH, settings.grid_height = HEIGHT;
  settings.image_width = COLUMNS, settings.image_height = ROWS;
  phosphor_Display display = new_display(settings);

  phosphor_Command dot = {
      .action = phosphor_Action_dot, .x = x, .y = y, .intensity = 255, .duration = 1000};
  submit(&display, &dot, 1);
  advance(&display, MILLISECOND);

  static phosphor_Light light[COLUMNS * ROWS];
  read_light(&display, light, COLUMNS * ROWS);
  int peak = 0;
  for (int i = 0; i < COLUMNS * ROWS; i++) peak = light[i].blue > light[peak].blue ? i : peak;

  int column = peak % COLUMNS, row = peak / COLUMNS;
  CHECK(grid_x(&settings, column - 1) == x && grid_x(&settings, column + 1) == x);
  CHECK(grid_y(&settings, row - 2) == y && grid_y(&settings, row + 2) == y);
  phosphor_drop_Display(&display);
}

int main(void) {
  test_a_long_picture_falls_behind_and_is_finished();
  test_millions_of_strokes_give_all_of_their_light();
  test_every_pixel_of_a_large_image_is_lit_and_fades();
  test_a_line_flashes_blue_and_trails_green();
  test_pixels_fill_their_rows_and_nothing_else();
  test_mistakes_are_refused_and_change_nothing();
  test_a_frame_can_have_a_million_hits();
  test_asking_about_the_newest_is_as_quick_with_a_million_waiting();
  test_a_busy_program_keeps_up_just_while_the_speeds_are_turned_up();
  test_the_speeds_can_change_a_million_times_with_a_million_waiting();
  test_a_mouse_on_a_dot_gives_its_grid_point(0, 0);
  test_a_mouse_on_a_dot_gives_its_grid_point(WIDTH - 1, HEIGHT - 1);
  puts("The C tests passed.");
}
