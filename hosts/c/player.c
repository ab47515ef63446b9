// A small player. Its "emulated machine" flies two ships around a sun for four seconds, and in the
// third it adds a shock wave that's too much for the beam. Its "window" is a folder of snapshots,
// and its "user" holds a light pen in one ship's way until that picks something.
#include <math.h>
#include <stdio.h>
#include <stdlib.h>

#include "mouse.h"
#include "phosphor.h"

enum { SIDE = 768, FRAME_RATE = 60, FRAMES = 4 * FRAME_RATE, FRAMES_PER_SNAPSHOT = 20 };

// Where and when the mouse's button goes down, and the pen's radius in grid units.
enum { MOUSE_COLUMN = 384, MOUSE_ROW = 241, MOUSE_FRAME = 20, PEN_RADIUS = 10 };

// The machine waits for the beam, so a frame's hits are all among this many of its latest commands.
enum { RECENT = 1024 };

static const int64_t SECOND = 1000000000;
static const double TAU = 6.283185307179586;

static void quit(const char *why) {
  fprintf(stderr, "player: %s\n", why);
  exit(1);
}

typedef struct {
  phosphor_Display display;
  int64_t clock;
  // How many commands have been accepted, which is the next one's number.
  int64_t commands;
  // What's being drawn now, and what each recent command was part of.
  const char *subject, *subjects[RECENT];
} Machine;

// The machine's origin is in the middle of the screen.
static void emit(Machine *machine, phosphor_Action action, double x, double y, int64_t duration) {
  phosphor_Command command = {
      .due = machine->clock,
      .action = action,
      .x = (int32_t)lround(512 + x),
      .y = (int32_t)lround(512 + y),
      .intensity = 255,
      .duration = duration,
  };
  phosphor_CommandSlice batch = {&command, 1};
  if (phosphor_Display_submit(&machine->display, batch).kind != phosphor_NothingOrBadCommand_ok) {
    quit("a command was refused");
  }
  machine->subjects[machine->commands++ % RECENT] = machine->subject;
}

static void draw_sky(Machine *machine, double seconds) {
  machine->subject = "a star";
  for (int star = 1; star <= 70; star++) {
    int x = star * star * 389 % 997 - 498, y = star * 613 % 991 - 495;
    emit(machine, phosphor_Action_dot, x, y, 400 << (star % 6));
  }

  machine->subject = "the sun";
  for (int ray = 0; ray < 7; ray++) {
    double angle = seconds + ray * TAU / 14, length = 30 + 12 * sin(9 * seconds + 5 * ray);
    emit(machine, phosphor_Action_move, length * cos(angle), length * sin(angle), 0);
    emit(machine, phosphor_Action_line, -length * cos(angle), -length * sin(angle), 0);
  }
}

static void draw_ship(Machine *machine, const char *name, double radius, double angle) {
  static const struct { int outward, forward; } outline[] = {
      {0, 34}, {15, -22}, {0, -10}, {-15, -22}, {0, 34},
  };
  machine->subject = name;
  for (int i = 0; i < 5; i++) {
    double outward = radius + outline[i].outward, forward = outline[i].forward;
    double x = outward * cos(angle) - forward * sin(angle);
    double y = outward * sin(angle) + forward * cos(angle);
    emit(machine, i == 0 ? phosphor_Action_move : phosphor_Action_line, x, y, 0);
  }
}

static void draw_shock_wave(Machine *machine) {
  machine->subject = "the shock wave";
  for (int i = 0; i <= 79; i++) {
    double angle = i * 23 * TAU / 79;
    phosphor_Action action = i == 0 ? phosphor_Action_move : phosphor_Action_line;
    emit(machine, action, 490 * cos(angle), 490 * sin(angle), 0);
  }
}

// Like much early software, it begins a picture at each refresh, or else when the last one is done.
static void run_machine(Machine *machine, int64_t refresh_period, int64_t until) {
  while (machine->clock < until) {
    double seconds = (double)machine->clock / SECOND;
    draw_sky(machine, seconds);
    draw_ship(machine, "the inner ship", 190, 3.1 * seconds);
    draw_ship(machine, "the outer ship", 370, 2 + 1.3 * seconds);
    if (seconds >= 2 && seconds < 3) draw_shock_wave(machine);

    int64_t next_refresh = machine->clock + refresh_period;
    int64_t free_at = phosphor_Display_free_at(&machine->display);
    machine->clock = free_at > next_refresh ? free_at : next_refresh;
  }
}

static void press_mouse(phosphor_Display *display, const phosphor_Settings *settings) {
  int32_t x = grid_x(settings, MOUSE_COLUMN), y = grid_y(settings, MOUSE_ROW);
  if (phosphor_Display_hold_pen(display, x, y, PEN_RADIUS).kind != phosphor_NothingOrBadPen_ok) {
    quit("the pen was refused");
  }
}

// If the pen saw anything in the last frame, this prints the first thing, and lifts the pen.
static void pick(Machine *machine, int frame) {
  if (phosphor_Display_hit_count(&machine->display) == 0) return;

  static phosphor_Hit hits[RECENT];
  phosphor_MutableHitSlice buffer = {hits, RECENT};
  phosphor_NothingOrBadBuffer read = phosphor_Display_read_hits(&machine->display, buffer);
  if (read.kind != phosphor_NothingOrBadBuffer_ok) quit("the hits don't fit");

  const char *subject = machine->subjects[hits[0].number % RECENT];
  printf("frame %d: the pen picked %s at (%d, %d)\n", frame, subject, hits[0].x, hits[0].y);
  phosphor_Display_lift_pen(&machine->display);
}

static void save_snapshot(const phosphor_Display *display, const char *folder, int frame) {
  static uint32_t pixels[SIDE * SIDE];
  phosphor_MutableU32Slice image = {pixels, SIDE * SIDE};
  if (phosphor_Display_read_pixels(display, image, SIDE).kind != phosphor_NothingOrBadBuffer_ok) {
    quit("the image doesn't fit");
  }

  char path[FILENAME_MAX];
  if (snprintf(path, sizeof path, "%s/frame-%03d.ppm", folder, frame) >= (int)sizeof path) {
    quit("the folder's name is too long");
  }

  FILE *file = fopen(path, "wb");
  if (!file) quit("can't create a file in that folder");
  fprintf(file, "P6\n%d %d\n255\n", SIDE, SIDE);
  for (int i = 0; i < SIDE * SIDE; i++) {
    for (int shift = 16; shift >= 0; shift -= 8) putc(pixels[i] >> shift & 0xff, file);
  }
  if (ferror(file) || fclose(file) != 0) quit("can't write a snapshot");
}

int main(int argc, char **argv) {
  if (argc != 2) quit("usage: player FOLDER");

  phosphor_Settings settings = phosphor_default_settings();
  settings.image_width = settings.image_height = SIDE;
  phosphor_DisplayOrBadSetting made = phosphor_Display_new(&settings);
  if (made.kind != phosphor_DisplayOrBadSetting_ok) quit("a setting was refused");

  Machine machine = {.display = made.ok};
  bool was_behind = false;
  for (int frame = 1; frame <= FRAMES; frame++) {
    int64_t until = frame * SECOND / FRAME_RATE;
    if (frame == MOUSE_FRAME) press_mouse(&machine.display, &settings);
    run_machine(&machine, settings.refresh_period, until);

    phosphor_ReportOrBadFrame report = phosphor_Display_advance(&machine.display, until);
    if (report.kind != phosphor_ReportOrBadFrame_ok) quit("a frame was refused");
    if (report.ok.is_behind != was_behind) {
      printf("frame %d: %s\n", frame, was_behind ? "caught up" : "falling behind");
      was_behind = report.ok.is_behind;
    }

    pick(&machine, frame);
    if (frame % FRAMES_PER_SNAPSHOT == 0) save_snapshot(&machine.display, argv[1], frame);
  }

  phosphor_drop_Display(&machine.display);
}
