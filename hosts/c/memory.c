// Tests that a backlog's memory is given back. It takes 2 GB, and reads its size as on Linux.
#include <malloc.h>
#include <math.h>
#include <stdio.h>
#include <stdlib.h>
#include <unistd.h>

#include "calls.h"
#include "check.h"
#include "phosphor.h"
#include "random.h"

static const int64_t HOUR = 3600 * SECOND, MEGABYTE = 1000000;

static int64_t process_size(void) {
  FILE *file = fopen("/proc/self/statm", "r");
  long pages;
  CHECK(file && fscanf(file, "%*d %ld", &pages) == 1);
  fclose(file);
  return pages * sysconf(_SC_PAGESIZE);
}

// The bytes that the library has from malloc, whichever part of it asked for them.
static int64_t held;

static void *counted(void *block) {
  held += malloc_usable_size(block);
  return block;
}

static void *allocate(size_t size) { return counted(malloc(size)); }
static void *allocate_zeros(size_t size) { return counted(calloc(size, 1)); }

static void *resize(void *block, size_t size) {
  held -= malloc_usable_size(block);
  return counted(realloc(block, size));
}

static void release(void *block) {
  held -= malloc_usable_size(block);
  free(block);
}

static void test_the_process_shrinks_after_ten_million_lines(void) {
  enum { LINES = 10000000, BATCH = 1000, SIDE = 1024 };
  phosphor_Display display = new_display(phosphor_default_settings());
  int64_t frames = 1, finished = 0;
  advance(&display, SECOND / 60);
  int64_t at_first = process_size();

  static phosphor_Command batch[BATCH];
  for (int i = 0; i < BATCH; i++) {
    int x = BATCH / 2 - abs(i + 1 - BATCH / 2);
    batch[i] = (phosphor_Command){.action = phosphor_Action_line, .x = x, .intensity = 255};
  }
  for (int i = 0; i < LINES / BATCH; i++) submit(&display, batch, BATCH);
  phosphor_Command dot = {.due = HOUR, .action = phosphor_Action_dot, .x = 700, .y = 700,
                          .intensity = 255, .duration = 1000};
  submit(&display, &dot, 1);

  phosphor_Report report;
  do {
    report = advance(&display, ++frames * SECOND / 60);
    finished += report.finished;
  } while (report.pending > 1);
  for (int i = 0; i < 60; i++) finished += advance(&display, ++frames * SECOND / 60).finished;
  CHECK(finished == LINES);
  CHECK(process_size() - at_first < 50 * MEGABYTE);

  static phosphor_Light light[SIDE * SIDE];
  for (int is_due = 0; is_due <= 1; is_due++) {
    report = advance(&display, HOUR + is_due * SECOND / 60);
    CHECK(report.finished == is_due && report.pending == !is_due);
    read_light(&display, light, SIDE * SIDE);
    CHECK((light[(SIDE - 1 - dot.y) * SIDE + dot.x].blue > 0) == is_due);
  }
  phosphor_drop_Display(&display);
}

// It draws numbered dots. Each has its number's place, and the pen sees the whole screen.
typedef struct {
  phosphor_Display display;
  int64_t now, submitted, finished, seen;
} Player;

static Player new_player(void) {
  phosphor_Settings settings = phosphor_default_settings();
  settings.image_width = settings.image_height = 4;
  settings.move_speed = INT64_MAX;
  Player player = {.display = new_display(settings)};
  hold_pen(&player.display, 0, 0, 2000);
  return player;
}

static void submit_dots(Player *player, int count, int batch_size, int64_t due) {
  phosphor_Command *batch = malloc(batch_size * sizeof *batch);
  CHECK(batch);
  for (int left = count; left > 0; left -= batch_size) {
    int size = left < batch_size ? left : batch_size;
    for (int i = 0; i < size; i++) {
      int64_t number = player->submitted++;
      batch[i] = (phosphor_Command){.due = due, .action = phosphor_Action_dot, .x = number % 1024,
                                    .y = number / 1024 % 1024, .intensity = 255, .duration = 100};
    }
    submit(&player->display, batch, size);
  }
  free(batch);
}

// Checks that the dots come once each and in order.
static void run_frame(Player *player, int64_t length) {
  phosphor_Report report = advance(&player->display, player->now += length);
  player->finished += report.finished;
  CHECK(player->finished + report.pending == player->submitted);

  size_t count = phosphor_Display_hit_count(&player->display);
  phosphor_Hit *hits = calloc(count + 1, sizeof *hits);
  CHECK(hits);
  read_hits(&player->display, hits, count);
  for (size_t i = 0; i < count; i++) {
    phosphor_Hit hit = hits[i];
    CHECK(hit.number == player->seen++);
    CHECK(hit.x == hit.number % 1024 && hit.y == hit.number / 1024 % 1024);
  }
  CHECK(player->seen >= player->finished);
  free(hits);
}

// From 1 to `most`, with each order of magnitude as likely as any other.
static int any_size(int most) { return pow(most, below(1001) / 1000.0); }

// Backlogs of any size follow each other on one display, and take from one frame to hundreds. After
// each, either some dots wait for an hour, or a small picture comes in every frame.
static void test_memory_follows_what_is_waiting(void) {
  Player player = new_player();
  int64_t at_first = held;
  for (int turn = 0; turn < 100; turn++) {
    int backlog = any_size(300000), waiting = any_size(3000) - 1;
    bool is_steady = below(2);
    submit_dots(&player, backlog, any_size(backlog), player.now);
    int64_t end = phosphor_Display_free_at(&player.display);
    int64_t length = (end - player.now) / any_size(300) + 1;
    if (!is_steady) submit_dots(&player, waiting, 100, player.now + HOUR);
    while (player.now < end) run_frame(&player, length);

    for (int frame = 0; frame < 60; frame++) {
      if (is_steady) submit_dots(&player, waiting, 100, player.now);
      run_frame(&player, SECOND / 60);
    }
    CHECK(held - at_first <= 1000 * (waiting + 5));

    if (!is_steady) run_frame(&player, HOUR);
    CHECK(player.seen == player.submitted);
  }
  phosphor_drop_Display(&player.display);
}

// The queue is empty in most frames of a fast monitor. If its room were given back then, each
// picture would have to wait for it to grow again.
static void test_steady_pictures_keep_their_room(int frames_per_picture) {
  Player player = new_player();
  phosphor_Display_lift_pen(&player.display);
  int64_t at_first = 0;
  for (int frame = 0; frame < 400; frame++) {
    if (frame % frames_per_picture == 0) submit_dots(&player, 1000 + below(24), 100, player.now);
    advance(&player.display, player.now += SECOND / 60 / frames_per_picture);
    if (frame == 0) at_first = held;
    CHECK(held >= at_first);
  }
  phosphor_drop_Display(&player.display);
}

int main(void) {
  static const phosphor_Allocator counting = {allocate, allocate_zeros, resize, release};
  phosphor_use_allocator(&counting);

  test_the_process_shrinks_after_ten_million_lines();
  test_memory_follows_what_is_waiting();
  for (int frames = 1; frames <= 16; frames *= 2) test_steady_pictures_keep_their_room(frames);
  puts("The tests of memory passed.");
}
