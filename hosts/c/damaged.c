// Submits commands as a player might read them from a damaged recording.
#include <math.h>
#include <stdio.h>
#include <string.h>

#include "calls.h"
#include "check.h"
#include "phosphor.h"
#include "random.h"

static void test_actions_and_reasons_keep_their_numbers(void) {
  phosphor_Action actions[] = {phosphor_Action_move, phosphor_Action_line, phosphor_Action_dot};
  phosphor_Reason reasons[] = {phosphor_Reason_negative_time, phosphor_Reason_out_of_order,
                               phosphor_Reason_past_end_of_clock, phosphor_Reason_unknown_action};
  for (int i = 0; i < 3; i++) CHECK(actions[i] == i);
  for (int i = 0; i < 4; i++) CHECK(reasons[i] == i);
}

static void test_an_unknown_action_is_refused_and_changes_nothing(void) {
  phosphor_Settings settings = phosphor_default_settings();
  phosphor_Display display = new_display(settings);
  phosphor_Command move = {.action = phosphor_Action_move, .x = 100, .y = 100};
  phosphor_Command line = {.action = phosphor_Action_line, .x = 300, .y = 100, .intensity = 255};
  for (int action = 3; action <= 255; action++) {
    phosphor_Command damaged = {.action = action, .x = 200, .y = 100, .intensity = 255};
    CHECK(is_refusal(try_submit(&display, (phosphor_Command[]){move, damaged, line}, 3), 1,
                     phosphor_Reason_unknown_action));
    CHECK(phosphor_Display_free_at(&display) == 0);
  }

  phosphor_Report report = advance(&display, settings.refresh_period);
  CHECK(report.finished == 0 && report.pending == 0);
  enum { SIDE = 1024, PIXELS = SIDE * SIDE };
  static uint32_t pixels[PIXELS];
  read_pixels(&display, pixels, PIXELS, SIDE);
  for (int i = 0; i < PIXELS; i++) CHECK(pixels[i] == 0xff000000);

  submit(&display, (phosphor_Command[]){move, line}, 2);
  hold_pen(&display, 200, 100, 5);
  advance(&display, 2 * settings.refresh_period);
  phosphor_Hit hit;
  read_hits(&display, &hit, 1);
  CHECK(phosphor_Display_hit_count(&display) == 1 && hit.number == 1);
  phosphor_drop_Display(&display);
}

static void test_the_first_bad_command_is_named_and_its_action_comes_first(void) {
  phosphor_Display display = new_display(phosphor_default_settings());
  phosphor_Command move = {.due = 5, .action = phosphor_Action_move};
  phosphor_Command negative = {.due = 5, .action = phosphor_Action_line, .duration = -1};
  phosphor_Command damaged = {.due = 5, .action = 3};
  CHECK(is_refusal(try_submit(&display, (phosphor_Command[]){move, negative, damaged}, 3), 1,
                   phosphor_Reason_negative_time));
  CHECK(is_refusal(try_submit(&display, (phosphor_Command[]){move, damaged, negative}, 3), 1,
                   phosphor_Reason_unknown_action));

  damaged.due = -1;
  CHECK(is_refusal(try_submit(&display, &damaged, 1), 0, phosphor_Reason_unknown_action));
  phosphor_drop_Display(&display);
}

// Half are everyday values. The rest are at an end of the range, or of any size and either sign.
static int64_t any_number(int64_t highest) {
  switch (below(8)) {
    case 0: return highest - below(3);
    case 1: return -highest - below(2);
    case 2: return (int64_t)(random_bits() & highest) >> below(63);
    case 3: return -((int64_t)(random_bits() & highest) >> below(63));
    default: return below(40);
  }
}

// Each field is damaged in one command out of four, and may then have any value that it can hold.
static phosphor_Command any_command(int64_t due) {
  return (phosphor_Command){
      .due = below(4) ? due : any_number(INT64_MAX),
      .action = below(4) ? below(3) : below(2) ? below(5) : below(256),
      .x = below(4) ? below(40) : any_number(INT32_MAX),
      .y = below(4) ? below(40) : any_number(INT32_MAX),
      .intensity = below(256),
      .duration = below(4) ? 0 : any_number(INT64_MAX),
  };
}

// What a display has accepted so far.
typedef struct {
  int64_t due, free_at, pending;
  int32_t x, y;
} Model;

enum { NO_FAULT = -1 };

// Both speeds are a unit in each nanosecond.
static int accept(Model *model, phosphor_Command command) {
  if (command.action > 2) return phosphor_Reason_unknown_action;
  if (command.due < 0 || command.duration < 0) return phosphor_Reason_negative_time;
  if (command.due < model->due) return phosphor_Reason_out_of_order;

  __int128 across = (__int128)command.x - model->x, up = (__int128)command.y - model->y;
  __int128 time = (int64_t)hypot(across, up) - 1;
  while (time < 0 || time * time < across * across + up * up) time++;
  if (command.action == phosphor_Action_dot) time += command.duration;
  if (time < command.duration) time = command.duration;

  __int128 end = (command.due > model->free_at ? command.due : model->free_at) + time;
  if (end > INT64_MAX) return phosphor_Reason_past_end_of_clock;
  *model = (Model){command.due, end, model->pending + 1, command.x, command.y};
  return NO_FAULT;
}

// Returns the reason for which the batch was refused, if it was.
static int submit_any_batch(phosphor_Display *display, Model *model) {
  phosphor_Command commands[4];
  Model after = *model;
  int count = below(5), fault = NO_FAULT, index = 0;
  for (int i = 0; i < count; i++) {
    commands[i] = any_command(after.due);
    if (fault == NO_FAULT) fault = accept(&after, commands[i]), index = i;
  }

  // The handle holds all of a display but its lists.
  phosphor_Display before = *display;
  phosphor_NothingOrBadCommand answer = try_submit(display, commands, count);
  if (fault == NO_FAULT) {
    CHECK(answer.kind == phosphor_NothingOrBadCommand_ok);
    *model = after;
  } else {
    CHECK(is_refusal(answer, index, fault) && memcmp(&before, display, sizeof before) == 0);
  }
  CHECK(phosphor_Display_free_at(display) == model->free_at);
  return fault;
}

// Whatever is accepted is then drawn under the pen, since a value could also end the player there.
static void test_any_batch_is_drawn_or_refused_for_its_first_fault(void) {
  phosphor_Settings settings = phosphor_default_settings();
  settings.image_width = settings.image_height = 8;
  settings.grid_width = settings.grid_height = 32;
  settings.draw_speed = settings.move_speed = 1000000000;

  int answers[5] = {0};
  for (int session = 0; session < 10000; session++) {
    phosphor_Display display = new_display(settings);
    hold_pen(&display, below(40), below(40), 1 + below(40));
    Model model = {0};
    for (int batch = 0; batch < 10; batch++) answers[1 + submit_any_batch(&display, &model)]++;

    int64_t cut = model.free_at / (2 + below(3)) + 1;
    int64_t finished = advance(&display, cut).finished;
    CHECK(finished + advance(&display, INT64_MAX).finished == model.pending);
    phosphor_drop_Display(&display);
  }

  for (int i = 0; i < 5; i++) CHECK(answers[i] > 1000);
}

int main(void) {
  test_actions_and_reasons_keep_their_numbers();
  test_an_unknown_action_is_refused_and_changes_nothing();
  test_the_first_bad_command_is_named_and_its_action_comes_first();
  test_any_batch_is_drawn_or_refused_for_its_first_fault();
  puts("The tests of damaged commands passed.");
}
