# Phosphor

A library for C that simulates the moving beam and the fading glow of an early line-drawing display, so that preserved software flickers, trails and brightens as it once did.

Your player keeps the emulation and the window, and submits timed commands. The library steers a beam of limited speed, deposits light along its path, and fades a fast and a slow glow separately. For each of your frames it gives the average image, and says whether drawing has fallen behind. It also has a light pen, which tells you which commands were drawn under it.

## Build it, and run the demo

    stet release phosphor.stet --lib c -o dist/c
    cc -O2 -iquote dist/c hosts/c/player.c dist/c/libphosphor.a -pthread -lm -o dist/player
    mkdir -p dist/frames && dist/player dist/frames

The demo flies two ships around a sun, picks one with the light pen, overloads the beam for a second, and saves twelve PPM images. It prints:

    frame 28: the pen picked the inner ship at (512, 705)
    frame 122: falling behind
    frame 185: caught up

## Call it

```c
#include <stdio.h>
#include "phosphor.h"

int main(void) {
  phosphor_Settings settings = phosphor_default_settings();  // 1024 by 1024, at 60 Hz
  phosphor_DisplayOrBadSetting made = phosphor_Display_new(&settings);
  if (made.kind != phosphor_DisplayOrBadSetting_ok) return 1;
  phosphor_Display *display = &made.ok;

  phosphor_Command commands[] = {
      {.due = 0, .action = phosphor_Action_move, .x = 100, .y = 100},
      {.due = 0, .action = phosphor_Action_line, .x = 900, .y = 700, .intensity = 255},
  };
  phosphor_CommandSlice batch = {commands, 2};
  if (phosphor_Display_submit(display, batch).kind != phosphor_NothingOrBadCommand_ok) return 1;

  // Once for each of your frames, pass the time at which it ends, in nanoseconds.
  phosphor_ReportOrBadFrame report = phosphor_Display_advance(display, 16666667);
  if (report.kind != phosphor_ReportOrBadFrame_ok) return 1;
  printf("%d drawn, %s\n", (int)report.ok.finished, report.ok.is_behind ? "behind" : "on time");

  static uint32_t pixels[1024 * 1024];
  phosphor_MutableU32Slice image = {pixels, 1024 * 1024};
  phosphor_NothingOrBadBuffer read = phosphor_Display_read_pixels(display, image, 1024);
  if (read.kind != phosphor_NothingOrBadBuffer_ok) return 1;

  phosphor_drop_Display(display);
}
```

The header, dist/c/phosphor.h, describes every setting, field and refusal.

- **Commands.** A `move` goes to its target in the dark, and a `line` draws its way there. Either can be slowed by a `duration`, which makes a line brighter: it gives the light of its length over `draw_speed`, or of its `duration` if that's longer, however fast the beam is. A `dot` goes there in the dark and then shines for its `duration`. Submit a frame's commands before you advance over it, in the order of their times.
- **Refusals.** If any command is bad, its whole batch is refused, and nothing changes. The refusal gives the position of the first bad command, and a reason. An `action` that isn't one of the three is refused as `unknown_action`, whatever else is wrong with that command.
- **Images.** `read_pixels` gives sRGB as 0xAARRGGBB, ready for a window. `read_light` gives linear floats with no upper limit, for your own bloom or HDR. A window can't show all of a bright flash (see "Frame rates and your window").
- **Falling behind.** A command is *late* once it has been unfinished for more than one refresh period after it was due. A frame is behind if a command was late during it, or if it begins less than two refresh periods after a late command ended. That keeps `is_behind` on through a steady overload, and means that a frame can be behind with a `lag` of 0. Give all of a picture's commands the same `due`, or you may not be told that it took longer than a refresh.
- **Pacing.** Nothing is dropped, so the queue grows for as long as you outrun the beam. To avoid that, hold your emulated machine until `free_at`, as the demo does.
- **Memory.** It follows what's still waiting. Once 30 frames in a row have begun with the queue under a quarter of the size that it grew to, the spare room is freed. So ten million commands take 1.5 GB, and sixty frames after they're drawn the process is within a few MB of where it began. The frame that frees that much has taken 0.25 s. After several backlogs, glibc's `malloc` has kept up to 60 MB of what was freed, for reuse.
- **Threads.** Use a display from one thread at a time. Displays share nothing.

## Change the beam's speeds

Set the drawing and the moving speed together, between frames and as often as you like. In the program above, put this before the commands are submitted:

```c
// Your slider is at four times the original speeds. To turn it back, pass the original ones.
phosphor_NothingOrBadSetting changed =
    phosphor_Display_set_speeds(display, 4 * settings.draw_speed, 4 * settings.move_speed);
if (changed.kind != phosphor_NothingOrBadSetting_ok) return 1;
```

- **It applies to the commands that you submit afterward.** Those that you've already submitted keep their time and their light, even if they aren't due yet, so `free_at` and `next_hit` stay true. If you hold your machine until `free_at`, the change shows in its next picture. If you've let a backlog build up, that's drawn at the old speeds first.
- **Give a slider a floor.** A picture that's submitted at a very low speed holds the beam until it's drawn, and turning the speed back up doesn't hurry it. At a drawing speed of 1,000, 40 lines of 1,000 units take 40 seconds, and at a speed of 1 they take 11 hours. The only way out is a new display.
- **Dots get brighter in proportion to the drawing speed.** A line at full speed gives the same total light at any speed, so a faster beam is a stronger one. At four times the drawing speed, a dot gives four times the light, and so does a line that was already slowed by its `duration`. The moving speed doesn't change a command's light.
- **Speeds are refused as a new display would refuse them,** along with this one's other settings: as `speed` if either is below 1, or else as `too_bright`. Neither speed changes then.
- **All else carries on:** the clock, the glow, the pen and the commands' numbers. The last frame's image and hits can still be read.

## Use the light pen

The pen begins lifted. Hold it, move it or lift it between frames, with effect from the end of the last one. It sees a command while the beam's center is lit, on the screen, and in the pen's circle or on its rim. It never sees afterglow, and no line is too fast for it.

A *hit* is the first moment at which it sees a command, so a command has one at most. It gives the command's `number`, the `time` rounded down to a nanosecond, and the nearest grid point. Accepted commands are numbered from 0, so count them as you submit them. A refused batch uses no numbers.

In the program above, put this before the frame is advanced:

```c
// The center is a grid point, and the radius is at least 1. phosphor_Display_lift_pen lifts it.
if (phosphor_Display_hold_pen(display, 500, 400, 10).kind != phosphor_NothingOrBadPen_ok) return 1;

// If your machine can't wait for the frame, ask for the next hit of command 1 or a later one.
phosphor_HitOrNone coming = phosphor_Display_next_hit(display, 1);
if (coming.is_some) printf("a hit is coming at %lld ns\n", (long long)coming.value.time);
```

And put this after it, with stdlib.h included:

```c
size_t count = phosphor_Display_hit_count(display);
phosphor_MutableHitSlice hits = {calloc(count, sizeof(phosphor_Hit)), count};
if (count > 0 && !hits.data) return 1;
if (phosphor_Display_read_hits(display, hits).kind != phosphor_NothingOrBadBuffer_ok) return 1;
for (size_t i = 0; i < count; i++) {
  phosphor_Hit hit = hits.data[i];
  printf("command %lld at (%d, %d)\n", (long long)hit.number, hit.x, hit.y);  // 1 at (492, 394)
}
free(hits.data);
```

A frame's hits stay the same until the next frame. Asking ahead changes nothing, and holds for as long as you leave the pen as it is. Its answer may be for a later command than the one that you named, and its time may be frames away.

**From a mouse to the grid.** The grid is stretched to fill the image, and its rows count from the bottom. So the pixel at `column` and `row`, counted from the image's top left, shows this grid point (hosts/c/mouse.h). If you scale the image to fit a window, undo that first.

```c
int32_t x = floor((column + 0.5) * settings.grid_width / settings.image_width);
int32_t y = floor((settings.image_height - (row + 0.5)) * settings.grid_height / settings.image_height);
```

## Widen the spot for a finer grid or a smaller image

`spot_width` is in grid units, but no spot is drawn less than 1.42 pixels wide. A narrower one is spread to that and keeps its total light, so **a line's middle is dimmer than the `brightness` that you set.** With the default spot, it has 35% of it on a grid of 4,096 both ways, and 65% in an image of 512 both ways.

To avoid that, make `spot_width` at least 1.42 times the greater of `grid_width / image_width` and `grid_height / image_height`. The default spot is 2 pixels wide, which takes a `spot_width` of 8 on that grid, and 4 in that image.

A pixel also shows less if the line misses its center, which only a wider spot helps:

| The spot's width, in pixels | Share of `brightness` on a row of pixels | In each of two rows, halfway between them |
|-|-|-|
| 0.5 | 35% | 25% |
| 1 | 71% | 50% |
| 1.42 | 100% | 71% |
| 2 (the default) | 100% | 84% |
| 4 | 100% | 96% |

## Frame rates and your window

No monitor can outshine its white. So in each color of a pixel, `read_pixels` shows a light of up to 0.5 as it is, and a greater light L as 1 − 1/(4L), which keeps crossing lines brighter. It then encodes that as sRGB, to within one step.

- **The linear image always keeps its light,** at any frame rate.
- **The window's pixels keep it while no frame's light passes 0.5,** apart from rounding. That's the light in one frame, and not `brightness`: at 240 frames a second, a short glow that's refreshed at 60 Hz puts four times its brightness into one frame of every four.
- **A brighter flash, such as a default line's, loses some on a faster monitor.** The middle of that line averages 0.86 in blue at 60 frames a second, 0.78 at 144 and 0.67 at 240, and its green falls from 0.86 to 0.84.

## Speed

**Even the default image may not fit in a frame,** which is 16.7 ms at 60 frames a second. The time varies a lot, between machines and between runs on one. These are the ranges that have been seen on one server core, with the default spot and a beam that's lit all the time. They include `read_pixels`.

| Image | Beam, in grid units a second | One frame of 1/60 s has taken |
|-|-|-|
| 1024 × 1024 (the default) | 1 million (the default) | 8 to 35 ms |
| 1024 × 1024 | 5 million | 26 to 74 ms |
| 2160 × 2160 | 1 million | 28 to 121 ms |

So measure your own machine, a few times over:

    stet release phosphor.stet --lib c -o dist/c
    cc -O2 -iquote dist/c hosts/c/load.c dist/c/libphosphor.a -pthread -lm -o dist/load
    dist/load

It prints the time of a frame for each size and speed, and the first two lines are for the defaults, with long lines and with short ones. If a frame takes too long, ask for a smaller image and scale it up, as you'll have to for a 4K window. A display takes 32 bytes for each pixel.

**A wide spot can stall your player,** far beyond that table. Even the shortest line or dot lights the whole spot, so its time grows with the square of the spot's width in pixels. A long line's grows about in proportion. These are for the default image and speeds, and `dist/load spots` measures all but the last row.

| `spot_width`, which here is also pixels | A frame of 16,000 lines of one unit has taken | One of 20 lines of 800 units |
|-|-|-|
| 2 (the default) | 18 to 28 ms | 15 to 20 ms |
| 8 | 25 to 35 ms | 16 to 22 ms |
| 32 | 0.2 to 0.5 s | 35 to 58 ms |
| 128 | 5 to 6 s | 0.2 s |
| 1,024 (the widest) | 34 to 66 s | 0.4 s |

Only the width in pixels counts, so a spot of 8 on a grid of 4,096 is as quick as the default one.

A lifted pen adds nothing that could be measured. A held one has added about 50 to 100 ns for each command that it misses, and up to 2 µs for each hit. `next_hit` takes that for each command from the one that you name up to its answer, however many are waiting before it.

## How exact the light is

These figures are tested, and not proved. They compare one glow of a stroke on the screen with a plain integral along its path, and give the worst pixel's error as a share of that frame's brightest pixel (tests/light_integral.tests).

A line is drawn in hops of up to a quarter of the spot's width. Call a time *brief* if it's under 1 ms, and also too short for the beam to move by the spot's width. That's 2 µs by default, at full speed.

| What a frame shows | It's within |
|-|-|
| A dot | 1% |
| A line that was being drawn for more than a brief part of this frame | 3% |
| A line that began more than a brief time ago, in a glow whose decay isn't brief | 3% |
| Any other line, such as one that began just as the frame ended. Its light may be half a hop out of place | 40% |

Your frame rate doesn't change how much light `read_light` gives, and nor does cutting a dot into many short ones. Both are tested to a millionth, with decays of any length (tests/rounding.tests).

## What's proved

These are about calls that return, and don't rule out the failures at run time that are described below. They say when the beam shines, and for which command. That drawing and fading then give the right light, or any at all, is only tested.

**Commands**

- Each accepted command joins the queue once, in order.
- A batch is refused just if it has an unknown action or a negative time, goes backward or would outlast the clock. The refusal changes nothing, and names the first bad command and a fault that it has. If its action is unknown, that's the fault that's named.
- The beam does one command at a time. Each starts where the last ended, as soon as it's submitted and due and the beam is free. It takes just as long as its duration and its speed limit call for, rounded up to a nanosecond.
- `free_at` is when the last command in the queue will end, or the end of the last frame if that's later. So it's never in the past.

**Frames and images**

- A frame gets exactly the part of each command's time that falls inside it. A command that's cut short carries on from the same nanosecond, and leaves the queue only when it's finished. So giving memory back never loses, repeats or reorders a command. That any is given back is only tested.
- A frame fades the screen once, and then draws each lit part once, in order. Nothing else changes the screen, however busy or late the picture is.
- A move, a command of intensity 0 or the way to a dot leaves the screen as it was.
- `read_light` and `read_pixels` refuse a buffer just if the image doesn't fit it, or its rows would overlap. They write every pixel in its place, and nothing else. A pixel's light is the sum of both glows, each in its own color. Turning it into sRGB is only tested.

**Falling behind**

- A frame is behind just if a command was late in it, or a late one ended less than two refresh periods before it began. Its lag, and its counts of finished and pending commands, are exact.
- An overload isn't reported as caught up. Say that two pictures each have one `due` and take longer than a refresh, and the second is due within a refresh of the first one's end. Once you've submitted both, every frame is behind from when the first is late until the second ends.

**The pen**

- A command has a hit coming just if the pen is held, the command hasn't had one, and its lit beam will be on the screen and in the circle. The hit's time is the first such moment from the end of the last frame on, rounded down. That holds for any coordinates, radius, times and speeds, with no overflow. Which grid point a hit gives is only tested.
- A frame gets just the coming hits whose times are in it, in order, and the rest are still to come. So your frame rate doesn't change a still pen's hits, so long as you submit each command before you advance past its `due`.
- No command gets a second hit, wherever the pen goes.
- `next_hit` gives the first coming hit from the command that you name or a later one. You then get just that hit, unless you change the pen. An answer of none covers only the commands that you've submitted so far.
- Holding or lifting the pen changes neither the beam, the screen nor the last frame's hits, and the rules above hold wherever the pen is. A radius is refused just if it's below 1.
- `read_hits` refuses a buffer just if the hits don't fit, and writes nothing but them.

**Settings and speeds**

- A display has the image size, the speeds and the refresh period that you gave it. No call changes a setting, except that `set_speeds` sets both speeds.
- `set_speeds` refuses just what a new display would, for the same reason. Which settings those are is only tested.
- A change that's refused, or that's to the speeds that you already have, changes nothing. Any other leaves the clock, the queue, the screen, the pen, `free_at` and every coming hit as they were.
- A command is timed and drawn with the speeds that were set when you submitted it.

## What's only tested

- The light itself: its place, brightness, fading and flicker, and how the settings give the spot, the beam's power and the glows' colors. Besides the figures above, drawings of several commands, which may leave the screen, are compared with a simulation of each nanosecond. That's on one small display, in frames that end after the drawing does. On that display, any short frames have to average out to one long one.
- That a window keeps a dim picture's light at any frame rate, to within a step of sRGB in each frame (tests/window.tests).
- That a line gives the light of its exact time, and a straight stroke the same light however it's cut into lines. Both are tested to a millionth, at drawing speeds from 1 to `INT64_MAX` (tests/fast_lines.tests).
- That after a change of speeds, a picture adds the light that it would on a display that was made with them, to a millionth, even behind a backlog (tests/speeds.tests). A straight stroke also keeps its light if the speeds change between its lines.
- That every stroke's light adds up: for each of 3,000 dashes, from on time to years late, and for 3 million strokes together.
- That every pixel of a 1920 × 1200 image is lit and fades.
- That a narrow spot keeps its total light, and how much it dims a line's middle (tests/narrow_spot.tests).
- That a hit's grid point is the nearest to the beam. Whole hits are compared with an exact model, on small grids and at extreme sizes, beside a display with no pen whose images and reports have to be the same (tests/pen_model.tests).
- That a frame can have a million hits, and that asking about the newest command is as quick with a million waiting as with ten (hosts/c/tests.c).
- That memory follows what's waiting, after ten million lines and after a hundred backlogs of other shapes, and that steady pictures keep their room (test/memory.sh, which needs Linux and 2 GB).
- Which settings are accepted, and which are refused.
- That no value in a command ends the process. 100,000 batches with any value in any field are refused as a model says, or else drawn under the pen (hosts/c/damaged.c).
- The C interface and the demo (test/hosts.sh), and that the released header lists its claims as proved, and no call that stops for a bad argument (test/header.sh).

## What's checked at run time

Some indexes and sums are checked at run time, and tests with extreme settings and commands trip none of them. A failed check or a lack of memory ends the process, unless the call is inside `phosphor_TRY` (see phosphor_rt.h). Even then, the display and its queue are lost.
