# Phosphor

Phosphor is a library for C that simulates the moving beam and the fading glow of an early line-drawing display. With it, preserved software flickers, trails and brightens as it once did.

Your program, the *player*, keeps the emulation and the window. It gives the library timed drawing commands, and gets back images and a report of whether drawing has fallen behind. The library also has a light pen.

## The terms

- The *grid* is the old display's coordinates, with the origin at the bottom left, where the beam starts. It's stretched to fill your image, whose rows run from the top left.
- A *command* sends the beam to a grid point, no earlier than the time that it's `due`. Times are in nanoseconds since the display was made.
- A *picture* is all the commands that the old software sends to draw its screen once.
- A *refresh* is the time that the software allows for one picture, 1/60 s by default. A picture that takes longer flickers.
- A *frame* is the time that one image on your own monitor covers. That image is the average light over the frame.
- The *spot* is the patch that the beam lights. It leaves a fast and a slow *glow*, which fade separately.

## A first program

This is hosts/c/example.c. It draws one line, runs one frame and reads the image.

```c
#include <stdio.h>
#include "phosphor.h"

int main(void) {
  phosphor_Settings settings = phosphor_default_settings();  // 1024 by 1024, at 60 Hz
  phosphor_DisplayOrBadSetting made = phosphor_Display_new(&settings);
  if (made.kind != phosphor_DisplayOrBadSetting_ok) return 1;
  phosphor_Display *display = &made.ok;

  phosphor_Command commands[] = {
      {.due = 0, .action = phosphor_Action_move, .x = 100, .y = 100},
      {.due = 0, .action = phosphor_Action_line, .x = 900, .y = 700, .intensity = 255},
  };
  phosphor_CommandSlice batch = {commands, 2};
  if (phosphor_Display_submit(display, batch).kind != phosphor_NothingOrBadCommand_ok) return 1;

  // Once for each of your frames, pass the time at which it ends, in nanoseconds.
  phosphor_ReportOrBadFrame report = phosphor_Display_advance(display, 16666667);
  if (report.kind != phosphor_ReportOrBadFrame_ok) return 1;
  printf("%d drawn, %s\n", (int)report.ok.finished, report.ok.is_behind ? "behind" : "on time");

  static uint32_t pixels[1024 * 1024];
  phosphor_MutableU32Slice image = {pixels, 1024 * 1024};
  phosphor_NothingOrBadBuffer read = phosphor_Display_read_pixels(display, image, 1024);
  if (read.kind != phosphor_NothingOrBadBuffer_ok) return 1;

  phosphor_drop_Display(display);
}
```

From the project's folder, build the library, which can take a minute or two:

```sh
stet release phosphor.stet --lib c -o dist/c
```

Then compile the program and run it:

```sh
cc -O2 -iquote dist/c hosts/c/example.c dist/c/libphosphor.a -pthread -lm -o dist/example
dist/example
```

It prints:

```text
2 drawn, on time
```

The header, dist/c/phosphor.h, describes every call, setting and refusal.

## The demo

The demo flies two ships around a sun, picks one with the light pen, and overloads the beam for a second. It saves twelve PPM images in dist/frames.

```sh
cc -O2 -iquote dist/c hosts/c/player.c dist/c/libphosphor.a -pthread -lm -o dist/player
mkdir -p dist/frames && dist/player dist/frames
```

```text
frame 28: the pen picked the inner ship at (512, 705)
frame 122: falling behind
frame 185: caught up
```

## Using it

**Commands.** A `move` goes to its target in the dark, and a `line` draws its way there. A `duration` can slow either down, which makes a line brighter. A `dot` goes there in the dark, and then shines for its `duration`. Submit a frame's commands in the order of their times, before you advance over it. If one is bad, its whole batch is refused.

**Images.** `read_pixels` gives sRGB as 0xAARRGGBB, ready for a window. `read_light` gives linear floats with no upper limit, for your own bloom or HDR.

**Falling behind.** A command is *late* once it has been unfinished for more than a refresh after it was due. A frame is *behind* if a command was late in it, or less than two refreshes before it began. Give all of a picture's commands the same `due`, or you may not be told that it took too long.

**Changing speeds.** `set_speeds` sets the drawing and the moving speed for the commands that you submit afterward. A line at full speed gives the same light at any speed, so a faster beam is a stronger one. Dots, and lines that a `duration` slows, get brighter in proportion to the drawing speed.

**The light pen.** It begins lifted, and you hold, move or lift it between frames. It sees a command while the beam's center is lit, on the screen, and in the pen's circle or on its rim. It never sees afterglow. A *hit* is the first moment at which it sees a command, and gives the command's number, the time and the nearest grid point. Accepted commands are numbered from 0. Read a frame's hits with `read_hits`, or ask `next_hit` ahead about the commands that you've submitted. To turn a mouse's place into a grid point, undo any scaling of the image, and then use hosts/c/mouse.h.

hosts/c/pen_example.c is a whole program that changes the speeds and uses the pen:

```sh
cc -O2 -iquote dist/c hosts/c/pen_example.c dist/c/libphosphor.a -pthread -lm -o dist/pen_example
dist/pen_example
```

```text
a hit is coming at 131339 ns
command 1 was hit at (492, 394)
```

## Limits

### A display

- **Only the speeds can change.** If your window changes size, scale the image.
- **An image is up to 16,384 pixels each way,** and takes 32 bytes for each pixel. The clock lasts 292 years. The pen's radius is anything from 1 up.
- **Use a display from one thread at a time.** Displays share nothing.
- **A lack of memory ends the process,** and so would a failed check of an index or a sum, though no test trips one. Inside `phosphor_TRY` (see phosphor_rt.h) you lose only the display.

### The queue

- **It grows for as long as you outrun the beam,** since nothing is dropped. To avoid that, hold your emulated machine until `free_at`, as the demo does.
- **It can't be cleared or hurried.** To reset or rewind your machine, make a new display. Give a speed slider a floor, since 40 lines of 1,000 units that were submitted at a speed of 1 hold the beam for 11 hours.
- **Ten million waiting commands take 1.5 GB.** Spare room is freed once the queue has been under a quarter of its peak for 30 frames. Freeing that much has stalled a frame for 0.25 s, and glibc's `malloc` has kept up to 60 MB after several backlogs.

### Time for a frame

**Even the default image may not fit in a frame of 16.7 ms.** These times were seen on one server core, with the beam always lit, and include `read_pixels`. They vary a lot between runs.

| Image | Drawing speed, in grid units a second | A frame has taken |
|-|-|-|
| 1024 × 1024 (the default) | 1 million (the default) | 8 to 36 ms |
| 1024 × 1024 | 5 million | 26 to 84 ms |
| 2160 × 2160 | 1 million | 28 to 125 ms |

If that's too slow, ask for a smaller image and scale it up, as you'll have to for a 4K window. To measure your own machine, run this a few times:

    cc -O2 -iquote dist/c hosts/c/load.c dist/c/libphosphor.a -pthread -lm -o dist/load
    dist/load

**A wide spot can stall your player,** since even the shortest line lights all of it. `dist/load spots` measures all but the last of these rows.

| The spot's width, in pixels | A frame of 16,000 lines of one unit | A frame of 20 lines of 800 units |
|-|-|-|
| 2 (the default) | 18 to 28 ms | 15 to 21 ms |
| 8 | 25 to 42 ms | 16 to 29 ms |
| 32 | 0.2 to 0.5 s | 35 to 58 ms |
| 128 | 5 to 7 s | 0.2 to 0.3 s |
| 1,024 | 34 to 66 s | 0.4 s |

A held pen adds about 50 to 100 ns for each command that it misses, and a few microseconds for each hit. `next_hit` takes that for each command from the one that you name up to its answer.

### Brightness

**A narrow spot dims a line's middle.** `spot_width` is in grid units, and a spot under 1.42 pixels wide is spread to that, with the same total light. So with the default spot, a line's middle has 35% of the `brightness` that you set on a grid of 4,096, and 65% in an image of 512. To avoid that, make `spot_width` at least 1.42 times the greater of `grid_width / image_width` and `grid_height / image_height`.

A line that runs between two rows of pixels also shows less in each. That's 71% with a spot of 1.42 pixels, 84% with the default of 2, and 96% with one of 4.

**A window loses some of a bright flash.** In each color, `read_pixels` shows a light of up to 0.5 as it is, and a greater light L as 1 − 1/(4L), where 1 is the most that a monitor gives. A shorter frame has a brighter flash, so a faster monitor loses more. A default line's blue averages 0.86 at 60 frames a second, 0.78 at 144 and 0.67 at 240. `read_light` loses nothing.

### Accuracy

A line is drawn in *hops*, which are steps of up to a quarter of the spot's width. Call a time *brief* if it's under 1 ms, and too short for the beam to move by the spot's width. That's 2 µs by default. The table gives the worst pixel's error in one glow of one command, as a share of the frame's brightest pixel.

| What a frame shows | It's within |
|-|-|
| A dot | 1% |
| A line that was being drawn for more than a brief part of this frame | 3% |
| A line that began more than a brief time ago, in a glow whose decay isn't brief | 3% |
| Any other line, such as one that began just as the frame ended | 40% |

## What's proved

The compiler proves these for every call that returns. They say when the beam shines, and for which command, but not how much light that gives.

- **Commands.** Each accepted command joins the queue once, in order. A batch is refused just if it has an unknown action or a negative time, goes backward or would outlast the clock. A refusal changes nothing. It names the first bad command and a fault that it has, which is its action if that's unknown.
- **The beam.** A command starts where the last one ended, as soon as it's submitted and due and the beam is free. It takes just as long as its duration and its speed call for, rounded up to a nanosecond. `free_at` is when the last command ends, or the end of the last frame if that's later.
- **Frames.** A frame fades the screen once, and then draws just the lit part of each command that falls in it, once and in order. A command that's cut short carries on from the same nanosecond, and leaves the queue only when it's finished. A beam that's switched off leaves the screen as it was.
- **Falling behind.** A frame's report is exact. If two pictures each have one `due` and take longer than a refresh, and the second is due within a refresh of the first one's end, you aren't told in between that drawing has caught up, so long as you've submitted both.
- **The pen.** A command gets a hit just if the pen sees it, and never a second one. The hit has the first such time, rounded down, and comes in order in the frame that has that time. `next_hit` gives the first hit that's coming from the command that you name or a later one, and that's the hit you get unless you change the pen. Moving the pen changes neither the beam nor the screen.
- **Speeds.** A command is timed and drawn with the speeds at which it was submitted. `set_speeds` refuses just what a new display would, for the same reason, and changes nothing but the speeds. No other call changes a setting.
- **Buffers.** A buffer is refused just if it's too small or its rows would overlap. Otherwise each pixel or hit is written in its place, and nothing else is. A pixel's light is the sum of both glows, each in its own color.

## What's only tested

- **The light itself is only tested:** its place, brightness, fading and flicker, the figures for brightness and accuracy above, and turning it into sRGB. It's compared with an integral along each line, and with a simulation of each nanosecond.
- **Total light is tested to a millionth** at different frame rates, with a line or a dot cut into many, and after a change of speeds. A window is tested to keep a dim picture's light, to within a step of sRGB in each frame.
- **A hit's grid point is tested** against an exact model.
- **Which settings are refused is only tested,** and so is the rule that no value in a command ends the process.
- **Giving memory back is only tested,** as are the C interface, the demo and this page's examples.

## Working on it

Run `stet prove --thorough` for the proofs, and `stet test --thorough --scripts` for the tests, which need Linux and 2 GB. The calls and their claims are in phosphor.stet, and the rest of the library is in src/. Each file in tests/ is named for its subject, and the scripts in test/ run the C programs in hosts/c/. NOTES.md has the rules that must always hold.
