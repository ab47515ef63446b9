# Reviews

## 2027-01-08: an independent review

### What was tried
All through C, apart from the last two.
- 20,000 drawings, submitted frame by frame, against a model written for this review. Every report and `free_at` was exact, and the light was within the 40% that README.md allows at worst.
- A search for the worst stroke in each row of README.md's table of errors. It found 0.93%, 2.7%, 2.9% and 37%, so the table holds.
- 45,000 displays with extreme settings and commands, null buffers, the largest image, eight threads, and a host's own rounding mode and float traps.
- Frame times as one setting changes, and with a backlog of 10 million commands.
- Minutes of the project's own generated tests.
- Seven planted edits. Four passed the gate, since nothing checked the size or the light of a full-size image. All seven now fail it.

### Bugs, now fixed
All three came from rounding, and are in tests/rounding.tests. The fix doubles a display's memory, and makes a frame about a quarter slower.
1. **Light was lost.** With a decay of a minute, plot one place with dots of 1 µs for a minute. It should be as bright as one long dot, and was 52% dimmer. With a decay of 5 s, it was 7% too bright.
2. **The frame rate changed a trail's brightness.** README.md promised 0.01% for a decay of a minute. After a minute at 1,000 frames a second, a dot was 0.14% too dim. With a decay of an hour, after an hour, it was 9%.
3. **The longest glows missed a dot's first light.** With the largest decay, a frame that a 500 ns dot fills should show half of the next frame's light, and showed none.

### For the owner to decide
SPEC.md is silent on these, so the review left the code as it was. The owner has since settled all five, and NOTES.md has the rules.
1. **What should "behind" mean?** Today it's a command that's unfinished a refresh period after it was due.
   - One dot that's asked to shine for 0.2 s starts and ends on time, but is behind for 12 frames. Its deadline could allow for its duration.
   - A player that stamps each short command with `free_at` is never behind, however long its picture takes. That would need a way to mark where a picture ends.
   - A steady picture of 30 ms, stamped with `free_at`, goes in and out of being behind every few frames at 144 Hz. The flag could stay on until the beam rests.
2. **Should the queue have a limit?** A program that asked for twice what the beam can draw, 1,000 lines a refresh, was five minutes late after ten, and had used 2.3 GB. Running out of memory ends the process. `submit` could refuse a batch past a limit that the player sets.
3. **Should a huge `draw_speed` be refused?** Each line shines for a whole number of nanoseconds. So lines of one unit are 20% brighter than `brightness` at 3e8 units a second, and `INT64_MAX`, meant as "no limit", makes a line of 40 units 2e8 times too bright. At the default speed it's under 0.1%.
4. **Does a player need to clear the queue?** One command that's due in an hour has every earlier time refused from then on. To reset or rewind its machine, a player has to make a new display, which starts dark.
5. **Are hops exact enough?** A line that begins just as a frame ends can be off by 37% of its own light in that frame, since it's up to an eighth of a spot's width out of place. No light is lost. Closer hops would cost time in proportion.

## 2027-01-08: a review after the light pen and changes of speed

**No bug was found.**

### What was tried
All through C, with the released library.
- 61,000 displays with random changes of speed, pens, batches and frames, on tiny grids and at the extremes, against an exact model written for this review. Every refusal, report, `free_at`, answer of `next_hit` and all 114,000 hits agreed. A twin with no pen had the same images.
- 10,000 drawings after a change of speeds, some over a century in. Their images were just those of a display made with those speeds. Their total light, and their light at another frame rate, were right to a millionth.
- A steady line's `brightness` at speeds up to `INT64_MAX`, and `read_pixels` against the sRGB formula, which it's within a step of.
- A million frames with a change and a refused batch in each, where memory stayed level, and displays that were handed from thread to thread.
- Times as the backlog, the speed, the spot or the decay changes. A hit took 3 to 5 µs here, where README.md has seen up to 2.
- README.md's examples, put together as it says, and the demo.

### For the owner to decide
None of these breaks a rule. The owner has since settled all four, and NOTES.md and README.md have the rules.
1. **Should turning the speed up reach a backlog?** A player submits a picture of 40 ms at every refresh for ten seconds, and then sets both speeds to 4 million. The old flicker goes on for 14 s more, and it's behind for 35 s. After a minute of that, it's 84 s and 210 s. So the slider seems to do nothing, in just the case that it's for, unless the player waits for `free_at`.
2. **Should turning the speed back up rescue a slow picture?** This one hurts even a player that waits for `free_at`. Set the drawing speed to 1,000, submit 40 lines of 1,000 units, and restore the default a frame later. The beam isn't free until 40 s, or 11 hours if the speed was 1. The only way out is a new display, so for now a slider needs a floor.
3. **Should a wide spot be this slow?** A frame of 16,000 lines of one unit, with the other settings at their defaults, took 0.04 s with a `spot_width` of 2, 0.5 s at 32, 6 s at 128 and 34 s at 1,024. README.md's section on speed doesn't mention the spot.
4. **Should `submit` refuse an unknown `action`?** An `action` of 3 aborts the player with "Where at the boundary", as README.md warns. A player that decodes commands from a damaged recording has to check that field itself, though `submit` refuses its bad times.

## 2027-01-08: a second review, of whole images, other hosts and memory

**No bug was found.** The first question below is the nearest to one.

### What was tried
All through C, with the released library.
- 6,100 drawings of up to 14 commands, on and off the screen, on stretched grids, in images of up to 2,000 by 1,200 and in frames that cut them. Every pixel was compared with an integral written for this review. It was within 3% of the frame's brightest pixel, or of a plain line if that's brighter, in all but three. In those, a frame caught just the start or the end of a line, or its coming onto the screen, and the worst was 9%.
- The same drawings, turned half around, transposed and 285 years later, and 6,000 of them cut out of a larger screen. They agreed to 0.2%, and exactly when transposed or later.
- What `read_pixels` shows over time, at 30 to 240 frames a second.
- `phosphor_TRY` with 900 limits on memory, which stopped `new`, `submit` and `advance`, and with an unknown `action`. Each stop was reported, another display carried on, and valgrind found no error or leak.
- README.md's first example as C99, as C++, with `-ffast-math`, with sanitizers, linked statically, and as a plugin that's loaded three times. The demo's images were the same under valgrind, and two of them were looked at.
- Frame times with fast decays from 1 µs to 4 ms, which stayed level, and memory after a backlog.

### For the owner to decide
The owner has since settled all three, and NOTES.md and README.md have the rules.
1. **Should rule 6 hold for `read_pixels` too?** README.md says that the frame rate doesn't change how much light you see. That's so for `read_light`, and it's only tested there. But `read_pixels` is what a window shows, and it eases each frame toward white by itself, so a shorter frame loses more of a flash. The table has the middle of a line that's drawn once in each refresh, turned back into linear light and averaged over six seconds. `read_light` gave the same average at each rate.

   | Settings | 60 Hz | 144 Hz | 240 Hz |
   |-|-|-|-|
   | The defaults, in blue | 0.85 | 0.74 | 0.63 |
   | The defaults, in green | 0.84 | 0.82 | 0.80 |
   | One green glow with a decay of 40 µs | 0.86 | 0.41 | 0.25 |
   | The same, with a `brightness` of 0.24 | 0.21 | 0.18 | 0.15 |

   So on a faster monitor the default picture is greener, and a short glow has under a third of its light. It isn't counted as a bug, since NOTES.md gives the easing as a rule, and no monitor can outshine its white. The last row never reaches white, though. If this is wanted, rule 6 and README.md should say that they mean `read_light`.
2. **Should a backlog's memory be given back?** With the default settings, submit 10 million short lines one at a time, and advance until they're drawn. The process goes from 35 MB to 1,500 MB, and still has that ten seconds of frames later. Only dropping the display frees it. One of those calls of `submit` also took 0.4 s. README.md says that the queue grows, but not that its memory stays.
3. **Should README.md say to scale `spot_width` with the grid?** It's in grid units, and a spot that's narrower than 1.4 pixels is widened and so dimmed, as NOTES.md says. With a finer grid, speeds to match and the other defaults, the middle of a line has 29% of its `brightness` on a grid of 4,096, and 1.6% on one of 65,536. The header's comments on those settings give no warning of it.
