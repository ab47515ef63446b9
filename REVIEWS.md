# Reviews

## 2027-01-08: an independent review

### What was tried
All through C, apart from the last two.
- 20,000 drawings, submitted frame by frame, against a model written for this review. Every report and `free_at` was exact, and the light was within the 40% that README.md allows at worst.
- A search for the worst stroke in each row of README.md's table of errors. It found 0.93%, 2.7%, 2.9% and 37%, so the table holds.
- 45,000 displays with extreme settings and commands, null buffers, the largest image, eight threads, and a host's own rounding mode and float traps.
- Frame times as one setting changes, and with a backlog of 10 million commands.
- Minutes of the project's own generated tests.
- Seven planted edits. Four passed the gate, since nothing checked the size or the light of a full-size image. All seven now fail it.

### Bugs, now fixed
All three came from rounding, and are in tests/rounding.tests. The fix doubles a display's memory, and makes a frame about a quarter slower.
1. **Light was lost.** With a decay of a minute, plot one place with dots of 1 µs for a minute. It should be as bright as one long dot, and was 52% dimmer. With a decay of 5 s, it was 7% too bright.
2. **The frame rate changed a trail's brightness.** README.md promised 0.01% for a decay of a minute. After a minute at 1,000 frames a second, a dot was 0.14% too dim. With a decay of an hour, after an hour, it was 9%.
3. **The longest glows missed a dot's first light.** With the largest decay, a frame that a 500 ns dot fills should show half of the next frame's light, and showed none.

### For the owner to decide
SPEC.md is silent on these, so the review left the code as it was. The owner has since settled all five, and NOTES.md has the rules.
1. **What should "behind" mean?** Today it's a command that's unfinished a refresh period after it was due.
   - One dot that's asked to shine for 0.2 s starts and ends on time, but is behind for 12 frames. Its deadline could allow for its duration.
   - A player that stamps each short command with `free_at` is never behind, however long its picture takes. That would need a way to mark where a picture ends.
   - A steady picture of 30 ms, stamped with `free_at`, goes in and out of being behind every few frames at 144 Hz. The flag could stay on until the beam rests.
2. **Should the queue have a limit?** A program that asked for twice what the beam can draw, 1,000 lines a refresh, was five minutes late after ten, and had used 2.3 GB. Running out of memory ends the process. `submit` could refuse a batch past a limit that the player sets.
3. **Should a huge `draw_speed` be refused?** Each line shines for a whole number of nanoseconds. So lines of one unit are 20% brighter than `brightness` at 3e8 units a second, and `INT64_MAX`, meant as "no limit", makes a line of 40 units 2e8 times too bright. At the default speed it's under 0.1%.
4. **Does a player need to clear the queue?** One command that's due in an hour has every earlier time refused from then on. To reset or rewind its machine, a player has to make a new display, which starts dark.
5. **Are hops exact enough?** A line that begins just as a frame ends can be off by 37% of its own light in that frame, since it's up to an eighth of a spot's width out of place. No light is lost. Closer hops would cost time in proportion.
