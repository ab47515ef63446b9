# Notes

## Rules that must always hold
1. My commands are drawn in the order that I gave them, each exactly once, even when one spans several frames.
2. A beam that's switched off leaves no light.
3. A picture that's too complex for one refresh takes longer and flickers, and loses none of its lines.
4. The beam never jumps, never beats its speed limit and never starts a command before it's due. A command's limit is the one that I had set when I submitted it.
5. I'm told when drawing has fallen behind, and only then: never unless a command was late in that frame, or less than two refresh periods before it began. A command is late once it has been unfinished for more than one refresh period after it was due.
6. My frame rate never changes how much light the linear image has: each image is the average over its frame. Nor does it change the light in my window's pixels, apart from rounding, while no frame's light passes 0.5. A brighter flash, such as a default line's, loses some on a faster monitor.
7. While each of my pictures has one `due`, takes longer than a refresh, and is due no more than a refresh after the last one ended, I'm never told that drawing has caught up.
8. A straight stroke at full speed gives the same total light however I cut it into lines, at any drawing speed.
9. My pen reports each command that passes under it, lit and on the screen, once and in order, and nothing else. While I hold it still, my frame rate doesn't change its hits.
10. A hit that I'm told of ahead is just the one that I then get, unless I change the pen first.
11. The pen never changes an image, a command's timing or a report of falling behind.
12. After I change the speeds, a new picture takes the time, and adds the light, that it would on a display that was made with them.
13. A change of speeds that's refused, or that's to the speeds that I already have, changes nothing.
14. No value in a command ends my player, and a refused batch changes nothing. The refusal names the first bad command, and its action before any other fault.
15. Memory follows what's still waiting, and giving it back never loses, repeats or reorders a command. Sixty frames after a backlog of ten million is drawn, my process is within 50 MB of where it began, even if the queue is never quite empty.

## Other rules
- The grid's origin is at the bottom left, where the beam starts. Images run from the top left.
- The beam may leave the screen. That takes its full time, and the light that falls outside isn't seen.
- The beam has no inertia: it travels in straight lines at a steady speed, and each trip is rounded up to a whole nanosecond. A line's light is spread evenly along it, over all of that time.
- A line is drawn in short hops, for speed. That's exact enough, so long as it's within README.md's table.
- A slow beam isn't seen to hop: it moves on at least 100 times in a refresh and 6,000 times a second, or else in steps of under a hundredth of its width.
- A batch whose times go backward is refused, so the order of the times is always the order of submission.
- Actions and reasons keep their numbers and their names in C, so a new one goes last.
- The queue has no limit. The player holds back its own machine, by `free_at` or `pending`.
- There's no way to clear the queue. To reset or rewind its machine, a player makes a new display.
- A command's own `duration` counts toward its being late, since it keeps the beam from refreshing the picture. A player that wants to hear of a long picture gives all its commands one `due`.
- A command that's submitted after its time has passed is drawn in full as soon as possible, and its lag counts from when it was due. It can't put a frame behind until it has been submitted, so rule 7 needs each picture to be submitted before the frame in which it becomes late.
- A dot with no duration, or a line with no length and no duration, takes no time to shine and so gives no light.
- Light adds up without limit, and each glow fades exponentially. Only `read_pixels` eases light toward white, in each color that passes 0.5.
- `brightness` is that of a line that's drawn at full speed once in each refresh. So changing the drawing speed, the refresh period or the spot's width changes the beam's power, and with it the brightness of dots.
- A glow that has faded below a light of 1e-12 may be dropped, so that the screen gets back to true black.
- Settings other than the two speeds are fixed for the life of a display. A player scales the image when its window changes size.
- New speeds are refused just if a new display would refuse them, along with this one's other settings, and for the same reason.
- A command keeps the time and the light of the speeds at which it was submitted, whether it's partly drawn, waiting or not yet due, since a hit that was told ahead has to stay true.
- The pen follows the beam's exact, steady path over a command's rounded-up time, and not the hops in which a line is drawn. A line with no length shines in place for its duration, and the pen sees it as it would a dot.
- A hit comes when its command is really drawn. One that's submitted after its time has passed can't start before the end of the last frame, so rule 9's hits are the same at any frame rate only if the commands start at the same times.
- A command that has had its hit gets no other, even if the pen is lifted and put back while it's still being drawn.
- A pen's radius has no upper limit.
- A refused frame isn't a frame, so the last one's hits can still be read. There are none before the first frame.
- Reading hits leaves the rest of a larger buffer alone.
