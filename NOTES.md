# Notes

These rules are in a player's words. README.md explains the terms.

## Rules that must always hold
1. **Order.** My commands are drawn in the order that I gave them, each exactly once, even when one spans several frames.
2. **Darkness.** A beam that's switched off leaves no light.
3. **Busy pictures.** A picture that's too complex for one refresh takes longer and flickers, and loses none of its lines.
4. **The beam.** It never jumps, never beats its speed limit and never starts a command before it's due.
5. **Falling behind.** A command is late once it has been unfinished for more than one refresh period after it was due. I'm told that a frame is behind just if a command was late in it, or less than two refresh periods before it began. So I'm never told that drawing has caught up while each of my pictures has one `due`, takes longer than a refresh, is due no more than a refresh after the last one ended, and is submitted before the frame in which it becomes late.
6. **Frame rate.** It never changes how much light the linear image has, since each image is the average over its frame. Nor does it change the light in my window's pixels, apart from rounding, while no frame's light passes 0.5.
7. **Cut lines.** A straight stroke at full speed gives the same total light however I cut it into lines, at any drawing speed.
8. **Hits.** My pen reports each command that passes under it, lit and on the screen, once and in order, and nothing else. Until I change the pen, a hit that I'm told of ahead is just the one that I get, and my frame rate changes no hit of commands that start at the same times.
9. **The pen only watches.** It never changes an image, a command's timing or a report of falling behind.
10. **Changing speeds.** A command takes the time, and adds the light, that it would on a display that was made with the speeds that I had set when I submitted it. A change that's refused, or that's to the speeds that I already have, changes nothing.
11. **Bad commands.** No value in a command ends my player, and a refused batch changes nothing. The refusal names the first bad command, and its action before any other fault.
12. **Memory.** It follows what's still waiting, and giving it back never breaks rule 1. Sixty frames after a backlog of ten million is drawn, my process is within 50 MB of where it began, even if the queue is never quite empty.

## Other rules
- The beam may leave the screen. That takes its full time, and the light that falls outside isn't seen.
- The beam has no inertia, so it travels in straight lines at a steady speed. A line's light is spread evenly along it, over all of its rounded-up time.
- A slow beam isn't seen to hop: it moves on at least 100 times in a refresh and 6,000 times a second, or else in steps of under a hundredth of its width.
- A line with no length shines in place for its duration, as a dot does. With no duration, neither gives any light.
- A command's own `duration` counts toward its being late, since it keeps the beam from refreshing the picture.
- A command that's submitted after its time has passed is drawn in full as soon as possible, and its hit comes then. Its lag counts from when it was due, but it can't put a frame behind until it has been submitted.
- `brightness` is that of a line that's drawn at full speed once in each refresh. So the refresh period and the spot's width change the beam's power, and with it the brightness of dots, as the drawing speed does.
- Each glow fades exponentially. Once it's below a light of 1e-12 it may be dropped, so that the screen gets back to true black.
- The pen follows the beam's exact path, and not the hops in which a line is drawn.
- Before the first frame, the images are black and there are no hits. After a refused frame, the last one's can still be read.
- A new action or reason goes last, since C knows each by its number.
