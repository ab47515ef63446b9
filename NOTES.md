# Notes

## Open questions
- **When has drawing fallen behind?** SPEC.md doesn't say. Here it's when a command is still unfinished more than one refresh period after it was due. That suits a player that stamps a whole picture with one time, and one that stamps each command.
- **Which order is "in order", if the times disagree with the order of submission?** Here a batch is refused if its times go backward, so the two always agree.
- **Who holds back a program that outruns the beam for good?** No line may be dropped, so the queue has no limit. Here it's the player, which is told when the beam will be free.

## Rules that must always hold
1. My commands are drawn in the order that I gave them, each exactly once, even when one spans several frames.
2. A beam that's switched off leaves no light.
3. A picture that's too complex for one refresh takes longer and flickers, and loses none of its lines.
4. The beam never jumps, never beats its speed limit and never starts a command before it's due.
5. I'm told when drawing has fallen behind, and only then.
6. My frame rate doesn't change how much light I see: each image is the average over its frame.
