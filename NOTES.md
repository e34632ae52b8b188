# Notes

## Open questions about the spec
- **Which way does each strand run?** The spec gives routes but no positions. Here the log moves
  forward, every anchor stands ahead of it unless it's marked `behind`, and a rope turns right back
  at each wheel. That settles every direction, the order of the blocks and the way the horse walks.
- **"Gives no safe working load"** could be something that the sheet says, or something that it
  leaves out. It does both: it says so, and it shows no force in any unit but the horse's pull.
- **What if a rig balances in more than one way,** as when two chains share one load? Ideal ropes
  don't say how they'd share it, so the rig is refused rather than guessed at.
- **Which block is "the block",** if it takes several to make a rig fail? The refusal names one
  that's pulled only one way, or else the first in the file that can't balance along with those
  above it. If a load is unknown, it names a block where the horse's pull divides in unknown shares,
  and the last such rope in the file. So reordering the lines may change what's named.
- **Should a rope be able to go straight from one anchor ahead to another?** A logger might lead a
  line from tree to tree that way. It's refused unless the second tree is marked `behind`, even if
  that tree stands ahead of the log. The alternative is to work out the sides from the routes.
- **Should there be a limit on a rig's size?** There's none. Refusing a tangle of 40 blocks takes a
  fraction of a second, but 100 take about ten seconds, and 200 more than seven minutes.

## Rules that must always hold
1. The pulls on every moving block cancel exactly, and every rope is taut.
2. Every tension and load is an exact fraction of the horse's pull, and an anchor's load counts
   every strand on it.
3. The horse's walk is the one that the ropes really call for: the log can move, and no rope has to
   stretch or go slack.
4. A rig that can't balance gets no sheet, and the refusal names a block that has a part in the
   failure. One that can balance, in just one way, gets its sheet.
5. The picture shows the rig that was solved: each rope passes its wheels in the order given, each
   strand runs the way that it pulls, and no rope lies on another rope or on a label.
6. Every sheet says that it assumes parallel ropes and no friction, and that it gives no safe
   working load.

## Other rules
- Lines may come in any order. Names may have spaces, but not `>` or `:`, and case doesn't matter.
- Beside a number, a name in a right-to-left script is followed by an invisible left-to-right mark,
  so that the number stays with its unit.
- An anchor or a block that no rope reaches is a mistake in the file.
- No strand may pull the log backward, or leave an anchor on its far side. So a rope can't go
  straight from one anchor ahead to another. That refusal names the rope and its two stops.
- A rope that would hang slack is refused, and so is one that nothing pulls.
- A block that's strapped to an anchor is allowed, and is drawn and listed as a moving block.
- Ropes never cross each other in the picture. One may pass over the bar of a block or an anchor
  that it isn't fixed to, and the bar is then drawn with a gap. Lengths aren't to scale.
- The bars that compare the horse's walk with the log's meter are to one scale, except that a bar
  is never shorter than a pixel.
- The same file always gives the same sheet.
- A refused rig leaves the `--out` file as it was. `--out` may not name the rig file, or an exact
  copy of it, even if the rig comes on standard input.
