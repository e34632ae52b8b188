# Notes

## Rules that must always hold
1. The pulls on every moving block cancel exactly, and every rope is taut.
2. Every tension and load is an exact fraction of the horse's pull, and an anchor's load counts
   every strand on it.
3. The horse's walk is the one that the ropes really call for: the log can move, and no rope has to
   stretch or go slack.
4. A rig that can't balance gets no sheet, and the refusal names a block that has a part in the
   failure. One that can balance, in just one way, gets its sheet, unless it has distances that
   start a strand wrongly, or has distances and a block that's free to slide.
5. The picture shows the rig that was solved: each rope passes its wheels in the order given, each
   strand runs the way that it pulls, and no rope lies on another rope or on a label.
6. Every sheet says that it assumes parallel ropes and no friction, and that it gives no safe
   working load. It shows no force in any unit but the pull.
7. Distances never change the balance, and a rig that can't balance is refused for that first.
8. Every rope keeps its length throughout the pull shown, and no strand's ends pass each other.
9. A pull that falls short of its haul or its overrun ends just where a named pair really meets, as
   does one with no haul, if anything ends it. Whenever a meeting cuts an overrun short, even to
   nothing, the sheet says how much was left, and never less than there was.
10. An overrun never makes a sheet show anything going less far than it goes without one.
11. Saving a sheet never replaces a file that reads as a rig, or one that isn't empty and can't be
    read.
12. No text after a line break is silently taken as part of the line before it.

## Other rules

### Reading a file
- Lines may come in any order. Names may have spaces, but not `>` or `:`.
- White space is Unicode's, so it includes a no-break space, but not a zero-width one.
- An anchor or a block that no rope reaches is a mistake in the file.
- An unusual line break is reported ahead of any other mistake on its line, and an `overrun` with no
  `haul` ahead of any missing `at` line. If several `at` lines are missing, the message names them
  all.
- There's no limit on a rig's size, though refusing a tangle of 200 blocks can take many minutes.

### Refusals
- No strand may pull the log backward, or leave an anchor on its far side. The refusal names the
  rope and its two stops.
- A rope that would hang slack is refused, and so is one that nothing pulls.
- If it takes several blocks to make a rig fail, the refusal names one that's pulled only one way,
  or else the first in the file that can't balance along with those above it. If a load is unknown,
  it names a block where the horse's pull divides in unknown shares, and the last such rope in the
  file. So reordering the lines may change what's named.
- A refused rig leaves the `--out` file as it was. A rig at `--out` is reported after a mistake in
  the file that's being drawn, and ahead of any refusal.

### The pull
- Travel is rounded toward zero, whether it's ahead or back. So something that moves less than a
  tenth of a meter shows `0.0 m`, and only what doesn't move at all `stands still`.
- The log and the horse can each be one of a pair that meets, and a pair gets one line, however many
  strands join it. Unless a strand joins them, those two pass each other with no warning, since a
  file doesn't say how far apart their tracks are.

### The sheet
- The same file always gives the same sheet.
- A block that's strapped to an anchor is allowed, and is drawn and listed as a moving block.
- Ropes never cross each other in the picture. One may pass over the bar of a block or an anchor
  that it isn't fixed to, and the bar is then drawn with a gap.
- With distances, the log, the horse and each anchor and block get a column of their own in the
  picture, even in a tie, so the sheet is wider. The lines under "Balance at each moving block" keep
  the order that they have without distances.
- A start is labeled with one decimal, as `at -3.0 m`. The log has no such label.
- The bars that compare the horse's walk with the log's meter are to one scale, except that a bar
  is never shorter than a pixel.
- Beside a number, a name in a right-to-left script is followed by an invisible left-to-right mark,
  so that the number stays with its unit.
