# Pulley rigging diagrams

Draws a rope system for shifting a log, from the order in which each rope passes its pulleys. The
SVG sheet gives the tension in every strand and the load on every anchor, as exact fractions of the
horse's pull P. It also shows the advantage, and how far the horse walks for each meter that the log
moves. It assumes parallel ropes and no friction, and gives no safe working load.

## Running it

    stet build                                        # writes tmp/main
    tmp/main examples/luff-tackle.rig -o luff.svg     # saves the sheet
    tmp/main < examples/spanish-burton.rig            # prints it
    tmp/main examples/tackle-on-tackle.rig --text     # prints just the numbers
    tmp/main examples/no-choker.rig                   # is refused

The last one prints:

    pulley: block 'runner' can't balance: it's pulled one way and nothing holds it back

The exit code is 1 for a rig that's refused, 2 for a mistake in the file or the options, and 3 if a
file can't be read or written.

## Writing a rig

    # Three strands pull the runner, so this is a 3:1.
    title Luff tackle on a stuck log

    anchor big oak
    block runner

    rope choker: log > runner
    rope fall: runner > big oak > runner > horse

| Line | Meaning |
|-|-|
| `title WORDS` | The sheet's heading. It may be left out. |
| `anchor NAME` | A tree or a stump ahead of the log, where the log is to go. |
| `anchor NAME: behind` | One that stands back by the log, or behind it. |
| `block NAME` | A moving block. |
| `rope NAME: A > B > C` | A route, from the tied end to the pull. |
| `# WORDS` | A comment, on a line of its own. |

A rope is tied at the first and last stops of its route, and turns back round a wheel at each stop
between. So an anchor in the middle of a route has a pulley hung on it, and a block that's named
twice has two wheels. `log` and `horse` are always there, and just one rope ends at the horse. To
have one tackle pull another, end the first one's rope at a block of the second.

You don't give positions. The command works out the order of the blocks and which way the horse
walks.

## What's proved, checked and tested

**Checked on every run,** by a check that's proved to accept exactly the answers that meet these
rules. The solver itself isn't proved, and the program would stop rather than show an answer that
failed.
- The pulls on every moving block cancel exactly, and every rope is taut.
- Every rope turns back at each wheel, and leaves each anchor and the log on the right side.

**Proved,** for every answer that passes that check:
- Each tension, each anchor's load and the advantage is worked out as an exact fraction of the pull,
  and a load counts every strand on its anchor.
- However the rig moves, if no anchor shifts and every rope keeps its length, the horse walks the
  stated distance for each meter that the log moves.
- Every sheet that's printed or saved, as SVG or as text, has the notice about parallel ropes,
  friction and safe working load. Where it stands on the SVG is only tested.

**Only tested:**
- Reading the rig file, and that fractions are printed in lowest terms.
- That a rig is refused exactly when it has no single balance. The solver is compared on 20,000 rigs
  with a slow model that tries every order of the blocks. Which block a refusal names is tested on
  examples.
- The picture. Tests read the SVG of generated rigs back, and check each rope's path, the numbers on
  its labels, and that no rope lies on another rope, a wheel or someone else's label.
  The room for text is an estimate, since the viewer picks the font.
- That the usual tackles are drawn with no crossing. The layout comes from a search, so an unusual
  rig may get more crossings than it needs.
