# Pulley rigging diagrams

Draws a rope system for shifting a log, from the order in which each rope passes its pulleys. The
SVG sheet gives the tension in every strand and the load on every anchor, as exact fractions of the
horse's pull P. It also shows the advantage, and how far the horse walks for each meter that the log
moves. Given distances, it shows how far one pull gets the log, and how long each rope has to be. It
assumes parallel ropes and no friction, and gives no safe working load.

## Running it

    stet build                                        # writes tmp/main
    tmp/main examples/luff-tackle.rig -o luff.svg     # saves the sheet
    tmp/main < examples/spanish-burton.rig            # prints it
    tmp/main examples/tackle-on-tackle.rig --text     # prints just the numbers
    tmp/main examples/no-choker.rig                   # is refused

The last one prints:

    pulley: block 'runner' can't balance: it's pulled one way and nothing holds it back

The exit code is 1 for a rig that's refused, 2 for a mistake in the file or the options, and 3 if a
file can't be read or written.

`--out` won't replace a file that reads as a rig, whether or not it balances, even through a link.
It says `--out would overwrite a rig`, and exits with 2. **A rig with a mistake in it isn't
protected:** it's replaced like any other file. A file that can't be read may be a rig, so unless
it's empty, it's left alone and the exit code is 3.

## Writing a rig

    # Three strands pull the runner, so this is a 3:1.
    title Luff tackle on a stuck log

    anchor big oak
    block runner

    rope choker: log > runner
    rope fall: runner > big oak > runner > horse

| Line | Meaning |
|-|-|
| `title WORDS` | The sheet's heading. It may be left out. |
| `anchor NAME` | A tree or a stump ahead of the log, where the log is to go. |
| `anchor NAME: behind` | One whose strands lead ahead, as they do from a stump back by the log. |
| `block NAME` | A moving block. |
| `rope NAME: A > B > C` | A route, from the tied end to the pull. |
| `at NAME: 12.5` | Where an anchor, a block or the horse starts, in meters ahead of the log. |
| `haul 8` | How many meters the log has to go. It may be left out. |
| `overrun 1.5` | How many meters the horse walks on once the log has made its haul. It may be left out. |
| `# WORDS` | A comment, on a line of its own. |

Case doesn't matter in a name, except for Turkish dotted and dotless i. `I` only matches `i`, so
`İncir` doesn't match `incir`, nor `Ihlamur` `ıhlamur`. Write such a name the same way each time.

Lines end with a line feed, and messages count them that way. A carriage return, vertical tab, form
feed, U+0085, U+2028 or U+2029 is harmless at the start or the end of a line. With text on both
sides of it, it's a mistake, even in a comment, since some editors would show two lines there.

A rope is tied at the first and last stops of its route, and turns back round a wheel at each stop
between. So an anchor in the middle of a route has a pulley hung on it, and a block that's named
twice has two wheels. `log` and `horse` are always there, and just one rope ends at the horse. To
have one tackle pull another, end the first one's rope at a block of the second.

You needn't give distances. The command works out the order of the blocks and which way the horse
walks.

## Distances

The log starts at 0, and a negative distance is behind it. A number lies from -1000 to 1000 and has
at most one decimal, and a haul or an overrun is above 0. A file with an `at` or a `haul` needs an
`at` for every anchor, every block and the horse. One with an `overrun` needs a `haul`.

A rope that goes straight from tree to tree needs the second one marked `behind`. That only means
that its strands lead ahead, so its distance may be positive. In examples/tree-to-tree.rig, the
maple stands 8 m ahead of the log:

    anchor big oak
    anchor maple: behind
    block runner

    rope choker: log > runner
    rope fall: big oak > runner > big oak > maple > horse

    at runner: 1.5
    at maple: 8
    at horse: 11
    at big oak: 14
    haul 15

Its sheet gains two sections:

    One pull
      log: 12.5 m ahead
      runner: 12.5 m ahead
      horse: 25.0 m ahead
      The pull ends when runner meets big oak.
      The log is still 2.5 m short.

    Length of each rope, without knots or turns
      choker: 1.5 m
      fall: 34.0 m

The pull ends when the log has made its haul and the horse has walked any overrun, or sooner if the
two ends of a strand meet. Things that no strand joins pass each other, as the runner passes the
maple. Travel is rounded down, and the shortfall up. The picture labels each start, and goes from
left to right by distance, but isn't to scale.

Distances never change the balance. A rig that balances is still refused if a strand's ends start at
the same spot or the wrong way round for the way that it pulls, or else if a block is free to slide,
so that the ropes don't set its travel.

## The horse's last steps

A horse doesn't stop at the word. An `overrun` says how far it walks on, the way that it was going,
once the log has made its haul, and the log and the blocks go on with it. examples/overrun.rig is a
3 : 1 that ends with these lines:

    haul 10
    overrun 1.5

The figures for its pull include the overrun, and are rounded down:

    One pull
      log: 10.5 m ahead
      runner: 10.5 m ahead
      horse: 31.5 m ahead
      The log makes its haul in one pull.
      The overrun takes the log 0.5 m past its mark.

If the two ends of a strand meet before the horse has walked all of its overrun, the pull ends
there, with the horse pulling on a jammed tackle. The sheet says how much of the overrun was left,
rounded up. With `haul 17.8`, the same rig gets:

    One pull
      log: 18.0 m ahead
      runner: 18.0 m ahead
      horse: 54.0 m ahead
      The log makes its haul in one pull.
      The overrun takes the log 0.2 m past its mark.
      The pull ends when runner meets big oak.
      The rig runs out while the horse still has 0.9 m to walk.

If the log falls short of its haul, the overrun changes nothing.

## What's proved, checked and tested

A *balance* is an order of the blocks and a tension for each rope, in which the pulls on every
moving block cancel exactly, every rope is taut and turns back at each wheel, the log is pulled
ahead, and every strand leaves its anchor on the right side. Two balances count as the same if their
ropes run the same ways and their tensions are in proportion.

**Proved,** for every file:
- Reading it can't crash the program.
- A rig that has just one balance is solved without a crash, and that balance is the answer. A rig
  that has none, or several, is never solved, so it gets no sheet.
- Each tension, each anchor's load and the advantage is worked out as an exact fraction of the
  horse's pull, and a load counts every strand on its anchor.
- A rig that's solved isn't locked: the log can move, with no anchor shifting and every rope keeping
  its length. However the rig then moves, the horse walks the distance that's worked out for each
  meter that the log moves.
- Every sheet that's printed or saved, as SVG or as text, has the notice about parallel ropes,
  friction and safe working load.

**Proved,** for a solved rig with distances:
- It's refused if a strand's ends start at the same spot or the wrong way round, or if a block can
  slide while the log stands still. It's refused for nothing else.
- All through the pull, the log goes ahead, no anchor shifts, every rope keeps its length and no
  strand's ends pass each other.
- With no overrun, a pull that makes its haul takes the log exactly that far.
- With an overrun, the horse walks exactly that much further once the haul is made, unless a
  strand's ends meet first.
- A pull that falls short of its haul or its overrun ends just where a strand's ends meet. So does
  one with no haul, unless no strand ever gets shorter, and then nothing ends it.
- When a meeting cuts a pull short, every pair that meets is named, and no other. The one that
  started further back comes first. If the haul and any overrun are completed, no pair is named,
  even one that meets just then.
- Adding an overrun never shortens or reverses anything's travel. A pull that made its haul still
  does, and one that fell short ends where it did, with the same meetings.
- Travel, and how far the log goes past its mark, are rounded down to a tenth of a meter. The
  shortfall is rounded up, and a rope's length is the sum of its strands.
- What's left of an overrun that's cut short is worked out exactly and rounded up to a tenth, so
  it's never 0, and never less than there was.

**Where the proofs stop:**
- They start from the rig as it was read. Apart from the notice, they end at the numbers, before
  those are written on a sheet.
- They rule out a crash only while reading a file and solving a rig that has one balance. The rest
  hold for every run that doesn't crash.
- Only the two ends of a strand count as meeting. Nothing checks that the horse, the log or a block
  keeps clear of anything else.
- They suppose that memory and the stack don't run out, and that Stet's libraries do what they
  claim.

Each answer is also **checked on every run** to be a balance, and that check is proved to pass.

**Only tested:**
- That the rig which is read is the one that the file describes, and that fractions are printed in
  lowest terms.
- That an unusual line break never hides a line.
- What a refusal says. On thousands of generated rigs, a slow model confirms its reason, and that it
  names a block with a part in the failure: some set of blocks can balance without that one but not
  with it, or it's on the rope whose load is unknown, or among the blocks that have no order. One
  rope too many in a chain of tackles is blamed on the tackle that it's tied to. That the search for
  the block always ends with an answer is also only tested.
- That working out a pull never crashes, that pairs which meet at once are named once each and in
  order, and that a refusal of distances names the first faulty strand or sliding block. On
  generated rigs, a slow model moves the bodies and measures each strand.
- That distances leave the rest of the text summary as it was.
- That an overrun leaves the balance, the ropes' lengths and the picture as they were, that a pull
  which falls short gets the very same sheet, and that no figure as it's written gets smaller.
- That a sheet says what's left of an overrun just when a meeting cuts it short.
- That a rig which isn't refused is always drawn, without a crash, and that the sheet shows the
  right numbers. Tests read the SVG of generated rigs back, and check:
  - each rope's path, the numbers on its labels and each anchor's load
  - that no rope lies on another rope, a wheel or someone else's label. The room for text is an
    estimate, since the viewer picks the font.
  - that each block's balance line lists the strands that are drawn on it, and adds up
  - the advantage, and the horse's walk, bar and arrow, against a model that goes by the ropes'
    lengths alone
  - the pull, the ropes' lengths, each start's label, and the order from left to right
  - that the notice lies on the sheet, with nothing drawn over it
- The numbers in the text summary, on generated rigs.
- That `--out` tells a rig from any other file. It's proved only that nothing is saved until that
  check has passed. It can't see a rig that another program puts there during the save itself.
- That the usual tackles are drawn with no crossing if they have no distances. Distances set the
  order from left to right, which can put a rope over a bar, as in a Spanish burton whose horse
  starts behind both blocks. The layout comes from a search, so a rig may get more crossings than it
  needs.

As a check on what the proofs mean by a balance, the solver is also compared on 20,000 rigs with a
slow model that tries every order of the blocks.
