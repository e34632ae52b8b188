# Pulley rigging diagrams

This command draws the ropes and pulleys that a horse logger uses to shift a stuck log. You list the
anchors, the moving blocks and the route of each rope. It works out the tension in every strand, the
load on every anchor, the advantage, and how far the horse walks for each meter that the log moves.
Forces are exact fractions of the horse's pull, P. It assumes parallel ropes and no friction, and
gives no safe working load.

## A first rig

The file examples/luff-tackle.rig describes a luff tackle, in which three strands pull one moving
block:

    title Luff tackle on a stuck log

    anchor big oak
    block runner

    rope choker: log > runner
    rope fall: runner > big oak > runner > horse

Build the program, and ask for the rig's numbers:

    stet build
    tmp/main examples/luff-tackle.rig --text

The second command prints this:

    Luff tackle on a stuck log
    Advantage 3 : 1
    For each meter the log moves, the horse walks 3 m the same way.

    Tension in each rope
      choker: 3 P
      fall: 1 P

    Load on each anchor
      big oak: 2 P

    Balance at each moving block
      runner: 3 P (choker) behind = 3 × 1 P (fall) ahead

    P is the horse's pull.
    This sheet assumes parallel ropes and no friction. It gives no safe working load.

Without `--text`, you get an SVG sheet that has a picture of the rig, with each strand and anchor
labeled. The picture isn't to scale. This saves one that you can open in a browser:

    tmp/main examples/luff-tackle.rig -o luff.svg

There are more rigs to try in examples/.

## Writing a rig

| Line | Meaning |
|-|-|
| `title WORDS` | This is the sheet's heading. It may be left out. |
| `anchor NAME` | This is a tree or a stump ahead of the log, whose strands lead back toward the log. |
| `anchor NAME: behind` | This is one whose strands lead ahead, as they do from a stump back by the log. |
| `block NAME` | This is a moving block. |
| `rope NAME: A > B > C` | This is a rope's route, from the tied end to the pull. |
| `at NAME: 12.5` | An anchor, a block or the horse starts this many meters ahead of the log. |
| `haul 8` | The log has to go this many meters. |
| `overrun 1.5` | The horse walks on this many meters once the log has made its haul. |
| `# WORDS` | This is a comment, on a line of its own. |

A rope is tied at the first and last stops of its route, and turns right back round a wheel at each
stop between. So an anchor in the middle of a route has a pulley hung on it, and a block that's
named twice has two wheels. `log` and `horse` are always there, and just one rope ends at the horse.
To have one tackle pull another, end the first one's rope at a block of the second.

The log always moves ahead. From that and the routes, the command works out the order of the blocks
and which way the horse walks, so you needn't give `at`, `haul` or `overrun` lines.

A rope that goes straight from tree to tree needs the second one marked `behind`. That only means
that its strands lead ahead, and the tree itself may stand ahead of the log.

Case doesn't matter in a name, except for Turkish dotted and dotless i. `I` only matches `i`, so
`İncir` doesn't match `incir`, nor `Ihlamur` `ıhlamur`. Write such a name the same way each time.

Lines end with a line feed, and messages count them that way. A carriage return, vertical tab, form
feed, U+0085, U+2028 or U+2029 is harmless at the start or the end of a line. With text on both
sides of it, it's a mistake, even in a comment, since some editors would show two lines there.

## Distances

If you give distances, the sheet also shows how far one pull gets the log, and how long each rope
has to be. The log starts at 0, and a negative distance is behind it. A number lies from -1000 to
1000 and has at most one decimal, and a haul or an overrun is above 0. A file with an `at` or a
`haul` needs an `at` for every anchor, every block and the horse. One with an `overrun` needs a
`haul`.

The rig in examples/tree-to-tree.rig has these lines:

    anchor big oak
    anchor maple: behind
    block runner

    rope choker: log > runner
    rope fall: big oak > runner > big oak > maple > horse

    at runner: 1.5
    at maple: 8
    at horse: 11
    at big oak: 14
    haul 15

Its sheet gains two sections:

    One pull
      log: 12.5 m ahead
      runner: 12.5 m ahead
      horse: 25.0 m ahead
      The pull ends when runner meets big oak.
      The log is still 2.5 m short.

    Length of each rope, without knots or turns
      choker: 1.5 m
      fall: 34.0 m

The pull ends when the log has made its haul and the horse has walked any overrun, or sooner if the
two ends of a strand meet. Things that no strand joins pass each other, as the runner passes the
maple. Travel is rounded down, and the shortfall up. The picture labels each start, and goes from
left to right by distance.

### The horse's last steps

A horse doesn't stop at the word. An `overrun` says how far it walks on, the way that it was going,
once the log has made its haul, and the log and the blocks go on with it. The rig in
examples/overrun.rig is a 3 : 1 that ends with these lines:

    haul 10
    overrun 1.5

The figures for its pull include the overrun, and are rounded down:

    One pull
      log: 10.5 m ahead
      runner: 10.5 m ahead
      horse: 31.5 m ahead
      The log makes its haul in one pull.
      The overrun takes the log 0.5 m past its mark.

If the two ends of a strand meet before the horse has walked all of its overrun, the pull ends
there, with the horse pulling on a jammed tackle. The sheet says how much of the overrun was left,
rounded up. With `haul 17.8`, the same rig gets these lines:

    One pull
      log: 18.0 m ahead
      runner: 18.0 m ahead
      horse: 54.0 m ahead
      The log makes its haul in one pull.
      The overrun takes the log 0.2 m past its mark.
      The pull ends when runner meets big oak.
      The rig runs out while the horse still has 0.9 m to walk.

If a pair meets just as the haul and any overrun are completed, it isn't named, and the rig isn't
said to run out. If the log falls short of its haul, the overrun changes nothing.

## Refusals and exit codes

A rig that can't balance is refused, and gets no sheet. In examples/no-choker.rig, nothing ties the
runner to the log, so `tmp/main examples/no-choker.rig` prints this:

    pulley: block 'runner' can't balance: it's pulled one way and nothing holds it back

A rig is also refused if it balances in more than one way, as when two chains share one load.

Distances never change the balance. But a rig that has them is refused if a strand's ends start at
the same spot or the wrong way round for the way that it pulls, or else if a block is free to slide,
so that the ropes don't set its travel.

The exit code is 1 for a rig that's refused, 2 for a mistake in the file or the options, and 3 if a
file can't be read or written.

## Reading and saving files

The command reads standard input if you name no file, and prints the sheet unless you give `-o` or
`--out`.

`--out` won't replace a file that reads as a rig, whether or not it balances, even through a link.
It says `--out would overwrite a rig`, and exits with 2. **A rig with a mistake in it isn't
protected:** it's replaced like any other file. A file that can't be read may be a rig, so unless
it's empty, it's left alone and the exit code is 3.

## What's proved and what's only tested

What's proved holds for every file, and what's only tested has been tried on examples and on
generated rigs. `stet prove` checks the proofs, and `stet test --scripts` runs the tests. All the
proofs have these limits:
- They start from the rig as it was read. Apart from the notice about safe working load, they end at
  the numbers, before those are written on a sheet.
- They rule out a crash only while reading a file and solving a rig that has one balance. The rest
  hold for every run that doesn't crash.
- They suppose that memory and the stack don't run out, and that Stet's libraries do what they
  claim.

### Your file is read as you wrote it

It's **proved** that reading a file can't crash the program.

It's **only tested** that the rig which is read is the one that the file describes, and that an
unusual line break never hides a line.

### The forces and the horse's walk are right

A *balance* is an order of the blocks and a tension for each rope, in which the pulls on every
moving block cancel exactly, every rope is taut and turns back at each wheel, the log is pulled
ahead, and every strand leaves its anchor on the right side. Two balances count as the same if their
ropes run the same ways and their tensions are in proportion.

These are **proved:**
- A rig that has just one balance is solved without a crash, and that balance is the answer. Each
  answer is also checked on every run to be a balance, and that check is proved to pass.
- Each tension, each anchor's load and the advantage is worked out as an exact fraction of the
  horse's pull, and a load counts every strand on its anchor.
- A rig that's solved isn't locked: the log can move, with no anchor shifting and every rope keeping
  its length. However the rig then moves, the horse walks the distance that's worked out for each
  meter that the log moves.

It's **only tested** that fractions are printed in lowest terms. As a check on what the proofs mean
by a balance, the solver is also compared on 20,000 rigs with a slow model that tries every order of
the blocks.

### A rig that won't work is refused

These are **proved:**
- A rig that has no balance, or several, is never solved, so it gets no sheet.
- A solved rig with distances is refused if a strand's ends start at the same spot or the wrong way
  round, or if a block can slide while the log stands still. It's refused for nothing else.

What a refusal says is **only tested:**
- On thousands of generated rigs, a slow model confirms its reason, and that it names a block with a
  part in the failure: some set of blocks can balance without that one but not with it, or it's on
  the rope whose load is unknown, or among the blocks that have no order. One rope too many in a
  chain of tackles is blamed on the tackle that it's tied to.
- The search for the block always ends with an answer.
- A refusal of distances names the first faulty strand or sliding block.

### The pull goes as the sheet says

Only the two ends of a strand count as meeting. **Nothing checks that the horse, the log or a block
keeps clear of anything else.**

These are **proved,** for a solved rig with distances:
- All through the pull, the log goes ahead, no anchor shifts, every rope keeps its length and no
  strand's ends pass each other.
- With no overrun, a pull that makes its haul takes the log exactly that far. With one, the horse
  walks exactly that much further once the haul is made, unless a strand's ends meet first.
- A pull that falls short of its haul or its overrun ends just where a strand's ends meet. So does
  one with no haul, unless no strand ever gets shorter, and then nothing ends it.
- When a meeting cuts a pull short, every pair that meets is named, and no other. The one that
  started further back comes first. If the haul and any overrun are completed, no pair is named.
- Adding an overrun never shortens or reverses anything's travel. A pull that made its haul still
  does, and one that fell short ends where it did, with the same meetings.
- Travel, and how far the log goes past its mark, are rounded down to a tenth of a meter. The
  shortfall is rounded up. So is what's left of an overrun that's cut short, which is therefore
  never 0, and never less than there was.
- A rope's length is the sum of its strands.

These are **only tested:**
- Working out a pull never crashes, and pairs that meet at once are named once each and in order. On
  generated rigs, a slow model moves the bodies and measures each strand.
- A sheet says what's left of an overrun just when a meeting cuts it short.
- An overrun leaves the balance, the ropes' lengths and the picture as they were, and makes no
  figure smaller as it's written. A pull that falls short gets the very same sheet.

### The sheet shows what was worked out

It's **proved** that every sheet that's printed or saved, as SVG or as text, has the notice about
parallel ropes, friction and safe working load.

The rest is **only tested.** A rig that isn't refused is always drawn, without a crash. The text has
the right numbers, and distances only add their two sections to it. Tests also read the SVG of
generated rigs back, and check these:
- Each rope's path, the numbers on its labels and each anchor's load are right.
- No rope lies on another rope, a wheel or someone else's label. The room for text is an estimate,
  since the viewer picks the font.
- Each block's balance line lists the strands that are drawn on it, and adds up.
- The advantage, and the horse's walk, bar and arrow, agree with a model that goes by the ropes'
  lengths alone.
- The pull, the ropes' lengths, each start's label and the order from left to right are right.
- The notice lies on the sheet, with nothing drawn over it.

It's also only tested that the usual tackles are drawn with no crossing if they have no distances.
Distances set the order from left to right, which can put a rope over a bar, as in a Spanish burton
whose horse starts behind both blocks. The layout comes from a search, so a rig may get more
crossings than it needs.

### Saving doesn't cost you a rig

It's **proved** that nothing is saved until the file at `--out` has passed the check for a rig.

It's **only tested** that the check tells a rig from any other file. It can't see a rig that another
program puts there during the save itself.
