# Reviews

## 2027-01-09, at bf84b2e

**No bug was found.**

### For the owner to decide
NOTES.md or README.md names each of these gaps. They were tried, and could hurt a user.

1. **A sheet doesn't warn that the horse is still walking when the tackle runs out.** Change
   examples/overrun.rig to `haul 18`, keeping `overrun 1.5`. The sheet has the horse go 54.0 m, just
   as it does with no overrun, and says "The log makes its haul in one pull. The overrun takes the
   log 0.0 m past its mark. The pull ends when runner meets big oak." None of the horse's last 1.5 m
   is shown, and nothing says that it would be pulling against a jammed tackle. An apprentice could
   read that as a clean stop. With `haul 17.5`, the runner reaches the oak on the horse's last step,
   and the sheet doesn't mention the oak at all. Should either sheet carry a warning? The first is
   the open question in NOTES.md.
2. **`--out` can destroy a rig that's changed on its way in.** With a copy of examples/overrun.rig,
   `sed 's/^haul 10/haul 12/' mine.rig | tmp/main -o mine.rig` exits with 0 and leaves an SVG where
   the rig was. It takes a slip in the `-o` name, but the rig is then lost. Should `--out` refuse
   any file that reads as a rig?

### What was tried
All of it was run through the built program.
- **Figures:** 113,000 generated rigs with distances and up to four blocks, against a separate model
  in exact fractions. Tensions, loads, travel, endings and ropes' lengths all agreed. They included
  hauls and overruns that end just before, at and just after a meeting, and blocks that slide.
- **Pictures:** 28,000 sheets of those rigs, with distances and without, were well-formed XML, and
  those with distances gave the model's pull. On 4,600 more, with long names, no rope, wheel, label
  or figure lay on another. Six were looked at in Chromium, one with Hebrew and Cyrillic names.
- **Refusals:** 250,000 random tangles of up to nine blocks were solved or refused, with no crash.
  Only a few of the messages were checked by hand.
- **Text:** names with markup, `#`, emoji, invisible characters or a keyword in them; 22 ways to
  write an overrun's number; CR LF, a byte order mark and UTF-16; the same rig twice in one file; a
  rig cut short at every byte; and the program's own output as its input.
- **Files:** `--out` naming the rig directly or by a symbolic or hard link, a folder, or a missing
  folder, and printing to a full disk. The rig was kept, and each failure was reported.
- **Size:** chains of 10 to 1,000 tackles, with an overrun, were each drawn in under 2 s. Refusing a
  tangle of 100 blocks and 300 ropes took 54 s, as NOTES.md warns, and one of half that size took
  under a second. No real rig comes near either.
