# Reviews

## 2027-01-09, at bf84b2e

**No bug was found.**

### For the owner to decide
NOTES.md or README.md names each of these gaps. They were tried, and could hurt a user.

1. **A sheet doesn't warn that the horse is still walking when the tackle runs out.** Change
   examples/overrun.rig to `haul 18`, keeping `overrun 1.5`. The sheet has the horse go 54.0 m, just
   as it does with no overrun, and says "The log makes its haul in one pull. The overrun takes the
   log 0.0 m past its mark. The pull ends when runner meets big oak." None of the horse's last 1.5 m
   is shown, and nothing says that it would be pulling against a jammed tackle. An apprentice could
   read that as a clean stop. With `haul 17.5`, the runner reaches the oak on the horse's last step,
   and the sheet doesn't mention the oak at all. Should either sheet carry a warning? The first is
   the open question in NOTES.md.
2. **`--out` can destroy a rig that's changed on its way in.** With a copy of examples/overrun.rig,
   `sed 's/^haul 10/haul 12/' mine.rig | tmp/main -o mine.rig` exits with 0 and leaves an SVG where
   the rig was. It takes a slip in the `-o` name, but the rig is then lost. Should `--out` refuse
   any file that reads as a rig?

### What was tried
All of it was run through the built program.
- **Figures:** 113,000 generated rigs with distances and up to four blocks, against a separate model
  in exact fractions. Tensions, loads, travel, endings and ropes' lengths all agreed. They included
  hauls and overruns that end just before, at and just after a meeting, and blocks that slide.
- **Pictures:** 28,000 sheets of those rigs, with distances and without, were well-formed XML, and
  those with distances gave the model's pull. On 4,600 more, with long names, no rope, wheel, label
  or figure lay on another. Six were looked at in Chromium, one with Hebrew and Cyrillic names.
- **Refusals:** 250,000 random tangles of up to nine blocks were solved or refused, with no crash.
  Only a few of the messages were checked by hand.
- **Text:** names with markup, `#`, emoji, invisible characters or a keyword in them; 22 ways to
  write an overrun's number; CR LF, a byte order mark and UTF-16; the same rig twice in one file; a
  rig cut short at every byte; and the program's own output as its input.
- **Files:** `--out` naming the rig directly or by a symbolic or hard link, a folder, or a missing
  folder, and printing to a full disk. The rig was kept, and each failure was reported.
- **Size:** chains of 10 to 1,000 tackles, with an overrun, were each drawn in under 2 s. Refusing a
  tangle of 100 blocks and 300 ropes took 54 s, as NOTES.md warns, and one of half that size took
  under a second. No real rig comes near either.

## 2027-01-09, second review, at fba5cab

**No bug was found.** The two questions above are still open.

### For the owner to decide
1. **A sheet doesn't say when the horse and the log pass each other head on.** README.md names this
   gap, and the ticket for distances asked that things which no strand joins pass freely. Add
   `at maple: 20`, `at horse: 18`, `haul 8` and `overrun 1.5` to examples/change-of-direction.rig,
   whose horse walks "back along the trail". At the whoa, the two are 2 m apart. The overrun then
   takes the log to 9.5 m and the horse to 8.5 m, so on one trail they'd collide. The sheet gives
   "log: 9.5 m ahead" and "horse: 9.5 m back", with no warning. Should it say where they pass?
2. **A comment that ends in an unusual line break hides the next line.** In examples/overrun.rig,
   replace the last line with `# slow to stop`, a lone CR, and `overrun 1.5`. The program exits with
   0 and shows the log going 10.0 m, with no overrun. A vertical tab or U+2028 hides it too. Some
   editors show those as line breaks, but it takes a file with mixed endings, which is rare: one
   that has only CRs is refused. Should such a comment be a mistake?

### Noticed, and harmless
- NOTES.md says that case doesn't matter in a name, but Turkish `İncir` and `incir` don't match, nor
  do `Ihlamur` and `ıhlamur`. The file is refused, with the line. German and Greek names did match.
- README.md says that the usual tackles are drawn with no crossing, which is tested only without
  distances. With them, a Spanish burton whose horse starts behind both blocks has a rope over one
  bar, and a 4 : 1 whose middle wheel is on a further tree has two. Both pictures are clear.

### What was tried
All of it was run through the built program, and aimed at what the first review left out.
- **What a refusal says:** 100,000 random rigs of up to six blocks, of which 96% were refused,
  against a separate model in exact fractions. They gave all ten messages about balance, and each
  reason, block and rope that the model checked was right.
- **Refusals of distances:** 5,000 compound rigs of up to three stages. The 1,313 wrong starts and
  19 sliding blocks each named the first in the file.
- **Files without the newer lines:** the other 3,668 of those rigs gave the same text as the build
  from before overruns, and without their distances, the same as the build from before distances.
  248 were compared as SVG too. Shuffling a file's lines changed no figure.
- **Text as a browser draws it:** 895 sheets with up to 11 blocks were measured in Chromium, half
  with wide capitals, Cyrillic, Greek, Hebrew, Arabic or emoji in their names. No text left its
  label or the sheet, or lay on a rope, a wheel or other text. Only DejaVu, Liberation and emoji
  fonts were at hand, so Indic and East Asian names weren't measured.
- **Crossings:** 21 usual rigs, in 1,680 files with shuffled lines, three in four with distances.
  Only the two rigs above had any.
- **Files:** pipes and /dev/stdin as the rig, a pipe that stalls for 12 s, closed input and output,
  names that aren't UTF-8, and `--out` as a named pipe or a dangling link. A save that was cut short
  left the old file, and 40 saves at once to one name left one whole sheet.
- **Size:** advantages of 2^1200 : 1 and 1 : 2^1200, and a rope with 2,000 wheels, were each drawn
  in under 3 s. One rope too many in a chain of 1,000 tackles was blamed on its block in 0.1 s.
