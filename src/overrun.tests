// Compares the sheets that generated rigs get with an overrun and without it.
import ./arrange { arrange }
import ./pull { Pull }
import ./rig { Distances, Haul, Overrun, Rig }
import ./samples { random_balanced, random_compound, random_paced }
import ./sheet { draw_sheet }
import ./solver
import ./summary { summarize }

data Sheets { text: Text, svg: Text }

// Returns none for a rig whose distances are refused.
fn sheets_for(take rig: Rig, haul: Haul, overrun: Overrun?) -> Sheets? {
  starts = rig.distances?.starts else panic("it has distances")
  rig.distances = Distances { starts, haul, overrun }
  balanced = solver.solve(rig)
  pull = Pull.of(balanced) catch :free_to_slide(_) { return none }
  grid = arrange(balanced.proposal, effort: 0)
  Sheets { text: summarize(balanced, pull), svg: draw_sheet(balanced, grid, pull) }
}

// Splits a summary into the lines under "One pull", and all the rest.
fn split_pull(text: Str) -> (List<Text>, Text) {
  (above, some(rest)) = text.cut_text("One pull\n") else panic("it has no pull")
  (pull, some(below)) = rest.cut_text("\n\n") else panic("the pull has no end")
  (pull.lines().map(line => "{line.trim()}"), "{above}{below}")
}

// Reads a line such as "runner: 1.5 m ahead" as "runner: m ahead" and 15.
fn read_travel(line: Str) -> (Text, Int) {
  var words = line.words().list()
  if line.ends_with("stands still") { return (line, 0) }
  tenths = words.remove(1).replace(".", "").to_int() else panic("it has no figure")
  (words.join(" "), tenths)
}

// All that's drawn above the pull's lines. The sheet's own size comes before its title.
fn picture_in(svg: Str) -> Str {
  (svg.cut_text("<g transform").1 else panic("nothing is drawn")).cut_text(">One pull<").0
}

// Returns whether the log makes its haul.
fn expect_no_harm(rig: Rig, haul: Haul, overrun: Overrun) -> Bool {
  (plain, overran) = (sheets_for(rig, haul, none), sheets_for(rig, haul, overrun))
  (some(before), some(after)) = (plain, overran) else {
    expect plain == overran
    return false
  }

  if not before.text.contains("The log makes its haul in one pull.") {
    expect after == before
    return false
  }

  ((was, other_lines), (now, others_now)) = (split_pull(before.text), split_pull(after.text))
  expect others_now == other_lines and picture_in(after.svg) == picture_in(before.svg)
  expect now[was.size - 1] == was[was.size - 1]
  for at in 0..was.size - 1 {
    (old_travel, new_travel) = (read_travel(was[at]), read_travel(now[at]))
    expect new_travel.0 == old_travel.0 and new_travel.1 >= old_travel.1
  }

  true
}

test "an overrun shows nothing going less far, and changes only a pull that makes its haul" (
  seed: u64,
  is_compound: Bool,
  haul: Haul,
  overrun: Overrun,
) {
  balanced = if is_compound { random_compound(seed) } else { random_balanced(seed) }
  _ = expect_no_harm(random_paced(balanced, seed).proposal.rig, haul, overrun)
}

test "the same holds for each short haul, until the rig runs out of room" {
  var hauls_made = 0
  for seed in 0..20 {
    rig = random_paced(random_balanced(u64(seed)), u64(seed)).proposal.rig
    for haul in 1..=30 {
      if not expect_no_harm(rig, haul, if haul % 2 == 0 { 1 } else { 10_000 }) { break }
      hauls_made += 1
    }
  }

  expect hauls_made > 100
}
