// Compares the sheets that generated rigs get with an overrun and without it.
import ./arrange { arrange }
import ./pull { Pull }
import ./rig { Distances, Haul, Overrun, Rig, Target }
import ./samples { random_with_distances }
import ./sheet { draw_sheet }
import ./solver
import ./summary { summarize }

data Sheets { text: Text, svg: Text }

// Returns none for a rig whose distances are refused.
fn sheets_for(take rig: Rig, haul: Haul, overrun: Overrun?) -> Sheets? {
  starts = rig.distances?.starts else panic("it has distances")
  rig.distances = Distances { starts, target: Target { haul, overrun } }
  balanced = solver.solve(rig)
  pull = Pull.of(balanced) catch :free_to_slide(_) { return none }
  grid = arrange(balanced.proposal, effort: 0)
  Sheets { text: summarize(balanced, pull), svg: draw_sheet(balanced, grid, pull) }
}

// Splits a summary into the lines under "One pull", and all the rest.
fn split_pull(text: Str) -> (List<Text>, Text) {
  (above, some(rest)) = text.cut_text("One pull\n") else panic("it has no pull")
  (pull, some(below)) = rest.cut_text("\n\n") else panic("the pull has no end")
  (pull.lines().map(line => "{line.trim()}"), "{above}{below}")
}

// Reads a line such as "runner: 1.5 m ahead" as "runner: m ahead" and 15.
fn read_travel(line: Str) -> (Text, Int) {
  var words = line.words().list()
  if line.ends_with("stands still") { return (line, 0) }
  tenths = words.remove(1).replace(".", "").to_int() else panic("it has no figure")
  (words.join(" "), tenths)
}

// All that's drawn above the pull's lines. The sheet's own size comes before its title.
fn picture_in(svg: Str) -> Str {
  (svg.cut_text("<g transform").1 else panic("nothing is drawn")).cut_text(">One pull<").0
}

// Returns whether the log makes its haul.
fn expect_no_harm(rig: Rig, haul: Haul, overrun: Overrun) -> Bool {
  (plain, overran) = (sheets_for(rig, haul, none), sheets_for(rig, haul, overrun))
  (some(before), some(after)) = (plain, overran) else {
    expect plain == overran
    return false
  }

  if not before.text.contains("The log makes its haul in one pull.") {
    expect after == before
    return false
  }

  ((was, other_lines), (now, others_now)) = (split_pull(before.text), split_pull(after.text))
  expect others_now == other_lines and picture_in(after.svg) == picture_in(before.svg)
  expect now[was.size - 1] == was[was.size - 1]
  for at in 0..was.size - 1 {
    (old_travel, new_travel) = (read_travel(was[at]), read_travel(now[at]))
    expect new_travel.0 == old_travel.0 and new_travel.1 >= old_travel.1
  }

  true
}

test "an overrun shows nothing going less far, and changes only a pull that makes its haul" (
  seed: u64,
  is_compound: Bool,
  haul: Haul,
  overrun: Overrun,
) {
  _ = expect_no_harm(random_with_distances(seed, is_compound).proposal.rig, haul, overrun)
}

test "the same holds for each short haul, until the rig runs out of room" {
  var hauls_made = 0
  for seed in 0..20 {
    rig = random_with_distances(u64(seed)).proposal.rig
    for haul in 1..=30 {
      if not expect_no_harm(rig, haul, if haul % 2 == 0 { 1 } else { 10_000 }) { break }
      hauls_made += 1
    }
  }

  expect hauls_made > 100
}

fn Sheets.cuts_overrun_short(self) -> Bool {
  @text.contains("The log makes its haul in one pull.") and @text.contains("The pull ends when")
}

// What's left should be the least that has to come off the overrun for the rig to have room for it.
// Returns the tenths that the sheet gives, or 0 if the overrun isn't cut short.
fn expect_true_rest(rig: Rig, haul: Haul, overrun: Overrun) -> Int {
  sheets = sheets_for(rig, haul, overrun) else return 0
  warnings = if sheets.cuts_overrun_short() { 1 } else { 0 }
  expect sheets.text.count("runs out") == warnings and sheets.svg.count("runs out") == warnings
  if warnings == 0 { return 0 }

  line = split_pull(sheets.text).0.last() else panic("the pull has no lines")
  figure =
    line.trim_prefix("The rig runs out while the horse still has ").trim_suffix(" m to walk.")
  left = figure.replace(".", "").to_int() else panic("the last line is '{line}'")
  expect sheets.svg.contains(">{line}<") and 0 < left <= overrun

  room = overrun - left
  if room > 0 {
    expect sheets_for(rig, haul, Overrun(room))?.cuts_overrun_short() == false
  }

  expect sheets_for(rig, haul, Overrun(room + 1))?.cuts_overrun_short() == true
  left
}

// Generated rigs seldom have room for more.
type ShortHaul = Haul where it <= 30

test "a sheet says how much is left of an overrun just if a meeting cuts it short" (
  seed: u64,
  is_compound: Bool,
  haul: ShortHaul,
  overrun: Overrun,
) {
  _ = expect_true_rest(random_with_distances(seed, is_compound).proposal.rig, haul, overrun)
}

test "that holds whether all, some or none of the overrun is left" {
  var shares = Set<Text>()
  for seed in 0..20 {
    rig = random_with_distances(u64(seed)).proposal.rig
    for haul in 1..=4 {
      for overrun in [Overrun(1), 7, 10_000] {
        left = expect_true_rest(rig, haul, overrun)
        shares.add(if left == 0 { "none" } else if left == overrun { "all" } else { "some" })
      }
    }
  }

  expect shares.size == 3
}
