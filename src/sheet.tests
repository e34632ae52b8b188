// These tests read the finished SVG back, and judge what it shows.
import ./arrange { arrange }
import ./rig_file
import ./samples { random_balanced, random_compound, random_with_distances, solved }
import ./sheet_judges {
  expect_in_order, expect_notice, expect_true_pull, expect_true_sheet, expect_true_starts,
}
import ./solver
import ./svg_reader { attribute, labels }

test "the sheet shows the rig that was solved" (seed: u64, is_searched: Bool) {
  balanced = random_balanced(seed)
  grid = arrange(balanced.proposal, effort: if is_searched { 2_000_000 } else { 0 })
  expect_true_sheet(balanced, draw_sheet(balanced, grid, pull: none))
}

test "a large compound rig gets a true sheet too" (seed: u64, is_searched: Bool) {
  balanced = random_compound(seed)
  grid = arrange(balanced.proposal, effort: if is_searched { 2_000_000 } else { 0 })
  expect_true_sheet(balanced, draw_sheet(balanced, grid, pull: none))
}

test "a rig with distances gets a true sheet" (seed: u64, is_compound: Bool, is_searched: Bool) {
  balanced = random_with_distances(seed, is_compound)
  pull = Pull.of(balanced) catch :free_to_slide(_) { return }
  grid = arrange(balanced.proposal, effort: if is_searched { 2_000_000 } else { 0 })
  svg = draw_sheet(balanced, grid, pull)
  expect_true_sheet(balanced, svg)
  expect_true_pull(balanced, pull, svg)
  expect_in_order(balanced, svg)
  expect_true_starts(balanced.proposal.rig, svg)
}

test "the sheets that are read back include each kind of walk and of sum" {
  var seen = Set<Text>()
  for seed in 0..150 {
    balanced = random_balanced(u64(seed))
    svg = draw_sheet(balanced, arrange(balanced.proposal, effort: 0), pull: none)
    expect_true_sheet(balanced, svg)
    for part in ["same way", "opposite way", "/2 m", "/3 m", " × ", " + ", "/2 P ("] {
      if svg.contains(part) { seen.add(part) }
    }
  }

  expect seen.size == 7
}

test "the heading gives the advantage and the horse's walk" {
  balanced = solved("log oak a, log a horse")
  svg = draw_sheet(balanced, arrange(balanced.proposal), pull: none)
  expect svg.contains(">Advantage 3 : 1<")
  expect svg.contains(">For each meter the log moves, the horse walks 3 m the opposite way.<")
  expect svg.contains(">← walks 3 m<")
    and svg.contains(">moves 1 m →<")
    and svg.contains(">load 4 P<")
}

test "the notes show how each block balances" {
  balanced = solved("log a, a oak a horse")
  expect draw_sheet(balanced, arrange(balanced.proposal), pull: none)
    .contains(">a: 3 P (r1) behind = 3 × 1 P (r2) ahead<")
}

fn sheet_for(text: [u8]) -> Text? {
  balanced = solver.solve(rig_file.parse(text)) catch _ { return none }
  pull = Pull.of(balanced) catch _ { return none }
  draw_sheet(balanced, arrange(balanced.proposal, effort: 100_000), pull)
}

test "markup in a name or a title stays text" {
  svg = sheet_for("title <script>&\nanchor <a \"b\"\nrope </svg: <a \"b\" > log > horse")
    else panic("it balances")
  expect not svg.contains("<script") and not svg.contains("<a ") and svg.count("</svg") == 1
  expect svg.contains("<title>&lt;script&gt;&amp;</title>")
}

test "a name that's written from right to left doesn't take the tension with it" {
  svg = sheet_for("anchor oak\nrope חבל: oak > log > horse") else panic("it balances")

  // Without the left-to-right mark, a viewer shows the 1 before the name, and the P after it.
  expect labels(svg, "strand").map(label => label.text) == ["חבל\u{200e}: 1 P", "חבל\u{200e}: 1 P"]
}

test "a start is labeled with one decimal, and a tag has room for it" {
  (given, shown) = each(("-0.5", "-0.5"), ("-0", "0.0"), ("12.5", "12.5"), ("-1000", "-1000.0"))
  expect (sheet_for("anchor oak\nrope r: log > oak > horse\nat oak: 1000\nat horse: {given}")
    else "").contains(">at {shown} m<")

  svg = sheet_for("block i\nrope c: log > i\nrope t: i > horse\nat i: 999.9\nat horse: 1000")
    else ""
  tag = labels(svg, "block")[0].area
  expect tag.right - tag.left > Style.label.width_of("at 999.9 m")
}

test "the sheet widens for a long title" {
  title = "Whoa ".repeat(60).trim()
  svg = sheet_for("title {title}\nrope trace: log > horse") else panic("it balances")
  expect attribute(svg, "width") > Style.title.width_of(title)
}

const every_kind_of_line = """
  # A comment
  title Zwei Blöcke
  anchor o
  anchor s: behind
  block a
  block b
  rope c: log > a
  rope m: a > o > b
  rope f: o > a > b > s > horse
  """

const distance_lines = "\nat o: 20\nat s: -3.5\nat a: 1\nat b: 9.5\nat horse: 4\nhaul 8"
const overrun_lines = distance_lines.replace("haul 8", "haul 3\noverrun 1.5")

test "a damaged rig file is refused or drawn, and never crashes" (position: u16, new_byte: u8?) {
  var text = concat([every_kind_of_line, each("", distance_lines, overrun_lines)])
  expect sheet_for(text) is not none
  index = Int(position) % text.size
  if new_byte is some(byte) { text[index] = byte } else { text.truncate(index) }
  if sheet_for(text) is some(svg) { expect_notice(svg) }
}
