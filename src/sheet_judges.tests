// Judges whether what's read back from a sheet's SVG is true of the rig that was solved.
import ./balance { Balanced }
import ./figures { Figure }
import ./lettering { Style }
import ./motion { Motion, motion_of }
import ./pull { Pull }
import ./rig { Rig, Side, horse, log }
import ./summary { summarize }
import ./svg_reader {
  Area, RopePath, Turn, attribute, bar_areas, between, facing, labels, number, of_class, rope_path,
  texts, translation, wheel_areas,
}

// Expects each half turn to carry on smoothly round a wheel.
fn expect_round_wheel(turn: Turn, wheels: [Area]) {
  (x, y) = (turn.after.to_x, turn.after.y)
  expect turn.is_clockwise == ((x > turn.after.from_x) == (turn.to_y > y))
  expect turn.to_x == x and (turn.to_y - y).abs() == 2 * turn.radius
  expect wheels.any(
    wheel => wheel.left + wheel.right == 2 * x and wheel.top + wheel.bottom == y + turn.to_y
  )
}

fn expect_true_picture(balanced: Balanced, svg: Str) {
  rig = balanced.proposal.rig
  (wheels, bars) = (wheel_areas(svg), bar_areas(svg))
  strand_labels = labels(svg, "strand")
  expect wheels.size == rig.ropes.sum(rope => rope.route.size - 2)
  expect strand_labels.size == rig.ropes.sum(rope => rope.route.size - 1)

  var strands = List<Area>()
  for index, rope in rig.ropes {
    RopePath { levels, turns } = rope_path(svg, index)
    for turn in turns { expect_round_wheel(turn, wheels) }
    expect levels.size == rope.route.size - 1
    for at, level in levels {
      (from, to) = (rope.route[at], rope.route[at + 1])
      heading = (balanced.proposal.places[to] - balanced.proposal.places[from]).sign()
      expect level.heading() == heading
      for (body, x) in [(from, level.from_x - heading * 25), (to, level.to_x + heading * 25)] {
        expect bars[body].meets(Area {
          left: x - 25,
          top: level.y - 34,
          right: x + 25,
          bottom: level.y + 34,
        })
      }

      on_strand = strand_labels.filter(label => label.area.meets(level.area()))
      expect on_strand.map(label => label.text) == ["{rope.name}: {balanced.tension(index)} P"]
      strands.push(level.area())
    }
  }

  tags = labels(svg, "block")
  expect tags.map(tag => tag.text)
    == rig.bodies.filter(body => body.kind == :block).map(body => body.name)

  solids = wheels + figure_areas(balanced, svg) + tags.map(tag => tag.area)
  expect_apart(solids + strands)
  expect_apart(solids + strand_labels.map(label => label.area))
}

// Expects the log, the horse and each anchor to be captioned with its name and its load.
fn figure_areas(balanced: Balanced, svg: Str) -> List<Area> {
  var areas = List<Area>()
  for index, body in balanced.proposal.rig.bodies {
    figure = Figure.of(balanced, index) else continue
    element = of_class(svg, "figure")[areas.size]
    captions = element.split_text("</text>").list()
    expect captions[0].ends_with(">{body.name}")
      and captions[1].ends_with(" {balanced.load(index)} P")

    (x, y) = translation(element)
    far_x = x + facing(element) * figure.width()
    areas.push(Area { left: min(x, far_x), top: y - 45, right: max(x, far_x), bottom: y + 45 })
  }

  areas
}

fn expect_apart(areas: [Area]) {
  for at, area in areas { expect areas[..at].filter(other => other.meets(area)) == [] }
}

fn line_number(lines: [Text], line: Str) -> Size {
  lines.find_where(other => other == line) else panic("no line says {line}")
}

// Reads a force such as "3/2 P" as its numerator and its denominator.
fn read_force(text: Str) -> (Int, Int) {
  (top, bottom) = (text.strip_suffix(" P") else panic("{text} isn't a force")).cut('/')
  (number(top), number(bottom else "1"))
}

// Adds up a sum such as "2 P (r1) + 2 × 1/2 P (r3)", in lowest terms.
fn add_up(sum: Str) -> (Int, Int) {
  var top = 0, bottom = 1
  for term in sum.split_text(" + ") {
    (first, second) = term.cut_text(" (").0.cut_text(" × ")
    count = if second is none { 1 } else { number(first) }
    (part, whole) = read_force(second else first)
    (top, bottom) = (top * whole + count * part * bottom, bottom * whole)
  }

  factor = top.gcd(bottom)
  (top / factor, bottom / factor)
}

// Writes the sum of the strands that the picture shows leaving `block` toward `side`, with the
// tensions on their labels.
fn drawn_pulls(balanced: Balanced, svg: Str, block: Size, side: Side) -> Text {
  var terms = List<Text>()
  for index, rope in balanced.proposal.rig.ropes {
    var count = 0
    for at, level in rope_path(svg, index).levels {
      if rope.route[at] == block and level.heading() == side.sign() { count += 1 }
      if rope.route[at + 1] == block and level.heading() == -side.sign() { count += 1 }
    }

    if count == 0 { continue }
    tension = between(svg, ">{rope.name}: ", "<")
    terms.push("{if count == 1 { "" } else { "{count} × " }}{tension} ({rope.name})")
  }

  terms.join(" + ")
}

// Expects one line for each block, from the log forward, that lists the strands which are drawn on
// it, and whose two sides add up to the same.
fn expect_true_balances(balanced: Balanced, svg: Str) {
  bodies = balanced.proposal.rig.bodies
  var expected = List<Text>()
  for block in List
      .filled_by(bodies.size, body => Size(body))
      .sorted_by(body => balanced.proposal.places[body]) {
    if bodies[block].kind != :block { continue }
    behind = drawn_pulls(balanced, svg, block, :behind)
    ahead = drawn_pulls(balanced, svg, block, :ahead)
    expect add_up(behind) == add_up(ahead)
    expected.push("{bodies[block].name}: {behind} behind = {ahead} ahead")
  }

  lines = texts(svg)
  unit_key = lines.find("P is the horse&#39;s pull.") else panic("the sheet doesn't say what P is")
  end = if balanced.proposal.rig.distances is none {
    unit_key
  } else {
    line_number(lines, "One pull")
  }

  heading = lines.find("Balance at each moving block")
  expect (heading is none) == expected.is_empty()
  if heading is some(at) { expect lines[at + 1..end] == expected }
}

// Expects the heading, the chart and the captions to show the movement that the ropes call for.
fn expect_true_walk(motion: Motion, svg: Str) {
  walk = "{motion.meters()} m"
  way = if motion.horse > 0 { "same" } else { "opposite" }
  expect texts(svg)[1..7] == [
    "Advantage {motion.horse.abs()} : {motion.log}",
    "For each meter the log moves, the horse walks {walk} the {way} way.",
    "log",
    "1 m",
    "horse",
    walk,
  ]

  // A bar is drawn to a tenth of a pixel, and is at least a pixel long.
  widths = of_class(svg, "walk").map(bar => between(bar, " width=\"", "\"").to_float())
  [some(log_bar), some(horse_bar)] = widths else panic("the chart has two bars")
  meters = F64(motion.horse.abs()) / F64(motion.log)
  if meters > 720.0 {
    expect (log_bar, horse_bar) == (1.0, 720.0)
  } else {
    expect (horse_bar - max(meters * log_bar, 1.0)).abs() <= 0.0501 * (meters + 1.0)
  }

  figures = of_class(svg, "figure")
  expect texts(figures[log])[2] == "moves 1 m →"
  expect texts(figures[horse])[2]
    == if motion.horse > 0 { "walks {walk} →" } else { "← walks {walk}" }
}

// The horse faces the way that it walks, which is away from the rope that's drawn to it.
fn expect_horse_faces(heading: Int, horse_rope: Size, svg: Str) {
  expect facing(of_class(svg, "figure")[horse]) == heading
  trace = rope_path(svg, horse_rope).levels.last() else panic("no strand")
  expect trace.heading() == heading
}

// Expects all that every sheet has to show, with distances or without.
pub fn expect_true_sheet(balanced: Balanced, svg: Str) {
  motion = motion_of(balanced.proposal) else panic("the rig is locked")
  horse_rope =
    balanced.proposal.rig.ropes.find_where(rope => rope.route.has(horse)) else panic("no horse")
  expect_true_picture(balanced, svg)
  expect_true_balances(balanced, svg)
  expect_true_walk(motion, svg)
  expect_horse_faces(motion.horse.sign(), horse_rope, svg)
  expect_notice(svg)
}

const notice = "This sheet assumes parallel ropes and no friction. It gives no safe working load."

// The notice is drawn last, so nothing covers it, and it lies within the sheet.
pub fn expect_notice(svg: Str) {
  last_part = svg.split_text("<g transform=").last() else panic("the sheet is empty")
  expect last_part.ends_with(">{notice}</text>\n</g>\n</svg>\n")

  (x, y) = translation(last_part)
  (left, baseline) = (x + attribute(last_part, "x"), y + attribute(last_part, "y"))
  expect 0 <= left <= attribute(svg, "width") - Style.name.width_of(notice)
  expect Style.name.size <= baseline <= attribute(svg, "height") - Style.name.size
}

// Expects the sheet to end with the same lines as the text summary.
pub fn expect_true_pull(balanced: Balanced, pull: Pull?, svg: Str) {
  drawn = texts(svg).map(line => line.replace("&#39;", "'"))
  printed = summarize(balanced, pull)
    .lines()
    .filter(line => not line.is_empty())
    .map(line => "{line.trim()}")
  expect drawn[line_number(drawn, "One pull")..] == printed[line_number(printed, "One pull")..]
}

// Expects all of a body, with its wheels and its label, to be left of any that starts further
// ahead.
pub fn expect_in_order(balanced: Balanced, svg: Str) {
  rig = balanced.proposal.rig
  distances = rig.distances else panic("it has distances")
  var parts = bar_areas(svg).map(bar => List<Area>.filled(1, bar))
  var tags = labels(svg, "block"), figures = figure_areas(balanced, svg)
  for index, body in rig.bodies {
    parts[index].push(if body.kind == :block { tags.remove(0).area } else { figures.remove(0) })
  }

  wheels = wheel_areas(svg)
  for at, body in rig.ropes.flat_map(rope => rope.route[1..rope.route.size - 1]) {
    parts[body].push(wheels[at])
  }

  for back, start in distances.starts {
    for front, further in distances.starts {
      if start >= further { continue }
      expect parts[back].all(left => parts[front].all(right => left.right < right.left))
    }
  }
}

// Expects each start to be the last line of its body's caption or tag, and the log to have none.
pub fn expect_true_starts(rig: Rig, svg: Str) {
  distances = rig.distances else panic("it has distances")
  var tags = of_class(svg, "block"), figures = of_class(svg, "figure")
  for index, body in rig.bodies {
    element = if body.kind == :block { tags.remove(0) } else { figures.remove(0) }
    lines = texts(element.cut_text("class=\"bar\"").0)
    start = "at {(F64(distances.starts[index]) / 10.0).to_fixed(1)} m"
    expect lines[0] == body.name and (lines.last() == start) == (index != log)
  }

  expect texts(svg).count(line => line.starts_with("at ")) == rig.bodies.size - 1
}
