// Returns the mistake in a file whose lines are separated by semicolons.
fn mistake_in(lines: Str) -> Text {
  _ = parse(lines.replace("; ", "\n")) catch e { return "{e.line else 0}: {e.message}" }
  "none"
}

test "reads a rig, whatever its order, case and spacing" {
  text = "\u{feff}# A lesson\r\nrope main : Big  Oak>runner > stump > HORSE\r\n\r\n"
    + "Title Lesson #1: a > b\n\tanchor big oak\nanchor stump: behind\nblock runner\n"
    + "rope choker: log > runner"
  expect parse(text) == Rig {
    title: "Lesson #1: a > b",
    bodies: [
      Body { name: "log", kind: :log },
      Body { name: "horse", kind: :horse },
      Body { name: "big oak", kind: :anchor(:ahead) },
      Body { name: "stump", kind: :anchor(:behind) },
      Body { name: "runner", kind: :block },
    ],
    ropes: [Rope { name: "main", route: [2, 4, 3, 1] }, Rope { name: "choker", route: [0, 4] }],
  }
}

expect parse("rope trace: log > horse").title == "Pulley rigging"

test "case doesn't matter in a name, except for Turkish dotted and dotless i" {
  expect mistake_in("anchor Çam; rope a: log > çam > horse") == "none"
  (listed, used) = each(("İncir", "incir"), ("Ihlamur", "ıhlamur"))
  expect mistake_in("anchor {listed}; rope a: log > {used} > horse")
    == "2: '{used}' isn't listed as an anchor or a block"
}

test "says what's wrong with a line" {
  expect mistake_in("tree oak")
    == "1: a line begins with title, anchor, block, rope, at, haul or overrun, not 'tree'"
  expect mistake_in("title a; title b") == "2: there's already a title"
  expect mistake_in("title") == "1: the title is missing"
  expect mistake_in("block") == "1: a name is missing"
  expect mistake_in("block a > b") == "1: a name can't have > or : in it, as 'a > b' does"
  expect mistake_in("block a\u{1b}") == "1: the line has a control character in it"
  expect mistake_in("block Log") == "1: the name 'Log' is already taken"
  expect mistake_in("block a; anchor A") == "2: the name 'A' is already taken"
  expect mistake_in("anchor oak: left") == "1: an anchor is 'ahead' or 'behind', not 'left'"
  expect mistake_in("rope log > horse") == "1: write a rope as 'rope NAME: TIED END > WHEEL > PULL'"
  expect mistake_in("rope a: horse") == "1: rope 'a' needs two ends"
  expect mistake_in("rope a: log > > horse") == "1: a name is missing"
  expect mistake_in("rope a: log > horse; rope A: log > oak") == "2: there's already a rope 'A'"
}

test "says what's wrong with the routes" {
  expect mistake_in("") == "0: no rope ends at the horse"
  expect mistake_in("rope a: oak > horse") == "1: 'oak' isn't listed as an anchor or a block"
  expect mistake_in("rope a: log > log > horse")
    == "1: rope 'a' goes from 'log' straight back to it"
  expect mistake_in("rope a: horse > log") == "1: the horse can only be at the end of a route"
  expect mistake_in("rope a: log > horse; rope b: log > horse")
    == "2: the horse already pulls another rope"
  expect mistake_in("rope a: log > horse; block spare") == "2: no rope reaches 'spare'"
  expect parse([u8(0xff)]) fails Mistake { line: none, message: "the file isn't UTF-8 text" }
}

test "reads distances from anywhere in the file, in tenths of a meter" {
  text = "HAUL 8\nAt Big  Oak : 12.5\nanchor big oak\nrope line: log > big oak > horse\nat horse:-3"
  expect parse(text).distances
    == Distances { starts: [0, -30, 125], target: Target { haul: 80, overrun: none } }
  expect parse(text.replace("HAUL 8", "")).distances
    == Distances { starts: [0, -30, 125], target: none }
  expect parse("rope trace: log > horse").distances is none
}

test "reads an overrun, before or after its haul" {
  rig = "rope a: log > horse\nat horse: 3\nhaul 8"
  expect parse(each("OverRun 1.5\n{rig}", "{rig}\noverrun 1.5")).distances
    == Distances { starts: [0, 30], target: Target { haul: 80, overrun: 15 } }
  expect parse("{rig}\noverrun 1000").distances?.target?.overrun == 10_000
}

test "reads every distance from -1000 to 1000" {
  for tenths in 0..=10_000 {
    text = "{tenths / 10}.{tenths % 10}"
    expect parse_distance(text) == tenths and parse_distance("-{text}") == -tenths
  }

  expect parse_distance("-1000") == -10_000
  expect parse_distance("{"0".repeat(40)}7") == 70
}

test "any other number is a mistake" {
  bad = each(
    "",
    "-",
    ".",
    ".5",
    "-.5",
    "5.",
    "1.25",
    "1.50",
    "1.2.3",
    "1.-",
    "+1",
    "--1",
    "- 1",
    "1,5",
    "1e2",
    "1_0",
    "8 m",
    "٣",
    "1.٣",
    "1000.1",
    "-1000.1",
    "1001",
    "18446744073709551617",
  )
  expect mistake_in("rope a: log > horse; {each("at horse:", "haul", "overrun")} {bad}")
    == "2: a distance is a number from -1000 to 1000 with at most one decimal, not '{bad}'"
}

test "says what's wrong with the distances" {
  rig = "anchor oak; rope a: log > oak > horse"
  expect mistake_in("{rig}; at oak 5") == "3: write a start as 'at NAME: METERS'"
  expect mistake_in("{rig}; at : 5") == "3: a name is missing"
  expect mistake_in("{rig}; at oak: 5; at OAK: 5") == "4: there's already an 'at' line for 'OAK'"
  expect mistake_in("{rig}; haul 5; haul 5") == "4: there's already a haul"
  expect mistake_in("{rig}; haul {each("0", "-0.0", "-2")}") == "3: the haul has to be above 0"
  expect mistake_in("{rig}; at a: 5") == "3: 'a' isn't listed as an anchor or a block"
  expect mistake_in("{rig}; at Log: 0") == "3: the log is always at 0, so it has no 'at' line"
  expect mistake_in("{rig}; at horse: 5") == "0: there's no 'at' line for 'oak'"
  expect mistake_in("{rig}; haul 5") == "0: there's no 'at' line for 'horse' or 'oak'"
}

test "says what's wrong with an overrun" {
  rig = "rope a: log > horse"
  expect mistake_in("{rig}; haul 5; overrun 1; overrun 1") == "4: there's already an overrun"
  expect mistake_in("{rig}; haul 5; overrun {each("0", "-0.0", "-2")}")
    == "3: the overrun has to be above 0"
  expect mistake_in("{rig}; overrun 1; {each("", "at horse: 3")}") == "2: an overrun needs a haul"
  expect mistake_in("anchor oak; rope a: log > oak > horse; overrun 1; at oak: 5")
    == "3: an overrun needs a haul"
}

table Gap             | text: Str  | is_break: Bool {
  line_feed           | "\n"       | true
  carriage_return     | "\r"       | true
  vertical_tab        | "\u{b}"    | true
  form_feed           | "\u{c}"    | true
  next_line           | "\u{85}"   | true
  line_separator      | "\u{2028}" | true
  paragraph_separator | "\u{2029}" | true
  space               | " "        | false
  tab                 | "\t"       | false
  no_break_space      | "\u{a0}"   | false
}

// Between them, these have every kind of line.
const sample_lines: List<Text> = [
  "# a lesson",
  "title Luff",
  "anchor oak",
  "block a",
  "rope choker: log > a",
  "#",
  "rope fall: a > oak > a > horse",
  "at a: 2",
  "at oak: 20",
  "at horse: 6",
  "haul 10",
  "# slow to stop",
  "overrun 1.5",
]

// Puts `gaps` above one of the lines, or below the last. They're all that parts it from the next.
fn expect_nothing_hidden(above: Size, gaps: [Gap]) {
  (before, after) = (sample_lines[..above].join("\n"), sample_lines[above..].join("\n"))
  text = before + gaps.map(gap => gap.text).join("") + after
  is_between = 0 < above < sample_lines.size
  if not is_between or gaps.has(:line_feed) {
    expect parse(text) == parse(sample_lines.join("\n"))
  } else if gaps.any(gap => gap.is_break) {
    expect mistake_in(text) == "{above}: the line has an unusual line break in it"
  } else {
    expect not mistake_in(text).contains("line break")
  }
}

test "what follows a line break is read as its own line, or else the break is a mistake" (
  gaps: List<Gap>,
) {
  for above in 0..=sample_lines.size { expect_nothing_hidden(above, gaps) }
}

test "that holds for each break, alone or beside any other white space" {
  (first, second) = (each(Gap.all), each(Gap.all))
  for above in 0..=sample_lines.size {
    expect_nothing_hidden(above, [first])
    expect_nothing_hidden(above, [first, second])
  }
}
