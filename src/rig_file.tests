// Returns the mistake in a file whose lines are separated by semicolons.
fn mistake_in(lines: Str) -> Text {
  _ = parse(lines.replace("; ", "\n")) catch e { return "{e.line else 0}: {e.message}" }
  "none"
}

test "reads a rig, whatever its order, case and spacing" {
  text = "\u{feff}# A lesson\r\nrope main : Big  Oak>runner > stump > HORSE\r\n\r\n"
    + "Title Lesson #1: a > b\n\tanchor big oak\nanchor stump: behind\nblock runner\n"
    + "rope choker: log > runner"
  expect parse(text) == Rig {
    title: "Lesson #1: a > b",
    bodies: [
      Body { name: "log", kind: :log },
      Body { name: "horse", kind: :horse },
      Body { name: "big oak", kind: :anchor(:ahead) },
      Body { name: "stump", kind: :anchor(:behind) },
      Body { name: "runner", kind: :block },
    ],
    ropes: [Rope { name: "main", route: [2, 4, 3, 1] }, Rope { name: "choker", route: [0, 4] }],
  }
}

expect parse("rope trace: log > horse").title == "Pulley rigging"

test "says what's wrong with a line" {
  expect mistake_in("tree oak") == "1: a line begins with title, anchor, block or rope, not 'tree'"
  expect mistake_in("title a; title b") == "2: there's already a title"
  expect mistake_in("title") == "1: the title is missing"
  expect mistake_in("block") == "1: a name is missing"
  expect mistake_in("block a > b") == "1: a name can't have > or : in it, as 'a > b' does"
  expect mistake_in("block a\u{1b}") == "1: the line has a control character in it"
  expect mistake_in("block Log") == "1: the name 'Log' is already taken"
  expect mistake_in("block a; anchor A") == "2: the name 'A' is already taken"
  expect mistake_in("anchor oak: left") == "1: an anchor is 'ahead' or 'behind', not 'left'"
  expect mistake_in("rope log > horse") == "1: write a rope as 'rope NAME: TIED END > WHEEL > PULL'"
  expect mistake_in("rope a: horse") == "1: rope 'a' needs two ends"
  expect mistake_in("rope a: log > > horse") == "1: a name is missing"
  expect mistake_in("rope a: log > horse; rope A: log > oak") == "2: there's already a rope 'A'"
}

test "says what's wrong with the routes" {
  expect mistake_in("") == "0: no rope ends at the horse"
  expect mistake_in("rope a: oak > horse") == "1: 'oak' isn't listed as an anchor or a block"
  expect mistake_in("rope a: log > log > horse")
    == "1: rope 'a' goes from 'log' straight back to it"
  expect mistake_in("rope a: horse > log") == "1: the horse can only be at the end of a route"
  expect mistake_in("rope a: log > horse; rope b: log > horse")
    == "2: the horse already pulls another rope"
  expect mistake_in("rope a: log > horse; block spare") == "2: no rope reaches 'spare'"
  expect parse([u8(0xff)]) fails Mistake { line: none, message: "the file isn't UTF-8 text" }
}
