// Compares the solver with a slow model of the physics. The model stands the blocks and the horse
// in every order, reads each strand's direction off that order, and solves by Cramer's rule.
import random
import ./rig { Rig }
import ./samples { random_routes, random_tangle, rig_of }
import ./solver

// `loads` has the sum of the tensions on each body, in the same unit as `tensions`.
data Answer { tensions: List<Int>, loads: List<Int> }

fn arrangements(items: [Int], count: Int) -> List<List<Int>> {
  if count == 0 { return [[]] }
  var found = List<List<Int>>()
  for item in items {
    for rest in arrangements(items.filter(other => other != item), count - 1) {
      found.push(rest + [item])
    }
  }

  found
}

fn determinant(rows: [List<Int>]) -> Int {
  if rows.is_empty() { return 1 }
  var total = 0
  for column, entry in rows[0] {
    total += entry * (-1).pow(column) * determinant(without_column(rows[1..], column))
  }

  total
}

fn without_column(rows: [List<Int>], column: Int) -> List<List<Int>> {
  rows.map(row => row[..column] + row[column + 1..])
}

// Returns the only tensions, apart from their scale, that balance every row with all ropes taut.
fn taut_tensions(rows: [List<Int>], rope_count: Int) -> List<Int>? {
  for chosen in arrangements(List.filled_by(rows.size, row => row), rope_count - 1) {
    square = chosen.map(row => rows[row])
    tensions = List.filled_by(rope_count, r => (-1).pow(r) * determinant(without_column(square, r)))
    is_balanced = rows.all(row => List.filled_by(rope_count, r => row[r] * tensions[r]).sum() == 0)
    is_taut = tensions.all(tension => tension > 0) or tensions.all(tension => tension < 0)
    if is_balanced and is_taut { return tensions.map(tension => tension.abs()) }
  }

  none
}

fn answer_at(rig: Rig, places: [Int]) -> Answer? {
  var net = List.filled(rig.bodies.size, List.filled(rig.ropes.size, 0))
  var strands = List.filled(rig.bodies.size, List.filled(rig.ropes.size, 0))
  for index, rope in rig.ropes {
    var last_step = 0
    for at in 1..rope.route.size {
      (from, to) = (rope.route[at - 1], rope.route[at])
      step = (places[to] - places[from]).sign()
      if step == 0 or step == last_step { return none }
      last_step = step
      net[from][index] += step
      net[to][index] -= step
      strands[from][index] += 1
      strands[to][index] += 1
    }
  }

  var rows = List<List<Int>>()
  for index, body in rig.bodies {
    if body.kind == :block { rows.push(net[index]) }
  }

  tensions = try taut_tensions(rows, rig.ropes.size)
  loads = strands.map(row => List.filled_by(row.size, r => row[r] * tensions[r]).sum())
  if loads[0] == 0 { none } else { Answer { tensions, loads } }
}

fn model(rig: Rig) -> Answer? {
  var places = rig.bodies.map(body => if body.kind == :anchor(:ahead) { 100 } else { 0 })
  movers = List
    .filled_by(places.size, body => body)
    .filter(body => rig.bodies[body].kind is :block | :horse)
  for order in arrangements(movers, movers.size) {
    for place, body in order { places[body] = place + 1 }
    if answer_at(rig, places) is some(answer) { return answer }
  }

  none
}

fn lowest_terms(part: Int, whole: Int) -> Text {
  factor = part.gcd(whole)
  if factor == whole { "{part / factor}" } else { "{part / factor}/{whole / factor}" }
}

// Returns "balanced" or the refusal's message, having checked it against the model.
fn compare(routes: Str) -> Text {
  rig = rig_of(routes)
  expected = model(rig)
  balanced = solver.solve(rig) catch refusal {
    expect (routes, expected) == (routes, none)
    message = refusal.message()
    if refusal is not :wrong_side(..) | :rope_idle(_) | :log_not_pulled {
      expect rig.bodies.any(
        body => body.kind == :block and message.starts_with("block '{body.name}'")
      )
    }

    return message
  }

  answer = expected else panic("the model can't balance {routes}")
  pull = answer.loads[1]
  for rope, tension in answer.tensions {
    expect (routes, "{balanced.tension(rope)}") == (routes, lowest_terms(tension, pull))
  }

  for body, load in answer.loads {
    expect (routes, "{balanced.load(body)}") == (routes, lowest_terms(load, pull))
  }

  "balanced"
}

test "the solver agrees with the model on thousands of rigs, of every outcome" {
  var rng = random.new(1), outcomes = List<Text>()
  for n in 0..20_000 { outcomes.push(compare(random_routes(edit rng, n % 4))) }

  expect outcomes.count(outcome => outcome == "balanced") > 3000
  for words in [
    "wrong side", "one way", "cancel", "slack", "push", "single", "both", "nothing pulls",
  ] {
    expect (words, outcomes.any(outcome => outcome.contains(words))) == (words, true)
  }
}

test "the solver agrees with the model on any rig" (seed: u64) {
  var rng = random.new(seed)
  block_count = rng.below(4)
  _ = compare(random_routes(edit rng, block_count))
}

test "the solver agrees with the model on tangled rigs" (seed: u64) {
  var rng = random.new(seed)
  block_count = 1 + rng.below(3)
  _ = compare(random_tangle(edit rng, block_count))
}
