import random
import ./motion { rate_of }
import ./samples {
  doubling_routes, random_balanced, random_compound, random_routes, rig_of, solved,
}
import ./solver

// Gives each body's step, or the refusal.
fn outcome(routes: Str) -> Text {
  balanced = solved(routes)
  steps = steps_of(balanced) catch refusal { return refusal.message() }
  bodies = balanced.proposal.rig.bodies
  List.filled_by(bodies.size, body => "{bodies[body].name} {steps[body]}").join(", ")
}

test "moves the usual tackles" {
  expect outcome("log oak horse") == "log 1, horse -1, oak 0"
  expect outcome("log a, a oak a horse") == "log 1, horse 3, a 1, oak 0"
  expect outcome("log a, a oak b, oak a b horse") == "log 1, horse -4, a 1, oak 0, b -1"
  expect outcome("log a stump, a horse") == "log 2, horse 1, a 1, stump 0"
  expect outcome("a oak, log a horse") == "log 1, horse -1, a 0, oak 0"
}

test "a step may be larger than any Int" {
  expect outcome(doubling_routes(70)).starts_with("log 1, horse 1180591620717411303424, b1 1, ")
}

test "a block that's free to slide is refused, and the first in the file is named" {
  expect outcome("a log b a, b horse")
    == "block 'a' is free to slide: the ropes don't set how far it travels"
  expect outcome("a b c a, d log b d, c horse").starts_with("block 'a' is free")
  expect outcome("d log b d, a b c a, c horse").starts_with("block 'd' is free")
}

// Returns whether the rig is refused, having checked that and its steps against the model.
fn compare(balanced: Balanced) -> Bool {
  bodies = balanced.proposal.rig.bodies
  rates = List.filled_by(bodies.size, body => rate_of(balanced.proposal, body))
  steps = steps_of(balanced) catch refusal {
    loose = rates.find_where(rate => rate is none) else panic("the ropes set every block's travel")
    expect refusal == :free_to_slide(bodies[loose].name)
    return true
  }

  expect steps[log].sign() == 1
  for body, rate in rates {
    (ahead, per) = rate else panic("{bodies[body].name} is free to slide")
    expect steps[body].mul_int(per) == steps[log].mul_int(ahead)
  }

  false
}

// Few made-up rigs slide by chance. This swaps some plain straps for loops, which one block closes,
// or two that are tied together.
fn with_loops(routes: Str, edit rng: random.Rng) -> Text {
  var changed = List<Text>()
  for index, route in routes.split_text(", ").list() {
    is_strap = route.words().count() == 2 and not route.ends_with("horse")
    changed.push(match rng.below(4) {
      0 if is_strap => "s{index} {route} s{index}"
      1 if is_strap => "s{index} {route} t{index}, s{index} t{index}"
      else => route
    })
  }

  changed.join(", ")
}

test "agrees with the model on thousands of rigs, some of which slide" {
  var rng = random.new(1), refused = List<Bool>()
  for n in 0..20_000 {
    routes = random_routes(edit rng, n % 4)
    balanced = solver.solve(rig_of(with_loops(routes, edit rng))) catch _ { continue }
    refused.push(compare(balanced))
  }

  expect refused.size > 3000 and refused.count(is_refused => is_refused) >= 50
}

test "agrees with the model on any rig" (seed: u64) { _ = compare(random_balanced(seed)) }

test "agrees with the model on large compound rigs" (seed: u64) {
  _ = compare(random_compound(seed))
}
