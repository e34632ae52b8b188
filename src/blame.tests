// Checks what each refusal says against a slow model. A block has a part in a failure if there are
// other blocks that can balance, but not along with it. Any block that's left out is held by hand.
import random
import ./rig { Body, Rope, horse }
import ./samples { random_compound, random_routes, random_tangle, rig_of }
import ./solver

// One way for a rope to run: the way that its first strand heads, each body that a strand pulls
// with the way that it does so, and the rope's net pull on each body.
data Run { heading: Int, tugs: List<(Size, Int)>, pulls: List<Int> }

// A rope that may push can run the wrong way from an anchor or the log.
fn runs_of(rig: Rig, rope: Rope, may_push: Bool) -> List<Run> {
  [1, -1].filter_map(heading => {
    var tugs = List<(Size, Int)>(), pulls = List.filled(rig.bodies.size, 0)
    for at in 1..rope.route.size {
      step = if at % 2 == 1 { heading } else { -heading }
      for (body, pull) in [(rope.route[at - 1], step), (rope.route[at], -step)] {
        kind = rig.bodies[body].kind
        is_wrong = if pull > 0 { kind == :anchor(:ahead) } else { kind is :log | :anchor(:behind) }
        if is_wrong and not may_push { return none }
        tugs.push((body, pull))
        pulls[body] += pull
      }
    }

    Run { heading, tugs, pulls }
  })
}

// Every choice of a run for each rope.
fn reevings(rig: Rig, may_push: Bool = false) -> List<List<Run>> {
  var found: List<List<Run>> = [[]]
  for rope in rig.ropes {
    found = found.flat_map(chosen => runs_of(rig, rope, may_push).map(run => chosen + [run]))
  }

  found
}

// Returns sets of tensions, none negative, whose mixes are all those that balance these blocks.
fn extremes(runs: [Run], blocks: [Size]) -> List<List<Int>> {
  count = runs.size
  var found =
    List.filled_by(count, rope => List.filled_by(count, r => if r == rope { 1 } else { 0 }))
  for block in blocks {
    forces = found.map(ray => List.filled_by(count, r => runs[r].pulls[block] * ray[r]).sum())
    var next = List<List<Int>>()
    for a, forward in forces {
      if forward == 0 { next.push_unique(found[a]) }
      for b, backward in forces {
        if forward <= 0 or backward >= 0 { continue }
        mixed = List.filled_by(count, r => found[b][r] * forward - found[a][r] * backward)
        var factor = 0
        for tension in mixed { factor = factor.gcd(tension) }
        next.push_unique(mixed.map(tension => tension / factor))
      }
    }

    found = next
  }

  found
}

fn can_be_taut(runs: [Run], blocks: [Size], ropes: [Size]) -> Bool {
  found = extremes(runs, blocks)
  ropes.all(rope => found.any(tensions => tensions[rope] > 0))
}

fn indexes(count: Size) -> List<Size> { List.filled_by(count, index => Size(index)) }

fn blocks_of(rig: Rig) -> List<Size> {
  indexes(rig.bodies.size).filter(body => rig.bodies[body].kind == :block)
}

// The reevings in which these blocks can balance with every rope taut.
fn balancing(rig: Rig, blocks: [Size]) -> List<List<Run>> {
  reevings(rig).filter(runs => can_be_taut(runs, blocks, indexes(runs.size)))
}

fn subsets(items: [Size]) -> List<List<Size>> {
  if items.is_empty() { return [[]] }
  subsets(items[1..]).flat_map(rest => [rest, rest + [items[0]]])
}

// Whether some other blocks can balance, but can't along with `block`, and are then at fault.
fn has_part(rig: Rig, block: Size, is_at_fault: fn([Size]) -> Bool) -> Bool {
  subsets(blocks_of(rig).filter(other => other != block)).any(others => {
    not balancing(rig, others).is_empty()
      and balancing(rig, others + [block]).is_empty()
      and is_at_fault(others + [block])
  })
}

fn is_pulled_both_ways(runs: [Run], block: Size) -> Bool {
  [1, -1].all(way => runs.any(run => run.tugs.has((block, way))))
}

fn is_slack(rig: Rig, blocks: [Size], rope: Size, may_push: Bool) -> Bool {
  not reevings(rig, may_push).any(runs => can_be_taut(runs, blocks, [rope]))
}

// Whether the strands need `front` to stand ahead of `back`, directly or by way of other bodies.
fn must_lead(rig: Rig, runs: [Run], front: Size, back: Size) -> Bool {
  var ahead = Set.of([back])
  for _ in rig.bodies {
    for index, rope in rig.ropes {
      for at in 1..rope.route.size {
        (from, to) = (rope.route[at - 1], rope.route[at])
        (near, far) = if (at % 2 == 1) == (runs[index].heading > 0) {
          (from, to)
        } else {
          (to, from)
        }

        if ahead.has(near) { ahead.add(far) }
      }
    }
  }

  front != back and ahead.has(front)
}

// Whether all the blocks can balance with different loads on `rope`, for the same pull.
fn can_vary(rig: Rig, rope: Size, horse_rope: Size) -> Bool {
  balancing(rig, blocks_of(rig)).any(runs => {
    found = extremes(runs, blocks_of(rig))
    found.any(a => found.any(b => a[rope] * b[horse_rope] != b[rope] * a[horse_rope]))
  })
}

fn block_named(rig: Rig, name: Str) -> Size {
  blocks_of(rig).first_where(block => rig.bodies[block].name == name)
    else panic("{name} isn't a block")
}

fn rope_named(rig: Rig, name: Str) -> Size {
  rig.ropes.find_where(rope => rope.name == name) else panic("{name} isn't a rope")
}

fn is_true_of(rig: Rig, refusal: Refusal) -> Bool {
  horse_rope = rig.ropes.find_where(rope => rope.route.has(horse)) else panic("no horse")
  match refusal {
    :wrong_side(name, from, to) => {
      rope = rig.ropes[rope_named(rig, name)]

      // The rope can be reeved as far as `from`, and no further.
      at = indexes(rope.route.size).find_where(at => {
        at > 0 and runs_of(rig, Rope { name, route: rope.route[..at + 1] }, false).is_empty()
      }) else return false

      rope.route[at - 1..at + 1].map(stop => rig.bodies[stop].name) == [from, to]
    }
    :pulled_one_way(name) => {
      block = block_named(rig, name)
      reevings(rig).all(runs => not is_pulled_both_ways(runs, block))
    }
    :pulled_harder(name) => {
      block = block_named(rig, name)
      reevings(rig).all(runs => {
        is_pulled_both_ways(runs, block)
          and runs.any(run => run.pulls[block] > 0) != runs.any(run => run.pulls[block] < 0)
      })
    }
    :pulls_differ(name) => {
      has_part(rig, block_named(rig, name), blocks => is_slack(rig, blocks, horse_rope, true))
    }
    :rope_slack(name, rope) => {
      has_part(
        rig,
        block_named(rig, name),
        blocks => is_slack(rig, blocks, rope_named(rig, rope), true),
      )
    }
    :rope_pushes(name, rope_name) => {
      rope = rope_named(rig, rope_name)
      rope != horse_rope and has_part(rig, block_named(rig, name), blocks => {
        is_slack(rig, blocks, rope, false) and not is_slack(rig, blocks, rope, true)
      })
    }
    :share_unknown(name, rope_name) => {
      rope = rope_named(rig, rope_name)
      rig.ropes[rope].route.has(block_named(rig, name)) and can_vary(rig, rope, horse_rope)
    }
    :no_place(name, other_name) => {
      (block, other) = (block_named(rig, name), block_named(rig, other_name))
      found = balancing(rig, blocks_of(rig))
      not found.is_empty()
        and found.all(
          runs => must_lead(rig, runs, block, other) and must_lead(rig, runs, other, block)
        )
    }
    :rope_idle(name) => {
      rig.ropes[rope_named(rig, name)].route.all(stop => rig.bodies[stop].kind is :log | :anchor(_))
    }
    :log_not_pulled => not rig.ropes.any(rope => rope.route.has(log))
    :wrong_start(..) | :free_to_slide(_) => false  // These are never why a rig can't balance.
  }
}

// Returns "balanced" or the refusal's message, having checked it against the model.
fn checked_outcome(routes: Str) -> Text {
  rig = rig_of(routes)
  _ = solver.solve(rig) catch refusal {
    expect (routes, refusal.message(), is_true_of(rig, refusal))
      == (routes, refusal.message(), true)
    return refusal.message()
  }

  "balanced"
}

test "thousands of refusals, of every kind, are true and name a block that has a part" {
  var rng = random.new(2), outcomes = List<Text>()
  for n in 0..2000 {
    outcomes.push(checked_outcome(random_routes(edit rng, n % 4)))
    outcomes.push(checked_outcome(random_tangle(edit rng, 1 + n % 4)))
  }

  for words in [
    "wrong side", "holds it back", "harder", "cancel", "slack", "push", "single", "both",
    "nothing pulls", "the log",
  ] {
    expect (words, outcomes.count(outcome => outcome.contains(words)) >= 20) == (words, true)
  }
}

test "any refusal is true, and names a block that has a part" (seed: u64) {
  var rng = random.new(seed)
  block_count = 1 + rng.below(4)
  _ = checked_outcome(random_tangle(edit rng, block_count))
}

// The model is too slow for these.
test "the search for a fault comes to an end on a large tangle, and names a block" (seed: u64) {
  var rng = random.new(seed)
  block_count = 5 + rng.below(20)

  // A rope from each block round the next keeps most from being pulled just one way.
  var routes = random_tangle(edit rng, block_count)
  for block in 0..block_count { routes.add(", b{block} b{(block + 1) % block_count} log") }
  rig = rig_of(routes)
  _ = solver.solve(rig) catch refusal {
    expect refusal is :rope_idle(_)
      or blocks_of(rig)
        .any(block => refusal.message().starts_with("block '{rig.bodies[block].name}'"))
    return
  }
}

// The stage of a compound rig in which a block stands. Its name is like "s3b0" or "tie3".
fn stage_of(block_name: Str) -> u8 { block_name.trim_prefix("tie").trim_prefix("s")[0] }

test "one rope too many is blamed on the tackle that it's tied to" (
  seed: u64,
  pick: u8,
  side: Side,
) {
  var rig = copy random_compound(seed).proposal.rig
  blocks = blocks_of(rig)
  tied = blocks[Int(pick) % blocks.size]
  rig.ropes.push(Rope { name: "extra", route: [tied, rig.bodies.size] })
  rig.bodies.push(Body { name: "spare tree", kind: :anchor(side) })
  _ = solver.solve(rig) catch refusal {
    message = refusal.message()
    named = message.split('\'').get(1) else panic("nothing is named")
    expect stage_of(named) == stage_of(rig.bodies[tied].name)
    return
  }

  panic("the rig has one rope too many, but was solved")
}

test "a block that only passes on another's fault isn't named" {
  // Blocks a and b leave r1 and r2 slack between them, and c only ties r2 to the horse.
  expect checked_outcome("a log oak b elm, c a b log, c horse")
    == "block 'b' can't balance: rope 'r1' would hang slack"

  // Nothing holds b forward, once a balances. Block c only ties r3 to an anchor.
  expect checked_outcome("a b, c elm, c stump b log b, a log elm horse")
    == "block 'b' can't balance: rope 'r3' would have to push"
}

test "the model rejects a block that has no part, and a wrong reason" {
  rig = rig_of("a b, c elm, c stump b log b, a log elm horse")
  expect is_true_of(rig, :rope_pushes(each("a", "b"), "r3"))
  expect not is_true_of(rig, :rope_pushes("c", each("r2", "r3")))
  expect not is_true_of(rig, :rope_slack("b", "r3"))
  expect not is_true_of(rig, :pulled_one_way("b"))
}
