// Rigs for the tests of every module.
import random
import ./balance { Balanced }
import ./rig { Distance, Distances, Haul, Overrun, Rig, Target, log }
import ./rig_file
import ./solver

// Makes a rig from routes such as "log a, oak a horse". The ropes are r1, r2 and so on. Oak and elm
// are anchors ahead, stump is an anchor behind, and any other new name is a block.
pub fn rig_text(routes: Str) -> Text {
  var text = "", listed = Set<Text>()
  for index, route in routes.split(',').list() {
    text.add("rope r{index + 1}: {route.words().list().join(" > ")}\n")
    for name in route.words() {
      if listed.has(name) { continue }
      listed.add(name)
      match name {
        "log" | "horse" => {}
        "oak" | "elm" => text.add("anchor {name}\n")
        "stump" => text.add("anchor stump: behind\n")
        else => text.add("block {name}\n")
      }
    }
  }

  text
}

pub fn rig_of(routes: Str) -> Rig {
  rig_file.parse(rig_text(routes)) catch e { panic("{routes}: {e.message}") }
}

// The routes of `count` runners, each of which doubles the pull on the one before.
pub fn doubling_routes(count: Int) -> Text {
  var routes = "log b1"
  for n in 1..count { routes.add(", oak b{n} b{n + 1}") }
  "{routes}, oak b{count} horse"
}

// Makes up routes among some of `block_count` blocks. Most of the ropes zigzag along a line of
// bodies, as real ones do, so that a fair share of the rigs balance.
pub fn random_routes(edit rng: random.Rng, block_count: Size) -> Text {
  var line: List<Text> = ["stump", "log", "log"]
  for n in 0..block_count { line.push("b{n}") }
  line.append(["oak", "oak", "elm"])
  last_block = line.size - 4

  var routes = List<Text>()
  rope_count = if rng.below(3) == 0 { 1 + rng.below(block_count + 2) } else { block_count + 1 }
  for rope in 0..rope_count {
    var at = rng.below(line.size)
    var route: List<Text> = [line[at]]
    var is_forward = at < 3 or (at <= last_block and rng.below(2) == 0)
    for _ in 0..rng.below(4) + if rope == 0 { 0 } else { 1 } {
      low = if is_forward { max(at + 1, 3) } else { 0 }
      high = if is_forward { line.size } else { min(at, last_block + 1) }
      at = if rng.below(25) == 0 { rng.below(line.size) } else { low + rng.below(high - low) }
      is_forward = at < 3 or (at <= last_block and not is_forward)
      route.push(line[at])
    }

    route.dedup()
    if rope == 0 { route.push("horse") }
    if route.size > 1 { routes.push(route.join(" ")) }
  }

  rng.shuffle(edit routes)
  routes.join(", ")
}

// Makes up routes that go from block to block in no order, and mostly pull each block both ways.
// Few of these rigs balance, and it usually takes several blocks to show why.
pub fn random_tangle(edit rng: random.Rng, block_count: Size) -> Text {
  var routes = List<Text>()
  for rope in 0..block_count + 1 + rng.below(4) / 3 {
    var route = List<Text>(), is_front = rng.below(2) == 0
    for _ in 0..2 + rng.below(3) {
      fixed = if is_front { "oak" } else { "log" }
      stop = if rng.below(4) == 0 { fixed } else { "b{rng.below(block_count)}" }
      route.push(if route.last() == stop { fixed } else { stop })
      is_front = not is_front
    }

    if rope == 0 { route.push("horse") }
    routes.push(route.join(" "))
  }

  rng.shuffle(edit routes)
  routes.join(", ")
}

pub fn solved(routes: Str) -> Balanced {
  solver.solve(rig_of(routes)) catch refusal { panic("{routes}: {refusal.message()}") }
}

// Returns a rig that balances, with up to five blocks.
pub fn random_balanced(seed: u64) -> Balanced {
  var rng = random.new(seed)
  block_count = rng.below(6)
  loop {
    rig = rig_of(random_routes(edit rng, block_count))
    if rig.bodies.count(body => body.kind == :block) < block_count { continue }
    return solver.solve(rig) catch _ { continue }
  }
}

// Returns a rig that balances, made of up to six tangles. Each pulls a block that's tied where the
// one before had its horse.
pub fn random_compound(seed: u64) -> Balanced {
  var rng = random.new(seed)
  var routes = "log horse", stages_left = 1 + rng.below(6)
  loop {
    block_count = 1 + rng.below(3)
    tie = "tie{stages_left}"
    tangle =
      random_tangle(edit rng, block_count).replace("b", "s{stages_left}b").replace("log", tie)
    joined = "{routes.replace("horse", tie)}, {tangle}"
    balanced = solver.solve(rig_of(joined)) catch _ { continue }
    if stages_left == 1 { return balanced }
    if balanced.horse_heading() == :ahead { (routes, stages_left) = (joined, stages_left - 1) }
  }
}

// Solves a rig with distances, such as "at a: 2; at horse: 5; haul 3".
pub fn paced(routes: Str, lines: Str) -> Balanced {
  rig = rig_file.parse(rig_text(routes) + lines.replace("; ", "\n")) catch e {
    panic("{e.message}")
  }

  solver.solve(rig) catch refusal { panic("{routes}: {refusal.message()}") }
}

// Gives a rig distances that start every strand the right way round, and are otherwise in no order.
// They're often close, so that there are ties.
pub fn random_paced(balanced: Balanced, seed: u64) -> Balanced {
  var rng = random.new(seed), rig = copy balanced.proposal.rig
  places = balanced.proposal.places
  spread = if rng.below(2) == 0 { 3 } else { 200 }
  var starts = List.filled_by(places.size, _ => Int(rng.below(3 * spread)))
  for body in List.filled_by(places.size, body => body).sorted_by(body => places[body]) {
    for rope in rig.ropes {
      for at in 1..rope.route.size {
        ends = rope.route[at - 1..=at].sorted_by(stop => places[stop])
        if ends[1] == body and starts[body] <= starts[ends[0]] {
          starts[body] = starts[ends[0]] + 1 + rng.below(spread)
        }
      }
    }
  }

  target = Haul.of(rng.below(2) * (1 + rng.below(spread)))
    .map(haul => Target { haul, overrun: Overrun.of(rng.below(2) * (1 + rng.below(spread))) })

  rig.distances = Distances { starts: starts.map(start => Distance(start - starts[log])), target }
  solver.solve(rig) catch refusal { panic("{refusal.message()}") }
}

// Returns a rig with distances, which is small unless it's compound.
pub fn random_with_distances(seed: u64, is_compound: Bool = false) -> Balanced {
  random_paced(if is_compound { random_compound(seed) } else { random_balanced(seed) }, seed)
}

test "compound rigs are far larger than the others" {
  sizes = List.filled_by(20, seed => random_compound(u64(seed)).proposal.rig.bodies.size)
  expect sizes.count(size => size >= 12) >= 5
}
