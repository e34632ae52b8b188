// How far the horse walks. The code takes that from the forces, and the proof shows that the ropes'
// lengths call for the same distance: when no rope stretches, the work on all the bodies adds up to
// nothing, so what the horse puts in is what the log gets.
part of balance

// `moves` has how far ahead each body moves, in any unit.
spec fn move_of(moves: [Int], body: Int) -> Int { moves.get(body) else 0 }

// How much longer a rope would have to be after the bodies have moved.
spec fn stretch(places: [Int], route: [Size], moves: [Int]) -> Int {
  if route.size < 2 { return 0 }
  from = route[route.size - 2]
  to = route[route.size - 1]
  gain = move_of(moves, to) - move_of(moves, from)
  stretch(places, route[..route.size - 1], moves)
    + if (places.get(to) else 0) > (places.get(from) else 0) { gain } else { -gain }
}

// No anchor shifts, and every rope keeps its length.
spec fn Proposal.allows(self, moves: [Int]) -> Bool {
  (every body in 0..@rig.bodies.size {
    if @rig.bodies[body].kind is :anchor(_) { move_of(moves, body) == 0 }
  }) and every rope in @rig.ropes { stretch(@places, rope.route, moves) == 0 }
}

// How far the horse moves away from its rope.
spec fn Proposal.walked(self, moves: [Int]) -> Int {
  if @force(horse, :ahead) == 0 { move_of(moves, horse) } else { -move_of(moves, horse) }
}

// The meters that the horse walks for each meter that the log moves.
pub fn Balanced.walk_per_meter(self) -> Fraction {
  claim every moves: List<Int> {
    if @proposal.allows(moves) {
      result.is_ratio(@proposal.walked(moves), move_of(moves, log))
    }
  }

  ratio = @advantage()
  prove every moves: List<Int> {
    if @proposal.allows(moves) { ratio.is_ratio(@proposal.walked(moves), move_of(moves, log)) }
  } by {
    if @proposal.allows(moves) { walk_matches_advantage(@proposal, moves, ratio) }
  }

  ratio
}

proof fn walk_matches_advantage(proposal: Proposal, moves: [Int], advantage: Fraction) {
  require is_balanced(proposal), proposal.allows(moves)
  require advantage.is_ratio(proposal.force(log, :ahead), proposal.load(horse))
  claim advantage.is_ratio(proposal.walked(moves), move_of(moves, log))

  no_work_in_all(proposal, moves, proposal.rig.ropes.size)
  only_horse_and_log_work(proposal, moves, proposal.rig.bodies.size)

  // The work that the horse does is the work that's done on the log.
  prove proposal.walked(moves) * proposal.load(horse)
    == move_of(moves, log) * proposal.force(log, :ahead)
}

// The work that a rope with a tension of 1 does on the first `bodies` bodies.
spec fn route_work(places: [Int], route: [Size], moves: [Int], bodies: Int) -> Int {
  if bodies <= 0 { return 0 }
  body = bodies - 1
  net = strand_count(places, route, body, :ahead) - strand_count(places, route, body, :behind)
  route_work(places, route, moves, body) + move_of(moves, body) * net
}

// The work that the first `ropes` ropes do on the first `bodies` bodies.
spec fn work(proposal: Proposal, moves: [Int], ropes: Int, bodies: Int) -> Int {
  if bodies <= 0 { return 0 }
  body = bodies - 1
  net = proposal.force_of_first(ropes, body, :ahead) - proposal.force_of_first(ropes, body, :behind)
  work(proposal, moves, ropes, body) + move_of(moves, body) * net
}

proof fn last_strand_work(places: [Int], route: [Size], moves: [Int], bodies: Int) {
  require is_reeved(places, route), bodies >= 0
  claim if route.size < 2 { route_work(places, route, moves, bodies) == 0 }
  claim if route.size >= 2 {
    from = route[route.size - 2]
    to = route[route.size - 1]
    from_move = if from < bodies { move_of(moves, from) } else { 0 }
    to_move = if to < bodies { move_of(moves, to) } else { 0 }
    route_work(places, route, moves, bodies)
      == route_work(places, route[..route.size - 1], moves, bodies)
        + if places[to] > places[from] { from_move - to_move } else { to_move - from_move }
  }

  if bodies > 0 { last_strand_work(places, route, moves, bodies - 1) }
}

proof fn work_undoes_stretch(places: [Int], route: [Size], moves: [Int]) {
  require is_reeved(places, route)
  claim route_work(places, route, moves, places.size) == -stretch(places, route, moves)

  last_strand_work(places, route, moves, places.size)
  if route.size >= 2 { work_undoes_stretch(places, route[..route.size - 1], moves) }
}

proof fn last_rope_work(proposal: Proposal, moves: [Int], ropes: Int, bodies: Int) {
  require 0 <= ropes <= proposal.rig.ropes.size, proposal.tensions.size == proposal.rig.ropes.size
  claim if ropes == 0 { work(proposal, moves, ropes, bodies) == 0 }
  claim if ropes > 0 {
    work(proposal, moves, ropes, bodies)
      == work(proposal, moves, ropes - 1, bodies)
        + proposal.tensions[ropes - 1].value() * route_work(
          proposal.places,
          proposal.rig.ropes[ropes - 1].route,
          moves,
          bodies,
        )
  }

  if bodies > 0 { last_rope_work(proposal, moves, ropes, bodies - 1) }
}

proof fn no_work_in_all(proposal: Proposal, moves: [Int], ropes: Int) {
  require is_balanced(proposal), proposal.allows(moves), 0 <= ropes <= proposal.rig.ropes.size
  claim work(proposal, moves, ropes, proposal.places.size) == 0

  last_rope_work(proposal, moves, ropes, proposal.places.size)
  if ropes > 0 {
    no_work_in_all(proposal, moves, ropes - 1)
    work_undoes_stretch(proposal.places, proposal.rig.ropes[ropes - 1].route, moves)
  }
}

// Anchors don't move, and the forces on a block cancel.
proof fn only_horse_and_log_work(proposal: Proposal, moves: [Int], bodies: Int) {
  require is_balanced(proposal), proposal.allows(moves), horse < bodies <= proposal.rig.bodies.size
  claim work(proposal, moves, proposal.rig.ropes.size, bodies)
    == move_of(moves, log) * proposal.load(log)
      + move_of(moves, horse) * (proposal.force(horse, :ahead) - proposal.force(horse, :behind))

  if bodies > horse + 1 { only_horse_and_log_work(proposal, moves, bodies - 1) }
}
