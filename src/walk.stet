// How far the horse walks. The code takes that from the forces, and the proof shows that the ropes'
// lengths call for the same distance: when no rope stretches, the work on all the bodies adds up to
// nothing, so what the horse puts in is what the log gets.
part of balance

// How far ahead each body moves, in any unit. The numbers may be of any size.
pub spec data Movement { moves: List<Int> }

pub spec fn move_of(moves: [Int], body: Int) -> Int { moves.get(body) else 0 }

// How much longer a rope would have to be after the bodies have moved.
pub spec fn stretch(places: [Int], route: [Size], moves: [Int]) -> Int {
  if route.size < 2 { return 0 }
  from = route[route.size - 2]
  to = route[route.size - 1]
  gain = move_of(moves, to) - move_of(moves, from)
  stretch(places, route[..route.size - 1], moves)
    + if (places.get(to) else 0) > (places.get(from) else 0) { gain } else { -gain }
}

// No anchor shifts, and every rope keeps its length.
pub spec fn Answer.allows(self, moves: [Int]) -> Bool {
  (every body in 0..@rig.bodies.size {
    if @rig.bodies[body].kind is :anchor(_) { move_of(moves, body) == 0 }
  }) and every rope in @rig.ropes { stretch(@places, rope.route, moves) == 0 }
}

// How far the horse moves away from its rope.
spec fn Answer.walked(self, moves: [Int]) -> Int {
  if @force(horse, :ahead) == 0 { move_of(moves, horse) } else { -move_of(moves, horse) }
}

// The meters that the horse walks for each meter that the log moves.
pub fn Balanced.walk_per_meter(self) -> Fraction {
  spec answer = @proposal.exact()
  claim every movement: Movement {
    if answer.allows(movement.moves) {
      result.is_ratio(answer.walked(movement.moves), move_of(movement.moves, log))
    }
  }

  ratio = @advantage()
  prove every movement: Movement {
    if answer.allows(movement.moves) {
      ratio.is_ratio(answer.walked(movement.moves), move_of(movement.moves, log))
    }
  } by {
    walk_matches_advantage(answer, movement.moves, ratio)
  }

  ratio
}

proof fn walk_matches_advantage(answer: Answer, moves: [Int], advantage: Fraction) {
  require is_balanced(answer), answer.allows(moves)
  require advantage.is_ratio(answer.force(log, :ahead), answer.load(horse))
  claim advantage.is_ratio(answer.walked(moves), move_of(moves, log))

  no_work_in_all(answer, moves, answer.rig.ropes.size)
  only_horse_and_log_work(answer, moves, answer.rig.bodies.size)

  // The work that the horse does is the work that's done on the log.
  prove answer.walked(moves) * answer.load(horse) == move_of(moves, log) * answer.force(log, :ahead)
}

// The work that a rope with a tension of 1 does on the first `bodies` bodies.
spec fn route_work(places: [Int], route: [Size], moves: [Int], bodies: Int) -> Int {
  if bodies <= 0 { return 0 }
  body = bodies - 1
  net = strand_count(places, route, body, :ahead) - strand_count(places, route, body, :behind)
  route_work(places, route, moves, body) + move_of(moves, body) * net
}

// The work that the first `ropes` ropes do on the first `bodies` bodies.
spec fn work(answer: Answer, moves: [Int], ropes: Int, bodies: Int) -> Int {
  if bodies <= 0 { return 0 }
  body = bodies - 1
  net = answer.force_of_first(ropes, body, :ahead) - answer.force_of_first(ropes, body, :behind)
  work(answer, moves, ropes, body) + move_of(moves, body) * net
}

proof fn last_strand_work(places: [Int], route: [Size], moves: [Int], bodies: Int) {
  require is_reeved(places, route), bodies >= 0
  claim if route.size < 2 { route_work(places, route, moves, bodies) == 0 }
  claim if route.size >= 2 {
    from = route[route.size - 2]
    to = route[route.size - 1]
    from_move = if from < bodies { move_of(moves, from) } else { 0 }
    to_move = if to < bodies { move_of(moves, to) } else { 0 }
    route_work(places, route, moves, bodies)
      == route_work(places, route[..route.size - 1], moves, bodies)
        + if places[to] > places[from] { from_move - to_move } else { to_move - from_move }
  }

  if bodies > 0 { last_strand_work(places, route, moves, bodies - 1) }
}

proof fn work_undoes_stretch(places: [Int], route: [Size], moves: [Int]) {
  require is_reeved(places, route)
  claim route_work(places, route, moves, places.size) == -stretch(places, route, moves)

  last_strand_work(places, route, moves, places.size)
  if route.size >= 2 { work_undoes_stretch(places, route[..route.size - 1], moves) }
}

// `row` has, for each body, how many more of the route's strands pull it ahead than behind.
pub proof fn slack_undoes_stretch(places: [Int], route: [Size], row: [Int], moves: [Int]) {
  require is_reeved(places, route)
  require every body in 0..places.size {
    entry(row, body)
      == strand_count(places, route, body, :ahead) - strand_count(places, route, body, :behind)
  }

  claim dot(row, moves, places.size) == -stretch(places, route, moves)

  work_is_dot(places, route, row, moves, places.size)
  work_undoes_stretch(places, route, moves)
}

proof fn work_is_dot(places: [Int], route: [Size], row: [Int], moves: [Int], bodies: Int) {
  require every body in 0..bodies {
    entry(row, body)
      == strand_count(places, route, body, :ahead) - strand_count(places, route, body, :behind)
  }

  claim route_work(places, route, moves, bodies) == dot(row, moves, bodies)

  if bodies > 0 { work_is_dot(places, route, row, moves, bodies - 1) }
}

proof fn last_rope_work(answer: Answer, moves: [Int], ropes: Int, bodies: Int) {
  require 0 <= ropes <= answer.rig.ropes.size, answer.tensions.size == answer.rig.ropes.size
  claim if ropes == 0 { work(answer, moves, ropes, bodies) == 0 }
  claim if ropes > 0 {
    work(answer, moves, ropes, bodies)
      == work(answer, moves, ropes - 1, bodies)
        + answer.tensions[ropes - 1] * route_work(
          answer.places,
          answer.rig.ropes[ropes - 1].route,
          moves,
          bodies,
        )
  }

  if bodies > 0 { last_rope_work(answer, moves, ropes, bodies - 1) }
}

proof fn no_work_in_all(answer: Answer, moves: [Int], ropes: Int) {
  require is_balanced(answer), answer.allows(moves), 0 <= ropes <= answer.rig.ropes.size
  claim work(answer, moves, ropes, answer.places.size) == 0

  last_rope_work(answer, moves, ropes, answer.places.size)
  if ropes > 0 {
    no_work_in_all(answer, moves, ropes - 1)
    work_undoes_stretch(answer.places, answer.rig.ropes[ropes - 1].route, moves)
  }
}

// Anchors don't move, and the forces on a block cancel.
proof fn only_horse_and_log_work(answer: Answer, moves: [Int], bodies: Int) {
  require is_balanced(answer), answer.allows(moves), horse < bodies <= answer.rig.bodies.size
  claim work(answer, moves, answer.rig.ropes.size, bodies)
    == move_of(moves, log) * answer.load(log)
      + move_of(moves, horse) * (answer.force(horse, :ahead) - answer.force(horse, :behind))

  if bodies > horse + 1 { only_horse_and_log_work(answer, moves, bodies - 1) }
}
