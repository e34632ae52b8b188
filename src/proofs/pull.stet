// Why stopping at the first limit gives a true pull.
part of pull

spec fn has_added(
  before: Set<Pair>,
  after: Set<Pair>,
  route: [Size],
  starts: [Distance],
  stops: Int,
) -> Bool {
  every pair: Pair {
    after.has(pair) == (before.has(pair) or pair.is_on(route, starts, stops))
  }
}

spec fn are_joined_pairs(pairs: [Pair], ropes: [Rope], starts: [Distance]) -> Bool {
  every pair: Pair { pairs.has(pair) == pair.is_joined(ropes, starts) }
}

spec fn gap_of(pair: Pair, starts: [Distance]) -> Int {
  start_of(starts, pair.front) - start_of(starts, pair.back)
}

spec fn closing_of(pair: Pair, moves: [Int]) -> Int {
  move_of(moves, pair.back) - move_of(moves, pair.front)
}

spec fn Limit.is_ahead(self) -> Bool { @distance.value() > 0 and @steps.value() > 0 }

spec fn Limit.equals(self, distance: Int, steps: Int) -> Bool {
  @distance.value() == distance and @steps.value() == steps
}

spec fn Limit.is_within(self, distance: Int, steps: Int) -> Bool {
  @distance.value() * steps <= distance * @steps.value()
}

spec fn Limit.is_within_all(self, starts: [Distance], pairs: [Pair], steps: [Int]) -> Bool {
  @is_ahead() and every pair in pairs { @is_within(gap_of(pair, starts), closing_of(pair, steps)) }
}

spec fn is_goal(goal: Limit?, target: Target?, steps: [Int]) -> Bool {
  end = goal else return target is none
  haul = target?.haul else return false
  (step, stride) = (move_of(steps, log), max(move_of(steps, horse), -move_of(steps, horse)))
  overrun = target?.overrun else return end.equals(haul, step)
  stride > 0 and end.equals(stride * haul + step * overrun, step * stride)
}

// It's the goal or one of these pairs' meetings, and none of them comes sooner.
spec fn is_first_limit(
  first: Limit?,
  goal: Limit?,
  starts: [Distance],
  pairs: [Pair],
  steps: [Int],
) -> Bool {
  limit = first else return goal is none and every pair in pairs { closing_of(pair, steps) <= 0 }
  limit.is_within_all(starts, pairs, steps)
    and (if goal is some(end) { limit.is_within(end.distance.value(), end.steps.value()) })
    and ((goal is some(end) and limit.equals(end.distance.value(), end.steps.value()))
      or any pair in pairs { limit.equals(gap_of(pair, starts), closing_of(pair, steps)) })
}

// `travel` is what these steps have come to at this limit.
spec fn Travel.is_at(self, limit: Limit, steps: [Int]) -> Bool {
  @parts.value() == limit.steps.value()
    and @moves.size == steps.size
    and every body in 0..steps.size {
      @move_of(body) == move_of(steps, body) * limit.distance.value()
    }
}

spec fn is_ready(answer: Answer, distances: Distances, pairs: [Pair], steps: [Int]) -> Bool {
  starts_rightly(answer, distances.starts)
    and are_joined_pairs(pairs, answer.rig.ropes, distances.starts)
    and are_only_moves(answer, steps)
}

proof fn stays_apart(
  travel: Travel,
  limit: Limit,
  steps: [Int],
  starts: [Distance],
  stage: Stage,
  pair: Pair,
) {
  require travel.is_at(limit, steps), stage.is_within_pull(), limit.steps.value() > 0
  require gap_of(pair, starts) > 0, limit.is_within(gap_of(pair, starts), closing_of(pair, steps))
  claim travel.place_at(starts, stage, pair.back) <= travel.place_at(starts, stage, pair.front)

  (room, used) =
    (gap_of(pair, starts) * limit.steps.value(), limit.distance.value() * closing_of(pair, steps))
  prove used * stage.done <= room * stage.done <= room * stage.whole
}

proof fn stretch_scales(travel: Travel, limit: Limit, steps: [Int], places: [Int], route: [Size]) {
  require travel.is_at(limit, steps)
  claim stretch(places, route, values(travel.moves))
    == stretch(places, route, steps) * limit.distance.value()

  if route.size >= 2 {
    stretch_scales(travel, limit, steps, places, route[..route.size - 1])
  }
}

// While no strand turns round, a rope's length changes by just what the moves stretch it.
proof fn length_follows_stretch(
  travel: Travel,
  places: [Int],
  route: [Size],
  starts: [Distance],
  stage: Stage,
) {
  require starts_taut(places, route, starts, route.size)
  require every at in 1..route.size { keeps_way(travel, starts, stage, route[at - 1], route[at]) }
  claim travel.length_at(route, starts, stage)
    == length_at_start(route, starts) * travel.parts.value() * stage.whole
      + stretch(places, route, values(travel.moves)) * stage.done

  if route.size >= 2 {
    length_follows_stretch(travel, places, route[..route.size - 1], starts, stage)
  }
}

spec fn keeps_way(travel: Travel, starts: [Distance], stage: Stage, from: Size, to: Size) -> Bool {
  span = travel.place_at(starts, stage, to) - travel.place_at(starts, stage, from)
  if start_of(starts, to) > start_of(starts, from) { span >= 0 } else { span <= 0 }
}

proof fn multiple_is_only_moves(answer: Answer, steps: [Int], limit: Limit, travel: Travel) {
  require are_only_moves(answer, steps), limit.is_ahead(), travel.is_at(limit, steps)
  claim are_only_moves(answer, values(travel.moves))

  prove every rope in answer.rig.ropes {
    stretch(answer.places, rope.route, values(travel.moves)) == 0
  } by {
    stretch_scales(travel, limit, steps, answer.places, rope.route)
  }
}

proof fn first_limit_is_possible(
  answer: Answer,
  distances: Distances,
  pairs: [Pair],
  steps: [Int],
  limit: Limit,
  travel: Travel,
) {
  require is_ready(answer, distances, pairs, steps),
    limit.is_within_all(distances.starts, pairs, steps)
  require travel.is_at(limit, steps)
  claim travel.is_true(answer, distances.starts)

  multiple_is_only_moves(answer, steps, limit, travel)
  prove every stage: Stage {
    if stage.is_within_pull() {
      travel.is_possible_at(answer.rig.ropes, distances.starts, stage)
    }
  } by {
    if stage.is_within_pull() {
      stage_is_possible(answer, distances, pairs, steps, limit, travel, stage)
    }
  }
}

proof fn stage_is_possible(
  answer: Answer,
  distances: Distances,
  pairs: [Pair],
  steps: [Int],
  limit: Limit,
  travel: Travel,
  stage: Stage,
) {
  require is_ready(answer, distances, pairs, steps),
    limit.is_within_all(distances.starts, pairs, steps)
  require travel.is_at(limit, steps), stage.is_within_pull()
  claim travel.is_possible_at(answer.rig.ropes, distances.starts, stage)

  starts = distances.starts
  prove every pair: Pair {
    if pair.is_joined(answer.rig.ropes, starts) {
      travel.place_at(starts, stage, pair.back) <= travel.place_at(starts, stage, pair.front)
    }
  } by {
    if pair.is_joined(answer.rig.ropes, starts) {
      stays_apart(travel, limit, steps, starts, stage, pair)
    }
  }

  prove every rope in answer.rig.ropes {
    travel.length_at(rope.route, starts, stage)
      == length_at_start(rope.route, starts) * travel.parts.value() * stage.whole
  } by {
    strands_keep_way(answer, rope, travel, starts, stage)
    length_follows_stretch(travel, answer.places, rope.route, starts, stage)
    stretch_scales(travel, limit, steps, answer.places, rope.route)
  }
}

proof fn strands_keep_way(
  answer: Answer,
  rope: Rope,
  travel: Travel,
  starts: [Distance],
  stage: Stage,
) {
  require answer.rig.ropes.has(rope),
    starts_taut(answer.places, rope.route, starts, rope.route.size)
  require every pair: Pair {
    if pair.is_joined(answer.rig.ropes, starts) {
      travel.place_at(starts, stage, pair.back) <= travel.place_at(starts, stage, pair.front)
    }
  }

  claim every at in 1..rope.route.size {
    keeps_way(travel, starts, stage, rope.route[at - 1], rope.route[at])
  } by {
    (from, to) = (rope.route[at - 1], rope.route[at])
    pair = if start_of(starts, to) > start_of(starts, from) {
      Pair { back: from, front: to }
    } else {
      Pair { back: to, front: from }
    }

    prove pair.is_strand(rope.route, at)
  }
}

spec fn are_meetings(meetings: [Pair], travel: Travel, starts: [Distance], pairs: [Pair]) -> Bool {
  every pair: Pair {
    meetings.has(pair) == (pairs.has(pair) and travel.ends_together(starts, pair))
  }
}

// A limit that isn't the goal is some pair's meeting.
proof fn meetings_are_true(
  answer: Answer,
  distances: Distances,
  pairs: [Pair],
  steps: [Int],
  limit: Limit,
  travel: Travel,
  meetings: [Pair],
) {
  require is_ready(answer, distances, pairs, steps)
  require any pair in pairs {
    limit.equals(gap_of(pair, distances.starts), closing_of(pair, steps))
  }

  require travel.is_at(limit, steps), are_meetings(meetings, travel, distances.starts, pairs)
  claim travel.is_stopped_by(meetings, answer.rig.ropes, distances.starts)
}

// What's left of the haul, or else of the overrun, is in proportion to what's left before the goal.
proof fn limit_beside_goal(
  target: Target?,
  steps: [Int],
  goal: Limit?,
  limit: Limit,
  travel: Travel,
) {
  require is_goal(goal, target, steps), limit.is_ahead(), travel.is_at(limit, steps)
  require move_of(steps, log) > 0
  claim if goal is some(end) and target?.haul is some(haul) {
    room = end.distance.value() * limit.steps.value() - limit.distance.value() * end.steps.value()
    past = travel.move_of(log) - haul * travel.parts.value()
    if target?.overrun is some(overrun) {
      travel.overrun_left(haul, overrun) == limit.distance.value() * room and (room > 0 or past > 0)
    } else {
      past == -room
    }
  }

  walk = max(travel.move_of(horse), -travel.move_of(horse))
  prove travel.move_of(log) == move_of(steps, log) * limit.distance.value()
  prove walk == max(move_of(steps, horse), -move_of(steps, horse)) * limit.distance.value()
}

// How much further the log goes in `a` than in `b`, in some unit.
spec fn lead(a: Travel, b: Travel) -> Int {
  a.move_of(log) * b.parts.value() - b.move_of(log) * a.parts.value()
}

spec fn are_in_step(a: Travel, b: Travel) -> Bool {
  a.moves.size == b.moves.size and every body: Size {
    a.move_of(body) * b.move_of(log) == b.move_of(body) * a.move_of(log)
  }
}

proof fn true_travels_are_in_step(answer: Answer, a: Travel, b: Travel) {
  require are_only_moves(answer, values(a.moves)), are_only_moves(answer, values(b.moves))
  claim are_in_step(a, b)
}

// The log's travel decides which of two travels takes each body further, and which pairs meet.
proof fn compare_travels(answer: Answer, starts: [Distance], a: Travel, b: Travel, haul: Int) {
  require a.is_true(answer, starts), b.is_true(answer, starts)
  claim if a.move_of(log) >= haul * a.parts.value() {
    (if b.move_of(log) <= haul * b.parts.value() { lead(a, b) >= 0 })
      and if b.move_of(log) < haul * b.parts.value() { lead(a, b) > 0 }
  }

  claim if lead(a, b) >= 0 { a.goes_as_far_as(b) }
  claim if lead(a, b) == 0 {
    every pair: Pair {
      a.ends_together(starts, pair) == b.ends_together(starts, pair)
    }
  }

  true_travels_are_in_step(answer, a, b)
  prove if lead(a, b) == 0 {
    every body: Size {
      a.move_of(body) * b.parts.value() == b.move_of(body) * a.parts.value()
    }
  }
}

proof fn none_passes_meeting(
  answer: Answer,
  starts: [Distance],
  stopped: Travel,
  pair: Pair,
  other: Travel,
) {
  require stopped.is_true(answer, starts), other.is_true(answer, starts)
  require pair.is_joined(answer.rig.ropes, starts), stopped.ends_together(starts, pair)
  claim lead(stopped, other) >= 0

  true_travels_are_in_step(answer, stopped, other)
  end = Stage { done: 1, whole: 1 }
  prove other.is_possible_at(answer.rig.ropes, starts, end)
  gap = gap_of(pair, starts)
  (closed, closing) =
    (closing_of(pair, values(stopped.moves)), closing_of(pair, values(other.moves)))
  prove gap > 0 and closed == gap * stopped.parts.value() and closing <= gap * other.parts.value()
  prove gap * lead(stopped, other) >= 0
}
