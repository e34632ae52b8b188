// What it means for a pull to be true. This goes by where the bodies stand, and measures the ropes.
part of pull

// A point in a pull, `done` / `whole` of the way through it.
pub spec data Stage { done: Int, whole: Int }

pub spec fn Stage.is_within_pull(self) -> Bool { 0 <= @done <= @whole and @whole > 0 }

pub spec fn start_of(starts: [Distance], body: Int) -> Int { starts.get(body) else 0 }

pub spec fn Travel.move_of(self, body: Int) -> Int { move_of(values(@moves), body) }

// Where a body stands at some stage. `parts` times `whole` of these units make a tenth of a meter.
pub spec fn Travel.place_at(self, starts: [Distance], stage: Stage, body: Int) -> Int {
  start_of(starts, body) * @parts.value() * stage.whole + @move_of(body) * stage.done
}

pub spec fn length_at_start(route: [Size], starts: [Distance]) -> Int {
  if route.size < 2 { return 0 }
  span = start_of(starts, route[route.size - 1]) - start_of(starts, route[route.size - 2])
  length_at_start(route[..route.size - 1], starts) + max(span, -span)
}

pub spec fn Travel.length_at(self, route: [Size], starts: [Distance], stage: Stage) -> Int {
  if route.size < 2 { return 0 }
  span = @place_at(starts, stage, route[route.size - 1])
    - @place_at(starts, stage, route[route.size - 2])
  @length_at(route[..route.size - 1], starts, stage) + max(span, -span)
}

// Whether the strand that ends at stop number `at` is between these two.
pub spec fn Pair.is_strand(self, route: [Size], at: Int) -> Bool {
  1 <= at < route.size
    and ((route[at - 1] == @back and route[at] == @front)
      or (route[at - 1] == @front and route[at] == @back))
}

// A strand before stop number `stops` joins the two, and `back` starts further back.
pub spec fn Pair.is_on(self, route: [Size], starts: [Distance], stops: Int) -> Bool {
  start_of(starts, @back) < start_of(starts, @front)
    and any at in 1..stops { @is_strand(route, at) }
}

pub spec fn Pair.is_joined(self, ropes: [Rope], starts: [Distance]) -> Bool {
  any rope in ropes { @is_on(rope.route, starts, rope.route.size) }
}

// Each of the strands before stop number `stops` starts with some length, the way that it pulls.
pub spec fn starts_taut(places: [Int], route: [Size], starts: [Distance], stops: Int) -> Bool {
  every at in 1..min(stops, route.size) {
    span = start_of(starts, route[at]) - start_of(starts, route[at - 1])
    if entry(places, route[at]) > entry(places, route[at - 1]) { span > 0 } else { span < 0 }
  }
}

pub spec fn starts_rightly(answer: Answer, starts: [Distance]) -> Bool {
  every rope in answer.rig.ropes {
    starts_taut(answer.places, rope.route, starts, rope.route.size)
  }
}

// A strand starts wrongly, or the ropes don't set every body's travel.
pub spec fn has_no_pull(answer: Answer, starts: [Distance]) -> Bool {
  not starts_rightly(answer, starts)
    or any body in 0..answer.rig.bodies.size { is_loose(answer, body) }
}

// The log goes ahead and no anchor shifts. All the way, every rope keeps its length, and no
// strand's ends pass each other.
pub spec fn Travel.is_possible(self, rig: Rig, starts: [Distance]) -> Bool {
  @parts.value() > 0
    and @move_of(log) > 0
    and (every index, body in rig.bodies {
      if body.kind is :anchor(_) { @move_of(index) == 0 }
    })
    and every stage: Stage {
      if stage.is_within_pull() { @is_possible_at(rig.ropes, starts, stage) }
    }
}

pub spec fn Travel.is_possible_at(self, ropes: [Rope], starts: [Distance], stage: Stage) -> Bool {
  (every rope in ropes {
    @length_at(rope.route, starts, stage)
      == length_at_start(rope.route, starts) * @parts.value() * stage.whole
  })
    and every pair: Pair {
      if pair.is_joined(ropes, starts) {
        @place_at(starts, stage, pair.back) <= @place_at(starts, stage, pair.front)
      }
    }
}

pub spec fn Travel.ends_together(self, starts: [Distance], pair: Pair) -> Bool {
  end = Stage { done: 1, whole: 1 }
  @place_at(starts, end, pair.back) == @place_at(starts, end, pair.front)
}

// Some pairs end together, and these are all of them that strands join.
pub spec fn Travel.is_stopped_by(
  self,
  meetings: [Pair],
  ropes: [Rope],
  starts: [Distance],
) -> Bool {
  meetings.size > 0 and every pair: Pair {
    meetings.has(pair) == (pair.is_joined(ropes, starts) and @ends_together(starts, pair))
  }
}

// How much of its overrun the horse has yet to walk. It did as large a share of its walk after the
// mark as the log did of its travel. `parts` times the log's move of these units make a tenth.
pub spec fn Travel.overrun_left(self, haul: Int, overrun: Int) -> Int {
  walk = max(@move_of(horse), -@move_of(horse))
  past = @move_of(log) - haul * @parts.value()
  overrun * @parts.value() * @move_of(log) - walk * past
}

// However the ropes let the log go ahead, no strand gets shorter.
pub spec fn nothing_closes(answer: Answer, starts: [Distance]) -> Bool {
  every movement: Movement {
    if answer.allows(movement.moves) and move_of(movement.moves, log) > 0 {
      every pair: Pair {
        if pair.is_joined(answer.rig.ropes, starts) {
          move_of(movement.moves, pair.back) <= move_of(movement.moves, pair.front)
        }
      }
    }
  }
}

// It's possible, and the ropes allow no other moves but its multiples.
pub spec fn Travel.is_true(self, answer: Answer, starts: [Distance]) -> Bool {
  @is_possible(answer.rig, starts) and are_only_moves(answer, values(@moves))
}

pub spec fn Ending.is_true(self, answer: Answer, distances: Distances) -> Bool {
  (starts, target) = (distances.starts, distances.target)
  match self {
    :endless => target is none and nothing_closes(answer, starts)
    :met(travel, meetings) => {
      target is none
        and travel.is_true(answer, starts)
        and travel.is_stopped_by(meetings, answer.rig.ropes, starts)
    }
    :fell_short(travel, meetings, haul) => {
      target?.haul == haul
        and travel.is_true(answer, starts)
        and travel.move_of(log) < haul * travel.parts.value()
        and travel.is_stopped_by(meetings, answer.rig.ropes, starts)
    }
    :hauled(travel) => {
      target is some(Target { haul, overrun: none })
        and travel.is_true(answer, starts)
        and travel.move_of(log) == haul * travel.parts.value()
    }
    :overran(travel, haul) => {
      overrun = target?.overrun else return false
      target?.haul == haul
        and travel.is_true(answer, starts)
        and travel.move_of(log) >= haul * travel.parts.value()
        and travel.overrun_left(haul, overrun) == 0
    }
    :ran_out(travel, meetings, haul, overrun) => {
      target == Target { haul, overrun }
        and travel.is_true(answer, starts)
        and travel.move_of(log) >= haul * travel.parts.value()
        and travel.overrun_left(haul, overrun) > 0
        and travel.is_stopped_by(meetings, answer.rig.ropes, starts)
    }
  }
}

pub spec fn Pull.is_true(self, answer: Answer, distances: Distances) -> Bool {
  @ending.is_true(answer, distances)
    and @rope_lengths == answer.rig.ropes.map(rope => length_at_start(rope.route, distances.starts))
}

// Each body goes the same way as in `other`, and at least as far.
pub spec fn Travel.goes_as_far_as(self, other: Travel) -> Bool {
  every body in 0..other.moves.size {
    (mine, theirs) = (@move_of(body) * other.parts.value(), other.move_of(body) * @parts.value())
    if theirs > 0 { mine >= theirs } else if theirs < 0 { mine <= theirs } else { mine == 0 }
  }
}

// With an overrun, a pull that made its haul still does, and nothing goes less far. One that fell
// short ends where it did, with the same meetings.
pub proof fn overrun_does_no_harm(
  answer: Answer,
  starts: List<Distance>,
  haul: Haul,
  overrun: Overrun,
  plain: Ending,
  longer: Ending,
) {
  require plain.is_true(answer, Distances { starts, target: Target { haul, overrun: none } })
  require longer.is_true(answer, Distances { starts, target: Target { haul, overrun } })
  claim match plain {
    :hauled(before) => {
      longer is :overran(after, _) | :ran_out(after, _, _, _) and after.goes_as_far_as(before)
    }
    :fell_short(before, met, _) => {
      longer is :fell_short(after, meetings, _)
        and after.goes_as_far_as(before)
        and before.goes_as_far_as(after)
        and every pair: Pair { meetings.has(pair) == met.has(pair) }
    }
    :endless | :met(_, _) | :overran(_, _) | :ran_out(_, _, _, _) => false
  }

  if plain is :hauled(before) | :fell_short(before, _, _)
      and longer is :overran(after, _) | :ran_out(after, _, _, _) | :fell_short(after, _, _) {
    compare_travels(answer, starts, before, after, haul)
    compare_travels(answer, starts, after, before, haul)
    if plain is :fell_short(_, met, _) {
      none_passes_meeting(answer, starts, before, met[0], after)
    }

    if longer is :fell_short(_, meetings, _) {
      none_passes_meeting(answer, starts, after, meetings[0], before)
    }
  }
}
