// One pull, from the distances that the logger paced out: how far everything goes, and what ends
// it.
part true_pull, proofs/pull

import big { Integer }
import ./balance { Answer, Balanced, Movement, Proposal, move_of, stretch }
import ./gearing { are_only_moves, is_loose, values }
import ./linear { entry }
import ./refusal { Refusal }
import ./rig { Distance, Distances, Haul, Overrun, Rig, Rope, Target, horse, log }

// The two ends of a strand. `back` starts further back.
pub data Pair { back: Size, front: Size }

// How far ahead each body goes. So that they're exact, `parts` of these make a tenth of a meter.
pub data Travel { moves: List<Integer>, parts: Integer }

// How a pull ends. `meetings` has the pairs whose meeting ends it, so it's never empty.
pub type Ending =
  | endless                                               // There's no haul, and nothing meets.
  | met(Travel, meetings: List<Pair>)                     // There's no haul, but a pair meets.
  | fell_short(Travel, meetings: List<Pair>, Haul)        // A pair meets before the haul is made.
  | hauled(Travel)                                        // The haul is made, and has no overrun.
  | overran(Travel, Haul)                                 // The horse walks all of its overrun.
  | ran_out(Travel, meetings: List<Pair>, Haul, Overrun)  // A meeting cuts the overrun short.

// All that a sheet says about a rig's distances. Each rope's length is in tenths of a meter.
pub data Pull { ending: Ending, rope_lengths: List<Int> }

// A point in the pull: when something that moves `steps` has covered `distance`.
data Limit { distance: Integer, steps: Integer }

// Adds the pairs that a rope's strands join. Fails if one doesn't start the way that it pulls.
fn add_pairs(edit pairs: Set<Pair>, proposal: Proposal, rope: Rope, starts: [Distance]) {
  claim succeeds == starts_taut(proposal.places, rope.route, starts, rope.route.size)
  claim if succeeds {
    has_added(old pairs, pairs, rope.route, starts, rope.route.size)
  }

  for at in 1..rope.route.size {
    (from, to) = (rope.route[at - 1], rope.route[at])
    side = proposal.side_toward(from, to)
    (back, front) = if side == :ahead { (from, to) } else { (to, from) }
    if starts[back] >= starts[front] {
      bodies = proposal.rig.bodies
      fail Refusal.wrong_start(rope.name, bodies[from].name, bodies[to].name, side)
    }

    pairs.add(Pair { back, front })
  }
}

// Returns the pairs that strands join, in the order of their first strands.
fn joined_pairs(proposal: Proposal, starts: [Distance]) -> List<Pair> {
  claim succeeds == starts_rightly(proposal.exact(), starts)
  claim if succeeds { are_joined_pairs(result, proposal.rig.ropes, starts) }

  var pairs = Set<Pair>()
  for index, rope in proposal.rig.ropes {
    invariant every pair: Pair {
      pairs.has(pair) == any earlier in 0..index {
        pair.is_on(
          proposal.rig.ropes[earlier].route,
          starts,
          proposal.rig.ropes[earlier].route.size,
        )
      }
    }

    add_pairs(edit pairs, proposal, rope, starts)
  }

  pairs.keys()
}

fn Pair.gap(self, starts: [Distance]) -> Int { starts[@front] - starts[@back] }

// How much nearer each other these moves bring the two.
fn Pair.closing(self, moves: [Integer]) -> Integer { moves[@back].sub(moves[@front]) }

fn Limit.is_before(self, other: Limit) -> Bool {
  other.steps.mul(@distance).compare(@steps.mul(other.distance)) < 0
}

// Where the horse would stop if nothing met: at the haul, or its overrun beyond that. Returns none
// if there's no haul.
fn goal_of(target: Target?, steps: [Integer]) -> Limit? {
  proved require move_of(values(steps), log) > 0
  require not steps[horse].is_zero()
  claim is_goal(result, target, values(steps))
  claim if result is some(goal) { goal.is_ahead() }

  haul = try target?.haul
  overrun = target?.overrun
    else return Limit { distance: Integer.from_int(haul), steps: steps[log] }

  // This is haul / steps[log] + overrun / stride.
  stride = steps[horse].abs()
  Limit {
    distance: stride.mul_int(haul).add(steps[log].mul_int(overrun)),
    steps: steps[log].mul(stride),
  }
}

// Returns none if there's no goal, and no pair draws together.
fn first_limit(goal: Limit?, starts: [Distance], pairs: [Pair], steps: [Integer]) -> Limit? {
  proved require if goal is some(limit) { limit.is_ahead() }
  proved require every pair in pairs { gap_of(pair, starts) > 0 }
  claim is_first_limit(result, goal, starts, pairs, values(steps))

  var first = goal
  for at, pair in pairs {
    invariant is_first_limit(first, goal, starts, pairs[..at], values(steps))

    limit = Limit { distance: Integer.from_int(pair.gap(starts)), steps: pair.closing(steps) }
    if limit.steps.sign() <= 0 { continue }
    if first is some(earlier) and not limit.is_before(earlier) { continue }
    first = limit
  }

  first
}

fn Limit.travel(self, steps: [Integer]) -> Travel {
  claim result.is_at(self, values(steps))

  Travel { moves: steps.map(step => step.mul(@distance)), parts: @steps }
}

fn Travel.makes(self, haul: Haul) -> Bool {
  claim result == (@move_of(log) >= haul * @parts.value())

  @moves[log].compare(@parts.mul_int(haul)) >= 0
}

fn Travel.brings_together(self, starts: [Distance], pair: Pair) -> Bool {
  claim result == @ends_together(starts, pair)

  pair.closing(@moves).compare(@parts.mul_int(pair.gap(starts))) == 0
}

fn Travel.meetings(self, starts: [Distance], pairs: [Pair]) -> List<Pair> {
  claim are_meetings(result, self, starts, pairs)

  var meetings = List<Pair>()
  for pair in pairs {
    if @brings_together(starts, pair) { meetings.push(pair) }
  }

  meetings
}

fn Ending.of(balanced: Balanced, distances: Distances) -> Ending {
  spec answer = balanced.proposal.exact()
  claim if succeeds { result.is_true(answer, distances) }
  claim fails == has_no_pull(answer, distances.starts)

  pairs = joined_pairs(balanced.proposal, distances.starts)
  steps = gearing.steps_of(balanced)
  goal = goal_of(distances.target, steps)
  limit = first_limit(goal, distances.starts, pairs, steps) else return :endless
  travel = limit.travel(steps)
  proof first_limit_is_possible(answer, distances, pairs, values(steps), limit, travel)
  proof limit_beside_goal(distances.target, values(steps), goal, limit, travel)
  if distances.target is some(target) and goal is some(end) and not limit.is_before(end) {
    return if target.overrun is none { :hauled(travel) } else { :overran(travel, target.haul) }
  }

  meetings = travel.meetings(distances.starts, pairs)
  proof meetings_are_true(answer, distances, pairs, values(steps), limit, travel, meetings)
  target = distances.target else return :met(travel, meetings)
  if target.overrun is some(overrun) and travel.makes(target.haul) {
    return :ran_out(travel, meetings, target.haul, overrun)
  }

  :fell_short(travel, meetings, target.haul)
}

// Returns none for a rig that has no distances.
pub fn Pull.of(balanced: Balanced) -> Pull? {
  spec answer = balanced.proposal.exact()
  claim if answer.rig.distances is none { succeeds and result is none }
  claim if succeeds and answer.rig.distances is some(distances) {
    result is some(pull) and pull.is_true(answer, distances)
  }

  claim if answer.rig.distances is some(distances) {
    fails == has_no_pull(answer, distances.starts)
  }

  rig = balanced.proposal.rig
  distances = try rig.distances
  Pull {
    ending: Ending.of(balanced, distances),
    rope_lengths: rig.ropes.map(rope => rope_length(rope.route, distances.starts)),
  }
}

// How many whole tenths of a meter a body goes, whichever way that is.
pub fn Travel.tenths(self, body: Size) -> Integer {
  claim if @parts.value() > 0 {
    far = max(@move_of(body), -@move_of(body))
    result.value() * @parts.value() <= far < (result.value() + 1) * @parts.value()
  }

  division = @moves[body].abs().div_rem_floor(@parts) else panic("a tenth has some parts")
  division.quotient
}

// A haul is a whole number of tenths, so rounding the log's travel down rounds this up.
pub fn Travel.shortfall(self, haul: Haul) -> Integer {
  claim if @parts.value() > 0 and @move_of(log) > 0 {
    left = haul * @parts.value() - @move_of(log)
    (result.value() - 1) * @parts.value() < left <= result.value() * @parts.value()
  }

  Integer.from_int(haul).sub(@tenths(log))
}

// How many whole tenths of a meter the log goes beyond its haul.
pub fn Travel.past_mark(self, haul: Haul) -> Integer {
  claim if @parts.value() > 0 and @move_of(log) > 0 {
    past = @move_of(log) - haul * @parts.value()
    result.value() * @parts.value() <= past < (result.value() + 1) * @parts.value()
  }

  @tenths(log).sub_int(haul)
}

// How many tenths of a meter of its overrun the horse doesn't get to walk, rounded up.
pub fn Travel.unwalked(self, haul: Haul, overrun: Overrun) -> Integer {
  claim if @parts.value() > 0 and @move_of(log) > 0 {
    tenth = @parts.value() * @move_of(log)
    (result.value() - 1) * tenth < @overrun_left(haul, overrun) <= result.value() * tenth
  }

  past = @moves[log].sub(@parts.mul_int(haul))
  walked = @moves[horse].abs().mul(past).div_rem_floor(@parts.mul(@moves[log]))
    else panic("the log moves, and a tenth has some parts")
  Integer.from_int(overrun).sub(walked.quotient)
}

// In tenths of a meter.
fn rope_length(route: [Size], starts: [Distance]) -> Int {
  claim result == length_at_start(route, starts)

  var length = 0
  for at in 1..route.size { length += (starts[route[at]] - starts[route[at - 1]]).abs() }
  length
}
