// One pull, from the distances that the logger paced out: how far everything goes, and what ends
// it.
import big { Integer }
import ./balance { Balanced, Proposal }
import ./gearing
import ./refusal { Refusal }
import ./rig { Distance, Distances, Haul, log }

// The two ends of a strand. `back` starts further back.
pub data Pair { back: Size, front: Size }

// How far ahead each body goes. So that they're exact, `parts` of these make a tenth of a meter.
pub data Travel { moves: List<Integer>, parts: Integer }

pub type Pull = hauled(Travel) | stopped(Travel, meetings: List<Pair>) | endless

// A point in the pull: when something that moves `steps` has covered `distance`.
data Limit { distance: Int, steps: Integer }

// Returns the pairs that strands join, in the order of their first strands. Fails if a strand
// doesn't start the way that it pulls.
fn joined_pairs(proposal: Proposal, starts: [Distance]) -> List<Pair> {
  bodies = proposal.rig.bodies
  var pairs = Set<Pair>()
  for rope in proposal.rig.ropes {
    for at in 1..rope.route.size {
      (from, to) = (rope.route[at - 1], rope.route[at])
      side = proposal.side_toward(from, to)
      pair = if side == :ahead {
        Pair { back: from, front: to }
      } else {
        Pair { back: to, front: from }
      }

      if starts[pair.back] >= starts[pair.front] {
        fail Refusal.wrong_start(rope.name, bodies[from].name, bodies[to].name, side)
      }

      pairs.add(pair)
    }
  }

  pairs.keys()
}

fn Pair.gap(self, starts: [Distance]) -> Int { starts[@front] - starts[@back] }

// How much nearer each other these moves bring the two.
fn Pair.closing(self, moves: [Integer]) -> Integer { moves[@back].sub(moves[@front]) }

fn Limit.is_before(self, other: Limit) -> Bool {
  other.steps.mul_int(@distance).compare(@steps.mul_int(other.distance)) < 0
}

// Returns none if there's no haul, and no pair draws together.
fn first_limit(distances: Distances, pairs: [Pair], steps: [Integer]) -> Limit? {
  var first = distances.haul.map(haul => Limit { distance: haul, steps: steps[log] })
  for pair in pairs {
    limit = Limit { distance: pair.gap(distances.starts), steps: pair.closing(steps) }
    if limit.steps.sign() <= 0 { continue }
    if first is some(earlier) and not limit.is_before(earlier) { continue }
    first = limit
  }

  first
}

fn Travel.is_exactly(self, moved: Integer, distance: Int) -> Bool {
  moved.compare(@parts.mul_int(distance)) == 0
}

// Returns none for a rig that has no distances.
pub fn Pull.of(balanced: Balanced) -> Pull? {
  distances = try balanced.proposal.rig.distances
  pairs = joined_pairs(balanced.proposal, distances.starts)
  steps = gearing.steps_of(balanced)
  limit = first_limit(distances, pairs, steps) else return :endless
  travel = Travel { moves: steps.map(step => step.mul_int(limit.distance)), parts: limit.steps }
  if distances.haul is some(haul) and travel.is_exactly(travel.moves[log], haul) {
    return :hauled(travel)
  }

  meetings =
    pairs.filter(pair => travel.is_exactly(pair.closing(travel.moves), pair.gap(distances.starts)))
  :stopped(travel, meetings)
}

// How many whole tenths of a meter a body goes, whichever way that is.
pub fn Travel.tenths(self, body: Size) -> Integer {
  division = @moves[body].abs().div_rem_floor(@parts) else panic("a tenth has some parts")
  division.quotient
}

// A haul is a whole number of tenths, so rounding the log's travel down rounds this up.
pub fn Travel.shortfall(self, haul: Haul) -> Integer { Integer.from_int(haul).sub(@tenths(log)) }

// In tenths of a meter.
pub fn rope_length(route: [Size], starts: [Distance]) -> Int {
  var length = 0
  for at in 1..route.size { length += (starts[route[at]] - starts[route[at - 1]]).abs() }
  length
}
