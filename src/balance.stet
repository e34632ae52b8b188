// What it means for a rig to balance. The solver only proposes an answer. Every number on a sheet
// comes from a Balanced, which nothing but the check in this module can make.
part walk, only_balance

import big { Integer }
import ./fraction { Fraction }
import ./linear { dot, dot_is_linear, entry, mix }
import ./rig { Kind, Rig, Side, horse, lists_log_and_horse, log, strand_side }

// A body with a higher place stands further ahead. A rope with no friction has the same tension all
// along it. Tensions are whole numbers of some small unit, so only their ratios matter.
pub data Proposal { rig: Rig, places: List<Int>, tensions: List<Integer> }

// A Proposal as the claims see it, with numbers of any size.
pub spec data Answer { rig: Rig, places: List<Int>, tensions: List<Int> }

pub spec fn Proposal.exact(self) -> Answer {
  Answer { rig: @rig, places: @places, tensions: @tensions.map(tension => tension.value()) }
}

pub type Balanced { pub readonly proposal: Proposal }
  claim is_balanced(@proposal.exact())

pub spec fn is_balanced(answer: Answer) -> Bool {
  has_every_part(answer.rig)
    and answer.places.size == answer.rig.bodies.size
    and answer.tensions.size == answer.rig.ropes.size
    and (every tension in answer.tensions { tension > 0 })
    and (every rope in answer.rig.ropes { is_reeved(answer.places, rope.route) })
    and every body in 0..answer.rig.bodies.size {
      is_steady(
        answer.rig.bodies[body].kind,
        answer.force(body, :behind),
        answer.force(body, :ahead),
      )
    }
}

// Every strand has some length, and the two strands at a wheel leave it on the same side.
pub spec fn is_reeved(places: [Int], route: [Size]) -> Bool {
  (every stop in route { stop < places.size })
    and (every at in 1..route.size { places[route[at - 1]] != places[route[at]] })
    and every at in 2..route.size {
      (places[route[at - 2]] < places[route[at - 1]]) == (places[route[at]] < places[route[at - 1]])
    }
}

// The rule for one body, given the total force toward each side.
pub spec fn is_steady(kind: Kind, behind: Int, ahead: Int) -> Bool {
  match kind {
    :block => behind == ahead
    :log => behind == 0 and ahead > 0
    :horse => (behind == 0 and ahead > 0) or (ahead == 0 and behind > 0)
    :anchor(:ahead) => ahead == 0
    :anchor(:behind) => behind == 0
  }
}

// A strand pulls each of its ends toward the other.
spec fn pulls(places: [Int], near: Size, far: Size, body: Int, side: Side) -> Int {
  if near != body or near >= places.size or far >= places.size { return 0 }
  if (places[far] > places[near]) == (side == :ahead) { 1 } else { 0 }
}

// How many of a route's strands pull `body` toward `side`.
pub spec fn strand_count(places: [Int], route: [Size], body: Int, side: Side) -> Int {
  claim 0 <= result <= 2 * route.size

  if route.size < 2 { return 0 }
  from = route[route.size - 2]
  to = route[route.size - 1]
  strand_count(places, route[..route.size - 1], body, side)
    + pulls(places, from, to, body, side)
    + pulls(places, to, from, body, side)
}

// The force on `body` toward `side` from the first `count` ropes.
pub spec fn Answer.force_of_first(self, count: Int, body: Int, side: Side) -> Int {
  if count <= 0 or count > @rig.ropes.size or count > @tensions.size { return 0 }
  @force_of_first(count - 1, body, side)
    + @tensions[count - 1] * strand_count(@places, @rig.ropes[count - 1].route, body, side)
}

pub spec fn Answer.force(self, body: Int, side: Side) -> Int {
  @force_of_first(@rig.ropes.size, body, side)
}

// The sum of the tensions of all the strands on a body.
spec fn Answer.load(self, body: Int) -> Int { @force(body, :behind) + @force(body, :ahead) }

fn has_every_part(rig: Rig) -> Bool {
  claim result
    == (lists_log_and_horse(rig.bodies) and every rope in rig.ropes {
      every stop in rope.route { stop < rig.bodies.size }
    })

  bodies = rig.bodies
  bodies.size > horse
    and bodies[log].kind == :log
    and bodies[horse].kind == :horse
    and bodies[horse + 1..].all(body => body.kind is :block | :anchor(_))
    and rig.ropes.all(rope => rope.route.all(stop => stop < bodies.size))
}

fn turns_back_at_wheels(places: [Int], route: [Size]) -> Bool {
  require every stop in route { stop < places.size }
  claim result == is_reeved(places, route)

  for at in 1..route.size {
    here = places[route[at]]
    last = places[route[at - 1]]
    if here == last { return false }
    if at >= 2 and (places[route[at - 2]] < last) != (here < last) { return false }
  }

  true
}

// The side on which a strand to `far` leaves `near`.
pub fn Proposal.side_toward(self, near: Size, far: Size) -> Side {
  if @places[far] > @places[near] { :ahead } else { :behind }
}

pub fn Proposal.count_strands(self, route: [Size], body: Size, side: Side) -> Int {
  claim result == strand_count(@places, route, body, side)

  var count = 0
  for at, to in route {
    if at == 0 { continue }
    from = route[at - 1]
    if from == body and @side_toward(from, to) == side { count += 1 }
    if to == body and @side_toward(to, from) == side { count += 1 }
  }

  count
}

fn Proposal.total_force(self, body: Size, side: Side) -> Integer {
  require @tensions.size == @rig.ropes.size
  claim result.value() == @exact().force(body, side)

  var total = Integer.from_int(0)
  for index, rope in @rig.ropes {
    count = @count_strands(rope.route, body, side)
    if count != 0 { total = total.add(@tensions[index].mul_int(count)) }
  }

  total
}

fn is_positive(number: Integer) -> Bool {
  claim result == (number.value() > 0)

  number.compare(Integer.from_int(0)) > 0
}

fn holds_steady(kind: Kind, behind: Integer, ahead: Integer) -> Bool {
  claim result == is_steady(kind, behind.value(), ahead.value())

  if kind == :block { return behind.compare(ahead) == 0 }
  side = strand_side(kind) else if ahead.is_zero() { Side.behind } else { Side.ahead }
  (working, idle) = if side == :ahead { (ahead, behind) } else { (behind, ahead) }
  idle.is_zero() and (kind is :anchor(_) or is_positive(working))
}

pub fn Balanced.check(take proposal: Proposal) -> Balanced? {
  claim never panics
  claim (result is not none) == is_balanced((old proposal).exact())
  claim if result is some(balanced) { balanced.proposal == old proposal }

  if not has_every_part(proposal.rig) { return none }
  if proposal.places.size != proposal.rig.bodies.size { return none }
  if proposal.tensions.size != proposal.rig.ropes.size { return none }
  if not proposal.tensions.all(tension => is_positive(tension)) { return none }
  if not proposal.rig.ropes.all(rope => turns_back_at_wheels(proposal.places, rope.route)) {
    return none
  }

  for index, body in proposal.rig.bodies {
    behind = proposal.total_force(index, :behind)
    ahead = proposal.total_force(index, :ahead)
    if not holds_steady(body.kind, behind, ahead) { return none }
  }

  Balanced { proposal }
}

fn Balanced.total_load(self, body: Size) -> Integer {
  claim result.value() == @proposal.exact().load(body)

  @proposal.total_force(body, :behind).add(@proposal.total_force(body, :ahead))
}

// A rope's tension, as a fraction of the horse's pull.
pub fn Balanced.tension(self, rope: Size) -> Fraction {
  claim result.is_ratio(@proposal.tensions[rope].value(), @proposal.exact().load(horse))

  Fraction(@proposal.tensions[rope], @total_load(horse))
}

// The load on an anchor or the log, as a fraction of the horse's pull.
pub fn Balanced.load(self, body: Size) -> Fraction {
  claim result.is_ratio(@proposal.exact().load(body), @proposal.exact().load(horse))

  Fraction(@total_load(body), @total_load(horse))
}

pub fn Balanced.advantage(self) -> Fraction {
  claim result.is_ratio(@proposal.exact().force(log, :ahead), @proposal.exact().load(horse))

  @load(log)
}

// The horse walks away from its rope.
pub fn Balanced.horse_heading(self) -> Side {
  claim @proposal.exact().force(horse, result) == 0

  if @proposal.total_force(horse, :ahead).is_zero() { :ahead } else { :behind }
}
