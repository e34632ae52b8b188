// Works out why a rig has no single set of taut tensions, and which block to name.
//
// One block's fault can leave ropes slack or pushing all through a rig, so the solver's answer
// doesn't show where it lies. Here we add the blocks one at a time, and name the first that can't
// balance along with those before it.
import ./elimination { Solutions }
import ./equations { Equation, are_block_equations, side_at }
import ./refusal { Refusal }
import ./rig { Rig, Rope, Side, log }

// A settled rope's tension rises or falls with that of a free rope.
data Term { free_rope: Size, rises: Bool }

// Ropes that have to be slack, or ropes of which one has to push if the others pull.
data Fault { kind: FaultKind, ropes: List<Size> }
type FaultKind = slack | pushing

spec fn Fault.fits(self, rope_count: Int) -> Bool {
  @ropes.size > 0 and every rope in @ropes { rope < rope_count }
}

fn is_one_sided(equation: Equation, fixed_directions: [Side?]) -> Bool {
  proved require every rope, _ in equation.net_strands { rope < fixed_directions.size }
  claim never panics

  nets = equation.net_strands
  if nets.size <= 1 { return nets.size == 1 }
  nets.all((rope, _) => fixed_directions[rope] is not none)
    and (nets.all((_, net) => net > 0) or nets.all((_, net) => net < 0))
}

fn pulls_both_ways(rope: Rope, block: Size) -> Bool {
  var sides = Set<Side>()
  for at, stop in rope.route {
    if stop == block { sides.add(side_at(:ahead, at)) }
  }

  sides.size == 2
}

// Returns what each rope's tension depends on, with the lowest free rope first.
fn terms_by_rope(solutions: Solutions) -> List<List<Term>> {
  claim result.size == solutions.unknown_count
  claim every rope, terms in result {
    every term in terms { solutions.depends_on(rope, term.free_rope) }
  }

  var terms = List.filled(solutions.unknown_count, List<Term>())
  for free_rope in solutions.free.keys().sorted() {
    tensions = solutions.free[free_rope]
    is_negated = tensions[free_rope].negative
    for rope, tension in tensions {
      if tension.is_zero() { continue }
      terms[rope].push(Term { free_rope, rises: tension.negative == is_negated })
    }
  }

  terms
}

// Returns none if some solution has every rope taut.
//
// This is the dual simplex method. Each rope that can't be turned round has to carry at least its
// own share, which is far less than that of the rope before it, and each free rope carries just its
// share. So a tension's first term decides whether it falls short. Always choosing the lowest rope
// is Bland's rule, without which the loop might not end.
fn find_fault(edit solutions: Solutions, fixed_directions: [Side?]) -> Fault? {
  proved require solutions.unknown_count == fixed_directions.size
  claim never panics except ["deep recursion"]
  claim solutions.unknown_count == fixed_directions.size
  claim if result is some(fault) { fault.fits(fixed_directions.size) }

  ropes = List.filled_by(fixed_directions.size, rope => Size(rope))
  loop {
    terms = terms_by_rope(solutions)
    slack = ropes.filter(rope => terms[rope].is_empty())
    if not slack.is_empty() { return Fault { kind: :slack, ropes: slack } }

    short = try ropes.first_where(rope => {
      lead = terms[rope][0]
      fixed_directions[rope] is not none and (lead.free_rope > rope or not lead.rises)
    })

    helper = terms[short].first_where(
      term => term.rises or fixed_directions[term.free_rope] is none
    )
      else return Fault {
        kind: :pushing,
        ropes: [short] + terms[short].map(term => term.free_rope),
      }

    solutions.exchange(helper.free_rope, short)
  }
}

fn Fault.refusal(self, rig: Rig, equation: Equation, horse_rope: Size) -> Refusal {
  proved require @fits(rig.ropes.size) and equation.block < rig.bodies.size
  claim never panics

  // The logger will look for the rope on this block, and knows that the horse pulls.
  rope = @ropes.min_by(rope => (rope == horse_rope, not equation.net_strands.has(rope), rope))
    else panic("a fault has a rope")
  block = rig.bodies[equation.block].name
  match @kind {
    :slack if @ropes.has(horse_rope) => :pulls_differ(block)
    :slack => :rope_slack(block, rig.ropes[rope].name)
    :pushing => :rope_pushes(block, rig.ropes[rope].name)
  }
}

// Returns none if the horse's pull settles every tension.
//
// One rope too many leaves every load unknown from there to the log. So we name a block at which a
// known load meets unknown ones, and the last of those in the file, as the likeliest to be extra.
fn unknown_share(rig: Rig, solved: Solutions, horse_rope: Size) -> Refusal? {
  proved require rig.is_well_formed() and solved.unknown_count == rig.ropes.size
  claim never panics

  terms = terms_by_rope(solved)
  var unknown = List<Size>(), has_known_load = Set<Size>()
  for index, rope in rig.ropes {
    if terms[index].any(term => term.free_rope != horse_rope) {
      unknown.push(index)
    } else {
      has_known_load.extend(rope.route)
    }
  }

  for index in reverse unknown {
    rope = rig.ropes[index]
    block = blocks_on(rig, rope).first_where(stop => has_known_load.has(stop)) else continue
    return :share_unknown(rig.bodies[block].name, rope.name)
  }

  // The horse's pull never reaches these ropes.
  rope = rig.ropes[try unknown.last()]
  block = blocks_on(rig, rope).first() else return :rope_idle(rope.name)
  :share_unknown(rig.bodies[block].name, rope.name)
}

fn blocks_on(rig: Rig, rope: Rope) -> List<Size> {
  rope.route.filter(stop => rig.bodies[stop].kind == :block)
}

pub fn no_fault_found() -> never {
  panic("the solver found no single balance, but no fault either")
}

// `solved` has the solutions of all the equations.
pub fn explain(
  rig: Rig,
  fixed_directions: [Side?],
  equations: [Equation],
  solved: Solutions,
  horse_rope: Size,
) -> Refusal {
  proved require rig.is_well_formed() and are_block_equations(equations, rig, fixed_directions)
  proved require fixed_directions.size == rig.ropes.size == solved.unknown_count
  claim never panics except [no_fault_found, "deep recursion"]

  if equations.first_where(equation => is_one_sided(equation, fixed_directions)) is some(equation) {
    // The equation has each rope's net pull, which hides a strand that the rope's others outweigh.
    is_held = rig.ropes.any(rope => pulls_both_ways(rope, equation.block))
    block = rig.bodies[equation.block].name
    return if is_held { :pulled_harder(block) } else { :pulled_one_way(block) }
  }

  var solutions = Solutions(rig.ropes.size)
  for equation in equations {
    solutions.narrow(equation.net_strands, horse_rope)
    if find_fault(edit solutions, fixed_directions) is some(fault) {
      return fault.refusal(rig, equation, horse_rope)
    }
  }

  if unknown_share(rig, solved, horse_rope) is some(refusal) { return refusal }
  if rig.ropes.any(rope => rope.route.has(log)) { no_fault_found() }
  :log_not_pulled
}
