// Searches for a tidy layout. It makes small random changes to a plan, and at first accepts some
// that are worse, so that it can get out of a dead end. The seed is fixed, so a rig always gets the
// same picture.
import random
import ./balance { Proposal }
import ./grid { Grid, Lane, Plan, Rows }
import ./rig { Rig }

// What each fault costs, against 1 for each row of a bar.
const crossing_cost = 40
const off_center_cost = 3
const stray_tag_cost = 3
const sheet_row_cost = 2

const restarts = 8
const tries_per_rope = 3000

// A try takes time in proportion to the strands times the bodies. This limit on all the tries keeps
// the search to a few seconds, so a huge rig gets a rougher layout.
const full_effort = 1_000_000_000

type Candidate { plan: Plan, grid: Grid, cost: Int }

fn widen(edit rows: Rows?, row: Int) {
  own = Rows.around(row, 0)
  rows = own.joined(rows else own)
}

// A block looks balanced when the fittings on its two sides have the same middle.
fn off_center_rows(grid: Grid) -> Int {
  var behind = List<Rows?>.filled(grid.bars.size, none), ahead = copy behind
  for strand in grid.strands {
    widen(edit ahead[strand.back], strand.row)
    widen(edit behind[strand.front], strand.row)
  }

  var total = 0
  for body in 0..grid.bars.size {
    if behind[body] is some(left) and ahead[body] is some(right) {
      total += (left.top + left.bottom - right.top - right.bottom).abs().ceil_div(2)
    }
  }

  total
}

fn cost_of(grid: Grid) -> Int {
  stray_rows = grid.bars.sum(bar => bar.footprint.height() - bar.rows.height())
  crossing_cost * grid.crossings()
    + off_center_cost * off_center_rows(grid)
    + stray_tag_cost * stray_rows
    + sheet_row_cost * grid.rows().height()
    + grid.bars.sum(bar => bar.rows.height())
}

fn Candidate.of(proposal: Proposal, take plan: Plan) -> Candidate? {
  grid = try Grid.of(proposal, plan)
  cost = cost_of(grid)
  Candidate { plan, grid, cost }
}

fn middle_row(rig: Rig, plan: Plan, rope: Size) -> Int {
  lane = plan.lanes[rope]
  lane.first_row + lane.direction * (rig.ropes[rope].route.size - 2)
}

fn mirrored(lane: Lane, axis: Int) -> Lane {
  Lane { first_row: 2 * axis - lane.first_row, direction: -lane.direction }
}

fn changed_plan(rig: Rig, current: Candidate, edit rng: random.Rng) -> Plan {
  var plan = current.plan
  rope = rng.below(plan.lanes.size)
  middle = middle_row(rig, plan, rope)
  nudge = (1 + rng.below(3)) * if rng.below(2) == 0 { 1 } else { -1 }
  match rng.below(6) {
    0 => plan.lanes[rope].first_row += nudge
    1 => plan.lanes[rope] = mirrored(plan.lanes[rope], middle + rng.below(3) - 1)
    2 => {
      rows = current.grid.rows()
      plan.lanes[rope].first_row = rows.top - 2 + rng.below(rows.height() + 4)
      plan.lanes[rope].direction = nudge.sign()
    }
    3 => {
      // Moves this rope and all below it, to open a gap or close one.
      for index, edit lane in plan.lanes {
        if middle_row(rig, current.plan, index) >= middle { lane.first_row += nudge }
      }
    }
    4 => {
      // Turns over every rope on one body, so that a tackle keeps its shape.
      body = rng.below(rig.bodies.size)
      axis = middle + rng.below(3) - 1
      for index, edit lane in plan.lanes {
        if rig.ropes[index].route.has(body) { lane = mirrored(lane, axis) }
      }
    }
    else => {
      body = plan.order.remove(rng.below(plan.order.size))
      plan.order.insert(rng.below(plan.order.size + 1), body)
    }
  }

  plan
}

// Returns the best layout that it meets in `tries` changes from `start`.
fn search(proposal: Proposal, start: Candidate, tries: Int, edit rng: random.Rng) -> Candidate {
  var current = start, best = start
  for tries_left in reverse 0..tries {
    next = Candidate.of(proposal, changed_plan(proposal.rig, current, edit rng)) else continue
    tolerance = crossing_cost * tries_left / tries
    if next.cost > current.cost + rng.below(tolerance + 1) { continue }
    if next.cost < best.cost { best = next }
    current = next
  }

  best
}

pub fn arrange(proposal: Proposal, effort: Int = full_effort) -> Grid {
  start = Candidate.of(proposal, Plan.stacked(proposal)) else panic("a stacked plan always fits")
  work_per_try = (start.grid.strands.size + 20) * (start.grid.bars.size + 20)
  tries = min(tries_per_rope * proposal.rig.ropes.size, effort / work_per_try / restarts)

  var rng = random.new(1), best = start
  for _ in 0..restarts {
    found = search(proposal, start, tries, edit rng)
    if found.cost < best.cost { best = found }
  }

  best.grid
}
