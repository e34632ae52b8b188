// A rig laid out on a grid. lineup.stet has the rule for its order from left to right.
//
// Each body is an upright bar in a column of its own, and each strand lies along a row. A wheel is
// two rows across, so a rope steps two rows up or down at each one. Ropes therefore stay parallel
// and never cross each other, though one may pass over a bar that it isn't fixed to.
import ./balance { Proposal }
import ./lineup { Lineup }
import ./rig { Kind, Rig, Side, horse }

// The row of a rope's first strand, and whether it goes on down the sheet (1) or up it (-1).
pub data Lane { first_row: Int, direction: Int }

// The choices that fix a layout: the bodies from left to right, and a lane for each rope.
pub data Plan { order: List<Size>, lanes: List<Lane> }

pub data Strand { rope: Size, row: Int, back: Size, front: Size }

// A knot or a wheel, on the side of its body that the rope leaves. A wheel's row is its axle's.
pub data Fitting { body: Size, side: Side, row: Int, is_wheel: Bool }

pub data Rows { top: Int, bottom: Int }

pub data Bar {
  // The rows that its fittings cover.
  rows: Rows,
  // The middle of its name tag, or of its picture if it isn't a block. No rope passes there.
  tag_row: Int,
  // The rows that all of that covers.
  footprint: Rows,
  // How many strands of other bodies pass over it.
  crossings: Int,
}

// `fittings` has a list for each rope, in the order of its route, and `bars` one for each body.
pub data Grid {
  order: List<Size>,
  // Whether even bodies that share no row have to keep their order.
  is_order_strict: Bool,
  strands: List<Strand>,
  fittings: List<List<Fitting>>,
  bars: List<Bar>,
}

// A part of one row that something fills. Each column has a half on either side of its bar.
data Run { row: Int, first_half: Int, last_half: Int }

pub fn Rows.around(row: Int, reach: Int) -> Rows { Rows { top: row - reach, bottom: row + reach } }

pub fn Rows.has(self, row: Int) -> Bool { @top <= row <= @bottom }

pub fn Rows.height(self) -> Int { @bottom - @top + 1 }

pub fn Rows.joined(self, other: Rows) -> Rows {
  Rows { top: min(@top, other.top), bottom: max(@bottom, other.bottom) }
}

pub fn Lane.strand_row(self, strand: Int) -> Int { @first_row + 2 * @direction * strand }

pub fn Grid.crossings(self) -> Int { @bars.sum(bar => bar.crossings) }

pub fn Grid.rows(self) -> Rows {
  var rows = @bars[0].footprint
  for bar in @bars { rows = rows.joined(bar.footprint) }
  rows
}

// Stacks the ropes one below another, which always fits.
pub fn Plan.stacked(proposal: Proposal) -> Plan {
  rig = proposal.rig
  order = Lineup.of(rig).first_order(proposal.places)

  // Ropes that share a block end up near each other, which keeps the bars short.
  var ropes = List.filled_by(rig.ropes.size, rope => rope)
  ropes.sort_by(rope => {
    movers = rig.ropes[rope].route.filter(stop => rig.bodies[stop].kind is :block | :horse)
    movers.map(stop => proposal.places[stop]).max() else -1
  })

  var lanes = List.filled(ropes.size, Lane { first_row: 0, direction: 1 }), next_row = 0
  for rope in ropes {
    lanes[rope].first_row = next_row
    next_row = lanes[rope].strand_row(rig.ropes[rope].route.size - 1)
  }

  Plan { order, lanes }
}

fn half_column(column: Int, side: Side) -> Int {
  2 * column + if side == :ahead { 1 } else { 0 }
}

fn has_overlap(take runs: List<Run>) -> Bool {
  runs.sort_by(run => (run.row, run.first_half))
  for at in 1..runs.size {
    if runs[at].row == runs[at - 1].row and runs[at].first_half <= runs[at - 1].last_half {
      return true
    }
  }

  false
}

// Whether a strand would run along another, or through a wheel or the horse.
fn has_clash(columns: [Int], strands: [Strand], fittings: [List<Fitting>]) -> Bool {
  var runs = strands.map(strand => Run {
    row: strand.row,
    first_half: half_column(columns[strand.back], :ahead),
    last_half: half_column(columns[strand.front], :behind),
  })

  for route in fittings {
    for fitting in route {
      if fitting.is_wheel {
        half = half_column(columns[fitting.body], fitting.side)
        runs.push(Run { row: fitting.row, first_half: half, last_half: half })
      } else if fitting.body == horse {
        half = half_column(columns[horse], fitting.side.opposite())
        for row in fitting.row - 1..=fitting.row + 1 {
          runs.push(Run { row, first_half: half, last_half: half })
        }
      }
    }
  }

  has_overlap(runs)
}

// Returns the free row that's nearest to `above` going up, or to `below` going down.
fn nearest_free_row(above: Int, below: Int, is_free: fn(Int) -> Bool) -> Int {
  var distance = 0
  loop {
    if is_free(above - distance) { return above - distance }
    if is_free(below + distance) { return below + distance }
    distance += 1
  }
}

// A block's name goes in one row above or below it. Any other body has a picture three rows high,
// beside the middle of its bar.
fn Bar.new(kind: Kind, rows: Rows, passing_rows: [Int]) -> Bar {
  reach = if kind == :block { 0 } else { 1 }
  middle = (rows.top + rows.bottom).floor_div(2)
  (above, below) = if kind == :block { (rows.top - 1, rows.bottom + 1) } else { (middle, middle) }
  tag_row = nearest_free_row(above, below, row => {
    not passing_rows.any(passing => Rows.around(row, reach).has(passing))
  })

  footprint = rows.joined(Rows.around(tag_row, reach))
  Bar { rows, tag_row, footprint, crossings: passing_rows.count(row => footprint.has(row)) }
}

// Returns none if the plan breaks the lineup, turns a strand round, or puts two things in one
// place.
pub fn Grid.of(proposal: Proposal, plan: Plan) -> Grid? {
  rig = proposal.rig
  lineup = Lineup.of(rig)
  if not lineup.allows(plan.order) { return none }
  var columns = List.filled(rig.bodies.size, 0)
  for column, body in plan.order { columns[body] = column }

  var strands = List<Strand>(), fittings = List<List<Fitting>>()
  for index, rope in rig.ropes {
    lane = plan.lanes[index]
    var route = List<Fitting>()
    for at, body in rope.route {
      if at == 0 {
        side = proposal.side_toward(body, rope.route[1])
        route.push(Fitting { body, side, row: lane.first_row, is_wheel: false })
        continue
      }

      last = rope.route[at - 1]
      side = proposal.side_toward(body, last)
      (back, front) = if side == :ahead { (body, last) } else { (last, body) }
      if columns[back] > columns[front] { return none }

      row = lane.strand_row(at - 1)
      is_wheel = at < rope.route.size - 1
      strands.push(Strand { rope: index, row, back, front })
      route.push(Fitting {
        body,
        side,
        row: if is_wheel { row + lane.direction } else { row },
        is_wheel,
      })
    }

    fittings.push(route)
  }

  if has_clash(columns, strands, fittings) { return none }
  Grid {
    order: plan.order,
    is_order_strict: lineup.is_strict(),
    strands,
    fittings,
    bars: bars_of(rig, columns, strands),
  }
}

fn bars_of(rig: Rig, columns: [Int], strands: [Strand]) -> List<Bar> {
  var bars = List<Bar>(), passing_rows = List<Int>()
  for index, body in rig.bodies {
    var rows: Rows? = none
    passing_rows.clear()
    for strand in strands {
      if strand.back == index or strand.front == index {
        own = Rows.around(strand.row, 0)
        rows = own.joined(rows else own)
      } else if columns[strand.back] < columns[index] < columns[strand.front] {
        passing_rows.push(strand.row)
      }
    }

    bars.push(Bar(body.kind, rows else panic("a rope reaches every body"), passing_rows))
  }

  bars
}
