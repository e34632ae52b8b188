// Turns a grid's columns into pixels. Two bodies only have to keep their order if they share a row,
// so the others may stand one above another, unless the grid's order is strict.
import ./grid { Grid }
import ./rig { Side }

// The clear space between two bodies, and on each side of a strand's label.
const gap = 24

// How many pixels a body covers on each side of its bar.
pub data Extent { left: Int, right: Int }

// The x of each body's bar, and of the middle of each strand's label. They lie from 0 to `width`.
pub data Spacing { body_xs: List<Int>, label_xs: List<Int>, width: Int }

// A neighbor, and the least distance between its bar and ours.
data Link { body: Size, distance: Int }

// The least distance from one edge of the picture to a bar, and the most bodies on the way there.
data Reach { distance: Int, hops: Int }

pub fn Extent.reach_to(edit self, side: Side, distance: Int) {
  edit reach = if side == :ahead { @right } else { @left }
  reach = max(reach, distance)
}

fn bodies_by_row(grid: Grid) -> Map<Int, List<Size>> {
  var by_row = Map<Int, List<Size>>()
  for body in grid.order {
    rows = grid.bars[body].footprint
    for row in rows.top..=rows.bottom { by_row.get_or_insert(row, []).push(body) }
  }

  by_row
}

// `order` runs away from the edge, `links` lead toward it, and `margins` face it.
fn reaches(order: [Size], links: [List<Link>], margins: [Int]) -> List<Reach> {
  var found = margins.map(margin => Reach { distance: margin, hops: 0 })
  for body in order {
    for link in links[body] {
      found[body] = Reach {
        distance: max(found[body].distance, found[link.body].distance + link.distance),
        hops: max(found[body].hops, found[link.body].hops + 1),
      }
    }
  }

  found
}

// Returns the middle of the longest open stretch between these bodies.
fn roomiest_x(bodies: [Size], xs: [Int], extents: [Extent]) -> Int {
  stretches = List.filled_by(bodies.size - 1, at => {
    (back, front) = (bodies[at], bodies[at + 1])
    (xs[back] + extents[back].right, xs[front] - extents[front].left)
  })

  (from, to) = stretches.max_by(((from, to)) => to - from) else panic("a strand has two ends")
  (from + to) / 2
}

// Spreads the bodies over at least `min_width`, with room on each strand for its label.
pub fn space_out(grid: Grid, extents: [Extent], label_widths: [Int], min_width: Int) -> Spacing {
  var label_room = Map<(Int, Size), Int>()
  for index, strand in grid.strands {
    label_room[(strand.row, strand.back)] = label_widths[index] + gap
  }

  // Each item is two bodies, and the room that's needed between them.
  var neighbors = List<(Size, Size, Int)>()
  by_row = bodies_by_row(grid)
  for row, bodies in by_row {
    for at in 1..bodies.size {
      back = bodies[at - 1]
      neighbors.push((back, bodies[at], gap + (label_room.get((row, back)) else 0)))
    }
  }

  if grid.is_order_strict {
    for at in 1..grid.order.size { neighbors.push((grid.order[at - 1], grid.order[at], gap)) }
  }

  var to_left = List.filled(extents.size, List<Link>()), to_right = copy to_left
  for (back, front, room) in neighbors {
    distance = extents[back].right + room + extents[front].left
    to_left[front].push(Link { body: back, distance })
    to_right[back].push(Link { body: front, distance })
  }

  from_left = reaches(grid.order, to_left, extents.map(extent => extent.left))
  from_right = reaches(grid.order.reversed(), to_right, extents.map(extent => extent.right))
  var width = min_width
  for body in grid.order {
    width = max(width, from_left[body].distance + from_right[body].distance)
  }

  // Each body takes a share of its slack that depends on how far along its rows it stands.
  var body_xs = List.filled(extents.size, 0)
  for body in grid.order {
    (left, right) = (from_left[body], from_right[body])
    slack = width - left.distance - right.distance
    var x = left.distance + slack * left.hops / (left.hops + right.hops)
    for link in to_left[body] { x = max(x, body_xs[link.body] + link.distance) }
    body_xs[body] = x
  }

  label_xs = grid.strands.map(strand => {
    bodies = by_row.get(strand.row) else panic("a strand's ends cover its row")
    passed = bodies.filter(body => body_xs[strand.back] <= body_xs[body] <= body_xs[strand.front])
    roomiest_x(passed, body_xs, extents)
  })

  Spacing { body_xs, label_xs, width }
}
