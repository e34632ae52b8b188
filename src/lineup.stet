// The rule for the order of a picture's bodies from left to right.
//
// With distances, they go by where they start, and each stands wholly to the right of the one
// before it, so that the order shows. Without distances they go by zone, and two that share no row
// may stand one above the other. The search for a layout chooses among the orders that this allows,
// so long as every strand runs the way that it pulls.
import ./rig { Body, Distance, Kind, Rig }

pub type Lineup = by_distance(starts: [Distance]) | by_zone(bodies: [Body])

type Zone = left | middle | right

// The horse may stand in any zone.
table zone_of(kind: Kind) -> Zone? {
  :log or :anchor(:behind) => :left
  :block                   => :middle
  :anchor(:ahead)          => :right
  :horse                   => none
}

// The search starts with the horse among the blocks, where a strand from either side can reach it.
const horse_first_zone = Zone.middle

pub fn Lineup.of(rig: Rig) -> Lineup {
  if rig.distances is some(distances) {
    :by_distance(distances.starts)
  } else {
    :by_zone(rig.bodies)
  }
}

pub fn Lineup.allows(self, order: [Size]) -> Bool {
  match self {
    :by_distance(starts) => order.map(body => starts[body]).is_sorted()
    :by_zone(bodies) =>
      order.filter_map(body => zone_of(bodies[body].kind).map(zone => Int(zone))).is_sorted()
  }
}

// Returns an order that's allowed, and turns no strand round. Ties go by the solver's `places`.
pub fn Lineup.first_order(self, places: [Int]) -> List<Size> {
  var order = List.filled_by(places.size, body => Size(body))
  match self {
    :by_distance(starts) => order.sort_by(body => (starts[body], places[body]))
    :by_zone(bodies) => {
      order.sort_by(body => (Int(zone_of(bodies[body].kind) else horse_first_zone), places[body]))
    }
  }

  order
}

// Whether each body has to stand wholly to the right of the one before it.
pub fn Lineup.is_strict(self) -> Bool { self is :by_distance(_) }
