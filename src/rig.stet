// A rig as the logger lists it: what there is, the route of each rope and any distances.

// The two directions along the line of the pull. The log moves ahead.
pub type Side = behind | ahead

pub type Kind = log | horse | block | anchor(Side)

// Anything that a rope can be tied to, or that can carry a wheel.
pub data Body { name: Text, kind: Kind }

// A route lists bodies by their index in the rig. The rope is tied to the first and the last, and
// goes round a wheel of its own on each of the others.
pub data Rope { name: Text, route: List<Size> }

// In tenths of a meter, ahead of where the log starts.
pub type Distance = Int where -10_000 <= it <= 10_000
pub type Haul = Distance where it > 0
pub type Overrun = Haul

// How far the log has to go, and how far the horse walks on after that.
pub data Target { haul: Haul, overrun: Overrun? }

// `starts` has where each body starts. With no target, the horse pulls for as long as it can.
pub data Distances { starts: List<Distance>, target: Target? }

pub data Rig { title: Text, bodies: List<Body>, ropes: List<Rope>, distances: Distances? = none }

// Every rig's bodies begin with these two.
pub const log = 0
pub const horse = 1

pub spec fn lists_log_and_horse(bodies: [Body]) -> Bool {
  bodies.size > horse
    and bodies[log].kind == :log
    and bodies[horse].kind == :horse
    and every body in horse + 1..bodies.size { bodies[body].kind is :block | :anchor(_) }
}

// A route has two ends, and the horse can only be at the last.
pub spec fn is_route(route: [Size], body_count: Int) -> Bool {
  route.size >= 2
    and (every stop in route { stop < body_count })
    and every at in 0..route.size - 1 { route[at] != horse }
}

pub spec fn shares_no_horse(ropes: [Rope]) -> Bool {
  every a in 0..ropes.size {
    every b in 0..a {
      not (ropes[a].route.has(horse) and ropes[b].route.has(horse))
    }
  }
}

// What the solver relies on, and every rig that's read from a file is proved to have.
pub spec fn Rig.is_well_formed(self) -> Bool {
  lists_log_and_horse(@bodies)
    and (every rope in @ropes { is_route(rope.route, @bodies.size) })
    and (any rope in @ropes { rope.route.has(horse) })
    and shares_no_horse(@ropes)
}

pub fn Side.opposite(self) -> Side {
  if self == :ahead { :behind } else { :ahead }
}

pub fn Side.sign(self) -> Int {
  if self == :ahead { 1 } else { -1 }
}

// The side on which every strand has to leave a body of this kind, if it has one. The log is only
// pulled ahead, and an anchor's strands lead back toward the rig.
pub table strand_side(kind: Kind) -> Side? {
  :log             => :ahead
  :anchor(:ahead)  => :behind
  :anchor(:behind) => :ahead
  :block or :horse => none
}
