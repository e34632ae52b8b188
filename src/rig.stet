// A rig as the logger lists it: what there is, and the route of each rope. It has no positions.

// The two directions along the line of the pull. The log moves ahead.
pub type Side = behind | ahead

pub type Kind = log | horse | block | anchor(Side)

// Anything that a rope can be tied to, or that can carry a wheel.
pub data Body { name: Text, kind: Kind }

// A route lists bodies by their index in the rig. The rope is tied to the first and the last, and
// goes round a wheel of its own on each of the others.
pub data Rope { name: Text, route: List<Size> }

pub data Rig { title: Text, bodies: List<Body>, ropes: List<Rope> }

// Every rig's bodies begin with these two.
pub const log = 0
pub const horse = 1

pub fn Side.opposite(self) -> Side {
  if self == :ahead { :behind } else { :ahead }
}

pub fn Side.sign(self) -> Int {
  if self == :ahead { 1 } else { -1 }
}

// The side on which every strand has to leave a body of this kind, if it has one. The log is only
// pulled ahead, and an anchor's strands lead back toward the rig.
pub table strand_side(kind: Kind) -> Side? {
  :log             => :ahead
  :anchor(:ahead)  => :behind
  :anchor(:behind) => :ahead
  :block or :horse => none
}
