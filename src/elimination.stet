// Solves the blocks' equations exactly, one at a time.
import big { Integer }
import ./equations { Equation }
import ./fraction { common_factor, divide_exactly }

// Signed tensions by rope. A rope that's left out has none.
pub type Tensions = Map<Size, Integer>

// For each rope that's still free, a way to tension the rig that loads it and no other free rope.
// The mixes of those are just the tensions that meet the equations so far.
pub type Solutions { pub readonly free: Map<Size, Tensions> }

// With no equations, every rope is free.
pub fn Solutions.new(rope_count: Size) -> Solutions {
  var free = Map<Size, Tensions>()
  for rope in 0..rope_count { free[rope] = Map.of_pairs([(rope, Integer.from_int(1))]) }
  Solutions { free }
}

fn net_force(net_strands: Map<Size, Int>, tensions: Tensions) -> Integer {
  var total = Integer.from_int(0)
  for rope, net in net_strands {
    if tensions.get(rope) is some(tension) { total = total.add(tension.mul_int(net)) }
  }

  total
}

// Returns `a` times `a_factor` less `b` times `b_factor`, scaled down as far as whole numbers
// allow.
fn combine(a: Tensions, a_factor: Integer, b: Tensions, b_factor: Integer) -> Tensions {
  var mixed = Tensions()
  for rope, tension in a { mixed[rope] = tension.mul(a_factor) }
  for rope, tension in b {
    edit entry = mixed.get_or_insert(rope, Integer.from_int(0))
    entry = entry.sub(tension.mul(b_factor))
  }

  var factor = Integer.from_int(0)
  for _, tension in mixed { factor = common_factor(factor, tension) }
  for _, edit tension in mixed { tension = divide_exactly(tension, factor) }
  mixed
}

// Mixes enough of `used` into each way to cancel its net force.
fn Solutions.cancel(edit self, net_strands: Map<Size, Int>, used: Tensions) {
  used_force = net_force(net_strands, used)
  for _, edit tensions in @free {
    force = net_force(net_strands, tensions)
    if not force.is_zero() { tensions = combine(tensions, used_force, used, force) }
  }
}

// Returns a free rope whose way has a net force, and `last` only if there's no other.
fn Solutions.rope_to_settle(self, net_strands: Map<Size, Int>, last: Size) -> Size? {
  var found: Size? = none
  for rope, tensions in @free {
    if net_force(net_strands, tensions).is_zero() { continue }
    if rope != last { return rope }
    found = rope
  }

  found
}

// Keeps only the tensions that meet this equation too. Unless they all do, that settles one free
// rope, which is `last` only if that one has to be slack.
pub fn Solutions.narrow(edit self, equation: Equation, last: Size) {
  settled = @rope_to_settle(equation.net_strands, last) else return
  used = @free.swap_remove(settled) else panic("the rope was free")
  @cancel(equation.net_strands, used)
}

// Describes the same solutions with `freed` as a free rope, in place of one that it depends on.
pub fn Solutions.exchange(edit self, settled: Size, freed: Size) {
  used = @free.swap_remove(settled) else panic("the rope was free")
  @cancel(Map.of_pairs([(freed, 1)]), used)
  @free[freed] = used
}
