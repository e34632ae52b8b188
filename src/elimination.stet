// Solves the blocks' equations exactly, one at a time.
part proofs/elimination

import big { Integer }
import ./fraction { common_factor, divide_exactly, divides }
import ./linear { Matrix, Vector, dot, dot_is_linear, entry, mix }

// Signed tensions by rope. A rope that's left out has none.
pub type Tensions = Map<Size, Integer>

pub spec fn tension_of(tensions: Tensions, rope: Int) -> Int {
  if 0 <= rope <= 1 << 56 and tensions.get(Size(rope)) is some(tension) {
    tension.value()
  } else {
    0
  }
}

pub spec fn as_vector(tensions: Tensions, size: Int) -> [Int] {
  claim every rope in 0..size { entry(result, rope) == tension_of(tensions, rope) }

  range_list(0, size).map(rope => tension_of(tensions, rope))
}

pub spec fn is_within(tensions: Tensions, size: Int) -> Bool {
  every rope, _ in tensions { rope < size }
}

// The left side of an equation whose right side is 0: a factor for each rope's tension.
pub type Terms = Map<Size, Int>

pub spec fn as_row(equation: Terms, size: Size) -> [Int] {
  range_list(0, size).map(rope => equation.get(Size(rope)) else 0)
}

// For each rope that's still free, a way to tension the rig that loads it and no other free rope.
pub type Solutions { pub readonly rope_count: Size, pub readonly free: Map<Size, Tensions> }
  claim every rope, tensions in @free { tension_of(tensions, rope) != 0 }
  claim every _, tensions in @free { is_within(tensions, @rope_count) }
  claim every rope, tensions in @free {
    every other, _ in @free { other == rope or tension_of(tensions, other) == 0 }
  }

pub spec fn meets(vector: [Int], rows: [List<Int>], size: Int) -> Bool {
  every row in rows { dot(row, vector, size) == 0 }
}

// Each way meets these equations, and no solution is missed: one that loads no free rope loads
// none.
pub spec fn Solutions.solves(self, rows: [List<Int>]) -> Bool {
  (every _, tensions in @free { meets(as_vector(tensions, @rope_count), rows, @rope_count) })
    and every vector: Vector {
      if meets(vector.entries, rows, @rope_count) and @loads_no_free_rope(vector.entries) {
        every rope in 0..@rope_count { entry(vector.entries, rope) == 0 }
      }
    }
}

pub spec fn Solutions.loads_no_free_rope(self, vector: [Int]) -> Bool {
  every rope, _ in @free { entry(vector, rope) == 0 }
}

pub spec fn Solutions.depends_on(self, rope: Int, free_rope: Size) -> Bool {
  @free.get(free_rope) is some(tensions) and tension_of(tensions, rope) != 0
}

// With no equations, every rope is free.
pub fn Solutions.new(rope_count: Size) -> Solutions {
  claim result.rope_count == rope_count and result.solves([])

  var free = Map<Size, Tensions>()
  for rope in 0..rope_count {
    invariant every earlier in 0..rope { free.has(earlier) }
    invariant every key, tensions in free {
      key < rope and tension_of(tensions, key) == 1 and every other, _ in tensions { other == key }
    }

    var alone = Tensions()
    alone[rope] = Integer.from_int(1)
    free[rope] = alone
  }

  Solutions { rope_count, free }
}

spec fn force_on(equation: Terms, tensions: Tensions) -> Int {
  equation.entry_list().sum(net => net.value * tension_of(tensions, net.key))
}

fn net_force(equation: Terms, tensions: Tensions) -> Integer {
  claim result.value() == force_on(equation, tensions)

  var total = Integer.from_int(0)
  for rope, net in equation {
    if tensions.get(rope) is some(tension) { total = total.add(tension.mul_int(net)) }
  }

  total
}

// Returns `a` times `a_factor` less `b` times `b_factor`.
fn combine(a: Tensions, a_factor: Integer, b: Tensions, b_factor: Integer) -> Tensions {
  claim every rope: Size { result.has(rope) == (a.has(rope) or b.has(rope)) }
  claim every rope: Size {
    tension_of(result, rope)
      == a_factor.value() * tension_of(a, rope) - b_factor.value() * tension_of(b, rope)
  }

  var mixed = Tensions()
  for rope, tension in a { mixed[rope] = tension.mul(a_factor) }
  spec scaled = mixed
  prove every rope: Size {
    tension_of(scaled, rope) == a_factor.value() * tension_of(a, rope)
  }

  for rope, tension in b {
    invariant every other: Size {
      taken = if _rest.has(other) { 0 } else { tension_of(b, other) }
      tension_of(mixed, other) == tension_of(scaled, other) - b_factor.value() * taken
    }

    edit entry = mixed.get_or_insert(rope, Integer.from_int(0))
    entry = entry.sub(tension.mul(b_factor))
  }

  mixed
}

// Divides the tensions by as much as whole numbers allow, and returns by how much.
fn scale_down(edit tensions: Tensions) -> Integer {
  proved require any _, tension in tensions { tension.value() != 0 }
  claim result.value() > 0
  claim every rope: Size { tensions.has(rope) == (old tensions).has(rope) }
  claim every rope: Size {
    tension_of(tensions, rope) * result.value() == tension_of(old tensions, rope)
  }

  var factor = Integer.from_int(0)
  for _, tension in tensions {
    invariant factor.value() >= 0
    invariant every rope, done in tensions {
      _rest.has(rope) or divides(factor.value(), done.value())
    }

    factor = common_factor(factor, tension)
  }

  for _, edit tension in tensions { tension = divide_exactly(tension, factor) }
  factor
}

// Mixes enough of `used` into `tensions` to cancel their net force.
fn cancel(
  edit tensions: Tensions,
  equation: Terms,
  used: Tensions,
  used_force: Integer,
  own: ProofOnly<Size>,
  size: ProofOnly<Size>,
) {
  proved require used_force.value() == force_on(equation, used) and used_force.value() != 0
  proved require tension_of(tensions, own) != 0 and tension_of(used, own) == 0
  proved require is_within(tensions, size) and is_within(used, size)
  claim is_canceled(old tensions, tensions, used, equation, size)

  force = net_force(equation, tensions)
  proof force_is_dot(equation, tensions, size)
  if force.is_zero() { return }
  spec before = tensions
  tensions = combine(tensions, used_force, used, force)
  prove tension_of(tensions, own) != 0
  factor = scale_down(edit tensions)
  proof mixing_cancels(before, tensions, used, equation, factor.value(), size)
}

// Settles a free rope, so that the others' ways meet the equation, and returns the way that it had.
fn Solutions.settle(edit self, settled: Size, equation: Terms) -> Tensions {
  proved require @free.get(settled) is some(tensions) and force_on(equation, tensions) != 0
  claim is_settled(old self, self, settled, equation)
  claim (old @free).get(settled) is some(tensions) and identical(result, tensions)

  used = @free.swap_remove(settled) else panic("the rope was free")
  used_force = net_force(equation, used)
  for rope, edit tensions in @free {
    cancel(edit tensions, equation, used, used_force, proof_only(rope), proof_only(@rope_count))
  }

  used
}

// Returns a free rope whose way has a net force, and `last` only if there's no other.
fn Solutions.rope_to_settle(self, equation: Terms, last: Size) -> Size? {
  claim if result is some(rope) {
    @free.get(rope) is some(tensions) and force_on(equation, tensions) != 0
  }

  claim if result is none {
    every _, tensions in @free { force_on(equation, tensions) == 0 }
  }

  var found: Size? = none
  for rope, tensions in @free {
    if net_force(equation, tensions).is_zero() { continue }
    if rope != last { return rope }
    found = rope
  }

  found
}

// Keeps only the tensions that meet this equation too. Unless they all do, that settles one free
// rope, which is `last` only if that one has to be slack.
pub fn Solutions.narrow(edit self, equation: Terms, last: Size) {
  claim @rope_count == old @rope_count
  claim every earlier: Matrix {
    if (old self).solves(earlier.rows) { @solves(earlier.rows + [as_row(equation, @rope_count)]) }
  }

  spec before = self
  if @rope_to_settle(equation, last) is some(settled) {
    _ = @settle(settled, equation)
    prove every earlier: Matrix {
      if before.solves(earlier.rows) { @solves(earlier.rows + [as_row(equation, @rope_count)]) }
    } by {
      settling_solves(before, self, settled, equation, earlier.rows)
    }
  } else {
    prove every _, tensions in @free {
      dot(as_row(equation, @rope_count), as_vector(tensions, @rope_count), @rope_count) == 0
    } by {
      force_is_dot(equation, tensions, @rope_count)
    }
  }
}

// Describes the same solutions with `freed` as a free rope, in place of one that it depends on.
pub fn Solutions.exchange(edit self, settled: Size, freed: Size) {
  proved require @depends_on(freed, settled)
  claim @rope_count == old @rope_count

  var is_slack = Terms()
  is_slack[freed] = 1
  used = @settle(settled, is_slack)
  prove every _, tensions in @free { tension_of(tensions, freed) == 0 } by {
    force_is_dot(is_slack, tensions, @rope_count)
  }

  @free[freed] = used
}
