// Solves linear equations exactly, one at a time. The unknowns are numbered from 0, and what they
// stand for is up to the caller.
part proofs/elimination

import big { Integer }
import ./fraction { common_factor, divide_exactly, divides }
import ./linear { Matrix, Vector, dot, dot_is_linear, entry, mix }

// A whole number for each unknown. One that's left out is 0.
pub type Solution = Map<Size, Integer>

pub spec fn value_of(solution: Solution, unknown: Int) -> Int {
  if Size.of(unknown) is some(key) and solution.get(key) is some(number) {
    number.value()
  } else {
    0
  }
}

pub spec fn as_vector(solution: Solution, size: Int) -> [Int] {
  claim every unknown in 0..size { entry(result, unknown) == value_of(solution, unknown) }

  range_list(0, size).map(unknown => value_of(solution, unknown))
}

pub spec fn is_within(solution: Solution, size: Int) -> Bool {
  every unknown, _ in solution { unknown < size }
}

// The left side of an equation whose right side is 0: a factor for each unknown.
pub type Terms = Map<Size, Int>

pub spec fn as_row(equation: Terms, size: Size) -> [Int] {
  range_list(0, size).map(unknown => equation.get(Size(unknown)) else 0)
}

pub spec fn rows_of(equations: [Terms], size: Size) -> [List<Int>] {
  equations.map(equation => as_row(equation, size))
}

// Each unknown that's still free has its own way to meet the equations: a solution in which it
// isn't 0, and every other free unknown is.
pub type Solutions { pub readonly unknown_count: Size, pub readonly free: Map<Size, Solution> }
  claim every unknown, solution in @free { value_of(solution, unknown) != 0 }
  claim every _, solution in @free { is_within(solution, @unknown_count) }
  claim every unknown, solution in @free {
    every other, _ in @free { other == unknown or value_of(solution, other) == 0 }
  }

pub spec fn meets(vector: [Int], rows: [List<Int>], size: Int) -> Bool {
  every row in rows { dot(row, vector, size) == 0 }
}

// Each way meets these equations, and no solution is missed: one that's 0 for every free unknown is
// 0 for all the others too.
pub spec fn Solutions.solves(self, rows: [List<Int>]) -> Bool {
  (every _, solution in @free {
    meets(as_vector(solution, @unknown_count), rows, @unknown_count)
  })
    and every vector: Vector {
      if meets(vector.entries, rows, @unknown_count) and @is_zero_where_free(vector.entries) {
        every unknown in 0..@unknown_count { entry(vector.entries, unknown) == 0 }
      }
    }
}

pub spec fn Solutions.is_zero_where_free(self, vector: [Int]) -> Bool {
  every unknown, _ in @free { entry(vector, unknown) == 0 }
}

pub spec fn Solutions.depends_on(self, unknown: Int, free_unknown: Size) -> Bool {
  @free.get(free_unknown) is some(solution) and value_of(solution, unknown) != 0
}

// With no equations, every unknown is free.
pub fn Solutions.new(unknown_count: Size) -> Solutions {
  claim result.unknown_count == unknown_count and result.solves([])

  var free = Map<Size, Solution>()
  for unknown in 0..unknown_count {
    invariant every earlier in 0..unknown { free.has(earlier) }
    invariant every key, solution in free {
      key < unknown and value_of(solution, key) == 1 and every other, _ in solution { other == key }
    }

    var alone = Solution()
    alone[unknown] = Integer.from_int(1)
    free[unknown] = alone
  }

  Solutions { unknown_count, free }
}

// What the equation's left side comes to, which is 0 if the solution meets it.
spec fn residual_of(equation: Terms, solution: Solution) -> Int {
  equation.entry_list().sum(term => term.value * value_of(solution, term.key))
}

fn evaluate(equation: Terms, solution: Solution) -> Integer {
  claim result.value() == residual_of(equation, solution)

  var total = Integer.from_int(0)
  for unknown, factor in equation {
    if solution.get(unknown) is some(number) { total = total.add(number.mul_int(factor)) }
  }

  total
}

// Returns `a` times `a_factor` less `b` times `b_factor`.
fn combine(a: Solution, a_factor: Integer, b: Solution, b_factor: Integer) -> Solution {
  claim every unknown: Size { result.has(unknown) == (a.has(unknown) or b.has(unknown)) }
  claim every unknown: Size {
    value_of(result, unknown)
      == a_factor.value() * value_of(a, unknown) - b_factor.value() * value_of(b, unknown)
  }

  var mixed = Solution()
  for unknown, number in a { mixed[unknown] = number.mul(a_factor) }
  spec scaled = mixed
  prove every unknown: Size {
    value_of(scaled, unknown) == a_factor.value() * value_of(a, unknown)
  }

  for unknown, number in b {
    invariant every other: Size {
      taken = if _rest.has(other) { 0 } else { value_of(b, other) }
      value_of(mixed, other) == value_of(scaled, other) - b_factor.value() * taken
    }

    edit entry = mixed.get_or_insert(unknown, Integer.from_int(0))
    entry = entry.sub(number.mul(b_factor))
  }

  mixed
}

// Divides the solution by as much as whole numbers allow, and returns by how much.
fn scale_down(edit solution: Solution) -> Integer {
  proved require any _, number in solution { number.value() != 0 }
  claim result.value() > 0
  claim every unknown: Size { solution.has(unknown) == (old solution).has(unknown) }
  claim every unknown: Size {
    value_of(solution, unknown) * result.value() == value_of(old solution, unknown)
  }

  var factor = Integer.from_int(0)
  for _, number in solution {
    invariant factor.value() >= 0
    invariant every unknown, done in solution {
      _rest.has(unknown) or divides(factor.value(), done.value())
    }

    factor = common_factor(factor, number)
  }

  for _, edit number in solution { number = divide_exactly(number, factor) }
  factor
}

// Mixes enough of `used` into `solution` to cancel its residual.
fn cancel(
  edit solution: Solution,
  equation: Terms,
  used: Solution,
  used_residual: Integer,
  own: ProofOnly<Size>,
  size: ProofOnly<Size>,
) {
  proved require used_residual.value() == residual_of(equation, used) and used_residual.value() != 0
  proved require value_of(solution, own) != 0 and value_of(used, own) == 0
  proved require is_within(solution, size) and is_within(used, size)
  claim is_canceled(old solution, solution, used, equation, size)

  residual = evaluate(equation, solution)
  proof residual_is_dot(equation, solution, size)
  if residual.is_zero() { return }
  spec before = solution
  solution = combine(solution, used_residual, used, residual)
  prove value_of(solution, own) != 0
  factor = scale_down(edit solution)
  proof mixing_cancels(before, solution, used, equation, factor.value(), size)
}

// Settles a free unknown, so that the others' ways meet the equation, and returns the way that it
// had.
fn Solutions.settle(edit self, settled: Size, equation: Terms) -> Solution {
  proved require @free.get(settled) is some(solution) and residual_of(equation, solution) != 0
  claim is_settled(old self, self, settled, equation)
  claim (old @free).get(settled) is some(solution) and identical(result, solution)

  used = @free.swap_remove(settled) else panic("the unknown was free")
  used_residual = evaluate(equation, used)
  for unknown, edit solution in @free {
    cancel(
      edit solution,
      equation,
      used,
      used_residual,
      proof_only(unknown),
      proof_only(@unknown_count),
    )
  }

  used
}

// Returns a free unknown whose way has a residual, and `last` only if there's no other.
fn Solutions.unknown_to_settle(self, equation: Terms, last: Size) -> Size? {
  claim if result is some(unknown) {
    @free.get(unknown) is some(solution) and residual_of(equation, solution) != 0
  }

  claim if result is none {
    every _, solution in @free { residual_of(equation, solution) == 0 }
  }

  var found: Size? = none
  for unknown, solution in @free {
    if evaluate(equation, solution).is_zero() { continue }
    if unknown != last { return unknown }
    found = unknown
  }

  found
}

// Keeps only the solutions that meet this equation too. Unless they all do, that settles one free
// unknown, which is `last` only if that one has to be 0.
pub fn Solutions.narrow(edit self, equation: Terms, last: Size) {
  claim @unknown_count == old @unknown_count
  claim every earlier: Matrix {
    if (old self).solves(earlier.rows) {
      @solves(earlier.rows + [as_row(equation, @unknown_count)])
    }
  }

  spec before = self
  if @unknown_to_settle(equation, last) is some(settled) {
    _ = @settle(settled, equation)
    prove every earlier: Matrix {
      if before.solves(earlier.rows) { @solves(earlier.rows + [as_row(equation, @unknown_count)]) }
    } by {
      settling_solves(before, self, settled, equation, earlier.rows)
    }
  } else {
    prove every _, solution in @free {
      dot(as_row(equation, @unknown_count), as_vector(solution, @unknown_count), @unknown_count)
        == 0
    } by {
      residual_is_dot(equation, solution, @unknown_count)
    }
  }
}

// Solves all the equations. `last` stays free unless they make it 0.
pub fn Solutions.of(equations: [Terms], unknown_count: Size, last: Size) -> Solutions {
  claim terminates
  claim result.unknown_count == unknown_count and result.solves(rows_of(equations, unknown_count))

  var solutions = Solutions(unknown_count)
  for equation in equations { solutions.narrow(equation, last) }
  solutions
}

// Describes the same solutions with `freed` as a free unknown, in place of one that it depends on.
pub fn Solutions.exchange(edit self, settled: Size, freed: Size) {
  proved require @depends_on(freed, settled)
  claim @unknown_count == old @unknown_count

  var freed_is_zero = Terms()
  freed_is_zero[freed] = 1
  used = @settle(settled, freed_is_zero)
  prove every _, solution in @free { value_of(solution, freed) == 0 } by {
    residual_is_dot(freed_is_zero, solution, @unknown_count)
  }

  @free[freed] = used
}
