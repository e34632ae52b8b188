part of elimination

// What `cancel` does to one way.
spec fn is_canceled(
  before: Solution,
  after: Solution,
  used: Solution,
  equation: Terms,
  size: Size,
) -> Bool {
  (every unknown, _ in after { before.has(unknown) or used.has(unknown) })
    and (every unknown in 0..size {
      if value_of(used, unknown) == 0 {
        (value_of(after, unknown) == 0) == (value_of(before, unknown) == 0)
      }
    })
    and dot(as_row(equation, size), as_vector(after, size), size) == 0
    and every row: Vector {
      if dot(row.entries, as_vector(before, size), size) == 0
          and dot(row.entries, as_vector(used, size), size) == 0 {
        dot(row.entries, as_vector(after, size), size) == 0
      }
    }
}

spec fn is_settled(before: Solutions, after: Solutions, settled: Size, equation: Terms) -> Bool {
  after.unknown_count == before.unknown_count
    and (every unknown: Size {
      after.free.has(unknown) == (before.free.has(unknown) and unknown != settled)
    })
    and before.free.get(settled) is some(used)
    and every unknown, solution in after.free {
      before.free.get(unknown) is some(was)
        and is_canceled(was, solution, used, equation, before.unknown_count)
    }
}

// The part of a residual that comes from the unknowns below `size`.
spec fn residual_below(terms: [MapEntry<Size, Int>], solution: Solution, size: Int) -> Int {
  terms.sum(term => if term.key < size { term.value * value_of(solution, term.key) } else { 0 })
}

spec fn factor_of(terms: [MapEntry<Size, Int>], unknown: Int) -> Int {
  terms.sum(term => if term.key == unknown { term.value } else { 0 })
}

proof fn one_more_unknown(terms: [MapEntry<Size, Int>], solution: Solution, unknown: Int) {
  claim residual_below(terms, solution, unknown + 1)
    == residual_below(terms, solution, unknown)
      + factor_of(terms, unknown) * value_of(solution, unknown)

  if terms.size > 0 { one_more_unknown(terms[..terms.size - 1], solution, unknown) }
}

proof fn residual_below_is_dot(equation: Terms, solution: Solution, size: Size, count: Size) {
  require count <= size
  claim residual_below(equation.entry_list(), solution, count)
    == dot(as_row(equation, size), as_vector(solution, size), count)

  if count > 0 {
    residual_below_is_dot(equation, solution, size, count - 1)
    one_more_unknown(equation.entry_list(), solution, count - 1)
    prove factor_of(equation.entry_list(), count - 1) == (equation.get(count - 1) else 0)
  }
}

proof fn residual_is_dot(equation: Terms, solution: Solution, size: Size) {
  require is_within(solution, size)
  claim residual_of(equation, solution)
    == dot(as_row(equation, size), as_vector(solution, size), size)

  residual_below_is_dot(equation, solution, size, size)
}

proof fn mixing_cancels(
  before: Solution,
  after: Solution,
  used: Solution,
  equation: Terms,
  factor: Int,
  size: Size,
) {
  require is_within(before, size),
    is_within(used, size),
    factor != 0,
    residual_of(equation, used) != 0
  require every unknown, _ in after { before.has(unknown) or used.has(unknown) }
  require every unknown: Size {
    value_of(after, unknown) * factor
      == residual_of(equation, used) * value_of(before, unknown)
        - residual_of(equation, before) * value_of(used, unknown)
  }

  claim is_canceled(before, after, used, equation, size)

  (used_residual, residual) = (residual_of(equation, used), residual_of(equation, before))
  residual_is_dot(equation, used, size)
  mixed = mix(as_vector(before, size), used_residual, as_vector(used, size), -residual, size)
  prove every row: Vector {
    dot(row.entries, as_vector(after, size), size) * factor
      == used_residual * dot(row.entries, as_vector(before, size), size)
        - residual * dot(row.entries, as_vector(used, size), size)
  } by {
    dot_is_linear(
      row.entries,
      as_vector(before, size),
      used_residual,
      as_vector(used, size),
      -residual,
      mixed,
      size,
    )
    linear.dot_of_multiple(row.entries, as_vector(after, size), factor, mixed, 1, size)
  }

  prove dot(Vector { entries: as_row(equation, size) }.entries, as_vector(after, size), size)
      * factor
    == 0
}

// Take from a solution enough of one way to make its unknown 0. If every other free unknown is 0 in
// the solution, nothing is left, so it's a multiple of that way.
pub proof fn is_multiple_of_way(
  solutions: Solutions,
  rows: [List<Int>],
  vector: [Int],
  own: Size,
  way: Solution,
) {
  require solutions.solves(rows), meets(vector, rows, solutions.unknown_count)
  require solutions.free.get(own) is some(found) and identical(found, way)
  require every unknown, _ in solutions.free { unknown == own or entry(vector, unknown) == 0 }
  claim every unknown in 0..solutions.unknown_count {
    entry(vector, unknown) * value_of(way, own) == value_of(way, unknown) * entry(vector, own)
  }

  size = solutions.unknown_count
  rest = Vector {
    entries: mix(vector, value_of(way, own), as_vector(way, size), -entry(vector, own), size),
  }

  prove every row in rows { dot(row, rest.entries, size) == 0 } by {
    dot_is_linear(
      row,
      vector,
      value_of(way, own),
      as_vector(way, size),
      -entry(vector, own),
      rest.entries,
      size,
    )
  }

  prove solutions.is_zero_where_free(rest.entries)
}

proof fn settling_solves(
  before: Solutions,
  after: Solutions,
  settled: Size,
  equation: Terms,
  rows: [List<Int>],
) {
  require before.solves(rows), is_settled(before, after, settled, equation)
  require before.free.get(settled) is some(used) and residual_of(equation, used) != 0
  claim after.solves(rows + [as_row(equation, before.unknown_count)])

  size = before.unknown_count
  used = before.free[settled]
  all_rows = rows + [as_row(equation, size)]
  prove every _, solution in after.free { meets(as_vector(solution, size), all_rows, size) }

  prove every vector: Vector {
    if meets(vector.entries, all_rows, size) and after.is_zero_where_free(vector.entries) {
      every unknown in 0..size { entry(vector.entries, unknown) == 0 }
    }
  } by {
    is_multiple_of_way(before, rows, vector.entries, settled, used)
    residual_is_dot(equation, used, size)
    linear.dot_of_multiple(
      as_row(equation, size),
      vector.entries,
      value_of(used, settled),
      as_vector(used, size),
      entry(vector.entries, settled),
      size,
    )
    prove dot(all_rows[rows.size], vector.entries, size) == 0
  }
}
