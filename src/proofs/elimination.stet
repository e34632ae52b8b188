part of elimination

// What `cancel` does to one way.
spec fn is_canceled(
  before: Tensions,
  after: Tensions,
  used: Tensions,
  equation: Terms,
  size: Size,
) -> Bool {
  (every rope, _ in after { before.has(rope) or used.has(rope) })
    and (every rope in 0..size {
      if tension_of(used, rope) == 0 {
        (tension_of(after, rope) == 0) == (tension_of(before, rope) == 0)
      }
    })
    and dot(as_row(equation, size), as_vector(after, size), size) == 0
    and every row: Vector {
      if dot(row.entries, as_vector(before, size), size) == 0
          and dot(row.entries, as_vector(used, size), size) == 0 {
        dot(row.entries, as_vector(after, size), size) == 0
      }
    }
}

spec fn is_settled(before: Solutions, after: Solutions, settled: Size, equation: Terms) -> Bool {
  after.rope_count == before.rope_count
    and (every rope: Size {
      after.free.has(rope) == (before.free.has(rope) and rope != settled)
    })
    and before.free.get(settled) is some(used)
    and every rope, tensions in after.free {
      before.free.get(rope) is some(was)
        and is_canceled(was, tensions, used, equation, before.rope_count)
    }
}

// The part of a force that comes from the ropes below `size`.
spec fn force_below(terms: [MapEntry<Size, Int>], tensions: Tensions, size: Int) -> Int {
  terms.sum(term => if term.key < size { term.value * tension_of(tensions, term.key) } else { 0 })
}

spec fn factor_of(terms: [MapEntry<Size, Int>], rope: Int) -> Int {
  terms.sum(term => if term.key == rope { term.value } else { 0 })
}

proof fn one_more_rope(terms: [MapEntry<Size, Int>], tensions: Tensions, rope: Int) {
  claim force_below(terms, tensions, rope + 1)
    == force_below(terms, tensions, rope) + factor_of(terms, rope) * tension_of(tensions, rope)

  if terms.size > 0 { one_more_rope(terms[..terms.size - 1], tensions, rope) }
}

proof fn force_below_is_dot(equation: Terms, tensions: Tensions, size: Size, count: Size) {
  require count <= size
  claim force_below(equation.entry_list(), tensions, count)
    == dot(as_row(equation, size), as_vector(tensions, size), count)

  if count > 0 {
    force_below_is_dot(equation, tensions, size, count - 1)
    one_more_rope(equation.entry_list(), tensions, count - 1)
    prove factor_of(equation.entry_list(), count - 1) == (equation.get(count - 1) else 0)
  }
}

proof fn force_is_dot(equation: Terms, tensions: Tensions, size: Size) {
  require is_within(tensions, size)
  claim force_on(equation, tensions) == dot(as_row(equation, size), as_vector(tensions, size), size)

  force_below_is_dot(equation, tensions, size, size)
}

proof fn mixing_cancels(
  before: Tensions,
  after: Tensions,
  used: Tensions,
  equation: Terms,
  factor: Int,
  size: Size,
) {
  require is_within(before, size), is_within(used, size), factor != 0, force_on(equation, used) != 0
  require every rope, _ in after { before.has(rope) or used.has(rope) }
  require every rope: Size {
    tension_of(after, rope) * factor
      == force_on(equation, used) * tension_of(before, rope)
        - force_on(equation, before) * tension_of(used, rope)
  }

  claim is_canceled(before, after, used, equation, size)

  (used_force, force) = (force_on(equation, used), force_on(equation, before))
  force_is_dot(equation, used, size)
  mixed = mix(as_vector(before, size), used_force, as_vector(used, size), -force, size)
  prove every row: Vector {
    dot(row.entries, as_vector(after, size), size) * factor
      == used_force * dot(row.entries, as_vector(before, size), size)
        - force * dot(row.entries, as_vector(used, size), size)
  } by {
    dot_is_linear(
      row.entries,
      as_vector(before, size),
      used_force,
      as_vector(used, size),
      -force,
      mixed,
      size,
    )
    linear.dot_of_multiple(row.entries, as_vector(after, size), factor, mixed, 1, size)
  }

  prove dot(Vector { entries: as_row(equation, size) }.entries, as_vector(after, size), size)
      * factor
    == 0
}

// Take from a solution enough of one way to unload its rope. If the solution loads no other free
// rope, nothing is left, so it's a multiple of that way.
pub proof fn is_multiple_of_way(
  solutions: Solutions,
  rows: [List<Int>],
  vector: [Int],
  own: Size,
  way: Tensions,
) {
  require solutions.solves(rows), meets(vector, rows, solutions.rope_count)
  require solutions.free.get(own) is some(found) and identical(found, way)
  require every rope, _ in solutions.free { rope == own or entry(vector, rope) == 0 }
  claim every rope in 0..solutions.rope_count {
    entry(vector, rope) * tension_of(way, own) == tension_of(way, rope) * entry(vector, own)
  }

  size = solutions.rope_count
  rest = Vector {
    entries: mix(vector, tension_of(way, own), as_vector(way, size), -entry(vector, own), size),
  }

  prove every row in rows { dot(row, rest.entries, size) == 0 } by {
    dot_is_linear(
      row,
      vector,
      tension_of(way, own),
      as_vector(way, size),
      -entry(vector, own),
      rest.entries,
      size,
    )
  }

  prove solutions.loads_no_free_rope(rest.entries)
}

proof fn settling_solves(
  before: Solutions,
  after: Solutions,
  settled: Size,
  equation: Terms,
  rows: [List<Int>],
) {
  require before.solves(rows), is_settled(before, after, settled, equation)
  require before.free.get(settled) is some(used) and force_on(equation, used) != 0
  claim after.solves(rows + [as_row(equation, before.rope_count)])

  size = before.rope_count
  used = before.free[settled]
  all_rows = rows + [as_row(equation, size)]
  prove every _, tensions in after.free { meets(as_vector(tensions, size), all_rows, size) }

  prove every vector: Vector {
    if meets(vector.entries, all_rows, size) and after.loads_no_free_rope(vector.entries) {
      every rope in 0..size { entry(vector.entries, rope) == 0 }
    }
  } by {
    is_multiple_of_way(before, rows, vector.entries, settled, used)
    force_is_dot(equation, used, size)
    linear.dot_of_multiple(
      as_row(equation, size),
      vector.entries,
      tension_of(used, settled),
      as_vector(used, size),
      entry(vector.entries, settled),
      size,
    )
    prove dot(all_rows[rows.size], vector.entries, size) == 0
  }
}
