// The linear algebra that the proofs need. None of it is built into the program. A vector is a list
// of whole numbers of any size, and `size` says how many of its entries count.

pub spec data Vector { entries: List<Int> }
pub spec data Matrix { rows: List<List<Int>> }

pub spec fn entry(vector: [Int], at: Int) -> Int { vector.get(at) else 0 }

pub spec fn dot(a: [Int], b: [Int], size: Int) -> Int {
  if size <= 0 {
    0
  } else {
    dot(a, b, size - 1) + entry(a, size - 1) * entry(b, size - 1)
  }
}

pub spec fn mix(a: [Int], a_factor: Int, b: [Int], b_factor: Int, size: Int) -> [Int] {
  claim result.size == max(size, 0)
  claim every at in 0..size {
    entry(result, at) == a_factor * entry(a, at) + b_factor * entry(b, at)
  }

  range_list(0, size).map(at => a_factor * entry(a, at) + b_factor * entry(b, at))
}

pub proof fn dot_is_linear(
  row: [Int],
  a: [Int],
  a_factor: Int,
  b: [Int],
  b_factor: Int,
  mixed: [Int],
  size: Int,
) {
  require every at in 0..size {
    entry(mixed, at) == a_factor * entry(a, at) + b_factor * entry(b, at)
  }

  claim dot(row, mixed, size) == a_factor * dot(row, a, size) + b_factor * dot(row, b, size)
  claim dot(mixed, row, size) == a_factor * dot(a, row, size) + b_factor * dot(b, row, size)

  if size > 0 {
    dot_is_linear(row, a, a_factor, b, b_factor, mixed, size - 1)
  }
}

pub proof fn dot_of_multiple(
  row: [Int],
  a: [Int],
  a_factor: Int,
  b: [Int],
  b_factor: Int,
  size: Int,
) {
  require every at in 0..size { entry(a, at) * a_factor == entry(b, at) * b_factor }
  claim dot(row, a, size) * a_factor == dot(row, b, size) * b_factor

  if size > 0 { dot_of_multiple(row, a, a_factor, b, b_factor, size - 1) }
}

// How far the furthest entry is from zero.
pub spec fn largest_size(vector: [Int], size: Int) -> Int {
  claim result >= 0 and every at in 0..size { -result <= entry(vector, at) <= result }

  if size <= 0 { return 0 }
  max(largest_size(vector, size - 1), max(entry(vector, size - 1), -entry(vector, size - 1)))
}

// The sum of one column of the first `count` rows, each times its weight.
pub spec fn column_sum(rows: [List<Int>], weights: [Int], column: Int, count: Int) -> Int {
  if count <= 0 or count > rows.size { return 0 }
  column_sum(rows, weights, column, count - 1)
    + entry(weights, count - 1) * entry(rows[count - 1], column)
}

// Either a multiple of a target is a weighted sum of some rows, or there's a vector that's at right
// angles to them all but not to the target. This is Fredholm's alternative.
pub spec type Alternative = sum(scale: Int, weights: List<Int>) | outside(List<Int>)

pub spec fn Alternative.holds(
  self,
  rows: [List<Int>],
  count: Int,
  target: [Int],
  size: Int,
) -> Bool {
  match self {
    :sum(scale, weights) => {
      scale != 0 and weights.size == count and every column in 0..size {
        column_sum(rows, weights, column, count) == scale * entry(target, column)
      }
    }
    :outside(vector) => {
      dot(target, vector, size) != 0 and every row in 0..count { dot(rows[row], vector, size) == 0 }
    }
  }
}

// Finds which it is, for the first `count` rows.
pub spec fn alternative(rows: [List<Int>], count: Int, target: [Int], size: Int) -> Alternative {
  if count <= 0 or count > rows.size {
    return if dot(target, target, size) == 0 { :sum(1, []) } else { :outside(target) }
  }

  row = rows[count - 1]
  match alternative(rows, count - 1, target, size) {
    :sum(scale, weights) => :sum(scale, weights + [0])
    :outside(first) => {
      (on_row, on_target) = (dot(row, first, size), dot(target, first, size))
      if on_row == 0 { return :outside(first) }
      match alternative(rows, count - 1, mix(target, on_row, row, -on_target, size), size) {
        :sum(scale, weights) => :sum(scale * on_row, weights + [scale * on_target])
        :outside(second) => :outside(mix(second, on_row, first, -dot(row, second, size), size))
      }
    }
  }
}

pub proof fn alternative_holds(rows: [List<Int>], count: Int, target: [Int], size: Int) {
  require 0 <= count <= rows.size
  claim alternative(rows, count, target, size).holds(rows, count, target, size)

  if count == 0 { return }

  row = rows[count - 1]
  alternative_holds(rows, count - 1, target, size)
  match alternative(rows, count - 1, target, size) {
    :sum(scale, weights) => one_more_weight(rows, weights, 0, size)
    :outside(first) => {
      (on_row, on_target) = (dot(row, first, size), dot(target, first, size))
      if on_row == 0 { return }
      rest = mix(target, on_row, row, -on_target, size)
      alternative_holds(rows, count - 1, rest, size)
      match alternative(rows, count - 1, rest, size) {
        :sum(scale, weights) => { one_more_weight(rows, weights, scale * on_target, size) }
        :outside(second) => {
          back = -dot(row, second, size)
          mixed = mix(second, on_row, first, back, size)
          dot_is_linear(second, target, on_row, row, -on_target, rest, size)
          dot_is_linear(target, second, on_row, first, back, mixed, size)
          prove every at in 0..count { dot(rows[at], mixed, size) == 0 } by {
            dot_is_linear(rows[at], second, on_row, first, back, mixed, size)
          }
        }
      }
    }
  }
}

proof fn one_more_weight(rows: [List<Int>], weights: [Int], next: Int, size: Int) {
  require weights.size < rows.size
  claim every column in 0..size {
    column_sum(rows, weights + [next], column, weights.size + 1)
      == column_sum(rows, weights, column, weights.size) + next * entry(rows[weights.size], column)
  }
}
