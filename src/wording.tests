import unicode
import ./arrange { arrange }
import ./pull { Pull }
import ./samples { random_balanced, random_paced }
import ./sheet { draw_sheet }
import ./solver
import ./summary { summarize }

// A viewer gives a number the direction of the last letter, or direction mark, before it.
fn has_number_in_run_of(letter: Char, line: Str) -> Bool {
  var is_in_run = false
  for char in line.chars {
    if char.is_digit() and is_in_run { return true }
    if unicode.is_letter(char) or char == '\u{200e}' { is_in_run = char == letter }
  }

  false
}

test "every number reads from left to right, whatever the names' script" (
  seed: u64,
  is_paced: Bool,
) {
  // Hebrew, Arabic, Thaana, N'Ko, a Hebrew and an Arabic presentation form, Phoenician and Adlam.
  letter = each(
    '\u{5d0}',
    '\u{628}',
    '\u{780}',
    '\u{7ca}',
    '\u{fb21}',
    '\u{fe8f}',
    '\u{10900}',
    '\u{1e922}',
  )
  plain = random_balanced(seed)
  var rig = if is_paced { random_paced(plain, seed).proposal.rig } else { plain.proposal.rig }
  for index, edit rope in rig.ropes { rope.name = "{letter}".repeat(index + 1) }
  for index, edit body in rig.bodies { body.name = "{letter}".repeat(index + 1) }

  balanced = solver.solve(rig)
  pull = Pull.of(balanced) catch :free_to_slide(_) { return }
  grid = arrange(balanced.proposal, effort: 0)
  for output in [summarize(balanced, pull), draw_sheet(balanced, grid, pull)] {
    expect output.lines().filter(line => has_number_in_run_of(letter, line)) == []
  }
}
