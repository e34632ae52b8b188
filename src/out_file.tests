// main.tests tries the whole guard, on the files of a simulated machine.

test "a rig may begin as it does, wherever it's cut" {
  text = each("", "\u{feff}", "\u{feff}\u{feff}")
    + each("", "#\u{0} é\r\n", "\u{3000}\n\u{c}")
    + "Rope a: log > 木 > horse\r\n\n\u{a0} # 🐴\n\tanchor 木\noverrun 1\nhaul 12.5\n"
    + "at horse: -3\nat 木: 20\ntitle A pull"
  expect is_rig(text)
  for size in 0..=text.size { expect may_begin_rig(text.bytes[..size]) }
}

test "the first bytes of most other files show that they aren't rigs" {
  expect not may_begin_rig(each("<svg ", "\u{0}\u{0}", "[1, 2", "# Notes\nDear Sam,\nThe"))
  expect not may_begin_rig([u8('a'), 0xff, 'a'])
}
