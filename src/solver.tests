import ./samples { doubling_routes, rig_of }

// Gives the advantage, the tensions, the anchors' loads and the horse's heading, or the refusal.
fn outcome(routes: Str) -> Text {
  rig = rig_of(routes)
  balanced = solve(rig) catch refusal { return refusal.message() }
  var text = "{balanced.advantage()}:1 ropes"
  for rope in 0..rig.ropes.size { text.add(" {balanced.tension(rope)}") }
  for index, body in rig.bodies {
    if body.kind is :anchor(_) { text.add(" {body.name} {balanced.load(index)}") }
  }

  "{text} {balanced.horse_heading().name}"
}

test "simple tackles" {
  expect outcome("log horse") == "1:1 ropes 1 ahead"
  expect outcome("log oak horse") == "1:1 ropes 1 oak 2 behind"
  expect outcome("log oak stump horse") == "1:1 ropes 1 oak 2 stump 2 ahead"
  expect outcome("oak log horse") == "2:1 ropes 1 oak 1 ahead"
  expect outcome("log a, elm a oak horse") == "2:1 ropes 2 1 elm 1 oak 2 behind"
  expect outcome("log a, a oak a horse") == "3:1 ropes 3 1 oak 2 ahead"
  expect outcome("log a, oak a oak a oak horse") == "4:1 ropes 4 1 oak 5 behind"
}

test "one tackle pulling another" {
  expect outcome("log a, oak a b, elm b horse") == "4:1 ropes 4 2 1 oak 2 elm 1 ahead"
  expect outcome("log oak a horse, log a") == "3:1 ropes 1 2 oak 2 ahead"
  expect outcome("log oak log a, a elm a horse") == "9:1 ropes 3 1 oak 6 elm 2 ahead"
}

test "Spanish burtons, where the blocks move toward each other" {
  expect outcome("log oak a, log a horse") == "3:1 ropes 2 1 oak 4 behind"
  expect outcome("log a, a oak b, oak a b horse") == "4:1 ropes 4 2 1 oak 5 behind"
}

test "a tackle rigged backward gives fractions" {
  expect outcome("log a stump, a horse") == "1/2:1 ropes 1/2 1 stump 1/2 ahead"
  expect outcome("log a stump a, a b, oak b horse") == "2/3:1 ropes 2/3 2 1 stump 4/3 oak 1 ahead"
}

test "a rope that meets only blocks takes its direction from the balance" {
  expect outcome("log a, {each("a b", "b a")}, b horse") == "1:1 ropes 1 1 1 ahead"
  expect outcome("log a, b oak, a b a horse") == "3:1 ropes 3 2 1 oak 2 ahead"
  expect outcome("log a, b oak, b a b horse") == "2:1 ropes 2 3 1 oak 3 behind"
}

test "blocks side by side keep their listed order" {
  places = solve(rig_of("log a, log b, log c, oak c oak b oak a horse")).proposal.places
  expect places[log] < places[2] < places[3] < places[4]
  reversed = solve(rig_of("log a, log b, log c, oak a oak b oak c horse")).proposal.places
  expect reversed[log] < reversed[2] < reversed[3] < reversed[4]
}

test "the advantage may be larger than any Int" {
  expect "{solve(rig_of(doubling_routes(70))).advantage()}" == "1180591620717411303424"
}

test "a block that can't balance is named" {
  one_way = "block 'a' can't balance: it's pulled one way and nothing holds it back"
  expect outcome("oak a horse") == one_way
  expect outcome("elm b horse, oak a b") == one_way
  expect outcome("log b, b c, c d, d horse, oak a, elm a") == one_way
  expect outcome("log a b a horse, a b")
    == "block 'b' can't balance: the other blocks set the tensions on it, and they don't cancel"
  expect outcome("log a b horse, a b, b oak")
    == "block 'b' can't balance: rope 'r3' would hang slack"
  expect outcome("log a b a horse, a b, log b")
    == "block 'b' can't balance: rope 'r3' would have to push"
  expect outcome("log a b horse, a b")
    == "block 'a' can't balance: it would have to stand both ahead of 'b' and behind it"
}

test "a fool's tackle is held back, but not hard enough" {
  // The rope's tied end holds the block back, and the two strands at its wheel pull it ahead.
  expect outcome("a log oak a horse")
    == "block 'a' can't balance: it's pulled harder one way than the other, whatever the tensions"
}

test "a rig whose tensions aren't settled is refused" {
  expect outcome("log a, log a, a horse")
    == "block 'a' has no single balance: nothing sets how much rope 'r2' carries"
  expect outcome("log horse, log oak")
    == "nothing pulls rope 'r2': it meets neither a block nor the horse"
  expect outcome("oak horse") == "no rope reaches the log"
}

test "an extra rope in a long chain is blamed where it's tied" {
  block = each("b1", "b4", "b10")
  expect outcome("{doubling_routes(10)}, {block} elm")
    == "block '{block}' has no single balance: nothing sets how much rope 'r12' carries"
}

test "a rope that can't reach an anchor or the log from the right side is refused" {
  expect outcome("log a oak, a horse")
    == "rope 'r1' can't run from 'a' to 'oak': turning back at each wheel, it would reach 'oak' "
      + "from the wrong side"
  expect outcome("log oak elm horse").starts_with("rope 'r1' can't run from 'oak' to 'elm'")
  expect outcome("stump log horse").starts_with("rope 'r1' can't run from 'stump' to 'log'")
}
