import random
import ./fraction
import ./motion { rate_of }
import ./rig { Rig, Side }
import ./samples { paced, random_balanced, random_paced, random_with_distances }
import ./solver

// Gives the log's exact travel in tenths of a meter and the ending, or the refusal.
fn outcome(routes: Str, lines: Str) -> Text {
  balanced = paced(routes, lines)
  bodies = balanced.proposal.rig.bodies
  pull = Pull.of(balanced) catch refusal { return refusal.message() }
  (travel, word, meetings) = match pull?.ending else panic("it has distances") {
    :endless => return "endless"
    :met(travel, meetings) => (travel, "met", meetings)
    :fell_short(travel, meetings, _) => (travel, "fell short", meetings)
    :hauled(travel) => (travel, "hauled", List<Pair>())
    :overran(travel, _) => (travel, "overran", List<Pair>())
    :ran_out(travel, meetings, _, _) => (travel, "ran out", meetings)
  }

  pairs = meetings.map(pair => " {bodies[pair.back].name}-{bodies[pair.front].name}")
  "{fraction.Fraction(travel.moves[log], travel.parts)} {word}{pairs.join("")}"
}

test "the haul or a meeting ends the pull, whichever comes first" {
  (luff, starts) = ("log a, a oak a horse", "at a: 2; at oak: 20; at horse: 6")
  expect outcome(luff, starts) == "180 met a-oak"
  expect outcome(luff, "{starts}; haul 17.9") == "179 hauled"
  expect outcome(luff, "{starts}; haul 18") == "180 hauled"
  expect outcome(luff, "{starts}; haul 18.1") == "180 fell short a-oak"
  expect outcome("log horse", "at horse: 3") == "endless"
  expect outcome("log horse", "at horse: 3; haul 1000") == "10000 hauled"
}

test "an overrun is the horse's walk, whichever way that is, and however it's geared" {
  expect outcome("log oak horse", "at oak: 9; at horse: 0; haul 2; overrun 1") == "30 overran"
  expect outcome("log a, a oak a horse", "at a: 2; at oak: 20; at horse: 6; haul 1; overrun 0.1")
    == "31/3 overran"
  expect outcome("log a stump, a horse", "at stump: -1; at a: 9; at horse: 10; haul 1; overrun 1")
    == "30 overran"
  expect outcome("log horse", "at horse: 3; haul 1000; overrun 1000") == "20000 overran"
}

test "a meeting cuts an overrun short, and is named only if it does" {
  (luff, starts) = ("log a, a oak a horse", "at a: 2; at oak: 20; at horse: 6")
  expect outcome(luff, "{starts}; haul 17.5; overrun 1.4") == "539/3 overran"
  expect outcome(luff, "{starts}; haul 17.5; overrun 1.5") == "180 overran"
  expect outcome(luff, "{starts}; haul 17.5; overrun 1.6") == "180 ran out a-oak"
  expect outcome(luff, "{starts}; haul 18; overrun {each("0.1", "1000")}") == "180 ran out a-oak"
  expect outcome(luff, "{starts}; haul 18.1; overrun 1.5") == "180 fell short a-oak"
}

test "the log can meet something too, and the travel is exact" {
  expect outcome("log oak horse", "at oak: 9; at horse: -1000") == "90 met log-oak"
  expect outcome(
    "log a stump a, a b, oak b horse",
    "at stump: -1; at a: 1; at b: 2; at oak: 3; at horse: 4",
  ) == "15 met log-a"
  expect outcome("log a, a oak b, oak a b horse", "at a: 1; at b: 1.1; at oak: 3; at horse: 0")
    == "1/2 met a-b"
}

test "pairs that meet at once are named once each, in the order of their first strands" {
  starts = "at a: 1; at oak: 5; at elm: 5; at horse: 2"
  expect outcome("log a, oak a elm a oak a horse", starts) == "40 met a-oak a-elm"
  expect outcome("log a, elm a oak a elm a horse", starts) == "40 met a-elm a-oak"
}

test "things that no strand joins pass each other" {
  expect outcome("log a, oak a horse", "at a: 1; at oak: 5; at horse: 2") == "40 met a-oak"
}

test "the first strand that starts wrongly is refused, before a block that slides" {
  reason = "for the way that it pulls,"
  expect outcome("log a, a oak a horse", "at a: {each(20, 21)}; at oak: 20; at horse: 6")
    == "rope 'r2' can't run from 'a' to 'oak': {reason} 'oak' has to start ahead of 'a'"
  expect outcome("log oak horse", "at oak: 20; at horse: {each(20, 21)}")
    == "rope 'r1' can't run from 'oak' to 'horse': {reason} 'horse' has to start behind 'oak'"
  expect outcome("a log b a, b horse", "at a: 2; at b: 5; at horse: 5").starts_with("rope 'r2'")
  expect outcome("a log b a, b horse", "at a: 2; at b: 5; at horse: 8").starts_with("block 'a'")
}

// The rest compare the pull with a slow model, which tries it out. It stands every body where it
// would be once the log has gone `top` / `bottom` tenths of a meter, and measures each strand.
data Trial {
  rig: Rig,
  starts: List<Distance>,
  target: Target?,
  rates: List<(Int, Int)>,
  horse_heading: Side,
}

fn Trial.of(balanced: Balanced) -> Trial {
  rig = balanced.proposal.rig
  Distances { starts, target } = rig.distances else panic("it has distances")
  rates =
    List.filled_by(starts.size, body => rate_of(balanced.proposal, body) else panic("it slides"))
  Trial { rig, starts, target, rates, horse_heading: balanced.horse_heading() }
}

// The unit is the same for all the bodies, and is the last item.
fn Trial.places_at(self, top: Int, bottom: Int) -> (List<Int>, Int) {
  var unit = 1
  for (_, per) in @rates { unit *= per / per.gcd(unit) }
  places = List.filled_by(@starts.size, body => {
    (ahead, per) = @rates[body]
    @starts[body] * unit * bottom + ahead * (unit / per) * top
  })

  (places, unit * bottom)
}

// Expects each rope to have its length, and no strand to be turned round. Returns those that have
// shrunk to nothing.
fn Trial.meetings_at(self, top: Int, bottom: Int) -> List<Pair> {
  (places, unit) = @places_at(top, bottom)
  var meetings = List<Pair>()
  for rope in @rig.ropes {
    var was = 0, now = 0
    for at in 1..rope.route.size {
      ends = rope.route[at - 1..=at].sorted_by(stop => @starts[stop])
      (back, front) = (ends[0], ends[1])
      expect places[back] <= places[front]
      if places[back] == places[front] { meetings.push_unique(Pair { back, front }) }
      was += @starts[front] - @starts[back]
      now += places[front] - places[back]
    }

    expect now == was * unit
  }

  meetings
}

// Where a pull ends: the log has gone `top` / `bottom` tenths of a meter, and these pairs meet.
data Stop { top: Int, bottom: Int, met: List<Pair> }

// Expects each body to travel at its own rate, and nothing to meet on the way.
fn Trial.follow(self, travel: Travel) -> Stop {
  moves = travel.moves.map(moved => moved.to_int() else panic("it's too far"))
  (top, bottom) = (moves[log], travel.parts.to_int() else panic("it's too fine"))
  expect top > 0 and bottom > 0
  for body, (ahead, per) in @rates { expect moves[body] * per == top * ahead }
  for sevenths in 0..7 { expect @meetings_at(top * sevenths, bottom * 7) == [] }
  Stop { top, bottom, met: @meetings_at(top, bottom) }
}

// Returns how far the horse walks once the log has made its haul, and the unit of that.
fn Trial.walk_after(self, haul: Haul, stop: Stop) -> (Int, Int) {
  (at_mark, unit) = @places_at(haul * stop.bottom, stop.bottom)
  (at_end, _) = @places_at(stop.top, stop.bottom)
  ((at_end[horse] - at_mark[horse]) * @horse_heading.sign(), unit)
}

fn Stop.expect_meetings(self, meetings: [Pair]) { expect meetings == @met and not @met.is_empty() }

// Each of these checks one kind of ending, and returns a name for the case that it found.
fn Trial.check_endless(self) -> Text {
  expect @target is none and @meetings_at(1_000_000_000, 1) == []
  "endless"
}

fn Trial.check_met(self, stop: Stop, meetings: [Pair]) -> Text {
  expect @target is none
  stop.expect_meetings(meetings)
  if meetings.size > 1 { "several meet" } else { "meet" }
}

fn Trial.check_fell_short(self, stop: Stop, meetings: [Pair], haul: Haul) -> Text {
  expect @target?.haul == haul and stop.top < haul * stop.bottom
  stop.expect_meetings(meetings)
  if meetings.size > 1 { "several meet" } else { "short" }
}

fn Trial.check_hauled(self, stop: Stop) -> Text {
  expect @target is some(Target { haul, overrun: none }) and stop.top == haul * stop.bottom
  if stop.met.is_empty() { "hauled" } else { "just hauled" }
}

fn Trial.check_overran(self, stop: Stop, haul: Haul) -> Text {
  (walked, unit) = @walk_after(haul, stop)
  expect @target?.haul == haul and @target?.overrun is some(overrun) and walked == overrun * unit
  if stop.met.is_empty() { "overran" } else { "just overran" }
}

fn Trial.check_ran_out(self, stop: Stop, meetings: [Pair], haul: Haul, overrun: Overrun) -> Text {
  (walked, unit) = @walk_after(haul, stop)
  expect @target == Target { haul, overrun } and 0 <= walked < overrun * unit
  stop.expect_meetings(meetings)
  if walked == 0 { "no room to overrun" } else { "overrun cut short" }
}

// Returns the kind of ending, having checked the pull against the model.
fn compare(balanced: Balanced) -> Text {
  pull = Pull.of(balanced) catch :free_to_slide(_) { return "slides" }
  trial = Trial.of(balanced)
  match pull?.ending else panic("it has distances") {
    :endless => trial.check_endless()
    :met(travel, meetings) => trial.check_met(trial.follow(travel), meetings)
    :fell_short(travel, meetings, haul) =>
      trial.check_fell_short(trial.follow(travel), meetings, haul)
    :hauled(travel) => trial.check_hauled(trial.follow(travel))
    :overran(travel, haul) => trial.check_overran(trial.follow(travel), haul)
    :ran_out(travel, meetings, haul, overrun) => {
      trial.check_ran_out(trial.follow(travel), meetings, haul, overrun)
    }
  }
}

test "agrees with the model, for every kind of ending" {
  var endings = Set<Text>()
  for seed in 0..100 {
    balanced = random_balanced(u64(seed))
    for pacing in 0..20 {
      endings.add(compare(random_paced(balanced, u64(20 * seed + pacing))))
    }
  }

  expect endings.has_all(Set<Text>.of([
    "endless", "hauled", "just hauled", "several meet", "meet", "short", "overran", "just overran",
    "no room to overrun", "overrun cut short",
  ]))
}

test "agrees with the model on any rig" (seed: u64, is_compound: Bool) {
  _ = compare(random_with_distances(seed, is_compound))
}

test "a start that's moved is refused just if it spoils a strand, and the first is named" (
  seed: u64,
) {
  var rng = random.new(seed), rig = copy random_with_distances(seed).proposal.rig
  edit distances = rig.distances else panic("it has distances")
  right = copy distances.starts
  distances.starts[1 + rng.below(right.size - 1)] = right[rng.below(right.size)]
  starts = copy distances.starts

  var spoiled = List<Refusal>()
  for rope in rig.ropes {
    for at in 1..rope.route.size {
      (from, to) = (rope.route[at - 1], rope.route[at])
      side: Side = if right[to] > right[from] { :ahead } else { :behind }
      if (starts[to] - starts[from]).sign() == side.sign() { continue }
      spoiled.push(:wrong_start(rope.name, rig.bodies[from].name, rig.bodies[to].name, side))
    }
  }

  var refused: Refusal? = none
  _ = Pull.of(solver.solve(rig)) catch refusal {
    if refusal is not :free_to_slide(_) { refused = refusal }
  }

  expect refused == spoiled.first()
}
