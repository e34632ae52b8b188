// Reads the text in which a logger lists a rig. README.md describes it.
import unicode
import ./rig {
  Body, Distance, Distances, Haul, Kind, Overrun, Rig, Rope, Target, horse, is_route,
  lists_log_and_horse, log,
}

// `line` is none for a mistake in the file as a whole.
pub data Mistake { line: Int?, message: Text }

const default_title = "Pulley rigging"

// A rope whose stops are still names, since they may be listed further down.
type ListedRope { line: Int, name: Text, stops: List<Text> }
  claim @stops.size >= 2

type ListedStart { line: Int, name: Text, distance: Distance }
type ListedOverrun { line: Int, distance: Overrun }

type Listing {
  title: Text? = none,
  bodies: List<Body> = [],
  body_lines: List<Int?> = [],
  body_by_key: Map<Text, Size> = Map(),
  ropes: List<ListedRope> = [],
  rope_keys: Set<Text> = Set(),
  start_by_key: Map<Text, ListedStart> = Map(),
  haul: Haul? = none,
  overrun: ListedOverrun? = none,
}
  claim @body_lines.size == @bodies.size
  claim every _, body in @body_by_key { body < @bodies.size }

fn single_spaced(text: Str) -> Text { unicode.words(text).join(" ") }

// Only a line feed ends a line here, but some editors also start a new one at each of these.
fn is_unusual_break(char: Char) -> Bool {
  char is '\r' | '\u{b}' | '\u{c}' | '\u{85}' | '\u{2028}' | '\u{2029}'
}

fn read_name(text: Str, line: Int) -> Text {
  name = single_spaced(text)
  if unicode.name_key(name).is_empty() { fail Mistake { line, message: "a name is missing" } }
  if name.has('>') or name.has(':') {
    fail Mistake { line, message: "a name can't have > or : in it, as '{name}' does" }
  }

  name
}

fn parse_distance(text: Str) -> Distance? {
  (meters, decimal) = text.trim_prefix("-").cut('.')
  tenth = decimal else "0"
  if meters.is_empty() or tenth.size != 1 { return none }
  tenths = try Distance.of(try "{meters}{tenth}".parse_digits(10))
  if text.starts_with("-") { -tenths } else { tenths }
}

fn read_distance(text: Str, line: Int) -> Distance {
  parse_distance(text) else fail Mistake {
    line,
    message: "a distance is a number from -1000 to 1000 with at most one decimal, not '{text}'",
  }
}

fn Listing.add_body(edit self, take name: Text, kind: Kind, line: Int?) {
  claim if succeeds { @bodies == old @bodies + [Body { name: old name, kind }] }

  key = unicode.name_key(name)
  if @body_by_key.has(key) {
    fail Mistake { line, message: "the name '{name}' is already taken" }
  }

  @body_by_key[key] = @bodies.size
  @bodies.push(Body { name, kind })
  @body_lines.push(line)
}

fn Listing.add_anchor(edit self, text: Str, line: Int) {
  (name, after) = text.cut(':')
  side_name = (after else "ahead").trim().lower_ascii()
  side = rig.Side.from_name(side_name)
    else fail Mistake { line, message: "an anchor is 'ahead' or 'behind', not '{side_name}'" }
  @add_body(read_name(name, line), :anchor(side), line)
}

fn Listing.add_rope(edit self, text: Str, line: Int) {
  (before, some(route)) = text.cut(':')
    else fail Mistake { line, message: "write a rope as 'rope NAME: TIED END > WHEEL > PULL'" }
  name = read_name(before, line)
  key = unicode.name_key(name)
  if @rope_keys.has(key) {
    fail Mistake { line, message: "there's already a rope '{name}'" }
  }

  var stops = List<Text>()
  for stop in route.split('>') { stops.push(read_name(stop, line)) }
  if stops.size < 2 {
    fail Mistake { line, message: "rope '{name}' needs two ends" }
  }

  @rope_keys.add(key)
  @ropes.push(ListedRope { line, name, stops })
}

fn Listing.add_start(edit self, text: Str, line: Int) {
  (before, some(meters)) = text.cut(':')
    else fail Mistake { line, message: "write a start as 'at NAME: METERS'" }
  name = read_name(before, line)
  key = unicode.name_key(name)
  if @start_by_key.has(key) {
    fail Mistake { line, message: "there's already an 'at' line for '{name}'" }
  }

  @start_by_key[key] = ListedStart { line, name, distance: read_distance(meters.trim(), line) }
}

fn Listing.add_haul(edit self, text: Str, line: Int) {
  if @haul is not none { fail Mistake { line, message: "there's already a haul" } }
  haul = Haul.of(read_distance(text, line))
    else fail Mistake { line, message: "the haul has to be above 0" }
  @haul = haul
}

fn Listing.add_overrun(edit self, text: Str, line: Int) {
  if @overrun is not none { fail Mistake { line, message: "there's already an overrun" } }
  distance = Overrun.of(read_distance(text, line))
    else fail Mistake { line, message: "the overrun has to be above 0" }
  @overrun = ListedOverrun { line, distance }
}

type Keyword = title | anchor | block | rope | at | haul | overrun

// Returns false only if `add_line` refuses every line that begins like this. `--out` goes by that,
// and replaces the file, so a new kind of line has to be allowed here too, or a rig could be lost.
pub fn may_begin_line(text: Str) -> Bool {
  first = unicode.trim(text).get(0) else return true
  first == '#' or first.is_letter()
}

// `may_begin_line` relies on this.
claim every keyword: Keyword { keyword.name.get(0) is some(first) and first.is_letter() }

fn Listing.add_line(edit self, raw: Str, line: Int) {
  claim if succeeds and lists_log_and_horse(old @bodies) { lists_log_and_horse(@bodies) }

  if unicode.trim(raw).chars.any(char => is_unusual_break(char)) {
    fail Mistake { line, message: "the line has an unusual line break in it" }
  }

  text = single_spaced(raw)
  if text.is_empty() or text.starts_with("#") { return }
  if text.chars.any(char => char.is_unsafe_to_print()) {
    fail Mistake { line, message: "the line has a control character in it" }
  }

  (word, after) = text.cut(' ')
  keyword = Keyword.from_name(word.lower_ascii()) else fail Mistake {
    line,
    message: "a line begins with title, anchor, block, rope, at, haul or overrun, not '{word}'",
  }

  rest = after else ""
  match keyword {
    :title => {
      if @title is not none { fail Mistake { line, message: "there's already a title" } }
      if rest.is_empty() { fail Mistake { line, message: "the title is missing" } }
      @title = rest
    }
    :anchor => @add_anchor(rest, line)
    :block => @add_body(read_name(rest, line), :block, line)
    :rope => @add_rope(rest, line)
    :at => @add_start(rest, line)
    :haul => @add_haul(rest, line)
    :overrun => @add_overrun(rest, line)
  }
}

fn Listing.body_named(self, name: Str, line: Int) -> Size {
  @body_by_key.get(unicode.name_key(name))
    else fail Mistake { line, message: "'{name}' isn't listed as an anchor or a block" }
}

fn Listing.route_of(self, rope: ListedRope) -> List<Size> {
  claim if succeeds { is_route(result, @bodies.size) }

  line = rope.line
  var route = List<Size>()
  for at, stop in rope.stops {
    body = @body_named(stop, line)
    if route.last() == body {
      fail Mistake { line, message: "rope '{rope.name}' goes from '{stop}' straight back to it" }
    }

    if body == horse and at != rope.stops.size - 1 {
      fail Mistake { line, message: "the horse can only be at the end of a route" }
    }

    route.push(body)
  }

  route
}

fn Listing.target(self) -> Target? {
  if @haul is none and @overrun is some(overrun) {
    fail Mistake { line: overrun.line, message: "an overrun needs a haul" }
  }

  Target { haul: try @haul, overrun: @overrun?.distance }
}

// Returns none if the file has neither an `at` line nor a haul.
fn Listing.distances(self) -> Distances? {
  target = @target()
  if @start_by_key.is_empty() and target is none { return none }

  var given = Map<Size, Distance>()
  given[log] = 0
  for _, start in @start_by_key {
    body = @body_named(start.name, start.line)
    if body == log {
      fail Mistake { line: start.line, message: "the log is always at 0, so it has no 'at' line" }
    }

    given[body] = start.distance
  }

  var starts = List<Distance>(), missing = List<Text>()
  for index, body in @bodies {
    if given.get(index) is some(start) { starts.push(start) } else { missing.push("'{body.name}'") }
  }

  if not missing.is_empty() {
    fail Mistake { line: none, message: "there's no 'at' line for {missing.join(" or ")}" }
  }

  Distances { starts, target }
}

fn Listing.finish(self) -> Rig {
  claim if succeeds and lists_log_and_horse(@bodies) { result.is_well_formed() }

  var ropes = List<Rope>(), reached = Set<Size>()
  for listed in @ropes {
    invariant reached.has(horse) == any rope in ropes { rope.route.has(horse) }
    invariant rig.shares_no_horse(ropes)

    route = @route_of(listed)
    if route.has(horse) and reached.has(horse) {
      fail Mistake { line: listed.line, message: "the horse already pulls another rope" }
    }

    reached.extend(route)
    ropes.push(Rope { name: listed.name, route })
  }

  if not reached.has(horse) {
    fail Mistake { line: none, message: "no rope ends at the horse" }
  }

  // A rig that misses the log is left to the solver, which can often name the block at fault.
  for index, body in @bodies {
    if body.kind != :log and not reached.has(index) {
      fail Mistake { line: @body_lines[index], message: "no rope reaches '{body.name}'" }
    }
  }

  Rig { title: @title else default_title, bodies: @bodies, ropes, distances: @distances() }
}

pub fn lines_in(bytes: [u8]) -> List<Str> {
  text = bytes.utf8() else fail Mistake { line: none, message: "the file isn't UTF-8 text" }
  text.trim_prefix("\u{feff}").lines()
}

fn Listing.of(lines: [Str]) -> Listing {
  var listing = Listing {}
  listing.add_body("log", :log, none)
  listing.add_body("horse", :horse, none)
  for index, line in lines { listing.add_line(line, index + 1) }
  listing
}

pub fn parse(bytes: [u8]) -> Rig {
  claim if succeeds { result.is_well_formed() }
  claim never panics

  Listing.of(lines_in(bytes)).finish()
}

// Fails if one of a file's first lines has a mistake that no later line could mend.
pub fn check_lines(lines: [Str]) { _ = Listing.of(lines) }
