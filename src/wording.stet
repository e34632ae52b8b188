// The sentences that both the sheet and the text summary use.
import big { Integer }
import ./balance { Balanced }
import ./fraction { Fraction }
import ./pull { Ending, Pair, Pull, Travel }
import ./rig { Haul, Rig, Side, horse, log }

pub data Section { heading: Text, lines: List<Text> }

pub const notice =
  "This sheet assumes parallel ropes and no friction. It gives no safe working load."

pub const balance_heading = "Balance at each moving block"
pub const unit_key = "P is the horse's pull."
const haul_made = "The log makes its haul in one pull."

pub fn force(multiple: Fraction) -> Text { "{multiple} P" }

// These are the ranges that Unicode keeps for such scripts.
fn is_right_to_left(char: Char) -> Bool {
  char is '\u{590}'..='\u{8ff}' | '\u{fb1d}'..='\u{fdff}' | '\u{fe70}'..='\u{fefe}'
    or char is '\u{10800}'..='\u{10fff}' | '\u{1e800}'..='\u{1efff}'
}

// A name as it's written among numbers. A viewer would draw a number after a Hebrew or an Arabic
// name on the name's left, so a left-to-right mark ends such a name.
fn inline_name(name: Str) -> Text {
  if name.chars.any(char => is_right_to_left(char)) { "{name}\u{200e}" } else { name }
}

pub fn named_force(name: Str, multiple: Fraction) -> Text {
  "{inline_name(name)}: {force(multiple)}"
}

pub fn advantage(balanced: Balanced) -> Text {
  ratio = balanced.advantage()
  "Advantage {ratio.numerator} : {ratio.denominator}"
}

pub fn walk(balanced: Balanced) -> Text {
  way = match balanced.horse_heading() {
    :ahead => "the same way"
    :behind => "the opposite way"
  }

  "For each meter the log moves, the horse walks {balanced.walk_per_meter()} m {way}."
}

fn pulls_toward(balanced: Balanced, block: Size, side: Side) -> Text {
  var terms = List<Text>()
  for index, rope in balanced.proposal.rig.ropes {
    count = balanced.proposal.count_strands(rope.route, block, side)
    if count == 0 { continue }
    times = if count == 1 { "" } else { "{count} × " }
    terms.push("{times}{force(balanced.tension(index))} ({inline_name(rope.name)})")
  }

  terms.join(" + ")
}

// Returns a line for each moving block, from the log forward, that shows how its pulls cancel.
pub fn block_balances(balanced: Balanced) -> List<Text> {
  bodies = balanced.proposal.rig.bodies
  var blocks = List<Size>()
  for index, body in bodies {
    if body.kind == :block { blocks.push(index) }
  }

  blocks.sort_by(block => balanced.proposal.places[block])
  blocks.map(block => {
    behind = pulls_toward(balanced, block, :behind)
    ahead = pulls_toward(balanced, block, :ahead)
    "{inline_name(bodies[block].name)}: {behind} behind = {ahead} ahead"
  })
}

fn meters(tenths: Integer) -> Text {
  digits = tenths.abs().decimal().pad_start(2, '0')
  point = digits.size - 1
  "{if tenths.negative { "-" } else { "" }}{digits[..point]}.{digits[point..]} m"
}

// The line that says where a body starts. The log has none, nor does a rig without distances.
pub fn start_lines(rig: Rig, body: Size) -> List<Text> {
  distances = rig.distances else return []
  if body == log { [] } else { ["at {meters(Integer.from_int(distances.starts[body]))}"] }
}

fn travel_lines(rig: Rig, travel: Travel) -> List<Text> {
  var movers: List<Size> = [log]
  for index, body in rig.bodies {
    if body.kind == :block { movers.push(index) }
  }

  movers.push(horse)
  movers.map(body => {
    name = inline_name(rig.bodies[body].name)
    match travel.moves[body].sign() {
      0 => "{name}: stands still"
      1 => "{name}: {meters(travel.tenths(body))} ahead"
      else => "{name}: {meters(travel.tenths(body))} back"
    }
  })
}

fn meeting_lines(rig: Rig, meetings: [Pair]) -> List<Text> {
  meetings.map(pair => {
    "The pull ends when {rig.bodies[pair.back].name} meets {rig.bodies[pair.front].name}."
  })
}

fn overrun_lines(travel: Travel, haul: Haul) -> List<Text> {
  [haul_made, "The overrun takes the log {meters(travel.past_mark(haul))} past its mark."]
}

fn pull_lines(rig: Rig, ending: Ending) -> List<Text> {
  match ending {
    :endless => ["Nothing in the rig ends the pull."]
    :met(travel, meetings) => travel_lines(rig, travel) + meeting_lines(rig, meetings)
    :fell_short(travel, meetings, haul) => {
      travel_lines(rig, travel)
        + meeting_lines(rig, meetings)
        + ["The log is still {meters(travel.shortfall(haul))} short."]
    }
    :hauled(travel) => travel_lines(rig, travel) + [haul_made]
    :overran(travel, haul) => travel_lines(rig, travel) + overrun_lines(travel, haul)
    :ran_out(travel, meetings, haul, overrun) => {
      left = meters(travel.unwalked(haul, overrun))
      travel_lines(rig, travel)
        + overrun_lines(travel, haul)
        + meeting_lines(rig, meetings)
        + ["The rig runs out while the horse still has {left} to walk."]
    }
  }
}

// `pull` has to be this rig's. A rig that has no distances has none, and gets no sections.
pub fn pull_sections(rig: Rig, pull: Pull?) -> List<Section> {
  shown = pull else return []
  lengths = List.filled_by(rig.ropes.size, rope => {
    "{inline_name(rig.ropes[rope].name)}: {meters(Integer.from_int(shown.rope_lengths[rope]))}"
  })

  [
    Section { heading: "One pull", lines: pull_lines(rig, shown.ending) },
    Section { heading: "Length of each rope, without knots or turns", lines: lengths },
  ]
}
