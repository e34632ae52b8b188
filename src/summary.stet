// A solved rig as plain text.
import ./balance { Balanced }
import ./pull { Pull }
import ./wording

fn section(heading: Str, lines: [Text]) -> Text {
  if lines.is_empty() { return "" }
  "\n{heading}\n  {lines.join("\n  ")}\n"
}

// `pull` has to be what `Pull.of` gives for this rig.
pub fn summarize(balanced: Balanced, pull: Pull?) -> Text {
  claim result.contains("This sheet assumes parallel ropes and no friction.")
  claim result.contains("It gives no safe working load.")

  rig = balanced.proposal.rig
  var ropes = List<Text>(), anchors = List<Text>()
  for index, rope in rig.ropes {
    ropes.push(wording.named_force(rope.name, balanced.tension(index)))
  }

  for index, body in rig.bodies {
    if body.kind is :anchor(_) {
      anchors.push(wording.named_force(body.name, balanced.load(index)))
    }
  }

  "{rig.title}\n{wording.advantage(balanced)}\n{wording.walk(balanced)}\n"
    + section("Tension in each rope", ropes)
    + section("Load on each anchor", anchors)
    + section(wording.balance_heading, wording.block_balances(balanced))
    + wording.pull_sections(rig, pull).map(part => section(part.heading, part.lines)).join("")
    + "\n{wording.unit_key}\n{wording.notice}\n"
}
