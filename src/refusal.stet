// The reasons why a well-written rig can't be drawn. Each holds the names to show the logger.
import ./rig { Side }

pub type Refusal =
  | wrong_side(rope: Text, from: Text, to: Text)
  | pulled_one_way(block: Text)
  | pulled_harder(block: Text)
  | pulls_differ(block: Text)
  | rope_slack(block: Text, rope: Text)
  | rope_pushes(block: Text, rope: Text)
  | share_unknown(block: Text, rope: Text)
  | no_place(block: Text, other: Text)
  | rope_idle(rope: Text)
  | log_not_pulled
  | wrong_start(rope: Text, from: Text, to: Text, side: Side)
  | free_to_slide(block: Text)

fn cannot_balance(block: Str, reason: Str) -> Text { "block '{block}' can't balance: {reason}" }

pub fn Refusal.message(self) -> Text {
  match self {
    :wrong_side(rope, from, to) => {
      "rope '{rope}' can't run from '{from}' to '{to}': turning back at each wheel, it would "
        + "reach '{to}' from the wrong side"
    }
    :pulled_one_way(block) => cannot_balance(block, "it's pulled one way and nothing holds it back")
    :pulled_harder(block) => {
      cannot_balance(block, "it's pulled harder one way than the other, whatever the tensions")
    }
    :pulls_differ(block) => {
      cannot_balance(block, "the other blocks set the tensions on it, and they don't cancel")
    }
    :rope_slack(block, rope) => cannot_balance(block, "rope '{rope}' would hang slack")
    :rope_pushes(block, rope) => cannot_balance(block, "rope '{rope}' would have to push")
    :share_unknown(block, rope) => {
      "block '{block}' has no single balance: nothing sets how much rope '{rope}' carries"
    }
    :no_place(block, other) => {
      cannot_balance(block, "it would have to stand both ahead of '{other}' and behind it")
    }
    :rope_idle(rope) => "nothing pulls rope '{rope}': it meets neither a block nor the horse"
    :log_not_pulled => "no rope reaches the log"
    :wrong_start(rope, from, to, side) => {
      "rope '{rope}' can't run from '{from}' to '{to}': for the way that it pulls, '{to}' has to "
        + "start {if side == :ahead { "ahead of" } else { "behind" }} '{from}'"
    }
    :free_to_slide(block) =>
      "block '{block}' is free to slide: the ropes don't set how far it travels"
  }
}
