// Works out how a rig moves from the lengths of its ropes alone, without looking at any force.
import ./balance { Proposal }
import ./rig { horse, log }
import ./samples { random_balanced, solved }

// How far ahead the horse goes while the log goes `log` ahead, in lowest terms.
pub data Motion { horse: Int, log: Int }

// For each rope, how much longer it gets as each body moves one step ahead.
fn stretches(proposal: Proposal) -> List<List<Int>> {
  proposal.rig.ropes.map(rope => {
    var row = List.filled(proposal.places.size, 0)
    for at in 1..rope.route.size {
      (from, to) = (rope.route[at - 1], rope.route[at])
      heading = (proposal.places[to] - proposal.places[from]).sign()
      row[to] += heading
      row[from] -= heading
    }

    row
  })
}

// Lets a block move to keep one rope's length, and returns what that asks of the other bodies.
fn without_block(take rows: List<List<Int>>, block: Size) -> List<List<Int>> {
  used = rows.remove(rows.find_where(row => row[block] != 0) else return rows)
  rows.map(row => {
    mixed = List.filled_by(row.size, body => row[body] * used[block] - used[body] * row[block])
    var factor = 0
    for entry in mixed { factor = factor.gcd(entry) }
    mixed.map(entry => entry / max(factor, 1))
  })
}

// Returns none if the ropes hold the log still, or don't tie it to the horse.
pub fn motion_of(proposal: Proposal) -> Motion? {
  var rows = stretches(proposal)
  for index, body in proposal.rig.bodies {
    if body.kind == :block { rows = without_block(rows, index) }
  }

  tie = try rows.first_where(row => row[horse] != 0)
  factor = tie[horse].gcd(tie[log]) * tie[horse].sign()
  motion = Motion { horse: -tie[log] / factor, log: tie[horse] / factor }
  if rows.any(row => row[horse] * motion.horse + row[log] * motion.log != 0) { return none }
  motion
}

// Returns how far ahead a body goes, and how far the log goes meanwhile, or none if the ropes don't
// tie the one to the other.
pub fn rate_of(proposal: Proposal, body: Size) -> (Int, Int)? {
  if body == log { return (1, 1) }
  if proposal.rig.bodies[body].kind is :anchor(_) { return (0, 1) }

  var rows = stretches(proposal)
  for index, other in proposal.rig.bodies {
    if index != body and other.kind is :block | :horse { rows = without_block(rows, index) }
  }

  tie = try rows.first_where(row => row[body] != 0)
  factor = tie[body].gcd(tie[log]) * tie[body].sign()
  (-tie[log] / factor, tie[body] / factor)
}

// The length of the horse's walk for each meter of the log's, as a sheet writes it.
pub fn Motion.meters(self) -> Text {
  if @log == 1 { "{@horse.abs()}" } else { "{@horse.abs()}/{@log}" }
}

test "the model moves the usual tackles" {
  expect motion_of(solved("log oak horse").proposal) == Motion { horse: -1, log: 1 }
  expect motion_of(solved("log a, a oak a horse").proposal) == Motion { horse: 3, log: 1 }
  expect motion_of(solved("log a stump, a horse").proposal) == Motion { horse: 1, log: 2 }
}

test "the model sees that a log chained to a tree is locked" {
  var chained = solved("oak log horse").proposal
  chained.rig.ropes.push(rig.Rope { name: "chain", route: [log, 2] })
  expect motion_of(chained) is none
}

test "a rig that's solved can move, and the horse walks as stated" (seed: u64) {
  balanced = random_balanced(seed)
  motion = motion_of(balanced.proposal) else panic("the rig is locked")
  expect "{balanced.walk_per_meter()}" == motion.meters()
  expect balanced.horse_heading().sign() == motion.horse.sign()
}
