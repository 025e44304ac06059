// What the page says about rhythms, when a person changes grip or tempo in mid-swing.
import ./advice
import ./hand { Hand }
import ./harvest { Harvest }
import ./happening { Happening }
import ./sway { tick }
import ./tempo { Notch }
import ./tree { Ribbon, Spot }

const trunk = Spot { limb: 0, along: 0.7 }
const first_bough = Spot { limb: 1, along: 0.7 }

fn keep_time(edit harvest: Harvest, notch: Notch, seconds: F64) -> List<Happening> {
  if edit harvest.hand is some(holding) { holding.keep_time(notch) }
  harvest.advance(seconds)
}

// Pulls a branch aside, and lets it ring as the hand moves to the trunk.
fn pluck(edit harvest: Harvest, ribbon: Ribbon) {
  harvest.hand = Hand(harvest.tree, Spot { limb: harvest.tree.branches[Int(ribbon)], along: 0.9 })
  if edit harvest.hand is some(holding) { holding.move_by(holding.across) }
  _ = harvest.advance(4.0)
  harvest.hand = Hand(harvest.tree, trunk)
}

// White's rhythm on the first tree is at notch 41.
test "apples that fall just after a change of tempo don't make the new tempo a rhythm" {
  var harvest = Harvest(1)
  harvest.hand = Hand(harvest.tree, first_bough)
  while harvest.crop.tally().hanging > 38 { _ = keep_time(edit harvest, 42, tick) }
  expect harvest.ear.found.is_empty()
  expect keep_time(edit harvest, each(0, 96), 4.0).any(happening => happening is :dropped(_))
  expect harvest.ear.found.is_empty()
}

test "a branch that's plucked and left to ring hasn't caught the rhythm of a shiver" {
  var harvest = Harvest(1)
  pluck(edit harvest, :blue)
  _ = keep_time(edit harvest, 96, 3.5)
  expect harvest.ear.soloist == :blue
  expect harvest.ear.found.is_empty()
  expect not advice.about(harvest).contains("caught the rhythm")
}

test "the tempo that the page opens with is too slow to be the rhythm of tree 5's Pink" {
  var harvest = Harvest(5)
  harvest.hand = Hand(harvest.tree, trunk)
  _ = keep_time(edit harvest, 30, 10.0)
  expect harvest.ear.found.is_empty()
  _ = keep_time(edit harvest, 42, 5.0)
  expect harvest.ear.found.get(:pink) == 42
}
