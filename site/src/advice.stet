// The sentence that tells a person what the tree is doing, and what to try next. Throughout,
// `ordered` is the open order's branch, and is none in free picking.
import ./branches { Branch }
import ./ear { Shake }
import ./harvest { Harvest }
import ./tree { Ribbon }

// Every branch's rhythm lies between these notches, whether it's laden or bare.
const slowest_branch = 35
const quickest_branch = 78

pub fn about(harvest: Harvest) -> Text {
  ordered = harvest.ordered()
  if harvest.hand is none {
    return at_rest(harvest.crop.tally().hanging, harvest.ear.found.size, ordered)
  }

  shake = harvest.shake() else return without_a_beat(ordered)
  soloist = harvest.ear.soloist else return while_searching(shake, ordered)
  while_answered(shake, harvest.branches()[Int(soloist)], ordered)
}

fn at_rest(hanging: Int, found: Int, ordered: Ribbon?) -> Text {
  if ordered is some(wanted) {
    return "The cyclist wants {wanted.label}'s apples. Shake down those alone."
  }

  match (hanging, found) {
    (0, 5) => "This tree is done. There are more in the orchard."
    (0, _) => "The tree is bare, but its branches still have rhythms to find."
    (_, 0) => "Grab any bough and shake it. Each branch has a rhythm of its own."
    (_, 5) => "You have all five rhythms, and {hanging.with_noun("apple", "apples")} to go."
    else => "Try another tempo. If a branch won't answer, hold the trunk or another bough."
  }
}

fn without_a_beat(ordered: Ribbon?) -> Text {
  match ordered {
    some(wanted) => "Keep a steady beat, to and fro, and look for {wanted.label}'s rhythm."
    none => "Now shake it to and fro, and keep a steady beat."
  }
}

// No branch is swinging alone.
fn while_searching(shake: Shake, ordered: Ribbon?) -> Text {
  if shake.notch < slowest_branch {
    return "Slow heaves rock the trunk. Go quicker to wake a branch."
  }

  if shake.notch > quickest_branch {
    return "Quick shivers reach only the twigs. Slow down a bit."
  }

  "Stay at each tempo for a few beats, and watch for {ordered?.label else "one branch"} to answer."
}

// `branch` is swinging alone. The first row that matches is the one that's said.
fn while_answered(shake: Shake, branch: Branch, ordered: Ribbon?) -> Text {
  (name, is_held, is_bare) = (branch.ribbon.label, shake.held == branch.ribbon, branch.hanging == 0)
  match ordered {
    some(wanted) if wanted != branch.ribbon =>
      "{name} is swinging, but {wanted.label}'s rhythm is {compare(shake, wanted).words}."
    // Once the ordered branch is bare, moving the hand can't save a star.
    some(_) if is_bare => "{name} is bare, and its last apples are on their way down."
    some(_) if is_held => "Holding {name} itself costs a star. Set it going from a bough."
    // In free picking, a bare branch still has a rhythm to find.
    none if is_held =>
      "You're holding {name} itself. To find its rhythm, set it going from a bough."
    none if is_bare => "{name} is bare. Another tempo will wake another branch."
    _ if not shake.suits(branch.ribbon) =>
      "{name} is swinging, but its own rhythm is {compare(shake, branch.ribbon).words}."
    else => "{name} has caught the rhythm! Keep going, and quicken a little as it lightens."
  }
}

// How a branch's rhythm compares with the hand's tempo.
pub table Comparison | words: Str {
  slower             | "slower than this"
  same               | "just this tempo"
  quicker            | "quicker than this"
}

fn compare(shake: Shake, ribbon: Ribbon) -> Comparison {
  rhythm = shake.rhythms[Int(ribbon)]
  if rhythm == shake.notch { return :same }
  if rhythm > shake.notch { :quicker } else { :slower }
}

// What advice about an order rests on, so that it's wrong as soon as this changes. `rhythm` is the
// ordered branch's, and is none while the hand keeps no beat.
pub data Premise { ordered: Ribbon, rhythm: Comparison? }

pub fn premise(harvest: Harvest) -> Premise? {
  ordered = try harvest.ordered()
  Premise { ordered, rhythm: harvest.shake().map(shake => compare(shake, ordered)) }
}
