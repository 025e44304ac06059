// The sentence that tells a person what the tree is doing, and what to try next.
import ./branches { Branch }
import ./ear { Shake }
import ./harvest { Harvest }
import ./tree { Ribbon }

// Every branch's rhythm lies between these notches, whether it's laden or bare.
const slowest_branch = 35
const quickest_branch = 78

pub fn about(harvest: Harvest) -> Text {
  if harvest.ordered() is some(ribbon) { return about_order(harvest, ribbon) }
  if harvest.hand is none {
    return at_rest(harvest.crop.tally().hanging, harvest.ear.found.size)
  }

  shake = harvest.shake() else return "Now shake it to and fro, and keep a steady beat."
  while_shaking(shake, soloist_of(harvest))
}

fn soloist_of(harvest: Harvest) -> Branch? {
  harvest.ear.soloist.map(ribbon => harvest.branches()[Int(ribbon)])
}

fn about_order(harvest: Harvest, ordered: Ribbon) -> Text {
  name = ordered.label
  if harvest.hand is none {
    return "The cyclist wants {name}'s apples. Shake down those alone."
  }

  shake =
    harvest.shake() else return "Keep a steady beat, to and fro, and look for {name}'s rhythm."
  while_filling(shake, soloist_of(harvest), ordered)
}

// How a branch's rhythm compares with the hand's tempo.
fn comparison(shake: Shake, ribbon: Ribbon) -> Str {
  rhythm = shake.rhythms[Int(ribbon)]
  if rhythm == shake.notch { return "just this tempo" }
  if rhythm > shake.notch { "quicker than this" } else { "slower than this" }
}

// Advice about an order is wrong as soon as this changes.
pub fn premise(harvest: Harvest) -> (Ribbon, Text?)? {
  ordered = try harvest.ordered()
  (ordered, harvest.shake().map(shake => "{comparison(shake, ordered)}"))
}

fn while_filling(shake: Shake, soloist: Branch?, ordered: Ribbon) -> Text {
  name = ordered.label
  branch = soloist else return while_searching(shake, name)
  if branch.ribbon != ordered {
    return "{branch.ribbon.label} is swinging, but {name}'s rhythm is {comparison(shake, ordered)}."
  }

  if branch.hanging == 0 {
    return "{name} is bare, and its last apples are on their way down."
  }

  if shake.held == ordered {
    return "Holding {name} itself costs a star. Set it going from a bough."
  }

  while_shaking(shake, branch)
}

fn at_rest(hanging: Int, found: Int) -> Text {
  match (hanging, found) {
    (0, 5) => "This tree is done. There are more in the orchard."
    (0, _) => "The tree is bare, but its branches still have rhythms to find."
    (_, 0) => "Grab any bough and shake it. Each branch has a rhythm of its own."
    (_, 5) => "You have all five rhythms, and {hanging.with_noun("apple", "apples")} to go."
    else => "Try another tempo. If a branch won't answer, hold the trunk or another bough."
  }
}

fn while_shaking(shake: Shake, soloist: Branch?) -> Text {
  if soloist is some(branch) {
    name = branch.ribbon.label
    if shake.held == branch.ribbon {
      return "You're holding {name} itself. To find its rhythm, set it going from a bough."
    }

    if branch.hanging == 0 {
      return "{name} is bare. Another tempo will wake another branch."
    }

    if not shake.suits(branch.ribbon) {
      return "{name} is swinging, but its own rhythm is {comparison(shake, branch.ribbon)}."
    }

    return "{name} has caught the rhythm! Keep going, and quicken a little as it lightens."
  }

  while_searching(shake, "one branch")
}

// No branch is answering, and `wanted` names the one to watch for.
fn while_searching(shake: Shake, wanted: Str) -> Text {
  if shake.notch < slowest_branch {
    return "Slow heaves rock the trunk. Go quicker to wake a branch."
  }

  if shake.notch > quickest_branch {
    return "Quick shivers reach only the twigs. Slow down a bit."
  }

  "Stay at each tempo for a few beats, and watch for {wanted} to answer."
}
