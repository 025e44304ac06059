// The sentence that tells a person what the tree is doing, and what to try next.
import ./branches { Branch }
import ./ear { Shake }
import ./harvest { Harvest }

// Every branch's rhythm lies between these notches, whether it's laden or bare.
const slowest_branch = 35
const quickest_branch = 78

pub fn about(harvest: Harvest) -> Text {
  if harvest.hand is none {
    return at_rest(harvest.crop.tally().hanging, harvest.ear.found.size)
  }

  shake = harvest.shake() else return "Now shake it to and fro, and keep a steady beat."
  while_shaking(shake, harvest.ear.soloist.map(ribbon => harvest.branches()[Int(ribbon)]))
}

fn at_rest(hanging: Int, found: Int) -> Text {
  match (hanging, found) {
    (0, 5) => "This tree is done. There are more in the orchard."
    (0, _) => "The tree is bare, but its branches still have rhythms to find."
    (_, 0) => "Grab any bough and shake it. Each branch has a rhythm of its own."
    (_, 5) => "You have all five rhythms, and {hanging.with_noun("apple", "apples")} to go."
    else => "Try another tempo. If a branch won't answer, hold the trunk or another bough."
  }
}

fn while_shaking(shake: Shake, soloist: Branch?) -> Text {
  if soloist is some(branch) {
    name = branch.ribbon.label
    if shake.held == branch.ribbon {
      return "You're holding {name} itself. To find its rhythm, set it going from a bough."
    }

    if branch.hanging == 0 {
      return "{name} is bare. Another tempo will wake another branch."
    }

    if not shake.suits(branch.ribbon) {
      way = if shake.notch < shake.rhythms[Int(branch.ribbon)] { "quicker" } else { "slower" }
      return "{name} is swinging, but its own rhythm is {way} than this."
    }

    return "{name} has caught the rhythm! Keep going, and quicken a little as it lightens."
  }

  if shake.notch < slowest_branch {
    return "Slow heaves rock the trunk. Go quicker to wake a branch."
  }

  if shake.notch > quickest_branch {
    return "Quick shivers reach only the twigs. Slow down a bit."
  }

  "Stay at each tempo for a few beats, and watch for one branch to answer."
}
