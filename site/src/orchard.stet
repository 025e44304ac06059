// The orchard's trees, their orders, and the best that a person has done at each.
import json { Json }
import ./grow { Habit, habit_of }
import ./round { Stars, full_stars, order_count }
import ./tree { Ribbon }

pub const tree_count = 15
pub const all_stars = tree_count * full_stars

// A tree's number is also its seed.
pub type TreeNumber = Int where 1 <= it <= tree_count

const varieties: List<Text> = ["Pippin", "Pearmain", "Reinette"]

pub fn name_of(number: TreeNumber) -> Text {
  "{habit_of(number).label} {varieties[(number - 1) / Habit.all.size]}"
}

pub fn after(number: TreeNumber) -> TreeNumber { number % tree_count + 1 }

// An address that names no tree leads to the first.
pub fn number_from(text: Str) -> TreeNumber { TreeNumber.of(text.to_int() else 1) else 1 }

// The branches that the cyclist orders from. They were picked by trial, so that the steady hand can
// fill each order from the first bough, and none knocks down too many of a later one's apples.
pub table orders_at(number: TreeNumber) -> [Ribbon; order_count] {
  1  => [:blue, :white, :gold]
  2  => [:pink, :blue, :white]
  3  => [:gold, :white, :violet]
  4  => [:white, :pink, :blue]
  5  => [:white, :pink, :violet]
  6  => [:gold, :white, :pink]
  7  => [:pink, :gold, :white]
  8  => [:white, :pink, :blue]
  9  => [:violet, :gold, :pink]
  10 => [:gold, :pink, :white]
  11 => [:gold, :white, :blue]
  12 => [:white, :pink, :gold]
  13 => [:pink, :blue, :gold]
  14 => [:blue, :pink, :violet]
  15 => [:violet, :pink, :gold]
}

// `stars` is none until a round has been finished there.
pub data Best { tree: Int, caught: Int = 0, rhythms: Int = 0, stars: Stars? = none }
Best is Json

pub data Records { bests: List<Best> = [] }
pub Records is Json

pub fn Records.best_at(self, tree: Int) -> Best {
  @bests.first_where(best => best.tree == tree) else Best { tree }
}

pub fn Records.total_stars(self) -> Int {
  claim 0 <= result <= 135

  var total = 0
  for tree in 1..=tree_count { total += @best_at(tree).stars else 0 }
  total
}

spec fn is_as_good(one: Best, other: Best) -> Bool {
  one.caught >= other.caught
    and one.rhythms >= other.rhythms
    and (one.stars else -1) >= (other.stars else -1)
}

// Keeps the better of each figure, even if they come from different harvests.
pub fn Records.note(edit self, latest: Best) {
  // No record is ever lost or lowered, at this tree or another.
  claim every tree: Int { is_as_good(@best_at(tree), (old self).best_at(tree)) }
  claim is_as_good(@best_at(latest.tree), latest)

  best = copy @best_at(latest.tree)
  @bests.retain(other => other.tree != latest.tree)
  @bests.push(Best {
    ..latest,
    caught: max(best.caught, latest.caught),
    rhythms: max(best.rhythms, latest.rhythms),
    stars: if latest.stars is some(stars) { max(best.stars else 0, stars) } else { best.stars },
  })
}
