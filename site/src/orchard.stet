// The orchard's trees, and the best that a person has done at each.
import json { Json }
import ./grow { Habit, habit_of }

pub const tree_count = 15

// A tree's number is also its seed.
pub type TreeNumber = Int where 1 <= it <= tree_count

const varieties: List<Text> = ["Pippin", "Pearmain", "Reinette"]

pub fn name_of(number: TreeNumber) -> Text {
  "{habit_of(number).label} {varieties[(number - 1) / Habit.all.size]}"
}

pub fn after(number: TreeNumber) -> TreeNumber { number % tree_count + 1 }

// An address that names no tree leads to the first.
pub fn number_from(text: Str) -> TreeNumber { TreeNumber.of(text.to_int() else 1) else 1 }

pub data Best { tree: Int, caught: Int = 0, rhythms: Int = 0 }
Best is Json

pub data Records { bests: List<Best> = [] }
pub Records is Json

pub fn Records.best_at(self, tree: Int) -> Best {
  @bests.first_where(best => best.tree == tree) else Best { tree }
}

// Keeps the better of each figure, even if they come from different harvests.
pub fn Records.note(edit self, latest: Best) {
  best = copy @best_at(latest.tree)
  @bests.retain(other => other.tree != latest.tree)
  @bests.push(Best {
    ..latest,
    caught: max(best.caught, latest.caught),
    rhythms: max(best.rhythms, latest.rhythms),
  })
}
