// What it means for a limb to carry the wood and the fruit beyond it.
import ./apple { Apple }

// One limb's own wood. The trunk has no parent.
pub data Wood { parent: Size?, grams: Size }

// Each limb is listed after the one that it grows from, so no limb can grow from itself.
pub fn has_parents_first(limbs: [Wood]) -> Bool {
  claim result == every i in 0..limbs.size { (limbs[i].parent else -1) < i }

  for i, limb in limbs {
    if limb.parent is some(parent) and parent >= i { return false }
  }

  true
}

// Whether the way from `limb` down to the ground leads through `bearer`, which may be that limb.
pub spec fn is_beyond(limbs: [Wood], limb: Int, bearer: Int) -> Bool {
  decreases limb

  if not 0 <= limb < limbs.size or limb < bearer { return false }
  if limb == bearer { return true }
  parent = limbs[limb].parent else return false
  parent < limb and is_beyond(limbs, parent, bearer)
}

// The grams of wood beyond `bearer`, among the first `count` limbs.
pub spec fn wood_beyond(limbs: [Wood], count: Int, bearer: Int) -> Int {
  range_list(0, count).sum(i => if is_beyond(limbs, i, bearer) { limbs[i].grams } else { 0 })
}

// The grams of fruit that still hang beyond `bearer`.
pub spec fn fruit_beyond(limbs: [Wood], apples: [Apple], bearer: Int) -> Int {
  apples.sum(apple => {
    if apple.place == :hanging and is_beyond(limbs, apple.limb, bearer) { apple.grams } else { 0 }
  })
}

// Adds to the load of `limb`, and of each limb between it and the ground.
pub fn add(edit loads: List<Int>, limbs: [Wood], limb: Size, grams: Int) {
  proved require has_parents_first(limbs) and limb < limbs.size and loads.size == limbs.size
  claim loads.size == limbs.size
  claim every i in 0..loads.size {
    loads[i] == (old loads)[i] + (if is_beyond(limbs, limb, i) { grams } else { 0 })
  }

  loads[limb] += grams
  if limbs[limb].parent is some(parent) { add(edit loads, limbs, parent, grams) }
}

// The grams that each limb carries.
pub fn weigh(limbs: [Wood], apples: [Apple]) -> List<Int> {
  proved require has_parents_first(limbs) and apples.all(apple => apple.limb < limbs.size)
  claim result.size == limbs.size
  claim every i in 0..limbs.size {
    result[i] == wood_beyond(limbs, limbs.size, i) + fruit_beyond(limbs, apples, i)
  }

  var loads = List.filled(limbs.size, 0)
  for at, limb in limbs { add(edit loads, limbs, at, limb.grams) }
  for apple in apples {
    if apple.place == :hanging { add(edit loads, limbs, apple.limb, apple.grams) }
  }

  loads
}
