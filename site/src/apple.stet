// One apple, and how much its stem can bear. Masses are whole grams and forces are whole
// millinewtons, so that the rules about them are exact.

// A percentage, from hard and green at 0 to ready to drop at 100.
pub type Ripeness = Int where 0 <= it <= 100
pub type AppleGrams = Int where 100 <= it <= 120

pub type Landing = basket | grass
pub type Place = hanging | falling | gathered(Landing)

// `limb` is the number of the limb that it grew on.
pub data Apple { limb: Size, grams: AppleGrams, ripeness: Ripeness, place: Place = :hanging }

// Whether an apple can come to be `now`. It ripens only on the tree, never goes back up, and stays
// where it first landed.
pub spec fn is_later(was: Apple, now: Apple) -> Bool {
  match was.place {
    :hanging => now.limb == was.limb and now.grams == was.grams and now.ripeness >= was.ripeness
    :falling => now.place != :hanging and now == Apple { ..was, place: now.place }
    :gathered(_) => now == was
  }
}

// The greatest pull that a stem holds. It falls off fastest at the end.
pub fn stem_strength(ripeness: Ripeness) -> Int {
  5400 - 9 * ripeness - 3 * ripeness * ripeness / 10
}

// The pull on the stem of an apple that hangs still.
pub fn Apple.weight(self) -> Int { @grams * 981 / 100 }

pub proof fn riper_stems_are_weaker(greener: Ripeness, riper: Ripeness) {
  claim if greener < riper { stem_strength(riper) < stem_strength(greener) }
}

pub proof fn every_stem_bears_its_own_apple(apple: Apple) {
  claim apple.weight() < stem_strength(apple.ripeness)
}
