// The ledger of one tree: where each apple is, and what each limb carries. The simulation can only
// report pulls and landings to it, so no mistake in the physics can break these rules.
import ./apple { Apple, Landing, Ripeness, stem_strength }
import ./load { Wood, fruit_beyond, has_parents_first, wood_beyond }

pub type Crop {
  pub readonly limbs: List<Wood>,
  pub readonly apples: List<Apple>,
  pub readonly loads: List<Int>,
  pub readonly original_size: Int,
}
  claim has_parents_first(@limbs) and @loads.size == @limbs.size
  claim every apple in @apples { apple.limb < @limbs.size }
  claim @apples.size == @original_size
  // Each limb carries exactly the wood and the fruit beyond it.
  claim every i in 0..@limbs.size {
    @loads[i] == wood_beyond(@limbs, @limbs.size, i) + fruit_beyond(@limbs, @apples, i)
  }
  // These two also bind any method that's added later.
  claim every method { is_later(old self, self) }
  claim every method except [pull] { has_lost_none(old self, self) }

// Whether `now` has the same wood and the same apples as `was`, and no apple has gone back a stage.
pub spec fn is_later(was: Crop, now: Crop) -> Bool {
  now.limbs == was.limbs
    and now.apples.size == was.apples.size
    and every id in 0..was.apples.size { apple.is_later(was.apples[id], now.apples[id]) }
}

// Whether all that hung in `was` still hangs, so that the limbs carry what they did.
pub spec fn has_lost_none(was: Crop, now: Crop) -> Bool {
  now.loads == was.loads and now.apples.size == was.apples.size and every id in 0..was.apples.size {
    (now.apples[id].place == :hanging) == (was.apples[id].place == :hanging)
  }
}

// Every apple starts on the tree, so making a new ledger is no way to bring one down.
pub fn Crop.new(take limbs: List<Wood>, take apples: List<Apple>) -> Crop {
  require has_parents_first(limbs) and apples.all(apple => apple.limb < limbs.size)
  proved require apples.all(apple => apple.place == :hanging)
  claim result.limbs == limbs and result.apples == apples

  Crop { loads: load.weigh(limbs, apples), original_size: apples.size, limbs, apples }
}

// Pulls on one apple's stem, and returns whether that broke it.
pub fn Crop.pull(edit self, id: Size, millinewtons: Int) -> Bool {
  require id < @apples.size
  spec was = (old @apples)[id]
  claim result == (was.place == :hanging and millinewtons > stem_strength(was.ripeness))
  claim if result { @apples[id] == Apple { ..was, place: :falling } }
  claim if not result { identical(self, old self) }
  claim differ_only_at(self, old self, id)

  // Losing an apple never makes a limb heavier.
  claim every i in 0..@loads.size { @loads[i] <= (old @loads)[i] }

  apple = @apples[id]
  if apple.place != :hanging or millinewtons <= stem_strength(apple.ripeness) { return false }
  load.add(edit @loads, @limbs, apple.limb, -apple.grams)
  @apples[id].place = :falling
  true
}

// Ends an apple's fall. One that isn't falling stays where it is.
pub fn Crop.gather(edit self, id: Size, landing: Landing) {
  require id < @apples.size
  spec was = (old @apples)[id]
  claim if was.place == :falling { @apples[id] == Apple { ..was, place: :gathered(landing) } }
  claim if was.place != :falling { identical(self, old self) }
  claim differ_only_at(self, old self, id)

  if @apples[id].place == :falling { @apples[id].place = :gathered(landing) }
}

// Brings an apple up to a ripeness, unless it's there already or has left the tree.
pub fn Crop.ripen(edit self, id: Size, least: Ripeness) {
  require id < @apples.size
  spec was = (old @apples)[id]
  claim if was.place == :hanging {
    @apples[id] == Apple { ..was, ripeness: max(was.ripeness, least) }
  }

  claim if was.place != :hanging { identical(self, old self) }
  claim differ_only_at(self, old self, id)

  if @apples[id].place == :hanging and @apples[id].ripeness < least { @apples[id].ripeness = least }
}

spec fn differ_only_at(a: Crop, b: Crop, id: Int) -> Bool {
  a.limbs == b.limbs
    and a.original_size == b.original_size
    and every other in 0..a.apples.size { other == id or a.apples[other] == b.apples[other] }
}

pub data Tally { hanging: Int = 0, falling: Int = 0, in_basket: Int = 0, in_grass: Int = 0 }

pub fn Tally.gathered(self) -> Int { @in_basket + @in_grass }

pub fn Crop.tally(self) -> Tally {
  // Hanging, falling and gathered apples add up to the original crop.
  claim result.hanging + result.falling + result.gathered() == @original_size
  claim result.hanging == @apples.count(apple => apple.place == :hanging)
  claim result.falling == @apples.count(apple => apple.place == :falling)
  claim result.in_basket == @apples.count(apple => apple.place == :gathered(:basket))
  claim result.in_grass == @apples.count(apple => apple.place == :gathered(:grass))

  var tally = Tally {}
  for at, apple in @apples {
    invariant tally.hanging + tally.falling + tally.in_basket + tally.in_grass == at

    match apple.place {
      :hanging => tally.hanging += 1
      :falling => tally.falling += 1
      :gathered(:basket) => tally.in_basket += 1
      :gathered(:grass) => tally.in_grass += 1
    }
  }

  tally
}
