// Everything that happens at one tree, a tick at a time. It knows nothing of the page.
import ./apples { Apples, Happening }
import ./branches { Branch }
import ./crop { Crop }
import ./grow
import ./hand { Hand }
import ./plane { Vector, xy }
import ./sway { Push, Sway, pose, tick }
import ./tree { Curve, Ribbon, Spot, Tree }

pub type Harvest {
  pub readonly tree: Frozen<Tree>,
  pub readonly crop: Crop,
  pub readonly apples: Apples,
  // The limbs as they're bent now.
  pub readonly curves: List<Curve>,
  pub readonly seconds: F64 = 0.0,
  pub hand: Hand? = none,
  sway: Sway,
  // Time that has passed on the page, but doesn't yet make up a tick.
  spare_seconds: F64 = 0.0,
}

pub fn Harvest.new(seed: Int) -> Harvest {
  tree = grow.from_seed(seed)
  crop = tree.crop()
  curves = tree.limbs.map(limb => limb.curve)
  apples = Apples(tree.fruit.map(fruit => tree.point(fruit.spur())))
  Harvest { sway: Sway(tree, crop), tree: Frozen.of(tree), crop, apples, curves }
}

// Where a spot on the tree is now.
pub fn Harvest.point(self, spot: Spot) -> Vector { @curves[spot.limb].point(spot.along) }

pub fn Harvest.curve_of(self, ribbon: Ribbon) -> Curve { @curves[@tree.branches[Int(ribbon)]] }

pub fn Harvest.grip_near(self, point: Vector) -> Spot? { hand.grip_near(@tree, @curves, point) }

pub fn Harvest.branches(self) -> List<Branch> { branches.survey(@tree, @crop, @sway.resting_bends) }

pub fn Harvest.advance(edit self, seconds: F64) -> List<Happening> {
  var happenings = List<Happening>()
  @spare_seconds += seconds
  while @spare_seconds >= tick {
    @spare_seconds -= tick
    @seconds += tick
    @move_limbs()
    @move_apples(edit happenings)
  }

  happenings
}

fn Harvest.move_limbs(edit self) {
  var pushes = @breeze()
  if edit @hand is some(holding) { pushes.push(holding.push(@sway)) }
  @sway.step(@tree, pushes)
  @curves = pose(@tree, @sway.bends)
}

fn Harvest.move_apples(edit self, edit happenings: List<Happening>) {
  load_before = @crop.loads[0]
  spurs = @tree.fruit.map(fruit => @point(fruit.spur()))
  @apples.swing(edit @crop, spurs, edit happenings)
  @apples.fall(edit @crop, edit happenings)
  if @crop.loads[0] == load_before { return }
  @sway.relieve(@tree, @crop)

  // No rhythm could loosen the greenest apples, but a tree ripens the rest as its crop is thinned.
  @crop.ripen(100 - 100 * @crop.tally().hanging / @crop.original_size)
}

// A breath of wind on each branch, which is far too light to bring an apple down.
fn Harvest.breeze(self) -> List<Push> {
  @tree.branches.map(limb => {
    phase = @seconds - @tree.limbs[limb].curve.base.x * 0.6
    gust = (phase * 0.9).sin() + 0.6 * (phase * 2.3).sin()
    Push { spot: Spot { limb, along: 1.0 }, force: xy(1.3 * gust, 0.4 * gust) }
  })
}
