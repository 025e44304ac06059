// Everything that happens at one tree, a tick at a time. It knows nothing of the page.
import ./apples { Apples }
import ./branches { Branch }
import ./crop { Crop, has_lost_none, is_later }
import ./cyclist { Cyclist }
import ./ear { Ear, Shake, hears_alike, knows_all_of }
import ./grow
import ./hand { Hand }
import ./happening { Happening }
import ./plane { Vector, xy }
import ./release { Release }
import ./round { Round, keeps_score, order_count }
import ./sway { Push, Sway, pose, tick }
import ./tactics { Lookout }
import ./tempo { Notch, notch_near }
import ./tree { Curve, Ribbon, Spot, Tree }

pub type Harvest {
  pub readonly tree: Frozen<Tree>,
  pub readonly crop: Crop,
  pub readonly apples: Apples,
  pub readonly ear: Ear,
  pub readonly cyclist: Cyclist = Cyclist(),
  // This is none in free picking.
  pub readonly round: Round?,
  // The limbs as they're bent now.
  pub readonly curves: List<Curve>,
  pub readonly seconds: F64 = 0.0,
  pub hand: Hand? = none,
  sway: Sway,
  // Each branch's own tempo under its full crop.
  laden_tempos: List<Notch>,
  // The limbs that are getting free, and the one that would if the hold ended now.
  releases: List<Release> = [],
  next_release: Release? = none,
  // Time that has passed on the page, but doesn't yet make up a tick.
  spare_seconds: F64 = 0.0,
}
  claim @tree.matches(@crop)
  // The limbs swing and sag by the fruit that the ledger has now, and are drawn as they're bent.
  claim @sway.bears(@tree, @crop)
  claim identical(@curves, pose(@tree, @sway.bends))
  // A round counts only apples that the ledger has in the basket, and overlooks none that falls.
  claim if @round is some(round) { round.agrees_with(@crop) }
  claim every method {
    if old @round is some(was) { @round is some(now) and keeps_score(was, now) }
  }
  claim every method { knows_all_of(@ear, old @ear) }
  claim every method { identical(@laden_tempos, old @laden_tempos) }
  claim every method { is_later(old @crop, @crop) }
  claim every method except [advance, step] { has_lost_none(old @crop, @crop) }

// `orders` are the branches that the cyclist will ask for.
pub fn Harvest.new(seed: Int, orders: [Ribbon; order_count]? = none) -> Harvest {
  claim result.laden_tempos == result.sway.branch_rates.map(notch_near)

  tree = grow.from_seed(seed)
  crop = tree.crop()
  sway = Sway(tree, crop)
  curves = pose(tree, sway.bends)
  apples = Apples(tree.fruit.map(fruit => tree.point(fruit.spur())))
  ear = Ear(tips_of(tree, curves))
  ribbons = List.filled_by(tree.fruit.size, id => tree.ribbon_of(id))
  round = orders.map(wanted => Round(wanted, ribbons))
  laden_tempos = sway.branch_rates.map(notch_near)
  Harvest { sway, laden_tempos, tree: Frozen.of(tree), crop, apples, ear, round, curves }
}

// The harvest that follows this one. It knows the rhythms found so far, if it's at the same tree.
pub fn Harvest.next(self, seed: Int, orders: [Ribbon; order_count]?) -> Harvest {
  claim result.tree.seed == seed
  claim if seed == @tree.seed { result.ear.found == @ear.found }
  claim if result.tree.seed != @tree.seed { result.ear.found.is_empty() }

  // Nothing else is carried over.
  spec fresh = Harvest(seed, orders: orders)
  claim hears_alike(result.ear, fresh.ear)
    and identical(Harvest { ..result, ear: fresh.ear }, fresh)

  var next = Harvest(seed, orders: orders)
  if seed == @tree.seed { next.ear = next.ear.remembering(@ear) }
  next
}

fn tips_of(tree: Tree, curves: [Curve]) -> List<Vector> {
  tree.branches.map(limb => curves[limb].point(1.0))
}

// Where a spot on the tree is now.
pub fn Harvest.point(self, spot: Spot) -> Vector { @curves[spot.limb].point(spot.along) }

pub fn Harvest.curve_of(self, ribbon: Ribbon) -> Curve { @curves[@tree.branches[Int(ribbon)]] }

pub fn Harvest.grip_near(self, point: Vector) -> Spot? { hand.grip_near(@tree, @curves, point) }

pub fn Harvest.branches(self) -> List<Branch> { branches.survey(@tree, @crop, @sway.resting_bends) }

// The tempo to show for a branch, once its rhythm is found. It's the one for a regrown tree, since
// the tempo that found it may be far enough off to shake another branch.
pub fn Harvest.found_tempo(self, ribbon: Ribbon) -> Notch? {
  claim if @ear.found.has(ribbon) {
    result == @laden_tempos.get(Int(ribbon))
  } else {
    result is none
  }

  if @ear.found.has(ribbon) { @laden_tempos[Int(ribbon)] } else { none }
}

// The branch that the open order is from.
pub fn Harvest.ordered(self) -> Ribbon? { @round?.open_order()?.ribbon }

// The branch that the hand is holding, if it isn't on the trunk or a bough.
fn Harvest.held(self) -> Ribbon? { @tree.limbs[try @hand?.spot.limb].ribbon }

// Each twig's tip, and how many radians a second it's turning at.
pub fn Harvest.twigs(self) -> List<(Vector, F64)> {
  var twigs = List<(Vector, F64)>()
  for i, limb in @tree.limbs {
    if limb.rank == :twig { twigs.push((@curves[i].point(1.0), @sway.speeds[i].abs())) }
  }

  twigs
}

// What the hand is doing, if it's keeping to a rhythm.
pub fn Harvest.shake(self) -> Shake? {
  Shake { notch: try @hand?.notch(), held: @held(), rhythms: @sway.branch_rates.map(notch_near) }
}

pub fn Harvest.advance(edit self, seconds: F64) -> List<Happening> {
  var happenings = List<Happening>()
  @spare_seconds += seconds
  while @spare_seconds >= tick {
    @spare_seconds -= tick
    happenings += @step()
  }

  happenings
}

// The stages of a tick, in their order.
fn Harvest.step(edit self) -> List<Happening> {
  // No tick leaves out the limbs or the stems.
  claim Sway.step.calls.size == 1 and Apples.swing.calls.size == 1

  // Each apple swings from the point on its own limb where the picture has it.
  claim every Apples.swing(_, _, points, _) returned _ {
    every id, fruit in @tree.fruit { identical(points[id], @point(fruit.spur())) }
  }

  var happenings = List<Happening>()
  @seconds += tick
  @move_limbs()
  @move_cyclist(edit happenings)

  // Once an apple has moved, Harvest's claims don't hold until the round and the limbs have caught
  // up with the ledger. So these stages work on fields, and can't be methods.
  (spurs, held) = (@spurs(), @held())
  has_broken = @apples.swing(edit @crop, spurs, edit happenings)
  @apples.fall(edit @crop, @cyclist, edit happenings)
  if edit @round is some(round) { round.follow(@crop, edit happenings, held) }
  if has_broken {
    @sway.relieve(@tree, @crop)
    thinned = @branches()
    @ripen(thinned)
    @note_bare(thinned)
  }

  finds = @listen(happenings)
  happenings + finds
}

fn Harvest.move_limbs(edit self) {
  pushes = @breeze() + @hand_pushes()
  @sway.step(@tree, pushes)
  @curves = pose(@tree, @sway.bends)
}

// A breath of wind on each branch, which is far too light to bring an apple down.
fn Harvest.breeze(self) -> List<Push> {
  @tree.branches.map(limb => {
    phase = @seconds - @tree.limbs[limb].curve.base.x * 0.6
    gust = (phase * 0.9).sin() + 0.6 * (phase * 2.3).sin()
    Push { spot: Spot { limb, along: 1.0 }, force: xy(1.3 * gust, 0.4 * gust) }
  })
}

// The end of a hold is noticed here, so that there's no way to end one with a snap.
fn Harvest.hand_pushes(edit self) -> List<Push> {
  is_same_hold = @hand is some(holding) and not holding.is_new()
  if not is_same_hold and @next_release.take() is some(release) { @releases.push(release) }

  var pushes = List<Push>()
  for edit release in @releases { pushes.push(release.push()) }
  @releases.retain(release => not release.is_over())
  if edit @hand is some(holding) {
    push = holding.push(@sway)
    @next_release = Release(push, @tree, @sway)
    pushes.push(push)
  }

  pushes
}

fn Harvest.move_cyclist(edit self, edit happenings: List<Happening>) {
  lookout = Lookout {
    cyclist: @cyclist,
    tree: @tree,
    crop: @crop,
    bodies: @apples.bodies,
    ear: @ear,
  }

  if lookout.next_stop(@round) is some(x) {
    if not @cyclist.is_called() { happenings.push(:bell_rang) }
    @cyclist.call_to(x)
  }

  @cyclist.ride()
}

// Where each apple's spur is now.
fn Harvest.spurs(self) -> List<Vector> { @tree.fruit.map(fruit => @point(fruit.spur())) }

// No rhythm could loosen the greenest apples, but thinning ripens those that are left. That's
// mostly so within a branch, and the tree as a whole joins in only once it's nearly bare.
fn Harvest.ripen(edit self, thinned: [Branch]) {
  off_tree = 1.0 - F64(@crop.tally().hanging) / F64(@crop.original_size)
  for branch in thinned {
    if branch.hanging == 0 { continue }
    ids = @tree.apples_on(branch.ribbon)
    off_branch = F64(ids.size - branch.hanging) / F64(ids.size - 1)
    least = (100.0 * max(off_branch, off_tree * off_tree)).to_int_clamped(0, 100)
    for id in ids { @crop.ripen(id, least) }
  }
}

fn Harvest.note_bare(edit self, thinned: [Branch]) {
  for branch in thinned {
    if branch.hanging == 0 { @ear.note_bare(branch.ribbon) }
  }
}

// Returns the rhythms that were found in this tick.
fn Harvest.listen(edit self, happenings: [Happening]) -> List<Happening> {
  shake = @shake()
  var finds = List<Happening>()
  if @ear.listen(tips_of(@tree, @curves), shake) is some(ribbon) {
    finds.push(:found_rhythm(ribbon))
  }

  for happening in happenings {
    if happening is :dropped(id) and @ear.note_drop(@tree.ribbon_of(id), shake) is some(ribbon) {
      finds.push(:found_rhythm(ribbon))
    }
  }

  finds
}
