// What a player's hand does to the tree, measured on the limbs as they're drawn.
import math { tau }
import ./grow
import ./hand { full_pull }
import ./happening { Happening }
import ./harvest { Harvest }
import ./harvest_steps {
  grips_on, on_branch, own_rates, pull_to, shake, take_hold, trunk, upper_trunk,
}
import ./plane { xy }
import ./sway { tick }
import ./tempo { Notch, rate_of }
import ./tree { Curve, Rank, Ribbon, Spot, Tree }

type Shaker = steady_hand | pointer

// The least and the most of something that swings.
type Span { low: F64 = F64.infinity(), high: F64 = -F64.infinity() }

fn Span.include(edit self, value: F64) {
  self = Span { low: min(@low, value), high: max(@high, value) }
}

fn Span.half(self) -> F64 { (@high - @low) / 2.0 }

// How one limb has bent, and where its tip has been.
type Swing { rank: Rank, curl: Span = Span {}, x: Span = Span {}, y: Span = Span {} }

fn Swing.include(edit self, curve: Curve) {
  tip = curve.point(1.0)
  @curl.include(curve.curl)
  @x.include(tip.x)
  @y.include(tip.y)
}

// These are each way from the middle of the swing, in radians and in meters.
fn Swing.bend(self) -> F64 { @curl.half() }
fn Swing.travel(self) -> F64 { xy(@x.half(), @y.half()).length() }

type Response { swings: List<Swing>, happenings: List<Happening> = [] }

fn Response.most(self, rank: Rank, measure: fn(Swing) -> F64) -> F64 {
  @swings.filter(swing => swing.rank == rank).map(measure).max() else panic("no limb has that rank")
}

fn Response.has_fall(self) -> Bool {
  @happenings.any(happening => happening is :dropped(_) | :knocked_off(_))
}

// A tree that was laden when the hand took hold.
type Shaking { harvest: Harvest, shaker: Shaker, notch: Notch }

fn Shaking.new(seed: Int, grip: Spot, shaker: Shaker, notch: Notch) -> Shaking {
  var harvest = Harvest(seed)
  take_hold(edit harvest, grip)
  Shaking { harvest, shaker, notch }
}

fn Shaking.step(edit self) -> List<Happening> {
  if @shaker == :steady_hand { return shake(edit @harvest, @notch, tick) }

  // The pointer's strokes are as long as the hand can follow.
  across = @harvest.hand?.across else panic("the tree isn't held")
  reach = 1.5 * full_pull * (tau * rate_of(@notch) * @harvest.seconds).sin()
  pull_to(edit @harvest, across * reach)
  @harvest.advance(tick)
}

// Shakes on for `seconds`, and measures the limbs in the last `measured` of them.
fn Shaking.run(edit self, seconds: Int, measured: Int) -> Response {
  var response = Response { swings: @harvest.tree.limbs.map(limb => Swing { rank: limb.rank }) }
  for step in 0..seconds * 120 {
    response.happenings += @step()
    if step < (seconds - measured) * 120 { continue }
    for i, curve in @harvest.curves { response.swings[i].include(curve) }
  }

  response
}

// Both ends of the stretch of a limb that can be held.
const ends = [0.35, 1.0]

test "a slow heave from any grip rocks the trunk, and drops no fruit from a laden tree" {
  set_time_limit(120s)
  tree = grow.from_seed(each(1..=15))
  shaker = each(Shaker.steady_hand, Shaker.pointer)
  notch: Notch = each(0, 8)
  for grip in grips_on(tree, ends) {
    var shaking = Shaking(tree.seed, grip, shaker, notch)
    response = shaking.run(6, 3)
    rock = response.swings[0].bend()
    expect not response.has_fall()
    if tree.limbs[grip.limb].rank == :branch {
      // A branch gives way, and so passes on less of the heave.
      expect rock > 0.015
    } else {
      expect rock > 0.1

      // A pointer that goes past a full pull turns round sharply, which rings the twigs as well.
      if shaker == :steady_hand { expect rock > response.most(:twig, Swing.bend) }
    }
  }
}

test "a quick shiver from any grip reaches only the twigs, and drops no fruit from a laden tree" {
  set_time_limit(120s)
  tree = grow.from_seed(each(1..=15))
  shaker = each(Shaker.steady_hand, Shaker.pointer)

  // The caption calls it a shiver from notch 79, and the twigs answer best near 90.
  notch: Notch = each(79, 90, 96)
  for grip in grips_on(tree, ends) {
    var shaking = Shaking(tree.seed, grip, shaker, notch)
    response = shaking.run(5, 1)
    twig = response.most(:twig, Swing.bend)
    expect not response.has_fall()
    expect twig > 0.05 and response.swings[0].bend() < 0.004
    for rank in [Rank.trunk, :bough, :branch] {
      expect response.most(rank, Swing.travel) < 0.035
        and response.most(rank, Swing.bend) < twig / 5.0
    }
  }
}

test "the hand is strong enough to shake fruit off any branch that it holds by the tip" {
  tree = grow.from_seed(each(1..=15))
  for ribbon in Ribbon.all {
    var harvest = Harvest(tree.seed), has_shed = false
    take_hold(edit harvest, on_branch(tree, ribbon, 1.0))
    for notch in 36..=78 {
      has_shed = shake(edit harvest, notch, 1.0)
        .any(happening => happening is :dropped(id) and tree.ribbon_of(id) == ribbon)
      if has_shed { break }
    }

    expect has_shed
  }
}

// The branch, if there is one, that sheds fruit in eight seconds while the rest barely stir. They
// must shed none, and their tips must swing under 0.45 as far as its own does, and under 16 cm.
fn singled_out(tree: Tree, grip: Spot, notch: Notch) -> Ribbon? {
  var shaking = Shaking(tree.seed, grip, :steady_hand, notch)
  var travels = List.filled(tree.branches.size, 0.0), shedders = List<Ribbon>()

  // Taking a second at a time keeps most of a branch's rise from counting as swing.
  for _ in 0..8 {
    response = shaking.run(1, 1)
    for i, limb in tree.branches { travels[i] = max(travels[i], response.swings[limb].travel()) }
    for happening in response.happenings {
      if happening is :dropped(id) { shedders.push(tree.ribbon_of(id)) }
    }
  }

  ribbon = try shedders.first()
  most = min(0.45 * travels[Int(ribbon)], 0.16)
  if shedders.any(other => other != ribbon) { return none }
  if Ribbon.all.any(other => other != ribbon and travels[Int(other)] >= most) { return none }
  ribbon
}

test "each branch has a rhythm that loosens its fruit while the rest barely stir, from any bough" {
  set_time_limit(120s)
  tree = grow.from_seed(each(1..=15))
  var notches = Map<Ribbon, List<Notch>>()
  for notch in 36..=76 {
    ribbon = singled_out(tree, upper_trunk, notch) else continue
    notches.get_or_insert(ribbon, []).push(notch)
  }

  expect notches.size == 5

  // A rhythm belongs to its branch, so one that works from the trunk works from each bough.
  var misses = List<(Size, Ribbon)>()
  for limb, wood in tree.limbs {
    if wood.rank != :bough { continue }
    for ribbon, tempos in notches {
      if not tempos.any(notch => singled_out(tree, Spot { limb, along: 0.8 }, notch) == ribbon) {
        misses.push((limb, ribbon))
      }
    }
  }

  // The one exception in the orchard is tree 7's Violet, from the bough that it grows on.
  fork = tree.limbs[tree.branches[Int(Ribbon.violet)]].fork else panic("a branch has no fork")
  expect misses == if tree.seed == 7 { [(fork.limb, Ribbon.violet)] } else { [] }
}

type Stroke = smooth | abrupt

// Shakes the trunk by hand at `pitch` times a branch's rate, which quickens as it lightens. Returns
// whether that finds its rhythm and brings down `apples` of its fruit within eight seconds.
fn wakes(take harvest: Harvest, ribbon: Ribbon, stroke: Stroke, pitch: F64, apples: Int) -> Bool {
  take_hold(edit harvest, trunk)
  ids = harvest.tree.apples_on(ribbon)
  var phase = 0.0, rate = 0.0, load = 0
  while harvest.seconds < 8.0 {
    if harvest.crop.loads[0] != load {
      load = harvest.crop.loads[0]
      rate = pitch * own_rates(harvest)[Int(ribbon)]
    }

    phase += tau * rate * tick
    reach = if stroke == :smooth { phase.sin() } else { phase.sin().sign() }
    pull_to(edit harvest, xy(full_pull * reach, 0.0))
    _ = harvest.advance(tick)
    fallen = ids.count(id => harvest.crop.apples[id].place != :hanging)
    if fallen >= apples and harvest.ear.found.has(ribbon) { return true }
  }

  false
}

test "shaking by hand from 74 a minute finds White's rhythm and strips it, smoothly or abruptly" {
  laden = Harvest(1)
  rate = own_rates(laden)[Int(Ribbon.white)]
  expect wakes(laden, :white, each(Stroke.all), 74.0 / 60.0 / rate, 9)
}

test "every rhythm can be found by hand, and soon brings fruit down, smoothly or abruptly" {
  set_time_limit(120s)
  laden = Harvest(each(1..=15))
  stroke = each(Stroke.all)
  for ribbon in Ribbon.all {
    expect [1.0, 1.03, 0.97, 1.06, 0.94].any(pitch => wakes(laden, ribbon, stroke, pitch, 3))
  }
}
