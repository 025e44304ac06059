// What a player's hand does to the tree, measured on the limbs as they're drawn.
import math { tau }
import ./grow
import ./hand { Hand, full_pull }
import ./harvest { Harvest }
import ./happening { Happening }
import ./plane { Vector, xy }
import ./sway { tick }
import ./tempo { Notch, rate_of }
import ./tree { Curve, Rank, Ribbon, Spot, Tree }

type Shaker = steady_hand | pointer

// The least and the most of something that swings.
type Span { low: F64 = F64.infinity(), high: F64 = -F64.infinity() }

fn Span.include(edit self, value: F64) {
  self = Span { low: min(@low, value), high: max(@high, value) }
}

fn Span.half(self) -> F64 { (@high - @low) / 2.0 }

// How one limb has bent, and where its tip has been.
type Sweep { rank: Rank, curl: Span = Span {}, x: Span = Span {}, y: Span = Span {} }

fn Sweep.include(edit self, curve: Curve) {
  tip = curve.point(1.0)
  @curl.include(curve.curl)
  @x.include(tip.x)
  @y.include(tip.y)
}

// These are each way from the middle of the swing, in radians and in meters.
fn Sweep.bend(self) -> F64 { @curl.half() }
fn Sweep.travel(self) -> F64 { xy(@x.half(), @y.half()).length() }

type Response { sweeps: List<Sweep>, happenings: List<Happening> = [] }

fn Response.most(self, rank: Rank, measure: fn(Sweep) -> F64) -> F64 {
  @sweeps.filter(sweep => sweep.rank == rank).map(measure).max() else panic("no limb has that rank")
}

fn Response.has_fall(self) -> Bool {
  @happenings.any(happening => happening is :dropped(_) | :knocked_off(_))
}

// Shakes a laden tree, and measures its limbs from the second `from` until the second `until`.
fn shake(seed: Int, grip: Spot, shaker: Shaker, notch: Notch, from: Int, until: Int) -> Response {
  var harvest = Harvest(seed)
  var response = Response { sweeps: harvest.tree.limbs.map(limb => Sweep { rank: limb.rank }) }
  harvest.hand = Hand(harvest.tree, grip)
  for step in 0..until * 120 {
    if edit harvest.hand is some(holding) {
      // The pointer's strokes are as long as the hand can follow.
      stroke = holding.across * (1.5 * full_pull * (tau * rate_of(notch) * F64(step) * tick).sin())
      if shaker == :pointer {
        holding.move_by(stroke - holding.pull)
      } else {
        holding.keep_time(notch)
      }
    }

    response.happenings += harvest.advance(tick)
    if step < from * 120 { continue }
    for i, curve in harvest.curves { response.sweeps[i].include(curve) }
  }

  response
}

// Both ends of the stretch that can be held, on each limb that can be held.
fn grips_on(tree: Tree) -> List<Spot> {
  var grips = List<Spot>()
  for limb, wood in tree.limbs {
    if wood.rank is :trunk | :bough | :branch {
      grips += [Spot { limb, along: 0.35 }, Spot { limb, along: 1.0 }]
    }
  }

  grips
}

test "a slow heave from any grip rocks the trunk, and drops no fruit from a laden tree" {
  set_time_limit(120s)
  tree = grow.from_seed(each(1..=15))
  shaker = each(Shaker.steady_hand, Shaker.pointer)
  notch: Notch = each(0, 8)
  for grip in grips_on(tree) {
    response = shake(tree.seed, grip, shaker, notch, 3, 6)
    trunk = response.sweeps[0].bend()
    expect not response.has_fall()
    if tree.limbs[grip.limb].rank == :branch {
      // A branch gives way, and so passes on less of the heave.
      expect trunk > 0.015
    } else {
      expect trunk > 0.1

      // A pointer that goes past a full pull turns round sharply, which rings the twigs as well.
      if shaker == :steady_hand { expect trunk > response.most(:twig, Sweep.bend) }
    }
  }
}

test "a quick shiver from any grip reaches only the twigs, and drops no fruit from a laden tree" {
  set_time_limit(120s)
  tree = grow.from_seed(each(1..=15))
  shaker = each(Shaker.steady_hand, Shaker.pointer)

  // The caption calls it a shiver from notch 79, and the twigs answer best near 90.
  notch: Notch = each(79, 90, 96)
  for grip in grips_on(tree) {
    response = shake(tree.seed, grip, shaker, notch, 4, 5)
    twig = response.most(:twig, Sweep.bend)
    expect not response.has_fall()
    expect twig > 0.05 and response.sweeps[0].bend() < 0.004
    for rank in [Rank.trunk, :bough, :branch] {
      expect response.most(rank, Sweep.travel) < 0.035
        and response.most(rank, Sweep.bend) < twig / 5.0
    }
  }
}

test "the hand is strong enough to shake fruit off any branch that it holds by the tip" {
  tree = grow.from_seed(each(1..=15))
  for ribbon in Ribbon.all {
    var harvest = Harvest(tree.seed), has_shed = false
    harvest.hand = Hand(tree, Spot { limb: tree.branches[Int(ribbon)], along: 1.0 })
    for notch in 36..=78 {
      if edit harvest.hand is some(holding) { holding.keep_time(notch) }
      has_shed = harvest.advance(1.0)
        .any(happening => happening is :dropped(id) and tree.ribbon_of(id) == ribbon)
      if has_shed { break }
    }

    expect has_shed
  }
}
