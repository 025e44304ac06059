// Measures how far a tree's limbs swing, for the tests of heaving, shaking and shivering.
import math { tau }
import ./hand { full_pull }
import ./happening { Happening }
import ./harvest { Harvest }
import ./harvest_steps { pull_to, shake, take_hold, upper_trunk }
import ./plane { xy }
import ./sway { Push, Sway, pose, tick }
import ./tempo { Notch, rate_of }
import ./tree { Curve, Rank, Spot, Tree }

pub type Shaker = steady_hand | pointer

// The least and the most of something that swings.
type Span { low: F64 = F64.infinity(), high: F64 = -F64.infinity() }

fn Span.include(edit self, value: F64) {
  self = Span { low: min(@low, value), high: max(@high, value) }
}

fn Span.half(self) -> F64 { (@high - @low) / 2.0 }

// How one limb has bent, and where its tip has been.
pub type Swing { rank: Rank, curl: Span = Span {}, x: Span = Span {}, y: Span = Span {} }

fn Swing.include(edit self, curve: Curve) {
  tip = curve.point(1.0)
  @curl.include(curve.curl)
  @x.include(tip.x)
  @y.include(tip.y)
}

// These are each way from the middle of the swing, in radians and in meters.
pub fn Swing.bend(self) -> F64 { @curl.half() }
pub fn Swing.travel(self) -> F64 { xy(@x.half(), @y.half()).length() }

pub data Response { swings: List<Swing>, happenings: List<Happening> = [] }

pub fn Response.most(self, rank: Rank, measure: fn(Swing) -> F64) -> F64 {
  @swings.filter(swing => swing.rank == rank).map(measure).max() else panic("no limb has that rank")
}

pub fn Response.has_fall(self) -> Bool {
  @happenings.any(happening => happening is :dropped(_) | :knocked_off(_))
}

// A tree that was laden when the hand took hold.
pub type Shaking { harvest: Harvest, shaker: Shaker, notch: Notch }

pub fn Shaking.new(seed: Int, grip: Spot, shaker: Shaker, notch: Notch) -> Shaking {
  var harvest = Harvest(seed)
  take_hold(edit harvest, grip)
  Shaking { harvest, shaker, notch }
}

fn Shaking.step(edit self) -> List<Happening> {
  if @shaker == :steady_hand { return shake(edit @harvest, @notch, tick) }

  // The pointer's strokes are as long as the hand can follow.
  across = @harvest.hand?.across else panic("the tree isn't held")
  reach = 1.5 * full_pull * (tau * rate_of(@notch) * @harvest.seconds).sin()
  pull_to(edit @harvest, across * reach)
  @harvest.advance(tick)
}

// Shakes on for `seconds`, and measures the limbs in the last `measured` of them.
pub fn Shaking.run(edit self, seconds: Int, measured: Int) -> Response {
  var response = Response { swings: @harvest.tree.limbs.map(limb => Swing { rank: limb.rank }) }
  for step in 0..seconds * 120 {
    response.happenings += @step()
    if step < (seconds - measured) * 120 { continue }
    for i, curve in @harvest.curves { response.swings[i].include(curve) }
  }

  response
}

// Both ends of the stretch of a limb that can be held.
pub const ends = [0.35, 1.0]

// The most that each limb bends, and the furthest that its tip strays, once a shake has settled.
pub data Reach { rank: Rank, bend: F64 = 0.0, travel: F64 = 0.0 }

// Pushes the trunk to and fro by a force alone, with no hand and no falling fruit.
pub fn shake_trunk(tree: Tree, rate: F64) -> List<Reach> {
  var sway = Sway(tree, tree.crop()), reaches = tree.limbs.map(limb => Reach { rank: limb.rank })

  // This is about as hard as a hand can pull.
  newtons = 0.17 * tree.limbs[0].stiffness()
  for step in 0..800 {
    force = xy(newtons * (tau * rate * F64(step) * tick).sin(), 0.0)
    sway.step(tree, [Push { spot: upper_trunk, force }])
    if step < 550 { continue }
    for i, curve in pose(tree, sway.bends) {
      travel = (curve.point(1.0) - tree.limbs[i].curve.point(1.0)).length()
      reaches[i].bend = max(reaches[i].bend, sway.bends[i].abs())
      reaches[i].travel = max(reaches[i].travel, travel)
    }
  }

  reaches
}
