// Rounds of orders on real trees, without the page.
import ./hand { Hand }
import ./happening { Happening }
import ./harvest { Harvest }
import ./order { Order }
import ./round { Round }
import ./sway { tick }
import ./tempo { Notch, notch_near }
import ./tree { Ribbon, Spot }

const first_bough = Spot { limb: 1, along: 0.7 }

fn first_tree() -> Harvest { Harvest(1, orders: [:blue, :white, :gold]) }

fn round_of(harvest: Harvest) -> Round { harvest.round else panic("it has no orders") }

// Shakes for ten seconds, and waits for three.
fn shake_at(edit harvest: Harvest, per_minute: Int, grip: Spot = first_bough) -> List<Happening> {
  harvest.hand = Hand(harvest.tree, grip)
  if edit harvest.hand is some(holding) { holding.keep_time(notch_near(F64(per_minute) / 60.0)) }
  happenings = harvest.advance(10.0)
  harvest.hand = none
  happenings + harvest.advance(3.0)
}

// How many of a branch's apples were shaken off, and how many were knocked off.
fn falls(harvest: Harvest, happenings: [Happening], ribbon: Ribbon) -> (Int, Int) {
  ids = harvest.tree.apples_on(ribbon)
  (ids.count(id => happenings.has(:dropped(id))), ids.count(id => happenings.has(:knocked_off(id))))
}

fn is_beneath(harvest: Harvest, ribbon: Ribbon) -> Bool {
  places =
    harvest.tree.apples_on(ribbon).map(id => harvest.tree.point(harvest.tree.fruit[id].spur()).x)
  places.any(x => x < harvest.cyclist.x) and places.any(x => x > harvest.cyclist.x)
}

test "case 1: the cyclist waits beneath Blue, however long that takes" {
  var harvest = first_tree()
  _ = harvest.advance(5.0)
  x = harvest.cyclist.x
  expect is_beneath(harvest, :blue) and harvest.crop.tally().hanging == 41
  expect harvest.advance(60.0) == [] and harvest.cyclist.x.is_near(x, 0.01)
  expect round_of(harvest).open_order() == Order { ribbon: :blue, asked: 4 }
}

test "case 2: all four of Blue's apples are caught, however long the wait before" {
  set_time_limit(120s)
  var harvest = first_tree()
  _ = harvest.advance(0.37 * F64(each(0..40)))
  happenings = shake_at(edit harvest, 93)
  expect falls(harvest, happenings, :blue) == (3, 1) and harvest.crop.tally().in_basket == 4
  expect happenings.filter(happening => happening is :closed_order(_, _))
    == [:closed_order(0, Order { ribbon: :blue, asked: 4, count: 4 })]
  expect round_of(harvest).open_order() == Order { ribbon: :white, asked: 5 }
  expect is_beneath(harvest, :white)
}

test "case 3: what White knocks off Violet, and drops after it's filled, isn't a stray" {
  set_time_limit(120s)
  var harvest = first_tree()
  _ = harvest.advance(0.7 * F64(each(0..10)))
  _ = shake_at(edit harvest, 93)
  happenings = shake_at(edit harvest, 74)
  expect falls(harvest, happenings, :violet).1 > 0 and harvest.branches()[3].hanging == 0
  expect round_of(harvest).open_order() == Order { ribbon: :gold, asked: 6 }
  _ = shake_at(edit harvest, 143)
  expect round_of(harvest).is_over() and round_of(harvest).stars() == 9
}

test "case 4: Pink's seven apples are strays, and cost Blue a star" {
  set_time_limit(120s)
  var harvest = first_tree()
  _ = harvest.advance(0.7 * F64(each(0..10)))
  _ = shake_at(edit harvest, 117)
  expect round_of(harvest).open_order() == Order { ribbon: :blue, asked: 4, strays: 7 }
  _ = shake_at(edit harvest, 93)
  expect round_of(harvest).orders[0].stars() == 2
  expect round_of(harvest).open_order() == Order { ribbon: :white, asked: 5 }
}

test "case 5: a branch that was stripped too early is missed as it opens" {
  set_time_limit(120s)
  var harvest = first_tree()
  _ = harvest.advance(0.7 * F64(each(0..10)))
  happenings = shake_at(edit harvest, 74)
  expect falls(harvest, happenings, :violet).1 > 0 and round_of(harvest).orders[0].strays == 9
  _ = shake_at(edit harvest, 93)
  expect round_of(harvest).open_order() == Order { ribbon: :gold, asked: 6 }
  _ = shake_at(edit harvest, 143)
  expect round_of(harvest).orders.map(order => order.stars()) == [2, 0, 3]
}

test "case 6: shaking Blue by Blue itself fills its order, with two stars" {
  set_time_limit(120s)
  var harvest = first_tree()
  _ = harvest.advance(0.7 * F64(each(0..10)))
  _ = shake_at(edit harvest, 93, grip: Spot { limb: harvest.tree.branches[0], along: 0.7 })
  expect harvest.branches()[0].hanging == 0
  expect round_of(harvest).orders[0] == Order { ribbon: :blue, asked: 4, count: 4, was_held: true }
  expect round_of(harvest).stars() == 2
}

test "the cyclist doesn't stir for strays" {
  var harvest = first_tree()
  _ = harvest.advance(5.0)
  x = harvest.cyclist.x
  harvest.hand = Hand(harvest.tree, first_bough)
  if edit harvest.hand is some(holding) { holding.keep_time(each(41, 57, 64, 71)) }
  for _ in 0..1200 {
    _ = harvest.advance(tick)
    expect harvest.cyclist.x.is_near(x, 0.01)
  }

  expect round_of(harvest).orders[0].strays >= 7
}
