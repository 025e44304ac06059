// Rounds of orders on real trees, without the page.
import ./happening { Happening }
import ./harvest { Harvest }
import ./harvest_steps {
  first_bough, is_beneath, on_branch, own_notches, round_of, shake_at, sweep, take_hold,
  with_orders,
}
import ./order { Order }
import ./tempo { per_minute }
import ./tree { Ribbon }

// How many of a branch's apples were shaken off, and how many were knocked off.
fn falls(harvest: Harvest, happenings: [Happening], ribbon: Ribbon) -> (Int, Int) {
  ids = harvest.tree.apples_on(ribbon)
  (ids.count(id => happenings.has(:dropped(id))), ids.count(id => happenings.has(:knocked_off(id))))
}

test "all four of Blue's apples are caught, however long the wait before" {
  set_time_limit(120s)
  var harvest = with_orders(1)
  _ = harvest.advance(0.37 * F64(each(0..40)))
  happenings = shake_at(edit harvest, 93)
  expect falls(harvest, happenings, :blue) == (3, 1) and harvest.crop.tally().in_basket == 4
  expect happenings.filter(happening => happening is :closed_order(_, _))
    == [:closed_order(0, Order { ribbon: :blue, asked: 4, count: 4 })]
  expect round_of(harvest).open_order() == Order { ribbon: :white, asked: 5 }
  expect is_beneath(harvest, :white)
}

test "what White knocks off Violet, and drops after it's filled, isn't a stray" {
  set_time_limit(120s)
  var harvest = with_orders(1)
  _ = harvest.advance(0.7 * F64(each(0..10)))
  _ = shake_at(edit harvest, 93)
  happenings = shake_at(edit harvest, 74)
  expect falls(harvest, happenings, :violet).1 > 0 and harvest.branches()[3].hanging == 0
  expect round_of(harvest).open_order() == Order { ribbon: :gold, asked: 6 }
  _ = shake_at(edit harvest, 143)
  expect round_of(harvest).is_over() and round_of(harvest).stars() == 9
}

test "Pink's seven apples are strays, and cost Blue a star" {
  set_time_limit(120s)
  var harvest = with_orders(1)
  _ = harvest.advance(0.7 * F64(each(0..10)))
  _ = shake_at(edit harvest, 117)
  expect round_of(harvest).open_order() == Order { ribbon: :blue, asked: 4, strays: 7 }
  _ = shake_at(edit harvest, 93)
  expect round_of(harvest).orders[0].stars() == 2
  expect round_of(harvest).open_order() == Order { ribbon: :white, asked: 5 }
}

test "a branch that was stripped too early is missed as it opens" {
  set_time_limit(120s)
  var harvest = with_orders(1)
  _ = harvest.advance(0.7 * F64(each(0..10)))
  happenings = shake_at(edit harvest, 74)
  expect falls(harvest, happenings, :violet).1 > 0 and round_of(harvest).orders[0].strays == 9
  _ = shake_at(edit harvest, 93)
  expect round_of(harvest).open_order() == Order { ribbon: :gold, asked: 6 }
  _ = shake_at(edit harvest, 143)
  expect round_of(harvest).orders.map(order => order.stars()) == [2, 0, 3]
}

test "shaking Blue by Blue itself fills its order, with two stars" {
  set_time_limit(120s)
  var harvest = with_orders(1)
  _ = harvest.advance(0.7 * F64(each(0..10)))
  _ = shake_at(edit harvest, 93, grip: on_branch(harvest.tree, :blue, 0.7))
  expect harvest.branches()[0].hanging == 0
  expect round_of(harvest).orders[0] == Order { ribbon: :blue, asked: 4, count: 4, was_held: true }
  expect round_of(harvest).stars() == 2
}

// The tempos of a tree's three ordered branches, under the full crop.
fn ordered_tempos(harvest: Harvest) -> List<Int> {
  notches = own_notches(harvest)
  round_of(harvest).orders.map(order => per_minute(notches[Int(order.ribbon)]))
}

expect ordered_tempos(with_orders(1)) == [93, 74, 143]

test "each tree's orders are from three branches, which aren't in order of tempo" {
  harvest = with_orders(each(1..=15))
  [first, second, third] = ordered_tempos(harvest) else panic("there aren't three orders")
  expect second > max(first, third) or second < min(first, third)
  expect first != third and round_of(harvest).closed == 0
  expect round_of(harvest).orders.map(order => order.asked) == [4, 5, 6]
}

test "on every tree, the steady hand earns nine stars at the branches' own tempos" {
  set_time_limit(120s)
  var harvest = with_orders(each(1..=15))
  _ = harvest.advance(each(0.0, 0.8, 2.5, 7.0, 46.01))
  for tempo in ordered_tempos(harvest) {
    _ = shake_at(edit harvest, tempo)
    if harvest.ordered() is some(next) { expect is_beneath(harvest, next) }
  }

  expect round_of(harvest).is_over() and round_of(harvest).stars() == 9
}

test "a blind sweep of the slider, either way, earns at most five stars" {
  set_time_limit(120s)
  var harvest = with_orders(each(1..=15))
  (first, last) = each((36, 78), (78, 36))
  take_hold(edit harvest, first_bough)
  _ = sweep(edit harvest, first, last, 1.5)
  expect round_of(harvest).stars() <= 5
}
