import ./harvest { Harvest }
import ./harvest_steps {
  first_bough, is_beneath, keep_time, round_of, shake, take_hold, upper_trunk, with_orders,
}
import ./order { Order }
import ./sway { tick }

test "without orders, the cyclist rides up and down under a tree at rest" {
  var harvest = Harvest(13), alone = Cyclist()
  for _ in 0..2400 {
    alone.ride()
    expect harvest.advance(tick) == [] and harvest.cyclist == alone
  }
}

test "the cyclist rides on by while a heave moves every branch" {
  var harvest = Harvest(each(1..=15))
  take_hold(edit harvest, upper_trunk)
  expect not shake(edit harvest, 8, 12.0).has(:bell_rang)
}

test "the cyclist waits beneath the ordered branch, however long that takes" {
  var harvest = with_orders(1)
  _ = harvest.advance(5.0)
  x = harvest.cyclist.x
  expect is_beneath(harvest, :blue) and harvest.crop.tally().hanging == 41
  expect harvest.advance(60.0) == [] and harvest.cyclist.x.is_near(x, 0.01)
  expect round_of(harvest).open_order() == Order { ribbon: :blue, asked: 4 }
}

test "the cyclist doesn't stir for strays" {
  var harvest = with_orders(1)
  _ = harvest.advance(5.0)
  x = harvest.cyclist.x
  take_hold(edit harvest, first_bough)
  keep_time(edit harvest, each(41, 57, 64, 71))
  for _ in 0..1200 {
    _ = harvest.advance(tick)
    expect harvest.cyclist.x.is_near(x, 0.01)
  }

  expect round_of(harvest).orders[0].strays >= 7
}
