// Eight apples to a branch, so that Blue has 0 to 7, Gold 8 to 15, Pink 16 to 23, White 24 to 31
// and Violet 32 to 39.
const laden = List.filled_by(40, id => Ribbon.all[id / 8])
const wanted = [Ribbon.blue, Ribbon.white, Ribbon.gold]

fn Round.shake_off(edit self, first: Size, last: Size, held: Ribbon? = none) {
  for id in first..=last { @note_break(id, false, held) }
}

fn Round.land(edit self, first: Size, last: Size, landing: Landing) {
  for id in first..=last { @note_landing(id, landing) }
}

fn Round.catch_all(edit self, first: Size, last: Size, held: Ribbon? = none) {
  @shake_off(first, last, held: held)
  @land(first, last, :basket)
}

test "three clean orders, for 4, 5 and 6 apples, earn nine stars" {
  var round = Round(wanted, laden)
  expect round.open_order() == Order { ribbon: :blue, asked: 4 }
  round.catch_all(0, 3)
  expect round.open_order() == Order { ribbon: :white, asked: 5 }
  round.catch_all(24, 28)
  expect round.open_order() == Order { ribbon: :gold, asked: 6 }
  round.catch_all(8, 13)
  expect round.is_over() and round.open_order() is none and round.stars() == 9
}

test "an order's own apple counts once it's in the basket, shaken or knocked, and only once" {
  var round = Round(wanted, laden)
  round.note_break(0, each(false, true), none)
  round.shake_off(1, 1)
  expect round.awaits(0) and round.orders[0].count == 0
  round.land(1, 1, :grass)
  round.land(0, 1, :basket)
  round.catch_all(0, 1)
  expect round.orders[0] == Order { ribbon: :blue, asked: 4, count: 1 }
}

test "a stray is shaken, not knocked, off a branch that no order so far has named" {
  var round = Round(wanted, laden)
  round.shake_off(16, 16)
  round.shake_off(24, 24)
  round.note_break(32, true, none)
  expect round.orders[0].strays == 2 and not round.awaits(24)
  round.catch_all(0, 3)
  round.land(24, 24, :basket)
  round.shake_off(4, 7)
  expect round.orders[0].stars() == 2 and round.orders[1] == Order { ribbon: :white, asked: 5 }
}

test "holding the ordered branch costs a star only if an apple that came off then is counted" {
  var round = Round(wanted, laden)
  (landing, stars) = each((Landing.basket, 2), (Landing.grass, 3))
  round.shake_off(0, 1, held: :blue)
  round.land(0, 0, landing)
  round.catch_all(2, 5, held: :pink)
  round.land(1, 1, :basket)
  expect round.orders[0].count == 4 and round.orders[0].stars() == stars
}

test "an order is missed by the landing that leaves it too few" {
  var round = Round(wanted, laden)
  round.catch_all(0, 0)
  round.shake_off(1, 6)
  round.land(1, 4, :grass)
  expect round.closed == 0
  round.land(5, 5, :grass)
  round.land(6, 6, :basket)
  expect round.closed == 1 and round.orders[0].count == 1 and round.stars() == 0
}

test "an order is missed as it opens, even if its branch's apples are still in the air" {
  var round = Round(wanted, laden)
  (last, closed) = each((26, 1), (27, 2))
  round.shake_off(24, last)
  round.catch_all(0, 3)
  expect round.closed == closed
}

expect Round(wanted, []).is_over() and Round(wanted, []).stars() == 0

test "nothing changes a round that's over" {
  var round = Round(wanted, laden)
  round.shake_off(8, 15)
  round.shake_off(24, 31)
  round.catch_all(0, 3)
  before = copy round.orders
  round.catch_all(0, 39)
  expect round.is_over() and round.orders == before and round.stars() == 2
}
