// What a regrown tree keeps, on real trees and without the page.
import random
import ./happening { Happening }
import ./harvest { Harvest }
import ./harvest_steps { first_bough, keep_time, own_notches, shake, take_hold, trunk, with_orders }
import ./orchard { TreeNumber, orders_at }
import ./sway { tick }
import ./tree { Ribbon }

// A round that's left in mid-shake, once the rhythms of Gold and White have been found.
fn scouted(number: TreeNumber) -> Harvest {
  var harvest = with_orders(number)
  notches = own_notches(harvest)
  for ribbon in [Ribbon.gold, :white] {
    take_hold(edit harvest, trunk)
    _ = shake(edit harvest, notches[Int(ribbon)], 9.0)
    expect harvest.ear.found.has(ribbon)
  }

  harvest
}

test "the rhythms outlast any number of regrowings, but not a visit to another tree" {
  set_time_limit(120s)
  number: TreeNumber = each(1..=15)
  first = scouted(number)
  regrown = first.next(number, none).next(number, orders_at(number))
  expect regrown.ear.found == first.ear.found
  expect regrown.ear.answers == Harvest(number).ear.answers
  for other in 1..=15 {
    if other == number { continue }
    away = regrown.next(other, none)
    expect away.ear.found.is_empty() and away.next(number, none).ear.found.is_empty()
  }
}

fn is_known(happening: Happening, earlier: Harvest) -> Bool {
  happening is :found_rhythm(ribbon) and earlier.ear.found.has(ribbon)
}

test "a regrown tree plays tick for tick as a new one, but finds no rhythm a second time" {
  set_time_limit(120s)
  number: TreeNumber = each(1..=15)
  orders = each(none, some(orders_at(number)))
  earlier = scouted(number)
  var regrown = earlier.next(number, orders), fresh = Harvest(number, orders: orders)
  var rng = random.new(number), notches = own_notches(fresh), found_again = 0
  rng.shuffle(edit notches)
  for notch in notches + notches {
    take_hold(edit fresh, [trunk, first_bough][rng.below(2)])
    keep_time(edit fresh, notch + rng.between(-1, 1))
    regrown.hand = fresh.hand
    for _ in 0..rng.between(400, 900) {
      happenings = fresh.advance(tick)
      expect regrown.advance(tick) == happenings.filter(it => not is_known(it, earlier))
      expect regrown.curves == fresh.curves and regrown.cyclist == fresh.cyclist
      expect regrown.crop == fresh.crop and regrown.round == fresh.round
      found_again += happenings.count(it => is_known(it, earlier))
    }
  }

  expect found_again > 0 and regrown.ear.answers == fresh.ear.answers
  for ribbon in Ribbon.all {
    expect regrown.found_tempo(ribbon)
      == (earlier.found_tempo(ribbon) else fresh.found_tempo(ribbon))
  }
}
