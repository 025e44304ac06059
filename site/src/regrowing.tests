// What a regrown tree keeps, and what another tree or a reload forgets.
import random
import test_tabs { css, wait }
import ./happening { Happening }
import ./harvest { Harvest }
import ./harvest_steps { first_bough, keep_time, own_notches, shake, take_hold, trunk, with_orders }
import ./orchard { TreeNumber, orders_at }
import ./page_steps {
  counts, dialog_titles, found_tempos, grip_branch, has_no_rhythms, is_chart_empty, open_small,
  records_in_orchard, scout_blue, shake_at, walk_to,
}
import ./sway { tick }
import ./tree { Ribbon }

// A round that's left in mid-shake, once the rhythms of Gold and White have been found.
fn scouted(number: TreeNumber) -> Harvest {
  var harvest = with_orders(number)
  notches = own_notches(harvest)
  for ribbon in [Ribbon.gold, :white] {
    take_hold(edit harvest, trunk)
    _ = shake(edit harvest, notches[Int(ribbon)], 9.0)
    expect harvest.ear.found.has(ribbon)
  }

  harvest
}

test "the rhythms outlast any number of regrowings, but not a visit to another tree" {
  set_time_limit(120s)
  number: TreeNumber = each(1..=15)
  first = scouted(number)
  regrown = first.next(number, none).next(number, orders_at(number))
  expect regrown.ear.found == first.ear.found
  expect regrown.ear.answers == Harvest(number).ear.answers
  for other in 1..=15 {
    if other == number { continue }
    away = regrown.next(other, none)
    expect away.ear.found.is_empty() and away.next(number, none).ear.found.is_empty()
  }
}

fn is_known(happening: Happening, earlier: Harvest) -> Bool {
  happening is :found_rhythm(ribbon) and earlier.ear.found.has(ribbon)
}

test "a regrown tree plays tick for tick as a new one, but finds no rhythm a second time" {
  set_time_limit(120s)
  number: TreeNumber = each(1..=15)
  orders = each(none, some(orders_at(number)))
  earlier = scouted(number)
  var regrown = earlier.next(number, orders), fresh = Harvest(number, orders: orders)
  var rng = random.new(number), notches = own_notches(fresh), found_again = 0
  rng.shuffle(edit notches)
  for notch in notches + notches {
    take_hold(edit fresh, [trunk, first_bough][rng.below(2)])
    keep_time(edit fresh, notch + rng.between(-1, 1))
    regrown.hand = fresh.hand
    for _ in 0..rng.between(400, 900) {
      happenings = fresh.advance(tick)
      expect regrown.advance(tick) == happenings.filter(it => not is_known(it, earlier))
      expect regrown.curves == fresh.curves and regrown.cyclist == fresh.cyclist
      expect regrown.crop == fresh.crop and regrown.round == fresh.round
      found_again += happenings.count(it => is_known(it, earlier))
    }
  }

  expect found_again > 0 and regrown.ear.answers == fresh.ear.answers
  for ribbon in Ribbon.all {
    expect regrown.found_tempo(ribbon)
      == (earlier.found_tempo(ribbon) else fresh.found_tempo(ribbon))
  }
}

test "each way of regrowing keeps the rhythms, and empties the chart" with test_tabs {
  set_time_limit(180s)
  tab = open_small()
  for tempo in [117, 93] { shake_at(tab, tempo) }
  expect not is_chart_empty(tab)
  for label in ["Regrow", "Take orders", "Regrow", "Pick freely"] {
    tab.click(label)
    expect counts(tab) == [41, 0, 0, 41] and is_chart_empty(tab)
    expect found_tempos(tab) == ["Blue 93", "Pink 117"] and tab.is_visible("2 of 5 rhythms found")
  }
}

test "rhythms from before and after regrowing add up, in the list and the record" with test_tabs {
  set_time_limit(180s)
  tab = open_small()
  for tempo in [93, 143] { shake_at(tab, tempo) }
  tab.click("Regrow")
  for tempo in [74, 175] { shake_at(tab, tempo) }
  expect found_tempos(tab) == ["Blue 93", "Gold 143", "White 74", "Violet 175"]
  expect tab.is_visible("4 of 5 rhythms found")
    and records_in_orchard(tab)[0].ends_with(" · 4 rhythms")
}

test "the harvest's summary counts a rhythm that was found only before the tree regrew"
    with test_tabs {
  set_time_limit(300s)
  tab = open_small()
  scout_blue(tab)

  // A branch's rhythm can't be found while it's held.
  grip_branch(tab, :blue)
  shake_at(tab, 93)
  expect tab.texts(css(".branches small"))[0].starts_with("0 apples")
  tab.click("Next bough")
  for tempo in [74, 143, 117, 175] { shake_at(tab, tempo) }
  expect dialog_titles(tab) == ["The harvest is in"]
  expect tab.texts(css(".summary dd"))[1] == "5 of 5"
}

test "another tree or a reload forgets the rhythms, and keeps the record" with test_tabs {
  set_time_limit(180s)
  tab = open_small()
  shake_at(tab, 93)
  expect found_tempos(tab) == ["Blue 93"]
  always(
    () => not tab.has_text(css(".tree-name"), "tree 13") or has_no_rhythms(tab),
    () => {
      walk_to(tab, "Upright Reinette")
      wait(1s)
    },
  )

  expect tab.address() == "/?tree=13" and has_no_rhythms(tab)
  walk_to(tab, "Round Pippin")
  expect has_no_rhythms(tab) and records_in_orchard(tab)[0].ends_with(" · 1 rhythm")
  shake_at(tab, 93)
  expect found_tempos(tab) == ["Blue 93"]
  tab.reload()
  expect has_no_rhythms(tab)
}
