import ./apple { Apple, Ripeness }
import ./crop { Tally }
import ./cyclist { basket_rim }
import ./harvest { Harvest }
import ./harvest_steps { shake, take_hold, trunk }
import ./load { Wood }
import ./plane { xy }

// Lets one apple fall onto another from `height` above it, and returns what became of them.
fn drop_onto(ripeness: Ripeness, height: F64) -> (Tally, List<Happening>) {
  spurs = [xy(0.02, 2.0 + height), xy(0.0, 2.0)]
  var crop =
    Crop([Wood { parent: none, grams: 1 }], List.filled(2, Apple { limb: 0, grams: 110, ripeness }))
  var apples = Apples(spurs), happenings = List<Happening>()
  _ = crop.pull(0, 50_000)
  for _ in 0..600 {
    _ = apples.swing(edit crop, spurs, edit happenings)
    apples.fall(edit crop, Cyclist(), edit happenings)
  }

  (crop.tally(), happenings)
}

test "a short drop knocks off a ripe apple, and a long one a green apple" {
  (ripeness, height) = each((100, 0.8), (0, 2.5))
  (tally, happenings) = drop_onto(ripeness, height)
  expect tally == Tally { in_grass: 2 } and happenings.has(:knocked_off(1))
}

expect drop_onto(0, 0.8).0 == Tally { hanging: 1, in_grass: 1 }

// At ripeness 60 a stem holds 3780 mN, which a 100 g apple reaches when it's hoisted at 27.99 m/s².
test "the pull that the ledger hears of is the apple's mass times all that accelerates it" {
  (hoist, falls) = each((27.9, false), (28.1, true))
  var crop = Crop([Wood { parent: none, grams: 1 }], [Apple { limb: 0, grams: 100, ripeness: 60 }])
  var apples = Apples([xy(0.0, 2.0)]), happenings = List<Happening>()
  expect apples.swing(edit crop, [xy(0.0, 2.0 + hoist * tick * tick)], edit happenings) == falls
  expect happenings.has(:dropped(0)) == falls
}

type Centimeters = Int where 100 <= it <= 800

test "an apple ends in the basket just if it gets there before it touches the grass" (
  height: Centimeters,
  arrival: u8,
) {
  // She waits out of reach, and is suddenly under the apple after `arrival` ticks.
  (spur, under) = (xy(-2.0, F64(height) / 100.0), Cyclist())
  var away = Cyclist()
  for _ in 0..240 { away.ride() }

  var crop = Crop([Wood { parent: none, grams: 1 }], [Apple { limb: 0, grams: 110, ripeness: 0 }])
  var apples = Apples([spur]), happenings = List<Happening>(), is_in_time = false
  _ = crop.pull(0, 50_000)
  for step in 0..600 {
    if step == arrival {
      is_in_time = apples.bodies[0].center.y > basket_rim and happenings == []
    }

    apples.fall(edit crop, if step < arrival { away } else { under }, edit happenings)
  }

  expect crop.apples[0].place == :gathered(if is_in_time { :basket } else { :grass })
}

test "on tree 12, no apple bounces off the grass and into the basket" {
  var harvest = Harvest(12), grounded = Set<Size>()
  take_hold(edit harvest, trunk)
  for notch in 36..=78 {
    for _ in 0..60 {
      _ = shake(edit harvest, notch, tick)
      for id, body in harvest.apples.bodies {
        if body.center.y <= 0.0 { grounded.add(id) }
      }
    }
  }

  expect grounded.size > 0 and harvest.apples.caught.size > 0
  expect harvest.apples.caught.filter(id => grounded.has(id)) == []
}
