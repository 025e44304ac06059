// A trunk with two boughs, of which the first has a twig.
fn sapling() -> Crop {
  Crop(
    [
      Wood { parent: none, grams: 9000 },
      Wood { parent: 0, grams: 2000 },
      Wood { parent: 0, grams: 3000 },
      Wood { parent: 1, grams: 100 },
    ],
    [
      Apple { limb: 3, grams: 110, ripeness: 100 },
      Apple { limb: 3, grams: 100, ripeness: 0 },
      Apple { limb: 2, grams: 120, ripeness: 60 },
    ],
  )
}

expect sapling().loads == [14_430, 2310, 3120, 310]
expect Crop([], []).tally() == Tally {}

test "a stem holds a pull equal to its strength, and breaks at any more" {
  (id, strength) = each((0, 1500), (1, 5400), (2, 3780))
  var crop = sapling()
  expect not crop.pull(id, strength)
  expect crop.pull(id, strength + 1)
  expect crop.tally() == Tally { hanging: 2, falling: 1 }
}

test "a fall relieves just the limbs beneath the apple, and only once" {
  var crop = sapling()
  expect crop.pull(0, 50_000)
  expect not crop.pull(0, 50_000)
  expect crop.loads == [14_320, 2200, 3120, 200]
}

test "an apple is gathered only after it falls, and stays where it first landed" {
  var crop = sapling()
  crop.gather(2, :grass)
  expect crop.tally() == Tally { hanging: 3 }
  expect crop.pull(2, 50_000)
  crop.gather(2, :basket)
  crop.gather(2, :grass)
  expect crop.tally() == Tally { hanging: 2, in_basket: 1 }
}
