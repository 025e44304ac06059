// Moves all of a tree's apples, and reports their pulls and landings to the ledger.
import ./apple { stem_strength }
import ./body { Body, are_apart }
import ./crop { Crop, has_lost_none, is_later }
import ./cyclist { Cyclist }
import ./happening { Happening }
import ./plane { Vector }
import ./sway { tick }

type Spur { point: Vector, velocity: Vector = plane.zero }

// The acceleration that it takes to get there in a tick.
fn Spur.acceleration_to(self, point: Vector) -> Vector {
  ((point - @point) / tick - @velocity) / tick
}

fn Spur.move_to(edit self, point: Vector) {
  self = Spur { point, velocity: (point - @point) / tick }
}

// `bodies` and `spurs` are in the ledger's order, and `caught` has ids in the order of catching.
pub type Apples {
  pub readonly bodies: List<Body>,
  spurs: List<Spur>,
  pub readonly caught: List<Size> = [],
}

pub fn Apples.new(spurs: [Vector]) -> Apples {
  Apples { bodies: spurs.map(Body.hanging_from), spurs: spurs.map(point => Spur { point }) }
}

// Whether an apple is on the tree, with no falling one touching it.
spec fn Apples.hangs_clear(self, crop: Crop, id: Size) -> Bool {
  require id < crop.apples.size == @bodies.size

  crop.apples[id].place == :hanging and every other, apple in crop.apples {
    apple.place != :falling or are_apart(@bodies[other].center, @bodies[id].center)
  }
}

// Whether moving an apple's spur to `point` in a tick pulls harder than its stem can hold.
spec fn Apples.is_torn_off(self, crop: Crop, id: Size, point: Vector) -> Bool {
  require id < crop.apples.size == @bodies.size and id < @spurs.size

  pull = @bodies[id].pull(@spurs[id].acceleration_to(point))
  (pull * F64(crop.apples[id].grams)).to_int_clamped() > stem_strength(crop.apples[id].ripeness)
}

// Swings each hanging apple from where its spur is now, and returns whether any stem broke.
pub fn Apples.swing(
  edit self,
  edit crop: Crop,
  spurs: [Vector],
  edit happenings: List<Happening>,
) -> Bool {
  require spurs.size == crop.apples.size == @bodies.size == @spurs.size
  claim is_later(old crop, crop)
  claim result or has_lost_none(old crop, crop)

  // An apple that nothing strikes falls just when the motion of its own spur breaks its stem.
  claim every id, spur in spurs {
    if (old self).hangs_clear(old crop, id) {
      (crop.apples[id].place != :hanging) == (old self).is_torn_off(old crop, id, spur)
    }
  }

  falling = falling_ids(crop)
  var has_broken = false
  for id, spur in spurs {
    invariant @bodies.size == @spurs.size == spurs.size and is_later(old crop, crop)
    invariant every ahead in id..spurs.size {
      crop.apples[ahead] == (old crop).apples[ahead]
        and identical(@spurs[ahead], (old @spurs)[ahead])
        and (falling.has(ahead) or identical(@bodies[ahead], (old @bodies)[ahead]))
    }

    invariant every other in falling {
      identical(@bodies[other].center, (old @bodies)[other].center)
    }

    invariant every done in 0..id {
      if (old self).hangs_clear(old crop, done) {
        (crop.apples[done].place != :hanging) == (old self).is_torn_off(old crop, done, spurs[done])
      }
    }

    if crop.apples[id].place != :hanging { continue }
    spec is_clear = (old self).hangs_clear(old crop, id)
    prove identical(@bodies[id], (old @bodies)[id])
    prove if is_clear {
      every other in falling { are_apart(@bodies[other].center, @bodies[id].center) }
    }

    (own_pull, knocks) = @swing_one(id, spur, falling)
    millinewtons = ((own_pull + knocks) * F64(crop.apples[id].grams)).to_int_clamped()
    prove if is_clear {
      (millinewtons > stem_strength(crop.apples[id].ripeness))
        == (old self).is_torn_off(old crop, id, spur)
    }

    if crop.pull(id, millinewtons) {
      happenings.push(if knocks > 0.0 { :knocked_off(id) } else { :dropped(id) })
      has_broken = true
    }
  }

  has_broken
}

// Returns the pulls on one apple's stem, from its own swing and from the falling apples that hit
// it.
fn Apples.swing_one(edit self, id: Size, spur: Vector, falling: [Size]) -> (F64, F64) {
  proved require id < @bodies.size == @spurs.size and falling.all(other => other < @bodies.size)
  claim @bodies.size == old @bodies.size and @spurs.size == old @spurs.size
  claim every other, body in old @bodies {
    other == id
      or (identical(@bodies[other].center, body.center)
        and (falling.has(other) or identical(@bodies[other], body)))
  }

  claim every other, was in old @spurs { other == id or identical(@spurs[other], was) }
  spec is_clear = every other in falling {
    are_apart((old @bodies)[other].center, (old @bodies)[id].center)
  }

  claim if is_clear {
    identical(result, ((old @bodies)[id].pull((old @spurs)[id].acceleration_to(spur)), 0.0))
  }

  var body = @bodies[id]
  var knocks = 0.0
  for other in falling {
    invariant if is_clear {
      identical(knocks, 0.0) and identical(body, (old @bodies)[id])
    }

    if @bodies[other].strike(edit body) is some(knock) { knocks += knock }
  }

  own_pull = body.swing(spur, @spurs[id].acceleration_to(spur))
  @spurs[id].move_to(spur)
  @bodies[id] = body
  (own_pull, knocks)
}

pub fn Apples.fall(edit self, edit crop: Crop, cyclist: Cyclist, edit happenings: List<Happening>) {
  require crop.apples.size == @bodies.size
  claim is_later(old crop, crop) and has_lost_none(old crop, crop)

  // No bruised apple goes into the basket, and nor does one that has missed its mouth.
  claim every id, was in (old crop).apples {
    if was.place == :falling and crop.apples[id].place == :gathered(:basket) {
      not @bodies[id].is_bruised and cyclist.catches((old @bodies)[id].center, @bodies[id].center)
    }
  }

  for id in 0..crop.apples.size {
    invariant every ahead in id..crop.apples.size {
      crop.apples[ahead] == (old crop).apples[ahead]
        and identical(@bodies[ahead], (old @bodies)[ahead])
    }

    invariant every done in 0..id {
      if (old crop).apples[done].place == :falling
          and crop.apples[done].place == :gathered(:basket) {
        not @bodies[done].is_bruised
          and cyclist.catches((old @bodies)[done].center, @bodies[done].center)
      }
    }

    if crop.apples[id].place != :falling { continue }
    edit body = @bodies[id]
    from = body.center
    body.fly()

    // A high bounce can clear the basket's rim, but by then the apple is a windfall.
    if not body.is_bruised and cyclist.catches(from, body.center) {
      crop.gather(id, :basket)
      @caught.push(id)
      happenings.push(:caught)
      continue
    }

    match body.meet_ground(floor_of(id)) {
      :airborne => continue
      :bounced(speed) => happenings.push(:thudded(speed))
      :settled => crop.gather(id, :grass)
    }
  }
}

// Some apples land nearer to us than others, and so lower in the picture.
fn floor_of(id: Size) -> F64 { -0.02 * F64(id * 5 % 8) }

pub fn falling_ids(crop: Crop) -> List<Size> {
  claim every id in result { id < crop.apples.size and crop.apples[id].place == :falling }
  claim every id, apple in crop.apples { apple.place != :falling or result.has(id) }

  var ids = List<Size>()
  for id, apple in crop.apples {
    if apple.place == :falling { ids.push(id) }
  }

  ids
}
