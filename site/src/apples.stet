// Moves all of a tree's apples, and reports their pulls and landings to the ledger.
import ./body { Body }
import ./crop { Crop, has_lost_none, is_later }
import ./cyclist { Cyclist }
import ./happening { Happening }
import ./plane { Vector }
import ./sway { tick }

type Spur { point: Vector, velocity: Vector = plane.zero }

// Returns the acceleration that it took to get there in a tick.
fn Spur.move_to(edit self, point: Vector) -> Vector {
  velocity = (point - @point) / tick
  acceleration = (velocity - @velocity) / tick
  self = Spur { point, velocity }
  acceleration
}

// `bodies` and `spurs` are in the ledger's order, and `caught` has ids in the order of catching.
pub type Apples {
  pub readonly bodies: List<Body>,
  spurs: List<Spur>,
  pub readonly caught: List<Size> = [],
}

pub fn Apples.new(spurs: [Vector]) -> Apples {
  Apples { bodies: spurs.map(Body.hanging_from), spurs: spurs.map(point => Spur { point }) }
}

// Swings each hanging apple from where its spur is now, and returns whether any stem broke.
pub fn Apples.swing(
  edit self,
  edit crop: Crop,
  spurs: [Vector],
  edit happenings: List<Happening>,
) -> Bool {
  claim is_later(old crop, crop)
  claim result or has_lost_none(old crop, crop)

  falling = falling_ids(crop)
  var has_broken = false
  for id, spur in spurs {
    if crop.apples[id].place != :hanging { continue }
    var body = @bodies[id]
    var knocks = 0.0
    for other in falling { knocks += @bodies[other].strike(edit body) else 0.0 }
    own_pull = body.swing(spur, @spurs[id].move_to(spur))
    @bodies[id] = body

    millinewtons = ((own_pull + knocks) * F64(crop.apples[id].grams)).to_int_clamped()
    if crop.pull(id, millinewtons) {
      happenings.push(if knocks > 0.0 { :knocked_off(id) } else { :dropped(id) })
      has_broken = true
    }
  }

  has_broken
}

pub fn Apples.fall(edit self, edit crop: Crop, cyclist: Cyclist, edit happenings: List<Happening>) {
  claim is_later(old crop, crop) and has_lost_none(old crop, crop)

  for id in falling_ids(crop) {
    edit body = @bodies[id]
    from = body.center
    body.fly()
    if cyclist.catches(from, body.center) {
      crop.gather(id, :basket)
      @caught.push(id)
      happenings.push(:caught)
      continue
    }

    match body.meet_ground(floor_of(id)) {
      :airborne => continue
      :bounced(speed) => happenings.push(:thudded(speed))
      :settled => crop.gather(id, :grass)
    }
  }
}

// Some apples land nearer to us than others, and so lower in the picture.
fn floor_of(id: Size) -> F64 { -0.02 * F64(id * 5 % 8) }

pub fn falling_ids(crop: Crop) -> List<Size> {
  var ids = List<Size>()
  for id, apple in crop.apples {
    if apple.place == :falling { ids.push(id) }
  }

  ids
}
