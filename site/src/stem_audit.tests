// Watches a harvest from outside, and works out the pull on each stem from where things are seen to
// be. It shares no physics with the simulation, so that one slip can't change both.
import ./apple { Apple, stem_strength }
import ./body { Body }
import ./happening { Happening }
import ./harvest { Harvest }
import ./plane { Vector, xy }
import ./sway { tick }

const down = xy(0.0, -9.81)
const stem_meters = 0.12
const apple_width = 0.14

// Where an apple's spur is, and the direction from there to the apple.
type Stem { spur: Vector, outward: Vector }

fn stems_in(harvest: Harvest) -> List<Stem> {
  List.filled_by(harvest.tree.fruit.size, id => {
    spur = harvest.point(harvest.tree.fruit[id].spur())
    Stem { spur, outward: (harvest.apples.bodies[id].center - spur) / stem_meters }
  })
}

// All but `earlier` and `falls` are as they were after the last tick.
pub type StemAudit {
  apples: List<Apple>,
  bodies: List<Body>,
  stems: List<Stem>,
  earlier: List<Stem>,
  pub readonly falls: List<Happening> = [],
}

pub fn StemAudit.new(harvest: Harvest) -> StemAudit {
  stems = stems_in(harvest)
  StemAudit { apples: harvest.crop.apples, bodies: harvest.apples.bodies, stems, earlier: stems }
}

// Takes the harvest a tick later, and what it says happened in that tick.
pub fn StemAudit.check(edit self, harvest: Harvest, happenings: [Happening]) {
  stems = stems_in(harvest)
  var falls = List<Happening>()
  for id in 0..@apples.size {
    apple = copy @apples[id]
    if apple.place != :hanging { continue }
    (knock, added_spin) = @knocks_on(id)
    millinewtons = F64(apple.grams) * (@tension(id, stems[id].spur, added_spin) + knock)

    // The ledger counts in whole millinewtons.
    excess = millinewtons - F64(stem_strength(apple.ripeness))
    if harvest.crop.apples[id].place == :hanging {
      expect excess < 1.001
      expect stems[id].outward.length().is_near(1.0, 1e-9)
    } else {
      expect excess > 0.999
      falls.push(if knock > 0.0 { :knocked_off(id) } else { :dropped(id) })
    }
  }

  expect happenings.filter(happening => happening is :dropped(_) | :knocked_off(_)) == falls
  self = StemAudit {
    apples: harvest.crop.apples,
    bodies: harvest.apples.bodies,
    earlier: @stems,
    stems,
    falls: @falls + falls,
  }
}

// What it takes to hold a kilogram on a circle round a spur that has now moved to `spur`.
fn StemAudit.tension(self, id: Size, spur: Vector, added_spin: F64) -> F64 {
  (last, earlier) = (@stems[id], @earlier[id])
  acceleration = (spur - last.spur * 2.0 + earlier.spur) / (tick * tick)
  turn = earlier.outward.perpendicular().dot(last.outward).atan2(earlier.outward.dot(last.outward))
  (down - acceleration).dot(last.outward) + stem_meters * (turn / tick + added_spin).powi(2)
}

// The pull and the spin that falling apples give to a hanging one. Each rebounds at 0.15 of the
// speed at which they met, and its blow lasts for 0.15 seconds.
fn StemAudit.knocks_on(edit self, id: Size) -> (F64, F64) {
  (target, outward) = (copy @bodies[id], @stems[id].outward)
  var pull = 0.0, spin = 0.0
  for other, apple in @apples {
    if apple.place != :falling { continue }
    gap = target.center - @bodies[other].center
    if gap.length() > apple_width { continue }
    normal = gap / gap.length()
    closing_speed = max((@bodies[other].velocity - target.velocity).dot(normal), 0.0)
    impulse = normal * (1.15 * closing_speed / (2.0 - normal.dot(outward).powi(2)))
    @bodies[other].velocity -= impulse
    pull += impulse.dot(outward) / 0.15
    spin += 0.5 * impulse.dot(outward.perpendicular()) / stem_meters
  }

  (pull, spin)
}
