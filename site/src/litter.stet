// Leaves that flutter down from shivering twigs. They're only for show, and weigh nothing.
import random { Rng }
import ./dice { between }
import ./harvest { Harvest }
import ./plane { Vector, xy }

// A twig sheds leaves while it turns faster than this many radians a second.
const shedding_speed = 3.0
const leaves_a_second_from_a_twig = 0.16
const lifetime = 9.0

pub data Leaf { point: Vector, phase: F64, hue: F64, floor: F64, age: F64 = 0.0 }

// It fades away in its last second.
pub fn Leaf.opacity(self) -> F64 { min(lifetime - @age, 1.0) }

fn Leaf.drift(edit self, seconds: F64) {
  @age += seconds
  if @point.y <= @floor { return }
  @phase += 3.0 * seconds
  @point += xy(0.12 + 0.6 * @phase.cos(), -0.55 - 0.4 * @phase.cos().abs()) * seconds
}

pub type Litter { pub readonly leaves: List<Leaf> = [], rng: Rng }

pub fn Litter.new() -> Litter { Litter { rng: random.new(0) } }

pub fn Litter.advance(edit self, harvest: Harvest, seconds: F64) {
  for (tip, speed) in harvest.twigs() {
    if speed < shedding_speed or not @rng.chance(leaves_a_second_from_a_twig * seconds) { continue }
    (phase, hue) = (between(edit @rng, 0.0, 6.0), between(edit @rng, 45.0, 95.0))
    @leaves.push(Leaf { point: tip, phase, hue, floor: between(edit @rng, -0.55, 0.1) })
  }

  for edit leaf in @leaves { leaf.drift(seconds) }
  @leaves.retain(leaf => leaf.age < lifetime)
}
