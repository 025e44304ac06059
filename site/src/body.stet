// How one apple moves: swinging on its stem, striking another, and bouncing in the grass.
import ./plane { Vector, direction, gravity, xy }
import ./sway { tick }

// From the spur to the middle of the apple, in meters.
pub const stem_length = 0.12

// Two apples touch when their middles are this close.
const touching = 0.14

// The spur gives way under a knock. That spreads it over this many seconds, and leaves only a share
// of it to set the apple swinging.
const knock_seconds = 0.15
const swung_share = 0.5

// These are the shares of its speed that an apple would lose in a second.
const swing_drag = 9.0
const sideways_drag = 3.0

// A falling apple's `angle` is how far it has tumbled. A hanging one's is also that of its stem.
// It's bruised once it has touched the ground.
pub data Body {
  center: Vector,
  velocity: Vector = plane.zero,
  angle: F64 = 0.0,
  spin: F64 = 0.0,
  is_bruised: Bool = false,
}

pub fn Body.hanging_from(spur: Vector) -> Body { Body { center: spur - xy(0.0, stem_length) } }

// The pull on the stem from a spur that's accelerating, in newtons for each kilogram of apple. It
// comes from gravity, the spur's jerk and the swing itself.
pub fn Body.pull(self, acceleration: Vector) -> F64 {
  (xy(0.0, -gravity) - acceleration).dot(-direction(@angle)) + stem_length * @spin * @spin
}

// Swings for a tick from that spur, and returns the pull on the stem.
pub fn Body.swing(edit self, spur: Vector, acceleration: Vector) -> F64 {
  claim identical(result, (old self).pull(acceleration))

  pull = @pull(acceleration)
  felt = xy(0.0, -gravity) - acceleration
  outward = -direction(@angle)
  @spin += (felt.dot(outward.perpendicular()) / stem_length - swing_drag * @spin) * tick
  @angle += @spin * tick

  center = spur - direction(@angle) * stem_length
  @velocity = (center - @center) / tick
  @center = center
  pull
}

pub fn are_apart(one: Vector, other: Vector) -> Bool {
  (other - one).length_squared() > touching * touching
}

// Bounces this falling apple off a hanging one, if they've just met. Returns the pull that the blow
// adds to the other's stem, as `swing` does.
pub fn Body.strike(edit self, edit hanging: Body) -> F64? {
  claim identical(@center, old @center)
  claim if are_apart(old @center, old hanging.center) {
    result is none and identical(hanging, old hanging)
  }

  if are_apart(@center, hanging.center) { return none }
  toward = try (hanging.center - @center).normalize()
  closing_speed = (@velocity - hanging.velocity).dot(toward)
  if closing_speed <= 0.0 { return none }

  // The stem holds against a blow along it, but lets the apple swing away from one across it.
  outward = -direction(hanging.angle)
  glance = toward.dot(outward.perpendicular())
  kick = 1.15 * closing_speed / (1.0 + glance * glance)
  @velocity -= toward * kick
  hanging.spin += swung_share * kick * glance / stem_length
  kick * toward.dot(outward) / knock_seconds
}

pub fn Body.fly(edit self) {
  @velocity += xy(-sideways_drag * @velocity.x, -gravity) * tick
  @center += @velocity * tick
  @angle += @spin * tick
}

pub type Contact = airborne | bounced(speed: F64) | settled

// Bounces off the ground, which this apple's middle meets at the height `floor`.
pub fn Body.meet_ground(edit self, floor: F64) -> Contact {
  if @center.y > floor { return :airborne }
  @is_bruised = true
  speed = -@velocity.y
  @center.y = floor
  @velocity = xy(@velocity.x * 0.7 + speed * 0.1 * (@angle * 5.0).sin(), speed * 0.27)
  @spin = -@velocity.x / (touching / 2.0)
  if speed < 0.5 { :settled } else { :bounced(speed) }
}
