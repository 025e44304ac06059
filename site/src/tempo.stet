// The scale of rhythms, and a meter that finds the rhythm of anything that goes to and fro.
import ./plane { Vector }
import ./sway { tick }

// The scale runs from a slow heave to a quick shiver, and the rate doubles every 24 notches.
pub const top_notch = 96
pub type Notch = Int where 0 <= it <= top_notch

const slowest_rate = 0.375

// In shakes a second, where a shake is there and back.
pub fn rate_of(notch: Notch) -> F64 { slowest_rate * (F64(notch) / 24.0).exp2() }

pub fn per_minute(notch: Notch) -> Int { (rate_of(notch) * 60.0).round().to_int_clamped() }

pub fn notch_near(rate: F64) -> Notch {
  ((rate / slowest_rate).log2() * 24.0).round().to_int_clamped(0, top_notch)
}

// A value has turned round once it has come back by this much. Any less is a tremor. That's 6 cm of
// a pointer's travel, or 6 cm a second of a tip's velocity.
const least_stroke = 0.06

// When a stroke ended, and its length.
type Turn { seconds: F64, stroke: F64 }

// Times the strokes of a vector, in whichever direction they run. A hand gives it the pointer's
// position, and the ear a tip's velocity. Its lengths are in the units of what it's given.
pub type Meter {
  // It also counts as turning round to go this far aside, and get no further. If this is none, only
  // coming back does.
  least_swerve: F64?,
  seconds: F64 = 0.0,
  stroke_start: Vector = plane.zero,
  furthest: Vector = plane.zero,
  // When the value last turned round, for up to two whole shakes.
  turns: List<Turn> = [],
}

pub fn Meter.new(least_swerve: F64? = none) -> Meter { Meter { least_swerve } }

// Takes the value in the next tick.
pub fn Meter.observe(edit self, value: Vector) {
  @seconds += tick
  (stroke, back) = (@furthest - @stroke_start, @furthest - value)
  is_further = (value - @stroke_start).length() > stroke.length()
  has_swerved = not is_further and @least_swerve is some(least) and back.length() > least
  if back.dot(stroke.normalize_or_zero()) > least_stroke or has_swerved {
    (@stroke_start, @furthest) = (@furthest, value)
    @turns.push(Turn { seconds: @seconds, stroke: stroke.length() })
    if @turns.size > 5 { _ = @turns.remove(0) }
  } else if is_further {
    @furthest = value
  }

  // Once a whole shake has been missed, the rhythm is over.
  if @turns.last() is some(last) and @seconds - last.seconds > 1.0 / (@rate() else slowest_rate) {
    @turns.clear()
  }
}

// It counts only whole shakes, since a push is often quicker than the pull that follows.
pub fn Meter.rate(self) -> F64? {
  if @turns.size < 3 { return none }
  (last, shakes) = (@turns.size - 1, (@turns.size - 1) / 2)
  F64(shakes) / (@turns[last].seconds - @turns[last - 2 * shakes].seconds)
}

// The length of the shorter stroke of the last whole shake, if that shake took under `seconds`.
pub fn Meter.stroke_within(self, seconds: F64) -> F64? {
  [.., start, there, back] = @turns[..] else return none
  if back.seconds - start.seconds >= seconds { return none }
  min(there.stroke, back.stroke)
}
