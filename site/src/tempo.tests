import math { tau }
import ./plane { direction, xy }

expect [per_minute(24), per_minute(48), per_minute(96)] == [45, 90, 360]
expect notch_near(0.01) == 0 and notch_near(60.0) == top_notch

test "each notch is the nearest to its own rate" (notch: Notch) {
  expect notch_near(rate_of(notch)) == notch
}

fn measure(seconds: Int, position_at: fn(F64) -> Vector) -> Notch? {
  var meter = Meter()
  for step in 0..seconds * 120 { meter.observe(position_at(F64(step) * tick)) }
  meter.rate().map(notch_near)
}

test "the meter finds a rhythm whether the hand glides, jerks or circles" {
  notch: Notch = each(0, 24, 48, 72, 96)
  speed = tau * rate_of(notch)
  expect measure(9, t => xy(0.3 * (speed * t).sin(), 0.0)) == notch
  expect measure(9, t => xy(0.2, 0.1 * (speed * t).sin())) == notch
  expect measure(9, t => xy(if (speed * t).sin() > 0.4 { 0.3 } else { -0.4 }, 0.0)) == notch
  expect measure(9, t => direction(speed * t) * 0.3) == notch
}

test "a tremor, one long pull and a shake that has ended have no rhythm" {
  expect measure(5, t => xy(0.02 * (tau * t).sin(), 0.0)) is none
  expect measure(5, t => xy(t, 0.0)) is none
  expect measure(6, t => xy(0.3 * (tau * min(t, 4.0)).sin(), 0.0)) is none
}
