const spur = xy(0.0, 3.0)

test "a still apple pulls with its weight, and twice that if its spur is hoisted at 1 g" {
  var body = Body.hanging_from(spur)
  expect body.swing(spur, plane.zero) == gravity
  expect body.swing(spur, xy(0.0, gravity)) == 2.0 * gravity
  expect body.swing(spur, xy(0.0, -gravity)) == 0.0
}

test "a swinging apple pulls harder" {
  var body = Body { ..Body.hanging_from(spur), spin: 10.0 }
  expect body.swing(spur, plane.zero).is_near(gravity + 12.0, 1e-9)
}

test "an apple trails a spur that speeds up, and then hangs straight again" {
  var body = Body.hanging_from(spur)
  for _ in 0..600 { _ = body.swing(spur, xy(gravity, 0.0)) }
  expect body.angle.to_degrees().is_near(-45.0, 0.01) and body.center.x < 0.0
  for _ in 0..600 { _ = body.swing(spur, plane.zero) }
  expect body.angle.is_near(0.0, 1e-4)
}

test "a blow from above pulls on the stem once, and bounces the apple that struck" {
  var hanging = Body.hanging_from(spur)
  var falling = Body { center: hanging.center + xy(0.0, 0.13), velocity: xy(0.0, -1.5) }
  expect (falling.strike(edit hanging) else 0.0).is_near(11.5, 1e-9)
  expect falling.velocity.y > 0.0
  expect falling.strike(edit hanging) is none
}

test "a blow from the side only sets an apple swinging" {
  var hanging = Body.hanging_from(spur)
  var falling = Body { center: hanging.center - xy(0.13, 0.0), velocity: xy(2.0, 0.0) }
  expect falling.strike(edit hanging) == 0.0
  expect hanging.spin > 0.0
}
