import ./grow

expect Camera { width: 800.0, height: 675.0 }.to_pixel(xy(1.0, 2.0)) == xy(500.0, 375.0)
expect Camera { width: 2000.0, height: 675.0 }.to_point(xy(1100.0, 375.0)) == xy(1.0, 2.0)

test "the whole of every tree is in view" (seed: u16) {
  for limb in grow.from_seed(seed).limbs {
    tip = limb.curve.point(1.0)
    expect tip.x.abs() < half_width and tip.y < top
  }
}
