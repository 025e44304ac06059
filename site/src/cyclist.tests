import ./plane { xy }

// She starts with her basket at x = -2, and its rim is at y = 0.31.
expect Cyclist().catches(xy(-1.4, 0.35), xy(-1.4, 0.28))
expect not Cyclist().catches(xy(-1.3, 0.35), xy(-1.3, 0.28))
expect not Cyclist().catches(xy(-2.0, 0.28), xy(-2.0, 0.35))
expect not Cyclist().catches(xy(-2.0, 0.2), xy(-2.0, 0.1))

// Returns where she was after each tick.
fn ride_for(edit cyclist: Cyclist, seconds: Int) -> List<F64> {
  var places = List<F64>()
  for _ in 0..seconds * 120 {
    cyclist.ride()
    places.push(cyclist.x)
  }

  places
}

test "left to herself she passes under the tree and back" {
  var cyclist = Cyclist()
  places = ride_for(edit cyclist, 16)
  expect places.any(x => x > 4.0) and places.any(x => x < -4.0) and places.all(x => x.abs() < 4.5)
}

test "she pulls up where she's called, whether it's ahead or behind, and later rides on" {
  var cyclist = Cyclist()
  stop = each(3.0, -2.5, -3.5)
  for _ in 0..3 {
    cyclist.call_to(stop)
    _ = ride_for(edit cyclist, 1)
  }

  expect cyclist.x.is_near(stop, 0.05)
  expect ride_for(edit cyclist, 3).any(x => (x - stop).abs() > 0.6)
}
