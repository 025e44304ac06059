import ./camera { Camera }
import ./harvest { Harvest }
import ./harvest_steps { shake, sweep, take_hold, trunk, upper_trunk }
import ./plane { xy }

// She starts with her basket at x = -2, and its rim is at y = 0.31.
expect Cyclist().catches(xy(-1.4, 0.35), xy(-1.4, 0.28))
expect not Cyclist().catches(xy(-1.3, 0.35), xy(-1.3, 0.28))
expect not Cyclist().catches(xy(-2.0, 0.28), xy(-2.0, 0.35))
expect not Cyclist().catches(xy(-2.0, 0.2), xy(-2.0, 0.1))

// Returns where she was after each tick.
fn ride_for(edit cyclist: Cyclist, seconds: Int) -> List<F64> {
  var places = List<F64>()
  for _ in 0..seconds * 120 {
    cyclist.ride()
    places.push(cyclist.x)
  }

  places
}

test "left to herself she passes under the tree and back" {
  var cyclist = Cyclist()
  places = ride_for(edit cyclist, 16)
  expect places.any(x => x > 4.0) and places.any(x => x < -4.0) and places.all(x => x.abs() < 4.5)
}

test "she pulls up where she's called, ahead or behind, if that's in view, and later rides on" {
  var cyclist = Cyclist()
  (call, stop) = each((3.0, 3.0), (-2.5, -2.5), (-3.5, -3.29))
  for _ in 0..3 {
    cyclist.call_to(call)
    _ = ride_for(edit cyclist, 1)
  }

  expect cyclist.x.is_near(stop, 0.05)
  expect ride_for(edit cyclist, 3).any(x => (x - stop).abs() > 0.6)
}

// The picture in a window of 1280 by 800. No other shows less of the lane.
const picture = Camera { width: 904.0, height: 800.0 }

// As she's painted, her back wheel ends 2.04 m behind the middle of the basket, and its rim 0.69 m
// to each side.
fn is_in_view(cyclist: Cyclist) -> Bool {
  [-2.04 * cyclist.facing, -0.69, 0.69].all(offset => {
    0.0 <= picture.to_pixel(xy(cyclist.x + offset, lane)).x <= picture.width
  })
}

// Counts the ticks for which she has moved at under 20 cm a second, and looks once it's a second.
// A look counts only if she isn't in the middle of turning round.
type Watch { x: F64 = 0.0, still_ticks: Int = 0, looks: Int = 0 }

fn Watch.check(edit self, cyclist: Cyclist) {
  @still_ticks = if (cyclist.x - @x).abs() < 0.2 * tick { @still_ticks + 1 } else { 0 }
  @x = cyclist.x
  if @still_ticks < 120 { return }
  expect is_in_view(cyclist)
  if cyclist.facing.abs() == 1.0 { @looks += 1 }
}

test "wherever she's called and from wherever, she stands in view" (calls: [(i8, u8); 6]) {
  var cyclist = Cyclist(), watch = Watch {}
  for (place, pause) in calls {
    for step in 0..2 * Int(pause) + 480 {
      if step >= 2 * Int(pause) { cyclist.call_to(F64(place) / 28.0) }
      cyclist.ride()
      watch.check(cyclist)
    }
  }

  expect watch.looks > 0
}

test "with one branch shaken at a time, the cyclist catches most of the crop" {
  var harvest = Harvest(each(1..=15))
  take_hold(edit harvest, upper_trunk)
  _ = sweep(edit harvest, 36, 78, 2.0)
  tally = harvest.crop.tally()
  expect tally.in_basket > tally.in_grass and tally.in_basket == harvest.apples.caught.size
}

test "through a harvest of each tree she stands in view, and catches seven apples in eight" {
  set_time_limit(120s)
  var caught = 0, gathered = 0
  for seed in 1..=15 {
    var harvest = Harvest(seed), watch = Watch {}
    take_hold(edit harvest, trunk)
    for step in 0..43 * 240 {
      _ = shake(edit harvest, 36 + step / 240, tick)
      watch.check(harvest.cyclist)
    }

    expect watch.looks > 0
    caught += harvest.crop.tally().in_basket
    gathered += harvest.crop.tally().gathered()
  }

  expect 8 * caught >= 7 * gathered
}
