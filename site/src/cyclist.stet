// The cyclist, who rides up and down the lane and pulls up wherever she's called.
import ./camera
import ./plane { Vector, mix }
import ./sway { tick }

// These are in meters, and her wheels run at the height `lane`.
pub const lane = -0.47
pub const basket_height = 0.78
pub const basket_rim = lane + basket_height
pub const basket_half_width = 0.66
const lane_end = 4.2

// Any further out, and the basket's rim would leave the picture.
const furthest_stop = camera.half_width - basket_half_width - 0.05

// From the middle of the basket to just behind the back wheel.
const tail_length = 2.1

// Within this distance of a stop she paddles with her feet, and so can go backward.
const paddling_range = 1.2

const cruising_speed = 1.1
const top_speed = 5.0

// She stays this many seconds after the last call, for the apples that are still in the air.
const patience = 2.0

pub type Cyclist {
  // This is the middle of her basket.
  pub readonly x: F64 = -2.0,
  // This is 1 toward the right and -1 toward the left, and in between as she turns round.
  pub readonly facing: F64 = 1.0,
  // How far her wheels have rolled forward.
  pub readonly distance: F64 = 0.0,
  // The way that she's traveling, and the way that she's turning to face. They differ only at a
  // stop.
  heading: F64 = 1.0,
  bearing: F64 = 1.0,
  speed: F64 = cruising_speed,
  stop: F64 = 0.0,
  seconds_to_wait: F64 = 0.0,
}

pub fn Cyclist.new() -> Cyclist { Cyclist {} }

pub fn Cyclist.is_called(self) -> Bool { @seconds_to_wait > 0.0 }

pub fn Cyclist.call_to(edit self, x: F64) {
  @stop = x.clamp(-furthest_stop, furthest_stop)
  @seconds_to_wait = patience
}

pub fn Cyclist.ride(edit self) {
  @seconds_to_wait = max(@seconds_to_wait - tick, 0.0)

  must_turn = if @is_called() {
    (@stop - @x) * @heading < -paddling_range
  } else {
    @x * @heading > lane_end
  }

  if must_turn { @heading = -@heading }

  // Near the edge of the picture, she pulls up with her back to the trunk.
  if not @is_called() or (@stop - @x).abs() > paddling_range {
    @bearing = @heading
  } else if (@stop - @bearing * tail_length).abs() > camera.half_width {
    @bearing = -@bearing
  }

  @facing = (@facing + @bearing * 6.0 * tick).clamp(-1.0, 1.0)

  wanted = if @is_called() {
    ((@stop - @x) * 2.5).clamp(-top_speed, top_speed)
  } else {
    @heading * cruising_speed
  }

  @speed = mix(@speed, wanted, 7.0 * tick)
  @x += @speed * tick
  @distance += @speed * @bearing * tick
}

// Whether something that has moved between two points has dropped in through the basket's mouth.
pub fn Cyclist.catches(self, from: Vector, to: Vector) -> Bool {
  from.y > basket_rim >= to.y and (to.x - @x).abs() <= basket_half_width
}
