// How a limb gets free of the hand. It slides out through the fingers, quickly enough to spring
// back and swing, but without the snap that would throw its fruit off.
import math { pi }
import ./plane { mix }
import ./sway { Push, Sway, tick }
import ./tree { Tree }

// A branch that's twisted by up to this many newton meters gets free in the least time, which is
// measured in its own swings. The harder it's pulled, the longer it takes. Any slower, and a stiff
// branch would hardly swing at all.
const light_torque = 40.0
const least_swings = 0.7
const most_swings = 1.2

// The trunk and the boughs hardly ring, so they need only as long as it takes to spare the shoots.
const thick_limb_seconds = 0.2

// `last` is the hand's last push, and `progress` runs from 0 to 1 in `seconds`.
pub type Release { last: Push, seconds: F64, progress: F64 = 0.0 }

pub fn Release.new(last: Push, tree: Tree, sway: Sway) -> Release {
  some(ribbon) = tree.limbs[last.spot.limb].ribbon
    else return Release { last, seconds: thick_limb_seconds }

  torque = last.force.length() * tree.levers(last.spot)[0].shift.length()
  swings = mix(most_swings, least_swings, light_torque / max(torque, light_torque))
  Release { last, seconds: swings / sway.branch_rates[Int(ribbon)] }
}

pub fn Release.is_over(self) -> Bool { @progress >= 1.0 }

// What's left of the hand's force in the next tick.
pub fn Release.push(edit self) -> Push {
  @progress += tick / @seconds
  Push { ..@last, force: @last.force * ((1.0 + (pi * @progress).cos()) / 2.0) }
}
