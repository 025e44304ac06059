// The state of the page, and all the ways in which a person can change it.
import ./hand { Hand }
import ./harvest { Harvest }
import ./plane { Vector }

pub var harvest = Harvest(1)

// The pointer that's holding the tree, and where it last was.
type Drag { pointer: Int, point: Vector }

var drag: Drag? = none
pub live is_dragging = @drag is not none

// Where a mouse is resting over the picture.
pub var hover: Vector? = none

pub fn advance(seconds: F64) { _ = @harvest.advance(seconds) }

// A second finger is ignored for as long as the first holds on.
pub fn press(pointer: Int, point: Vector) {
  if @drag is some(drag) and drag.pointer != pointer { return }
  spot = @harvest.grip_near(point) else return
  @harvest.hand = Hand(@harvest.tree, spot)
  @drag = Drag { pointer, point }
}

pub fn move(pointer: Int, point: Vector) {
  @hover = point
  if @drag is some(drag) and drag.pointer == pointer {
    if edit @harvest.hand is some(hand) { hand.move_by(point - drag.point) }
    @drag = Drag { pointer, point }
  }
}

pub fn release(pointer: Int) {
  if @drag?.pointer == pointer { let_go() }
}

pub fn leave() { @hover = none }

pub fn let_go() {
  @drag = none
  @harvest.hand = none
}

// A button that's released in another window is never reported.
task let_go_on_blur {
  run while @is_dragging

  await Window.wait_for(["blur"])
  let_go()
}
