// Where the cyclist chooses to put her basket. How she rides there is in cyclist.stet.
import ./apples { falling_ids }
import ./body { Body }
import ./crop { Crop }
import ./cyclist { Cyclist, basket_rim }
import ./ear { Ear, alone_among, lively_swing }
import ./round { Round }
import ./tree { Ribbon, Tree }

// She sets off at half the swing that the ear needs, so as to be there before the first apple.
const telling_swing = lively_swing / 2.0

// She aims for where an apple's sideways speed would take it in this many seconds.
const lead_seconds = 0.2

// All that she goes by. `bodies` are in the ledger's order.
pub data Lookout {
  cyclist: read Cyclist,
  tree: read Tree,
  crop: read Crop,
  bodies: [Body],
  ear: read Ear,
}

// She goes after a falling apple if there is one, and otherwise waits beneath a branch. While an
// order is open, only its own apples and its own branch will do.
pub fn Lookout.next_stop(self, round: Round?) -> F64? {
  if round is some(open) and open.open_order() is some(order) {
    return @next_to_land(id => open.awaits(id)) else @beneath(order.ribbon)
  }

  @next_to_land(_ => true) else @beneath(try @next_to_shed())
}

// The lowest wanted apple that she could still catch. She chases none until she has been called.
fn Lookout.next_to_land(self, is_wanted: fn(Size) -> Bool) -> F64? {
  if not @cyclist.is_called() { return none }
  bodies = falling_ids(@crop)
    .filter(is_wanted)
    .map(id => @bodies[id])
    .filter(body => body.center.y > basket_rim and not body.is_bruised)
  lowest = try bodies.min_by(body => body.center.y)
  lowest.center.x + lead_seconds * lowest.velocity.x
}

// The branch that's plainly the next to drop fruit. A bare one's swing counts for nothing.
fn Lookout.next_to_shed(self) -> Ribbon? {
  var swings = @ear.swings()
  for ribbon in Ribbon.all {
    if @hanging_on(ribbon).is_empty() { swings[Int(ribbon)] = 0.0 }
  }

  alone_among(swings, least_swing: telling_swing).map(one => Ribbon.all[one])
}

// The middle of the fruit that hangs on a branch, if it has any.
fn Lookout.beneath(self, ribbon: Ribbon) -> F64? {
  ids = @hanging_on(ribbon)
  if ids.is_empty() { return none }
  ids.sum(id => @tree.point(@tree.fruit[id].spur()).x) / F64(ids.size)
}

fn Lookout.hanging_on(self, ribbon: Ribbon) -> List<Size> {
  @tree.apples_on(ribbon).filter(id => @crop.apples[id].place == :hanging)
}
