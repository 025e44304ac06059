// The state of the page, and all the ways in which a person can change it.
import router
import storage
import ./announcements
import ./hand { Hand }
import ./harvest { Harvest }
import ./litter { Litter }
import ./orchard { Best, Records, TreeNumber }
import ./order { Order }
import ./plane { Vector }
import ./sound
import ./tempo { Notch, per_minute, top_notch }
import ./tree { Ribbon }

pub live tree_number = orchard.number_from(router.query("tree") else "")
pub var harvest = Harvest(@tree_number)
pub var litter = Litter()
pub live takes_orders = @harvest.round is not none

live saved = storage.slot("orchard", Records {})
pub live records = @saved.value

live is_finished = @harvest.crop.tally().gathered() == @harvest.crop.original_size
live is_round_over = @harvest.round?.is_over() else false

pub type Summary = of_harvest | of_round
pub var summary: Summary? = none

// Whether a person has stayed after a round, with apples left to pick. While orders are being
// taken, the harvest gets a summary only if this is true.
var is_picking_on = false

// The pointer that's holding the tree, and where it last was.
type Drag { pointer: Int, point: Vector }

var drag: Drag? = none
pub live is_dragging = @drag is not none

// Where a mouse is resting over the picture.
pub var hover: Vector? = none

// The steady hand's rhythm and grip, which follow those of a person's own hand.
pub var notch: Notch = 30
pub var grip = hand.grip_after(@harvest.tree, 0)
pub live is_steady = @harvest.hand?.is_steady() else false

pub fn advance(seconds: F64) {
  for happening in @harvest.advance(seconds) {
    sound.play(happening)
    if happening is :found_rhythm(ribbon) { announce_rhythm(ribbon) }
    if happening is :closed_order(place, order) { announce_closing(place, order) }
    if happening is :found_rhythm(_) | :caught | :closed_order(_, _) { save_record() }
  }

  twigs = @harvest.twigs()
  sound.rustle(twigs.sum(((_, speed)) => speed) / F64(twigs.size))
  @litter.advance(@harvest, seconds)
  @notch = @harvest.hand?.notch() else @notch
}

fn announce_rhythm(ribbon: Ribbon) {
  found = @harvest.found_tempo(ribbon) else return
  announcements.show("You found {ribbon.label}'s rhythm: {per_minute(found)} a minute.", :success)
}

fn announce_closing(place: Size, order: Order) {
  (result, stars) = (order.result(), order.stars().with_noun("star", "stars"))
  announcements.show(
    "Order {place + 1}, {order.ribbon.label}, is {result}: {stars}.",
    if order.is_filled() { :success } else { :warning },
  )
}

fn save_record() {
  latest = Best {
    tree: @harvest.tree.seed,
    caught: @harvest.crop.tally().in_basket,
    rhythms: @harvest.ear.found.size,
    stars: @harvest.round?.final_stars(),
  }

  @saved.change(it => it.note(latest))
}

pub fn walk_to(number: TreeNumber) {
  if number != @tree_number { router.push("?tree={number}") }
}

pub fn walk_on() { walk_to(orchard.after(@tree_number)) }

task follow_address {
  restart on @tree_number

  if @harvest.tree.seed != @tree_number { regrow() }
}

pub fn regrow() { start_afresh(@takes_orders) }

pub fn toggle_orders() { start_afresh(not @takes_orders) }

fn start_afresh(with_orders: Bool) {
  orders = if with_orders { orchard.orders_at(@tree_number) } else { none }
  @harvest = @harvest.next(@tree_number, orders)
  @litter = Litter()
  @grip = hand.grip_after(@harvest.tree, 0)
  @drag = none
  @summary = none
  @is_picking_on = false
  announcements.clear()
}

task sum_up_harvest {
  run while @is_finished and (@is_picking_on or not @takes_orders)

  await sum_up(:of_harvest)
}

task sum_up_round {
  run while @is_round_over

  await sum_up(:of_round)
}

fn sum_up(summary: Summary) {
  await sleep(1.5s)
  let_go()
  announcements.clear()
  @summary = summary
}

pub fn close_summary() {
  // A tree that's already bare has had its summary, and this keeps it from getting a second.
  @is_picking_on = @summary == :of_round and @harvest.crop.tally().hanging > 0
  @summary = none
}

pub fn set_notch(wanted: Int) {
  @notch = wanted.clamp(0, top_notch)
  if @is_steady { keep_time() }
}

pub fn toggle_steady_hand() {
  if @is_steady { let_go() } else { shake_steadily() }
}

pub fn next_grip() {
  @hover = none
  @grip = hand.grip_after(@harvest.tree, @grip.limb)
  if @is_steady { shake_steadily() }
}

fn shake_steadily() {
  @drag = none
  @harvest.hand = Hand(@harvest.tree, @grip)
  keep_time()
}

fn keep_time() {
  if edit @harvest.hand is some(holding) { holding.keep_time(@notch) }
}

// A second finger is ignored for as long as the first holds on.
pub fn press(pointer: Int, point: Vector) {
  if @drag is some(drag) and drag.pointer != pointer { return }
  @grip = @harvest.grip_near(point) else return
  @harvest.hand = Hand(@harvest.tree, @grip)
  @drag = Drag { pointer, point }
}

pub fn move(pointer: Int, point: Vector) {
  @hover = point
  if @drag is some(drag) and drag.pointer == pointer {
    if edit @harvest.hand is some(holding) { holding.move_by(point - drag.point) }
    @drag = Drag { pointer, point }
  }
}

pub fn release(pointer: Int) {
  if @drag?.pointer == pointer { let_go() }
}

pub fn leave() { @hover = none }

pub fn let_go() {
  @drag = none
  @harvest.hand = none
}

// A button that's released in another window is never reported.
task let_go_on_blur {
  run while @is_dragging

  await Window.wait_for(["blur"])
  let_go()
}
