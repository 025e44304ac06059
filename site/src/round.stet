// The score of a round of orders. It hears of breaks and landings, and never touches the tree.
import ./apple { Landing }
import ./crop { Crop }
import ./happening { Happening }
import ./order { Order, most_stars }
import ./tree { Ribbon }

pub const order_count = 3
pub const full_stars = order_count * most_stars
pub type Stars = Int where 0 <= it <= full_stars

// What an apple is to the round. `order` is the place of the one that was open when its stem broke,
// and `was_held` is whether the hand was on the apple's own branch then.
type Fate =
  | hanging
  | awaited(order: Size, was_held: Bool)
  | counted(order: Size, was_held: Bool)
  | stray(order: Size)
  | unscored

type Entry { ribbon: Ribbon, fate: Fate = :hanging }

fn Entry.is_awaited_by(self, place: Int) -> Bool { @fate is :awaited(order, _) and order == place }

// `entries` are in the ledger's order. The first `closed` orders are over, and the next is open.
pub type Round {
  pub readonly orders: List<Order>,
  pub readonly closed: Size = 0,
  entries: List<Entry>,
}

// Takes the branches to order from, and the branch of each apple on a laden tree.
pub fn Round.new(wanted: [Ribbon; order_count], crop: [Ribbon]) -> Round {
  orders = List.filled_by(order_count, i => Order { ribbon: wanted[i], asked: 4 + i })
  entries = crop.map(ribbon => Entry { ribbon })
  Round { closed: first_open(orders, entries, 0), orders, entries }
}

pub fn Round.open_order(self) -> Order? { @orders.get(@closed) }

pub fn Round.is_over(self) -> Bool { @closed == @orders.size }

pub fn Round.stars(self) -> Stars { @orders[0].stars() + @orders[1].stars() + @orders[2].stars() }

// A round that's abandoned earns nothing.
pub fn Round.final_stars(self) -> Stars? {
  if @is_over() { @stars() } else { none }
}

// Whether an apple is falling, and would count for the open order if it were caught.
pub fn Round.awaits(self, id: Size) -> Bool { @entries[id].is_awaited_by(@closed) }

// Catches up with the ledger after a tick, in which stems break before any apple lands. `held` is
// the branch that the hand is on, if any.
pub fn Round.follow(edit self, crop: Crop, edit happenings: List<Happening>, held: Ribbon?) {
  for id, apple in crop.apples {
    if apple.place != :hanging { @note_break(id, happenings.has(:knocked_off(id)), held) }
  }

  was_open = @closed
  for id, apple in crop.apples {
    if apple.place is :gathered(landing) { @note_landing(id, landing) }
  }

  for place in was_open..@closed { happenings.push(:closed_order(place, @orders[place])) }
}

fn Round.note_break(edit self, id: Size, is_knocked: Bool, held: Ribbon?) {
  entry = copy @entries[id]
  if entry.fate != :hanging { return }
  if @open_order()?.ribbon == entry.ribbon {
    @entries[id].fate = :awaited(@closed, held == entry.ribbon)
  } else if @is_over() or is_knocked or @has_named(entry.ribbon) {
    @entries[id].fate = :unscored
  } else {
    @entries[id].fate = :stray(@closed)
    @orders[@closed].strays += 1
  }
}

fn Round.has_named(self, ribbon: Ribbon) -> Bool {
  @orders[..@closed].any(order => order.ribbon == ribbon)
}

fn Round.note_landing(edit self, id: Size, landing: Landing) {
  :awaited(order, was_held) = copy @entries[id].fate else return
  if order == @closed and landing == :basket {
    @entries[id].fate = :counted(order, was_held)
    @orders[order].count += 1
    if was_held { @orders[order].was_held = true }
  } else {
    @entries[id].fate = :unscored
  }

  @closed = first_open(@orders, @entries, @closed)
}

// The place of the first order, `from` that one on, that isn't filled but still could be.
fn first_open(orders: [Order], entries: [Entry], from: Size) -> Size {
  for place in from..orders.size {
    order = orders[place]
    to_come = entries.count(entry => {
      entry.is_awaited_by(place) or (entry.fate == :hanging and entry.ribbon == order.ribbon)
    })

    if order.count < order.asked <= order.count + to_come { return place }
  }

  orders.size
}
