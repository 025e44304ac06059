// The score of a round of orders. It hears of breaks and landings, and never touches the tree.
import ./apple { Landing }
import ./crop { Crop }
import ./happening { Happening }
import ./order { Order, most_stars }
import ./tree { Ribbon }

pub const order_count = 3
pub const full_stars = order_count * most_stars
pub type Stars = Int where 0 <= it <= full_stars

// What an apple is to the round. `order` is the place of the one that was open when its stem broke,
// and `was_held` is whether the hand was on the apple's own branch then.
type Fate =
  | hanging
  | awaited(order: Size, was_held: Bool)
  | counted(order: Size, was_held: Bool)
  | stray(order: Size)
  | unscored

type Entry { ribbon: Ribbon, fate: Fate = :hanging }

fn Entry.is_awaited_by(self, place: Int) -> Bool { @fate is :awaited(order, _) and order == place }

fn Entry.is_counted_by(self, place: Int) -> Bool { @fate is :counted(order, _) and order == place }

// How many apples an order would end with, if all that's left to it were caught.
spec fn most_for(orders: [Order], entries: [Entry], place: Size) -> Int {
  require place < orders.size

  orders[place].count + entries.count(entry => {
    (entry.fate is :awaited(owner, _) and owner == place)
      or (entry.fate == :hanging and entry.ribbon == orders[place].ribbon)
  })
}

// `entries` are in the ledger's order. The first `closed` orders are over, and the next is open.
pub type Round {
  pub readonly orders: List<Order>,
  pub readonly closed: Size = 0,
  entries: List<Entry>,
}
  claim @closed <= @orders.size == order_count
  // An order's figures are just those of its own apples, and an apple has only one fate.
  claim every place, order in @orders {
    order.asked == 4 + place
      and order.count <= order.asked
      and order.count == @entries.count(entry => entry.is_counted_by(place))
      and order.strays == @entries.count(entry => entry.fate == :stray(place))
      and order.was_held == @entries.any(entry => entry.fate == :counted(place, true))
  }
  // No order counts another branch's apple, or one that came off before it opened.
  claim every entry in @entries {
    match entry.fate {
      :awaited(place, _) | :counted(place, _) =>
        place <= @closed and place < order_count and entry.ribbon == @orders[place].ribbon
      :stray(place) => place <= @closed
      else => true
    }
  }
  // An order is open just for as long as it isn't filled, and still could be.
  claim every place, order in @orders {
    if place < @closed {
      order.count == order.asked or most_for(@orders, @entries, place) < order.asked
    } else {
      place > @closed or order.count < order.asked <= most_for(@orders, @entries, place)
    }
  }
  claim every method { keeps_score(old self, self) }

// Whether no order that was closed has changed, and no apple that was scored has been scored again.
pub spec fn keeps_score(was: Round, now: Round) -> Bool {
  now.closed >= was.closed
    and now.orders.size == was.orders.size
    and now.entries.size == was.entries.size
    and (every place, order in was.orders {
      now.orders[place].ribbon == order.ribbon
        and (place >= was.closed or now.orders[place] == order)
    })
    and every id, entry in was.entries {
      now.entries[id].ribbon == entry.ribbon
        and (entry.fate is :hanging | :awaited(_, _) or now.entries[id].fate == entry.fate)
    }
}

// Whether the ledger bears out all that the round has heard.
spec fn Round.trails(self, crop: Crop) -> Bool {
  @entries.size == crop.apples.size and every id, apple in crop.apples {
    match @entries[id].fate {
      :hanging => true
      :counted(_, _) => apple.place == :gathered(:basket)
      else => apple.place != :hanging
    }
  }
}

// Whether it has also heard of every break, and of each landing that it was waiting for.
pub spec fn Round.agrees_with(self, crop: Crop) -> Bool {
  @trails(crop) and every id, apple in crop.apples {
    (@entries[id].fate != :hanging or apple.place == :hanging)
      and (@entries[id].fate is not :awaited(_, _) or apple.place == :falling)
  }
}

// What becomes of an apple from `ribbon` as its stem breaks.
spec fn Round.fate_of(self, ribbon: Ribbon, is_knocked: Bool, held: Ribbon?) -> Fate {
  if @closed >= @orders.size { return :unscored }
  if ribbon == @orders[@closed].ribbon { return :awaited(@closed, held == ribbon) }
  is_unnamed = every place in 0..=@closed { @orders[place].ribbon != ribbon }
  if is_unnamed and not is_knocked { :stray(@closed) } else { :unscored }
}

// Takes the branches to order from, and the branch of each apple on a laden tree.
pub fn Round.new(wanted: [Ribbon; order_count], crop: [Ribbon]) -> Round {
  claim result.entries == crop.map(ribbon => Entry { ribbon })
  claim every place, order in result.orders { order.ribbon == wanted[place] }

  orders = List.filled_by(order_count, i => Order { ribbon: wanted[i], asked: 4 + i })
  entries = crop.map(ribbon => Entry { ribbon })
  Round { closed: first_open(orders, entries, 0), orders, entries }
}

pub fn Round.open_order(self) -> Order? { @orders.get(@closed) }

pub fn Round.is_over(self) -> Bool { @closed == @orders.size }

pub fn Round.stars(self) -> Stars { @orders[0].stars() + @orders[1].stars() + @orders[2].stars() }

// A round that's abandoned earns nothing.
pub fn Round.final_stars(self) -> Stars? {
  if @is_over() { @stars() } else { none }
}

// Whether an apple is falling, and would count for the open order if it were caught.
pub fn Round.awaits(self, id: Size) -> Bool { @entries[id].is_awaited_by(@closed) }

// Catches up with the ledger after a tick, in which stems break before any apple lands. `held` is
// the branch that the hand is on, if any.
pub fn Round.follow(edit self, crop: Crop, edit happenings: List<Happening>, held: Ribbon?) {
  require crop.apples.size == @entries.size
  claim if (old self).trails(crop) { @agrees_with(crop) }

  for id, apple in crop.apples {
    if apple.place != :hanging { @note_break(id, happenings.has(:knocked_off(id)), held) }
  }

  was_open = @closed
  for id, apple in crop.apples {
    if apple.place is :gathered(landing) { @note_landing(id, landing) }
  }

  for place in was_open..@closed { happenings.push(:closed_order(place, @orders[place])) }
}

fn Round.note_break(edit self, id: Size, is_knocked: Bool, held: Ribbon?) {
  require id < @entries.size
  spec was = (old @entries)[id]
  claim @entries[id].fate
    == if was.fate == :hanging {
      (old self).fate_of(was.ribbon, is_knocked, held)
    } else {
      was.fate
    }

  claim @closed == old @closed
    and every other, entry in old @entries { other == id or @entries[other] == entry }

  entry = copy @entries[id]
  if entry.fate != :hanging { return }
  if @open_order()?.ribbon == entry.ribbon {
    @entries[id].fate = :awaited(@closed, held == entry.ribbon)
  } else if @is_over() or is_knocked or @has_named(entry.ribbon) {
    @entries[id].fate = :unscored
  } else {
    @entries[id].fate = :stray(@closed)
    @orders[@closed].strays += 1
  }
}

fn Round.has_named(self, ribbon: Ribbon) -> Bool {
  @orders[..@closed].any(order => order.ribbon == ribbon)
}

fn Round.note_landing(edit self, id: Size, landing: Landing) {
  require id < @entries.size
  claim @entries[id].fate == match (old @entries)[id].fate {
    :awaited(place, held) => if place == old @closed and landing == :basket {
      :counted(place, held)
    } else {
      :unscored
    }
    else => (old @entries)[id].fate
  }

  claim every other, entry in old @entries { other == id or @entries[other] == entry }

  :awaited(order, was_held) = copy @entries[id].fate else return
  if order == @closed and landing == :basket {
    @entries[id].fate = :counted(order, was_held)
    @orders[order].count += 1
    if was_held { @orders[order].was_held = true }
  } else {
    @entries[id].fate = :unscored
  }

  @closed = first_open(@orders, @entries, @closed)
}

// The place of the first order, `from` that one on, that isn't filled but still could be.
fn first_open(orders: [Order], entries: [Entry], from: Size) -> Size {
  proved require from <= orders.size
  claim from <= result <= orders.size
  claim every place in from..orders.size {
    place > result
      or (place == result)
        == (orders[place].count < orders[place].asked <= most_for(orders, entries, place))
  }

  for place in from..orders.size {
    order = orders[place]
    to_come = entries.count(entry => {
      entry.is_awaited_by(place) or (entry.fate == :hanging and entry.ribbon == order.ribbon)
    })

    if order.count < order.asked <= order.count + to_come { return place }
  }

  orders.size
}
