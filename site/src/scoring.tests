// Plays rounds at random, and scores them afresh by the rules' own words. The model shares no code
// with round.stet, so that one slip can't change both.
import random
import ./happening { Happening }
import ./harvest { Harvest }
import ./harvest_steps {
  first_bough, keep_time, on_branch, own_notches, take_hold, trunk, with_orders,
}
import ./orchard { TreeNumber, orders_at }
import ./order { Order }
import ./sway { tick }
import ./tree { Ribbon }

// `owner` is the order that was open when the stem broke.
type Fall { id: Size, ribbon: Ribbon, owner: Int, is_knocked: Bool, held: Ribbon? }

// `landed` has the apples that are down, and `counted` those that came in time for their order.
type Model {
  branches: [Ribbon; 3],
  open: Int = 0,
  falls: List<Fall> = [],
  landed: Set<Size> = Set(),
  counted: List<Fall> = [],
}

fn Model.order(self, place: Int) -> Order {
  counted = @counted.filter(fall => fall.owner == place)
  strays = @falls.count(fall => {
    fall.owner == place and not fall.is_knocked and not @branches[..place + 1].has(fall.ribbon)
  })

  Order {
    ribbon: @branches[place],
    asked: [4, 5, 6][place],
    count: counted.size,
    strays,
    was_held: counted.any(fall => fall.held == fall.ribbon),
  }
}

fn Model.must_close(self, harvest: Harvest) -> Bool {
  order = @order(@open)
  in_the_air = @falls.count(fall => {
    fall.owner == @open and fall.ribbon == order.ribbon and not @landed.has(fall.id)
  })

  hanging = harvest.branches()[Int(order.ribbon)].hanging
  order.count == order.asked or order.count + in_the_air + hanging < order.asked
}

// Takes the harvest a tick later, and returns the closings that it should have announced.
fn Model.watch(edit self, harvest: Harvest, happenings: [Happening]) -> List<Happening> {
  held = if harvest.hand is some(hand) { harvest.tree.limbs[hand.spot.limb].ribbon } else { none }
  for happening in happenings {
    if happening is :dropped(id) | :knocked_off(id) {
      is_knocked = happening is :knocked_off(_)
      @falls.push(Fall { id, ribbon: harvest.tree.ribbon_of(id), owner: @open, is_knocked, held })
    }
  }

  var closings = List<Happening>()
  for fall in @falls.sorted_by(fall => fall.id) {
    :gathered(landing) = harvest.crop.apples[fall.id].place else continue
    if @landed.has(fall.id) or @open == 3 { continue }
    @landed.add(fall.id)
    if landing == :basket and fall.owner == @open and fall.ribbon == @branches[@open] {
      @counted.push(fall)
    }

    while @open < 3 and @must_close(harvest) {
      closings.push(:closed_order(@open, @order(@open)))
      @open += 1
    }
  }

  closings
}

// Shakes the same tree with and without orders, from any grip, near any branch's rhythm but most
// often the ordered one's, until the round is over. `watch` sees both harvests in each tick.
fn play_twins(
  number: TreeNumber,
  seed: Int,
  watch: fn(Harvest, [Happening], Harvest, [Happening]),
) {
  var ordered = with_orders(number), free = Harvest(number)
  var rng = random.new(100 * seed + number)
  notches = own_notches(free)
  for shake in 0..100 {
    if shake >= 10 and ordered.ordered() is none { return }
    any_branch = Ribbon.all[rng.below(5)]
    ribbon = if rng.chance(0.5) { ordered.ordered() else any_branch } else { any_branch }
    take_hold(edit ordered, [trunk, first_bough, on_branch(free.tree, ribbon, 0.7)][rng.below(3)])
    keep_time(edit ordered, notches[Int(ribbon)] + rng.between(-2, 3))
    if not rng.chance(0.9) { ordered.hand = none }
    free.hand = ordered.hand
    for _ in 0..rng.between(200, 800) {
      (in_round, in_free) = (ordered.advance(tick), free.advance(tick))
      watch(ordered, in_round, free, in_free)
    }
  }
}

test "at every tick of a random round, the score and the closings are the model's" {
  set_time_limit(120s)
  number: TreeNumber = each(1..=15)
  var model = Model { branches: orders_at(number) }
  play_twins(number, each(0..4), (harvest, happenings, _, _) => {
    expect model.watch(harvest, happenings) == happenings.filter(it => it is :closed_order(_, _))
    expect harvest.round?.closed == model.open
    expect harvest.round?.orders == List.filled_by(3, place => model.order(place))
  })

  expect model.open == 3
}

fn breaks(happenings: [Happening]) -> List<Happening> {
  happenings.filter(happening => happening is :dropped(_) | :knocked_off(_) | :found_rhythm(_))
}

test "the same shaking loosens the same apples in the same ticks, with orders or without" {
  set_time_limit(120s)
  var count = 0
  play_twins(each(1..=15), each(4..6), (ordered, in_round, free, in_free) => {
    expect breaks(in_round) == breaks(in_free) and ordered.curves == free.curves
    count += breaks(in_free).size
  })

  expect count >= 10
}
