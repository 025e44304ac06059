// The orchard to choose a tree from, and the summaries at the end of a harvest and of a round.
import browser
import icons { Icon }
import widgets/dialog
import ./grow
import ./orchard { TreeNumber, all_stars, name_of, tree_count }
import ./order { Order, most_stars }
import ./paint/brush
import ./paint/portrait
import ./play
import ./round { Round, full_stars }

pub view OrchardDialog(on.close) {
  <dialog.Dialog class="orchard" aria-label="The orchard" on.close={on.close()}>
    <header>
      <div>
        <h2>"The orchard"</h2>
        <span class="stars">"{play.records.total_stars()} of {all_stars} stars"</span>
      </div>
      <button class="ghost" on.click={on.close()}>"Close"</button>
    </header>
    <div class="trees">
      for number in 1..=tree_count {
        <TreeChoice
          number={number}
          on.choose={
            play.walk_to(number)
            on.close()
          }
        />
      }
    </div>
  </dialog.Dialog>
}

view TreeChoice(number: TreeNumber, on.choose) {
  live best = play.records.best_at(number)

  <button
    class="plain"
    aria-current={if number == play.tree_number { "true" }}
    on.click={on.choose()}
  >
    <canvas aria-hidden="true" on.mount={show_portrait(element, number)}></canvas>
    <strong>{name_of(number)}</strong>
    <small>
      if @best.caught == 0 and @best.rhythms == 0 and @best.stars is none {
        "No record yet"
      } else {
        "{@best.caught} caught · {@best.rhythms.with_noun("rhythm", "rhythms")}"
      }
    </small>
    if @best.stars is some(stars) { <span class="stars">"{stars} of {full_stars} stars"</span> }
  </button>
}

fn show_portrait(canvas: HTMLCanvasElement, seed: Int) {
  pen = canvas.get_context("2d") else return
  ResizeObserver(_ => portrait.paint(pen, brush.fit(canvas), grow.from_seed(seed))).observe(canvas)
}

pub view HarvestSummary() {
  live crop = play.harvest.crop.original_size
  live caught = play.harvest.crop.tally().in_basket
  live best = play.records.best_at(play.tree_number).caught

  <dialog.Dialog class="summary" aria-label="The harvest is in" on.close={play.close_summary()}>
    <SummaryTitle>"The harvest is in"</SummaryTitle>
    <dl>
      <div><dt>"apples in the basket"</dt><dd>"{@caught} of {@crop}"</dd></div>
      <div><dt>"rhythms found"</dt><dd>"{play.harvest.ear.found.size} of 5"</dd></div>
    </dl>
    <p>
      if @caught == @crop {
        "Not one of them is bruised."
      } else if @caught < @best {
        "Your best at the {name_of(play.tree_number)} is {@best}."
      } else {
        "That's your best at the {name_of(play.tree_number)}. "
        "To catch more, loosen a few at a time."
      }
    </p>
    <WaysOn/>
  </dialog.Dialog>
}

pub view RoundSummary(round: Round) {
  live best = play.records.best_at(play.tree_number).stars else round.stars()

  <dialog.Dialog
    class="summary round"
    aria-label="The round is over"
    on.close={play.close_summary()}
  >
    <SummaryTitle>"The round is over"</SummaryTitle>
    <ol>
      for place, order in round.orders key place { <OrderResult order={order}/> }
    </ol>
    <dl>
      <div><dt>"stars this round"</dt><dd>"{round.stars()} of {full_stars}"</dd></div>
      <div><dt>"your best at this tree"</dt><dd>"{@best} of {full_stars}"</dd></div>
    </dl>
    <WaysOn/>
  </dialog.Dialog>
}

view OrderResult(order: Order) {
  <li>
    <p>
      <strong style.color={order.ribbon.color}>{order.ribbon.label}</strong>
      " {order.result()}, {order.count} of {order.asked}"
    </p>
    <span class="stars" role="img" aria-label={order.stars().with_noun("star", "stars")}>
      for star in 0..most_stars {
        <Icon name={icons.star} class.earned={star < order.stars()}/>
      }
    </span>
    for loss in order.losses() { <small>{loss}</small> }
  </li>
}

// A summary opens by itself, perhaps just as Space is pressed to stop shaking. So the focus starts
// here, where that neither presses a button nor scrolls.
view SummaryTitle(children: view()) {
  <h2 tabindex="-1" autofocus on.keydown={if event.key == " " { event.prevent_default() }}>
    children()
  </h2>
}

view WaysOn() {
  <footer>
    <button class="ghost" on.click={play.close_summary()}>"Stay here"</button>
    <button on.click={play.regrow()}>"Try again"</button>
    <button class="primary" on.click={play.walk_on()}>"Next tree"</button>
  </footer>
}
