// The open order. It has a strip of its own below the picture, so that it can't hide anything.
import ./play
import ./round { full_stars, order_count }

pub view OrderSlip() {
  <div class="order" role="status">
    if play.harvest.round is some(round) {
      <p class="slip">
        if round.open_order() is some(order) {
          <span>"Order {round.closed + 1} of {order_count} "</span>
          <strong style.color={order.ribbon.color}>"{order.ribbon.label} "</strong>
          <b>"{order.count} of {order.asked} "</b>
          <span class.spoiled={order.strays > 0}>
            if order.strays == 0 {
              "no strays"
            } else {
              {order.strays.with_noun("stray", "strays")}
            }
          </span>
        } else {
          <span>"The round is over "</span>
          <b>"{round.stars()} of {full_stars} stars"</b>
        }
      </p>
    }
  </div>
}
