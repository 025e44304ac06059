// What quick shivers do to a laden tree.
import ./grow
import ./harvest_steps { grips_on }
import ./swing_gauge { Shaker, Shaking, Swing, ends, shake_trunk }
import ./tempo { Notch }
import ./tree { Rank }

test "quick shivers reach only the twigs" {
  reaches = shake_trunk(grow.from_seed(each(1..6)), 5.0)
  expect reaches[0].bend < 0.002
  expect reaches.all(reach => reach.rank is :shoot | :twig or reach.travel < 0.02)
  expect reaches.count(reach => reach.rank == :twig and reach.bend > 0.1) > 60
}

test "a quick shiver from any grip reaches only the twigs, and drops no fruit from a laden tree" {
  set_time_limit(120s)
  tree = grow.from_seed(each(1..=15))
  shaker = each(Shaker.steady_hand, Shaker.pointer)

  // The caption calls it a shiver from notch 79, and the twigs answer best near 90.
  notch: Notch = each(79, 90, 96)
  for grip in grips_on(tree, ends) {
    var shaking = Shaking(tree.seed, grip, shaker, notch)
    response = shaking.run(5, 1)
    twig = response.most(:twig, Swing.bend)
    expect not response.has_fall()
    expect twig > 0.05 and response.swings[0].bend() < 0.004
    for rank in [Rank.trunk, :bough, :branch] {
      expect response.most(rank, Swing.travel) < 0.035
        and response.most(rank, Swing.bend) < twig / 5.0
    }
  }
}
