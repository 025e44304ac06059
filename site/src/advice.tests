const laden = Branch { ribbon: :gold, hanging: 3, grams: 9000, rise: 0.0 }
const from_a_bough = Shake { notch: 50, held: none, rhythms: [42, 50, 57, 64, 71] }

expect at_rest(1, 5) == "You have all five rhythms, and 1 apple to go."
expect at_rest(0, 4).starts_with("The tree is bare")
expect at_rest(0, 5).starts_with("This tree is done")
expect while_shaking(Shake { ..from_a_bough, notch: 8 }, none).starts_with("Slow heaves")
expect while_shaking(Shake { ..from_a_bough, notch: 90 }, none).starts_with("Quick shivers")
expect while_shaking(from_a_bough, none).starts_with("Stay at each tempo")
expect while_shaking(from_a_bough, laden).starts_with("Gold has caught the rhythm")
expect while_shaking(from_a_bough, Branch { ..laden, hanging: 0 }).starts_with("Gold is bare")

expect while_shaking(Shake { ..from_a_bough, held: :gold }, laden)
  .starts_with("You're holding Gold")

expect while_shaking(Shake { ..from_a_bough, notch: 43 }, laden).ends_with("quicker than this.")
expect while_shaking(Shake { ..from_a_bough, notch: 57 }, laden).ends_with("slower than this.")
