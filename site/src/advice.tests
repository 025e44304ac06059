const laden = Branch { ribbon: :gold, hanging: 3, grams: 9000, rise: 0.0 }
const from_a_bough = Shake { notch: 50, held: none }

expect at_rest(1, 5) == "You have all five rhythms, and 1 apple to go."
expect at_rest(0, 4).starts_with("The tree is bare")
expect at_rest(0, 5).starts_with("This tree is done")
expect while_shaking(Shake { notch: 8, held: none }, none).starts_with("Slow heaves")
expect while_shaking(Shake { notch: 90, held: none }, none).starts_with("Quick shivers")
expect while_shaking(from_a_bough, none).starts_with("Stay at each tempo")
expect while_shaking(from_a_bough, laden).starts_with("Gold has caught the rhythm")
expect while_shaking(from_a_bough, Branch { ..laden, hanging: 0 }).starts_with("Gold is bare")
expect while_shaking(Shake { notch: 50, held: :gold }, laden).starts_with("You're holding Gold")
