import test_tabs { becomes_true, wait }
import ./page_steps {
  caption, hold_at, open_round, open_small, shake_at, slip, start_shaking, walk_to,
}
import ./plane { xy }

const laden = Branch { ribbon: :gold, hanging: 3, grams: 9000, rise: 0.0 }
const from_a_bough = Shake { notch: 50, held: none, rhythms: [42, 50, 57, 64, 71] }

expect at_rest(1, 5, none) == "You have all five rhythms, and 1 apple to go."
expect at_rest(0, 4, none).starts_with("The tree is bare")
expect at_rest(0, 5, none).starts_with("This tree is done")
expect while_searching(Shake { ..from_a_bough, notch: 8 }, none).starts_with("Slow heaves")
expect while_searching(Shake { ..from_a_bough, notch: 90 }, none).starts_with("Quick shivers")
expect while_searching(from_a_bough, none).starts_with("Stay at each tempo")
expect while_answered(from_a_bough, laden, none).starts_with("Gold has caught the rhythm")

expect while_answered(from_a_bough, Branch { ..laden, hanging: 0 }, none)
  .starts_with("Gold is bare")

expect while_answered(Shake { ..from_a_bough, held: :gold }, laden, none)
  .starts_with("You're holding Gold")

expect while_answered(Shake { ..from_a_bough, notch: 43 }, laden, none)
  .ends_with("quicker than this.")

expect while_answered(Shake { ..from_a_bough, notch: 57 }, laden, none)
  .ends_with("slower than this.")

test "when another branch answers, however it's held or laden, the advice points to the order" {
  shake = Shake { ..from_a_bough, held: each(none, some(Ribbon.gold), some(Ribbon.blue)) }
  soloist = Branch { ..laden, hanging: each(0, 3) }
  expect while_answered(shake, soloist, :blue)
    == "Gold is swinging, but Blue's rhythm is slower than this."
  expect while_answered(Shake { ..shake, notch: 56 }, soloist, :pink)
    == "Gold is swinging, but Pink's rhythm is quicker than this."
  expect while_answered(Shake { ..shake, notch: 57 }, soloist, :pink)
    == "Gold is swinging, but Pink's rhythm is just this tempo."
}

expect while_searching(from_a_bough, :pink).ends_with("watch for Pink to answer.")
expect while_answered(from_a_bough, laden, :gold).starts_with("Gold has caught the rhythm")
expect while_answered(from_a_bough, Branch { ..laden, hanging: 0 }, :gold).ends_with("way down.")
expect while_answered(Shake { ..from_a_bough, held: :gold }, laden, :gold).contains("costs a star")

test "a branch that's held and bare is called bare if it's ordered, and otherwise held" {
  (shake, bare) = (Shake { ..from_a_bough, held: :gold }, Branch { ..laden, hanging: 0 })
  expect while_answered(shake, bare, :gold).ends_with("way down.")
  expect while_answered(shake, bare, none).starts_with("You're holding Gold")
}

test "with no beat to go by, the caption names the ordered branch, held or not" with test_tabs {
  set_time_limit(120s)
  tab = open_round()
  hold_at(tab, xy(0.0, 1.0))
  wait(2s)
  expect caption(tab) == "Keep a steady beat, to and fro, and look for Blue's rhythm."
  tab.pointer_up()
  expect caption(tab) == "The cyclist wants Blue's apples. Shake down those alone."
}

test "when Pink answers, the caption points to Blue from whatever the tempo is now" with test_tabs {
  set_time_limit(180s)
  tab = open_round()
  expect caption(tab) == "The cyclist wants Blue's apples. Shake down those alone."
  start_shaking(tab, 117)
  expect becomes_true(8s, () => caption(tab).starts_with("Pink"))
  expect caption(tab) == "Pink is swinging, but Blue's rhythm is slower than this."
  tab.type("Tempo", "20")
  expect caption(tab) == "Pink is swinging, but Blue's rhythm is quicker than this."
  tab.click("Regrow")
  shake_at(tab, 117)
  expect slip(tab) == ["Order 1 of 3 Blue 0 of 4 7 strays"]
  start_shaking(tab, 93)
  expect becomes_true(10s, () => tab.is_visible("Order 1, Blue, is filled: 2 stars."))
  expect slip(tab) == ["Order 2 of 3 White 0 of 5 no strays"]
}

test "the caption stops urging Blue on in the very frame that White's order opens" with test_tabs {
  set_time_limit(180s)
  tab = open_round()
  start_shaking(tab, 93)
  expect becomes_true(8s, () => caption(tab).starts_with("Blue has caught the rhythm"))
  always(() => slip(tab)[0].contains("Blue") or caption(tab).contains("White"), () => wait(6s))
  expect caption(tab) == "Blue is swinging, but White's rhythm is slower than this."
}

test "the caption doesn't speak of the last tree's rhythms" with test_tabs {
  set_time_limit(180s)
  tab = open_small()
  shake_at(tab, 93)
  expect caption(tab).contains("Try another tempo.")
  walk_to(tab, "Upright Reinette")
  expect caption(tab).contains("Grab any bough and shake it.")
}
