import test_tabs { becomes_true, css }
import ./page_steps { counts, open_page, start_shaking }

with test_tabs

// On the first tree the branches' wood comes to 10679, 12320, 9204, 8296 and 13511 grams, and their
// apples to 968, 882, 776, 986 and 865.
test "each branch shows its apples, and their weight together with its wood's" {
  set_time_limit(120s)
  tab = open_page()
  expect counts(tab) == [41, 0, 0, 41]
  expect tab.texts(css(".branches strong")) == ["Blue", "Gold", "Pink", "White", "Violet"]
  expect tab.texts(css(".branches small")) == [
    "9 apples · 11.6 kg", "8 apples · 13.2 kg", "7 apples · 10.0 kg", "9 apples · 9.3 kg",
    "8 apples · 14.4 kg",
  ]
}

test "a branch that's shaken bare is lighter and higher, and the counts add up throughout" {
  set_time_limit(120s)
  tab = open_page()
  start_shaking(tab, 76)
  expect becomes_true(8s, () => counts(tab)[1] > 1)
  [hanging, falling, gathered, crop] = counts(tab) else panic("there aren't four counts")
  expect hanging + falling + gathered == 41 and crop == 41
  tab.type("Tempo", "43")
  expect becomes_true(8s, () => tab.has_text(css(".branches"), "0 apples"))
  expect tab.texts(css(".branches small"))[3] == "0 apples · 8.3 kg · up 6 cm"
  expect tab.texts(css(".branches small"))[0] == "9 apples · 11.6 kg"
}

test "the gathered apples are split between the basket and the grass" {
  set_time_limit(120s)
  tab = open_page()
  expect tab.is_visible("0 in the basket · 0 in the grass")
  start_shaking(tab, 74)
  expect becomes_true(8s, () => counts(tab)[2] >= 9)
  numbers = tab.texts(css(".landings"))[0].split(' ').list().filter_map(word => word.to_int())
  expect numbers.sum() == counts(tab)[2] and numbers[0] > numbers[1]
}
