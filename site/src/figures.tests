import test_tabs { css, wait }
import ./helpers { counts, open_page, shake_by_hand }
import ./plane { xy }

with test_tabs

// On the first tree the branches' wood comes to 7755, 9125, 6413, 5775 and 10112 grams, and their
// apples to 968, 882, 776, 986 and 865.
test "each branch shows its apples, and their weight together with its wood's" {
  tab = open_page()
  expect counts(tab) == [41, 0, 0, 41]
  expect tab.texts(css(".branches strong")) == ["Blue", "Gold", "Pink", "White", "Violet"]
  expect tab.texts(css(".branches small")) == [
    "9 apples · 8.7 kg", "8 apples · 10.0 kg", "7 apples · 7.2 kg", "9 apples · 6.8 kg",
    "8 apples · 11.0 kg",
  ]
}

test "a branch that's shaken bare is lighter and higher, and the counts add up throughout" {
  set_time_limit(120s)
  tab = open_page()
  shake_by_hand(tab, xy(0.0, 1.3), 3)
  [hanging, falling, gathered, crop] = counts(tab) else panic("there aren't four counts")
  expect falling > 0 and hanging + falling + gathered == 41 and crop == 41
  tab.pointer_up()
  shake_by_hand(tab, xy(0.0, 1.3), 5)
  expect tab.texts(css(".branches small"))[3] == "0 apples · 5.8 kg · up 4 cm"
  expect tab.texts(css(".branches small"))[0] == "9 apples · 8.7 kg"
}
