import test_tabs { becomes_true, css }
import ./helpers { counts, open_page }

with test_tabs

// On the first tree the branches' wood comes to 7755, 9125, 6413, 5775 and 10112 grams, and their
// apples to 968, 882, 776, 986 and 865.
test "each branch shows its apples, and their weight together with its wood's" {
  tab = open_page()
  expect counts(tab) == [41, 0, 0, 41]
  expect tab.texts(css(".branches strong")) == ["Blue", "Gold", "Pink", "White", "Violet"]
  expect tab.texts(css(".branches small")) == [
    "9 apples · 8.7 kg", "8 apples · 10.0 kg", "7 apples · 7.2 kg", "9 apples · 6.8 kg",
    "8 apples · 11.0 kg",
  ]
}

test "a branch that's shaken bare is lighter and higher, and the counts add up throughout" {
  set_time_limit(120s)
  tab = open_page()
  tab.type("Tempo", "42")
  tab.click("Shake for me")
  expect becomes_true(8s, () => counts(tab)[1] > 1)
  [hanging, falling, gathered, crop] = counts(tab) else panic("there aren't four counts")
  expect hanging + falling + gathered == 41 and crop == 41
  tab.type("Tempo", "43")
  expect becomes_true(8s, () => tab.has_text(css(".branches"), "0 apples"))
  expect tab.texts(css(".branches small"))[3] == "0 apples · 5.8 kg · up 4 cm"
  expect tab.texts(css(".branches small"))[0] == "9 apples · 8.7 kg"
}
