expect [name_of(1), name_of(7), name_of(15)]
  == ["Round Pippin", "Spreading Pearmain", "Weeping Reinette"]

expect after(1) == 2 and after(15) == 1
expect number_from("15") == 15
expect ["", "0", "16", "-3", "pear", "99999999999999999999"].all(text => number_from(text) == 1)

test "a record only ever improves, and belongs to one tree" {
  var records = Records {}
  records.note(Best { tree: 2, caught: 30, rhythms: 3 })
  records.note(Best { tree: 5, caught: 1, rhythms: 1 })
  records.note(Best { tree: 2, caught: 12, rhythms: 5 })
  expect records.best_at(2) == Best { tree: 2, caught: 30, rhythms: 5 }
  expect records.best_at(5) == Best { tree: 5, caught: 1, rhythms: 1 }
  expect records.best_at(1) == Best { tree: 1 }
}

test "the best finished round is kept at each tree, whatever is noted later, and they're summed" {
  var records = Records {}
  records.note(Best { tree: 1, caught: 20, stars: 9 })
  records.note(Best { tree: 1, caught: 9, stars: 5 })
  records.note(Best { tree: 1, caught: 30 })
  records.note(Best { tree: 7, stars: 0 })
  records.note(Best { tree: 15, stars: 2 })
  records.note(Best { tree: 15, stars: 4 })
  expect records.best_at(1) == Best { tree: 1, caught: 30, stars: 9 }
  expect records.best_at(7).stars == 0 and records.best_at(8).stars is none
  expect records.total_stars() == 13 and all_stars == 135
}
