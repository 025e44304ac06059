expect [name_of(1), name_of(7), name_of(15)]
  == ["Round Pippin", "Spreading Pearmain", "Weeping Reinette"]

expect after(1) == 2 and after(15) == 1
expect number_from("15") == 15
expect ["", "0", "16", "-3", "pear", "99999999999999999999"].all(text => number_from(text) == 1)

test "a record only ever improves, and belongs to one tree" {
  var records = Records {}
  records.note(Best { tree: 2, caught: 30, rhythms: 3 })
  records.note(Best { tree: 5, caught: 1, rhythms: 1 })
  records.note(Best { tree: 2, caught: 12, rhythms: 5 })
  expect records.best_at(2) == Best { tree: 2, caught: 30, rhythms: 5 }
  expect records.best_at(5) == Best { tree: 5, caught: 1, rhythms: 1 }
  expect records.best_at(1) == Best { tree: 1 }
}
