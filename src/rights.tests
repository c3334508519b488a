test "an exercise is rounded down, and the rights left over are reported" {
  expect Choice { exercise: 23, sell: 7 }.outcome(rights: 40, ratio: 5)
    == Outcome { shares_from_rights: 4, rights_left_over: 3, rights_lapsed: 10 }
  expect Choice { exercise: 4 }.outcome(rights: 4, ratio: 5)
    == Outcome { shares_from_rights: 0, rights_left_over: 4, rights_lapsed: 0 }
}

test "every right lapses unless the holder chooses otherwise" {
  expect Choice {}.outcome(rights: 40, ratio: 5)
    == Outcome { shares_from_rights: 0, rights_left_over: 0, rights_lapsed: 40 }
}

test "a right can't be both exercised and sold" {
  expect Choice { exercise: 30, sell: 10 }.fits(40)
  expect not Choice { exercise: 30, sell: 11 }.fits(40)
  expect not Choice { exercise: max_count, sell: max_count }.fits(max_count)
}
