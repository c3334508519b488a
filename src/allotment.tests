fn entry(rights: Count, exercise: Count = 0, sell: Count = 0, extra_shares: Count = 0) -> Entry {
  Entry { rights, choice: Choice { exercise, sell, extra_shares } }
}

test "the shares of lapsed rights go to the applicants in proportion" {
  entries = [
    entry(100, exercise: 100, extra_shares: 10),
    entry(50, exercise: 50, extra_shares: 20),
    entry(50),
  ]

  expect allot(shares_offered: 40, ratio: 5, entries) == Allocation {
    shares_from_rights: [20, 10, 0],
    extra_shares: [3, 7, 0],
    totals: Totals {
      shares_from_rights: 30,
      rights_for_sale: 0,
      extra_shares_available: 10,
      extra_shares_applied_for: 30,
      extra_shares_allotted: 10,
    },
  }
}

test "the shares of rights that are for sale are kept for their buyers" {
  entries = [entry(50, exercise: 50, extra_shares: 99), entry(50, sell: 40)]
  expect allot(shares_offered: 20, ratio: 5, entries).extra_shares == [2, 0]
}

test "the rights left over from several exercises add up to a share" {
  entries = [entry(8, exercise: 8, extra_shares: 9), entry(7, exercise: 7)]
  allocation = allot(shares_offered: 3, ratio: 5, entries)
  expect allocation.shares_from_rights == [1, 1] and allocation.extra_shares == [1, 0]
}

test "shares that no right was issued for aren't given to applicants" {
  entries = [entry(10, exercise: 10, extra_shares: 9)]
  expect allot(shares_offered: 100, ratio: 5, entries).extra_shares == [0]
  expect allot(shares_offered: 100, ratio: 5, []).extra_shares.is_empty()
}

test "a register whose rights buy more than is offered is refused" {
  expect allot(shares_offered: 2, ratio: 5, [entry(14, exercise: 14)]).shares_from_rights == [2]
  expect allot(shares_offered: 2, ratio: 5, [entry(14), entry(1)]) fails Overissued {}
}
