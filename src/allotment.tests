import json
import ./rights { Bid }

// Five rights buy a share, at 2.5.
fn offer(shares: Count, has_auction: Bool = false) -> Offer {
  Offer { shares, ratio: 5, price: 2.5, has_auction }
}

fn pounds(whole: Int) -> Amount { Amount { hundredths: whole * 100 } }

fn entry(rights: Count, exercise: Count = 0, sell: Count = 0, extra_shares: Count = 0) -> Entry {
  Entry { rights, choice: Choice { exercise, sell, extra_shares } }
}

test "the shares of lapsed rights go to the applicants in proportion" {
  entries = [
    entry(100, exercise: 100, extra_shares: 10),
    entry(50, exercise: 50, extra_shares: 20),
    entry(50),
  ]

  expect allot(offer(40), entries) == Allocation {
    shares_from_rights: [20, 10, 0],
    extra_shares_allotted: [3, 7, 0],
    sale: auction.no_sale(3),
    amounts_due: [Amount { hundredths: 5750 }, Amount { hundredths: 4250 }, money.nothing],
    totals: Totals {
      shares_from_rights: 30,
      rights_for_sale: 0,
      extra_shares_available: 10,
      extra_shares_applied_for: 30,
      extra_shares_allotted: 10,
      right_price: none,
      shares_bought: 0,
      rights_sold: 0,
      sale_proceeds: money.nothing,
      amount_due: pounds(100),
    },
  }
}

test "the shares of rights that are for sale are kept for their buyers" {
  entries = [entry(50, exercise: 50, extra_shares: 99), entry(50, sell: 40)]
  expect allot(offer(20), entries).extra_shares_allotted == [2, 0]
}

test "after an auction, unsold rights join the lapsed ones before they're rounded down" {
  bid = json.AsText(Bid { shares: 3, price: 0.2 })
  buyer = Entry { rights: 50, choice: Choice { exercise: 50, extra_shares: 99, bid } }
  allocation = allot(offer(20, has_auction: true), [buyer, entry(50, sell: 42)])
  expect allocation.sale.shares_bought == [3, 0] and allocation.extra_shares_allotted == [7, 0]
  expect allocation.amounts_due == [pounds(53), pounds(-3)]
  expect allocation.totals.sale_proceeds == pounds(3) and allocation.totals.amount_due == pounds(50)
}

test "the rights left over from several exercises add up to a share" {
  entries = [entry(8, exercise: 8, extra_shares: 9), entry(7, exercise: 7)]
  allocation = allot(offer(3), entries)
  expect allocation.shares_from_rights == [1, 1] and allocation.extra_shares_allotted == [1, 0]
}

test "shares that no right was issued for aren't given to applicants" {
  entries = [entry(10, exercise: 10, extra_shares: 9)]
  expect allot(offer(100), entries).extra_shares_allotted == [0]
  expect allot(offer(100), []).extra_shares_allotted.is_empty()
}

test "a register whose rights buy more than is offered is refused" {
  expect allot(offer(2), [entry(14, exercise: 14)]).shares_from_rights == [2]
  expect allot(offer(2), [entry(14), entry(1)]) fails Overissued {}
}
