import json
import ./rights { Bid, max_count }

fn sells(sell: Count) -> Choice { Choice { sell } }

fn bids(shares: Int, at: Price) -> Choice { Choice { bid: json.AsText(Bid { shares, price: at }) } }

fn texts(amounts: [Amount]) -> List<Text> { amounts.map(amount => "{amount}") }

test "bids are filled from the highest down, and everyone pays the lowest price that won" {
  choices = [sells(100), sells(53), bids(10, 0.4), bids(20, 0.3), bids(10, 0.3), bids(5, 0.2)]
  sale = hold(choices, ratio: 5)
  expect sale.right_price == some(0.3)
  expect sale.shares_bought == [0, 0, 10, 13, 7, 0] and sale.rights_sold == [98, 52, 0, 0, 0, 0]
  expect texts(sale.rights_cost) == ["0.00", "0.00", "15.00", "19.50", "10.50", "0.00"]
  expect texts(sale.sale_proceeds) == ["29.40", "15.60", "0.00", "0.00", "0.00", "0.00"]
}

test "a bid that wins nothing doesn't set the price" {
  expect hold([bids(1, 0.2), bids(2, 0.4), sells(14)], ratio: 5).right_price == some(0.4)
  expect hold([bids(1, 0.2), bids(2, 0.4), sells(15)], ratio: 5).right_price == some(0.2)
}

test "nothing sells without a bid, or without the rights for a whole share" {
  expect hold([sells(4), bids(1, 0.5)], ratio: 5) == no_sale(2)
  expect hold([sells(100)], ratio: 5) == no_sale(1)
  expect hold([], ratio: 5) == no_sale(0)
}

test "the odd share, right or hundredth goes to the earlier of two that tie" {
  sale = hold([sells(1), sells(1), sells(1), bids(2, 0.101), bids(2, 0.101)], ratio: 1)
  expect sale.shares_bought == [0, 0, 0, 2, 1]
  expect texts(sale.rights_cost[3..]) == ["0.21", "0.11"]
  expect texts(sale.sale_proceeds[..3]) == ["0.11", "0.11", "0.10"]
  expect hold([sells(1), sells(1), bids(1, 1)], ratio: 1).rights_sold == [1, 0, 0]
}

test "the most rights can be sold, at the highest price" {
  highest = Money.units(Int.max_value())
  choices = List.filled(99_999, sells(max_count)) + [bids(max_count, highest)]
  sale = hold(choices, ratio: 99_999)
  expect sale.right_price == some(highest) and sale.shares_bought[99_999] == max_count
  expect "{sale.rights_cost[99_999]}" == "922327980313440725924193000000.00"
  expect texts(sale.sale_proceeds[..99_999]).all(text => text == "9223372036854775807000000.00")
}

// A slow model of sharing in proportion. Each unit goes to whoever is furthest below their exact
// share, or to the earlier of two that tie.
fn share_one_at_a_time(units: Int, weights: [Int]) -> List<Int> {
  var given = List.filled(weights.size, 0)
  for _ in 0..units {
    shortfalls = List.filled_by(weights.size, at => units * weights[at] - given[at] * weights.sum())
    neediest =
      shortfalls.find(shortfalls.max() else panic("there's a weight")) else panic("it's one")
    given[neediest] += 1
  }

  given
}

type Few = Int where 0 <= it <= 12
type SmallRatio = Int where 1 <= it <= 4

// Few prices, so that bids often tie.
type Level = Int where 1 <= it <= 4
const thousandths_per_level = 13

data Drawn { sell: Few, shares: Few, level: Level }
type DrawnRegister = List<Drawn> where it.size <= 8

test "an auction matches the slow model" (holders: DrawnRegister, ratio: SmallRatio) {
  var left = holders.sum(holder => holder.sell) / ratio
  var bought = List.filled(holders.size, 0), thousandths = 0
  for level in reverse 1..5 {
    wanted = holders.map(holder => if holder.level == level { Int(holder.shares) } else { 0 })
    filled = min(left, wanted.sum())
    for at, shares in share_one_at_a_time(filled, wanted) { bought[at] += shares }
    if filled > 0 { thousandths = level * thousandths_per_level }
    left -= filled
  }

  sold = share_one_at_a_time(bought.sum() * ratio, holders.map(holder => Int(holder.sell)))
  costs = bought.map(shares => (shares * ratio * thousandths + 9) / 10)

  sale = hold(
    holders.map(holder => {
      price = Money.units(holder.level * thousandths_per_level * 1000)
      bid = if holder.shares > 0 { bids(holder.shares, price).bid } else { none }
      Choice { sell: holder.sell, bid }
    }),
    ratio,
  )

  expect (sale.right_price?.units else 0) == thousandths * 1000
  expect sale.shares_bought.map(shares => Int(shares)) == bought
  expect sale.rights_sold.map(rights => Int(rights)) == sold
  expect sale.rights_cost.map(cost => Int(cost.hundredths)) == costs
  expect sale.sale_proceeds.map(proceeds => Int(proceeds.hundredths))
    == share_one_at_a_time(costs.sum(), sold)
}
