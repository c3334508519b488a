// Sells the rights that are marked for sale to the holders who bid for them, all at one price.
import ./money { Amount, Money, Price, cost_of, hundredths_in, is_rounded_up }
import ./pro_rata { is_within_one_share }
import ./rights { Choice, Count, Ratio, max_count, max_holders }

// Each list has a number for each choice, in the same order. There's no price if nothing sold.
pub data Sale {
  right_price: Price?,
  shares_bought: List<Count>,
  rights_sold: List<Count>,
  rights_cost: List<Amount>,
  sale_proceeds: List<Amount>,
}

pub fn no_sale(holder_count: Size) -> Sale {
  Sale {
    right_price: none,
    shares_bought: List.filled(holder_count, Count(0)),
    rights_sold: List.filled(holder_count, Count(0)),
    rights_cost: List.filled(holder_count, money.nothing),
    sale_proceeds: List.filled(holder_count, money.nothing),
  }
}

pub spec fn Sale.has_size(self, size: Int) -> Bool {
  @shares_bought.size == size
    and @rights_sold.size == size
    and @rights_cost.size == size
    and @sale_proceeds.size == size
}

// Sellers give up exactly the rights that buyers get, and receive exactly the money that buyers
// pay.
pub spec fn Sale.balances(self, ratio: Ratio) -> Bool {
  @rights_sold.sum() == @shares_bought.sum() * ratio
    and hundredths_in(@sale_proceeds) == hundredths_in(@rights_cost)
}

spec fn shares_wanted(choice: Choice) -> Int {
  if choice.bid is some(bid) { bid.value.shares } else { 0 }
}

spec fn price_offered(choice: Choice) -> Money {
  if choice.bid is some(bid) { bid.value.price } else { 0 }
}

// A bid above the price is filled, one below it wins nothing, and nobody gets more than they bid
// for.
spec fn follows_bid(choice: Choice, bought: Int, price: Price) -> Bool {
  bid = choice.bid else return bought == 0
  bought <= bid.value.shares
    and (bid.value.price <= price or bought == bid.value.shares)
    and (bid.value.price >= price or bought == 0)
}

// The bids at the price share what the higher ones leave of the shares sold, in proportion.
spec fn shares_the_rest(choices: [Choice], bought: [Count], sold: Int, price: Price) -> Bool {
  rest = sold
    - choices.sum(choice => if price_offered(choice) > price { shares_wanted(choice) } else { 0 })
  wanted =
    choices.sum(choice => if price_offered(choice) == price { shares_wanted(choice) } else { 0 })
  bought.size == choices.size and every at, choice in choices {
    if price_offered(choice) == price {
      is_within_one_share(bought[at], shares_wanted(choice), rest, wanted)
    }
  }
}

// A tie goes to the earlier choice.
pub fn hold(choices: [Choice], ratio: Ratio) -> Sale {
  require choices.size <= max_holders
  spec offered = choices.sum(choice => choice.sell)
  claim never panics
  claim result.has_size(choices.size) and result.balances(ratio)

  // As much is sold as can be.
  claim result.shares_bought.sum()
    == min(offered / ratio, choices.sum(choice => shares_wanted(choice)))
  claim (result.right_price is none) == (result.shares_bought.sum() == 0)
  claim if result.right_price is none { result == no_sale(choices.size) }

  // The price is the lowest that won a share, and each buyer's cost is at that price.
  claim if result.right_price is some(price) {
    any at, choice in choices {
      result.shares_bought[at] > 0 and price_offered(choice) == price
    }
  }

  claim if result.right_price is some(price) {
    every at, choice in choices {
      follows_bid(choice, result.shares_bought[at], price)
        and is_rounded_up(
          result.rights_cost[at].hundredths,
          result.shares_bought[at] * ratio,
          price,
        )
    }
  }

  claim if result.right_price is some(price) {
    shares_the_rest(choices, result.shares_bought, result.shares_bought.sum(), price)
  }

  // No cost is negative, and they can all be added up.
  claim hundredths_in(result.rights_cost) <= money.max_total
  claim every cost in result.rights_cost { cost.hundredths >= 0 }

  // Nobody loses a right that they didn't offer, or pays for selling one.
  claim every at, choice in choices {
    result.rights_sold[at] <= choice.sell and result.sale_proceeds[at].hundredths >= 0
  }

  // Sellers share the sale, and then its money, in proportion.
  claim if result.right_price is not none {
    every at, choice in choices {
      is_within_one_share(result.rights_sold[at], choice.sell, result.rights_sold.sum(), offered)
        and is_within_one_share(
          result.sale_proceeds[at].hundredths,
          result.rights_sold[at],
          hundredths_in(result.rights_cost),
          result.rights_sold.sum(),
        )
    }
  }

  for_sale = choices.map(choice => choice.sell)
  shares_sold = min(shares_on_sale(for_sale, ratio), demand_above(choices, 0))
  proof sum_same(choices, choice => shares_bid_above(choice, 0), choice => shares_wanted(choice))
  if shares_sold == 0 { return no_sale(choices.size) }

  price = lowest_winning_price(choices, shares_sold)
  shares_bought = fill_bids(choices, shares_sold, price)
  rights_sold = pro_rata.share_out(shares_sold * ratio, for_sale)
  rights_cost = costs_of_rights(shares_bought, ratio, price)
  sale_proceeds = pro_rata.share_money(money.total(rights_cost), rights_sold)
  Sale { right_price: price, shares_bought, rights_sold, rights_cost, sale_proceeds }
}

fn shares_on_sale(for_sale: [Count], ratio: Ratio) -> Int {
  require for_sale.size <= max_holders
  claim never panics
  claim result == for_sale.sum() / ratio
  claim 0 <= result * ratio <= for_sale.sum() <= max_holders * max_count

  for_sale.sum() / ratio
}

fn shares_bid_above(choice: Choice, price: Money) -> Count {
  if choice.bid is some(bid) and bid.value.price > price { bid.value.shares } else { 0 }
}

fn shares_bid_at(choice: Choice, price: Money) -> Count {
  if choice.bid is some(bid) and bid.value.price == price { bid.value.shares } else { 0 }
}

fn demand_above(choices: [Choice], price: Money) -> Int {
  require choices.size <= max_holders
  claim never panics

  choices.sum(choice => shares_bid_above(choice, price))
}

// The price at which the shares run out, if bids are filled from the highest down. Demand only
// falls as the price rises, so this halves the range of prices until one is left.
fn lowest_winning_price(choices: [Choice], shares_sold: Int) -> Price {
  require choices.size <= max_holders
  require 0 < shares_sold <= demand_above(choices, 0)
  claim never panics
  claim demand_above(choices, result) < shares_sold
  claim shares_sold <= demand_above(choices, Money.units(result.units - 1))

  var too_low = 0, high_enough = Int.max_value()
  while high_enough - too_low > 1 {
    // The bids above `too_low` want all of the shares, and those above `high_enough` don't.
    invariant demand_above(choices, Money.units(high_enough))
      < shares_sold
      <= demand_above(choices, Money.units(too_low))

    middle = too_low + (high_enough - too_low) / 2
    if demand_above(choices, Money.units(middle)) < shares_sold {
      high_enough = middle
    } else {
      too_low = middle
    }
  }

  Money.units(high_enough)
}

// Bids above the price are filled, and those at it share the rest.
fn fill_bids(choices: [Choice], shares_sold: Int, price: Price) -> List<Count> {
  require choices.size <= max_holders
  require demand_above(choices, price) < shares_sold
  require shares_sold <= demand_above(choices, Money.units(price.units - 1))
  claim never panics
  claim result.size == choices.size and result.sum() == shares_sold
  claim every at, choice in choices { follows_bid(choice, result[at], price) }
  claim shares_the_rest(choices, result, shares_sold, price)
  claim any at, choice in choices { result[at] > 0 and price_offered(choice) == price }

  proof sum_same(
    choices,
    choice => shares_bid_above(choice, price),
    choice => if price_offered(choice) > price { shares_wanted(choice) } else { 0 },
  )
  proof sum_same(
    choices,
    choice => shares_bid_at(choice, price),
    choice => if price_offered(choice) == price { shares_wanted(choice) } else { 0 },
  )
  at_price = choices.map(choice => shares_bid_at(choice, price))
  shared = pro_rata.share_out(shares_sold - demand_above(choices, price), at_price)
  List.filled_by(choices.size, at => Count(shares_bid_above(choices[at], price) + shared[at]))
}

fn costs_of_rights(shares_bought: [Count], ratio: Ratio, price: Price) -> List<Amount> {
  require shares_bought.size <= max_holders
  proved require shares_bought.sum() * ratio <= max_holders * max_count
  claim never panics
  claim result.size == shares_bought.size and hundredths_in(result) <= money.max_total
  claim every at, shares in shares_bought {
    result[at].hundredths >= 0 and is_rounded_up(result[at].hundredths, shares * ratio, price)
  }

  prove every shares in shares_bought { shares * ratio <= max_holders * max_count }
  costs = shares_bought.map(shares => cost_of(shares * ratio, price))
  proof sum_bounds(costs, cost => cost.hundredths, 0, money.max_total / max_holders)
  costs
}
