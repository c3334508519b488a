// Sells the rights that are marked for sale to the holders who bid for them, all at one price.
import ./money { Amount, Money, Price, cost_of, is_rounded_up }
import ./pro_rata { is_within_one_share }
import ./rights { Choice, Count, Ratio }

// Each list has a number for each choice, in the same order. There's no price if nothing sold.
pub data Sale {
  right_price: Price?,
  shares_bought: List<Count>,
  rights_sold: List<Count>,
  rights_cost: List<Amount>,
  sale_proceeds: List<Amount>,
}

pub fn no_sale(holder_count: Size) -> Sale {
  Sale {
    right_price: none,
    shares_bought: List.filled(holder_count, Count(0)),
    rights_sold: List.filled(holder_count, Count(0)),
    rights_cost: List.filled(holder_count, money.nothing),
    sale_proceeds: List.filled(holder_count, money.nothing),
  }
}

// A tie goes to the earlier choice.
pub fn hold(choices: [Choice], ratio: Ratio) -> Sale {
  for_sale = choices.map(choice => choice.sell)
  shares_sold = min(for_sale.sum() / ratio, demand_above(choices, 0))
  if shares_sold == 0 { return no_sale(choices.size) }

  price = lowest_winning_price(choices, shares_sold)
  shares_bought = fill_bids(choices, shares_sold, price)
  rights_sold = pro_rata.share_out(shares_sold * ratio, for_sale)
  rights_cost = shares_bought.map(shares => cost_of(shares * ratio, price))
  sale_proceeds = pro_rata.share_money(money.total(rights_cost), rights_sold)
  Sale { right_price: price, shares_bought, rights_sold, rights_cost, sale_proceeds }
}

fn shares_bid_above(choice: Choice, price: Money) -> Count {
  if choice.bid is some(bid) and bid.value.price > price { bid.value.shares } else { 0 }
}

fn shares_bid_at(choice: Choice, price: Money) -> Count {
  if choice.bid is some(bid) and bid.value.price == price { bid.value.shares } else { 0 }
}

fn demand_above(choices: [Choice], price: Money) -> Int {
  choices.sum(choice => shares_bid_above(choice, price))
}

// The price at which the shares run out, if bids are filled from the highest down. Demand only
// falls as the price rises, so this halves the range of prices until one is left.
fn lowest_winning_price(choices: [Choice], shares_sold: Int) -> Price {
  var too_low = 0, high_enough = Int.max_value()
  while high_enough - too_low > 1 {
    middle = too_low + (high_enough - too_low) / 2
    if demand_above(choices, Money.units(middle)) < shares_sold {
      high_enough = middle
    } else {
      too_low = middle
    }
  }

  Money.units(high_enough)
}

// Bids above the price are filled, and those at it share the rest.
fn fill_bids(choices: [Choice], shares_sold: Int, price: Price) -> List<Count> {
  at_price = choices.map(choice => shares_bid_at(choice, price))
  shared = pro_rata.share_out(shares_sold - demand_above(choices, price), at_price)
  List.filled_by(choices.size, at => Count(shares_bid_above(choices[at], price) + shared[at]))
}
