// Turns the choices of a whole register into the final allocation.
import json { Json }
import sql { Row }
import ./auction { Sale }
import ./money { Amount, Price, cost_of, hundredths_in, is_rounded_up }
import ./pro_rata { is_within_one_share }
import ./rights { Choice, Count, Ratio, max_holders }

// One holder's rights, and what they chose to do with them.
pub data Entry is Row { rights: Count, choice: Choice } where choice.fits(rights)

// There's no `right_price` if nothing sold.
pub data Totals is Row {
  shares_from_rights: Int,
  rights_for_sale: Int,
  extra_shares_available: Int,
  extra_shares_applied_for: Int,
  extra_shares_allotted: Int,
  right_price: Price?,
  shares_bought: Int,
  rights_sold: Int,
  sale_proceeds: Amount,
  amount_due: Amount,
}

pub Totals is Json { writes_null = true }

// The terms that an allocation depends on.
pub data Offer { shares: Count, ratio: Ratio, price: Price, has_auction: Bool }

// Each list has a number for each entry, in the same order.
pub data Allocation {
  shares_from_rights: List<Count>,
  extra_shares_allotted: List<Count>,
  sale: Sale,
  amounts_due: List<Amount>,
  totals: Totals,
}

// One holder's part of an allocation.
pub data Allotment is Row {
  shares_from_rights: Count,
  extra_shares_allotted: Count,
  shares_bought: Count,
  rights_sold: Count,
  rights_cost: Amount,
  sale_proceeds: Amount,
  amount_due: Amount,
}

pub fn Allotment.shares(self) -> Int {
  @shares_from_rights + @shares_bought + @extra_shares_allotted
}

pub fn Allocation.allotment(self, at: Int) -> Allotment {
  Allotment {
    shares_from_rights: @shares_from_rights[at],
    extra_shares_allotted: @extra_shares_allotted[at],
    shares_bought: @sale.shares_bought[at],
    rights_sold: @sale.rights_sold[at],
    rights_cost: @sale.rights_cost[at],
    sale_proceeds: @sale.sale_proceeds[at],
    amount_due: @amounts_due[at],
  }
}

// The register's rights buy more shares than are offered.
pub data Overissued {}

// The rights that bought no share and aren't for sale, including those left over from an exercise.
spec fn unused_rights(entries: [Entry], ratio: Ratio) -> Int {
  entries.sum(entry => entry.rights - entry.choice.sell - entry.choice.exercise / ratio * ratio)
}

// The shares for extra applications. After an auction, the unsold rights count toward them.
spec fn pool(offer: Offer, entries: [Entry], sale: Sale) -> Int {
  unsold = entries.sum(entry => entry.choice.sell) - sale.rights_sold.sum()
  (unused_rights(entries, offer.ratio) + if offer.has_auction { unsold } else { 0 }) / offer.ratio
}

pub fn allot(offer: Offer, entries: [Entry]) -> Allocation {
  require entries.size <= max_holders
  spec applied = entries.sum(entry => entry.choice.extra_shares)
  spec for_sale = entries.sum(entry => entry.choice.sell)
  spec kept_for_buyers = if offer.has_auction { 0 } else { for_sale / offer.ratio }

  claim fails == (entries.sum(entry => entry.rights) / offer.ratio > offer.shares)
  claim if succeeds {
    result.shares_from_rights.size == entries.size
      and result.extra_shares_allotted.size == entries.size
  }

  // The offer is never exceeded. Without an auction, that's even if outside buyers go on to
  // exercise every right that's for sale.
  claim if succeeds {
    result.shares_from_rights.sum()
        + result.sale.shares_bought.sum()
        + result.extra_shares_allotted.sum()
        + kept_for_buyers
      <= offer.shares
  }

  claim if succeeds {
    every at, entry in entries {
      result.shares_from_rights[at] == entry.choice.exercise / offer.ratio
        and result.extra_shares_allotted[at] <= entry.choice.extra_shares
    }
  }

  // No share is held back while someone wants it.
  claim if succeeds {
    result.extra_shares_allotted.sum() == min(pool(offer, entries, result.sale), applied)
  }

  claim if succeeds and applied <= pool(offer, entries, result.sale) {
    every at, entry in entries {
      result.extra_shares_allotted[at] == entry.choice.extra_shares
    }
  }

  claim if succeeds and applied > pool(offer, entries, result.sale) {
    every at, entry in entries {
      is_within_one_share(
        result.extra_shares_allotted[at],
        entry.choice.extra_shares,
        pool(offer, entries, result.sale),
        applied,
      )
    }
  }

  claim if succeeds {
    result.totals.shares_from_rights == result.shares_from_rights.sum()
      and result.totals.rights_for_sale == for_sale
      and result.totals.extra_shares_available == pool(offer, entries, result.sale)
      and result.totals.extra_shares_applied_for == applied
      and result.totals.extra_shares_allotted == result.extra_shares_allotted.sum()
  }

  // Rights only change hands in an auction, where each seller and buyer is matched by the others.
  claim if succeeds {
    result.sale.has_size(entries.size) and result.sale.balances(offer.ratio)
  }

  claim if succeeds and not offer.has_auction { result.sale == auction.no_sale(entries.size) }

  claim if succeeds and offer.has_auction {
    result.sale == auction.hold(entries.map(entry => entry.choice), offer.ratio)
  }

  // Each holder owes for all of their shares, plus their rights' cost, less their proceeds.
  claim if succeeds {
    result.amounts_due.size == entries.size and every at, due in result.amounts_due {
      is_rounded_up(
        due.hundredths
          - result.sale.rights_cost[at].hundredths
          + result.sale.sale_proceeds[at].hundredths,
        result.shares_from_rights[at]
          + result.sale.shares_bought[at]
          + result.extra_shares_allotted[at],
        offer.price,
      )
    }
  }

  claim if succeeds {
    result.totals.right_price == result.sale.right_price
      and result.totals.shares_bought == result.sale.shares_bought.sum()
      and result.totals.rights_sold == result.sale.rights_sold.sum()
      and result.totals.sale_proceeds.hundredths == hundredths_in(result.sale.sale_proceeds)
      and result.totals.amount_due.hundredths == hundredths_in(result.amounts_due)
  }

  ratio = offer.ratio
  if entries.sum(entry => entry.rights) / ratio > offer.shares { fail Overissued {} }

  var shares_from_rights = List<Count>(), unused = 0
  for at, entry in entries {
    invariant unused == unused_rights(entries[..at], ratio)
    invariant shares_from_rights.sum() * ratio
        + unused
        + entries[..at].sum(done => done.choice.sell)
      == entries[..at].sum(done => done.rights)

    outcome = entry.choice.outcome(entry.rights, ratio)
    shares_from_rights.push(outcome.shares_from_rights)
    unused += outcome.rights_lapsed + outcome.rights_left_over
  }

  rights_for_sale = entries.sum(entry => entry.choice.sell)

  var sale = auction.no_sale(entries.size)
  if offer.has_auction {
    sale = auction.hold(entries.map(entry => entry.choice), ratio)
    unused += rights_for_sale - sale.rights_sold.sum()
  }

  spec bought = sale.shares_bought.sum()
  spec kept = if offer.has_auction { 0 } else { for_sale }
  prove (shares_from_rights.sum() + bought) * ratio + unused + kept
    == entries.sum(entry => entry.rights)
  prove unused / ratio == pool(offer, entries, sale)
  proof rounding_down_adds_no_share(shares_from_rights.sum() + bought, unused, kept, ratio)

  applications = entries.map(entry => entry.choice.extra_shares)
  extra_shares_allotted = pro_rata.share_out(unused / ratio, applications)
  share_costs = List.filled_by(entries.size, at => {
    cost_of(
      shares_from_rights[at] + sale.shares_bought[at] + extra_shares_allotted[at],
      offer.price,
    )
  })

  amounts_due = net_of_trades(share_costs, sale)
  proof sum_bounds(share_costs, cost => cost.hundredths, 0, money.max_total / max_holders)
  totals = Totals {
    shares_from_rights: shares_from_rights.sum(),
    rights_for_sale,
    extra_shares_available: unused / ratio,
    extra_shares_applied_for: applications.sum(),
    extra_shares_allotted: extra_shares_allotted.sum(),
    right_price: sale.right_price,
    shares_bought: sale.shares_bought.sum(),
    rights_sold: sale.rights_sold.sum(),
    sale_proceeds: money.total(sale.sale_proceeds),
    amount_due: money.total(share_costs),  // What's paid for rights cancels out.
  }

  Allocation { shares_from_rights, extra_shares_allotted, sale, amounts_due, totals }
}

// Adds each holder's rights' cost, and takes off their proceeds.
fn net_of_trades(share_costs: [Amount], sale: Sale) -> List<Amount> {
  proved require sale.has_size(share_costs.size)
  claim hundredths_in(result)
    == hundredths_in(share_costs)
      + hundredths_in(sale.rights_cost)
      - hundredths_in(sale.sale_proceeds)

  List.filled_by(share_costs.size, at => Amount {
    hundredths: share_costs[at].hundredths
      + sale.rights_cost[at].hundredths
      - sale.sale_proceeds[at].hundredths,
  })
}

// This is only here for its claims. No choice, however large, can keep an issue from being
// allotted.
pub fn allots_any_register(offer: Offer, entries: [Entry]) {
  require entries.size <= max_holders
  require entries.sum(entry => entry.rights) / offer.ratio <= offer.shares
  claim never panics
  claim succeeds

  _ = allot(offer, entries)
}

// Rights that are rounded down in parts buy no more shares than they would together.
proof fn rounding_down_adds_no_share(shares: Int, unused: Int, for_sale: Int, ratio: Ratio) {
  require shares >= 0 and unused >= 0 and for_sale >= 0
  claim shares + unused / ratio + for_sale / ratio <= (shares * ratio + unused + for_sale) / ratio
}
