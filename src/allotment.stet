// Turns the choices of a whole register into the final allocation.
import json { Json }
import sql { Row }
import ./auction { Sale }
import ./money { Amount, Money, Price, cost_of, is_rounded_up }
import ./pro_rata { is_within_one_share }
import ./rights { Choice, Count, Ratio }

// An issue is allotted in one transaction, with its whole register in memory.
pub const max_holders = 100_000

// One holder's rights, and what they chose to do with them.
pub data Entry is Row { rights: Count, choice: Choice } where choice.fits(rights)

// There's no `right_price` if nothing sold.
pub data Totals is Row {
  shares_from_rights: Int,
  rights_for_sale: Int,
  extra_shares_available: Int,
  extra_shares_applied_for: Int,
  extra_shares_allotted: Int,
  right_price: Price?,
  shares_bought: Int,
  rights_sold: Int,
  sale_proceeds: Amount,
  amount_due: Amount,
}

pub Totals is Json { writes_null = true }

// The terms that an allocation depends on.
pub data Offer { shares: Count, ratio: Ratio, price: Money, has_auction: Bool }

// Each list has a number for each entry, in the same order.
pub data Allocation {
  shares_from_rights: List<Count>,
  extra_shares: List<Count>,
  sale: Sale,
  amounts_due: List<Amount>,
  totals: Totals,
}

// The register's rights buy more shares than are offered.
pub data Overissued {}

// The rights that bought no share and aren't for sale, including those left over from an exercise.
spec fn unused_rights(entries: [Entry], ratio: Ratio) -> Int {
  entries.sum(entry => entry.rights - entry.choice.sell - entry.choice.exercise / ratio * ratio)
}

// The shares for extra applications. After an auction, the unsold rights count toward them.
spec fn pool(offer: Offer, entries: [Entry], sale: Sale) -> Int {
  unsold = entries.sum(entry => entry.choice.sell) - sale.rights_sold.sum()
  (unused_rights(entries, offer.ratio) + if offer.has_auction { unsold } else { 0 }) / offer.ratio
}

pub fn allot(offer: Offer, entries: [Entry]) -> Allocation {
  spec applied = entries.sum(entry => entry.choice.extra_shares)
  spec for_sale = entries.sum(entry => entry.choice.sell)
  spec kept_for_buyers = if offer.has_auction { 0 } else { for_sale / offer.ratio }

  claim fails == (entries.sum(entry => entry.rights) / offer.ratio > offer.shares)
  claim if succeeds {
    result.shares_from_rights.size == entries.size and result.extra_shares.size == entries.size
  }

  // The offer is never exceeded. Without an auction, that's even if outside buyers go on to
  // exercise every right that's for sale.
  claim if succeeds {
    result.shares_from_rights.sum()
        + result.sale.shares_bought.sum()
        + result.extra_shares.sum()
        + kept_for_buyers
      <= offer.shares
  }

  claim if succeeds {
    every at, entry in entries {
      result.shares_from_rights[at] == entry.choice.exercise / offer.ratio
        and result.extra_shares[at] <= entry.choice.extra_shares
    }
  }

  // No share is held back while someone wants it.
  claim if succeeds {
    result.extra_shares.sum() == min(pool(offer, entries, result.sale), applied)
  }

  claim if succeeds and applied <= pool(offer, entries, result.sale) {
    every at, entry in entries { result.extra_shares[at] == entry.choice.extra_shares }
  }

  claim if succeeds and applied > pool(offer, entries, result.sale) {
    every at, entry in entries {
      is_within_one_share(
        result.extra_shares[at],
        entry.choice.extra_shares,
        pool(offer, entries, result.sale),
        applied,
      )
    }
  }

  claim if succeeds {
    result.totals.shares_from_rights == result.shares_from_rights.sum()
      and result.totals.rights_for_sale == for_sale
      and result.totals.extra_shares_available == pool(offer, entries, result.sale)
      and result.totals.extra_shares_applied_for == applied
      and result.totals.extra_shares_allotted == result.extra_shares.sum()
  }

  ratio = offer.ratio
  if entries.sum(entry => entry.rights) / ratio > offer.shares { fail Overissued {} }

  var shares_from_rights = List<Count>(), unused = 0
  for at, entry in entries {
    invariant unused == unused_rights(entries[..at], ratio)
    invariant shares_from_rights.sum() * ratio
        + unused
        + entries[..at].sum(done => done.choice.sell)
      == entries[..at].sum(done => done.rights)

    outcome = entry.choice.outcome(entry.rights, ratio)
    shares_from_rights.push(outcome.shares_from_rights)
    unused += outcome.rights_lapsed + outcome.rights_left_over
  }

  rights_for_sale = entries.sum(entry => entry.choice.sell)
  proof rounding_down_adds_no_share(shares_from_rights.sum(), unused, for_sale, ratio)

  var sale = auction.no_sale(entries.size)
  if offer.has_auction {
    sale = auction.hold(entries.map(entry => entry.choice), ratio)
    unused += rights_for_sale - sale.rights_sold.sum()
  }

  applications = entries.map(entry => entry.choice.extra_shares)
  extra_shares = pro_rata.share_out(unused / ratio, applications)
  amounts_due = List.filled_by(entries.size, at => {
    shares = shares_from_rights[at] + sale.shares_bought[at] + extra_shares[at]
    amount_due(shares, offer.price, sale.rights_cost[at], sale.sale_proceeds[at])
  })

  totals = Totals {
    shares_from_rights: shares_from_rights.sum(),
    rights_for_sale,
    extra_shares_available: unused / ratio,
    extra_shares_applied_for: applications.sum(),
    extra_shares_allotted: extra_shares.sum(),
    right_price: sale.right_price,
    shares_bought: sale.shares_bought.sum(),
    rights_sold: sale.rights_sold.sum(),
    sale_proceeds: money.total(sale.sale_proceeds),
    amount_due: money.total(amounts_due),
  }

  Allocation { shares_from_rights, extra_shares, sale, amounts_due, totals }
}

// It's negative if the holder is owed money.
fn amount_due(shares: Int, price: Money, rights_cost: Amount, sale_proceeds: Amount) -> Amount {
  for_shares = cost_of(shares, price)
  Amount { hundredths: for_shares.hundredths + rights_cost.hundredths - sale_proceeds.hundredths }
}

// This is only here for its claims. No choice, however large, can keep an issue from being
// allotted.
pub fn allots_any_register(offer: Offer, entries: [Entry]) {
  require entries.size <= max_holders
  require entries.sum(entry => entry.rights) / offer.ratio <= offer.shares
  claim never panics
  claim succeeds

  _ = allot(offer, entries)
}

// Rights that are rounded down in parts buy no more shares than they would together.
proof fn rounding_down_adds_no_share(shares: Int, unused: Int, for_sale: Int, ratio: Ratio) {
  require shares >= 0 and unused >= 0 and for_sale >= 0
  claim shares + unused / ratio + for_sale / ratio <= (shares * ratio + unused + for_sale) / ratio
}
