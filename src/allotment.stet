// Turns the choices of a whole register into the final allocation.
import json { Json }
import sql { Row }
import ./pro_rata { is_within_one_share }
import ./rights { Choice, Count, Ratio }

// An issue is allotted in one transaction, with its whole register in memory.
pub const max_holders = 100_000

// One holder's rights, and what they chose to do with them.
pub data Entry is Row { rights: Count, choice: Choice } where choice.fits(rights)

pub data Totals is Json, Row {
  shares_from_rights: Int,
  rights_for_sale: Int,
  extra_shares_available: Int,
  extra_shares_applied_for: Int,
  extra_shares_allotted: Int,
}

// Each list has a number for each entry, in the same order.
pub data Allocation { shares_from_rights: List<Count>, extra_shares: List<Count>, totals: Totals }

// The register's rights buy more shares than are offered.
pub data Overissued {}

// The rights that bought no share and aren't for sale, including those left over from an exercise.
spec fn unused_rights(entries: [Entry], ratio: Ratio) -> Int {
  entries.sum(entry => entry.rights - entry.choice.sell - entry.choice.exercise / ratio * ratio)
}

pub fn allot(shares_offered: Count, ratio: Ratio, entries: [Entry]) -> Allocation {
  spec available = unused_rights(entries, ratio) / ratio
  spec applied = entries.sum(entry => entry.choice.extra_shares)
  spec for_sale = entries.sum(entry => entry.choice.sell)

  claim fails == (entries.sum(entry => entry.rights) / ratio > shares_offered)
  claim if succeeds {
    result.shares_from_rights.size == entries.size and result.extra_shares.size == entries.size
  }

  // The offer is never exceeded, even if buyers go on to exercise every right that's for sale.
  claim if succeeds {
    result.shares_from_rights.sum() + result.extra_shares.sum() + for_sale / ratio <= shares_offered
  }

  claim if succeeds {
    every at, entry in entries {
      result.shares_from_rights[at] == entry.choice.exercise / ratio
        and result.extra_shares[at] <= entry.choice.extra_shares
    }
  }

  // No share is held back while someone wants it.
  claim if succeeds { result.extra_shares.sum() == min(available, applied) }
  claim if succeeds and applied <= available {
    every at, entry in entries { result.extra_shares[at] == entry.choice.extra_shares }
  }

  claim if succeeds and applied > available {
    every at, entry in entries {
      is_within_one_share(result.extra_shares[at], entry.choice.extra_shares, available, applied)
    }
  }

  claim if succeeds {
    result.totals.shares_from_rights == result.shares_from_rights.sum()
      and result.totals.rights_for_sale == for_sale
      and result.totals.extra_shares_available == available
      and result.totals.extra_shares_applied_for == applied
      and result.totals.extra_shares_allotted == result.extra_shares.sum()
  }

  if entries.sum(entry => entry.rights) / ratio > shares_offered { fail Overissued {} }

  var shares_from_rights = List<Count>(), unused = 0
  for at, entry in entries {
    invariant unused == unused_rights(entries[..at], ratio)
    invariant shares_from_rights.sum() * ratio
        + unused
        + entries[..at].sum(done => done.choice.sell)
      == entries[..at].sum(done => done.rights)

    outcome = entry.choice.outcome(entry.rights, ratio)
    shares_from_rights.push(outcome.shares_from_rights)
    unused += outcome.rights_lapsed + outcome.rights_left_over
  }

  proof rounding_down_adds_no_share(shares_from_rights.sum(), unused, for_sale, ratio)

  applications = entries.map(entry => entry.choice.extra_shares)
  extra_shares = pro_rata.share_out(unused / ratio, applications)
  totals = Totals {
    shares_from_rights: shares_from_rights.sum(),
    rights_for_sale: entries.sum(entry => entry.choice.sell),
    extra_shares_available: unused / ratio,
    extra_shares_applied_for: applications.sum(),
    extra_shares_allotted: extra_shares.sum(),
  }

  Allocation { shares_from_rights, extra_shares, totals }
}

// This is only here for its claims. No choice, however large, can keep an issue from being
// allotted.
pub fn allots_any_register(shares_offered: Count, ratio: Ratio, entries: [Entry]) {
  require entries.size <= max_holders
  require entries.sum(entry => entry.rights) / ratio <= shares_offered
  claim never panics
  claim succeeds

  _ = allot(shares_offered, ratio, entries)
}

// Rights that are rounded down in parts buy no more shares than they would together.
proof fn rounding_down_adds_no_share(shares: Int, unused: Int, for_sale: Int, ratio: Ratio) {
  require shares >= 0 and unused >= 0 and for_sale >= 0
  claim shares + unused / ratio + for_sale / ratio <= (shares * ratio + unused + for_sale) / ratio
}
