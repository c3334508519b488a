// Shares out new shares, rights or money in proportion, with nothing left over.
import ./money { Amount, hundredths_in }
import ./rights { Count, max_holders }

type WholeShares = Decimal(0)

// Whether `granted` is less than one away from `shared * applied / all_applied`. It's multiplied
// out, so that nothing is rounded.
pub spec fn is_within_one_share(granted: Int, applied: Int, shared: Int, all_applied: Int) -> Bool {
  -all_applied < granted * all_applied - shared * applied < all_applied
}

// Returns each applicant's shares. If there are too few to go round, each exact share is rounded
// down, and the shares that remain go to the largest fractions, or to the earlier of two that tie.
pub fn share_out(pool: Int, applications: [Count]) -> List<Count> {
  require pool >= 0 and applications.size <= max_holders
  claim never panics
  claim result.size == applications.size
  claim result.sum() == min(pool, applications.sum())
  claim every at, applied in applications { result[at] <= applied }
  claim if applications.sum() <= pool { result == applications }
  claim if applications.sum() > pool {
    every at, applied in applications {
      is_within_one_share(result[at], applied, pool, applications.sum())
    }
  }

  if applications.sum() <= pool { return copy applications }
  shares = WholeShares.units(pool).split_by_weights(applications)
    else panic("someone has applied, since the applications are more than the pool")
  shares.map(share => Count(share.units))
}

// Rounds as `share_out` does. Each unit of weight first gets the same whole number of hundredths,
// which leaves the fractions as they were, and an amount that's small enough for `share_out`.
pub fn share_money(amount: Amount, weights: [Count]) -> List<Amount> {
  require weights.size <= max_holders
  require amount.hundredths >= 0 and weights.sum() > 0
  claim never panics
  claim result.size == weights.size
  claim hundredths_in(result) == amount.hundredths
  claim every at, weight in weights {
    result[at].hundredths >= 0
      and is_within_one_share(result[at].hundredths, weight, amount.hundredths, weights.sum())
  }

  whole = weights.sum()
  rate = amount.hundredths / whole
  rest = share_out(Int(amount.hundredths % whole), weights)
  List.filled_by(weights.size, at => Amount { hundredths: rate * weights[at] + rest[at] })
}
