// Shares out a pool of new shares among those who applied for extra ones.
import ./rights { Count }

type WholeShares = Decimal(0)

// Whether `granted` is less than one away from `shared * applied / all_applied`. It's multiplied
// out, so that nothing is rounded.
pub spec fn is_within_one_share(granted: Int, applied: Int, shared: Int, all_applied: Int) -> Bool {
  -all_applied < granted * all_applied - shared * applied < all_applied
}

// Returns each applicant's shares. If there are too few to go round, each exact share is rounded
// down, and the shares that remain go to the largest fractions, or to the earlier of two that tie.
pub fn share_out(pool: Count, applications: [Count]) -> List<Count> {
  claim result.size == applications.size
  claim result.sum() == min(pool, applications.sum())
  claim every at, applied in applications { result[at] <= applied }
  claim if applications.sum() <= pool { result == applications }
  claim if applications.sum() > pool {
    every at, applied in applications {
      is_within_one_share(result[at], applied, pool, applications.sum())
    }
  }

  if applications.sum() <= pool { return copy applications }
  shares = WholeShares.units(pool).split_by_weights(applications)
    else panic("someone has applied, since the applications are more than the pool")
  shares.map(share => Count(share.units))
}
