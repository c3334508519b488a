// What one shareholder's rights come to under their choice.
import json { Json }
import sql { Row }
import ./money { Price }

pub const max_count = 1_000_000_000_000

// An issue is allotted in one transaction, with its whole register in memory.
pub const max_holders = 100_000

// A number of shares or rights.
pub type Count = Int where 0 <= it <= max_count
pub type PositiveCount = Int where 1 <= it <= max_count

// How many rights buy one new share.
pub type Ratio = PositiveCount

// An offer of up to `price` for each right, for the rights that buy this many new shares.
pub data Bid is Json { shares: PositiveCount, price: Price }

// The rights that are neither exercised nor marked for sale lapse, so the default lets them all go.
// A row can't have an optional record, so the bid is kept as JSON.
pub data Choice is Json, Row {
  exercise: Count = 0,
  sell: Count = 0,
  extra_shares: Count = 0,  // These are applied for. Those granted are `extra_shares_allotted`.
  bid: json.AsText<Bid>? = none,
}

pub fn Choice.fits(self, rights: Count) -> Bool { @exercise + @sell <= rights }

// `rights_left_over` are the exercised rights that were too few for one more share.
pub data Outcome is Json {
  shares_from_rights: Count,
  rights_left_over: Count,
  rights_lapsed: Count,
}

pub fn Choice.outcome(self, rights: Count, ratio: Ratio) -> Outcome {
  require @fits(rights)
  claim never panics
  claim result.shares_from_rights == @exercise / ratio
  claim result.rights_left_over == @exercise % ratio

  // No right is lost or used twice, and the holder isn't short of a share that they could have had.
  claim rights
    == result.shares_from_rights * ratio + result.rights_left_over + @sell + result.rights_lapsed
  claim result.rights_left_over < ratio

  Outcome {
    shares_from_rights: @exercise / ratio,
    rights_left_over: @exercise % ratio,
    rights_lapsed: rights - @exercise - @sell,
  }
}
