import ./rights { max_count }

test "shares that are too few go in proportion, and the odd ones to the largest fractions" {
  expect share_out(10, [10, 30, 60]) == [1, 3, 6]
  expect share_out(10, [4, 5, 6]) == [3, 3, 4]
  expect share_out(1, [1, 0, 2]) == [0, 0, 1]
  expect share_out(0, [4, 5]) == [0, 0]
}

test "a tie goes to the earlier applicant" { expect share_out(2, [0, 5, 5, 5]) == [0, 1, 1, 0] }

test "when there are enough shares, everyone gets just what they applied for" {
  expect share_out(100, [3, 0, 7]) == [3, 0, 7]
  expect share_out(10, [3, 0, 7]) == [3, 0, 7]
  expect share_out(10, []).is_empty()
}

test "the largest numbers are shared out exactly" {
  expect share_out(max_count, [max_count, max_count, max_count])
    == [333_333_333_334, 333_333_333_333, 333_333_333_333]
}

// A slow model, which hands out one share at a time to whoever is furthest below their exact share.
fn one_at_a_time(pool: Int, applications: [Count]) -> List<Int> {
  all_applied = applications.sum()
  shared = min(pool, all_applied)
  var granted = List.filled(applications.size, 0)
  for _ in 0..shared {
    var neediest = 0
    for at, applied in applications {
      shortfall = shared * applied - granted[at] * all_applied
      if shortfall > shared * applications[neediest] - granted[neediest] * all_applied {
        neediest = at
      }
    }

    granted[neediest] += 1
  }

  granted
}

test "sharing out matches the slow model" (pool: u8, drawn: List<u8>) {
  applications = drawn.map(applied => Count(applied))
  expect share_out(pool, applications).map(shares => Int(shares))
    == one_at_a_time(pool, applications)
}
