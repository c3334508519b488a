// The figures that holders and the registrar are shown once an issue is allotted, with and without
// an auction. allotment.tests and auction.tests try the same calculations with no server.
import server/scenarios
import ./scenes {
  Terms, bid_for, choose, day_later, enter, is_conflict, log_in, new_holder, new_issue,
  pass_deadline, results, sale_totals, try_sql, with_server,
}

with scenarios

test "at the deadline, the shares of lapsed rights go to the extra applicants" {
  with_server(() => {
    registrar = log_in("registrar")
    issue = new_issue(registrar)
    ann = new_holder(registrar, issue, "ann", 103)
    bo = new_holder(registrar, issue, "bo", 50)
    cy = new_holder(registrar, issue, "cy", 47)
    _ = choose(ann, issue, exercise: 103, extra_shares: 10)
    _ = choose(bo, issue, exercise: 40, sell: 10, extra_shares: 20)

    // Their choices in a later issue are no part of this one.
    later = new_issue(registrar, Terms { deadline: day_later })
    _ = enter(registrar, later, [("cy", 100)])
    expect choose(cy, later, exercise: 50, extra_shares: 5).status() == 200
    expect registrar.get("{issue}/allocation").status() == 409
    expect ann.get("{issue}/holding").json_at("extra_shares_allotted") == "null"

    // Cy's 47 rights and Ann's 3 left over make 10 shares.
    pass_deadline(registrar, issue)
    expect [ann, bo, cy].map(
      holder => holder.get("{issue}/holding").int_at("extra_shares_allotted")
    ) == [3, 7, 0]
    expect registrar.get("{issue}/allocation").body.trim()
      == `{"shares_from_rights":28,"rights_for_sale":10,"extra_shares_available":10,"extra_shares_applied_for":30,"extra_shares_allotted":10,`
        + `"right_price":null,"shares_bought":0,"rights_sold":0,"sale_proceeds":"0.00","amount_due":"95.00"}`
    expect ann.get("{issue}/allocation").status() == 403
    expect registrar.get("{later}/allocation").status() == 409
    expect try_sql("update allotment set extra_shares_allotted = 0") == "allotment_is_final"
  })
}

test "a tie goes to whoever is earlier on the register, and not whoever chose first" {
  with_server(() => {
    registrar = log_in("registrar")
    issue = new_issue(registrar)
    (zoe, ann) = (new_holder(registrar, issue, "zoe", 3), new_holder(registrar, issue, "ann", 2))
    for holder in [ann, zoe] { _ = choose(holder, issue, extra_shares: 1) }
    pass_deadline(registrar, issue)
    expect zoe.get("{issue}/holding").int_at("extra_shares_allotted") == 1
    expect ann.get("{issue}/holding").int_at("extra_shares_allotted") == 0
  })
}

type Few = Int where 0 <= it <= 30
data Drawn { exercise: Few, sell: Few, lapse: Few, extra_shares: Few }
type DrawnRegister = List<Drawn> where 1 <= it.size <= 4
type SmallRatio = Int where 1 <= it <= 7

// Takes a register through its deadline, with an offer that its rights just fit. Each number is
// multiplied by `unit`, and everyone also has one right that lapses. Returns the shares allotted.
fn allotted_to(holders: [Drawn], ratio: Int, unit: Int) -> List<Int> {
  rights = holders.map(drawn => (drawn.exercise + drawn.sell + drawn.lapse) * unit + 1)
  offered = max(rights.sum() / ratio, 1)
  registrar = log_in("registrar")
  issue = new_issue(registrar, Terms { shares_offered: offered, rights_per_new_share: ratio })
  for at, drawn in holders {
    holder = new_holder(registrar, issue, "holder{at}", rights[at])
    expect choose(
      holder,
      issue,
      drawn.exercise * unit,
      drawn.sell * unit,
      drawn.extra_shares * unit,
    ).status() == 200
  }

  pass_deadline(registrar, issue)
  listed = registrar.get("{issue}/holders")
  List.filled_by(holders.size, at => {
    listed.int_at("items.{at}.outcome.shares_from_rights")
      + listed.int_at("items.{at}.extra_shares_allotted")
  })
}

// If the database's rules and the code ever disagreed, the issue would never be allotted.
test "the database takes the allocation of any register" (
  holders: DrawnRegister,
  ratio: SmallRatio,
  is_huge: Bool,
) {
  set_time_limit(2m)
  with_server(() => {
    unit = if is_huge { 2_000_000_000 } else { 1 }
    shares = allotted_to(holders, ratio, unit)
    for at, drawn in holders {
      expect 0 <= shares[at] - drawn.exercise * unit / ratio <= drawn.extra_shares * unit
    }
  })
}

test "the whole offer can be allotted, even at the largest size" {
  with_server(() => {
    holders = [
      Drawn { exercise: 3, sell: 0, lapse: 0, extra_shares: 9 },
      Drawn { exercise: 0, sell: 0, lapse: 6, extra_shares: 3 },
    ]

    // They have 999,999,999,992 rights. The exact extra shares end in a half, so it's a tie.
    expect allotted_to(holders, ratio: 1, unit: 111_111_111_110)
      == [833_333_333_327, 166_666_666_665]
  })
}

test "at the deadline, an auction sells the rights, and each holder is shown what they owe" {
  with_server(() => {
    registrar = log_in("registrar")
    issue = scenes.busy_auction(registrar)
    expect results(registrar, issue) == List.filled(6, Text("null null null null null null"))

    pass_deadline(registrar, issue)
    expect results(registrar, issue) == [
      `0 98 "0.00" "29.40" 0 "-29.40"`,
      `0 52 "0.00" "15.60" 0 "-15.60"`,
      `10 0 "15.00" "0.00" 0 "90.00"`,
      `13 0 "19.50" "0.00" 0 "102.00"`,
      `7 0 "10.50" "0.00" 0 "78.00"`,
      `0 0 "0.00" "0.00" 1 "25.00"`,
    ]
    expect sale_totals(registrar, issue) == `0.300000 30 150 "45.00" "250.00"`
    expect log_in("di").get("{issue}/holding").body.trim()
      == registrar.get("{issue}/holders").json_at("items.3")
  })
}

test "unsold rights go to the applicants, whose limit a bid doesn't raise" {
  with_server(() => {
    registrar = log_in("registrar")
    issue = new_issue(registrar, Terms {
      shares_offered: 60,
      extra_limit_percent: 50,
      min_right_price: 0.2,
    })

    (ann, bo) = (new_holder(registrar, issue, "ann", 60), new_holder(registrar, issue, "bo", 40))
    (cy, di) = (new_holder(registrar, issue, "cy", 100), new_holder(registrar, issue, "di", 100))
    _ = choose(ann, issue, sell: 60)
    _ = choose(bo, issue, sell: 40)
    _ = choose(di, issue, exercise: 100, extra_shares: 10)
    bid = bid_for(7, at: "0.25")
    _ = choose(cy, issue, exercise: 100, extra_shares: 10, bid: bid)
    expect is_conflict(choose(cy, issue, 100, extra_shares: 11, bid: bid), "extra_over_limit")

    pass_deadline(registrar, issue)
    expect results(registrar, issue) == [
      `0 21 "0.00" "5.25" 0 "-5.25"`,
      `0 14 "0.00" "3.50" 0 "-3.50"`,
      `7 0 "8.75" "0.00" 7 "93.75"`,
      `0 0 "0.00" "0.00" 6 "65.00"`,
    ]
    expect sale_totals(registrar, issue) == `0.250000 7 35 "8.75" "150.00"`
    expect registrar.get("{issue}/allocation").int_at("extra_shares_available") == 13
    expect ann.get("{issue}/holding").int_at("outcome.rights_lapsed") == 0
  })
}

test "rights that are too few for a share aren't sold, and count toward the extra shares" {
  with_server(() => {
    registrar = log_in("registrar")
    issue = new_issue(registrar, Terms { shares_offered: 20, min_right_price: 0.2 })
    _ = choose(new_holder(registrar, issue, "ann", 4), issue, sell: 4)
    bo = new_holder(registrar, issue, "bo", 96)
    _ = choose(bo, issue, exercise: 95, extra_shares: 1, bid: bid_for(1, at: "0.5"))

    pass_deadline(registrar, issue)
    expect results(registrar, issue)
      == [`0 0 "0.00" "0.00" 0 "0.00"`, `0 0 "0.00" "0.00" 1 "50.00"`]
    expect sale_totals(registrar, issue) == `null 0 0 "0.00" "50.00"`
  })
}

test "each cost and each bill is rounded up, and sellers get all of the cost" {
  with_server(() => {
    registrar = log_in("registrar")
    issue = new_issue(registrar, Terms {
      shares_offered: 5,
      rights_per_new_share: 1,
      price: 0.333333,
      min_right_price: 0.1,
    })

    for name in ["ann", "bo", "cy"] {
      _ = choose(new_holder(registrar, issue, name, 1), issue, sell: 1)
    }

    for (name, exercise) in [("di", 1), ("ed", 0)] {
      _ = choose(new_holder(registrar, issue, name, 1), issue, exercise, bid: bid_for(2, "0.101"))
    }

    pass_deadline(registrar, issue)
    expect results(registrar, issue) == [
      `0 1 "0.00" "0.11" 0 "-0.11"`,
      `0 1 "0.00" "0.11" 0 "-0.11"`,
      `0 1 "0.00" "0.10" 0 "-0.10"`,
      `2 0 "0.21" "0.00" 0 "1.21"`,
      `1 0 "0.11" "0.00" 0 "0.45"`,
    ]
    expect sale_totals(registrar, issue) == `0.101000 3 3 "0.32" "1.34"`
  })
}

test "a bid that's withdrawn, struck out or late buys nothing" {
  with_server(() => {
    registrar = log_in("registrar")
    issue = new_issue(registrar, Terms { shares_offered: 41, min_right_price: 0.2 })
    (ann, bo) = (new_holder(registrar, issue, "ann", 100), new_holder(registrar, issue, "bo", 100))
    cy = new_holder(registrar, issue, "cy", 5)
    expect choose(ann, issue, bid: bid_for(1, at: "0.2")).status() == 200
    expect choose(ann, issue).status() == 200 and choose(bo, issue, sell: 100).status() == 200
    expect choose(cy, issue, bid: bid_for(20, at: "9")).status() == 200
    expect scenes.strike_by_id(registrar, issue, 3).status() == 204

    pass_deadline(registrar, issue)
    expect is_conflict(choose(ann, issue, bid: bid_for(1, at: "0.2")), "closed")
    expect sale_totals(registrar, issue) == `null 0 0 "0.00" "0.00"`
  })
}

test "amounts are exact for a trillion shares" {
  with_server(() => {
    trillion = 1_000_000_000_000
    registrar = log_in("registrar")
    issue = new_issue(registrar, Terms {
      shares_offered: trillion,
      rights_per_new_share: 1,
      price: 999_999.999999,
      min_right_price: 0.2,
    })

    _ = choose(new_holder(registrar, issue, "ann", trillion - 1), issue, sell: trillion - 1)
    bid = bid_for(trillion, at: "999999.999999")
    _ = choose(new_holder(registrar, issue, "bo", 1), issue, exercise: 1, bid: bid)

    pass_deadline(registrar, issue)
    expect results(registrar, issue) == [
      `0 999999999999 "0.00" "999999999998000000.01" 0 "-999999999998000000.01"`,
      `999999999999 0 "999999999998000000.01" "0.00" 0 "1999999999997000000.01"`,
    ]
    expect sale_totals(registrar, issue)
      == `999999.999999 999999999999 999999999999 "999999999998000000.01" "999999999999000000.00"`
  })
}

test "an issue with no auction sells nothing, and its holders owe for their shares" {
  with_server(() => {
    registrar = log_in("registrar")
    issue = new_issue(registrar, Terms { shares_offered: 30 })
    ann = new_holder(registrar, issue, "ann", 103)
    _ = choose(ann, issue, exercise: 103, extra_shares: 15)
    refusal = choose(ann, issue, exercise: 103, extra_shares: 15, bid: bid_for(1, at: "0.2"))
    expect is_conflict(refusal, "no_auction")
    _ = choose(new_holder(registrar, issue, "bo", 47), issue, sell: 20)

    pass_deadline(registrar, issue)
    expect results(registrar, issue)
      == [`0 0 "0.00" "0.00" 6 "65.00"`, `0 0 "0.00" "0.00" 0 "0.00"`]
    expect sale_totals(registrar, issue) == `null 0 0 "0.00" "65.00"`
  })
}

// Every other holder may bid, and then sells nothing. There are few prices, so that bids tie.
data Trader { drawn: Drawn, bid_shares: Few, bid_price: SmallRatio }
type DrawnMarket = List<Trader> where 2 <= it.size <= 4

test "the database takes the results of any auction" (
  traders: DrawnMarket,
  ratio: SmallRatio,
  is_huge: Bool,
) {
  set_time_limit(2m)
  unit = if is_huge { 2_000_000_000 } else { 1 }
  rights = traders.map(trader => {
    (trader.drawn.exercise + trader.drawn.sell + trader.drawn.lapse) * unit + 1
  })

  with_server(() => {
    registrar = log_in("registrar")
    terms = Terms {
      shares_offered: max(rights.sum() / ratio, 1),
      rights_per_new_share: ratio,
      price: 9_000_000_000_000.333333,
      min_right_price: 0.2,
    }

    issue = new_issue(registrar, terms)
    var for_sale = 0, wanted = 0
    for at, Trader { drawn, bid_shares, bid_price } in traders {
      is_bidder = at % 2 == 1 and bid_shares > 0
      sell = if is_bidder { 0 } else { drawn.sell * unit }
      bid = bid_for(bid_shares * unit, at: "{unit}.00000{bid_price}")
      holder = new_holder(registrar, issue, "holder{at}", rights[at])
      sent: Str? = if is_bidder { bid } else { none }
      expect choose(holder, issue, drawn.exercise * unit, sell, drawn.extra_shares * unit, sent)
          .status()
        == 200
      for_sale += sell
      if is_bidder { wanted += bid_shares * unit }
    }

    pass_deadline(registrar, issue)
    expect registrar.get("{issue}/allocation").int_at("shares_bought")
      == min(for_sale / ratio, wanted)
  })
}
