// A holder can neither see nor make another's choice, whether or not they're in the same issue.
import server/access_test { Customer }
import server/scenarios { anonymous, checkpoint, wait }
import server/two_worlds
import ./scenes {
  Terms, bid_for, choose, day_later, enter, log_in, mail_to, new_holder, new_issue, pass_deadline,
  with_server,
}

with scenarios

test "a holder can't tell whether another has chosen" {
  set_time_limit(5m)
  two_worlds.run(with_server, worlds => {
    registrar = log_in("registrar")
    issue = new_issue(registrar)
    (ann, bo) = (new_holder(registrar, issue, "ann", 120), new_holder(registrar, issue, "bo", 80))
    _ = worlds.secretly(
      owner: ann,
      outsiders: [bo, anonymous()],
      () => choose(ann, issue, exercise: 100, sell: 20, extra_shares: 1_000_000_000_000),
    )

    // A limit on the issue's total would give Ann's choice away, by refusing one of these.
    _ = choose(bo, issue, exercise: 81)
    _ = choose(bo, issue, sell: 80, extra_shares: 1_000_000_000_000)
    _ = choose(bo, issue, exercise: 80, extra_shares: 1)
  })
}

test "until the deadline, neither a seller nor another bidder can tell whether a holder has bid" {
  set_time_limit(5m)
  two_worlds.run(with_server, worlds => {
    registrar = log_in("registrar")
    issue = new_issue(registrar, Terms { shares_offered: 60, min_right_price: 0.2 })
    ann = new_holder(registrar, issue, "ann", 100)
    (bo, cy) = (new_holder(registrar, issue, "bo", 100), new_holder(registrar, issue, "cy", 100))
    _ = choose(ann, issue, sell: 100)
    _ = worlds.secretly(
      owner: bo,
      outsiders: [ann, cy, anonymous()],
      () => choose(bo, issue, bid: bid_for(20, at: "0.5")),
    )

    // Neither is told that Bo has outbid Cy, or that Ann's rights have a buyer.
    _ = choose(cy, issue, bid: bid_for(20, at: "0.2"))
    _ = choose(ann, issue, sell: 5)
  })
}

// An applicant's extra shares have to depend on the others' choices, so Bo applies for none.
test "a holder can't tell what another chose, even once the issue is allotted" {
  set_time_limit(5m)
  two_worlds.run(with_server, worlds => {
    registrar = log_in("registrar")
    issue = new_issue(registrar)
    (ann, bo) = (new_holder(registrar, issue, "ann", 120), new_holder(registrar, issue, "bo", 80))
    _ = choose(bo, issue, exercise: 23, sell: 7)
    _ = worlds.secretly_either(
      owner: ann,
      outsiders: [bo, anonymous()],
      () => choose(ann, issue, exercise: 120, extra_shares: 9),
      () => choose(ann, issue, sell: 55),
    )

    pass_deadline(registrar, issue)
    wait(3s)
    expect bo.get("{issue}/holding").json_at("confirmed_at") != "null"
  })
}

test "a bid that leaves the price as it is can't be told from another, even after the auction" {
  set_time_limit(5m)
  two_worlds.run(with_server, worlds => {
    registrar = log_in("registrar")
    issue = new_issue(registrar, Terms { min_right_price: 0.2 })
    (ann, bo) = (new_holder(registrar, issue, "ann", 60), new_holder(registrar, issue, "bo", 60))
    cy = new_holder(registrar, issue, "cy", 80)
    _ = choose(bo, issue, bid: bid_for(20, at: "0.3"))
    _ = choose(cy, issue, sell: 80)
    _ = worlds.secretly_either(
      owner: ann,
      outsiders: [bo, cy, anonymous()],
      () => choose(ann, issue, bid: bid_for(4, at: "0.4")),
      () => choose(ann, issue, bid: bid_for(4, at: "9")),
    )

    pass_deadline(registrar, issue)
    wait(3s)
    expect bo.get("{issue}/holding").int_at("shares_bought") == 12
  })
}

const registrar_routes: List<Text> = [
  "POST /issues",
  "/invitations",
  "/issues/:id/extend",
  "/issues/:id/holders/*",
  "/issues/:id/struck",
  "/issues/:id/allocation",
]

// Each shareholder has issues of their own, so that the other may see nothing of them.
fn set_up_shareholder(name: Str) -> Customer {
  registrar = log_in("registrar")
  terms = Terms { company: "{name} plc", min_right_price: 0.2 }
  (issue, second) = (new_issue(registrar, terms), new_issue(registrar, terms))
  holder = new_holder(registrar, issue, name, 50)
  _ = enter(registrar, second, [(name, 10)])
  _ = choose(holder, issue, exercise: 25, sell: 5, extra_shares: 1)
  _ = choose(holder, second, exercise: 5, bid: scenes.bid_for(2, at: "0.3"))
  _ = holder.get("/issues?after={holder.get("/issues?limit=1").text_at("next")}")
  people = [holder, log_in(name)]

  wrong = new_issue(registrar, terms)
  _ = enter(registrar, wrong, [(name, 10)])
  _ = registrar.delete("{wrong}/holders/{registrar.get("{wrong}/holders").int_at("items.0.id")}")
  _ = enter(registrar, wrong, [(name, 10)])
  _ = scenes.strike(registrar, wrong, "Not {name}'s")
  Customer { people, staff: [registrar], staff_only: registrar_routes }
}

// This finds each route by itself, including any that are added later.
test "each route keeps shareholders apart" {
  set_time_limit(5m)
  access_test.run(with_server, set_up_shareholder)
}

fn with_one_issue(scene: fn()) {
  with_server(() => {
    // An earlier issue, with no holders, gives the registrar an allocation to read.
    registrar = log_in("registrar")
    _ = new_issue(registrar, Terms { min_right_price: 0.2, deadline: day_later })
    pass_deadline(registrar, new_issue(registrar))
    scene()
  })
}

fn join_the_only_issue(name: Str) -> Customer {
  registrar = log_in("registrar")
  holder = new_holder(registrar, "/issues/1", name, 50)
  _ = choose(holder, "/issues/1", exercise: 25, sell: 5, extra_shares: 1)
  _ = choose(holder, "/issues/1", exercise: 25, extra_shares: 1, bid: bid_for(2, at: "0.3"))
  _ = registrar.get("/issues/2/allocation")
  Customer { people: [holder, log_in(name)], staff: [registrar], staff_only: registrar_routes }
}

test "each route keeps two holders of one issue apart" {
  set_time_limit(5m)
  access_test.run(with_one_issue, join_the_only_issue)
}

test "a holder who repeats another's idempotency key makes their own choice" {
  with_server(() => {
    registrar = log_in("registrar")
    issue = new_issue(registrar)
    (ann, bo) = (new_holder(registrar, issue, "ann", 120), new_holder(registrar, issue, "bo", 80))
    for (holder, lapsed) in [(ann, 110), (bo, 70)] {
      receipt = choose(holder.with_header("idempotency-key", "the same key"), issue, exercise: 10)
      expect receipt.int_at("outcome.rights_lapsed") == lapsed
      expect holder.get("{issue}/holding").int_at("choice.exercise") == 10
    }
  })
}

test "a choice is mailed only to its holder and the registrar, and isn't logged" {
  with_server(() => {
    registrar = log_in("registrar")
    issue = new_issue(registrar)
    (ann, _) = (new_holder(registrar, issue, "ann", 120), new_holder(registrar, issue, "bo", 80))
    since = checkpoint()
    _ = choose(ann, issue, extra_shares: 987_654_321)
    pass_deadline(registrar, issue)
    for name in ["ann", "bo", "registrar"] { _ = mail_to(name, since) }
    since.check_places_reached([("Ann's application", "987654321")], """
      Ann's application: mail to ann@example.com
      Ann's application: mail to registrar@example.com
      Ann's application: peer sql
      """)
  })
}

test "a bid is mailed only to its holder, and isn't logged" {
  with_server(() => {
    registrar = log_in("registrar")
    issue = new_issue(registrar, Terms { min_right_price: 0.2 })
    (ann, bo) = (new_holder(registrar, issue, "ann", 60), new_holder(registrar, issue, "bo", 60))
    _ = choose(new_holder(registrar, issue, "cy", 80), issue, sell: 80)
    since = checkpoint()
    expect choose(ann, issue, sell: 1, bid: bid_for(1, at: "987654.321")).status() == 409
    _ = choose(ann, issue, bid: bid_for(1, at: "987654.321"))
    _ = choose(bo, issue, bid: bid_for(1, at: "0.3"))
    pass_deadline(registrar, issue)
    for name in ["ann", "bo", "cy", "registrar"] { _ = mail_to(name, since) }
    since.check_places_reached([("Ann's bid", "987654.321")], """
      Ann's bid: mail to ann@example.com
      Ann's bid: peer sql
      """)
  })
}
