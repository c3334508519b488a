// Tests of the whole server: under faults, and with each route tried by the wrong shareholder.
import server/access_test { Customer }
import server/scenarios { becomes_true, checkpoint, move_clock, wait }
import server/test_db
import ./scenes { Terms, choose, enter, log_in, new_holder, new_issue, with_server }

with scenarios

test "whatever fails at the deadline, the issue is allotted once and everyone is mailed" {
  set_time_limit(5m)
  with_server(() => {
    registrar = log_in("registrar")
    issue = new_issue(registrar)
    _ = choose(new_holder(registrar, issue, "ann", 50), issue, exercise: 25, extra_shares: 9)
    since = checkpoint()
    move_clock(3h - 1m)
    simulate(() => {
      move_clock(1m)
      wait(2s)
    })

    for name in ["ann", "registrar"] {
      recipient = "MAIL {name}@example.com"
      expect becomes_true(20m, () => not since.outgoing_calls(recipient).is_empty())

      // A mail may be sent again, but only as a copy that a mailbox can recognize.
      ids = since.outgoing_calls(recipient).map(mail => mail.header("message-id"))
      expect ids.all(id => id == ids[0])
    }

    expect scenes.mail_to("ann", since).contains("allotted 10 new shares")
    expect registrar.get("{issue}/allocation").int_at("extra_shares_allotted") == 5
  })
}

test "whatever fails, a choice that was accepted is kept" {
  set_time_limit(5m)
  with_server(() => {
    registrar = log_in("registrar")
    issue = new_issue(registrar)
    ann = new_holder(registrar, issue, "ann", 50)
    was_accepted = simulate(() => choose(ann, issue, exercise: 25).end is :status(200))
    expect becomes_true(1m, () => ann.get("{issue}/holding").status() == 200)
    exercised = ann.get("{issue}/holding").int_at("choice.exercise")
    expect exercised == 25 or (exercised == 0 and not was_accepted)
  })
}

// Each shareholder has issues of their own, so that the other may see nothing of them.
fn set_up_shareholder(name: Str) -> Customer {
  registrar = log_in("registrar")
  terms = Terms { company: "{name} plc", min_right_price: 0.2 }
  (issue, second) = (new_issue(registrar, terms), new_issue(registrar, terms))
  holder = new_holder(registrar, issue, name, 50)
  _ = enter(registrar, second, [(name, 10)])
  _ = choose(holder, issue, exercise: 25, sell: 5, extra_shares: 1)
  _ = choose(holder, second, exercise: 5, bid: scenes.bid_for(2, at: "0.3"))
  _ = holder.get("/issues?after={holder.get("/issues?limit=1").text_at("next")}")
  people = [holder, log_in(name)]

  wrong = new_issue(registrar, terms)
  _ = enter(registrar, wrong, [(name, 10)])
  _ = registrar.delete("{wrong}/holders/{registrar.get("{wrong}/holders").int_at("items.0.id")}")
  _ = enter(registrar, wrong, [(name, 10)])
  _ = scenes.strike(registrar, wrong, "Not {name}'s")
  Customer {
    people,
    staff: [registrar],
    staff_only: [
      "POST /issues",
      "/invitations",
      "/issues/:id/extend",
      "/issues/:id/holders/*",
      "/issues/:id/struck",
      "/issues/:id/allocation",
    ],
  }
}

// This finds each route by itself, including any that are added later.
test "each route keeps shareholders apart" {
  set_time_limit(5m)
  access_test.run(with_server, set_up_shareholder)
}

// Counts the rows of every table, including the libraries'.
fn stored_rows() -> Int {
  [[some(count)]] = test_db.rows("""
    select sum((xpath('/row/count/text()', query_to_xml(
      format('select count(*) from %I', tablename), false, true, '')))[1]::text::bigint)::text
    from pg_tables where schemaname = 'public'
    """)
    else panic("it's one number")

  count.to_int() else panic("it's a number")
}

test "however often a holder repeats a write, what's stored stops growing" {
  set_time_limit(2m)
  with_server(() => {
    registrar = log_in("registrar")
    issue = new_issue(registrar)
    _ = new_holder(registrar, issue, "ann", 50)
    var counts = List<Int>()
    for round in 0..125 {
      ann = log_in("ann")
      keyed = ann.with_header("idempotency-key", "round {round}")
      _ = choose(keyed, issue, exercise: round % 50)
      expect choose(ann, issue, exercise: round % 50).status() == 200
      _ = keyed.post("/forgot-password", scenes.email_of("ann"))
      _ = log_in("ann").with_header("idempotency-key", "out {round}").post("/logout", "")
      if round is 104 | 124 { counts.push(stored_rows()) }
    }

    expect counts[1] <= counts[0]
  })
}
