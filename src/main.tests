// Tests of the whole server: under faults, and with each route tried by the wrong shareholder.
import server/scenarios { becomes_true, checkpoint, move_clock, wait }
import server/test_db
import ./scenes { choose, log_in, new_holder, new_issue, with_server }

with scenarios

test "whatever fails at the deadline, the issue is allotted once and everyone is mailed" {
  set_time_limit(5m)
  with_server(() => {
    registrar = log_in("registrar")
    issue = new_issue(registrar)
    _ = choose(new_holder(registrar, issue, "ann", 50), issue, exercise: 25, extra_shares: 9)
    since = checkpoint()
    move_clock(3h - 1m)
    simulate(() => {
      move_clock(1m)
      wait(2s)
    })

    for name in ["ann", "registrar"] {
      recipient = "MAIL {name}@example.com"
      expect becomes_true(20m, () => not since.outgoing_calls(recipient).is_empty())

      // A mail may be sent again, but only as a copy that a mailbox can recognize.
      ids = since.outgoing_calls(recipient).map(mail => mail.header("message-id"))
      expect ids.all(id => id == ids[0])
    }

    expect scenes.mail_to("ann", since).contains("allotted 10 new shares")
    expect registrar.get("{issue}/allocation").int_at("extra_shares_allotted") == 5
  })
}

test "whatever fails, a choice that was accepted is kept" {
  set_time_limit(5m)
  with_server(() => {
    registrar = log_in("registrar")
    issue = new_issue(registrar)
    ann = new_holder(registrar, issue, "ann", 50)
    was_accepted = simulate(() => choose(ann, issue, exercise: 25).end is :status(200))
    expect becomes_true(1m, () => ann.get("{issue}/holding").status() == 200)
    exercised = ann.get("{issue}/holding").int_at("choice.exercise")
    expect exercised == 25 or (exercised == 0 and not was_accepted)
  })
}

// Counts the rows of every table, including the libraries'.
fn stored_rows() -> Int {
  [[some(count)]] = test_db.rows("""
    select sum((xpath('/row/count/text()', query_to_xml(
      format('select count(*) from %I', tablename), false, true, '')))[1]::text::bigint)::text
    from pg_tables where schemaname = 'public'
    """)
    else panic("it's one number")

  count.to_int() else panic("it's a number")
}

test "however often a holder repeats a write, what's stored stops growing" {
  set_time_limit(2m)
  with_server(() => {
    registrar = log_in("registrar")
    issue = new_issue(registrar)
    _ = new_holder(registrar, issue, "ann", 50)
    var counts = List<Int>()
    for round in 0..125 {
      ann = log_in("ann")
      keyed = ann.with_header("idempotency-key", "round {round}")
      _ = choose(keyed, issue, exercise: round % 50)
      expect choose(ann, issue, exercise: round % 50).status() == 200
      _ = keyed.post("/forgot-password", scenes.email_of("ann"))
      _ = log_in("ann").with_header("idempotency-key", "out {round}").post("/logout", "")
      if round is 104 | 124 { counts.push(stored_rows()) }
    }

    expect counts[1] <= counts[0]
  })
}
