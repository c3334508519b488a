// When an issue is allotted, and which choices count by then. figures.tests has what they come to.
import tasks
import time
import server/db
import server/scenarios { becomes_true, checkpoint, kill, move_clock, set_peer, start, wait }
import server/test_db
import ./scenes {
  Terms, bid_for, choose, first_deadline, is_conflict, log_in, move_clock_to, new_holder, new_issue,
  pass_deadline, race_deadline, try_sql, with_server,
}

with scenarios

test "a deadline that passes while the server is off is met at the next start" {
  with_server(() => {
    registrar = log_in("registrar")
    issue = new_issue(registrar)
    kill()
    wait(4h)
    start([])
    expect becomes_true(1m, () => registrar.get("{issue}/allocation").status() == 200)
  })
}

test "an allotted issue stays closed when the clock is set back" {
  with_server(() => {
    registrar = log_in("registrar")
    issue = new_issue(registrar)
    ann = new_holder(registrar, issue, "ann", 10)
    pass_deadline(registrar, issue)
    move_clock(-1h)
    expect is_conflict(choose(ann, issue, exercise: 10), "closed")
  })
}

test "of the choices that race the deadline, just those that were accepted count" {
  with_server(() => {
    registrar = log_in("registrar")
    issue = new_issue(registrar)
    holders = List.filled_by(4, i => new_holder(registrar, issue, "holder{i}", 10))
    delays = [0ms, 990ms, 999ms, 1500ms]
    statuses = race_deadline(delays, i => choose(holders[i], issue, exercise: 5))

    expect statuses[0] == 200 and statuses[3] == 409
    pass_deadline(registrar, issue)
    expect registrar.get("{issue}/allocation").int_at("shares_from_rights")
      == statuses.count(status => status == 200)
  })
}

// Stalls the commit of any new choice while `during` runs. Triggers fire in the order of their
// names, so the choice has by then passed every check of the deadline.
fn stall_choices(during: fn()) {
  expect try_sql("""
    create function stall() returns trigger language plpgsql
    as 'begin perform pg_advisory_xact_lock(1); return null; end'
    """)
    == "saved"
  expect try_sql("""
    create constraint trigger zz_stall after insert on election deferrable initially deferred
    for each row execute function stall()
    """)
    == "saved"

  with db.Pool = db.new_pool(), db.Db = test_db.of_scene() {
    db.transaction_no_retry(tx => {
      _ = tx.execute_and_count("select pg_advisory_xact_lock(1)")
      during()
    })
  }
}

test "a choice that's still being committed at the deadline counts" {
  with_server(() => {
    registrar = log_in("registrar")
    issue = new_issue(registrar)
    ann = new_holder(registrar, issue, "ann", 10)
    deadline = time.parse(registrar.get(issue).text_at("deadline")) else panic("it's a time")
    since = checkpoint()
    move_clock_to(first_deadline, -500ms)
    (_, receipt) = tasks.all(
      () => stall_choices(() => wait(2800ms)),
      () => {
        wait(200ms)
        reply = choose(ann, issue, exercise: 10)
        expect Moment.from_ms(checkpoint().at) > deadline + 2s
        reply
      },
    )

    expect receipt.status() == 200
    pass_deadline(registrar, issue)
    expect registrar.get("{issue}/allocation").int_at("shares_from_rights") == 2

    // The allotment waited for the choice. It didn't miss it, and get refused by the database.
    expect not since.was_logged("the rule")
  })
}

test "a deadline far in the future holds up no other issue" {
  with_server(() => {
    registrar = log_in("registrar")
    distant = new_issue(registrar, Terms { deadline: "9999-03-01T12:00:00Z" })
    pass_deadline(registrar, new_issue(registrar))
    expect registrar.get("{distant}/allocation").status() == 409
  })
}

// The library drops a connection that takes over 2 s to answer, and its poll may then not get
// another, which leaves the issue to `catch_up`. That depends on when the delay begins.
test "a slow database delays the allotment, but doesn't stop it" {
  set_time_limit(2m)
  (delay, begins_in) = (each(1900ms, 4s), each(0ms, 400ms, 1100ms))
  with_server(() => {
    registrar = log_in("registrar")
    _ = new_holder(registrar, new_issue(registrar), "ann", 10)
    wait(begins_in)
    since = checkpoint()
    set_peer("sql", :slow(delay))
    move_clock(3h)
    wait(5m)
    set_peer("sql", :ok)
    expect test_db.rows("select is_allotted::text from issue") == [[some("true")]]

    // Both `run` and `catch_up` may have come to it, but only one allotted it.
    _ = scenes.mail_about("Your allotment", "ann", since)
    wait(30s)
    ids = since.outgoing_calls("MAIL ann@example.com").map(mail => mail.header("message-id"))
    expect ids.all(id => id == ids[0]) and not since.was_logged("couldn't allot")
  })
}

test "of the bids that race each other and the deadline, just those that were accepted buy" {
  with_server(() => {
    registrar = log_in("registrar")
    issue = new_issue(registrar, Terms { min_right_price: 0.2 })
    _ = choose(new_holder(registrar, issue, "ann", 100), issue, sell: 100)
    holders = List.filled_by(4, i => new_holder(registrar, issue, "holder{i}", 10))
    delays = [0ms, 0ms, 999ms, 1500ms]
    statuses = race_deadline(delays, i => choose(holders[i], issue, bid: bid_for(1, at: "1")))

    expect statuses[..2] == [200, 200] and statuses[3] == 409
    pass_deadline(registrar, issue)
    expect registrar.get("{issue}/allocation").int_at("shares_bought")
      == statuses.count(status => status == 200)
  })
}
