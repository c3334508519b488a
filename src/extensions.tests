import sql
import tasks
import server/scenarios {
  anonymous, checkpoint, consistently, move_clock, TestClient, becomes_true, kill, start, set_peer,
  wait,
}
import ./scenes {
  Terms, before_commit_of, bid_for, choose, day_later, enter, extend, first_deadline, is_conflict,
  log_in, mail_about, mail_to, move_clock_to, new_holder, new_issue, notice, pass_deadline, results,
  with_server,
}

with scenarios

const two_days_later: Str = "2027-03-03T12:00:00.000Z"

test "an extension shows both deadlines, changes nothing else, and mails nobody" {
  with_server(() => {
    registrar = log_in("registrar")
    issue = new_issue(registrar, Terms {
      shares_offered: 30,
      extra_limit_percent: 100,
      min_right_price: 0.2,
    })

    (ann, bo) = (new_holder(registrar, issue, "ann", 103), new_holder(registrar, issue, "bo", 47))
    receipt = choose(ann, issue, exercise: 103, extra_shares: 15)
    expect choose(bo, issue, bid: bid_for(1, at: "0.2")).status() == 200
    (terms, holdings) = (registrar.get(issue), registrar.get("{issue}/holders"))
    expect not terms.contains("original_deadline")

    since = checkpoint()
    reply = extend(registrar, issue, day_later)
    both = "{day_later}\",\"original_deadline\":\"{first_deadline}"
    expect reply.status() == 200 and reply.body == terms.body.replace(first_deadline, both)
    for caller in [ann, registrar] {
      expect caller.get(issue).body == reply.body
      expect caller.get("/issues").json_at("items.0") == reply.body.trim()
    }

    expect registrar.get("{issue}/holders").body == holdings.body
    expect ann.get("{issue}/holding").text_at("chosen_at") == receipt.text_at("chosen_at")
    expect consistently(10s, () => since.outgoing_calls("MAIL").is_empty())
  })
}

test "an issue can be extended again, but only to a later deadline" {
  with_server(() => {
    registrar = log_in("registrar")
    issue = new_issue(registrar)
    expect is_conflict(extend(registrar, issue, "2027-03-01T14:00:00+02:00"), "not_later")
    expect not registrar.get(issue).contains("original_deadline")
    expect extend(registrar, issue, day_later).status() == 200
    twice = extend(registrar, issue, two_days_later)
    expect twice.text_at("deadline") == two_days_later
    expect twice.text_at("original_deadline") == first_deadline

    for deadline in [two_days_later, day_later] {
      expect is_conflict(extend(registrar, issue, deadline), "not_later")
      expect registrar.get(issue).body == twice.body
    }

    for body in [
      `{"deadline":"2027-02-28T12:00:00Z"}`,
      `{}`,
      `{"deadline":null}`,
      `{"deadline":"2027-03-09"}`,
      `{"deadline":"2027-03-09T12:00:00Z","price":2}`,
    ] {
      expect registrar.post("{issue}/extend", body).status() == 400
      expect registrar.get(issue).body == twice.body
    }
  })
}

test "a deadline can move by a microsecond, or to the year 9999" {
  with_server(() => {
    registrar = log_in("registrar")
    issue = new_issue(registrar)
    for deadline in ["2027-03-01T12:00:00.000001Z", "9999-12-31T23:59:59.000Z"] {
      expect extend(registrar, issue, deadline).text_at("deadline") == deadline
      expect is_conflict(extend(registrar, issue, deadline), "not_later")
    }
  })
}

test "only the registrar can extend an issue, and only one that exists" {
  with_server(() => {
    registrar = log_in("registrar")
    issue = new_issue(registrar)
    expect extend(new_holder(registrar, issue, "ann", 103), issue, day_later).status() == 403
    expect extend(anonymous(), issue, day_later).status() == 401
    expect extend(registrar, "/issues/2", day_later).status() == 404
    expect registrar.get(issue).text_at("deadline") == first_deadline
  })
}

test "an issue that has closed isn't reopened, even if the clock is set back" {
  with_server(() => {
    registrar = log_in("registrar")
    issue = new_issue(registrar)
    pass_deadline(registrar, issue)
    expect extend(registrar, issue, first_deadline).status() == 400
    expect is_conflict(extend(registrar, issue, day_later), "closed")

    move_clock(-1h)
    expect is_conflict(extend(registrar, issue, first_deadline), "not_later")
    expect is_conflict(extend(registrar, issue, day_later), "closed")
    expect registrar.get(issue).text_at("deadline") == first_deadline
  })
}

test "of several extensions at once, the latest deadline stands" {
  with_server(() => {
    registrar = log_in("registrar")
    issue = new_issue(registrar)
    days = [3, 5, 2, 5, 4]
    replies = tasks.map_index(5, i => extend(registrar, issue, "2027-03-0{days[i]}T12:00:00Z"))
    expect replies.all(reply => reply.status() == 200 or is_conflict(reply, "not_later"))
    expect [replies[1].status(), replies[3].status()].sorted() == [200, 409]
    expect registrar.get(issue).text_at("deadline") == "2027-03-05T12:00:00.000Z"
    expect registrar.get(issue).text_at("original_deadline") == first_deadline
  })
}

// Returns the registrar, who has to sign in again after a day.
fn pass_new_deadline(issue: Str) -> TestClient {
  move_clock_to(day_later, -5s)
  registrar = log_in("registrar")
  expect consistently(3s, () => registrar.get("{issue}/allocation").status() == 409)
  expect becomes_true(5s, () => registrar.get("{issue}/allocation").status() == 200)
  registrar
}

test "choices, the allotment and its mail go by the new deadline, even after a restart" {
  with_server(() => {
    registrar = log_in("registrar")
    issue = new_issue(registrar, Terms { shares_offered: 30 })
    (ann, bo) = (new_holder(registrar, issue, "ann", 103), new_holder(registrar, issue, "bo", 47))
    _ = choose(ann, issue, exercise: 103, extra_shares: 15)
    expect extend(registrar, issue, day_later).status() == 200
    kill()
    start([])

    move_clock_to(first_deadline, 1h)
    expect consistently(15s, () => registrar.get("{issue}/allocation").status() == 409)
    expect choose(bo, issue, exercise: 45).status() == 200

    since = checkpoint()
    expect results(pass_new_deadline(issue), issue)
      == [`0 0 "0.00" "0.00" 1 "52.50"`, `0 0 "0.00" "0.00" 0 "22.50"`]
    expect is_conflict(choose(log_in("bo"), issue), "closed")
    expect mail_to("ann", since).contains("allotted 21 new shares")
    expect mail_to("bo", since).contains("allotted 9 new shares")
    for name in ["ann", "bo", "registrar"] {
      expect mail_to(name, since).contains("closed at {day_later}")
    }
  })
}

test "the register stays open until the new deadline, and other issues close as they would have" {
  with_server(() => {
    registrar = log_in("registrar")
    (issue, other) = (new_issue(registrar), new_issue(registrar))
    _ = enter(registrar, issue, [("ann", 10), ("bo", 10)])
    expect extend(registrar, issue, day_later).status() == 200
    expect not registrar.get(other).contains("original_deadline")
    move_clock_to(first_deadline)
    expect becomes_true(2s, () => registrar.get("{other}/allocation").status() == 200)

    move_clock(1h)
    since = checkpoint()
    expect enter(registrar, issue, [("cy", 10)]).status() == 201
    expect mail_about(notice, "cy", since).contains("Deadline: {day_later}")
    expect registrar.delete("{issue}/holders/1").status() == 204
    expect scenes.strike(registrar, issue).status() == 204

    late = enter(pass_new_deadline(issue), issue, [("di", 10)])
    expect is_conflict(late, "closed")
  })
}

test "a bid can be raised after the first deadline, and sets the price" {
  with_server(() => {
    registrar = log_in("registrar")
    issue = new_issue(registrar, Terms { min_right_price: 0.2 })
    _ = choose(new_holder(registrar, issue, "ann", 100), issue, sell: 100)
    bo = new_holder(registrar, issue, "bo", 100)
    _ = choose(bo, issue, exercise: 100, bid: bid_for(20, at: "0.2"))
    expect extend(registrar, issue, day_later).status() == 200
    move_clock_to(first_deadline, 1h)
    expect choose(bo, issue, exercise: 100, bid: bid_for(20, at: "0.3")).status() == 200

    (since, returned) = (checkpoint(), pass_new_deadline(issue))
    expect returned.get("{issue}/allocation").json_at("right_price") == "0.300000"
    expect results(returned, issue)
      == [`0 100 "0.00" "30.00" 0 "-30.00"`, `20 0 "30.00" "0.00" 0 "130.00"`]
    expect mail_to("bo", since).contains("allotted 40 new shares")
  })
}

test "a notice that was waiting outlasts the first deadline, and gives the new one" {
  with_server(() => {
    (registrar, since) = (log_in("registrar"), checkpoint())
    issue = new_issue(registrar)
    set_peer("smtp", :down)
    _ = enter(registrar, issue, [("ann", 10)])
    wait(5s)
    expect extend(registrar, issue, day_later).status() == 200
    set_peer("smtp", :ok)
    move_clock_to(first_deadline, 1h)
    expect mail_about(notice, "ann", since).contains("Deadline: {day_later}")
  })
}

test "whatever fails, an extension is saved whole or not at all, and is kept if it was accepted" {
  set_time_limit(5m)
  with_server(() => {
    registrar = log_in("registrar")
    issue = new_issue(registrar)
    was_accepted = simulate(() => extend(registrar, issue, day_later).end is :status(200))
    expect becomes_true(1m, () => registrar.get(issue).status() == 200)
    terms = registrar.get(issue)
    is_extended = terms.contains("original_deadline")
    expect is_extended or not was_accepted
    expect terms.text_at("deadline") == if is_extended { day_later } else { first_deadline }
  })
}

test "an extension that isn't saved by the deadline is refused, and the issue is allotted" {
  // The second of these passes too, while the extension waits.
  new_deadline = each(day_later, "2027-03-01T12:00:00.100Z")
  with_server(() => {
    registrar = log_in("registrar")
    issue = new_issue(registrar)
    move_clock_to(first_deadline, -500ms)
    (_, reply) = tasks.all(
      () => before_commit_of(["select id from issue for share"], () => wait(1s)),
      () => {
        wait(200ms)
        extend(registrar, issue, new_deadline)
      },
    )

    expect is_conflict(reply, "closed")
    expect becomes_true(5s, () => registrar.get("{issue}/allocation").status() == 200)
  })
}

// An extension by a day, which has passed the database's checks and only has to be committed.
fn checked_extension() -> List<sql.Statement> {
  [
    """
      update issue
      set deadline = '2027-03-02T12:00Z', allot_at = '2027-03-02T12:00Z', original_deadline = deadline
      """,
    "set constraints all immediate",
  ]
}

// The issue looks overdue meanwhile. `closing.catch_up` looks every 10 s, so one try meets it.
test "the allotment waits for an extension that's still being committed, and then lets it stand" {
  begins_in = each(0s, 2s, 4s, 6s, 8s)
  with_server(() => {
    registrar = log_in("registrar")
    issue = new_issue(registrar)
    wait(begins_in)
    since = checkpoint()
    before_commit_of(checked_extension(), () => {
      move_clock_to(first_deadline, 1m)
      wait(2500ms)
    })

    expect consistently(3s, () => registrar.get("{issue}/allocation").status() == 409)
    expect not since.was_logged("the rule")
    _ = pass_new_deadline(issue)
  })
}

test "a choice that's under way as its issue is extended goes by the new deadline" {
  with_server(() => {
    registrar = log_in("registrar")
    issue = new_issue(registrar)
    ann = new_holder(registrar, issue, "ann", 10)
    move_clock_to(first_deadline, -1s)
    (_, receipt) = tasks.all(
      () => before_commit_of(["select id from holding for share"], () => {
        wait(400ms)
        expect extend(registrar, issue, day_later).status() == 200
        wait(1s)
      }),
      () => {
        wait(200ms)
        choose(ann, issue, exercise: 10)
      },
    )

    expect receipt.status() == 200 and receipt.text_at("chosen_at") > first_deadline
  })
}

test "a notice that's being written as its issue is extended isn't dropped at the first deadline" {
  with_server(() => {
    (registrar, since) = (log_in("registrar"), checkpoint())
    issue = new_issue(registrar)
    move_clock_to(first_deadline, -2s)
    _ = enter(registrar, issue, [("ann", 10)])

    // The lock holds up the notice's try, which sees the first deadline, until that has passed.
    before_commit_of(["lock table holding"] + checked_extension(), () => wait(2200ms))
    expect mail_about(notice, "ann", since).contains("Deadline: {day_later}")
  })
}
