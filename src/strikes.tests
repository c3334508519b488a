import tasks
import server/scenarios { checkpoint, consistently, kill, move_clock, set_peer, wait }
import ./scenes {
  Terms, choose, enter, is_conflict, log_in, mail_to, new_holder, new_issue, pass_deadline,
  race_deadline, strike_by_id, too_late, try_sql, with_server,
}

with scenarios

test "a stranger's entry is struck out, which makes room for the real holder" {
  with_server(() => {
    registrar = log_in("registrar")
    issue = new_issue(registrar, Terms { shares_offered: 20 })
    ann = new_holder(registrar, issue, "ann", 100)
    chosen_at = choose(ann, issue, sell: 100).text_at("chosen_at")
    expect is_conflict(registrar.delete("{issue}/holders/1"), "already_chosen")
    before_strike = checkpoint()
    expect strike_by_id(registrar, issue, 1).status() == 204
    expect strike_by_id(registrar, issue, 1).status() == 404
    expect mail_to("ann", before_strike).contains("Wrong address")
    expect ann.get(issue).status() == 404 and ann.get("{issue}/holding").status() == 404
    expect choose(ann, issue).status() == 404 and ann.get("/issues").int_at("items.size") == 0

    struck = registrar.get("{issue}/struck")
    struck_at = struck.text_at("items.0.struck_at")
    expect chosen_at < struck_at and struck.int_at("items.size") == 1
    expect struck.json_at("items.0")
      == `{"name":"ann","email":"ann@example.com","shares_held":100,"choice":{"exercise":0,"sell":100,"extra_shares":0},`
        + "\"chosen_at\":\"{chosen_at}\",\"reason\":\"Wrong address\",\"struck_at\":\"{struck_at}\"}"

    expect choose(new_holder(registrar, issue, "anne", 100), issue, exercise: 100).status() == 200
    since = checkpoint()
    pass_deadline(registrar, issue)
    report = mail_to("registrar", since)
    expect report.contains("Shares allotted: 20") and report.contains("Rights marked for sale: 0")
    expect report.body.count("@example.com") == 1 and report.contains("anne@example.com")
    _ = mail_to("anne", since)
    expect consistently(5s, () => since.outgoing_calls("MAIL ann@example.com").is_empty())
    expect registrar.get("{issue}/struck").body == struck.body
  })
}

test "an address that's entered again starts with no choice, and keeps its other issues" {
  with_server(() => {
    registrar = log_in("registrar")
    (issue, other) = (new_issue(registrar, Terms { shares_offered: 20 }), new_issue(registrar))
    bo = new_holder(registrar, issue, "bo", 100)
    _ = enter(registrar, other, [("bo", 10)])
    expect choose(bo, issue, exercise: 100).status() == 200
    expect choose(bo, other, exercise: 10).status() == 200
    expect scenes.strike(registrar, issue).status() == 204

    expect enter(registrar, issue, [("bo", 50)]).status() == 201
    holding = bo.get("{issue}/holding")
    expect holding.int_at("rights") == 50 and holding.json_at("chosen_at") == "null"
    expect holding.int_at("outcome.rights_lapsed") == 50
    expect bo.get("{other}/holding").int_at("choice.exercise") == 10
    expect registrar.get("{other}/struck").int_at("items.size") == 0
  })
}

test "a struck choice that's resent under its key isn't told that it stands" {
  with_server(() => {
    registrar = log_in("registrar")
    (issue, other) = (new_issue(registrar), new_issue(registrar))
    bo = new_holder(registrar, issue, "bo", 100)
    _ = enter(registrar, other, [("bo", 10)])
    (here, there) = (bo.with_header("idempotency-key", "a"), bo.with_header("idempotency-key", "b"))
    expect choose(here, issue, exercise: 10).status() == 200
    receipt = choose(there, other, exercise: 10)
    expect receipt.status() == 200 and not receipt.contains("holding")

    expect scenes.strike(registrar, issue).status() == 204
    expect choose(here, issue, exercise: 10).status() == 409
    _ = enter(registrar, issue, [("bo", 50)])
    expect choose(here, issue, exercise: 10).status() == 409
    expect bo.get("{issue}/holding").json_at("chosen_at") == "null"
    expect choose(there, other, exercise: 10).body == receipt.body
  })
}

test "a strike that's refused changes nothing" {
  with_server(() => {
    registrar = log_in("registrar")
    (issue, other) = (new_issue(registrar), new_issue(registrar))
    bo = new_holder(registrar, issue, "bo", 100)
    _ = choose(bo, issue, exercise: 100)
    expect strike_by_id(bo, issue, 1).status() == 403 and bo.get("{issue}/struck").status() == 403
    for reason in ["", " ", "two\nlines", "é".repeat(201)] {
      expect strike_by_id(registrar, issue, 1, reason).status() == 400
    }

    for (path, holder_id) in [(issue, 2), (other, 1), ("/issues/3", 1)] {
      expect strike_by_id(registrar, path, holder_id).status() == 404
    }

    expect registrar.get("/issues/3/struck").status() == 404
    pass_deadline(registrar, issue)
    expect is_conflict(strike_by_id(registrar, issue, 1), "closed")
    expect registrar.get("{issue}/struck").int_at("items.size") == 0
    expect registrar.get("{issue}/allocation").int_at("shares_from_rights") == 20
  })
}

test "strikes are paged, oldest first, whether or not their holders chose" {
  with_server(() => {
    registrar = log_in("registrar")
    issue = new_issue(registrar)
    _ = enter(registrar, issue, [("ann", 1), ("bo", 2), ("cy", 3)])
    for holder_id in [3, 1, 2] {
      expect strike_by_id(registrar, issue, holder_id, "é".repeat(200)).status() == 204
    }

    first = registrar.get("{issue}/struck?limit=2")
    rest = registrar.get("{issue}/struck?limit=2&after={first.text_at("next")}")
    expect [first.text_at("items.0.name"), first.text_at("items.1.name")] == ["cy", "ann"]
    expect rest.int_at("items.size") == 1 and rest.text_at("items.0.name") == "bo"
    expect rest.json_at("items.0.chosen_at") == "null"
    expect rest.json_at("items.0.choice") == `{"exercise":0,"sell":0,"extra_shares":0}`
  })
}

test "when a choice races two strikes, one strike records the last choice that was accepted" {
  set_time_limit(2m)
  with_server(() => {
    registrar = log_in("registrar")
    issue = new_issue(registrar)
    ann = new_holder(registrar, issue, "ann", 20)
    _ = choose(ann, issue, exercise: 5)
    statuses = simulate(only: [], () => tasks.map_index(3, i => {
      if i > 0 { return strike_by_id(registrar, issue, 1).status() }
      choose(ann, issue, exercise: 20).status()
    }))

    expect statuses[0] is 200 | 404 and statuses[1..].sorted() == [204, 404]
    struck = registrar.get("{issue}/struck")
    expect struck.int_at("items.size") == 1
    expect struck.int_at("items.0.choice.exercise") == if statuses[0] == 200 { 20 } else { 5 }
  })
}

// The choice goes over a slow link to the database, which recovers as the strike is sent.
test "at whichever step a strike overtakes a choice, it records the last that was accepted" {
  set_time_limit(2m)
  round_trips = each(0..=20)
  with_server(() => {
    registrar = log_in("registrar")
    issue = new_issue(registrar)
    ann = new_holder(registrar, issue, "ann", 20)
    _ = choose(ann, issue, exercise: 5)
    set_peer("sql", :slow(1s))
    (chosen, struck) = tasks.all(
      () => choose(ann, issue, exercise: 20).status(),
      () => {
        wait(1s * round_trips + 300ms)
        set_peer("sql", :ok)
        strike_by_id(registrar, issue, 1).status()
      },
    )

    expect struck == 204 and chosen is 200 | 404
    expect registrar.get("{issue}/struck").int_at("items.0.choice.exercise")
      == if chosen == 200 { 20 } else { 5 }
    if round_trips is 0 | 20 { expect (chosen == 200) == (round_trips == 20) }
  })
}

test "of the strikes that race the deadline, each choice either counts or is on record" {
  with_server(() => {
    registrar = log_in("registrar")
    issue = new_issue(registrar)
    for i in 0..4 {
      _ = choose(new_holder(registrar, issue, "holder{i}", 5), issue, exercise: 5)
    }

    delays = [0ms, 990ms, 999ms, 1500ms]
    statuses = race_deadline(delays, i => strike_by_id(registrar, issue, i + 1))

    expect statuses[0] == 204 and statuses[3] == 409
    pass_deadline(registrar, issue)
    expect registrar.get("{issue}/allocation").int_at("shares_from_rights")
      == statuses.count(status => status == 409)
    expect registrar.get("{issue}/struck").int_at("items.size")
      == statuses.count(status => status == 204)
  })
}

// Deletes every choice by hand, and records each with this much added to its exercise.
fn try_striking(error_in_record: Int = 0, keeps_holding: Bool = false) -> Text {
  try_sql("""
    with gone as (delete from election returning *),
      unlisted as (delete from holding where not {keeps_holding})
    insert into strike
      (member_id, issue_id, name, email, shares_held, exercise, sell, extra_shares, chosen_at,
        reason, struck_at)
    select member_id, issue_id, '', '', 1, exercise + {error_in_record}, sell, extra_shares,
      chosen_at, '', now()
    from gone
    """)
}

test "the database only lets a choice go in time, with its holding, and onto the record for good" {
  with_server(() => {
    registrar = log_in("registrar")
    issue = new_issue(registrar)
    _ = choose(new_holder(registrar, issue, "ann", 20), issue, exercise: 5)
    kill()
    expect try_sql("with gone as (delete from election) delete from holding")
      == "election_is_kept_or_struck"
    expect try_striking(error_in_record: 1) == "election_is_kept_or_struck"
    expect try_striking(keeps_holding: true) == "election_is_kept_or_struck"
    move_clock(3h)
    expect try_striking() == too_late

    move_clock(-1h)
    expect try_striking() == "saved"
    expect try_sql("update strike set sell = 1") == "strike_is_final"
    expect try_sql("delete from strike") == "strike_is_kept"
    move_clock(1h)
    expect try_sql("""
      insert into strike
      select 9, member_id, issue_id, name, email, 1, 0, 0, 0, null, reason, now() from strike
      """)
      == too_late
  })
}

test "a strike has the holder's bid on record" {
  with_server(() => {
    registrar = log_in("registrar")
    issue = new_issue(registrar, Terms { min_right_price: 0.2 })
    _ = choose(new_holder(registrar, issue, "cy", 5), issue, bid: scenes.bid_for(20, at: "9"))
    expect try_striking() == "bid_is_kept_or_struck"
    expect scenes.strike(registrar, issue).status() == 204
    expect registrar.get("{issue}/struck").json_at("items.0.choice")
      == `{"exercise":0,"sell":0,"extra_shares":0,"bid":{"shares":20,"price":9.000000}}`
  })
}
