import tasks
import server/scenarios {
  TestClient, becomes_true, checkpoint, consistently, move_clock, set_peer, wait,
}
import server/test_db
import ./scenes {
  Terms, choose, enter, is_conflict, log_in, new_holder, new_issue, numbered, try_sql, with_server,
}

with scenarios

test "rights are in proportion to shares, and a holder sees only their own" {
  with_server(() => {
    registrar = log_in("registrar")
    issue = new_issue(registrar, Terms { rights_per_held_share: 2 })
    other_issue = new_issue(registrar)
    (ann, bo) = (new_holder(registrar, issue, "ann", 60), new_holder(registrar, issue, "bo", 7))
    expect ann.get("{issue}/holding").int_at("rights") == 120
    expect bo.get("{issue}/holding").int_at("rights") == 14
    expect registrar.get("{issue}/holders").int_at("items.size") == 2

    expect ann.get("/issues").int_at("items.size") == 1
    expect ann.get(other_issue).status() == 404 and ann.get("{other_issue}/holding").status() == 404
    expect ann.get("{issue}/holders").status() == 403
    expect enter(ann, issue, [("cy", 1)]).status() == 403
    expect try_sql("update holding set rights = 1") == "holding_is_final"
  })
}

test "a batch that's refused adds nobody, and mails nobody" {
  with_server(() => {
    (registrar, since) = (log_in("registrar"), checkpoint())
    issue = new_issue(registrar)
    expect enter(registrar, issue, [("ann", 200), ("bo", 5)]).status() == 409
    expect enter(registrar, issue, [("ann", 1), ("ann", 1)]).status() == 409
    expect enter(registrar, issue, [("ann", 1), ("registrar", 1)]).status() == 409
    expect enter(registrar, issue, [("ann", 1), ("b o", 1)]).status() == 400
    expect enter(registrar, issue, [("ann", 1), ("bo", 0)]).status() == 400
    expect registrar.get("{issue}/holders").int_at("items.size") == 0
    expect consistently(5s, () => since.outgoing_calls("MAIL").is_empty())

    // 204 rights still buy only the 40 shares that are offered.
    expect enter(registrar, issue, [("ann", 200), ("bo", 4)]).int_at("rights") == 204
    _ = scenes.mail_about(scenes.invitation, "bo", since)
  })
}

test "too many rights to count are refused" {
  with_server(() => {
    registrar = log_in("registrar")
    issue = new_issue(registrar, Terms { rights_per_held_share: 1_000_000_000_000 })
    for shares_held in [2, 1_000_000_000_000] {
      expect enter(registrar, issue, [("ann", shares_held)]).status() == 400
    }
  })
}

test "the first row at fault decides a batch's refusal" {
  with_server(() => {
    registrar = log_in("registrar")
    terms = Terms {
      shares_offered: 1_000_000_000_000,
      rights_per_held_share: 2,
      rights_per_new_share: 1,
    }

    issue = new_issue(registrar, terms)
    repeat_first = enter(registrar, issue, [("ann", 1), ("ann", 1), ("bo", 500_000_000_001)])
    expect is_conflict(repeat_first, "already_listed", saying: "holders[1]")
    excess_first = enter(registrar, issue, [("ann", 1), ("bo", 500_000_000_001), ("ann", 1)])
    expect excess_first.status() == 400 and excess_first.text_at("error").contains("holders[1]")

    entered = enter(registrar, issue, [("bo", 500_000_000_000)])
    expect entered.status() == 201 and entered.body.trim() == `{"holders":1,"rights":1000000000000}`
  })
}

test "two batches at once can't exceed the offer together" {
  with_server(() => {
    registrar = log_in("registrar")
    issue = new_issue(registrar)
    statuses = tasks.map_index(2, i => enter(registrar, issue, [("holder{i}", 150)]).status())
    expect statuses.sorted() == [201, 409]
  })
}

test "two registers can list the same new shareholder at once" {
  with_server(() => {
    registrar = log_in("registrar")
    paths = [new_issue(registrar), new_issue(registrar)]
    statuses = tasks.map_index(2, i => enter(registrar, paths[i], [("ann", 1)]).status())
    expect statuses == [201, 201]
  })
}

test "a wrong entry can be removed and made again, until its holder has chosen" {
  with_server(() => {
    registrar = log_in("registrar")
    issue = new_issue(registrar)
    ann = new_holder(registrar, issue, "ann", 200)
    entry = "holders/{ann.get("{issue}/holding").int_at("id")}"
    expect ann.delete("{issue}/{entry}").status() == 403
    expect registrar.delete("{new_issue(registrar)}/{entry}").status() == 404
    expect registrar.delete("{issue}/{entry}").status() == 204
    expect choose(ann, issue, exercise: 5).status() == 404

    expect enter(registrar, issue, [("ann", 20)]).status() == 201
    expect choose(ann, issue, exercise: 20).status() == 200
    refusal = registrar.delete("{issue}/holders/{ann.get("{issue}/holding").int_at("id")}")
    expect is_conflict(refusal, "already_chosen")
  })
}

test "when a choice and a removal race, exactly one of them succeeds" {
  with_server(() => {
    registrar = log_in("registrar")
    issue = new_issue(registrar)
    ann = new_holder(registrar, issue, "ann", 20)
    (chosen, removed) = simulate(
      only: [],
      () => tasks.all(
        () => choose(ann, issue, exercise: 20).status(),
        () => registrar.delete("{issue}/holders/1").status(),
      ),
    )

    expect (chosen == 200) != (removed == 204)
    expect chosen < 500 and removed < 500
    expect registrar.get("{issue}/holders").int_at("items.size")
      == if chosen == 200 { 1 } else { 0 }
  })
}

test "nobody is added or removed after the deadline" {
  with_server(() => {
    registrar = log_in("registrar")
    issue = new_issue(registrar)
    expect enter(registrar, issue, [("bo", 1)]).status() == 201
    move_clock(3h)
    expect registrar.delete("{issue}/holders/1").status() == 409
    expect enter(registrar, issue, [("ann", 1)]).status() == 409
  })
}

test "a register takes 100,000 holders, and no more" {
  with_server(() => {
    registrar = log_in("registrar")
    issue = new_issue(registrar, Terms { shares_offered: 1_000_000 })

    // These have no accounts, which would take minutes to make.
    expect try_sql("""
      alter table holding drop constraint holding_member_id_fkey, disable trigger user
      """)
      == "saved"
    expect try_sql("""
      insert into holding (member_id, issue_id, name, shares_held, rights)
      select n::text, 1, 'someone', 1, 1 from generate_series(1, 99999) n
      """)
      == "saved"

    expect is_conflict(enter(registrar, issue, [("ann", 1), ("bo", 1)]), "register_full")
    expect enter(registrar, issue, [("ann", 1)]).int_at("holders") == 100_000
  })
}

test "a batch is added while one of its new holders is being invited" {
  with_server(() => {
    registrar = log_in("registrar")
    issue = new_issue(registrar)
    statuses = tasks.all(
      () => registrar.post("/invitations", scenes.email_of("ann")).status(),
      () => enter(registrar, issue, [("ann", 1)]).status(),
    )

    expect statuses == (204, 201)
  })
}

test "a batch with a present or a former registrar's address is told which row that is" {
  with_server(() => {
    _ = log_in("registrar")
    scenarios.start(["REGISTRAR_EMAIL=new@example.com", "REGISTRAR_PASSWORD=the password of new"])
    (registrar, since) = (log_in("new"), checkpoint())
    issue = new_issue(registrar)
    for name in ["new", "NEW", "registrar"] {
      reply = enter(registrar, issue, [("ed", 5), (name, 5), ("flo", 5)])
      expect is_conflict(reply, "taken", saying: "holders[1]")
        and reply.contains("a registrar can't be a holder")
    }

    expect registrar.get("{issue}/holders").int_at("items.size") == 0
    expect consistently(5s, () => since.outgoing_calls("MAIL").is_empty())
  })
}

test "a full batch is entered, all or none, while the database is 10 ms away" {
  set_time_limit(5m)
  with_server(() => {
    (registrar, since) = (log_in("registrar"), checkpoint())
    issue = new_issue(registrar, Terms { shares_offered: 2000, rights_per_new_share: 1 })
    set_peer("sql", :slow(10ms))
    entered = enter(registrar, issue, numbered("holder", 1000))
    expect entered.status() == 201 and entered.body.trim() == `{"holders":1000,"rights":1000}`
    refusal = enter(registrar, issue, numbered("other", 999) + [("holder0", 1)])
    expect is_conflict(refusal, "already_listed", saying: "holders[999]")

    set_peer("sql", :ok)
    expect becomes_true(1m, () => test_db.rows("select id from st_jobs limit 1").is_empty())
    expect test_db.rows("select count(*) from holding") == [[some("1000")]]
    mails = since.outgoing_calls("MAIL")
    expect mails.size == 2000
    for subject in [scenes.invitation, scenes.notice] {
      sent = mails.filter(mail => mail.header("subject").starts_with(subject))
      recipients = Set.of(sent.map(mail => mail.header("to")))
      expect recipients.size == 1000 and recipients.all(to => to.contains("holder"))
    }
  })
}

// How many of the database's answers it takes, one after another, to enter these in a new issue.
fn round_trips_for(registrar: TestClient, holders: [(Text, Int)]) -> Int {
  issue = new_issue(registrar)
  set_peer("sql", :slow(50ms))
  began = checkpoint().at
  expect enter(registrar, issue, holders).status() == 201
  round_trips = (checkpoint().at - began) / 50
  set_peer("sql", :ok)
  wait(3s)
  round_trips
}

test "a batch waits for the database once for each new account, and not for each holder besides" {
  set_time_limit(2m)
  with_server(() => {
    (registrar, since) = (log_in("registrar"), checkpoint())
    (holders, for_any_batch) = (numbered("holder", 60), 30)
    expect round_trips_for(registrar, holders) <= for_any_batch + holders.size
    expect round_trips_for(registrar, holders) <= for_any_batch

    for (name, _) in holders { _ = scenes.accept_invitation(name, since) }
    expect round_trips_for(registrar, holders) <= for_any_batch
  })
}
