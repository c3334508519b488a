import server/scenarios {
  PeerResponse, becomes_true, checkpoint, consistently, kill, move_clock, set_peer, start, wait,
}
import server/test_db
import ./scenes {
  Terms, choose, enter, invitation, log_in, mail_about, mail_to, mails_about, new_holder, new_issue,
  notice, pass_deadline, with_server,
}

with scenarios

test "each new holding brings one notice of its terms, besides any invitation" {
  with_server(() => {
    registrar = log_in("registrar")
    _ = new_holder(registrar, new_issue(registrar), "ann", 10)
    (issue, since) = (new_issue(registrar, Terms { extra_limit_percent: 50 }), checkpoint())
    expect enter(registrar, issue, [("ann", 1), ("di", 1), ("di", 1)]).status() == 409
    expect enter(registrar, issue, [("ann", 103), ("di", 4)]).status() == 201

    expect mail_to("ann", since).header("subject") == "Your rights in the Acme plc rights issue"
    expect mail_to("ann", since).body.trim().lines().join("\n") == """
      Dear ann,

      You have rights in the Acme plc rights issue. Sign in to the portal to exercise them or mark them for sale.
      You may apply for extra shares, up to 50 percent of the shares that your exercise buys.

      Issue number: 2
      Your rights: 103
      Rights needed for one new share: 5
      Shares that your rights buy: 20
      Price of each share: 2.5 GBP
      Deadline: 2027-03-01T12:00:00.000Z (UTC)

      If you do nothing before the deadline, your rights lapse.
      """

    expect mail_about(notice, "di", since).contains("Shares that your rights buy: 0")
    _ = mail_about(invitation, "di", since)
    expect consistently(10s, () => since.outgoing_calls("MAIL").size == 3)
  })
}

test "a notice counts rights and not held shares, and gives the deadline in UTC" {
  with_server(() => {
    (registrar, since) = (log_in("registrar"), checkpoint())
    terms = Terms { rights_per_held_share: 3, deadline: "2027-03-01T14:00:00+02:00" }
    _ = new_holder(registrar, new_issue(registrar, terms), "ann", 10)
    mail = mail_about(notice, "ann", since)
    expect mail.contains("Your rights: 30") and mail.contains("rights buy: 6")
    expect mail.contains("2027-03-01T12:00:00.000Z (UTC)") and not mail.contains("percent")
  })
}

test "a notice of an auction gives the minimum price of a right" {
  with_server(() => {
    (registrar, since) = (log_in("registrar"), checkpoint())
    _ = new_holder(registrar, new_issue(registrar, Terms { min_right_price: 0.2 }), "ann", 100)
    expect mail_about(notice, "ann", since).contains("a minimum of 0.2 GBP for a right")
  })
}

test "after an outage, notices go out only for the holdings that are still there" {
  with_server(() => {
    (registrar, since) = (log_in("registrar"), checkpoint())
    issue = new_issue(registrar)
    set_peer("smtp", :down)
    _ = enter(registrar, issue, [("ann", 10), ("bo", 10), ("cy", 100)])
    expect registrar.delete("{issue}/holders/2").status() == 204
    expect scenes.strike_by_id(registrar, issue, 3).status() == 204
    _ = enter(registrar, issue, [("cy", 50)])
    wait(5s)
    kill()
    start([])

    set_peer("smtp", :ok)
    _ = mail_about(notice, "ann", since)
    expect mail_about(notice, "cy", since).contains("Your rights: 50")
    move_clock(1h)
    wait(10s)
    expect ["ann", "bo", "cy"].map(name => mails_about(notice, name, since).size) == [1, 0, 1]
  })
}

test "a holder who is struck out and entered again gets a second notice" {
  with_server(() => {
    (registrar, since) = (log_in("registrar"), checkpoint())
    issue = new_issue(registrar)
    _ = choose(new_holder(registrar, issue, "bo", 100), issue, exercise: 100)
    _ = scenes.strike(registrar, issue)
    _ = enter(registrar, issue, [("bo", 50)])
    wait(5s)
    [first, second] = mails_about(notice, "bo", since) else panic("there are two")
    expect first.contains("Your rights: 100") and second.contains("Your rights: 50")
    expect first.header("message-id") != second.header("message-id")
  })
}

test "a notice is retried until the deadline, is then dropped, and holds up no allotment" {
  set_time_limit(2m)
  outage = each(PeerResponse.down, PeerResponse.status(450))
  with_server(() => {
    (registrar, since) = (log_in("registrar"), checkpoint())
    (soon, later) =
      (new_issue(registrar), new_issue(registrar, Terms { deadline: "2027-04-01T12:00:00Z" }))
    set_peer("smtp", outage)
    _ = enter(registrar, soon, [("ann", 10)])
    _ = enter(registrar, later, [("bo", 10)])
    wait(5s)
    pass_deadline(registrar, soon)
    move_clock(24h * 7)
    wait(30s)

    set_peer("smtp", :ok)
    move_clock(1h)
    _ = mail_about(notice, "bo", since)
    _ = mail_about("Your allotment", "ann", since)
    expect becomes_true(
      1m,
      () => test_db.rows("select id from st_jobs where queue = 'notices'").is_empty(),
    )
    expect mails_about(notice, "ann", since).is_empty()
  })
}

test "whatever fails, a holder who was entered gets a notice, and nobody else does" {
  set_time_limit(5m)
  with_server(() => {
    (registrar, since) = (log_in("registrar"), checkpoint())
    issue = new_issue(registrar)
    simulate(() => {
      _ = enter(registrar, issue, [("ann", 10)])
      wait(1s)
    })

    expect becomes_true(
      20m,
      () => test_db.rows("select id from st_jobs where queue = 'notices'").is_empty(),
    )
    ids = mails_about(notice, "ann", since).map(mail => mail.header("message-id"))
    expect Set.of(ids).size == test_db.rows("select name from holding").size
  })
}

test "a struck holder is mailed the company and the reason, once" {
  with_server(() => {
    registrar = log_in("registrar")
    issue = new_issue(registrar)
    _ = choose(new_holder(registrar, issue, "Ann", 40), issue, exercise: 40)
    since = checkpoint()
    expect scenes.strike(registrar, issue, " ").status() == 400
    expect scenes.strike(registrar, issue).status() == 204

    mail = mail_to("Ann", since)
    struck_at = registrar.get("{issue}/struck").text_at("items.0.struck_at")
    expect mail.header("subject") == "Your holding in the Acme plc rights issue was struck out"
    expect mail.body.trim().lines().join("\n") == """
      Dear Ann,

      At {struck_at}, the registrar struck out your holding in the Acme plc rights issue.

      Issue number: 1
      Reason: Wrong address

      Any choice that you made for that holding counts for nothing. If you are entered again, you will need to choose again.
      """

    expect consistently(10s, () => since.outgoing_calls("MAIL").size == 1)
  })
}

test "mail about a strike holds up no allotment, and outlasts a restart and a week's outage" {
  with_server(() => {
    registrar = log_in("registrar")
    issue = new_issue(registrar)
    _ = new_holder(registrar, issue, "ann", 40)
    set_peer("smtp", :down)
    expect scenes.strike(registrar, issue).status() == 204
    pass_deadline(registrar, issue)
    kill()
    move_clock(24h * 7)
    start([])
    wait(30s)

    since = checkpoint()
    set_peer("smtp", :ok)
    expect becomes_true(15m, () => not since.outgoing_calls("MAIL ann@example.com").is_empty())
    expect mail_to("ann", since).contains("Reason: Wrong address")
  })
}
