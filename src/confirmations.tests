import server/scenarios {
  Behavior, TestClient, becomes_true, checkpoint, consistently, kill, move_clock, set_peer,
  set_peer_behavior, start, wait,
}
import ./scenes {
  Terms, bid_for, choose, enter, log_in, mail_to, new_holder, new_issue, pass_deadline, with_server,
}

with scenarios

test "each holder is mailed their own allotment once, even if they never signed in" {
  with_server(() => {
    (registrar, at_start) = (log_in("registrar"), checkpoint())
    issue = new_issue(registrar)
    _ = enter(registrar, issue, [("bo", 50)])
    _ = scenes.mail_about(scenes.invitation, "bo", at_start)
    ann = new_holder(registrar, issue, "ann", 40)
    _ = choose(ann, issue, exercise: 23, sell: 7, extra_shares: 15)

    since = checkpoint()
    pass_deadline(registrar, issue)
    expect mail_to("ann", since).header("subject") == "Your allotment in the Acme plc rights issue"
    expect mail_to("ann", since).body.trim().lines().join("\n") == """
      Dear ann,

      The Acme plc rights issue closed at 2027-03-01T12:00:00.000Z.
      You have been allotted 16 new shares, at 2.5 GBP each.
      You must pay 40.00 GBP.

      Your rights: 40
      Exercised: 23
      Marked for sale: 7
      Lapsed: 10

      Rights needed for one new share: 5
      Shares from exercised rights: 4
      Exercised rights left over: 3

      Extra shares applied for: 15
      Extra shares allotted: 12
      """

    expect mail_to("bo", since).contains("allotted 0 new shares")
      and mail_to("bo", since).contains("Lapsed: 50")
      and mail_to("bo", since).contains("nothing to pay or receive")
    expect consistently(10s, () => since.outgoing_calls("MAIL ann@example.com").size == 1)
    expect ann.get("{issue}/holding").json_at("confirmed_at") != "null"
  })
}

test "after an auction, a confirmation says what was bought or sold, and what to pay or receive" {
  with_server(() => {
    registrar = log_in("registrar")
    issue = scenes.busy_auction(registrar)
    since = checkpoint()
    pass_deadline(registrar, issue)
    expect mail_to("di", since).body.trim().lines().join("\n") == """
      Dear di,

      The Acme plc rights issue closed at 2027-03-01T12:00:00.000Z.
      You have been allotted 33 new shares, at 2.5 GBP each.
      You must pay 102.00 GBP.

      Your rights: 100
      Exercised: 100
      Marked for sale: 0
      Lapsed: 0

      Rights needed for one new share: 5
      Shares from exercised rights: 20
      Exercised rights left over: 0

      Extra shares applied for: 0
      Extra shares allotted: 0

      Price of a right: 0.3 GBP
      Your bid: 20 shares, at up to 0.3 GBP for a right
      Shares bought: 13
      Cost of their rights: 19.50 GBP

      Rights sold: 0
      Rights unsold: 0
      Sale proceeds: 0.00 GBP
      """

    for line in [
      "You will receive 29.40 GBP.",
      "Price of a right: 0.3 GBP",
      "Your bid: none",
      "Rights sold: 98",
      "Rights unsold: 2",
      "Sale proceeds: 29.40 GBP",
    ] {
      expect mail_to("ann", since).body.lines().has(line)
    }

    expect mail_to("cy", since).contains("Your bid: 10 shares, at up to 0.4 GBP")
  })
}

test "a seller whose proceeds just pay for their share has nothing to pay or receive" {
  with_server(() => {
    registrar = log_in("registrar")
    issue = new_issue(registrar, Terms { shares_offered: 3, min_right_price: 0.2 })
    (ann, bo) = (new_holder(registrar, issue, "ann", 10), new_holder(registrar, issue, "bo", 5))
    _ = choose(ann, issue, exercise: 5, sell: 5)
    _ = choose(bo, issue, bid: bid_for(1, at: "0.5"))
    since = checkpoint()
    pass_deadline(registrar, issue)

    holding = ann.get("{issue}/holding")
    expect holding.json_at("sale_proceeds") == `"2.50"`
      and holding.json_at("amount_due") == `"0.00"`
    for (name, line) in [
      ("ann", "You have been allotted 1 new share, at 2.5 GBP each."),
      ("ann", "Your amount due is 0.00 GBP, so you have nothing to pay or receive."),
      ("bo", "You must pay 5.00 GBP."),
      ("bo", "Your bid: 1 share, at up to 0.5 GBP for a right"),
    ] {
      expect mail_to(name, since).body.lines().has(line)
    }
  })
}

test "a confirmation says so when an auction sold nothing" {
  with_server(() => {
    registrar = log_in("registrar")
    issue = new_issue(registrar, Terms { min_right_price: 0.2 })
    _ = choose(new_holder(registrar, issue, "ann", 40), issue, sell: 40)
    since = checkpoint()
    pass_deadline(registrar, issue)
    letter = mail_to("ann", since)
    expect letter.contains("Price of a right: none") and letter.contains("Rights unsold: 40")
  })
}

test "a confirmation outlasts a restart, and a relay that's down for a week" {
  with_server(() => {
    registrar = log_in("registrar")
    issue = new_issue(registrar)
    ann = new_holder(registrar, issue, "ann", 40)
    set_peer("smtp", :down)
    pass_deadline(registrar, issue)
    expect consistently(5s, () => ann.get("{issue}/holding").json_at("confirmed_at") == "null")
    kill()
    move_clock(24h * 7)
    start([])
    wait(30s)

    since = checkpoint()
    set_peer("smtp", :ok)
    expect becomes_true(15m, () => not since.outgoing_calls("MAIL ann@example.com").is_empty())
  })
}

// Puts Ann, Bo and Cy on a register. The relay then answers one recipient with this code.
fn issue_with_refusal(registrar: TestClient, refused: Str, code: Int) -> Text {
  issue = new_issue(registrar)
  for name in ["ann", "bo", "cy"] { _ = new_holder(registrar, issue, name, 40) }
  set_peer_behavior("smtp", Behavior { response: :status(code), path: "{refused}@example.com" })
  issue
}

fn confirmed(registrar: TestClient, issue: Str) -> List<Text> {
  listed = registrar.get("{issue}/holders")
  [0, 1, 2]
    .filter(at => listed.json_at("items.{at}.confirmed_at") != "null")
    .map(at => listed.text_at("items.{at}.name"))
}

test "when the relay rejects one mail, all the others are still sent" {
  everyone: List<Text> = ["ann", "bo", "cy", "registrar"]
  refused = everyone[each(0..4)]
  others = everyone.filter(name => name != refused)
  with_server(() => {
    registrar = log_in("registrar")
    issue = issue_with_refusal(registrar, refused, 550)
    since = checkpoint()
    pass_deadline(registrar, issue)
    for name in others { _ = mail_to(name, since) }
    wait(5s)

    // It's given up, so it isn't sent even once the relay would take it.
    set_peer("smtp", :ok)
    move_clock(1h)
    expect consistently(10s, () => since.outgoing_calls("MAIL").size == 3)
    expect confirmed(registrar, issue) == others.filter(name => name != "registrar")
  })
}

test "a confirmation that the relay puts off holds up no other, and is sent later" {
  with_server(() => {
    registrar = log_in("registrar")
    issue = issue_with_refusal(registrar, "ann", 450)
    since = checkpoint()
    pass_deadline(registrar, issue)
    _ = mail_to("registrar", since)
    expect becomes_true(10s, () => confirmed(registrar, issue) == ["bo", "cy"])

    set_peer("smtp", :ok)
    move_clock(1h)
    expect becomes_true(1m, () => confirmed(registrar, issue) == ["ann", "bo", "cy"])
    expect since.outgoing_calls("MAIL").size == 4
  })
}

test "a confirmation is for one issue, when its holder is in two" {
  with_server(() => {
    registrar = log_in("registrar")
    (first, second) =
      (new_issue(registrar), new_issue(registrar, Terms { deadline: "2027-03-01T15:00:00Z" }))
    ann = new_holder(registrar, first, "ann", 40)
    _ = enter(registrar, second, [("ann", 100)])
    _ = choose(ann, first, exercise: 40)
    _ = choose(ann, second, exercise: 100)

    set_peer("smtp", :status(550))
    pass_deadline(registrar, first)
    wait(5s)
    set_peer("smtp", :ok)
    since = checkpoint()
    pass_deadline(registrar, second)
    expect mail_to("ann", since).contains("allotted 20 new shares")
    expect becomes_true(10s, () => ann.get("{second}/holding").json_at("confirmed_at") != "null")
    expect ann.get("{first}/holding").json_at("confirmed_at") == "null"
  })
}
