import server/scenarios {
  becomes_true, checkpoint, consistently, kill, move_clock, set_peer, start,
}
import ./scenes { choose, log_in, mail_to, new_holder, new_issue, pass_deadline, with_server }

with scenarios

test "each holder is mailed their own allotment once, even if they never signed in" {
  with_server(() => {
    (registrar, at_start) = (log_in("registrar"), checkpoint())
    issue = new_issue(registrar)
    _ = registrar.post("{issue}/holders", scenes.holders_json([("bo", 50)]))
    _ = mail_to("bo", at_start)
    ann = new_holder(registrar, issue, "ann", 40)
    _ = choose(ann, issue, exercise: 23, sell: 7, extra_shares: 15)

    since = checkpoint()
    pass_deadline(registrar, issue)
    expect mail_to("ann", since).header("subject") == "Your allotment in the Acme plc rights issue"
    expect mail_to("ann", since).body.trim().lines().join("\n") == """
      Dear ann,

      The Acme plc rights issue closed at 2027-03-01T12:00:00.000Z.
      You have been allotted 16 new shares, at 2.5 GBP each.

      Your rights: 40
      Exercised: 23
      Marked for sale: 7
      Lapsed: 10

      Rights needed for one new share: 5
      Shares from exercised rights: 4
      Exercised rights left over: 3

      Extra shares applied for: 15
      Extra shares allotted: 12
      """

    expect mail_to("bo", since).contains("allotted 0 new shares")
      and mail_to("bo", since).contains("Lapsed: 50")
    expect consistently(10s, () => since.outgoing_calls("MAIL ann@example.com").size == 1)
    expect ann.get("{issue}/holding").json_at("confirmed_at") != "null"
  })
}

test "a confirmation outlasts a restart, and a relay that's down for a week" {
  with_server(() => {
    registrar = log_in("registrar")
    issue = new_issue(registrar)
    ann = new_holder(registrar, issue, "ann", 40)
    set_peer("smtp", :down)
    pass_deadline(registrar, issue)
    expect consistently(5s, () => ann.get("{issue}/holding").json_at("confirmed_at") == "null")
    kill()
    move_clock(24h * 7)
    start([])
    scenarios.wait(30s)

    since = checkpoint()
    set_peer("smtp", :ok)
    expect becomes_true(15m, () => not since.outgoing_calls("MAIL ann@example.com").is_empty())
  })
}
