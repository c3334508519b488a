import server/scenarios {
  becomes_true, checkpoint, consistently, kill, move_clock, set_peer, start, wait,
}
import ./scenes { choose, log_in, mail_to, new_holder, new_issue, pass_deadline, with_server }

with scenarios

test "a struck holder is mailed the company and the reason, once" {
  with_server(() => {
    registrar = log_in("registrar")
    issue = new_issue(registrar)
    _ = choose(new_holder(registrar, issue, "Ann", 40), issue, exercise: 40)
    since = checkpoint()
    expect scenes.strike(registrar, issue, " ").status() == 400
    expect scenes.strike(registrar, issue).status() == 204

    mail = mail_to("Ann", since)
    struck_at = registrar.get("{issue}/struck").text_at("items.0.struck_at")
    expect mail.header("subject") == "Your holding in the Acme plc rights issue was struck out"
    expect mail.body.trim().lines().join("\n") == """
      Dear Ann,

      At {struck_at}, the registrar struck out your holding in the Acme plc rights issue.

      Issue number: 1
      Reason: Wrong address

      Any choice that you made for that holding counts for nothing. If you are entered again, you will need to choose again.
      """

    expect consistently(10s, () => since.outgoing_calls("MAIL").size == 1)
  })
}

test "mail about a strike holds up no allotment, and outlasts a restart and a week's outage" {
  with_server(() => {
    registrar = log_in("registrar")
    issue = new_issue(registrar)
    _ = new_holder(registrar, issue, "ann", 40)
    set_peer("smtp", :down)
    expect scenes.strike(registrar, issue).status() == 204
    pass_deadline(registrar, issue)
    kill()
    move_clock(24h * 7)
    start([])
    wait(30s)

    since = checkpoint()
    set_peer("smtp", :ok)
    expect becomes_true(15m, () => not since.outgoing_calls("MAIL ann@example.com").is_empty())
    expect mail_to("ann", since).contains("Reason: Wrong address")
  })
}
