// Who the registrar is, as copies of the server start with different settings.
import server/scenarios {
  HostProcess, TestClient, anonymous, as_user, becomes_true, checkpoint, consistently, start,
  start_command,
}
import ./scenes {
  choose, log_in, mail_to, new_holder, new_issue, pass_deadline, try_password, with_server,
}

with scenarios

// Starts another copy beside the scene's own, and waits until it's serving or has exited.
fn start_copy(name: Str) -> HostProcess {
  server = start_command(
    "PORT=9000 REGISTRAR_EMAIL={name}@example.com REGISTRAR_PASSWORD='the password of {name}'"
  )
  expect becomes_true(1m, () => server.stdout().contains("ready") or server.exit_code() is not none)
  server
}

// The copy then stops, so the one that started with the first address is left to do all the work.
fn hand_over_to(name: Str) {
  server = start_copy(name)
  server.signal(:term)
  expect server.wait_for_exit(1m) == 0
}

test "a new registrar ends the last one's access, and alone gets the final allocation" {
  with_server(() => {
    former = log_in("registrar")
    issue = new_issue(former)
    _ = choose(new_holder(former, issue, "ann", 40), issue, exercise: 40)
    hand_over_to("new")
    expect former.get("{issue}/holders").status() == 401
    expect try_password("registrar", "the password of registrar").status() == 403

    (present, since) = (log_in("new"), checkpoint())
    expect present.get("{issue}/holders").int_at("items.size") == 1
    pass_deadline(present, issue)
    expect mail_to("new", since).contains("Shares allotted: 8")
    expect consistently(10s, () => since.outgoing_calls("MAIL registrar@example.com").is_empty())

    start(["REGISTRAR_PASSWORD=a password that isn't used"])
    expect log_in("registrar").get("{issue}/holders").status() == 200
    expect try_password("new", "the password of new").status() == 403
    expect former.get("{issue}/holders").status() == 401
  })
}

test "a start with a shareholder's address fails, and changes no one's access" {
  with_server(() => {
    registrar = log_in("registrar")
    issue = new_issue(registrar)
    ann = new_holder(registrar, issue, "ann", 40)
    refused = start_copy("ANN")
    expect refused.exit_code() == some(2) and refused.stderr().contains("REGISTRAR_EMAIL")

    expect registrar.get("{issue}/holders").status() == 200
    expect ann.get("{issue}/holders").status() == 403 and ann.get("{issue}/holding").status() == 200
    since = checkpoint()
    pass_deadline(registrar, issue)
    _ = mail_to("registrar", since)
    expect consistently(10s, () => since.outgoing_calls("MAIL ANN@example.com").is_empty())
  })
}
