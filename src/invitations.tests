import server/scenarios {
  TestClient, anonymous, becomes_true, checkpoint, consistently, day, kill, move_clock, set_peer,
  start, wait,
}
import server/test_db
import ./code_mail
import ./scenes {
  Terms, accept_invitation, choose, day_later, email_of, enter, invitation, log_in, mail_to,
  mails_about, new_holder, new_issue, numbered, use_code, with_server,
}

with scenarios

test "an invitation lasts 90 days, and can be sent again" {
  with_server(() => {
    since = checkpoint()
    for name in ["ann", "bo"] {
      _ = scenes.log_in("registrar").post("/invitations", email_of(name))
      _ = mail_to(name, since)
    }

    move_clock(day * 89)
    _ = accept_invitation("ann", since)
    move_clock(day * 2)
    expect use_code(mail_to("bo", since), "the password of bo").status() == 403

    later = checkpoint()
    expect scenes.log_in("registrar").post("/invitations", email_of("bo")).status() == 204
    _ = accept_invitation("bo", later)
  })
}

const next_year: Terms = Terms { deadline: "2028-03-01T12:00:00Z" }

test "a holder who let their first invitation expire can still take up a later issue" {
  with_server(() => {
    (registrar, at_start) = (log_in("registrar"), checkpoint())
    _ = enter(registrar, new_issue(registrar), [("ann", 10)])
    _ = scenes.mail_about(scenes.invitation, "ann", at_start)
    scenes.pass_deadline(registrar, "/issues/1")
    wait(5s)
    move_clock(day * 300)

    later = log_in("registrar")
    issue = new_issue(later, next_year)
    expect choose(new_holder(later, issue, "ann", 10), issue, exercise: 10).status() == 200
  })
}

// What became of an address before it's put on a register.
type Past = unknown | invited | listed | removed | mail_rejected | has_password

fn live_through(past: Past) {
  (registrar, since) = (log_in("registrar"), checkpoint())
  issue = new_issue(registrar, next_year)
  if past == :mail_rejected { set_peer("smtp", :status(550)) }
  match past {
    :unknown => {}
    :invited => expect registrar.post("/invitations", scenes.email_of("ann")).status() == 204
    else => expect enter(registrar, issue, [("ann", 10)]).status() == 201
  }

  if past == :removed { expect registrar.delete("{issue}/holders/1").status() == 204 }
  if past == :has_password { _ = scenes.accept_invitation("ann", since) }
  wait(5s)
  if past == :mail_rejected { set_peer("smtp", :ok) }
}

test "whoever is put on a register can sign in for the next 90 days, whatever came before" {
  set_time_limit(2m)
  (past, days_since) = (each(Past.all), each(30, 200))
  with_server(() => {
    live_through(past)
    move_clock(day * days_since)
    (registrar, since) = (log_in("registrar"), checkpoint())
    issue = new_issue(registrar, next_year)
    expect enter(registrar, issue, [("ann", 10)]).status() == 201
    wait(5s)
    expect scenes.mails_about(scenes.notice, "ann", since).size == 1
    expect since.outgoing_calls("MAIL").size == if past == :has_password { 1 } else { 2 }

    move_clock(day * 89)
    ann = if past == :has_password { log_in("ann") } else { scenes.accept_invitation("ann", since) }
    expect choose(ann, issue, exercise: 10).status() == 200
  })
}

const large = 120
const last_holder: Str = "holder119"
const reset: Str = "Reset your password"

// Enters a register whose invitations will take a minute. slow/busy_relay.py does the same
// with 12,000 holders.
fn enter_large_register(registrar: TestClient) {
  set_peer("smtp", :slow(4s))
  issue = new_issue(registrar, Terms { deadline: "2027-03-15T12:00:00Z" })
  expect enter(registrar, issue, numbered("holder", large)).status() == 201
}

test "holders sign in and choose in an issue that closes soon, while a large register is being invited" {
  with_server(() => {
    registrar = log_in("registrar")
    _ = new_holder(registrar, new_issue(registrar), "ann", 10)
    enter_large_register(registrar)
    (issue, since) =
      (new_issue(registrar, Terms { shares_offered: 20, rights_per_new_share: 1 }), checkpoint())
    _ = enter(registrar, issue, [("ann", 10), ("cy", 10)])
    _ = anonymous().post("/forgot-password", email_of("ann"))
    _ = registrar.post("/invitations", email_of(last_holder))
    wait(15s)
    for (subject, name) in [(reset, "ann"), (invitation, "cy"), (invitation, last_holder)] {
      expect mails_about(subject, name, since).size == 1
      expect use_code(scenes.mail_about(subject, name, since), "the password of {name}").status()
        == 204
    }

    for name in ["ann", "cy"] {
      expect scenes.choose(log_in(name), issue, exercise: 10).status() == 200
    }

    scenes.pass_deadline(registrar, issue)
    for name in ["ann", "cy"] {
      expect scenes.mail_about("Your allotment", name, since).contains("allotted 10 new shares")
    }
  })
}

// What has happened since the large register was entered.
type Meanwhile = nothing | restart | kill | outage

fn go_through(meanwhile: Meanwhile) {
  wait(2s)
  match meanwhile {
    :nothing => {}
    :restart => start([])
    :kill => {
      kill()
      start([])
    }
    :outage => {
      set_peer("smtp", :down)
      wait(5s)
      set_peer("smtp", :slow(4s), optional: true)
    }
  }
}

test "no kind of mail waits for a large register's" {
  set_time_limit(3m)
  meanwhile = each(Meanwhile.all)
  with_server(() => {
    registrar = log_in("registrar")
    (closing, sooner) = (new_issue(registrar), new_issue(registrar, Terms { deadline: day_later }))
    _ = new_holder(registrar, closing, "ann", 10)
    _ = new_holder(registrar, sooner, "bo", 10)
    scenes.move_clock_to(scenes.first_deadline, -5s)
    since = checkpoint()
    enter_large_register(registrar)
    go_through(meanwhile)

    // Three of these are on the large register too.
    _ = scenes.strike(registrar, sooner)
    _ = enter(registrar, sooner, [("cy", 1), ("holder117", 1)])
    for name in ["ann", "holder118"] { _ = anonymous().post("/forgot-password", email_of(name)) }
    for name in ["di", "holder119"] { _ = registrar.post("/invitations", email_of(name)) }
    wait(15s)
    wanted: [(Str, Str)] = [
      (reset, "ann"),
      (invitation, "cy"),
      (invitation, "di"),
      (invitation, "holder117"),
      (invitation, "holder118"),
      (invitation, "holder119"),
      (scenes.notice, "cy"),
      ("Your holding", "bo"),
      ("Your allotment", "ann"),
      ("Final allocation", "registrar"),
    ]

    expect wanted.filter(((subject, name)) => mails_about(subject, name, since).is_empty()) == []
  })
}

test "everyone on a large register is invited, and the last invitation that they get works" {
  set_time_limit(3m)
  meanwhile = each(Meanwhile.all)
  with_server(() => {
    (registrar, since) = (log_in("registrar"), checkpoint())
    enter_large_register(registrar)
    for name in ["holder118", last_holder] { _ = registrar.post("/invitations", email_of(name)) }
    wait(5s)
    _ = scenes.accept_invitation(last_holder, since)
    go_through(meanwhile)
    set_peer("smtp", :ok)
    wait(code_mail.longest_turn + 15s)

    for n in 0..large {
      name = "holder{n}"
      expect not mails_about(scenes.notice, name, since).is_empty()
      status =
        use_code(scenes.mail_about(invitation, name, since), "the password of {name}").status()
      expect status == if name == last_holder { 403 } else { 204 }
    }

    // The register's invitation doesn't replace one that the registrar has sent in its place.
    expect mails_about(invitation, "holder118", since).size == 1
    expect log_in(last_holder).get("/issues").int_at("items.size") == 1
  })
}

type Occasion = entry | request | forgotten_password

fn cause_invitation(occasion: Occasion, registrar: TestClient) {
  reply = match occasion {
    :entry => enter(registrar, new_issue(registrar), [("ann", 1)])
    :request => registrar.post("/invitations", email_of("ann"))
    :forgotten_password => anonymous().post("/forgot-password", email_of("ann"))
  }

  expect reply.status() < 300
}

test "an invitation doesn't overtake the one that it replaces" {
  (first, second) = (each(Occasion.all), each(Occasion.entry, Occasion.request))
  with_server(() => {
    registrar = log_in("registrar")
    cause_invitation(:request, registrar)
    wait(2s)
    move_clock(11m)  // Codes that anyone can ask for are sent at least ten minutes apart.

    since = checkpoint()
    set_peer("smtp", :slow(8s))
    cause_invitation(first, registrar)
    wait(2s)
    set_peer("smtp", :ok)
    cause_invitation(second, registrar)
    expect consistently(4s, () => mails_about(invitation, "ann", since).size == 1)
    wait(5s)
    expect mails_about(invitation, "ann", since).size == 2
    _ = scenes.accept_invitation("ann", since)
  })
}

test "whatever fails, a holder who was entered gets an invitation that works" {
  set_time_limit(5m)
  with_server(() => {
    (registrar, since) = (log_in("registrar"), checkpoint())
    issue = new_issue(registrar)
    was_accepted = simulate(() => {
      reply = enter(registrar, issue, [("ann", 1)])
      wait(1s)
      reply.end is :status(201)
    })

    expect becomes_true(20m, () => test_db.rows("select id from st_jobs").is_empty())
    if was_accepted { _ = scenes.accept_invitation("ann", since) }
  })
}
