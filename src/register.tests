import tasks
import unicode
import server/members_sql
import ./database
import server/scenarios {
  Reply, TestClient, becomes_true, checkpoint, consistently, day, move_clock, set_peer, wait,
}
import server/test_db
import ./scenes {
  Terms, choose, enter, is_conflict, log_in, new_holder, new_issue, numbered, try_sql, with_server,
}

with scenarios

test "rights are in proportion to shares, and a holder sees only their own" {
  with_server(() => {
    registrar = log_in("registrar")
    issue = new_issue(registrar, Terms { rights_per_held_share: 2 })
    other_issue = new_issue(registrar)
    (ann, bo) = (new_holder(registrar, issue, "ann", 60), new_holder(registrar, issue, "bo", 7))
    expect ann.get("{issue}/holding").int_at("rights") == 120
    expect bo.get("{issue}/holding").int_at("rights") == 14
    expect registrar.get("{issue}/holders").int_at("items.size") == 2

    expect ann.get("/issues").int_at("items.size") == 1
    expect ann.get(other_issue).status() == 404 and ann.get("{other_issue}/holding").status() == 404
    expect ann.get("{issue}/holders").status() == 403
    expect enter(ann, issue, [("cy", 1)]).status() == 403
    expect try_sql("update holding set rights = 1") == "holding_is_final"
  })
}

test "one account serves for every issue, however its address is spelled" {
  with_server(() => {
    registrar = log_in("registrar")
    (first, second) = (new_issue(registrar), new_issue(registrar))
    ann = new_holder(registrar, first, "ann", 10)
    expect enter(registrar, first, [("ANN", 20)]).status() == 409
    expect enter(registrar, second, [("ANN", 20)]).status() == 201
    expect ann.get("{second}/holding").int_at("rights") == 20
  })
}

test "a batch that's refused adds nobody, and mails nobody" {
  with_server(() => {
    (registrar, since) = (log_in("registrar"), checkpoint())
    issue = new_issue(registrar)
    expect enter(registrar, issue, [("ann", 200), ("bo", 5)]).status() == 409
    expect enter(registrar, issue, [("ann", 1), ("ann", 1)]).status() == 409
    expect enter(registrar, issue, [("ann", 1), ("registrar", 1)]).status() == 409
    expect enter(registrar, issue, [("ann", 1), ("b o", 1)]).status() == 400
    expect enter(registrar, issue, [("ann", 1), ("bo", 0)]).status() == 400
    expect registrar.get("{issue}/holders").int_at("items.size") == 0
    expect consistently(5s, () => since.outgoing_calls("MAIL").is_empty())

    // 204 rights still buy only the 40 shares that are offered.
    expect enter(registrar, issue, [("ann", 200), ("bo", 4)]).int_at("rights") == 204
    _ = scenes.mail_about(scenes.invitation, "bo", since)
  })
}

test "too many rights to count are refused" {
  with_server(() => {
    registrar = log_in("registrar")
    issue = new_issue(registrar, Terms { rights_per_held_share: 1_000_000_000_000 })
    for shares_held in [2, 1_000_000_000_000] {
      expect enter(registrar, issue, [("ann", shares_held)]).status() == 400
    }
  })
}

test "two batches at once can't exceed the offer together" {
  with_server(() => {
    registrar = log_in("registrar")
    issue = new_issue(registrar)
    statuses = tasks.map_index(2, i => enter(registrar, issue, [("holder{i}", 150)]).status())
    expect statuses.sorted() == [201, 409]
  })
}

test "two registers can list the same new shareholder at once" {
  with_server(() => {
    registrar = log_in("registrar")
    paths = [new_issue(registrar), new_issue(registrar)]
    statuses = tasks.map_index(2, i => enter(registrar, paths[i], [("ann", 1)]).status())
    expect statuses == [201, 201]
  })
}

test "a wrong entry can be removed and made again, until its holder has chosen" {
  with_server(() => {
    registrar = log_in("registrar")
    issue = new_issue(registrar)
    ann = new_holder(registrar, issue, "ann", 200)
    entry = "holders/{ann.get("{issue}/holding").int_at("id")}"
    expect ann.delete("{issue}/{entry}").status() == 403
    expect registrar.delete("{new_issue(registrar)}/{entry}").status() == 404
    expect registrar.delete("{issue}/{entry}").status() == 204
    expect choose(ann, issue, exercise: 5).status() == 404

    expect enter(registrar, issue, [("ann", 20)]).status() == 201
    expect choose(ann, issue, exercise: 20).status() == 200
    refusal = registrar.delete("{issue}/holders/{ann.get("{issue}/holding").int_at("id")}")
    expect is_conflict(refusal, "already_chosen")
  })
}

test "when a choice and a removal race, exactly one of them succeeds" {
  with_server(() => {
    registrar = log_in("registrar")
    issue = new_issue(registrar)
    ann = new_holder(registrar, issue, "ann", 20)
    (chosen, removed) = simulate(
      only: [],
      () => tasks.all(
        () => choose(ann, issue, exercise: 20).status(),
        () => registrar.delete("{issue}/holders/1").status(),
      ),
    )

    expect (chosen == 200) != (removed == 204)
    expect chosen < 500 and removed < 500
    expect registrar.get("{issue}/holders").int_at("items.size")
      == if chosen == 200 { 1 } else { 0 }
  })
}

test "nobody is added or removed after the deadline" {
  with_server(() => {
    registrar = log_in("registrar")
    issue = new_issue(registrar)
    expect enter(registrar, issue, [("bo", 1)]).status() == 201
    move_clock(3h)
    expect registrar.delete("{issue}/holders/1").status() == 409
    expect enter(registrar, issue, [("ann", 1)]).status() == 409
  })
}

test "a register takes 100,000 holders, and no more" {
  with_server(() => {
    registrar = log_in("registrar")
    issue = new_issue(registrar, Terms { shares_offered: 1_000_000 })

    // These have no accounts, which would take minutes to make.
    expect try_sql("""
      alter table holding drop constraint holding_member_id_fkey, disable trigger user
      """)
      == "saved"
    expect try_sql("""
      insert into holding (member_id, issue_id, name, shares_held, rights)
      select n::text, 1, 'someone', 1, 1 from generate_series(1, 99999) n
      """)
      == "saved"

    expect is_conflict(enter(registrar, issue, [("ann", 1), ("bo", 1)]), "register_full")
    expect enter(registrar, issue, [("ann", 1)]).int_at("holders") == 100_000
  })
}

const next_year: Terms = Terms { deadline: "2028-03-01T12:00:00Z" }

test "a holder who let their first invitation expire can still take up a later issue" {
  with_server(() => {
    (registrar, at_start) = (log_in("registrar"), checkpoint())
    _ = enter(registrar, new_issue(registrar), [("ann", 10)])
    _ = scenes.mail_about(scenes.invitation, "ann", at_start)
    scenes.pass_deadline(registrar, "/issues/1")
    wait(5s)
    move_clock(day * 300)

    later = log_in("registrar")
    issue = new_issue(later, next_year)
    expect choose(new_holder(later, issue, "ann", 10), issue, exercise: 10).status() == 200
  })
}

// What became of an address before it's put on a register.
type Past = unknown | invited | listed | removed | mail_rejected | has_password

fn live_through(past: Past) {
  (registrar, since) = (log_in("registrar"), checkpoint())
  issue = new_issue(registrar, next_year)
  if past == :mail_rejected { set_peer("smtp", :status(550)) }
  match past {
    :unknown => {}
    :invited => expect registrar.post("/invitations", scenes.email_of("ann")).status() == 204
    else => expect enter(registrar, issue, [("ann", 10)]).status() == 201
  }

  if past == :removed { expect registrar.delete("{issue}/holders/1").status() == 204 }
  if past == :has_password { _ = scenes.accept_invitation("ann", since) }
  wait(5s)
  if past == :mail_rejected { set_peer("smtp", :ok) }
}

test "whoever is put on a register can sign in for the next 90 days, whatever came before" {
  set_time_limit(2m)
  (past, days_since) = (each(Past.all), each(30, 200))
  with_server(() => {
    live_through(past)
    move_clock(day * days_since)
    (registrar, since) = (log_in("registrar"), checkpoint())
    issue = new_issue(registrar, next_year)
    expect enter(registrar, issue, [("ann", 10)]).status() == 201
    wait(5s)
    expect scenes.mails_about(scenes.notice, "ann", since).size == 1
    expect since.outgoing_calls("MAIL").size == if past == :has_password { 1 } else { 2 }

    move_clock(day * 89)
    ann = if past == :has_password { log_in("ann") } else { scenes.accept_invitation("ann", since) }
    expect choose(ann, issue, exercise: 10).status() == 200
  })
}

test "a batch is added while one of its new holders is being invited" {
  with_server(() => {
    registrar = log_in("registrar")
    issue = new_issue(registrar)
    statuses = tasks.all(
      () => registrar.post("/invitations", scenes.email_of("ann")).status(),
      () => enter(registrar, issue, [("ann", 1)]).status(),
    )

    expect statuses == (204, 201)
  })
}

test "an accent is the same whether it's one character or two" {
  (first, second) = each(("jos\u{e9}", "jose\u{301}"), ("jose\u{301}", "jos\u{e9}"))
  with_server(() => {
    registrar = log_in("registrar")
    jose = new_holder(registrar, new_issue(registrar), first, 10)
    (issue, since) = (new_issue(registrar), checkpoint())
    expect enter(registrar, issue, [("bo", 5), (second, 5)]).status() == 201
    expect jose.get("{issue}/holding").int_at("rights") == 5

    // Bo gets an invitation and a notice, and José only a notice.
    wait(5s)
    expect scenes.mails_about(scenes.notice, first, since).size == 1
    expect since.outgoing_calls("MAIL").size == 3
    expect is_conflict(
      enter(registrar, issue, [(first, 5)]),
      "already_listed",
      saying: "holders[0]",
    )
  })
}

test "an address with a Kelvin sign doesn't keep out the one with a k" {
  with_server(() => {
    registrar = log_in("registrar")
    issue = new_issue(registrar)
    expect enter(registrar, issue, [("\u{212a}im", 5)]).status() == 201
    expect registrar.delete("{issue}/holders/1").status() == 204
    expect new_holder(registrar, issue, "kim", 7).get("{issue}/holding").int_at("rights") == 7
  })
}

test "a batch with a present or a former registrar's address is told which row that is" {
  with_server(() => {
    _ = log_in("registrar")
    scenarios.start(["REGISTRAR_EMAIL=new@example.com", "REGISTRAR_PASSWORD=the password of new"])
    (registrar, since) = (log_in("new"), checkpoint())
    issue = new_issue(registrar)
    for name in ["new", "NEW", "registrar"] {
      reply = enter(registrar, issue, [("ed", 5), (name, 5), ("flo", 5)])
      expect is_conflict(reply, "taken", saying: "holders[1]")
        and reply.contains("a registrar can't be a holder")
    }

    expect registrar.get("{issue}/holders").int_at("items.size") == 0
    expect consistently(5s, () => since.outgoing_calls("MAIL").is_empty())
  })
}

// Pieces of an address that some ways of comparing text take for each other.
const lookalikes: [Str] = [
  "k",
  "K",
  "\u{212a}",
  "s",
  "\u{17f}",
  "\u{df}",
  "\u{1e9e}",
  "\u{1e9b}",
  "e",
  "\u{e9}",
  "\u{c9}",
  "\u{301}",
  "\u{307}",
  "i",
  "\u{130}",
  "\u{3c2}",
  "\u{3a3}",
  "\u{3b1}",
  "\u{345}",
  "\u{1fbc}",
  "`",
  "\u{1fef}",
]

// Sign-in's own lookup says which account an address has, if any.
fn check_register_agrees_with_sign_in(names: [Text]) {
  with_server(() => {
    registrar = log_in("registrar")
    issue = new_issue(registrar, Terms { shares_offered: 10_000 })
    for name in names {
      has_account = with db.Pool = db.new_pool(), db.Db = test_db.of_scene() {
        members_sql.by_name("{name}@example.com") is not none
      }

      reply = enter(registrar, issue, [(name, 5)])
      expect if has_account {
        is_conflict(reply, "already_listed", saying: "holders[0]")
      } else {
        reply.status() == 201
      }
    }

    expect test_db.rows("select count(*) from holding")
      == test_db.rows("select count(*) from st_member where role = 0")
  })
}

test "of all spellings of two pieces, those are one address that are one at sign-in" {
  set_time_limit(3m)
  check_register_agrees_with_sign_in(
    lookalikes.flat_map(first => lookalikes.map(second => "{first}{second}"))
  )
}

type Lookalike = Int where 0 <= it < lookalikes.size
type Pieces = List<Lookalike> where 1 <= it.size <= 8
type Spellings = List<Pieces> where 1 <= it.size <= 4

test "however an address is respelled, it's the same one exactly if it is at sign-in" (
  drawn: Spellings,
) {
  set_time_limit(3m)
  check_register_agrees_with_sign_in(drawn.flat_map(pieces => {
    name = pieces.map(at => lookalikes[at]).join("")
    respelled: List<Text> = [
      name,
      unicode.nfd(name),
      unicode.nfc(name),
      unicode.upper(name),
      unicode.fold_simple(name),
      name.upper_ascii(),
    ]
    respelled
  }))
}

// How many migrations come before "spell_addresses_as_sign_in_does".
const steps_before_respelling = 73

test "the accounts of an older build are found as sign-in finds them" {
  // The last row's old spelling is the new one of the row before it.
  older: Sql = """
    insert into st_member (id, name, login_name, stamp) values
      ('kelvin', '\u{212a}im@example.com', '\u{212a}im@example.com', ''),
      ('jose', 'jose\u{301}@example.com', 'jos\u{e9}@example.com', ''),
      ('long s', 'jo\u{17f}\u{e9}@example.com', 'jo\u{17f}\u{e9}@example.com', '');
    insert into shareholder values
      ('kelvin', 'kim@example.com'), ('jose', 'jose\u{301}@example.com'), ('long s', 'jos\u{e9}@example.com')
    """

  scenes.with_data(database.Migrations.steps[..steps_before_respelling], [older], () => {
    registrar = log_in("registrar")
    issue = new_issue(registrar)
    names = ["jos\u{e9}", "jo\u{17f}\u{e9}", "\u{212a}im", "kim"]
    expect enter(registrar, issue, names.map(name => (Text(name), 5))).status() == 201
    expect test_db.rows("select member_id from holding order by id limit 3")
      == [[some("jose")], [some("long s")], [some("kelvin")]]
    expect is_conflict(
      enter(registrar, issue, [("jose\u{301}", 5)]),
      "already_listed",
      saying: "holders[0]",
    )
  })
}

test "a full batch is entered, all or none, while the database is 10 ms away" {
  set_time_limit(5m)
  with_server(() => {
    (registrar, since) = (log_in("registrar"), checkpoint())
    issue = new_issue(registrar, Terms { shares_offered: 2000, rights_per_new_share: 1 })
    set_peer("sql", :slow(10ms))
    entered = enter(registrar, issue, numbered("holder", 1000))
    expect entered.status() == 201 and entered.body.trim() == `{"holders":1000,"rights":1000}`
    refusal = enter(registrar, issue, numbered("other", 999) + [("holder0", 1)])
    expect is_conflict(refusal, "already_listed", saying: "holders[999]")

    set_peer("sql", :ok)
    expect becomes_true(1m, () => test_db.rows("select id from st_jobs limit 1").is_empty())
    expect test_db.rows("select count(*) from holding") == [[some("1000")]]
    mails = since.outgoing_calls("MAIL")
    expect mails.size == 2000
    for subject in [scenes.invitation, scenes.notice] {
      sent = mails.filter(mail => mail.header("subject").starts_with(subject))
      recipients = Set.of(sent.map(mail => mail.header("to")))
      expect recipients.size == 1000 and recipients.all(to => to.contains("holder"))
    }
  })
}

// How many of the database's answers it takes, one after another, to enter these in a new issue.
fn round_trips_for(registrar: TestClient, holders: [(Text, Int)]) -> Int {
  issue = new_issue(registrar)
  set_peer("sql", :slow(50ms))
  began = checkpoint().at
  expect enter(registrar, issue, holders).status() == 201
  round_trips = (checkpoint().at - began) / 50
  set_peer("sql", :ok)
  wait(3s)
  round_trips
}

test "a batch waits for the database once for each new account, and not for each holder besides" {
  set_time_limit(2m)
  with_server(() => {
    (registrar, since) = (log_in("registrar"), checkpoint())
    (holders, for_any_batch) = (numbered("holder", 60), 30)
    expect round_trips_for(registrar, holders) <= for_any_batch + holders.size
    expect round_trips_for(registrar, holders) <= for_any_batch

    for (name, _) in holders { _ = scenes.accept_invitation(name, since) }
    expect round_trips_for(registrar, holders) <= for_any_batch
  })
}
