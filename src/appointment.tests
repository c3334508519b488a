// Who the registrar is, as copies of the server start with different settings.
import sql
import tasks
import server/scenarios {
  HostProcess, Reply, TestClient, anonymous, becomes_true, checkpoint, consistently, last_as_reply,
  move_clock, set_peer, start, start_command, wait,
}
import server/test_db
import ./database
import ./scenes {
  Terms, choose, enter, log_in, mail_to, new_holder, new_issue, pass_deadline, strike_by_id,
  try_password, try_sql, with_server,
}

with scenarios

type Mishap = port_taken | bad_password

// Starts another copy beside the scene's own, and waits until it's serving or has exited.
fn start_copy(name: Str, mishap: Mishap? = none, free_port: Int = 9000) -> HostProcess {
  port = if mishap is some(:port_taken) { Int(scenarios.port) } else { free_port }
  password = if mishap is some(:bad_password) {
    "x"
  } else {
    "the password of {name.lower_ascii()}"
  }

  server =
    start_command("PORT={port} REGISTRAR_EMAIL={name}@example.com REGISTRAR_PASSWORD='{password}'")
  expect becomes_true(1m, () => server.stdout().contains("ready") or server.exit_code() is not none)
  server
}

// This leaves all the work to the copy that started with the first address.
fn stop(server: HostProcess) {
  server.signal(:term)
  expect server.wait_for_exit(1m) == 0
}

test "a new registrar ends the last one's access, and alone gets the final allocation" {
  with_server(() => {
    former = log_in("registrar")
    issue = new_issue(former)
    _ = choose(new_holder(former, issue, "ann", 40), issue, exercise: 40)
    stop(start_copy("new"))
    expect former.get("{issue}/holders").status() == 401
    expect try_password("registrar", "the password of registrar").status() == 403

    (present, since) = (log_in("new"), checkpoint())
    expect present.get("{issue}/holders").int_at("items.size") == 1
    pass_deadline(present, issue)
    expect mail_to("new", since).contains("Shares allotted: 8")
    expect consistently(10s, () => since.outgoing_calls("MAIL registrar@example.com").is_empty())

    start(["REGISTRAR_PASSWORD=a password that isn't used"])
    expect log_in("registrar").get("{issue}/holders").status() == 200
    expect try_password("new", "the password of new").status() == 403
    expect former.get("{issue}/holders").status() == 401
  })
}

test "a start with a shareholder's address fails, and changes no one's access" {
  with_server(() => {
    registrar = log_in("registrar")
    issue = new_issue(registrar)
    ann = new_holder(registrar, issue, "ann", 40)
    refused = start_copy("ANN")
    expect refused.exit_code() == some(2) and refused.stderr().contains("REGISTRAR_EMAIL")

    expect registrar.get("{issue}/holders").status() == 200
    expect ann.get("{issue}/holders").status() == 403 and ann.get("{issue}/holding").status() == 200
    since = checkpoint()
    pass_deadline(registrar, issue)
    _ = mail_to("registrar", since)
    expect consistently(10s, () => since.outgoing_calls("MAIL ANN@example.com").is_empty())
  })
}

test "an address stays a shareholder's once its holding is gone, even with no password" {
  with_server(() => {
    registrar = log_in("registrar")
    issue = new_issue(registrar, Terms { rights_per_new_share: 1 })
    expect enter(registrar, issue, [("gus", 1), ("hal", 1)]).status() == 201
    expect registrar.delete("{issue}/holders/1").status() == 204
    expect strike_by_id(registrar, issue, 2).status() == 204
    for name in ["gus", "hal"] {
      refused = start_copy(name)
      expect refused.exit_code() == some(2)
      expect refused.stderr().contains("it's a shareholder's address")
      expect registrar.get("{issue}/holders").status() == 200
    }
  })
}

test "a final allocation that was waiting for the relay goes to the new registrar" {
  with_server(() => {
    former = log_in("registrar")
    set_peer("smtp", :down)
    pass_deadline(former, new_issue(former))
    wait(5s)
    stop(start_copy("new"))

    since = checkpoint()
    set_peer("smtp", :ok)
    _ = mail_to("new", since)
    expect consistently(10s, () => since.outgoing_calls("MAIL").size == 1)
  })
}

test "a former registrar's address can't be given a way back in as a holder" {
  with_server(() => {
    stop(start_copy("new"))
    present = log_in("new")
    expect enter(present, new_issue(present), [("registrar", 1)]).status() == 409
    expect present.post("/invitations", scenes.email_of("registrar")).status() == 409
  })
}

// Returns the address of the one account that has a registrar's access, which gets the mail too.
fn only_registrar() -> Text {
  with_access = test_db.rows("select name from st_member where role > 0 and not disabled")
  expect with_access == test_db.rows("select email from registrar")
  [[some(email)]] = with_access else panic("there's just one")
  email
}

test "copies that start together leave one registrar" {
  set_time_limit(2m)
  with_server(() => {
    names = ["second", "third", "third", "registrar"]
    copies = tasks.map_index(4, i => start_copy(names[i], free_port: 9000 + i))
    expect copies.all(server => server.exit_code() is none)
    _ = only_registrar()
    expect try_sql("""
      insert into registrar select id, name from st_member where disabled limit 1
      """)
      == "one_registrar"
  })
}

test "a start that fails once it has made the new account changes no one's access" {
  with_server(() => {
    registrar = log_in("registrar")
    expect try_sql("alter table registrar add constraint stop check (email not like 'new%')")
      == "saved"
    expect start_copy("new").exit_code() == some(1)
    expect try_password("new", "the password of new").status() == 401
    expect registrar.get("/issues").status() == 200

    expect try_sql("alter table registrar drop constraint stop") == "saved"
    stop(start_copy("new"))
    expect only_registrar() == "new@example.com" and log_in("new").get("/issues").status() == 200
  })
}

test "the first start ends the access of every registrar that an older build added" {
  older: Sql = """
    insert into st_member (id, name, login_name, role, stamp)
    select name, name, name, 1, '' from unnest(array['first@example.com', 'registrar@example.com',
      'last@example.com']) name
    """

  scenes.with_data_before(database.create_registrar, older, () => {
    expect anonymous().get("/healthz").status() == 200
    expect only_registrar() == "registrar@example.com"
  })
}

// Ann is a holder, and Bo has only been invited.
table Address      | spelling: Str {
  first            | "registrar"
  first_respelled  | "Registrar"
  second           | "second"
  third            | "third"
  holder           | "ann"
  holder_respelled | "ANN"
  invitee          | "bo"
}

data Start { address: Address, mishap: Mishap? }
type Starts = List<Start> where 1 <= it.size <= 4

// A model of who the registrar is, with none of the server's code: it's the address of the latest
// successful start. A term lasts until someone else is appointed.
data Office { spelling: Text = "registrar", term: Int = 0, accounts: List<Text> = ["registrar"] }

fn Office.name(self) -> Text { @spelling.lower_ascii() }

// Returns whether the start succeeds. A password is only needed to make an account.
fn Office.apply(edit self, attempt: Start) -> Bool {
  name = attempt.address.spelling.lower_ascii()
  if name is "ann" | "bo" or attempt.mishap is some(:port_taken) { return false }
  if attempt.mishap is some(:bad_password) and not @accounts.has(name) { return false }

  if name != @name() { @term += 1 }
  @spelling = attempt.address.spelling
  _ = @accounts.push_unique(name)
  true
}

// What a registrar could keep from their term.
data Kept { term: Int, session: TestClient, reset_mail: Reply }

fn keep_access(office: Office) -> Kept {
  move_clock(11m)  // Codes are sent at least ten minutes apart.
  since = checkpoint()
  _ = anonymous().post("/forgot-password", scenes.email_of(office.name()))
  expect becomes_true(1m, () => not since.outgoing_calls("MAIL").is_empty())
  reset_mail = last_as_reply(since.outgoing_calls("MAIL"))
  Kept { term: office.term, session: log_in(office.name()), reset_mail }
}

fn check_only_the_latest_sees(starts: [Start]) {
  with_server(() => {
    (first, at_start) = (log_in("registrar"), checkpoint())
    issue = new_issue(first)
    _ = first.post("/invitations", scenes.email_of("bo"))
    _ = mail_to("bo", at_start)
    ann = new_holder(first, issue, "ann", 40)
    _ = choose(ann, issue, extra_shares: 987_654_321)

    var office = Office {}, kept = List<Kept>()
    for attempt in starts {
      kept.push(keep_access(office))
      server = start_copy(attempt.address.spelling, attempt.mishap)
      expect (server.exit_code() is none) == office.apply(attempt)
      if server.exit_code() is none { stop(server) }

      expect ann.get("{issue}/holders").status() == 403
      for name in ["registrar", "second", "third"] {
        expect (try_password(name, "the password of {name}").status() == 200)
          == (name == office.name())
      }

      for earlier in kept {
        is_over = earlier.term < office.term
        expect earlier.session.get("{issue}/holders").status() == if is_over { 401 } else { 200 }
        if is_over {
          expect scenes.use_code(earlier.reset_mail, "a new password").status() == 403
        }
      }
    }

    // The others are sent nothing, even if they ask for a code.
    move_clock(11m)
    since = checkpoint()
    for name in office.accounts.filter(name => name != office.name()) {
      _ = anonymous().post("/forgot-password", scenes.email_of(name))
    }

    pass_deadline(log_in(office.name()), issue)
    for name in ["ann", office.spelling] { expect mail_to(name, since).contains("987654321") }
    expect consistently(3s, () => since.outgoing_calls("MAIL").size == 2)
  })
}

test "after any starts, only the last one that succeeded gives access or gets mail" (
  starts: Starts,
) {
  set_time_limit(5m)
  check_only_the_latest_sees(starts)
}

test "after a change of registrar, each kind of start gives access only as the rule says" {
  set_time_limit(5m)
  next = Start {
    address: each(Address.all),
    mishap: each(none, some(:port_taken), some(:bad_password)),
  }

  check_only_the_latest_sees([Start { address: :second, mishap: none }, next])
}

test "a start that fails leaves its new address free, with no password" {
  is_entered = each(false, true)
  with_server(() => {
    expect try_sql("alter table registrar add constraint stop check (email not like 'new%')")
      == "saved"
    mistaken = "PORT=9000 REGISTRAR_EMAIL=new@example.com REGISTRAR_PASSWORD='a mistaken password'"
    expect start_command(mistaken).wait_for_exit(1m) == 1
    expect try_sql("alter table registrar drop constraint stop") == "saved"

    if is_entered {
      registrar = log_in("registrar")
      _ = new_holder(registrar, new_issue(registrar), "new", 10)
    } else {
      stop(start_copy("new"))
    }

    expect try_password("new", "a mistaken password").status() == 401
    expect try_password("new", "the password of new").status() == 200
  })
}

test "at whichever step a start loses the database, it waits, and then appoints its registrar" {
  set_time_limit(3m)
  with_server(() => {
    for round_trips in 0..100 {
      // Every other start has an address with no account yet.
      var was_ready = true
      for name in ["new{round_trips}", "registrar"] {
        set_peer("sql", :slow(20ms))
        server = start_command("PORT=9000 REGISTRAR_EMAIL={name}@example.com")
        while not server.stderr().contains("listening") { wait(10ms) }
        wait(20ms * round_trips + 10ms)
        was_ready = was_ready and server.stdout().contains("ready")
        set_peer("sql", :down, optional: true)
        wait(200ms)
        set_peer("sql", :ok)
        expect becomes_true(1m, () => server.stdout().contains("ready"))
        expect only_registrar() == "{name}@example.com"
        stop(server)
      }

      if was_ready { return }
    }

    panic("the outage never came after the start")
  })
}
