// Steps that the scenes share. A scene runs the real server beside an empty database, on a
// simulated network and clock.
import json { Json }
import sql
import tasks
import time
import server/db { Schema }
import server/scenarios {
  Checkpoint, OutgoingCall, Reply, TestClient, anonymous, as_user, becomes_true, checkpoint,
  last_as_reply, mail_relay_address, move_clock, wait,
}
import server/test_db
import ./database
import ./main
import ./money { Money }

pub fn with_server(scene: fn()) { with_data(database.Migrations.steps, [], scene) }

// Starts the server on an older build's database, which has these rows, and has yet to run this
// migration and those after it.
pub fn with_data_before(migration: db.Step, rows: Sql, scene: fn()) {
  steps = database.Migrations.steps
  at = steps.find_where(step => step.statement() == migration.statement()) else panic("it's listed")
  with_data(steps[..at], [rows], scene)
}

// The rows are added after these migrations, and the server runs the rest as it starts.
fn with_data(migrations: [db.Step], rows: [Sql], scene: fn()) {
  relay = "SMTP={mail_relay_address("smtp")}"
  settings: [Str] = [
    relay,
    "MAIL_FROM=portal@example.com",
    "REGISTRAR_EMAIL=registrar@example.com",
    "REGISTRAR_PASSWORD=the password of registrar",
  ]

  test_db.run(main.main, migrations, settings: settings, inserts: rows, scene)
}

// Whether it's a 409 with this code, whose message has these words.
pub fn is_conflict(reply: Reply, code: Str, saying: Str = "") -> Bool {
  reply.status() == 409
    and reply.text_at("code") == code
    and reply.text_at("error").contains(saying)
}

pub fn try_password(name: Str, password: Str) -> Reply {
  body = json.object().put("email", "{name}@example.com").put("password", password).finish()
  anonymous().post("/login", body)
}

pub fn log_in(name: Str) -> TestClient {
  as_user(name).with_login(try_password(name, "the password of {name}"))
}

pub fn email_of(name: Str) -> Text { json.object().put("email", "{name}@example.com").finish() }

// Waits for mail to this person, and returns the latest.
pub fn mail_to(name: Str, since: Checkpoint) -> Reply {
  expect becomes_true(1m, () => not since.outgoing_calls("MAIL {name}@example.com").is_empty())
  last_as_reply(since.outgoing_calls("MAIL {name}@example.com"))
}

// A new holder's notice and invitation may come in either order.
pub fn mails_about(subject: Str, name: Str, since: Checkpoint) -> List<OutgoingCall> {
  since.outgoing_calls("MAIL {name}@example.com")
    .filter(mail => mail.header("subject").starts_with(subject))
}

pub const invitation: Str = "Your invitation"
pub const notice: Str = "Your rights"

// Like `mail_to`, for mail whose subject starts this way.
pub fn mail_about(subject: Str, name: Str, since: Checkpoint) -> Reply {
  expect becomes_true(1m, () => not mails_about(subject, name, since).is_empty())
  last_as_reply(mails_about(subject, name, since))
}

pub fn use_code(mail: Reply, password: Str) -> Reply {
  code = mail.body.trim().lines().last() else panic("the mail ends with its code")
  anonymous().post("/password", json.object().put("code", code).put("password", password).finish())
}

pub fn accept_invitation(name: Str, since: Checkpoint) -> TestClient {
  expect use_code(mail_about(invitation, name, since), "the password of {name}").status() == 204
  log_in(name)
}

// A scene starts just after 09:00, so this leaves three hours. It's written as in replies and mail.
pub const first_deadline: Str = "2027-03-01T12:00:00.000Z"
pub const day_later: Str = "2027-03-02T12:00:00.000Z"

// What `POST /issues` takes. A test names just the terms that matter to it.
pub data Terms is Json {
  company: Text = "Acme plc",
  shares_offered: Int = 40,
  rights_per_held_share: Int? = none,
  rights_per_new_share: Int = 5,
  price: Money = 2.5,
  currency: Text = "GBP",
  extra_limit_percent: Int? = none,
  min_right_price: Money? = none,  // This gives the issue an auction.
  deadline: Text = first_deadline,
}

pub fn post_issue(caller: TestClient, terms: Terms = Terms {}) -> Reply {
  caller.post("/issues", json.encode(terms))
}

// Returns the new issue's path.
pub fn new_issue(registrar: TestClient, terms: Terms = Terms {}) -> Text {
  "/issues/{post_issue(registrar, terms).int_at("id")}"
}

pub fn move_clock_to(moment: Str, offset: Duration = 0s) {
  target = time.parse(moment) else panic("it's a time")
  move_clock(target + offset - Moment.from_ms(checkpoint().at))
}

pub fn extend(caller: TestClient, issue: Str, deadline: Str) -> Reply {
  caller.post("{issue}/extend", json.object().put("deadline", deadline).finish())
}

// Sends a batch of holders, each of which is a name and a number of shares held.
pub fn enter(caller: TestClient, issue: Str, holders: [(Text, Int)]) -> Reply {
  rows = holders.map(((name, shares_held)) => {
    json.object()
      .put("name", name)
      .put("email", "{name}@example.com")
      .put("shares_held", shares_held)
      .finish_raw()
  })

  caller.post("{issue}/holders", json.object().json_list("holders", rows).finish())
}

// A batch for `enter`, in which everyone holds one share.
pub fn numbered(prefix: Str, count: Size) -> List<(Text, Int)> {
  List.filled_by(count, n => ("{prefix}{n}", 1))
}

// Puts a new shareholder on the issue's register, and signs them in.
pub fn new_holder(registrar: TestClient, issue: Str, name: Str, shares_held: Int) -> TestClient {
  since = checkpoint()
  expect enter(registrar, issue, [(name, shares_held)]).status() == 201
  _ = mail_about(notice, name, since)
  accept_invitation(name, since)
}

pub fn choose(
  holder: TestClient,
  issue: Str,
  exercise: Int = 0,
  sell: Int = 0,
  extra_shares: Int = 0,
  bid: Str? = none,
) -> Reply {
  counts = "\"exercise\":{exercise},\"sell\":{sell},\"extra_shares\":{extra_shares}"
  rest = if bid is some(sent) { ",\"bid\":{sent}" } else { "" }
  holder.put("{issue}/choice", "\{{counts}{rest}}")
}

// A bid's JSON, for `choose`.
pub fn bid_for(shares: Int, at: Str) -> Text { "\{\"shares\":{shares},\"price\":{at}}" }

// An auction of 30 shares' rights, in which Cy's bid is filled, Di and Ed share the rest, and Fay
// wins nothing. Ann and Bo sell. Returns the issue's path.
pub fn busy_auction(registrar: TestClient) -> Text {
  issue = new_issue(registrar, Terms { shares_offered: 100, min_right_price: 0.2 })
  for (name, rights) in [("ann", 100), ("bo", 53)] {
    expect choose(new_holder(registrar, issue, name, rights), issue, sell: rights).status() == 200
  }

  for (name, shares, price) in [("cy", 10, "0.4"), ("di", 20, "0.3"), ("ed", 10, "0.3")] {
    holder = new_holder(registrar, issue, name, 100)
    expect choose(holder, issue, exercise: 100, bid: bid_for(shares, price)).status() == 200
  }

  fay = new_holder(registrar, issue, "fay", 47)
  expect choose(fay, issue, 45, extra_shares: 5, bid: bid_for(5, at: "0.2")).status() == 200
  issue
}

// Strikes out the first holding on the register.
pub fn strike(registrar: TestClient, issue: Str, reason: Str = "Wrong address") -> Reply {
  holder_id = registrar.get("{issue}/holders").int_at("items.0.id")
  strike_by_id(registrar, issue, holder_id, reason)
}

pub fn strike_by_id(
  caller: TestClient,
  issue: Str,
  holder_id: Int,
  reason: Str = "Wrong address",
) -> Reply {
  caller.post("{issue}/holders/{holder_id}/strike", json.object().put("reason", reason).finish())
}

// From a second before `first_deadline`, sends a request after each delay. `send` is given the
// delay's position. Returns the replies' statuses.
pub fn race_deadline(delays: [Duration], send: concurrent fn(Int) -> Reply) -> List<Int> {
  move_clock_to(first_deadline, -1s)
  tasks.map_index(delays.size, at => {
    wait(delays[at])
    send(at).status()
  })
}

pub fn pass_deadline(registrar: TestClient, issue: Str) {
  move_clock(3h)
  expect becomes_true(1m, () => registrar.get("{issue}/allocation").status() == 200)
}

// Each holding's shares bought, rights sold, cost, proceeds, extra shares and amount due, as JSON.
pub fn results(registrar: TestClient, issue: Str) -> List<Text> {
  listed = registrar.get("{issue}/holders")
  fields = [
    "shares_bought", "rights_sold", "rights_cost", "sale_proceeds", "extra_shares_allotted",
    "amount_due",
  ]

  List.filled_by(listed.int_at("items.size"), at => {
    fields.map(field => listed.json_at("items.{at}.{field}")).join(" ")
  })
}

// The price of a right, then all the shares bought, rights sold, proceeds and amounts due, as JSON.
pub fn sale_totals(registrar: TestClient, issue: Str) -> Text {
  totals = registrar.get("{issue}/allocation")
  fields = ["right_price", "shares_bought", "rights_sold", "sale_proceeds", "amount_due"]
  fields.map(field => totals.json_at(field)).join(" ")
}

// Sends a statement that skips the routes, as one with a bug might. Returns "saved", or else the
// rule that refused it, by its message if it has one and otherwise by its name.
pub fn try_sql(statement: sql.Statement) -> Text {
  with db.Pool = db.new_pool(), db.Db = test_db.of_scene() {
    _ = db.execute(statement) catch failure {
      return "{failure.detail()}".trim_prefix("it broke the rule ")
    }
  }

  "saved"
}

pub const too_late: Str = "The deadline has passed."

// Runs `during` while another transaction has sent these statements, and then commits that.
pub fn before_commit_of(statements: [sql.Statement], during: fn()) {
  var patient = test_db.of_scene()
  patient.idle_transaction_timeout = 1m
  with db.Pool = db.new_pool(), db.Db = patient {
    db.transaction_no_retry(tx => {
      for statement in statements { _ = tx.execute_and_count(statement) }
      during()
    })
  }
}
