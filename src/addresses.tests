// Which spellings of an address are one holder. The register has to agree with sign-in.
import sql
import unicode
import server/db
import server/members_sql
import server/scenarios { checkpoint, wait }
import server/test_db
import ./database
import ./scenes {
  Terms, enter, is_conflict, log_in, mails_about, new_holder, new_issue, notice, with_server,
}

with scenarios

test "one account serves for every issue, however its address is spelled" {
  with_server(() => {
    registrar = log_in("registrar")
    (first, second) = (new_issue(registrar), new_issue(registrar))
    ann = new_holder(registrar, first, "ann", 10)
    expect enter(registrar, first, [("ANN", 20)]).status() == 409
    expect enter(registrar, second, [("ANN", 20)]).status() == 201
    expect ann.get("{second}/holding").int_at("rights") == 20
  })
}

test "each register shows sign-in's spelling, and mail goes to the one that was first given" {
  with_server(() => {
    (registrar, since) = (log_in("registrar"), checkpoint())
    terms = Terms { rights_per_new_share: 1 }
    (first, second) = (new_issue(registrar, terms), new_issue(registrar, terms))
    _ = new_holder(registrar, first, "Flo.Lee", 10)
    expect enter(registrar, second, [("FLO.LEE", 10)]).status() == 201
    for issue in [first, second] {
      expect registrar.get("{issue}/holders").text_at("items.0.email") == "flo.lee@example.com"
    }

    wait(5s)
    notices = mails_about(notice, "Flo.Lee", since)
    expect notices.size == 2
    expect notices.all(mail => mail.header("to").contains("Flo.Lee@example.com"))
  })
}

test "an accent is the same whether it's one character or two" {
  (first, second) = each(("jos\u{e9}", "jose\u{301}"), ("jose\u{301}", "jos\u{e9}"))
  with_server(() => {
    registrar = log_in("registrar")
    jose = new_holder(registrar, new_issue(registrar), first, 10)
    (issue, since) = (new_issue(registrar), checkpoint())
    expect enter(registrar, issue, [("bo", 5), (second, 5)]).status() == 201
    expect jose.get("{issue}/holding").int_at("rights") == 5

    // Bo gets an invitation and a notice, and José only a notice.
    wait(5s)
    expect scenes.mails_about(scenes.notice, first, since).size == 1
    expect since.outgoing_calls("MAIL").size == 3
    expect is_conflict(
      enter(registrar, issue, [(first, 5)]),
      "already_listed",
      saying: "holders[0]",
    )
  })
}

test "an address with a Kelvin sign doesn't keep out the one with a k" {
  with_server(() => {
    registrar = log_in("registrar")
    issue = new_issue(registrar)
    expect enter(registrar, issue, [("\u{212a}im", 5)]).status() == 201
    expect registrar.delete("{issue}/holders/1").status() == 204
    expect new_holder(registrar, issue, "kim", 7).get("{issue}/holding").int_at("rights") == 7
  })
}

// Pieces of an address that some ways of comparing text take for each other.
const lookalikes: [Str] = [
  "k",
  "K",
  "\u{212a}",
  "s",
  "\u{17f}",
  "\u{df}",
  "\u{1e9e}",
  "\u{1e9b}",
  "e",
  "\u{e9}",
  "\u{c9}",
  "\u{301}",
  "\u{307}",
  "i",
  "\u{130}",
  "\u{3c2}",
  "\u{3a3}",
  "\u{3b1}",
  "\u{345}",
  "\u{1fbc}",
  "`",
  "\u{1fef}",
]

// Sign-in's own lookup says which account an address has, if any.
fn check_register_agrees_with_sign_in(names: [Text]) {
  with_server(() => {
    registrar = log_in("registrar")
    issue = new_issue(registrar, Terms { shares_offered: 10_000 })
    for name in names {
      has_account = with db.Pool = db.new_pool(), db.Db = test_db.of_scene() {
        members_sql.by_name("{name}@example.com") is not none
      }

      reply = enter(registrar, issue, [(name, 5)])
      expect if has_account {
        is_conflict(reply, "already_listed", saying: "holders[0]")
      } else {
        reply.status() == 201
      }
    }

    expect test_db.rows("select count(*) from holding")
      == test_db.rows("select count(*) from st_member where role = 0")
  })
}

test "of all spellings of two pieces, those are one address that are one at sign-in" {
  set_time_limit(3m)
  check_register_agrees_with_sign_in(
    lookalikes.flat_map(first => lookalikes.map(second => "{first}{second}"))
  )
}

type Lookalike = Int where 0 <= it < lookalikes.size
type Pieces = List<Lookalike> where 1 <= it.size <= 8
type Spellings = List<Pieces> where 1 <= it.size <= 4

test "however an address is respelled, it's the same one exactly if it is at sign-in" (
  drawn: Spellings,
) {
  set_time_limit(3m)
  check_register_agrees_with_sign_in(drawn.flat_map(pieces => {
    name = pieces.map(at => lookalikes[at]).join("")
    respelled: List<Text> = [
      name,
      unicode.nfd(name),
      unicode.nfc(name),
      unicode.upper(name),
      unicode.fold_simple(name),
      name.upper_ascii(),
    ]
    respelled
  }))
}

test "the accounts of an older build are found as sign-in finds them" {
  // The last row's old spelling is the new one of the row before it.
  older: Sql = """
    insert into st_member (id, name, login_name, stamp) values
      ('kelvin', '\u{212a}im@example.com', '\u{212a}im@example.com', ''),
      ('jose', 'jose\u{301}@example.com', 'jos\u{e9}@example.com', ''),
      ('long s', 'jo\u{17f}\u{e9}@example.com', 'jo\u{17f}\u{e9}@example.com', '');
    insert into shareholder values
      ('kelvin', 'kim@example.com'), ('jose', 'jose\u{301}@example.com'), ('long s', 'jos\u{e9}@example.com')
    """

  scenes.with_data_before(database.spell_addresses_as_sign_in_does, older, () => {
    registrar = log_in("registrar")
    issue = new_issue(registrar)
    names = ["jos\u{e9}", "jo\u{17f}\u{e9}", "\u{212a}im", "kim"]
    expect enter(registrar, issue, names.map(name => (Text(name), 5))).status() == 201
    expect test_db.rows("select member_id from holding order by id limit 3")
      == [[some("jose")], [some("long s")], [some("kelvin")]]
    expect is_conflict(
      enter(registrar, issue, [("jose\u{301}", 5)]),
      "already_listed",
      saying: "holders[0]",
    )
  })
}
