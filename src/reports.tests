import server/scenarios { checkpoint }
import ./rights { Choice }
import ./scenes { choose, log_in, mail_to, new_holder, new_issue, pass_deadline, with_server }

with scenarios

test "every holder falls in some part" {
  expect [0, 1, 5000, 5001, 100_000].map(count => parts_needed(count)) == [1, 1, 1, 2, 20]
}

// A scene's relay doesn't show attachments, so the file is tested by itself.
test "a holder's row has their allotment, and their name can't run as a formula" {
  issue = json.decode<Issue>(
    scenes.terms.replace(`"price"`, `"id":1,"rights_per_held_share":1,"is_allotted":true,"price"`)
  )
  position = Position {
    id: 9,
    name: "=Ann, Jr",
    email: "ann@example.com",
    shares_held: 40,
    rights: 40,
    choice: Choice { exercise: 23, sell: 7, extra_shares: 15 },
    chosen_at: none,
    extra_shares_allotted: 12,
    confirmed_at: none,
  }

  expect csv.decode<Line>(spreadsheet(issue, [position]), ',') == [
    Line {
      holder_id: 9,
      name: "'=Ann, Jr",
      email: "ann@example.com",
      rights: 40,
      rights_exercised: 23,
      rights_left_over: 3,
      rights_for_sale: 7,
      rights_lapsed: 10,
      shares_from_rights: 4,
      extra_shares_applied_for: 15,
      extra_shares_allotted: 12,
      shares_allotted: 16,
    },
  ]
}

test "the registrar is mailed the totals" {
  with_server(() => {
    registrar = log_in("registrar")
    issue = new_issue(registrar)
    _ = choose(
      new_holder(registrar, issue, "ann", 40),
      issue,
      exercise: 23,
      sell: 7,
      extra_shares: 15,
    )
    _ = new_holder(registrar, issue, "bo", 50)
    since = checkpoint()
    pass_deadline(registrar, issue)

    mail = mail_to("registrar", since)
    expect mail.header("subject") == "Final allocation of the Acme plc rights issue, part 1 of 1"
    expect mail.contains("Shares allotted: 16") and mail.contains("Shares kept for their buyers: 1")
  })
}

test "an issue with no holders is reported too" {
  with_server(() => {
    (registrar, since) = (log_in("registrar"), checkpoint())
    pass_deadline(registrar, new_issue(registrar))
    expect mail_to("registrar", since).contains("Shares allotted: 0")
  })
}
