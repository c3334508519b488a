import server/scenarios { Reply, checkpoint, set_peer }
import ./rights { Choice }
import ./scenes {
  choose, log_in, mail_to, new_holder, new_issue, pass_deadline, try_sql, with_server,
}

with scenarios

test "every holder falls in some part" {
  expect [0, 1, 5000, 5001, 100_000].map(count => parts_needed(count)) == [1, 1, 1, 2, 20]
}

test "a holder's row has their allotment, and their name can't run as a formula" {
  issue = json.decode<Issue>(
    `{"id":1,"company":"Acme plc","shares_offered":40,"rights_per_held_share":1,"rights_per_new_share":5,`
      + `"price":2.5,"currency":"GBP","deadline":"2027-03-01T12:00:00Z","is_allotted":true}`
  )

  position = holdings.Position {
    id: 9,
    name: "=Ann, Jr",
    email: "ann@example.com",
    shares_held: 40,
    rights: 40,
    choice: Choice { exercise: 23, sell: 7, extra_shares: 15 },
    chosen_at: none,
  }

  allotted = allotment.Allotment {
    shares_from_rights: 4,
    extra_shares_allotted: 12,
    shares_bought: 1,
    rights_sold: 2,
    rights_cost: Amount { hundredths: 300 },
    sale_proceeds: Amount { hundredths: 400 },
    amount_due: Amount { hundredths: -199_999_999_999_700_000_001 },
  }

  final = FinalPosition { position, allotment: allotted, confirmed_at: none }
  expect csv.decode<Line>(spreadsheet(issue, [final]), ',') == [
    Line {
      holder_id: 9,
      name: "'=Ann, Jr",
      email: "ann@example.com",
      rights: 40,
      rights_exercised: 23,
      rights_left_over: 3,
      rights_for_sale: 7,
      rights_lapsed: 10,
      shares_from_rights: 4,
      extra_shares_applied_for: 15,
      extra_shares_allotted: 12,
      shares_allotted: 17,
      shares_bought: 1,
      rights_sold: 2,
      rights_cost: Amount { hundredths: 300 },
      sale_proceeds: Amount { hundredths: 400 },
      amount_due: Amount { hundredths: -199_999_999_999_700_000_001 },
    },
  ]
}

test "the registrar is mailed the totals" {
  with_server(() => {
    registrar = log_in("registrar")
    issue = new_issue(registrar)
    _ = choose(
      new_holder(registrar, issue, "ann", 40),
      issue,
      exercise: 23,
      sell: 7,
      extra_shares: 15,
    )
    _ = new_holder(registrar, issue, "bo", 50)
    since = checkpoint()
    pass_deadline(registrar, issue)

    mail = mail_to("registrar", since)
    expect mail.header("subject") == "Final allocation of the Acme plc rights issue, part 1 of 1"
    expect mail.contains("Shares allotted: 16") and mail.contains("Shares kept for their buyers: 1")
    expect mail.contains("Price of a right: none") and mail.contains("Amount due: 40.00 GBP")
  })
}

test "after an auction, the registrar is mailed its totals, and what each holder owes" {
  with_server(() => {
    registrar = log_in("registrar")
    issue = scenes.busy_auction(registrar)
    since = checkpoint()
    pass_deadline(registrar, issue)

    mail = mail_to("registrar", since)
    expect mail.body.lines().join("\n").contains("""
      Shares offered: 100, at 2.5 GBP each
      Shares allotted: 100
      Shares from exercised rights: 69
      Shares bought: 30

      Extra shares available: 1
      Extra shares applied for: 5
      Extra shares allotted: 1

      Rights marked for sale: 153
      Rights sold: 150
      Price of a right: 0.3 GBP
      Sale proceeds: 45.00 GBP

      Amount due: 250.00 GBP
      """)

    expect not mail.contains("kept")
    expect mail.contains(
      "shares_allotted,shares_bought,rights_sold,rights_cost,sale_proceeds,amount_due"
    )

    // The writer quotes every cell in a row that has an address.
    expect mail.body.lines().any(line => line.ends_with(`"0","98","0.00","29.40","-29.40"`))
    expect lines_in(mail).map(line => line.shares_allotted) == [0, 0, 30, 33, 27, 10]
  })
}

test "an issue with no holders is reported too" {
  with_server(() => {
    (registrar, since) = (log_in("registrar"), checkpoint())
    pass_deadline(registrar, new_issue(registrar))
    expect mail_to("registrar", since).contains("Shares allotted: 0")
  })
}

// A scene's relay shows an attachment after the mail's text.
fn lines_in(mail: Reply) -> List<Line> {
  (_, file) = mail.body.cut_text(".csv\"\n")
  csv.decode<Line>(file else panic("the mail has a CSV file"), ',')
}

test "the registrar's rows add up to the saved totals, and match the confirmations" {
  with_server(() => {
    registrar = log_in("registrar")
    issue = new_issue(registrar)
    _ = choose(new_holder(registrar, issue, "ann", 103), issue, exercise: 103, extra_shares: 4)
    _ = choose(new_holder(registrar, issue, "bo", 50), issue, 39, sell: 11, extra_shares: 16)
    _ = new_holder(registrar, issue, "cy", 45)
    since = checkpoint()
    pass_deadline(registrar, issue)

    lines = lines_in(mail_to("registrar", since))
    expect lines.map(line => line.shares_allotted) == [22, 15, 0]
    totals = json.decode<Totals>(registrar.get("{issue}/allocation").body)
    expect totals == Totals {
      shares_from_rights: lines.sum(line => line.shares_from_rights),
      rights_for_sale: lines.sum(line => line.rights_for_sale),
      extra_shares_available: lines.sum(line => line.rights_lapsed + line.rights_left_over) / 5,
      extra_shares_applied_for: lines.sum(line => line.extra_shares_applied_for),
      extra_shares_allotted: lines.sum(line => line.extra_shares_allotted),
      right_price: none,
      shares_bought: 0,
      rights_sold: 0,
      sale_proceeds: money.nothing,
      amount_due: Amount { hundredths: lines.sum(line => line.amount_due.hundredths) },
    }

    for line in lines {
      expect mail_to(line.name, since).contains("allotted {line.shares_allotted} new shares")
    }
  })
}

test "mail gives the shares that were saved, and doesn't work them out again" {
  with_server(() => {
    registrar = log_in("registrar")
    issue = new_issue(registrar)
    _ = choose(new_holder(registrar, issue, "ann", 40), issue, exercise: 40)
    set_peer("smtp", :down)
    pass_deadline(registrar, issue)

    // The two can only be made to differ with the database's rules turned off.
    expect try_sql("alter table allotment disable trigger user") == "saved"
    expect try_sql("update allotment set shares_from_rights = 7") == "saved"
    since = checkpoint()
    set_peer("smtp", :ok)

    letter = mail_to("ann", since)
    expect letter.contains("allotted 7 new shares") and letter.contains("exercised rights: 7")
    expect lines_in(mail_to("registrar", since))
      is [Line { shares_from_rights: 7, shares_allotted: 7, .. }]
  })
}
