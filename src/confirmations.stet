// Mails each holder what they were allotted, and what they owe or are owed.
import json { Json }
import smtp
import server/db { Tx }
import server/jobs
import server/jobs_sql
import server/row
import ./access
import ./accounts
import ./allotment { Allotment, Totals }
import ./holdings { Position }
import ./issues { Issue }
import ./mailer
import ./money { Amount, Price }
import ./rights { Bid }
import ./wording

data Confirmation { issue_id: Int, member_id: Text }
Confirmation is Json { is_saved = true }

// A job's owner is its issue, so that a large issue's mail doesn't hold up a small one's.
type Confirmations {}

Confirmations is jobs_sql.Queue<Text> {
  name = "confirmations"
  Value = Confirmation
}

pub fn queue(edit tx: Tx, issue_id: Int, member_id: Str) {
  Confirmations {}.add(edit tx, "{issue_id}", Confirmation { issue_id, member_id })
}

// Runs until the server stops.
pub fn run(sender: smtp.Address) {
  Confirmations {}.run(
    :one_peer,
    (_: Text, job: jobs.Job<Confirmation>) => send(sender, job),
    (_: Text, edit tx: Tx, sent: Confirmation, _: ()) => mark_sent(edit tx, sent),
    mailer.retries,
  )
}

fn send(sender: smtp.Address, job: jobs.Job<Confirmation>) {
  Confirmation { issue_id, member_id } = job.value
  (issue, final, right_price) = db.snapshot(tx => {
    tables = access.for_job()
    found = row.required(tx.find<Issue>(tables.issues, issue_id))
    rows = holdings.final_positions(tables.register, found)
    own = row.required(holdings.of_member(edit tx, rows, member_id))
    (found, own, right_price_of(edit tx, found))
  })

  address = accounts.address_of(member_id)
  subject = "Your allotment in the {issue.company} rights issue"
  var text = letter(issue, final.position, final.allotment)
  if issue.has_auction() {
    text.add("\n\n{auction_results(issue, final.position, final.allotment, right_price)}")
  }

  mailer.send(job.idempotency_key, sender, address, subject, text)
}

fn right_price_of(edit tx: Tx, issue: Issue) -> Price? {
  if not issue.has_auction() { return none }
  allocations = access.for_job().allocations.read_only()
  row.required(tx.one<Totals>(holdings.totals_of(allocations, issue))).right_price
}

fn mark_sent(edit tx: Tx, sent: Confirmation) {
  tx.must_change("""
    update {access.for_job().allotments} set confirmed_at = now()
    where issue_id = {sent.issue_id} and member_id = {sent.member_id}
    """)
}

fn letter(issue: Issue, position: Position, allotted: Allotment) -> Text {
  outcome = position.outcome(issue)
  """
    Dear {position.name},

    The {issue.company} rights issue closed at {issue.deadline}.
    You have been allotted {allotted.shares().with_noun("new share", "new shares")}, at {wording.price(issue, issue.price)} each.
    {bill(issue, allotted.amount_due)}

    Your rights: {position.rights}
    Exercised: {position.choice.exercise}
    Marked for sale: {position.choice.sell}
    Lapsed: {outcome.rights_lapsed}

    Rights needed for one new share: {issue.rights_per_new_share}
    Shares from exercised rights: {allotted.shares_from_rights}
    Exercised rights left over: {outcome.rights_left_over}

    Extra shares applied for: {position.choice.extra_shares}
    Extra shares allotted: {allotted.extra_shares_allotted}
    """
}

fn bill(issue: Issue, due: Amount) -> Text {
  if due.hundredths > 0 {
    "You must pay {wording.amount(issue, due)}."
  } else if due.hundredths < 0 {
    "You will receive {wording.amount(issue, Amount { hundredths: -due.hundredths })}."
  } else {
    "Your amount due is {wording.amount(issue, due)}, so you have nothing to pay or receive."
  }
}

fn auction_results(
  issue: Issue,
  position: Position,
  allotted: Allotment,
  right_price: Price?,
) -> Text {
  bid: Text = if position.choice.bid?.value is some(Bid { shares, price }) {
    "{shares.with_noun("share", "shares")}, at up to {wording.price(issue, price)} for a right"
  } else {
    "none"
  }

  """
    Price of a right: {wording.right_price(issue, right_price)}
    Your bid: {bid}
    Shares bought: {allotted.shares_bought}
    Cost of their rights: {wording.amount(issue, allotted.rights_cost)}

    Rights sold: {allotted.rights_sold}
    Rights unsold: {position.choice.sell - allotted.rights_sold}
    Sale proceeds: {wording.amount(issue, allotted.sale_proceeds)}
    """
}
