// Mails each holder what they were allotted.
import json { Json }
import smtp
import server/db { Tx }
import server/jobs
import server/jobs_sql
import server/row
import ./access
import ./accounts
import ./holdings { Position }
import ./issues { Issue }
import ./mailer

data Confirmation { issue_id: Int, member_id: Text }
Confirmation is Json { is_saved = true }

// A job's owner is its issue, so that a large issue's mail doesn't hold up a small one's.
type Confirmations {}

Confirmations is jobs_sql.Queue<Text> {
  name = "confirmations"
  Value = Confirmation
}

pub fn queue(edit tx: Tx, issue_id: Int, member_id: Str) {
  Confirmations {}.add(edit tx, "{issue_id}", Confirmation { issue_id, member_id })
}

// Runs until the server stops.
pub fn run(sender: smtp.Address) {
  Confirmations {}.run(
    :one_peer,
    (_: Text, job: jobs.Job<Confirmation>) => send(sender, job),
    (_: Text, edit tx: Tx, sent: Confirmation, _: ()) => mark_sent(edit tx, sent),
    mailer.retries,
  )
}

fn send(sender: smtp.Address, job: jobs.Job<Confirmation>) {
  Confirmation { issue_id, member_id } = job.value
  (issue, position) = db.snapshot(tx => {
    tables = access.for_job()
    found = row.required(tx.find<Issue>(tables.issues, issue_id))
    rows = holdings.positions(tables.register.of_member(member_id), found)
    own = row.required(tx.one<Position>("select * from {rows} own"))
    (found, own)
  })

  address = accounts.address_of(member_id)
  subject = "Your allotment in the {issue.company} rights issue"
  mailer.send(job.idempotency_key, sender, address, subject, letter(issue, position))
}

fn mark_sent(edit tx: Tx, sent: Confirmation) {
  tx.must_change("""
    update {access.for_job().allotments} set confirmed_at = now()
    where issue_id = {sent.issue_id} and member_id = {sent.member_id}
    """)
}

fn letter(issue: Issue, position: Position) -> Text {
  outcome = position.outcome(issue)
  allotted = position.allotted()
  """
    Dear {position.name},

    The {issue.company} rights issue closed at {issue.deadline}.
    You have been allotted {allotted.total().with_noun("new share", "new shares")}, at {issue.price_text(issue.price)} each.

    Your rights: {position.rights}
    Exercised: {position.choice.exercise}
    Marked for sale: {position.choice.sell}
    Lapsed: {outcome.rights_lapsed}

    Rights needed for one new share: {issue.rights_per_new_share}
    Shares from exercised rights: {allotted.shares_from_rights}
    Exercised rights left over: {outcome.rights_left_over}

    Extra shares applied for: {position.choice.extra_shares}
    Extra shares allotted: {allotted.extra_shares}
    """
}
