// Mails a holder about their place on a register. These have a queue of their own, and take no
// locks, so that they hold up neither an allotment nor its mail.
import json { Json }
import smtp
import sql { Row }
import server/db { Tx }
import server/jobs
import server/jobs_sql
import server/row
import ./access
import ./accounts
import ./deadlines
import ./issues { Issue }
import ./mailer
import ./rights { Choice, Count }
import ./wording

pub type Notice = entered(holding_id: Int) | struck(strike_id: Int)
Notice is Json { is_saved = true }

// A job's owner is its issue, so that a large issue's mail doesn't hold up a small one's.
type Notices {}

Notices is jobs_sql.Queue<Text> {
  name = "notices"
  Value = Notice
}

pub fn queue(edit tx: Tx, issue_id: Int, notice: Notice) {
  Notices {}.add(edit tx, "{issue_id}", notice)
}

// Runs until the server stops.
pub fn run(sender: smtp.Address) {
  Notices {}.run_calls(
    :one_peer,
    (_: Text, job: jobs.Job<Notice>) => send(sender, job),
    mailer.retries,
  )
}

data Letter { member_id: Text, subject: Text, text: Text }

fn send(sender: smtp.Address, job: jobs.Job<Notice>) {
  letter = db.snapshot(tx => match job.value {
    :entered(holding_id) => entry_letter(edit tx, holding_id)
    :struck(strike_id) => some(strike_letter(edit tx, strike_id))
  }) else return

  address = accounts.address_of(letter.member_id)
  mailer.send(job.idempotency_key, sender, address, letter.subject, letter.text)
}

data Holding is Row { id: Int, member_id: Text, issue_id: Int, name: Text, rights: Count }

// Returns none if the holding is gone, or it's too late to choose.
fn entry_letter(edit tx: Tx, holding_id: Int) -> Letter? {
  tables = access.for_job()
  holding = try tx.find<Holding>(tables.register.holdings, holding_id)
  issue = row.required(tx.find<Issue>(tables.issues, holding.issue_id))
  if issue.is_allotted { return none }

  // An extension that was made just in time may not show yet, so only the allotment settles it.
  if not issue.is_open(deadlines.time_now(edit tx)) { fail jobs.again_in(30s) }

  in_full = Choice { exercise: holding.rights }.outcome(holding.rights, issue.rights_per_new_share)
  var options: Text = if issue.extra_limit_percent is some(percent) {
    "You may apply for extra shares, up to {percent} percent of the shares that your exercise buys."
  } else {
    "You may apply for extra shares."
  }

  if issue.min_right_price is some(minimum) {
    options.add(
      "\nRights that are marked for sale are auctioned among the holders at the deadline."
    )
    options.add(
      " If you sell none, you may bid, at a minimum of {wording.price(issue, minimum)} for a right."
    )
  }

  Letter {
    member_id: holding.member_id,
    subject: "Your rights in the {issue.company} rights issue",
    text: """
      Dear {holding.name},

      You have rights in the {issue.company} rights issue. Sign in to the portal to exercise them or mark them for sale.
      {options}

      Issue number: {issue.id}
      Your rights: {holding.rights}
      Rights needed for one new share: {issue.rights_per_new_share}
      Shares that your rights buy: {in_full.shares_from_rights}
      Price of each share: {wording.price(issue, issue.price)}
      Deadline: {issue.deadline} (UTC)

      If you do nothing before the deadline, your rights lapse.
      """,
  }
}

data Strike is Row {
  id: Int,
  member_id: Text,
  issue_id: Int,
  name: Text,
  reason: Text,
  struck_at: Moment,
}

// This may arrive after the notice of a later holding, so it says when the strike was made.
fn strike_letter(edit tx: Tx, strike_id: Int) -> Letter {
  tables = access.for_job()
  strike = row.required(tx.find<Strike>(tables.strikes, strike_id))
  issue = row.required(tx.find<Issue>(tables.issues, strike.issue_id))
  Letter {
    member_id: strike.member_id,
    subject: "Your holding in the {issue.company} rights issue was struck out",
    text: """
      Dear {strike.name},

      At {strike.struck_at}, the registrar struck out your holding in the {issue.company} rights issue.

      Issue number: {issue.id}
      Reason: {strike.reason}

      Any choice that you made for that holding counts for nothing. If you are entered again, you will need to choose again.
      """,
  }
}
