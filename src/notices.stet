// Mails a holder about their place on a register. These have a queue of their own, and take no
// locks, so that they hold up neither an allotment nor its mail.
import json { Json }
import smtp
import sql { Row }
import server/db { Tx }
import server/jobs
import server/jobs_sql
import server/row
import ./access
import ./accounts
import ./issues { Issue }
import ./mailer

pub type Notice = struck(strike_id: Int)
Notice is Json { is_saved = true }

// A job's owner is its issue, so that a large issue's mail doesn't hold up a small one's.
type Notices {}

Notices is jobs_sql.Queue<Text> {
  name = "notices"
  Value = Notice
}

pub fn queue(edit tx: Tx, issue_id: Int, notice: Notice) {
  Notices {}.add(edit tx, "{issue_id}", notice)
}

// Runs until the server stops.
pub fn run(sender: smtp.Address) {
  Notices {}.run_calls(
    :one_peer,
    (_: Text, job: jobs.Job<Notice>) => send(sender, job),
    mailer.retries,
  )
}

data Letter { member_id: Text, subject: Text, text: Text }

fn send(sender: smtp.Address, job: jobs.Job<Notice>) {
  letter = db.snapshot(tx => match job.value {
    :struck(strike_id) => strike_letter(edit tx, strike_id)
  })

  address = accounts.address_of(letter.member_id)
  mailer.send(job.idempotency_key, sender, address, letter.subject, letter.text)
}

data Strike is Row {
  id: Int,
  member_id: Text,
  issue_id: Int,
  name: Text,
  reason: Text,
  struck_at: Moment,
}

// This may arrive after the notice of a later holding, so it says when the strike was made.
fn strike_letter(edit tx: Tx, strike_id: Int) -> Letter {
  tables = access.for_job()
  strike = row.required(tx.find<Strike>(tables.strikes, strike_id))
  issue = row.required(tx.find<Issue>(tables.issues, strike.issue_id))
  Letter {
    member_id: strike.member_id,
    subject: "Your holding in the {issue.company} rights issue was struck out",
    text: """
      Dear {strike.name},

      At {strike.struck_at}, the registrar struck out your holding in the {issue.company} rights issue.

      Issue number: {issue.id}
      Reason: {strike.reason}

      Any choice that you made for that holding counts for nothing. If you are entered again, you will need to choose again.
      """,
  }
}
