// Gets people the codes with which they choose passwords. There are two queues, so that a large
// register's invitations don't hold up a code that someone has asked for.
//
// The register queue is ours, and has an invitation for each new holding:
// 1. `queue_for_register` notes that one is owed (owed_invitations.stet), and adds a job.
// 2. The job, `send_if_owed`, takes that on, makes a code and mails it (code_mail.stet).
// 3. As the job ends, the invitation is marked as sent.
//
// The request queue is the library's, and has what the two routes here ask for: an invitation, or a
// reset code. The library makes each code, and `run_request_queue` mails it in the same way.
import error
import json { Json }
import smtp
import client/new_token
import server/auth
import server/db { Tx }
import server/http { Anyone, NoLimit, Request, Response }
import server/jobs
import server/jobs_sql
import server/members { Member }
import server/members_sql
import server/password_reset
import server/verbs { Verbs }
import ./access { Registrar }
import ./accounts { Email }
import ./code_mail
import ./mailer
import ./owed_invitations

// The public route takes `NoLimit` because the library limits its calls itself.
pub fn add_routes(edit router: http.Router<Text>) {
  router.write("POST /forgot-password", request_code)
  router.change("POST /invitations", request_invitation)
}

data Recipient is Json { email: Email }

// The reply is the same whether or not the address has an account.
fn request_code(_: Anyone<NoLimit>, request: Request, to: Recipient) -> Response {
  password_reset.request_code(request, to.email, accounts.accounts)
  db.transaction(tx => bring_forward(edit tx, to.email))
  http.empty(202)
}

// This takes the place of any invitation that's waiting in the register queue.
fn request_invitation(registrar: Registrar, edit tx: Tx, to: Recipient) {
  claim password_reset.invite.calls.size <= 1

  accounts.lock_new_accounts(edit tx)
  owed_invitations.cancel(edit tx, to.email)
  accounts.queue_requested_invitation(registrar, edit tx, to.email)
}

// That's long enough for any likely offer period.
const lifetime = 24h * 90

// A job holds an account's id. Its owner is its issue, so that a large register's invitations don't
// hold up another's.
type RegisterQueue {}
RegisterQueue is jobs_sql.Queue<Text> { name = "invitations" }

// Until a holder has a password they're invited each time, since an earlier code may no longer
// work. If several of their jobs are waiting, the first to begin takes the invitation on.
pub fn queue_for_register(edit tx: Tx, issue_id: Int, member_id: Str) {
  owed_invitations.add(edit tx, member_id)
  RegisterQueue {}.add(edit tx, "{issue_id}", member_id)
}

// The library sends nothing to a holder who has neither a password nor a code yet. So if their
// invitation is waiting behind its issue's others, this gives it a job with a different owner.
fn bring_forward(edit tx: Tx, email: Email) {
  member_id = owed_invitations.lock_if_waiting(edit tx, email) else return
  job_id = RegisterQueue {}.add_and_get_id(edit tx, "requested", member_id)
  owed_invitations.assign(edit tx, member_id, job_id)
}

// Runs until the server stops.
pub fn run_register_queue(sender: smtp.Address) {
  RegisterQueue {}.run(
    :one_peer,
    (_: Text, job: jobs.Job<Text>) => {
      send_if_owed(sender, job.value, job.idempotency_key)
      copy job.idempotency_key
    },
    (_: Text, edit tx: Tx, member_id: Text, job_id: Text) => {
      owed_invitations.mark_sent(edit tx, member_id, job_id)
    },
    jobs.Options { ..copy mailer.retries, max_concurrent: 16, max_concurrent_per_owner: 8 },
  )
}

fn send_if_owed(sender: smtp.Address, member_id: Str, job_id: Str) {
  member = members_sql.get(member_id) else panic("an account is never removed")
  code = auth.new_token()
  has_code = db.transaction(tx => {
    owed_invitations.take_on(edit tx, member_id, job_id) and save_code(edit tx, member, code)
  })

  if has_code {
    code_mail.send_invitation(sender, member, new_token.any_token_text(code))
  }
}

// Ends any earlier code. Returns false if the holder has a password.
fn save_code(edit tx: Tx, member: Member, code: new_token.NewToken) -> Bool {
  permission = members.allowed_by_app()
  _ = password_reset.invite_by_hand(
    edit tx,
    member.name,
    code,
    permission,
    accounts.accounts,
    lifetime,
  ) catch error.Error { status: 409, .. } {
    return false
  }

  true
}

// Runs until the server stops.
pub fn run_request_queue(sender: smtp.Address) {
  password_reset.send_codes(
    accounts.accounts,
    (member, code) => {
      if member.invited {
        code_mail.send_invitation(sender, member, code)
      } else {
        code_mail.send_reset_code(sender, member, code)
      }
    },
    invitation_lifetime: lifetime,
    goes_to_name: true,
  )
}
