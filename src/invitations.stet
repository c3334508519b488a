// Mails the codes with which people choose passwords. A code that someone asks for goes by the
// library's queue, where each waits for all the others. So a register's invitations have their own.
import error
import json { Json }
import smtp
import tasks
import client/new_token
import server/auth
import server/db { Tx }
import server/http { Anyone, NoLimit, Request, Response }
import server/jobs
import server/jobs_sql
import server/members { Member }
import server/members_sql
import server/password_reset
import server/verbs { Verbs }
import ./access { Registrar }
import ./accounts { Email }
import ./mailer

// The public route takes `NoLimit` because the library limits its calls itself.
pub fn add_routes(edit router: http.Router<Text>) {
  router.write("POST /forgot-password", request_code)
  router.change("POST /invitations", request_invitation)
}

data Recipient is Json { email: Email }

// The reply is the same whether or not the address has an account.
fn request_code(_: Anyone<NoLimit>, request: Request, to: Recipient) -> Response {
  password_reset.request_code(request, to.email, accounts.accounts)
  db.transaction(tx => bring_forward(edit tx, to.email))
  http.empty(202)
}

// This takes the place of any invitation that's waiting with its register's.
fn request_invitation(registrar: Registrar, edit tx: Tx, to: Recipient) {
  claim password_reset.invite.calls.size <= 1

  accounts.wait_for_turn(edit tx)
  tx.execute("delete from {access.invitation_owed_to(accounts.login_name(to.email))}")
  accounts.invite(registrar, edit tx, to.email)
}

// That's long enough for any likely offer period.
const lifetime = 24h * 90

// A job holds an account's id. Its owner is its issue, so that a large register's invitations don't
// hold up another's.
type Invitations {}
Invitations is jobs_sql.Queue<Text> { name = "invitations" }

// Until a holder has a password they're invited each time, since an earlier code may no longer
// work. If several of their jobs are waiting, the first to begin takes the invitation on.
pub fn queue(edit tx: Tx, issue_id: Int, member_id: Str) {
  tx.execute("""
    insert into {access.owed_invitations()} (member_id) values ({member_id})
    on conflict (member_id) do update set job_id = null
    """)
  Invitations {}.add(edit tx, "{issue_id}", member_id)
}

// The library sends nothing to a holder who has neither a password nor a code yet. So if their
// invitation is waiting with its register's, this gives it a job that isn't.
fn bring_forward(edit tx: Tx, email: Email) {
  owed = access.invitation_owed_to(accounts.login_name(email))
  member_id =
    tx.one<Text>("select member_id from {owed} where job_id is null for update") else return
  job_id = Invitations {}.add_and_get_id(edit tx, "requested", member_id)
  tx.must_change("update {owed} set job_id = {job_id}")
}

// Runs until the server stops.
pub fn run(sender: smtp.Address) {
  Invitations {}.run(
    :one_peer,
    (_: Text, job: jobs.Job<Text>) => {
      invite(sender, job.value, job.idempotency_key)
      copy job.idempotency_key
    },
    (_: Text, edit tx: Tx, member_id: Text, job_id: Text) => tx.execute("""
      delete from {access.owed_invitations()} where member_id = {member_id} and job_id = {job_id}
      """),
    jobs.Options { ..copy mailer.retries, max_concurrent: 16, max_concurrent_per_owner: 8 },
  )
}

fn invite(sender: smtp.Address, member_id: Str, job_id: Str) {
  member = members_sql.get(member_id) else panic("an account is never removed")
  code = auth.new_token()
  has_code = db.transaction(tx => {
    take_on(edit tx, member_id, job_id) and save_code(edit tx, member, code)
  })

  if has_code {
    send_invitation(sender, member, new_token.any_token_text(code))
  }
}

// Returns false if the invitation has been sent, or is another job's to send.
fn take_on(edit tx: Tx, member_id: Str, job_id: Str) -> Bool {
  taken = tx.execute_and_count("""
    update {access.owed_invitations()} set job_id = {job_id}
    where member_id = {member_id} and (job_id is null or job_id = {job_id})
    """)
  taken > 0
}

// Ends any earlier code. Returns false if the holder has a password.
fn save_code(edit tx: Tx, member: Member, code: new_token.NewToken) -> Bool {
  permission = members.allowed_by_app()
  _ = password_reset.invite_by_hand(
    edit tx,
    member.name,
    code,
    permission,
    accounts.accounts,
    lifetime,
  ) catch error.Error { status: 409, .. } {
    return false
  }

  true
}

// Runs the library's queue until the server stops.
pub fn run_requested(sender: smtp.Address) {
  password_reset.send_codes(
    accounts.accounts,
    (member, code) => {
      if member.invited { return send_invitation(sender, member, code) }
      text = "Use this code within an hour to choose a new password:\n\n{code}\n"
      send(sender, member, "Reset your password", text)
    },
    invitation_lifetime: lifetime,
    goes_to_name: true,
  )
}

// Only a holder's newest code works, so theirs are sent one at a time, and one that has been
// replaced meanwhile is dropped. The last to arrive is then the one that works.
fn send_invitation(sender: smtp.Address, member: Member, code: Str) {
  text = """
    Use this code within 90 days to choose your password. It replaces any that we sent before:

    {code}

    """

  in_turn(member.id, () => {
    if password_reset.is_valid_code(code, accounts.accounts) {
      send(sender, member, "Your invitation to the rights portal", text)
    }
  })
}

// A turn ends by itself after this long, in case its server has died.
const longest_turn = 30s

// Runs `work` once no copy of the server is sending this holder an invitation.
fn in_turn(member_id: Str, work: fn() fails error.Error) {
  while not begin_turn(member_id) {
    if tasks.sleep(200ms) is not :woke {
      fail error.unavailable("another invitation is being sent")
    }
  }

  work() catch failure {
    end_turn(member_id)
    fail failure
  }

  end_turn(member_id)
}

fn begin_turn(member_id: Str) -> Bool {
  begun = db.execute("""
    insert into {access.invitation_turns()} (member_id, ends_at)
    values ({member_id}, now() + {longest_turn})
    on conflict (member_id) do update set ends_at = excluded.ends_at
    where invitation_turn.ends_at <= now()
    """)
  begun > 0
}

// A failure here mustn't have the mail sent again.
fn end_turn(member_id: Str) {
  turns = access.invitation_turns()
  _ = db.execute("delete from {turns} where member_id = {member_id}") catch failure {
    return Log.line("an invitation's turn is left to end by itself: {failure}")
  }
}

// Each try has a new code, so it has no key by which a mailbox could hide it as a copy.
fn send(sender: smtp.Address, member: Member, subject: Str, text: Str) {
  mailer.send("", sender, accounts.address_in(member), subject, text)
}
