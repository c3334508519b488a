// The table `owed_invitation`, which says who has yet to be invited, and by which job. A holder may
// have several jobs in the register queue, and this lets just one of them send anything.
//
// Each holder is in one of three states:
// - Not owed: they have no row, and their jobs do nothing.
// - Waiting: their row has no `job_id`, and any of their jobs may take it on.
// - Taken: only the job in `job_id` sends the invitation, however many tries that takes.
//
// Only these change it:
//
//     add        any state -> waiting    The holder is entered on a register.
//     take_on    waiting   -> taken      One of their jobs begins.
//     assign     waiting   -> taken      POST /forgot-password gives them a new job.
//     mark_sent  taken     -> not owed   That job has mailed them, or found they have a password.
//     cancel     any state -> not owed   POST /invitations sends one in its place.
//
// If the relay rejects the mail, the row stays taken until the next `add` or `cancel`.
import server/db { Tx }
import ./access
import ./accounts { Email }

pub fn add(edit tx: Tx, member_id: Str) {
  tx.execute("""
    insert into {access.owed_invitations()} (member_id) values ({member_id})
    on conflict (member_id) do update set job_id = null
    """)
}

// Returns false if the invitation has been sent, or is another job's to send.
pub fn take_on(edit tx: Tx, member_id: Str, job_id: Str) -> Bool {
  taken = tx.execute_and_count("""
    update {access.owed_invitations()} set job_id = {job_id}
    where member_id = {member_id} and (job_id is null or job_id = {job_id})
    """)
  taken > 0
}

// Returns the holder's account's id, for `assign`.
pub fn lock_if_waiting(edit tx: Tx, email: Email) -> Text? {
  owed = access.invitation_owed_to(accounts.login_name(email))
  tx.one<Text>("select member_id from {owed} where job_id is null for update")
}

pub fn assign(edit tx: Tx, member_id: Str, job_id: Str) {
  owed = access.owed_invitations()
  tx.must_change("update {owed} set job_id = {job_id} where member_id = {member_id}")
}

// If the holder has been entered again meanwhile, their row is no longer this job's, and stays.
pub fn mark_sent(edit tx: Tx, member_id: Str, job_id: Str) {
  owed = access.owed_invitations()
  tx.execute("delete from {owed} where member_id = {member_id} and job_id = {job_id}")
}

pub fn cancel(edit tx: Tx, email: Email) {
  tx.execute("delete from {access.invitation_owed_to(accounts.login_name(email))}")
}
