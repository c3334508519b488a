// Mails an invitation or a reset code, for either of the queues in invitations.stet.
import error
import smtp
import tasks
import server/db
import server/members { Member }
import server/password_reset
import ./access
import ./accounts
import ./mailer

pub fn send_reset_code(sender: smtp.Address, member: Member, code: Str) {
  text = "Use this code within an hour to choose a new password:\n\n{code}\n"
  send(sender, member, "Reset your password", text)
}

// Only a holder's newest code works, so theirs are sent one at a time, and one that has been
// replaced meanwhile is dropped. The last to arrive is then the one that works.
pub fn send_invitation(sender: smtp.Address, member: Member, code: Str) {
  text = """
    Use this code within 90 days to choose your password. It replaces any that we sent before:

    {code}

    """

  in_turn(member.id, () => {
    if password_reset.is_valid_code(code, accounts.accounts) {
      send(sender, member, "Your invitation to the rights portal", text)
    }
  })
}

// A turn is the right to mail one holder an invitation. It ends by itself after this long, in case
// its server has died.
pub const longest_turn = 30s

// Runs `work` once no copy of the server is sending this holder an invitation.
fn in_turn(member_id: Str, work: fn() fails error.Error) {
  while not begin_turn(member_id) {
    if tasks.sleep(200ms) is not :woke {
      fail error.unavailable("another invitation is being sent")
    }
  }

  work() catch failure {
    end_turn(member_id)
    fail failure
  }

  end_turn(member_id)
}

fn begin_turn(member_id: Str) -> Bool {
  begun = db.execute("""
    insert into {access.invitation_turns()} (member_id, ends_at)
    values ({member_id}, now() + {longest_turn})
    on conflict (member_id) do update set ends_at = excluded.ends_at
    where invitation_turn.ends_at <= now()
    """)
  begun > 0
}

// A failure here mustn't have the mail sent again.
fn end_turn(member_id: Str) {
  turns = access.invitation_turns()
  _ = db.execute("delete from {turns} where member_id = {member_id}") catch failure {
    return Log.line("an invitation's turn is left to end by itself: {failure}")
  }
}

// Each try has a new code, so it has no key by which a mailbox could hide it as a copy.
fn send(sender: smtp.Address, member: Member, subject: Str, text: Str) {
  mailer.send("", sender, accounts.address_in(member), subject, text)
}
