// There's one registrar, and it's the address that the latest successful start was given. That's
// kept in the database, since other copies of the server may have started with another.
import backoff
import error
import settings
import smtp
import system
import tasks
import server/account
import server/config
import server/db { Tx }
import server/members { Member }
import server/members_sql
import server/row
import ./access
import ./accounts { Email, registrar_role }
import ./startup { Startup }

pub fn address_from_settings() -> Email {
  settings.parsed("REGISTRAR_EMAIL", text => Email.of(text), "an email address")
    else fail config.invalid("REGISTRAR_EMAIL", "it isn't set")
}

// This is a start's last step, and runs once the server is listening, so that nothing is left to
// fail after it. It ends the process if the registrar can't be appointed.
pub fn finish_start(email: Email, port: Int) {
  appoint(email) catch failure {
    if tasks.is_canceled() { return }  // The server is being stopped.
    Log.line("error: {failure}")
    tasks.quit(failure.exit_code())
  }

  Startup.finish()
  Console.print("ready {port}")
}

// A hand-over whose answer was lost may have been saved, so this outlasts any outage.
fn appoint(email: Email) {
  var pauses = backoff.Backoff(max_attempts: system.no_limit)
  loop {
    try_appointing(email) catch failure {
      if failure.status == 503 and pauses.wait() { continue }
      fail failure
    }

    return
  }
}

fn try_appointing(email: Email) {
  member = members_sql.any_by_name(email) else return appoint_newcomer(email)
  check_role(member)
  db.transaction(tx => hand_over(edit tx, member.id, email))
}

// The account is only made if the hand-over is saved too.
fn appoint_newcomer(email: Email) {
  members.add_admin_from_env_with(
    "REGISTRAR_EMAIL",
    "REGISTRAR_PASSWORD",
    accounts.accounts,
    registrar_role,
    (tx, added) => hand_over(edit tx, added.id, email),
  )

  if members_sql.any_by_name(email) is some(member) { return check_role(member) }

  // The library has only logged why it couldn't.
  _ = account.hash_env_password("REGISTRAR_PASSWORD", account.PasswordRules {}) catch _ {
    fail config.invalid("REGISTRAR_PASSWORD", "a new registrar needs a usable password")
  }

  fail error.other("the registrar's account couldn't be saved")
}

fn check_role(member: Member) {
  if member.role != registrar_role {
    fail config.invalid("REGISTRAR_EMAIL", "it's a shareholder's address")
  }
}

// Disabling an account ends its sessions and its reset codes, but keeps its password.
fn hand_over(edit tx: Tx, member_id: Str, email: Email) {
  tx.execute("select pg_advisory_xact_lock(hashtext('appoint a registrar'))")
  registrars = access.registrars()
  permission = members.allowed_by_app()
  for former in tx.execute_all<Text>("delete from {registrars} returning member_id") {
    if former != member_id {
      members.disable(edit tx, former, permission, accounts.accounts)
    }
  }

  members.enable(edit tx, member_id, permission, accounts.accounts)
  tx.execute("insert into {registrars} (member_id, email) values ({member_id}, {email})")
}

pub fn present_address() -> smtp.Address {
  email = row.required(db.one<Text>("select email from {access.registrars()}"))
  smtp.Address.parse_international(email) else panic("an address is checked before it's appointed")
}
