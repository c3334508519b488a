// There's one registrar, and it's the address that the latest successful start was given. That's
// kept in the database, since other copies of the server may have started with another.
import backoff
import settings
import smtp
import server/config
import server/db { Tx }
import server/members { Member }
import server/members_sql
import server/row
import ./access
import ./accounts { Email, registrar_role }

pub fn address_from_settings() -> Email {
  settings.parsed("REGISTRAR_EMAIL", text => Email.of(text), "an email address")
    else fail config.invalid("REGISTRAR_EMAIL", "it isn't set")
}

// This runs at every start, so a dropped connection mustn't stop the server. It's safe to repeat.
pub fn appoint(email: Email) {
  backoff.retry(
    () => {
      member = members_sql.any_by_name(email) else add_account(email)
      if member.role != registrar_role {
        fail config.invalid("REGISTRAR_EMAIL", "it's a shareholder's address")
      }

      db.transaction(tx => hand_over(edit tx, member.id, email))
    },
    should_retry: failure => failure.status == 503,
    max_attempts: 8,
  )
}

// The account begins disabled, so that it has no access unless the hand-over is saved too.
fn add_account(email: Email) -> Member {
  members.add_admin_from_env_with(
    "REGISTRAR_EMAIL",
    "REGISTRAR_PASSWORD",
    accounts.accounts,
    registrar_role,
    (tx, added) => members.disable(edit tx, added.id, members.allowed_by_app(), accounts.accounts),
  )

  // If the library can't use the password, it only logs why.
  members_sql.any_by_name(email)
    else fail config.invalid("REGISTRAR_PASSWORD", "a new registrar needs a usable password")
}

// Disabling an account ends its sessions and its reset codes, but keeps its password.
fn hand_over(edit tx: Tx, member_id: Str, email: Email) {
  tx.execute("select pg_advisory_xact_lock(hashtext('appoint a registrar'))")
  registrars = access.registrars()
  permission = members.allowed_by_app()
  for former in tx.execute_all<Text>("delete from {registrars} returning member_id") {
    if former != member_id {
      members.disable(edit tx, former, permission, accounts.accounts)
    }
  }

  members.enable(edit tx, member_id, permission, accounts.accounts)
  tx.execute("insert into {registrars} (member_id, email) values ({member_id}, {email})")
}

pub fn present_address() -> smtp.Address {
  email = row.required(db.one<Text>("select email from {access.registrars()}"))
  smtp.Address.parse_international(email) else panic("an address is checked before it's appointed")
}
