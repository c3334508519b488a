// A portal for rights issues. Any number of copies can share the database. NOTES.md has the rules
// that must always hold, and README.md says what checks each of them.

import cores
import error
import settings
import system
import server/account
import server/config
import server/db { Db }
import server/http
import server/mail
import server/members
import server/password_reset
import server/session
import server/session_sql
import ./accounts
import ./appointment
import ./closing
import ./confirmations
import ./database
import ./deadlines
import ./elections
import ./extensions
import ./holdings
import ./invitations
import ./issues
import ./mailer
import ./notices
import ./register
import ./reports
import ./startup
import ./strikes

// No route invites anyone, or makes their account, without the lock on new accounts.
claim before members.add_account(_, _, _, _) inside db.change { accounts.lock_new_accounts called }

claim before password_reset.invite(_, _, _, _) inside db.change {
  accounts.lock_new_accounts called
}

fn add_routes(edit router: http.Router<Text>) {
  accounts.add_routes(edit router)
  invitations.add_routes(edit router)
  issues.add_routes(edit router)
  extensions.add_routes(edit router)
  register.add_routes(edit router)
  strikes.add_routes(edit router)
  holdings.add_routes(edit router)
  elections.add_routes(edit router)
  router.background(closing.run)
  router.background(closing.catch_up)
  router.health("/healthz", startup.wait_for_start)
}

// A request that misses the deadline as it's being saved is refused by a rule of the database's,
// after its handler has returned. A rule can't have a code, so it gets one here.
fn error_reply(request: http.Request, failure: error.Error) -> http.Response {
  if deadlines.is_too_late(failure) { return http.json_errors(request, deadlines.closed()) }
  http.json_errors(request, failure)
}

fn main() {
  system.private_file_modes()
  session.bearer_only()
  account.reserve_hash_memory()
  host = settings.host("HOST") else "127.0.0.1"
  port = settings.port("PORT") else 8080
  http_config = http.Config { max_body: 65_536, staff_role: accounts.registrar_role }

  // Check the settings first, since a migration can't be undone.
  http_config.validate(host)
  sender = mailer.sender_from_settings()
  registrar = appointment.address_from_settings()
  _ = mailer.relay()

  // Each write to an issue locks its row first, and a choice also locks its holder's rows. At the
  // serializable level, a rush on one issue could keep restarting the allotment of another.
  var opened = db.open_from_settings(db.all_read_committed())
  opened.migrate<database.Migrations>()

  cores.each(config.core_count(port), _ => {
    with Db = opened, session.Sessions = session_sql.in_db(), mail.Transport = mailer.relay() {
      http.serve(
        host,
        port,
        http_config,
        accounts.identify,
        error_reply,
        (edit router: http.Router<Text>) => {
          add_routes(edit router)
          router.on_ready(bound => appointment.finish_start(registrar, bound))
          router.background(() => invitations.run_register_queue(sender))
          router.background(() => invitations.run_request_queue(sender))
          router.background(() => notices.run(sender))
          router.background(() => confirmations.run(sender))
          router.background(() => reports.run(sender))
        },
        order: startup.AfterStart {},
      )
    }
  })
}
