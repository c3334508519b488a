// Signing in, for the registrar and for shareholders. An account is named by its email address.
import server/auth
import server/http { Anyone, NoLimit, Request, Response }
import server/members
import server/members_sql
import server/verbs { Verbs }

pub const accounts: members_sql.Accounts = members_sql.Accounts {
  options: members.Options { names: :emails, lifetime: 24h },
}

// Shareholders have role 0.
pub const registrar_role = 1

pub fn add_routes(edit router: http.Router<Text>) {
  router.with(members.slow, group => { group.write("POST /login", log_in) })
}

pub fn add_registrar() {
  members.add_admin_from_env("REGISTRAR_EMAIL", "REGISTRAR_PASSWORD", accounts, registrar_role)
}

pub fn identify(request: http.SignInRequest) -> auth.SignIn<Text> {
  members_sql.identify_caller(request, accounts)
}

// The library slows down wrong guesses, and adds the session's token to the reply.
fn log_in(_: Anyone<NoLimit>, request: Request) -> Response {
  members.log_in(
    request,
    members.login_in(request, "email"),
    accounts,
    (_, _) => http.json(200, `{}`),
  )
}
