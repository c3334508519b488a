// Signing in, for the registrar and for shareholders. An account is named by its email address.
// Nobody signs up by themselves. A shareholder is invited, and chooses a password with a code that
// is mailed to them, so that the registrar never knows it.
import error
import json { Json }
import smtp
import unicode
import server/account
import server/auth
import server/db { Tx }
import server/http { Anyone, NoLimit, Request, Response, SignedIn }
import server/members
import server/members_sql
import server/password_reset
import server/verbs { Verbs }
import ./access { Registrar }

pub const accounts: members_sql.Accounts = members_sql.Accounts {
  options: members.Options { names: :emails, lifetime: 24h },
}

// Shareholders have role 0.
pub const registrar_role = 1

// The public routes take `NoLimit` because the library limits each of their calls itself.
pub fn add_routes(edit router: http.Router<Text>) {
  router.with(members.slow, group => {
    group.write("POST /login", log_in)
    group.write("POST /password", set_password)
  })

  router.write("POST /logout", log_out)
}

pub fn identify(request: http.SignInRequest) -> auth.SignIn<Text> {
  members_sql.identify_caller(request, accounts)
}

// The library adds the session's token to the reply.
fn log_in(_: Anyone<NoLimit>, request: Request) -> Response {
  login = members.login_in(request, "email")
  members.log_in(request, login, accounts, (_, _) => http.json(200, `{}`))
}

fn log_out(caller: SignedIn<Text>, request: Request) -> Response {
  members.log_out(request, caller, accounts)
}

data NewPassword is Json { code: Text, password: account.Password }

fn set_password(_: Anyone<NoLimit>, request: Request, new: NewPassword) -> Response {
  password_reset.finish(request, new.code, new.password, accounts, (_, _) => http.empty(204))
}

pub type Email = Text
  where account.is_email(it) and smtp.Address.parse_international(it) is not none,
    "must be an email address"

// The one spelling by which sign-in finds an address's account, and which the register has. The
// library doesn't export its own, so a foreign key and register.tests check that the two agree.
pub fn login_name(email: Email) -> Text {
  if email.char_list().any(passes_for_ascii) { return email.lower_ascii() }
  without_case(email)
}

fn without_case(text: Str) -> Text { unicode.nfc(unicode.fold_simple(unicode.nfc(text))) }

// As the Kelvin sign does for K. Mail to such an address may reach someone else.
fn passes_for_ascii(char: Char) -> Bool {
  char.utf8_size() > 1 and without_case("{char}").is_ascii()
}

// A transaction that may add an account takes this lock first, or two could both make one address's
// account. It's held until the commit.
pub fn lock_new_accounts(edit tx: Tx) {
  tx.execute("select pg_advisory_xact_lock(hashtext('add holders'))")
}

// Adds an invitation to the request queue (see invitations.stet), and makes the account if there's
// none. This fails with 409 if it already has a password.
pub fn queue_requested_invitation(registrar: Registrar, edit tx: Tx, email: Email) {
  member = password_reset.invite(edit tx, email, members.as_staff(registrar), accounts)
  add_shareholder(registrar, edit tx, member.id, email)
}

// Makes a shareholder's account, which serves for all of their issues, and has no password yet.
// Returns its id, or none if the address already has one.
pub fn add(registrar: Registrar, edit tx: Tx, email: Email) -> Text? {
  member = members.add_account(
    edit tx,
    email,
    members.no_password(),
    accounts,
  ) catch error.Error { status: 409, .. } {
    return none
  }

  add_shareholder(registrar, edit tx, member.id, email)
  copy member.id
}

fn add_shareholder(registrar: Registrar, edit tx: Tx, member_id: Str, email: Email) {
  tx.execute("""
    insert into {access.all_shareholders(registrar)} (member_id, email)
    values ({member_id}, {login_name(email)})
    on conflict (member_id) do nothing
    """)
}

// The account has the address as it was spelled, and the register only its `login_name`.
pub fn address_of(member_id: Str) -> smtp.Address {
  address_in(members_sql.get(member_id) else panic("a shareholder refers to their account"))
}

pub fn address_in(member: members.Member) -> smtp.Address {
  smtp.Address.parse_international(member.name)
    else panic("an address is checked before it's invited")
}
