// Which rows each caller may reach. A statement can only take a table from one of these functions.
import sql
import server/db_group
import server/http { MaybeStaff, SignedIn, Staff }
import server/jobs_sql
import server/row_ids
import server/tables

pub type Registrar = Staff<Text>
pub type Holder = SignedIn<Text>

pub type Issues {}
Issues is tables.Shared { name = "issue" }

pub Issues is row_ids.Table {
  Key = Int
  fn column() -> row_ids.Column { Issues.whole().ids_in("id") }
}

pub fn all_issues(_: Registrar) -> sql.Writable<Issues, sql.Everyone> { Issues.rows() }

pub type Registrars {}
Registrars is tables.Shared { name = "registrar" }

// package.stet lets only src/appointment call this.
pub fn registrars() -> sql.Writable<Registrars, sql.Everyone> { Registrars.rows() }

pub type Shareholders {}

Shareholders is tables.OfMember {
  name = "shareholder"
  member_column = "member_id"
}

pub fn all_shareholders(registrar: Registrar) -> sql.Writable<Shareholders, sql.Everyone> {
  Shareholders.whole().for_staff(registrar)
}

pub type OwedInvitations {}

OwedInvitations is tables.OfMember {
  name = "owed_invitation"
  member_column = "member_id"
}

// package.stet lets only src/owed_invitations call this and the next.
pub fn owed_invitations() -> sql.Writable<OwedInvitations, sql.Everyone> {
  OwedInvitations.whole().shared()
}

pub fn invitation_owed_to(login_name: Str) -> sql.Writable<OwedInvitations, sql.Everyone> {
  shareholders = Shareholders.whole().shared().read_only()
  owed_invitations().where("""
    member_id = (select shareholder.member_id from {shareholders} where shareholder.email = {login_name})
    """)
}

pub type InvitationTurns {}

InvitationTurns is tables.OfMember {
  name = "invitation_turn"
  member_column = "member_id"
}

// package.stet lets only src/code_mail call this.
pub fn invitation_turns() -> sql.Writable<InvitationTurns, sql.Everyone> {
  InvitationTurns.whole().shared()
}

pub type Holdings {}

Holdings is tables.OfMember {
  name = "holding"
  member_column = "member_id"
}

pub Holdings is row_ids.Table {
  Key = Int
  fn column() -> row_ids.Column { Holdings.whole().ids_in("id") }
}

pub fn all_holdings(registrar: Registrar) -> sql.Writable<Holdings, sql.Everyone> {
  Holdings.whole().for_staff(registrar)
}

// Only writable rows can be locked, but a holder's request must never write these.
pub fn own_holdings_to_lock(holder: Holder) -> sql.Writable<Holdings> {
  Holdings.writable(holder.owner())
}

// The issues in which the caller has rights.
pub fn own_issues(holder: Holder) -> sql.Rows<Issues> { own_issues_to_lock(holder).read_only() }

// As with `own_holdings_to_lock`, a holder's request must never write these.
pub fn own_issues_to_lock(holder: Holder) -> sql.Writable<Issues, sql.Everyone> {
  holdings = Holdings.readable(holder.owner())
  Issues.rows().where("id in (select holding.issue_id from {holdings})")
}

pub fn visible_issues(user: MaybeStaff<Text>) -> sql.Rows<Issues> {
  if user.staff is some(registrar) {
    all_issues(registrar).read_only()
  } else {
    own_issues(user.caller)
  }
}

pub type Elections {}

Elections is tables.OfMember {
  name = "election"
  member_column = "member_id"
}

// The caller's holding and election in one issue. There's no other way to make or change one.
pub fn own_stake(holder: Holder, issue_id: Int) -> db_group.Key {
  db_group.owned_tables(Holdings.writable(holder.owner()))
    .with_table(Elections.writable(holder.owner()))
    .key(["{issue_id}"])
}

// A strike deletes the holding's election, and must write these in no other way.
pub fn elections_to_strike(registrar: Registrar) -> sql.Writable<Elections, sql.Everyone> {
  Elections.whole().for_staff(registrar)
}

pub type Strikes {}

Strikes is tables.OfMember {
  name = "strike"
  member_column = "member_id"
}

pub fn all_strikes(registrar: Registrar) -> sql.Writable<Strikes, sql.Everyone> {
  Strikes.whole().for_staff(registrar)
}

pub type Allotments {}

Allotments is tables.OfMember {
  name = "allotment"
  member_column = "member_id"
}

pub type Allocations {}
Allocations is tables.Shared { name = "allocation" }

pub fn allocations(_: Registrar) -> sql.Rows<Allocations> { Allocations.rows().read_only() }

// The part of the register that someone may read.
pub data Register {
  shareholders: sql.Rows<Shareholders>,
  holdings: sql.Rows<Holdings>,
  elections: sql.Rows<Elections>,
  allotments: sql.Rows<Allotments>,
}

pub fn whole_register(registrar: Registrar) -> Register {
  Register {
    shareholders: all_shareholders(registrar).read_only(),
    holdings: all_holdings(registrar).read_only(),
    elections: Elections.whole().for_staff(registrar).read_only(),
    allotments: Allotments.whole().for_staff(registrar).read_only(),
  }
}

pub fn own_register(holder: Holder) -> Register {
  Register {
    shareholders: Shareholders.readable(holder.owner()),
    holdings: Holdings.readable(holder.owner()),
    elections: Elections.readable(holder.owner()),
    allotments: Allotments.readable(holder.owner()),
  }
}

pub data JobTables {
  register: Register,
  strikes: sql.Rows<Strikes>,
  issues: sql.Writable<Issues, sql.Everyone>,
  allotments: sql.Writable<Allotments, sql.Everyone>,
  allocations: sql.Writable<Allocations, sql.Everyone>,
}

// Everyone's rows, with no caller. package.stet lets only the background jobs call this.
pub fn for_job() -> JobTables {
  JobTables {
    register: Register {
      shareholders: Shareholders.whole().shared().read_only(),
      holdings: Holdings.whole().shared().read_only(),
      elections: Elections.whole().shared().read_only(),
      allotments: Allotments.whole().shared().read_only(),
    },
    strikes: Strikes.whole().shared().read_only(),
    issues: Issues.rows(),
    allotments: Allotments.whole().shared(),
    allocations: Allocations.rows(),
  }
}

pub fn allotment_times() -> jobs_sql.Times<Issues, tables.Nobody> {
  jobs_sql.times(Issues.whole(), "allot_at", key: "id")
}
