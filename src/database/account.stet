// Who the registrar and the shareholders are, and who has yet to be invited. Their accounts are in
// the library's table, `st_member`.
part of database

// Whoever has a registrar's access. Older builds allowed several, so each is listed here for the
// next start to remove, and such a build mustn't start again.
pub const create_registrar: db.Step = db.step(
  "create_registrar",
  """
    create table registrar (
      member_id text primary key references st_member,
      email text not null);
    insert into registrar select id, name from st_member where role > 0
    """,
).block_rollback()

const one_registrar: db.Step =
  db_rules.on_insert("one_registrar", "registrar", "(select count(*) from registrar) = 1")

// `email` is the address as sign-in spells it (`accounts.login_name`), which the next step's
// foreign key enforces.
const create_shareholder: db.Step = db.step(
  "create_shareholder",
  """
    create table shareholder (
      member_id text primary key references st_member,
      email text not null unique)
    """,
)

// Older builds spelled addresses another way. One row's new spelling may be another's old one, so
// they needn't be unique meanwhile.
pub const spell_addresses_as_sign_in_does: db.Step = db.step(
  "spell_addresses_as_sign_in_does",
  """
    alter table shareholder drop constraint shareholder_email_key;
    update shareholder set email = login_name from st_member
      where id = member_id and email <> login_name;
    alter table st_member add unique (id, login_name);
    alter table shareholder
      add constraint shareholder_email_key unique (email),
      add constraint email_is_login_name
        foreign key (member_id, email) references st_member (id, login_name)
    """,
)

// A holder who has been entered, and has yet to be invited. src/owed_invitations.stet explains its
// states.
const create_owed_invitation: db.Step = db.step(
  "create_owed_invitation",
  """
    create table owed_invitation (
      member_id text primary key references shareholder,
      job_id text)
    """,
)

// A holder has a row while an invitation to them is being sent.
const create_invitation_turn: db.Step = db.step(
  "create_invitation_turn",
  """
    create table invitation_turn (
      member_id text primary key references shareholder,
      ends_at timestamptz not null)
    """,
)
