// Each holder's `allotment` and each issue's totals, its `allocation`. The rules here, which are
// all in force, have them saved once and for good. figures.stet checks what they say.
part of database

// `allot_at` is the deadline until the issue has been allotted, and is then null.
const create_allocation: db.Step = db.step(
  "create_allocation",
  """
    alter table issue
      add column allot_at timestamptz check (allot_at = deadline),
      add column is_allotted boolean not null generated always as (allot_at is null) stored;
    update issue set allot_at = deadline;
    create index issue_by_allot_at on issue (allot_at, id) where allot_at is not null;
    create table allotment (
      member_id text not null,
      issue_id bigint not null,
      shares_from_rights bigint not null check (shares_from_rights >= 0),
      extra_shares_allotted bigint not null check (extra_shares_allotted >= 0),
      primary key (issue_id, member_id),
      foreign key (member_id, issue_id) references holding (member_id, issue_id));
    create table allocation (
      issue_id bigint primary key references issue,
      shares_from_rights bigint not null,
      rights_for_sale bigint not null,
      extra_shares_available bigint not null,
      extra_shares_applied_for bigint not null,
      extra_shares_allotted bigint not null)
    """,
)

const add_confirmed_at: db.Step =
  db.step("add_confirmed_at", "alter table allotment add column confirmed_at timestamptz")

const tie_allotment_to_allocation: db.Step = db.step(
  "tie_allotment_to_allocation",
  """
    alter table allotment add constraint allotment_has_totals
      foreign key (issue_id) references allocation deferrable initially deferred
    """,
)

// Earlier issues sold nothing, so their holders owe just for their shares. The rules that make an
// allocation final are only off inside the step's own transaction. `amount_due` has no default, so
// that a copy of an older build that's still running can't allot without it.
const add_amounts: db.Step = db.step(
  "add_amounts",
  """
    alter table allotment
      add column shares_bought bigint not null default 0 check (shares_bought >= 0),
      add column rights_sold bigint not null default 0 check (rights_sold >= 0),
      add column rights_cost numeric(38, 2) not null default 0 check (rights_cost >= 0),
      add column sale_proceeds numeric(38, 2) not null default 0 check (sale_proceeds >= 0),
      add column amount_due numeric(38, 2),
      disable trigger user;
    update allotment set amount_due = 0.01 * ceil(
      (select price from issue where id = issue_id) * (shares_from_rights + extra_shares_allotted) * 100);
    alter table allotment alter column amount_due set not null, enable trigger user
    """,
)

const add_total_amounts: db.Step = db.step(
  "add_total_amounts",
  """
    alter table allocation
      add column right_price numeric check (right_price > 0),
      add column shares_bought bigint not null default 0,
      add column rights_sold bigint not null default 0,
      add column sale_proceeds numeric(38, 2) not null default 0,
      add column amount_due numeric(38, 2),
      disable trigger user;
    update allocation set amount_due = (
      select coalesce(sum(amount_due), 0) from allotment where issue_id = allocation.issue_id);
    alter table allocation alter column amount_due set not null, enable trigger user
    """,
)

// An issue is allotted once, in one transaction, and none of that can be changed afterward.
const allotted_with_totals: db.Step = db_rules.always(
  "allotted_with_totals",
  "issue",
  "(allot_at is null) = exists (select 1 from allocation where issue_id = issue.id)",
)

const allotted_after_deadline: db.Step = db_rules.on_insert(
  "allotted_after_deadline",
  "allocation",
  "clock_timestamp() >= (select deadline from issue where id = new.issue_id)",
)

// A holding has at most one allotment, so once they all have one, no other can be added.
const everyone_is_allotted: db.Step = db_rules.on_insert(
  "everyone_is_allotted",
  "allocation",
  """
    (select count(*) from allotment where issue_id = new.issue_id)
    = (select count(*) from holding where issue_id = new.issue_id)
    """,
)

const allotment_is_final: db.Step = db_rules.on_update(
  "allotment_is_final",
  "allotment",
  """
    (new.member_id, new.issue_id, new.shares_from_rights, new.extra_shares_allotted)
    = (old.member_id, old.issue_id, old.shares_from_rights, old.extra_shares_allotted)
    """,
)

const amounts_are_final: db.Step = db_rules.on_update(
  "amounts_are_final",
  "allotment",
  """
    (new.shares_bought, new.rights_sold, new.rights_cost, new.sale_proceeds, new.amount_due)
    = (old.shares_bought, old.rights_sold, old.rights_cost, old.sale_proceeds, old.amount_due)
    """,
)

const allotment_is_kept: db.Step = db_rules.on_delete("allotment_is_kept", "allotment", "false")

const totals_are_final: db.Step = db_rules.on_update("totals_are_final", "allocation", "false")

const totals_are_kept: db.Step = db_rules.on_delete("totals_are_kept", "allocation", "false")
