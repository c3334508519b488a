// The register of holdings, the record of those that were struck out, and the rules in force on
// both.
part of database

const create_holding: db.Step = db.step(
  "create_holding",
  """
    create table holding (
      id bigserial primary key,
      member_id text not null references shareholder,
      issue_id bigint not null references issue,
      name text not null,
      shares_held bigint not null check (shares_held > 0),
      rights bigint not null check (rights > 0),
      unique (member_id, issue_id));
    create index holding_by_issue on holding (issue_id, id)
    """,
)

const rights_fit_offer: db.Step = db_rules.always(
  "rights_fit_offer",
  "issue",
  """
    shares_offered
      >= div((select coalesce(sum(rights), 0) from holding where issue_id = issue.id), rights_per_new_share)
    """,
  message: "The register's rights would buy more shares than are offered.",
)

const holding_is_final: db.Step = db_rules.on_update("holding_is_final", "holding", "false")

// An allotted issue stays closed, even if the clock is then set back.
const listed_while_open: db.Step = db_rules.on_insert(
  "listed_while_open",
  "holding",
  "(select clock_timestamp() < deadline and not is_allotted from issue where id = new.issue_id)",
  message: "The deadline has passed.",
)

const removed_while_open: db.Step = db_rules.on_delete(
  "removed_while_open",
  "holding",
  "(select clock_timestamp() < deadline and not is_allotted from issue where id = old.issue_id)",
  message: "The deadline has passed.",
)

// A holding that was struck out, and its choice, as they last stood.
const create_strike: db.Step = db.step(
  "create_strike",
  """
    create table strike (
      id bigserial primary key,
      member_id text not null references shareholder,
      issue_id bigint not null references issue,
      name text not null,
      email text not null,
      shares_held bigint not null,
      exercise bigint not null,
      sell bigint not null,
      extra_shares bigint not null,
      chosen_at timestamptz,
      reason text not null,
      struck_at timestamptz not null);
    create index strike_by_issue on strike (issue_id, id);
    create index strike_by_member on strike (member_id, issue_id)
    """,
)

const add_struck_bid: db.Step = db.step("add_struck_bid", "alter table strike add column bid jsonb")

const strike_is_final: db.Step = db_rules.on_update("strike_is_final", "strike", "false")

const strike_is_kept: db.Step = db_rules.on_delete("strike_is_kept", "strike", "false")

const struck_while_open: db.Step = db_rules.on_insert(
  "struck_while_open",
  "strike",
  "(select clock_timestamp() < deadline and not is_allotted from issue where id = new.issue_id)",
  message: "The deadline has passed.",
)
