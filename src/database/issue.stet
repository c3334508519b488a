// An issue's terms, and the rules in force on them. allocation.stet adds `allot_at` and
// `is_allotted`.
part of database

const create_issue: db.Step = db.step(
  "create_issue",
  """
    create table issue (
      id bigserial primary key,
      company text not null,
      shares_offered bigint not null check (shares_offered > 0),
      rights_per_held_share bigint not null check (rights_per_held_share > 0),
      rights_per_new_share bigint not null check (rights_per_new_share > 0),
      price numeric not null check (price > 0),
      currency text not null,
      deadline timestamptz not null)
    """,
)

const add_extra_limit_percent: db.Step = db.step(
  "add_extra_limit_percent",
  "alter table issue add column extra_limit_percent bigint check (extra_limit_percent between 0 and 10000)",
)

// An older build would allot an issue without its auction, so it mustn't start again.
const add_min_right_price: db.Step = db.step(
  "add_min_right_price",
  "alter table issue add column min_right_price numeric check (min_right_price > 0)",
).block_rollback()

// `original_deadline` is null until the issue is first extended.
const add_original_deadline: db.Step =
  db.step("add_original_deadline", "alter table issue add column original_deadline timestamptz")

// This and the next two cover every term but the deadline.
const other_terms_are_final: db.Step = db_rules.on_update(
  "other_terms_are_final",
  "issue",
  """
    (new.company, new.shares_offered, new.rights_per_held_share, new.rights_per_new_share,
      new.price, new.currency)
    = (old.company, old.shares_offered, old.rights_per_held_share, old.rights_per_new_share,
      old.price, old.currency)
    """,
)

const extra_limit_is_final: db.Step = db_rules.on_update(
  "extra_limit_is_final",
  "issue",
  "new.extra_limit_percent is not distinct from old.extra_limit_percent",
)

const min_right_price_is_final: db.Step = db_rules.on_update(
  "min_right_price_is_final",
  "issue",
  "new.min_right_price is not distinct from old.min_right_price",
)

const deadline_only_moves_later: db.Step =
  db_rules.on_update("deadline_only_moves_later", "issue", "new.deadline >= old.deadline")

// Otherwise an extension would reopen an issue whose choices, or allocation, were final.
const extended_while_open: db.Step = db_rules.on_update(
  "extended_while_open",
  "issue",
  """
    new.deadline = old.deadline
      or (clock_timestamp() < old.deadline
        and not exists (select 1 from allocation where issue_id = old.id))
    """,
  message: "The deadline has passed.",
)

const original_deadline_is_kept: db.Step = db_rules.on_update(
  "original_deadline_is_kept",
  "issue",
  """
    coalesce(new.original_deadline, new.deadline) = coalesce(old.original_deadline, old.deadline)
      and new.original_deadline is distinct from new.deadline
    """,
)
