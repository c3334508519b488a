// Each holder's latest choice, and the rules in force on it.
part of database

const create_election: db.Step = db.step(
  "create_election",
  """
    create table election (
      member_id text not null,
      issue_id bigint not null,
      exercise bigint not null check (exercise >= 0),
      sell bigint not null check (sell >= 0),
      extra_shares bigint not null check (extra_shares >= 0),
      chosen_at timestamptz not null,
      primary key (member_id, issue_id),
      foreign key (member_id, issue_id) references holding (member_id, issue_id))
    """,
)

const add_bid: db.Step = db.step(
  "add_bid",
  """
    alter table election
      add column bid jsonb,
      add constraint bid_has_shares
        check (bid is null or coalesce((bid->'shares')::bigint, 0) between 1 and 1000000000000),
      add constraint bidder_sells_nothing check (bid is null or sell = 0)
    """,
)

const choice_fits_rights: db.Step = db_rules.always(
  "choice_fits_rights",
  "election",
  """
    exercise + sell <= (
      select rights from holding
      where holding.member_id = election.member_id and holding.issue_id = election.issue_id)
    """,
)

// Otherwise a choice could be made in an open issue, and then moved into a closed one.
const choice_stays_put: db.Step = db_rules.on_update(
  "choice_stays_put",
  "election",
  "(new.member_id, new.issue_id) = (old.member_id, old.issue_id)",
)

// These are checked at the commit, so they also stop a request that began in time and was slow.
const chosen_in_time: db.Step = db_rules.on_insert(
  "chosen_in_time",
  "election",
  "clock_timestamp() < (select deadline from issue where id = new.issue_id)",
  message: "The deadline has passed.",
)

const changed_in_time: db.Step = db_rules.on_update(
  "changed_in_time",
  "election",
  "clock_timestamp() < (select deadline from issue where id = old.issue_id)",
  message: "The deadline has passed.",
)

// `chosen_in_time` and `changed_in_time` go by the clock alone, which may be set back.
const chosen_before_allotment: db.Step = db_rules.on_insert(
  "chosen_before_allotment",
  "election",
  "(select not is_allotted from issue where id = new.issue_id)",
  message: "The deadline has passed.",
)

const changed_before_allotment: db.Step = db_rules.on_update(
  "changed_before_allotment",
  "election",
  "(select not is_allotted from issue where id = old.issue_id)",
  message: "The deadline has passed.",
)

// This is part of two migrations, so it can't be edited.
const within_extra_limit: Literal = """
  (select extra_limit_percent is null
      or new.extra_shares::numeric * 100
        <= (new.exercise / rights_per_new_share)::numeric * extra_limit_percent
    from issue where id = new.issue_id)
  """

// The terms are final, so an `always` would only check every choice again at the allotment.
const chosen_within_limit: db.Step =
  db_rules.on_insert("chosen_within_limit", "election", within_extra_limit)

const changed_within_limit: db.Step =
  db_rules.on_update("changed_within_limit", "election", within_extra_limit)

// This is part of two migrations, so it can't be edited. In an issue with no auction the comparison
// is null, which breaks a rule.
const meets_minimum_price: Literal = """
  new.bid is null
    or (new.bid->'price')::numeric >= (select min_right_price from issue where id = new.issue_id)
  """

const bid_meets_minimum: db.Step =
  db_rules.on_insert("bid_meets_minimum", "election", meets_minimum_price)

const changed_bid_meets_minimum: db.Step =
  db_rules.on_update("changed_bid_meets_minimum", "election", meets_minimum_price)

// A choice only goes along with its holding, so `removed_while_open` keeps that to the deadline.
const election_is_kept_or_struck: db.Step = db_rules.on_delete(
  "election_is_kept_or_struck",
  "election",
  """
    not exists (
      select 1 from holding
      where holding.member_id = old.member_id and holding.issue_id = old.issue_id)
    and exists (
      select 1 from strike
      where strike.member_id = old.member_id and strike.issue_id = old.issue_id
        and (strike.exercise, strike.sell, strike.extra_shares, strike.chosen_at)
          = (old.exercise, old.sell, old.extra_shares, old.chosen_at))
    """,
)

// `election_is_kept_or_struck` covers the rest of the choice.
const bid_is_kept_or_struck: db.Step = db_rules.on_delete(
  "bid_is_kept_or_struck",
  "election",
  """
    old.bid is null or exists (
      select 1 from strike
      where strike.member_id = old.member_id and strike.issue_id = old.issue_id
        and (strike.bid, strike.chosen_at) = (old.bid, old.chosen_at))
    """,
)
