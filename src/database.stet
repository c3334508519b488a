// The tables, and the constraints that the database itself enforces.
part database/account, database/dropped, database/issue

import server/db
import server/db_group
import server/db_rules
import server/idempotency_sql
import server/jobs_sql
import server/members_sql
import server/session_sql

// This is part of two migrations, so it can't be edited either.
const within_extra_limit: Literal = """
  (select extra_limit_percent is null
      or new.extra_shares::numeric * 100
        <= (new.exercise / rights_per_new_share)::numeric * extra_limit_percent
    from issue where id = new.issue_id)
  """

// So is this. In an issue with no auction the comparison is null, which breaks a rule.
const meets_minimum_price: Literal = """
  new.bid is null
    or (new.bid->'price')::numeric >= (select min_right_price from issue where id = new.issue_id)
  """

pub type Migrations {}

// At startup the server runs any of these that it hasn't run before. To change a table, add a step
// at the end, and never edit one that has run.
pub Migrations is db.Schema {
  steps = [
    db.app_id("873b8a0fd3bcf6be"),
    members_sql.create_table,
    session_sql.create_table,
    idempotency_sql.create_table,
    create_issue,
    terms_are_final,
    jobs_sql.create_calls_table,
    members_sql.create_reset_table,
    create_shareholder,
    db.step(
      "create_holding",
      """
        create table holding (
          id bigserial primary key,
          member_id text not null references shareholder,
          issue_id bigint not null references issue,
          name text not null,
          shares_held bigint not null check (shares_held > 0),
          rights bigint not null check (rights > 0),
          unique (member_id, issue_id));
        create index holding_by_issue on holding (issue_id, id)
        """,
    ),
    db_rules.always(
      "rights_fit_offer",
      "issue",
      """
        shares_offered
          >= div((select coalesce(sum(rights), 0) from holding where issue_id = issue.id), rights_per_new_share)
        """,
      message: "The register's rights would buy more shares than are offered.",
    ),
    db_rules.on_update("holding_is_final", "holding", "false"),
    db_group.create_table,
    db.step(
      "create_election",
      """
        create table election (
          member_id text not null,
          issue_id bigint not null,
          exercise bigint not null check (exercise >= 0),
          sell bigint not null check (sell >= 0),
          extra_shares bigint not null check (extra_shares >= 0),
          chosen_at timestamptz not null,
          primary key (member_id, issue_id),
          foreign key (member_id, issue_id) references holding (member_id, issue_id))
        """,
    ),
    db_rules.always(
      "choice_fits_rights",
      "election",
      """
        exercise + sell <= (
          select rights from holding
          where holding.member_id = election.member_id and holding.issue_id = election.issue_id)
        """,
    ),
    // These are checked at the commit, so they also stop a request that began in time and was slow.
    db_rules.on_insert(
      "chosen_in_time",
      "election",
      "clock_timestamp() < (select deadline from issue where id = new.issue_id)",
      message: "The deadline has passed.",
    ),
    db_rules.on_update(
      "changed_in_time",
      "election",
      "clock_timestamp() < (select deadline from issue where id = old.issue_id)",
      message: "The deadline has passed.",
    ),
    election_is_kept,
    // `allot_at` is the deadline until the issue has been allotted, and is then null.
    db.step(
      "create_allocation",
      """
        alter table issue
          add column allot_at timestamptz check (allot_at = deadline),
          add column is_allotted boolean not null generated always as (allot_at is null) stored;
        update issue set allot_at = deadline;
        create index issue_by_allot_at on issue (allot_at, id) where allot_at is not null;
        create table allotment (
          member_id text not null,
          issue_id bigint not null,
          shares_from_rights bigint not null check (shares_from_rights >= 0),
          extra_shares_allotted bigint not null check (extra_shares_allotted >= 0),
          primary key (issue_id, member_id),
          foreign key (member_id, issue_id) references holding (member_id, issue_id));
        create table allocation (
          issue_id bigint primary key references issue,
          shares_from_rights bigint not null,
          rights_for_sale bigint not null,
          extra_shares_available bigint not null,
          extra_shares_applied_for bigint not null,
          extra_shares_allotted bigint not null)
        """,
    ),
    db_rules.on_insert(
      "allotments_fit_offer",
      "allocation",
      """
        (select shares_offered from issue where id = new.issue_id) >= (
          select coalesce(sum(shares_from_rights + extra_shares_allotted), 0)
          from allotment where issue_id = new.issue_id)
        """,
    ),
    db_rules.on_update(
      "allotment_is_final",
      "allotment",
      """
        (new.member_id, new.issue_id, new.shares_from_rights, new.extra_shares_allotted)
        = (old.member_id, old.issue_id, old.shares_from_rights, old.extra_shares_allotted)
        """,
    ),
    db.step("add_confirmed_at", "alter table allotment add column confirmed_at timestamptz"),
    // An issue is allotted once, in one transaction, and none of that can be changed afterward.
    db_rules.always(
      "allotted_with_totals",
      "issue",
      "(allot_at is null) = exists (select 1 from allocation where issue_id = issue.id)",
    ),
    db_rules.on_insert(
      "allotted_after_deadline",
      "allocation",
      "clock_timestamp() >= (select deadline from issue where id = new.issue_id)",
    ),
    db.step(
      "tie_allotment_to_allocation",
      """
        alter table allotment add constraint allotment_has_totals
          foreign key (issue_id) references allocation deferrable initially deferred
        """,
    ),
    // A holding has at most one allotment, so once they all have one, no other can be added.
    db_rules.on_insert(
      "everyone_is_allotted",
      "allocation",
      """
        (select count(*) from allotment where issue_id = new.issue_id)
        = (select count(*) from holding where issue_id = new.issue_id)
        """,
    ),
    db_rules.on_delete("allotment_is_kept", "allotment", "false"),
    db_rules.on_update("totals_are_final", "allocation", "false"),
    db_rules.on_delete("totals_are_kept", "allocation", "false"),
    // An allotted issue stays closed, even if the clock is then set back.
    db_rules.on_insert(
      "listed_while_open",
      "holding",
      "(select clock_timestamp() < deadline and not is_allotted from issue where id = new.issue_id)",
      message: "The deadline has passed.",
    ),
    db_rules.on_delete(
      "removed_while_open",
      "holding",
      "(select clock_timestamp() < deadline and not is_allotted from issue where id = old.issue_id)",
      message: "The deadline has passed.",
    ),
    // These check the saved allocation against the saved choices, with none of the server's code.
    // They're rules on its totals, so that each reads the register just once.
    db_rules.on_insert(
      "exercises_are_honored",
      "allocation",
      """
        not exists (
          select 1 from allotment
          left join election
            on election.member_id = allotment.member_id and election.issue_id = allotment.issue_id
          where allotment.issue_id = new.issue_id
            and allotment.shares_from_rights <> coalesce(election.exercise, 0)
              / (select rights_per_new_share from issue where id = new.issue_id))
        """,
    ),
    // No extra allotment is more than was applied for, or a whole share from its exact proportion.
    db_rules.on_insert(
      "extras_follow_applications",
      "allocation",
      """
        not exists (
          select 1 from allotment
          left join election
            on election.member_id = allotment.member_id and election.issue_id = allotment.issue_id
          where allotment.issue_id = new.issue_id
            and (allotment.extra_shares_allotted > coalesce(election.extra_shares, 0)
              or abs(allotment.extra_shares_allotted::numeric * new.extra_shares_applied_for
                  - coalesce(election.extra_shares, 0)::numeric * new.extra_shares_allotted)
                >= greatest(new.extra_shares_applied_for, 1)))
        """,
    ),
    db_rules.on_insert(
      "totals_add_up",
      "allocation",
      """
        (select new.shares_from_rights = coalesce(sum(allotment.shares_from_rights), 0)
            and new.extra_shares_allotted = coalesce(sum(allotment.extra_shares_allotted), 0)
            and new.rights_for_sale = coalesce(sum(election.sell), 0)
            and new.extra_shares_applied_for = coalesce(sum(election.extra_shares), 0)
          from allotment
          left join election
            on election.member_id = allotment.member_id and election.issue_id = allotment.issue_id
          where allotment.issue_id = new.issue_id)
        """,
    ),
    unused_rights_are_shared_out,
    // Otherwise a choice could be made in an open issue, and then moved into a closed one.
    db_rules.on_update(
      "choice_stays_put",
      "election",
      "(new.member_id, new.issue_id) = (old.member_id, old.issue_id)",
    ),
    // `chosen_in_time` and `changed_in_time` go by the clock alone, which may be set back.
    db_rules.on_insert(
      "chosen_before_allotment",
      "election",
      "(select not is_allotted from issue where id = new.issue_id)",
      message: "The deadline has passed.",
    ),
    db_rules.on_update(
      "changed_before_allotment",
      "election",
      "(select not is_allotted from issue where id = old.issue_id)",
      message: "The deadline has passed.",
    ),
    create_registrar,
    one_registrar,
    add_extra_limit_percent,
    extra_limit_is_final,
    // The terms are final, so an `always` would only check every choice again at the allotment.
    db_rules.on_insert("chosen_within_limit", "election", within_extra_limit),
    db_rules.on_update("changed_within_limit", "election", within_extra_limit),
    // A holding that was struck out, and its choice, as they last stood.
    db.step(
      "create_strike",
      """
        create table strike (
          id bigserial primary key,
          member_id text not null references shareholder,
          issue_id bigint not null references issue,
          name text not null,
          email text not null,
          shares_held bigint not null,
          exercise bigint not null,
          sell bigint not null,
          extra_shares bigint not null,
          chosen_at timestamptz,
          reason text not null,
          struck_at timestamptz not null);
        create index strike_by_issue on strike (issue_id, id);
        create index strike_by_member on strike (member_id, issue_id)
        """,
    ),
    db_rules.on_update("strike_is_final", "strike", "false"),
    db_rules.on_delete("strike_is_kept", "strike", "false"),
    db_rules.on_insert(
      "struck_while_open",
      "strike",
      "(select clock_timestamp() < deadline and not is_allotted from issue where id = new.issue_id)",
      message: "The deadline has passed.",
    ),
    // A choice only goes along with its holding, so `removed_while_open` keeps that to the
    // deadline.
    db_rules.on_delete(
      "election_is_kept_or_struck",
      "election",
      """
        not exists (
          select 1 from holding
          where holding.member_id = old.member_id and holding.issue_id = old.issue_id)
        and exists (
          select 1 from strike
          where strike.member_id = old.member_id and strike.issue_id = old.issue_id
            and (strike.exercise, strike.sell, strike.extra_shares, strike.chosen_at)
              = (old.exercise, old.sell, old.extra_shares, old.chosen_at))
        """,
    ),
    db_rules.drop("election_is_kept"),
    add_min_right_price,
    min_right_price_is_final,
    db.step(
      "add_bid",
      """
        alter table election
          add column bid jsonb,
          add constraint bid_has_shares
            check (bid is null or coalesce((bid->'shares')::bigint, 0) between 1 and 1000000000000),
          add constraint bidder_sells_nothing check (bid is null or sell = 0)
        """,
    ),
    db_rules.on_insert("bid_meets_minimum", "election", meets_minimum_price),
    db_rules.on_update("changed_bid_meets_minimum", "election", meets_minimum_price),
    db.step("add_struck_bid", "alter table strike add column bid jsonb"),
    // `election_is_kept_or_struck` covers the rest of the choice.
    db_rules.on_delete(
      "bid_is_kept_or_struck",
      "election",
      """
        old.bid is null or exists (
          select 1 from strike
          where strike.member_id = old.member_id and strike.issue_id = old.issue_id
            and (strike.bid, strike.chosen_at) = (old.bid, old.chosen_at))
        """,
    ),
    // Earlier issues sold nothing, so their holders owe just for their shares. The rules that make
    // an allocation final are only off inside the step's own transaction. `amount_due` has no
    // default, so that a copy of an older build that's still running can't allot without it.
    db.step(
      "add_amounts",
      """
        alter table allotment
          add column shares_bought bigint not null default 0 check (shares_bought >= 0),
          add column rights_sold bigint not null default 0 check (rights_sold >= 0),
          add column rights_cost numeric(38, 2) not null default 0 check (rights_cost >= 0),
          add column sale_proceeds numeric(38, 2) not null default 0 check (sale_proceeds >= 0),
          add column amount_due numeric(38, 2),
          disable trigger user;
        update allotment set amount_due = 0.01 * ceil(
          (select price from issue where id = issue_id) * (shares_from_rights + extra_shares_allotted) * 100);
        alter table allotment alter column amount_due set not null, enable trigger user
        """,
    ),
    db.step(
      "add_total_amounts",
      """
        alter table allocation
          add column right_price numeric check (right_price > 0),
          add column shares_bought bigint not null default 0,
          add column rights_sold bigint not null default 0,
          add column sale_proceeds numeric(38, 2) not null default 0,
          add column amount_due numeric(38, 2),
          disable trigger user;
        update allocation set amount_due = (
          select coalesce(sum(amount_due), 0) from allotment where issue_id = allocation.issue_id);
        alter table allocation alter column amount_due set not null, enable trigger user
        """,
    ),
    db_rules.on_update(
      "amounts_are_final",
      "allotment",
      """
        (new.shares_bought, new.rights_sold, new.rights_cost, new.sale_proceeds, new.amount_due)
        = (old.shares_bought, old.rights_sold, old.rights_cost, old.sale_proceeds, old.amount_due)
        """,
    ),
    // Like the rule that it replaces, but after an auction no rights are kept for outside buyers.
    db_rules.on_insert(
      "spare_rights_are_shared_out",
      "allocation",
      """
        new.extra_shares_allotted = least(new.extra_shares_available, new.extra_shares_applied_for)
          and new.shares_from_rights + new.shares_bought + new.extra_shares_available = (
            select div(
              (select coalesce(sum(rights), 0) from holding where issue_id = new.issue_id)
                - case when min_right_price is null then new.rights_for_sale else 0 end,
              rights_per_new_share)
            from issue where id = new.issue_id)
        """,
    ),
    db_rules.drop("unused_rights_are_shared_out"),
    // These check an auction and the amounts, as the rules above do the rest of an allocation.
    db_rules.on_insert(
      "bought_shares_fit_offer",
      "allocation",
      """
        (select shares_offered from issue where id = new.issue_id) >= (
          select coalesce(sum(shares_from_rights + shares_bought + extra_shares_allotted), 0)
          from allotment where issue_id = new.issue_id)
        """,
    ),
    db_rules.on_insert(
      "sales_balance",
      "allocation",
      """
        (select coalesce(sum(rights_cost) = sum(sale_proceeds)
            and sum(rights_sold)
              = sum(shares_bought) * (select rights_per_new_share from issue where id = new.issue_id), true)
          from allotment where issue_id = new.issue_id)
        """,
    ),
    db_rules.on_insert(
      "amounts_add_up",
      "allocation",
      """
        (select new.shares_bought = coalesce(sum(shares_bought), 0)
            and new.rights_sold = coalesce(sum(rights_sold), 0)
            and new.sale_proceeds = coalesce(sum(sale_proceeds), 0)
            and new.amount_due = coalesce(sum(amount_due), 0)
          from allotment where issue_id = new.issue_id)
        """,
    ),
    // Nobody sells more than they marked for sale, or buys more than they bid for at the price. A
    // bid above the price is filled.
    db_rules.on_insert(
      "sales_follow_choices",
      "allocation",
      """
        not exists (
          select 1 from allotment
          left join election
            on election.member_id = allotment.member_id and election.issue_id = allotment.issue_id
          where allotment.issue_id = new.issue_id
            and (allotment.rights_sold > coalesce(election.sell, 0)
              or allotment.shares_bought > case when (election.bid->'price')::numeric >= new.right_price
                then (election.bid->'shares')::bigint else 0 end
              or allotment.shares_bought < case when (election.bid->'price')::numeric > new.right_price
                then (election.bid->'shares')::bigint else 0 end))
        """,
    ),
    db_rules.on_insert(
      "amounts_follow_prices",
      "allocation",
      """
        not exists (
          select 1 from allotment
          where issue_id = new.issue_id
            and (rights_cost * 100 <> ceil(coalesce(new.right_price, 0) * 100 * shares_bought
                * (select rights_per_new_share from issue where id = new.issue_id))
              or (amount_due - rights_cost + sale_proceeds) * 100
                <> ceil((select price from issue where id = new.issue_id) * 100
                  * (shares_from_rights + shares_bought + extra_shares_allotted))))
        """,
    ),
    add_original_deadline,
    deadline_only_moves_later,
    extended_while_open,
    original_deadline_is_kept,
    other_terms_are_final,
    db_rules.drop("terms_are_final"),
    spell_addresses_as_sign_in_does,
    create_owed_invitation,
    create_invitation_turn,
  ]
}
