// The tables, and the constraints that the database itself enforces.
part database/account, database/dropped, database/election, database/holding, database/issue

import server/db
import server/db_group
import server/db_rules
import server/idempotency_sql
import server/jobs_sql
import server/members_sql
import server/session_sql

pub type Migrations {}

// At startup the server runs any of these that it hasn't run before. To change a table, add a step
// at the end, and never edit one that has run.
pub Migrations is db.Schema {
  steps = [
    db.app_id("873b8a0fd3bcf6be"),
    members_sql.create_table,
    session_sql.create_table,
    idempotency_sql.create_table,
    create_issue,
    terms_are_final,
    jobs_sql.create_calls_table,
    members_sql.create_reset_table,
    create_shareholder,
    create_holding,
    rights_fit_offer,
    holding_is_final,
    db_group.create_table,
    create_election,
    choice_fits_rights,
    chosen_in_time,
    changed_in_time,
    election_is_kept,
    // `allot_at` is the deadline until the issue has been allotted, and is then null.
    db.step(
      "create_allocation",
      """
        alter table issue
          add column allot_at timestamptz check (allot_at = deadline),
          add column is_allotted boolean not null generated always as (allot_at is null) stored;
        update issue set allot_at = deadline;
        create index issue_by_allot_at on issue (allot_at, id) where allot_at is not null;
        create table allotment (
          member_id text not null,
          issue_id bigint not null,
          shares_from_rights bigint not null check (shares_from_rights >= 0),
          extra_shares_allotted bigint not null check (extra_shares_allotted >= 0),
          primary key (issue_id, member_id),
          foreign key (member_id, issue_id) references holding (member_id, issue_id));
        create table allocation (
          issue_id bigint primary key references issue,
          shares_from_rights bigint not null,
          rights_for_sale bigint not null,
          extra_shares_available bigint not null,
          extra_shares_applied_for bigint not null,
          extra_shares_allotted bigint not null)
        """,
    ),
    db_rules.on_insert(
      "allotments_fit_offer",
      "allocation",
      """
        (select shares_offered from issue where id = new.issue_id) >= (
          select coalesce(sum(shares_from_rights + extra_shares_allotted), 0)
          from allotment where issue_id = new.issue_id)
        """,
    ),
    db_rules.on_update(
      "allotment_is_final",
      "allotment",
      """
        (new.member_id, new.issue_id, new.shares_from_rights, new.extra_shares_allotted)
        = (old.member_id, old.issue_id, old.shares_from_rights, old.extra_shares_allotted)
        """,
    ),
    db.step("add_confirmed_at", "alter table allotment add column confirmed_at timestamptz"),
    // An issue is allotted once, in one transaction, and none of that can be changed afterward.
    db_rules.always(
      "allotted_with_totals",
      "issue",
      "(allot_at is null) = exists (select 1 from allocation where issue_id = issue.id)",
    ),
    db_rules.on_insert(
      "allotted_after_deadline",
      "allocation",
      "clock_timestamp() >= (select deadline from issue where id = new.issue_id)",
    ),
    db.step(
      "tie_allotment_to_allocation",
      """
        alter table allotment add constraint allotment_has_totals
          foreign key (issue_id) references allocation deferrable initially deferred
        """,
    ),
    // A holding has at most one allotment, so once they all have one, no other can be added.
    db_rules.on_insert(
      "everyone_is_allotted",
      "allocation",
      """
        (select count(*) from allotment where issue_id = new.issue_id)
        = (select count(*) from holding where issue_id = new.issue_id)
        """,
    ),
    db_rules.on_delete("allotment_is_kept", "allotment", "false"),
    db_rules.on_update("totals_are_final", "allocation", "false"),
    db_rules.on_delete("totals_are_kept", "allocation", "false"),
    listed_while_open,
    removed_while_open,
    // These check the saved allocation against the saved choices, with none of the server's code.
    // They're rules on its totals, so that each reads the register just once.
    db_rules.on_insert(
      "exercises_are_honored",
      "allocation",
      """
        not exists (
          select 1 from allotment
          left join election
            on election.member_id = allotment.member_id and election.issue_id = allotment.issue_id
          where allotment.issue_id = new.issue_id
            and allotment.shares_from_rights <> coalesce(election.exercise, 0)
              / (select rights_per_new_share from issue where id = new.issue_id))
        """,
    ),
    // No extra allotment is more than was applied for, or a whole share from its exact proportion.
    db_rules.on_insert(
      "extras_follow_applications",
      "allocation",
      """
        not exists (
          select 1 from allotment
          left join election
            on election.member_id = allotment.member_id and election.issue_id = allotment.issue_id
          where allotment.issue_id = new.issue_id
            and (allotment.extra_shares_allotted > coalesce(election.extra_shares, 0)
              or abs(allotment.extra_shares_allotted::numeric * new.extra_shares_applied_for
                  - coalesce(election.extra_shares, 0)::numeric * new.extra_shares_allotted)
                >= greatest(new.extra_shares_applied_for, 1)))
        """,
    ),
    db_rules.on_insert(
      "totals_add_up",
      "allocation",
      """
        (select new.shares_from_rights = coalesce(sum(allotment.shares_from_rights), 0)
            and new.extra_shares_allotted = coalesce(sum(allotment.extra_shares_allotted), 0)
            and new.rights_for_sale = coalesce(sum(election.sell), 0)
            and new.extra_shares_applied_for = coalesce(sum(election.extra_shares), 0)
          from allotment
          left join election
            on election.member_id = allotment.member_id and election.issue_id = allotment.issue_id
          where allotment.issue_id = new.issue_id)
        """,
    ),
    unused_rights_are_shared_out,
    choice_stays_put,
    chosen_before_allotment,
    changed_before_allotment,
    create_registrar,
    one_registrar,
    add_extra_limit_percent,
    extra_limit_is_final,
    chosen_within_limit,
    changed_within_limit,
    create_strike,
    strike_is_final,
    strike_is_kept,
    struck_while_open,
    election_is_kept_or_struck,
    db_rules.drop("election_is_kept"),
    add_min_right_price,
    min_right_price_is_final,
    add_bid,
    bid_meets_minimum,
    changed_bid_meets_minimum,
    add_struck_bid,
    bid_is_kept_or_struck,
    // Earlier issues sold nothing, so their holders owe just for their shares. The rules that make
    // an allocation final are only off inside the step's own transaction. `amount_due` has no
    // default, so that a copy of an older build that's still running can't allot without it.
    db.step(
      "add_amounts",
      """
        alter table allotment
          add column shares_bought bigint not null default 0 check (shares_bought >= 0),
          add column rights_sold bigint not null default 0 check (rights_sold >= 0),
          add column rights_cost numeric(38, 2) not null default 0 check (rights_cost >= 0),
          add column sale_proceeds numeric(38, 2) not null default 0 check (sale_proceeds >= 0),
          add column amount_due numeric(38, 2),
          disable trigger user;
        update allotment set amount_due = 0.01 * ceil(
          (select price from issue where id = issue_id) * (shares_from_rights + extra_shares_allotted) * 100);
        alter table allotment alter column amount_due set not null, enable trigger user
        """,
    ),
    db.step(
      "add_total_amounts",
      """
        alter table allocation
          add column right_price numeric check (right_price > 0),
          add column shares_bought bigint not null default 0,
          add column rights_sold bigint not null default 0,
          add column sale_proceeds numeric(38, 2) not null default 0,
          add column amount_due numeric(38, 2),
          disable trigger user;
        update allocation set amount_due = (
          select coalesce(sum(amount_due), 0) from allotment where issue_id = allocation.issue_id);
        alter table allocation alter column amount_due set not null, enable trigger user
        """,
    ),
    db_rules.on_update(
      "amounts_are_final",
      "allotment",
      """
        (new.shares_bought, new.rights_sold, new.rights_cost, new.sale_proceeds, new.amount_due)
        = (old.shares_bought, old.rights_sold, old.rights_cost, old.sale_proceeds, old.amount_due)
        """,
    ),
    // Like the rule that it replaces, but after an auction no rights are kept for outside buyers.
    db_rules.on_insert(
      "spare_rights_are_shared_out",
      "allocation",
      """
        new.extra_shares_allotted = least(new.extra_shares_available, new.extra_shares_applied_for)
          and new.shares_from_rights + new.shares_bought + new.extra_shares_available = (
            select div(
              (select coalesce(sum(rights), 0) from holding where issue_id = new.issue_id)
                - case when min_right_price is null then new.rights_for_sale else 0 end,
              rights_per_new_share)
            from issue where id = new.issue_id)
        """,
    ),
    db_rules.drop("unused_rights_are_shared_out"),
    // These check an auction and the amounts, as the rules above do the rest of an allocation.
    db_rules.on_insert(
      "bought_shares_fit_offer",
      "allocation",
      """
        (select shares_offered from issue where id = new.issue_id) >= (
          select coalesce(sum(shares_from_rights + shares_bought + extra_shares_allotted), 0)
          from allotment where issue_id = new.issue_id)
        """,
    ),
    db_rules.on_insert(
      "sales_balance",
      "allocation",
      """
        (select coalesce(sum(rights_cost) = sum(sale_proceeds)
            and sum(rights_sold)
              = sum(shares_bought) * (select rights_per_new_share from issue where id = new.issue_id), true)
          from allotment where issue_id = new.issue_id)
        """,
    ),
    db_rules.on_insert(
      "amounts_add_up",
      "allocation",
      """
        (select new.shares_bought = coalesce(sum(shares_bought), 0)
            and new.rights_sold = coalesce(sum(rights_sold), 0)
            and new.sale_proceeds = coalesce(sum(sale_proceeds), 0)
            and new.amount_due = coalesce(sum(amount_due), 0)
          from allotment where issue_id = new.issue_id)
        """,
    ),
    // Nobody sells more than they marked for sale, or buys more than they bid for at the price. A
    // bid above the price is filled.
    db_rules.on_insert(
      "sales_follow_choices",
      "allocation",
      """
        not exists (
          select 1 from allotment
          left join election
            on election.member_id = allotment.member_id and election.issue_id = allotment.issue_id
          where allotment.issue_id = new.issue_id
            and (allotment.rights_sold > coalesce(election.sell, 0)
              or allotment.shares_bought > case when (election.bid->'price')::numeric >= new.right_price
                then (election.bid->'shares')::bigint else 0 end
              or allotment.shares_bought < case when (election.bid->'price')::numeric > new.right_price
                then (election.bid->'shares')::bigint else 0 end))
        """,
    ),
    db_rules.on_insert(
      "amounts_follow_prices",
      "allocation",
      """
        not exists (
          select 1 from allotment
          where issue_id = new.issue_id
            and (rights_cost * 100 <> ceil(coalesce(new.right_price, 0) * 100 * shares_bought
                * (select rights_per_new_share from issue where id = new.issue_id))
              or (amount_due - rights_cost + sale_proceeds) * 100
                <> ceil((select price from issue where id = new.issue_id) * 100
                  * (shares_from_rights + shares_bought + extra_shares_allotted))))
        """,
    ),
    add_original_deadline,
    deadline_only_moves_later,
    extended_while_open,
    original_deadline_is_kept,
    other_terms_are_final,
    db_rules.drop("terms_are_final"),
    spell_addresses_as_sign_in_does,
    create_owed_invitation,
    create_invitation_turn,
  ]
}
