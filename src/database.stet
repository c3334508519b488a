// The order of the migrations. The tables, and the rules that the database itself enforces, are in
// the parts, by subject. Every rule there is in force, except for those in database/dropped.stet.
part database/account
part database/allocation
part database/dropped
part database/election
part database/figures
part database/holding
part database/issue

import server/db
import server/db_group
import server/db_rules
import server/idempotency_sql
import server/jobs_sql
import server/members_sql
import server/session_sql

pub type Migrations {}

// At startup the server runs any of these that it hasn't run before. Never edit or move one that
// has run. Declare a new one in its subject's part, and list it at the end. If it drops a rule,
// move that rule's declaration to database/dropped.stet.
pub Migrations is db.Schema {
  steps = [
    db.app_id("873b8a0fd3bcf6be"),
    members_sql.create_table,
    session_sql.create_table,
    idempotency_sql.create_table,
    create_issue,
    terms_are_final,
    jobs_sql.create_calls_table,
    members_sql.create_reset_table,
    create_shareholder,
    create_holding,
    rights_fit_offer,
    holding_is_final,
    db_group.create_table,
    create_election,
    choice_fits_rights,
    chosen_in_time,
    changed_in_time,
    election_is_kept,
    create_allocation,
    allotments_fit_offer,
    allotment_is_final,
    add_confirmed_at,
    allotted_with_totals,
    allotted_after_deadline,
    tie_allotment_to_allocation,
    everyone_is_allotted,
    allotment_is_kept,
    totals_are_final,
    totals_are_kept,
    listed_while_open,
    removed_while_open,
    exercises_are_honored,
    extras_follow_applications,
    totals_add_up,
    unused_rights_are_shared_out,
    choice_stays_put,
    chosen_before_allotment,
    changed_before_allotment,
    create_registrar,
    one_registrar,
    add_extra_limit_percent,
    extra_limit_is_final,
    chosen_within_limit,
    changed_within_limit,
    create_strike,
    strike_is_final,
    strike_is_kept,
    struck_while_open,
    election_is_kept_or_struck,
    db_rules.drop("election_is_kept"),
    add_min_right_price,
    min_right_price_is_final,
    add_bid,
    bid_meets_minimum,
    changed_bid_meets_minimum,
    add_struck_bid,
    bid_is_kept_or_struck,
    add_amounts,
    add_total_amounts,
    amounts_are_final,
    spare_rights_are_shared_out,
    db_rules.drop("unused_rights_are_shared_out"),
    bought_shares_fit_offer,
    sales_balance,
    amounts_add_up,
    sales_follow_choices,
    amounts_follow_prices,
    add_original_deadline,
    deadline_only_moves_later,
    extended_while_open,
    original_deadline_is_kept,
    other_terms_are_final,
    db_rules.drop("terms_are_final"),
    spell_addresses_as_sign_in_does,
    create_owed_invitation,
    create_invitation_turn,
  ]
}
