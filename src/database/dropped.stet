// Rules that are no longer in force. A later migration drops each of them, and they're only here
// because a migration that has run can't be removed.
part of database

// Replaced by `other_terms_are_final` and the rules about the deadline, in issue.stet.
const terms_are_final: db.Step = db_rules.on_update(
  "terms_are_final",
  "issue",
  """
    (new.company, new.shares_offered, new.rights_per_held_share, new.rights_per_new_share,
      new.price, new.currency, new.deadline)
    = (old.company, old.shares_offered, old.rights_per_held_share, old.rights_per_new_share,
      old.price, old.currency, old.deadline)
    """,
)

// Replaced by `election_is_kept_or_struck`, in election.stet.
const election_is_kept: db.Step = db_rules.on_delete("election_is_kept", "election", "false")

// Replaced by `spare_rights_are_shared_out`, in figures.stet.
const unused_rights_are_shared_out: db.Step = db_rules.on_insert(
  "unused_rights_are_shared_out",
  "allocation",
  """
    new.extra_shares_allotted = least(new.extra_shares_available, new.extra_shares_applied_for)
      and new.shares_from_rights + new.extra_shares_available = div(
        (select coalesce(sum(rights), 0) from holding where issue_id = new.issue_id)
          - new.rights_for_sale,
        (select rights_per_new_share from issue where id = new.issue_id))
    """,
)
