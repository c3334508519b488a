// The rules in force on an allocation's figures. They check it against the saved terms and choices,
// with none of the server's code. They're rules on its totals, so that each reads the register just
// once.
part of database

const allotments_fit_offer: db.Step = db_rules.on_insert(
  "allotments_fit_offer",
  "allocation",
  """
    (select shares_offered from issue where id = new.issue_id) >= (
      select coalesce(sum(shares_from_rights + extra_shares_allotted), 0)
      from allotment where issue_id = new.issue_id)
    """,
)

// This also counts the shares that were bought in an auction.
const bought_shares_fit_offer: db.Step = db_rules.on_insert(
  "bought_shares_fit_offer",
  "allocation",
  """
    (select shares_offered from issue where id = new.issue_id) >= (
      select coalesce(sum(shares_from_rights + shares_bought + extra_shares_allotted), 0)
      from allotment where issue_id = new.issue_id)
    """,
)

const exercises_are_honored: db.Step = db_rules.on_insert(
  "exercises_are_honored",
  "allocation",
  """
    not exists (
      select 1 from allotment
      left join election
        on election.member_id = allotment.member_id and election.issue_id = allotment.issue_id
      where allotment.issue_id = new.issue_id
        and allotment.shares_from_rights <> coalesce(election.exercise, 0)
          / (select rights_per_new_share from issue where id = new.issue_id))
    """,
)

// No extra allotment is more than was applied for, or a whole share from its exact proportion.
const extras_follow_applications: db.Step = db_rules.on_insert(
  "extras_follow_applications",
  "allocation",
  """
    not exists (
      select 1 from allotment
      left join election
        on election.member_id = allotment.member_id and election.issue_id = allotment.issue_id
      where allotment.issue_id = new.issue_id
        and (allotment.extra_shares_allotted > coalesce(election.extra_shares, 0)
          or abs(allotment.extra_shares_allotted::numeric * new.extra_shares_applied_for
              - coalesce(election.extra_shares, 0)::numeric * new.extra_shares_allotted)
            >= greatest(new.extra_shares_applied_for, 1)))
    """,
)

// The extra shares available are what the rights would buy, less those from exercised and bought
// rights. Without an auction, the rights for sale are left out, for outside buyers. No extra share
// is held back while someone wants it.
const spare_rights_are_shared_out: db.Step = db_rules.on_insert(
  "spare_rights_are_shared_out",
  "allocation",
  """
    new.extra_shares_allotted = least(new.extra_shares_available, new.extra_shares_applied_for)
      and new.shares_from_rights + new.shares_bought + new.extra_shares_available = (
        select div(
          (select coalesce(sum(rights), 0) from holding where issue_id = new.issue_id)
            - case when min_right_price is null then new.rights_for_sale else 0 end,
          rights_per_new_share)
        from issue where id = new.issue_id)
    """,
)

const totals_add_up: db.Step = db_rules.on_insert(
  "totals_add_up",
  "allocation",
  """
    (select new.shares_from_rights = coalesce(sum(allotment.shares_from_rights), 0)
        and new.extra_shares_allotted = coalesce(sum(allotment.extra_shares_allotted), 0)
        and new.rights_for_sale = coalesce(sum(election.sell), 0)
        and new.extra_shares_applied_for = coalesce(sum(election.extra_shares), 0)
      from allotment
      left join election
        on election.member_id = allotment.member_id and election.issue_id = allotment.issue_id
      where allotment.issue_id = new.issue_id)
    """,
)

const sales_balance: db.Step = db_rules.on_insert(
  "sales_balance",
  "allocation",
  """
    (select coalesce(sum(rights_cost) = sum(sale_proceeds)
        and sum(rights_sold)
          = sum(shares_bought) * (select rights_per_new_share from issue where id = new.issue_id), true)
      from allotment where issue_id = new.issue_id)
    """,
)

// Nobody sells more than they marked for sale, or buys more than they bid for at the price. A bid
// above the price is filled.
const sales_follow_choices: db.Step = db_rules.on_insert(
  "sales_follow_choices",
  "allocation",
  """
    not exists (
      select 1 from allotment
      left join election
        on election.member_id = allotment.member_id and election.issue_id = allotment.issue_id
      where allotment.issue_id = new.issue_id
        and (allotment.rights_sold > coalesce(election.sell, 0)
          or allotment.shares_bought > case when (election.bid->'price')::numeric >= new.right_price
            then (election.bid->'shares')::bigint else 0 end
          or allotment.shares_bought < case when (election.bid->'price')::numeric > new.right_price
            then (election.bid->'shares')::bigint else 0 end))
    """,
)

const amounts_follow_prices: db.Step = db_rules.on_insert(
  "amounts_follow_prices",
  "allocation",
  """
    not exists (
      select 1 from allotment
      where issue_id = new.issue_id
        and (rights_cost * 100 <> ceil(coalesce(new.right_price, 0) * 100 * shares_bought
            * (select rights_per_new_share from issue where id = new.issue_id))
          or (amount_due - rights_cost + sale_proceeds) * 100
            <> ceil((select price from issue where id = new.issue_id) * 100
              * (shares_from_rights + shares_bought + extra_shares_allotted))))
    """,
)

const amounts_add_up: db.Step = db_rules.on_insert(
  "amounts_add_up",
  "allocation",
  """
    (select new.shares_bought = coalesce(sum(shares_bought), 0)
        and new.rights_sold = coalesce(sum(rights_sold), 0)
        and new.sale_proceeds = coalesce(sum(sale_proceeds), 0)
        and new.amount_due = coalesce(sum(amount_due), 0)
      from allotment where issue_id = new.issue_id)
    """,
)
