// Shows a holder's position in an issue, to them and to the registrar.
import error
import format
import json { Json }
import sql { Row }
import server/db { Page, Tx }
import server/http
import server/verbs { Verbs }
import ./access { Allocations, Holder, Register, Registrar }
import ./allotment { Allotment, Totals }
import ./issues { Issue }
import ./money { Amount }
import ./paging { Paging }
import ./rights { Choice, Count, Outcome }

pub fn add_routes(edit router: http.Router<Text>) {
  router.query("GET /issues/:id/holding", show_own)
  router.query("GET /issues/:id/holders", list_holders)
  router.read("GET /issues/:id/allocation", show_allocation)
}

// A holding and its choice. Until the holder has chosen, `chosen_at` is none and all of their
// rights are set to lapse.
pub data Position is Row {
  id: Int,
  member_id: Text = "",
  name: Text,
  email: Text,
  shares_held: Count,
  rights: Count,
  choice: Choice,
  chosen_at: Moment?,
} where choice.fits(rights)

Position is Json {
  writes_null = true
  skip member_id
}

pub fn Position.outcome(self, issue: Issue) -> Outcome {
  @choice.outcome(@rights, issue.rights_per_new_share)
}

// A position in an issue that's been allotted. Its figures are those that were saved, which the
// database checked. `confirmed_at` is none until the relay has taken the holder's confirmation.
pub data FinalPosition is Row { position: Position, allotment: Allotment, confirmed_at: Moment? }

// Each holder's other rows are looked up by their key, and `limit 1` keeps Postgres from turning
// that into a join. Its statistics may be older than the issue, and it would then expect one row,
// and compare every holding with every election. An address is only looked up if it's selected.
pub fn positions(register: Register, issue: Issue) -> sql.Rows<Position> {
  """
    select holding.id, member_id, name, shares_held, rights, coalesce(exercise, 0) as exercise,
      coalesce(sell, 0) as sell, coalesce(extra_shares, 0) as extra_shares, bid, chosen_at,
      (select email from {register.shareholders}
        where shareholder.member_id = holding.member_id) as email
    from {register.holdings}
    left join lateral (
      select exercise, sell, extra_shares, bid, chosen_at from {register.elections}
      where election.member_id = holding.member_id and election.issue_id = holding.issue_id
      limit 1) chosen on true
    where issue_id = {issue.id}
    """
}

// This looks up each allotment in the same way. It has no rows until the issue is allotted.
pub fn final_positions(register: Register, issue: Issue) -> sql.Rows<FinalPosition> {
  """
    select listed.*, allotted.* from {positions(register, issue)} listed
    cross join lateral (
      select shares_from_rights, extra_shares_allotted, shares_bought, rights_sold, rights_cost,
        sale_proceeds, amount_due, confirmed_at
      from {register.allotments}
      where allotment.member_id = listed.member_id and allotment.issue_id = {issue.id}
      limit 1) allotted
    """
}

// Reads one holder's row of `positions` or `final_positions`.
pub inline fn of_member<R: Row + sql.Named + Owned>(
  edit tx: Tx,
  rows: sql.Rows<R>,
  member_id: Str,
) -> R? {
  tx.one<R>("select * from {rows} own where member_id = {member_id}")
}

// This finds no row until the issue is allotted.
pub fn totals_of(allocations: sql.Rows<Allocations>, issue: Issue) -> sql.Statement<Totals> {
  "select * from {allocations} where issue_id = {issue.id}"
}

// What a reply shows. The allotment's figures are null until there is one, but `outcome` always has
// the shares from rights.
data PositionView {
  position: format.Flat<Position>,
  extra_shares_allotted: Count?,
  shares_bought: Count?,
  rights_sold: Count?,
  rights_cost: Amount?,
  sale_proceeds: Amount?,
  amount_due: Amount?,
  confirmed_at: Moment?,
  outcome: Outcome,
}

PositionView is Json { writes_null = true }

fn Position.view(
  self,
  issue: Issue,
  allotted: Allotment? = none,
  confirmed_at: Moment? = none,
) -> PositionView {
  PositionView {
    position: format.Flat(copy self),
    extra_shares_allotted: allotted?.extra_shares_allotted,
    shares_bought: allotted?.shares_bought,
    rights_sold: allotted?.rights_sold,
    rights_cost: allotted?.rights_cost,
    sale_proceeds: allotted?.sale_proceeds,
    amount_due: allotted?.amount_due,
    confirmed_at,
    outcome: @outcome(issue),
  }
}

fn FinalPosition.view(self, issue: Issue) -> PositionView {
  @position.view(issue, @allotment, @confirmed_at)
}

fn show_own(holder: Holder, edit tx: Tx, id: Int) -> PositionView {
  issue = error.found(tx.find<Issue>(access.own_issues(holder), id))
  register = access.own_register(holder)
  if issue.is_allotted {
    error.found(of_member(edit tx, final_positions(register, issue), holder.id)).view(issue)
  } else {
    error.found(of_member(edit tx, positions(register, issue), holder.id)).view(issue)
  }
}

fn list_holders(registrar: Registrar, edit tx: Tx, id: Int, paging: Paging) -> Page<PositionView> {
  issue = error.found(tx.find<Issue>(access.all_issues(registrar), id))
  register = access.whole_register(registrar)
  if issue.is_allotted {
    page = tx.page<FinalPosition>(final_positions(register, issue), "id", paging.page())
    Page { items: page.items.map(final => final.view(issue)), next: page.next }
  } else {
    page = tx.page<Position>(positions(register, issue), "id", paging.page())
    Page { items: page.items.map(position => position.view(issue)), next: page.next }
  }
}

fn show_allocation(registrar: Registrar, id: Int) -> Totals {
  issue = error.found(db.find<Issue>(access.all_issues(registrar), id))
  db.one<Totals>(totals_of(access.allocations(registrar), issue))
    else fail error.conflict("The issue hasn't been allotted yet.", code: "not_allotted")
}
