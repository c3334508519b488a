// Shows a holder's position in an issue, to them and to the registrar.
import error
import format
import json { Json }
import sql { Row }
import server/db { Page, Tx }
import server/http
import server/verbs { Verbs }
import ./access { Holder, Register, Registrar }
import ./allotment { Totals }
import ./issues { Issue }
import ./money { Amount }
import ./paging { Paging }
import ./rights { Choice, Count, Outcome }

pub fn add_routes(edit router: http.Router<Text>) {
  router.query("GET /issues/:id/holding", show_own)
  router.query("GET /issues/:id/holders", list_holders)
  router.read("GET /issues/:id/allocation", show_allocation)
}

// Until the holder has chosen, `chosen_at` is none and all of their rights are set to lapse.
// The fields from `shares_from_rights` to `amount_due` are none until the issue is allotted, and
// `confirmed_at` until the relay has taken their confirmation.
pub data Position is Row {
  id: Int,
  name: Text,
  email: Text,
  shares_held: Count,
  rights: Count,
  choice: Choice,
  chosen_at: Moment?,
  shares_from_rights: Count? = none,
  extra_shares_allotted: Count?,
  shares_bought: Count?,
  rights_sold: Count?,
  rights_cost: Amount?,
  sale_proceeds: Amount?,
  amount_due: Amount?,
  confirmed_at: Moment?,
} where choice.fits(rights)

// Each holder's other rows are looked up by their key, and `limit 1` keeps Postgres from turning
// that into a join. Its statistics may be older than the issue, and it would then expect one row,
// and compare every holding with every election.
pub fn positions(register: Register, issue: Issue) -> sql.Rows<Position> {
  """
    select holding.id, name, email, shares_held, rights, coalesce(exercise, 0) as exercise,
      coalesce(sell, 0) as sell, coalesce(extra_shares, 0) as extra_shares, bid, chosen_at,
      shares_from_rights, extra_shares_allotted, shares_bought, rights_sold, rights_cost,
      sale_proceeds, amount_due, confirmed_at
    from {register.holdings}
    cross join lateral (
      select email from {register.shareholders}
      where shareholder.member_id = holding.member_id limit 1) account
    left join lateral (
      select exercise, sell, extra_shares, bid, chosen_at from {register.elections}
      where election.member_id = holding.member_id and election.issue_id = holding.issue_id
      limit 1) chosen on true
    left join lateral (
      select shares_from_rights, extra_shares_allotted, shares_bought, rights_sold, rights_cost,
        sale_proceeds, amount_due, confirmed_at
      from {register.allotments}
      where allotment.member_id = holding.member_id and allotment.issue_id = holding.issue_id
      limit 1) allotted on true
    where issue_id = {issue.id}
    """
}

pub fn Position.outcome(self, issue: Issue) -> Outcome {
  @choice.outcome(@rights, issue.rights_per_new_share)
}

pub data Allotted {
  shares_from_rights: Count,
  extra_shares: Count,
  shares_bought: Count,
  rights_sold: Count,
  rights_cost: Amount,
  sale_proceeds: Amount,
  amount_due: Amount,
}

pub fn Allotted.total(self) -> Int { @shares_from_rights + @shares_bought + @extra_shares }

// The figures as they were saved, which are the ones that the database checked.
pub fn Position.allotted(self) -> Allotted {
  @allotted_if_any() else panic("mail is queued only along with the allotments")
}

fn Position.allotted_if_any(self) -> Allotted? {
  Allotted {
    shares_from_rights: try @shares_from_rights,
    extra_shares: try @extra_shares_allotted,
    shares_bought: try @shares_bought,
    rights_sold: try @rights_sold,
    rights_cost: try @rights_cost,
    sale_proceeds: try @sale_proceeds,
    amount_due: try @amount_due,
  }
}

data PositionView is Json { position: format.Flat<Position>, outcome: Outcome }

// A reply has the shares from rights in its `outcome`, both before and after the allotment.
Position is Json {
  writes_null = true
  skip shares_from_rights
}

fn Position.view(self, issue: Issue) -> PositionView {
  PositionView { position: format.Flat(copy self), outcome: @outcome(issue) }
}

fn show_own(holder: Holder, edit tx: Tx, id: Int) -> PositionView {
  issue = error.found(tx.find<Issue>(access.own_issues(holder), id))
  own = positions(access.own_register(holder), issue)
  error.found(tx.one<Position>("select * from {own} own")).view(issue)
}

fn list_holders(registrar: Registrar, edit tx: Tx, id: Int, paging: Paging) -> Page<PositionView> {
  issue = error.found(tx.find<Issue>(access.all_issues(registrar), id))
  page = tx.page<Position>(positions(access.whole_register(registrar), issue), "id", paging.page())
  Page { items: page.items.map(position => position.view(issue)), next: page.next }
}

fn show_allocation(registrar: Registrar, id: Int) -> Totals {
  _ = error.found(db.find<Issue>(access.all_issues(registrar), id))
  db.one<Totals>("select * from {access.allocations(registrar)} where issue_id = {id}")
    else fail error.conflict("The issue hasn't been allotted yet.", code: "not_allotted")
}
