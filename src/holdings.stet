// Shows a holder's position in an issue, to them and to the registrar.
import error
import json { Json }
import sql { Row }
import server/db { Page, Tx }
import server/http
import server/verbs { Verbs }
import ./access { Holder, Register, Registrar }
import ./issues { Issue, Paging }
import ./rights { Count }

pub fn add_routes(edit router: http.Router<Text>) {
  router.query("GET /issues/:id/holding", show_own)
  router.query("GET /issues/:id/holders", list_holders)
}

pub data Position is Json, Row {
  id: Int,
  name: Text,
  email: Text,
  shares_held: Count,
  rights: Count,
}

fn positions(register: Register, issue: Issue) -> sql.Rows<Position> {
  """
    select holding.id, name, email, shares_held, rights
    from {register.holdings}
    join {register.shareholders} using (member_id)
    where issue_id = {issue.id}
    """
}

fn show_own(holder: Holder, edit tx: Tx, id: Int) -> Position {
  issue = error.found(tx.find<Issue>(access.own_issues(holder), id))
  error.found(tx.one<Position>("select * from {positions(access.own_register(holder), issue)} own"))
}

fn list_holders(registrar: Registrar, edit tx: Tx, id: Int, paging: Paging) -> Page<Position> {
  issue = error.found(tx.find<Issue>(access.all_issues(registrar), id))
  tx.page<Position>(positions(access.whole_register(registrar), issue), "id", paging.page())
}
