// The registrar may strike out a holding, even one with a choice. Its rows leave the register, so
// nothing else has to know of strikes, and a copy of them is kept for good.
import error
import json { Json }
import sql { Row }
import server/db { Page, Tx }
import server/http
import server/row
import server/verbs { Verbs }
import ./access { Registrar }
import ./holdings
import ./issues { Issue }
import ./names { Name }
import ./notices
import ./paging { Paging }
import ./register
import ./rights { Choice, Count }

pub fn add_routes(edit router: http.Router<Text>) {
  router.change("POST /issues/:id/holders/:holder_id/strike", strike)
  router.query("GET /issues/:id/struck", list_strikes)
}

data NewStrike is Json { reason: Name }

fn strike(registrar: Registrar, edit tx: Tx, id: Int, holder_id: Int, new: NewStrike) {
  issue = register.lock_open_issue(registrar, edit tx, id)
  member_id = register.lock_holding(registrar, edit tx, id, holder_id)
  positions = holdings.positions(access.whole_register(registrar), issue)
  last = row.required(holdings.of_member(edit tx, positions, member_id))
  strike_id = row.required(tx.execute_one<Int>("""
    insert into {access.all_strikes(registrar)}
      (member_id, issue_id, name, email, shares_held, exercise, sell, extra_shares, bid, chosen_at,
        reason, struck_at)
    values ({member_id}, {id}, {last.name}, {last.email}, {last.shares_held},
      {last.choice.exercise}, {last.choice.sell}, {last.choice.extra_shares}, {last.choice.bid},
      {last.chosen_at}, {new.reason}, clock_timestamp())
    returning id
    """))

  tx.execute("""
    delete from {access.elections_to_strike(registrar)}
    where member_id = {member_id} and issue_id = {id}
    """)
  tx.must_change("delete from {access.all_holdings(registrar)} where id = {holder_id}")
  notices.queue(edit tx, id, :struck(strike_id))
}

// As in a `Position`, `chosen_at` is none if the holder never chose.
data Strike is Row {
  id: Int = 0,
  name: Text,
  email: Text,
  shares_held: Count,
  choice: Choice,
  chosen_at: Moment?,
  reason: Text,
  struck_at: Moment,
}

Strike is Json {
  writes_null = true
  skip id
}

// An issue's strikes take turns, so their ids are in the order of their commits.
fn list_strikes(registrar: Registrar, edit tx: Tx, id: Int, paging: Paging) -> Page<Strike> {
  _ = error.found(tx.find<Issue>(access.all_issues(registrar), id))
  tx.page<Strike>(access.all_strikes(registrar).where("issue_id = {id}"), "id", paging.page())
}
