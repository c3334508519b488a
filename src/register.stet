// The registrar enters who holds how many shares, which gives each of them their rights.
import error
import json { Json }
import sql { Row }
import server/db { Tx }
import server/http { Created }
import server/row
import server/verbs { Verbs }
import ./access { Registrar }
import ./accounts { Email }
import ./invitations
import ./issues { Issue, Name }
import ./notices
import ./rights { PositiveCount, max_holders }

pub fn add_routes(edit router: http.Router<Text>) {
  router.with(http.Options { max_body: 2_000_000 }, group => {
    group.change("POST /issues/:id/holders", add_holders)
  })

  router.change("DELETE /issues/:id/holders/:holder_id", remove_holder)
}

data NewHolder is Json { name: Name, email: Email, shares_held: PositiveCount }
type Batch = List<NewHolder> where 1 <= it.size <= 1000, "must have 1 to 1000 holders"
data NewHolders is Json { holders: Batch }
data RegisterSize is Json, Row { holders: Int, rights: Int }

// Adds all of the holders, or none. The database refuses rights that would buy more than is
// offered.
fn add_holders(
  registrar: Registrar,
  edit tx: Tx,
  id: Int,
  new: NewHolders,
) -> Created<RegisterSize> {
  accounts.wait_for_turn(edit tx)
  issue = lock_open_issue(registrar, edit tx, id)
  holdings = access.all_holdings(registrar)
  for at, holder in new.holders {
    rights = issue.rights_for(holder.shares_held)
      else fail error.bad_request("holders[{at}] would have over a trillion rights.")
    member_id = accounts.find_or_add(registrar, edit tx, holder.email) else fail error.conflict(
      "holders[{at}] has a present or former registrar's address, and a registrar can't be a holder.",
      code: "taken",
    )
    holding_id = tx.execute_one<Int>("""
      insert into {holdings} (member_id, issue_id, name, shares_held, rights)
      values ({member_id}, {id}, {holder.name}, {holder.shares_held}, {rights})
      on conflict (member_id, issue_id) do nothing returning id
      """)
      else fail error.conflict("holders[{at}] is already on the register.", code: "already_listed")

    invitations.queue(edit tx, id, member_id)
    notices.queue(edit tx, id, :entered(holding_id))
  }

  size = row.required(tx.one<RegisterSize>("""
    select count(*) as holders, coalesce(sum(rights), 0)::bigint as rights
    from {holdings} where issue_id = {id}
    """))

  if size.holders > max_holders {
    fail error.conflict("An issue can have at most {max_holders} holders.", code: "register_full")
  }

  Created(size)
}

// Undoes a wrong entry. Once the holder has chosen it's too late, since that would drop their
// choice.
fn remove_holder(registrar: Registrar, edit tx: Tx, id: Int, holder_id: Int) {
  _ = lock_open_issue(registrar, edit tx, id)
  member_id = lock_holding(registrar, edit tx, id, holder_id)
  elections = access.whole_register(registrar).elections
  if tx.one<Int>("select 1 from {elections} where member_id = {member_id} and issue_id = {id}")
      is not none {
    fail error.conflict("That holder has already made a choice.", code: "already_chosen")
  }

  tx.must_change("delete from {access.all_holdings(registrar)} where id = {holder_id}")
}

// Changes to one register take turns.
pub fn lock_open_issue(registrar: Registrar, edit tx: Tx, id: Int) -> Issue {
  issue = error.found(tx.find_for_update<Issue>(access.all_issues(registrar), id))
  issue.check_open(issues.time_now(edit tx))
  issue
}

// Waits for any choice that the holder is saving, which the issue's lock doesn't. Returns their
// account's id.
pub fn lock_holding(registrar: Registrar, edit tx: Tx, id: Int, holder_id: Int) -> Text {
  holdings = access.all_holdings(registrar)
  error.found(tx.one<Text>("""
    select member_id from {holdings} where issue_id = {id} and id = {holder_id} for update
    """))
}
