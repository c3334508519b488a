// The registrar enters who holds how many shares, which gives each of them their rights.
import error
import json { Json }
import sql { Row }
import server/db { Tx }
import server/http { Created }
import server/password_reset
import server/row
import server/row_ids { Id }
import server/verbs { Verbs }
import ./access { Issues, Registrar }
import ./accounts { Email }
import ./deadlines
import ./invitations
import ./issues { Issue }
import ./names { Name }
import ./notices
import ./rights { Count, PositiveCount, max_holders }

pub fn add_routes(edit router: http.Router<Text>) {
  router.with(http.Options { max_body: 2_000_000 }, group => {
    group.change("POST /issues/:id/holders", add_holders)
  })

  router.change("DELETE /issues/:id/holders/:holder_id", remove_holder)
}

data NewHolder is Json { name: Name, email: Email, shares_held: PositiveCount }
type Batch = List<NewHolder> where 1 <= it.size <= 1000, "must have 1 to 1000 holders"
data NewHolders is Json { holders: Batch }
data RegisterSize is Json, Row { holders: Int, rights: Int }

// Adds all of the holders, or none. The database refuses rights that would buy more than is
// offered.
fn add_holders(
  registrar: Registrar,
  edit tx: Tx,
  id: Int,
  new: NewHolders,
) -> Created<RegisterSize> {
  // That would put the batch's invitations ahead of everyone's reset codes.
  claim password_reset.invite never called

  accounts.lock_new_accounts(edit tx)
  issue = lock_open_issue(registrar, edit tx, id)
  new_holdings = holdings_for(registrar, edit tx, issue, new.holders)
  holdings = access.all_holdings(registrar)
  _ = tx.insert_all(holdings, new_holdings)

  // Nobody else can add to the register meanwhile, so these are the rows that were just added.
  added = tx.all<Int>(
    "select id from {holdings} where issue_id = {id} order by id desc limit {new_holdings.size}"
  )
  for holding_id in reverse added { notices.queue(edit tx, id, :entered(holding_id)) }
  for holding in new_holdings {
    invitations.queue_for_register(edit tx, id, holding.member_id)
  }

  size = row.required(tx.one<RegisterSize>("""
    select count(*) as holders, coalesce(sum(rights), 0)::bigint as rights
    from {holdings} where issue_id = {id}
    """))

  if size.holders > max_holders {
    fail error.conflict("An issue can have at most {max_holders} holders.", code: "register_full")
  }

  Created(size)
}

data NewHolding is Row {
  member_id: Text,
  issue_id: Id<Issues>,
  name: Text,
  shares_held: Count,
  rights: Count,
}

// Makes any accounts that are missing, and fails at the first row that can't be entered. Each wait
// for the database in this loop may be made 1,000 times, so only a new account has one.
fn holdings_for(registrar: Registrar, edit tx: Tx, issue: Issue, batch: Batch) -> List<NewHolding> {
  addresses = batch.map(holder => accounts.login_name(holder.email))
  known = known_holders(registrar, edit tx, issue, addresses)
  member_ids = Map.of(known, holder => (holder.email, holder.member_id))
  var listed = Set.of(known.filter(holder => holder.is_listed).map(holder => holder.email))
  var new_holdings = List<NewHolding>()
  for at, holder in batch {
    rights = issue.rights_for(holder.shares_held)
      else fail error.bad_request("holders[{at}] would have over a trillion rights.")
    if not listed.add(addresses[at]) {
      fail error.conflict("holders[{at}] is already on the register.", code: "already_listed")
    }

    member_id = member_ids.get(addresses[at])
      else accounts.add(registrar, edit tx, holder.email)
      else fail error.conflict(
        "holders[{at}] has a present or former registrar's address, and a registrar can't be a holder.",
        code: "taken",
      )

    new_holdings.push(NewHolding {
      member_id,
      issue_id: issue.id,
      name: holder.name,
      shares_held: holder.shares_held,
      rights,
    })
  }

  new_holdings
}

data KnownHolder is Row { email: Text, member_id: Text, is_listed: Bool }

// Holdings are looked up by their holder alone. If Postgres's statistics are older than the issue,
// it might otherwise read the whole register for each.
fn known_holders(
  registrar: Registrar,
  edit tx: Tx,
  issue: Issue,
  addresses: [Text],
) -> List<KnownHolder> {
  register = access.whole_register(registrar)
  tx.all<KnownHolder>("""
    select email, member_id, {issue.id} = any(array(
      select holding.issue_id from {register.holdings}
      where holding.member_id = shareholder.member_id)) is true as is_listed
    from {register.shareholders} where email = any({addresses})
    """)
}

// Undoes a wrong entry. Once the holder has chosen it's too late, since that would drop their
// choice.
fn remove_holder(registrar: Registrar, edit tx: Tx, id: Int, holder_id: Int) {
  _ = lock_open_issue(registrar, edit tx, id)
  member_id = lock_holding(registrar, edit tx, id, holder_id)
  elections = access.whole_register(registrar).elections
  if tx.one<Int>("select 1 from {elections} where member_id = {member_id} and issue_id = {id}")
      is not none {
    fail error.conflict("That holder has already made a choice.", code: "already_chosen")
  }

  tx.must_change("delete from {access.all_holdings(registrar)} where id = {holder_id}")
}

// Changes to one register take turns.
pub fn lock_open_issue(registrar: Registrar, edit tx: Tx, id: Int) -> Issue {
  issue = error.found(tx.find_for_update<Issue>(access.all_issues(registrar), id))
  issue.check_open(deadlines.time_now(edit tx))
  issue
}

// Waits for any choice that the holder is saving, which the issue's lock doesn't. Returns their
// account's id.
pub fn lock_holding(registrar: Registrar, edit tx: Tx, id: Int, holder_id: Int) -> Text {
  holdings = access.all_holdings(registrar)
  error.found(tx.one<Text>("""
    select member_id from {holdings} where issue_id = {id} and id = {holder_id} for update
    """))
}
