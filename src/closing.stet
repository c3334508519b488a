// Allots each issue once its deadline has passed. That's one transaction, so after a crash it has
// either all been saved or is done again.
import error
import sql { Row }
import tasks
import server/db { Tx }
import ./access
import ./allotment { Allocation, Allotment, Entry, Offer, Overissued, Totals }
import ./confirmations
import ./holdings
import ./issues { Issue }
import ./reports

// Runs until the server stops.
pub fn run() { access.allotment_times().when_due(close_due) }

fn close_due(_: Text, edit tx: Tx, key: Str) {
  close(edit tx, key.to_int() else panic("an issue's id is a number"))
}

// Allots any issue that `run` has left waiting. Its poll is the library's, which gives up before a
// slow database has signed it in, whereas these calls wait. Runs until the server stops.
pub fn catch_up() {
  while tasks.sleep(10s) is :woke {
    overdue = db.all<Int>("""
      select id from {access.for_job().issues} where allot_at < now() - {10s} order by allot_at, id
      """)

    for id in overdue {
      db.transaction(tx => {
        // Postgres counts a slow link's delay as idle time, and the library only allows 3 s of it.
        tx.execute("select set_config('idle_in_transaction_session_timeout', '15s', true)")
        close(edit tx, id)
      }) catch failure {
        Log.line("couldn't allot issue {id} yet: {failure}")
      }
    }
  }
}

fn close(edit tx: Tx, id: Int) {
  issue = lock_if_due(edit tx, id) else return
  holders = read_entries(edit tx, issue)
  save(edit tx, id, holders, allocate(issue, holders))
  reports.queue(edit tx, id, holders.size)
  for holder in holders { confirmations.queue(edit tx, id, holder.member_id) }
}

// This waits for the choices that are being saved, so it has to come before they're read. By then
// the issue may have been allotted, or extended, and no longer be due.
fn lock_if_due(edit tx: Tx, id: Int) -> Issue? {
  all_issues = access.for_job().issues
  tx.one<Issue>("""
    select * from {all_issues} where id = {id} and allot_at <= clock_timestamp() for update
    """)
}

data HolderEntry is Row { member_id: Text, entry: Entry }

// The order is the register's, which decides a tie for the last share. All of it is held in memory,
// so this leaves out the names and addresses.
fn read_entries(edit tx: Tx, issue: Issue) -> List<HolderEntry> {
  tx.all<HolderEntry>("""
    select member_id, rights, exercise, sell, extra_shares, bid
    from {holdings.positions(access.for_job().register, issue)} listed order by id
    """)
}

fn allocate(issue: Issue, holders: [HolderEntry]) -> Allocation {
  offer = Offer {
    shares: issue.shares_offered,
    ratio: issue.rights_per_new_share,
    price: issue.price,
    has_auction: issue.has_auction(),
  }

  allotment.allot(offer, holders.map(holder => holder.entry)) catch Overissued(_) {
    fail error.other("the register of issue {issue.id} exceeds its offer")
  }
}

data HolderAllotment is Row { member_id: Text, issue_id: Int, allotment: Allotment }
data IssueTotals is Row { issue_id: Int, totals: Totals }

// Clearing `allot_at` is what marks the issue as allotted.
fn save(edit tx: Tx, issue_id: Int, holders: [HolderEntry], allocation: Allocation) {
  tables = access.for_job()
  _ = tx.insert_all(tables.allotments, List.filled_by(holders.size, at => HolderAllotment {
    member_id: holders[at].member_id,
    issue_id,
    allotment: allocation.allotment(at),
  }))

  tx.insert(tables.allocations, IssueTotals { issue_id, totals: allocation.totals })
  tx.must_change("update {tables.issues} set allot_at = null where id = {issue_id}")
}
