// Deadlines go by the database's clock, so that every copy of the server agrees.
import error
import server/db { Tx }
import server/row

// It's the time at this call, and not when the transaction began, which may have been before a wait
// for a lock.
pub fn time_now(edit tx: Tx) -> Moment { row.required(tx.one<Moment>("select clock_timestamp()")) }

pub fn check_in_future(deadline: Moment, now: Moment) {
  if deadline <= now {
    fail error.bad_request("The deadline must be in the future.")
  }
}

// The database's rules about the deadline have the same message.
pub fn closed() -> error.Error { error.conflict("The deadline has passed.", code: "closed") }

// Whether a handler, or one of those rules, refused a request for being late.
pub fn is_too_late(failure: error.Error) -> Bool {
  failure.status == 409 and failure.reason == closed().reason
}
