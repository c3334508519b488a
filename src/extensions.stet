// The registrar may move an open issue's deadline later. Everything else reads the deadline from
// the issue's row, so an extension writes nothing but that.
import error
import json { Json }
import server/db { Tx }
import server/http
import server/row
import server/verbs { Verbs }
import ./access { Registrar }
import ./deadlines
import ./issues { Issue }

pub fn add_routes(edit router: http.Router<Text>) {
  router.change("POST /issues/:id/extend", extend_issue)
}

fn extended(issue: Issue, deadline: Moment, now: Moment) -> Issue {
  claim succeeds == (now < issue.deadline < deadline and not issue.is_allotted)
  claim if succeeds {
    result.deadline == deadline
      and result.original_deadline == some(issue.original_deadline else issue.deadline)
  }

  // Nobody loses time to choose, and no choice that was final can be changed again.
  claim if succeeds {
    every moment: Moment { not issue.is_open(moment) or result.is_open(moment) }
  }

  claim if succeeds { result.is_open(now) == issue.is_open(now) }

  if deadline <= issue.deadline {
    fail error.conflict("That's no later than the present deadline.", code: "not_later")
  }

  issue.check_open(now)
  Issue { ..copy issue, deadline, original_deadline: issue.original_deadline else issue.deadline }
}

data Extension is Json { deadline: Moment }

fn extend_issue(registrar: Registrar, edit tx: Tx, id: Int, new: Extension) -> Issue {
  all_issues = access.all_issues(registrar)

  // This takes turns with the allotment, but not with choices, so a rush of them can't hold it up.
  issue = error.found(tx.find_for_update<Issue>(all_issues, id))

  // If the new deadline has only passed during that wait, the request is late, and not mistaken.
  began_at = row.required(tx.one<Moment>("select now()"))
  deadlines.check_in_future(new.deadline, began_at)
  later = extended(issue, new.deadline, deadlines.time_now(edit tx))
  row.required(tx.execute_one<Issue>("""
    update {all_issues}
    set deadline = {later.deadline}, allot_at = {later.deadline},
      original_deadline = {later.original_deadline}
    where id = {id} returning *
    """))
}
