// Each request that has to beat the deadline gets 409 `closed` if it doesn't, at whichever step.
import sql
import tasks
import server/scenarios { Reply, TestClient, checkpoint, set_peer, wait }
import server/test_db
import ./scenes {
  Terms, choose, enter, is_conflict, log_in, move_clock_to, new_issue, pass_deadline, strike_by_id,
  with_server,
}

with scenarios

// The requests that have to be saved by the deadline.
type Change = choice | extension | batch | removal | strike

data OpenIssue {
  path: Text,
  deadline: Moment,
  registrar: TestClient,
  ann: TestClient,
  holder_ids: [Int; 2],
}

// Returns the registrar and Ann, who has an account.
fn sign_in_both() -> (TestClient, TestClient) {
  registrar = log_in("registrar")
  (registrar, scenes.new_holder(registrar, new_issue(registrar), "ann", 10))
}

// It closes in a minute. Ann has chosen, and Bo hasn't.
fn open_issue(registrar: TestClient, ann: TestClient) -> OpenIssue {
  deadline = Moment.from_ms(checkpoint().at) + 1m
  path = new_issue(registrar, Terms { deadline: "{deadline}" })
  _ = enter(registrar, path, [("ann", 10), ("bo", 10)])
  expect choose(ann, path, exercise: 5).status() == 200
  listed = registrar.get("{path}/holders")
  holder_ids = [listed.int_at("items.0.id"), listed.int_at("items.1.id")]
  OpenIssue { path, deadline, registrar, ann, holder_ids }
}

fn OpenIssue.send(self, change: Change) -> Reply {
  match change {
    :choice => choose(@ann, @path, exercise: 10)
    :extension => scenes.extend(@registrar, @path, scenes.day_later)
    :batch => enter(@registrar, @path, [("cy", 10)])
    :removal => @registrar.delete("{@path}/holders/{@holder_ids[1]}")
    :strike => scenes.strike_by_id(@registrar, @path, @holder_ids[0])
  }
}

// All that those requests can change.
fn saved_by_changes() -> List<List<Text?>> {
  test_db.rows("""
    select deadline::text from issue union all select holding::text from holding
    union all select election::text from election union all select strike::text from strike order by 1
    """)
}

test "a request that the database keeps waiting past the deadline gets `closed`, and changes nothing" {
  change = each(Change.all)

  // A holding's deletion is sent along with its commit, for which a scene's clock then stands
  // still. So those requests are kept waiting sooner here, and test/late_requests.py holds up the
  // deletion.
  lock: sql.Statement = if change is :removal | :strike {
    "lock table holding in exclusive mode"
  } else {
    "lock table issue, holding, election in share mode"
  }

  with_server(() => {
    (registrar, ann) = sign_in_both()
    issue = open_issue(registrar, ann)
    before = saved_by_changes()
    move_clock_to("{issue.deadline}", -1s)
    (_, reply) = tasks.all(
      () => scenes.before_commit_of([lock], () => wait(3s)),
      () => {
        wait(100ms)
        issue.send(change)
      },
    )

    expect is_conflict(reply, "closed")
    expect saved_by_changes() == before
  })
}

test "at whichever step the deadline overtakes a request, it's either saved or gets `closed`" {
  set_time_limit(3m)
  change = each(Change.all)
  with_server(() => {
    (registrar, ann) = sign_in_both()
    for round_trips in 0..40 {
      issue = open_issue(registrar, ann)
      before = saved_by_changes()
      move_clock_to("{issue.deadline}", -(100ms * round_trips + 50ms))
      set_peer("sql", :slow(100ms))
      reply = issue.send(change)
      set_peer("sql", :ok)
      if reply.status() < 300 {
        expect round_trips > 0 and saved_by_changes() != before
        return
      }

      expect is_conflict(reply, "closed")
      expect saved_by_changes() == before
    }

    panic("it was never in time")
  })
}

test "a strike or a removal of an unknown holding gets 404 until the deadline, and then `closed`" {
  with_server(() => {
    registrar = log_in("registrar")
    issue = new_issue(registrar, Terms { rights_per_new_share: 1 })
    expect strike_by_id(registrar, issue, 1).status() == 404
    expect registrar.delete("{issue}/holders/1").status() == 404

    pass_deadline(registrar, issue)
    expect is_conflict(strike_by_id(registrar, issue, 1), "closed")
    expect is_conflict(registrar.delete("{issue}/holders/1"), "closed")
  })
}
