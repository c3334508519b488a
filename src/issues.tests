import tasks
import server/scenarios { Reply, TestClient, anonymous, checkpoint, set_peer, wait }
import server/test_db
import ./scenes {
  Terms, choose, enter, is_conflict, log_in, move_clock_to, new_issue, post_issue, try_sql,
  with_server,
}

with scenarios

test "the registrar sets up an issue, whose terms but the deadline are then final" {
  with_server(() => {
    registrar = log_in("registrar")
    expect post_issue(anonymous()).status() == 401
    issue = new_issue(registrar)
    expect registrar.get(issue).text_at("company") == "Acme plc"
    expect registrar.get(issue).int_at("rights_per_held_share") == 1
    expect registrar.get("/issues").int_at("items.size") == 1
    expect registrar.get("/issues/2").status() == 404

    expect try_sql("update issue set deadline = deadline") == "saved"
    expect try_sql("update issue set company = 'Other plc'") == "other_terms_are_final"
    expect try_sql("update issue set shares_offered = 41") == "other_terms_are_final"
    expect try_sql("update issue set rights_per_held_share = 2") == "other_terms_are_final"
    expect try_sql("update issue set rights_per_new_share = 4") == "other_terms_are_final"
    expect try_sql("update issue set price = 2") == "other_terms_are_final"
    expect try_sql("update issue set currency = 'EUR'") == "other_terms_are_final"
  })
}

// The usual terms, with any JSON in one field, even what `Terms` can't hold.
fn terms_with(field: Str, value: Str) -> Text {
  var terms = json.decode<json.Tree>(json.encode(Terms {}))
  _ = terms.put(field, json.decode<json.Tree>(value))
  terms.json()
}

test "terms that make no sense are refused" {
  with_server(() => {
    registrar = log_in("registrar")
    for (field, value) in [
      ("shares_offered", `0`),
      ("shares_offered", `1000000000001`),
      ("rights_per_new_share", `0`),
      ("rights_per_new_share", `1.5`),
      ("price", `0`),
      ("extra_limit_percent", `-1`),
      ("extra_limit_percent", `10001`),
      ("extra_limit_percent", `2.5`),
      ("min_right_price", `0`),
      ("min_right_price", `-0.2`),
      ("min_right_price", `0.0000001`),
      ("currency", `"gbp"`),
      ("company", `" "`),
      ("company", `"Acme\nplc"`),
      ("deadline", `"2027-03-01T08:00:00Z"`),
    ] {
      expect registrar.post("/issues", terms_with(field, value)).status() == 400
    }

    expect registrar.get("/issues").int_at("items.size") == 0
  })
}

test "a limit on extra shares is shown with the terms, and is as final as they are" {
  with_server(() => {
    registrar = log_in("registrar")
    expect post_issue(registrar, Terms { extra_limit_percent: 50 }).int_at("extra_limit_percent")
      == 50
    ann = scenes.new_holder(registrar, "/issues/1", "ann", 10)
    expect ann.get("/issues/1").int_at("extra_limit_percent") == 50
    expect ann.get("/issues").int_at("items.0.extra_limit_percent") == 50
    expect not registrar.get(new_issue(registrar)).contains("extra_limit_percent")

    expect try_sql("update issue set extra_limit_percent = null") == "extra_limit_is_final"
    expect try_sql("update issue set extra_limit_percent = 50") == "extra_limit_is_final"
  })
}

test "the minimum price of a right is shown with the terms, and is as final as they are" {
  with_server(() => {
    registrar = log_in("registrar")
    expect post_issue(registrar, Terms { min_right_price: 0.2 }).json_at("min_right_price")
      == "0.200000"
    ann = scenes.new_holder(registrar, "/issues/1", "ann", 10)
    expect ann.get("/issues/1").json_at("min_right_price") == "0.200000"
    expect ann.get("/issues").json_at("items.0.min_right_price") == "0.200000"
    expect not registrar.get(new_issue(registrar)).contains("min_right_price")

    expect try_sql("update issue set min_right_price = null") == "min_right_price_is_final"
    expect try_sql("update issue set min_right_price = 0.2") == "min_right_price_is_final"
  })
}

// The requests that have to be saved by the deadline.
type Change = choice | extension | batch | removal | strike

data OpenIssue {
  path: Text,
  deadline: Moment,
  registrar: TestClient,
  ann: TestClient,
  holder_ids: [Int; 2],
}

// Returns the registrar and Ann, who has an account.
fn sign_in_both() -> (TestClient, TestClient) {
  registrar = log_in("registrar")
  (registrar, scenes.new_holder(registrar, new_issue(registrar), "ann", 10))
}

// It closes in a minute. Ann has chosen, and Bo hasn't.
fn open_issue(registrar: TestClient, ann: TestClient) -> OpenIssue {
  deadline = Moment.from_ms(checkpoint().at) + 1m
  path = new_issue(registrar, Terms { deadline: "{deadline}" })
  _ = enter(registrar, path, [("ann", 10), ("bo", 10)])
  expect choose(ann, path, exercise: 5).status() == 200
  listed = registrar.get("{path}/holders")
  holder_ids = [listed.int_at("items.0.id"), listed.int_at("items.1.id")]
  OpenIssue { path, deadline, registrar, ann, holder_ids }
}

fn OpenIssue.send(self, change: Change) -> Reply {
  match change {
    :choice => choose(@ann, @path, exercise: 10)
    :extension => scenes.extend(@registrar, @path, scenes.day_later)
    :batch => enter(@registrar, @path, [("cy", 10)])
    :removal => @registrar.delete("{@path}/holders/{@holder_ids[1]}")
    :strike => scenes.strike_by_id(@registrar, @path, @holder_ids[0])
  }
}

// All that those requests can change.
fn saved_by_changes() -> List<List<Text?>> {
  test_db.rows("""
    select deadline::text from issue union all select holding::text from holding
    union all select election::text from election union all select strike::text from strike order by 1
    """)
}

test "a request that the database keeps waiting past the deadline gets `closed`, and changes nothing" {
  change = each(Change.all)

  // A holding's deletion is sent along with its commit, for which a scene's clock then stands
  // still. So those requests are kept waiting sooner here, and test/late_requests.py holds up the
  // deletion.
  lock: sql.Statement = if change is :removal | :strike {
    "lock table holding in exclusive mode"
  } else {
    "lock table issue, holding, election in share mode"
  }

  with_server(() => {
    (registrar, ann) = sign_in_both()
    issue = open_issue(registrar, ann)
    before = saved_by_changes()
    move_clock_to("{issue.deadline}", -1s)
    (_, reply) = tasks.all(
      () => scenes.before_commit_of([lock], () => wait(3s)),
      () => {
        wait(100ms)
        issue.send(change)
      },
    )

    expect is_conflict(reply, "closed")
    expect saved_by_changes() == before
  })
}

test "at whichever step the deadline overtakes a request, it's either saved or gets `closed`" {
  set_time_limit(3m)
  change = each(Change.all)
  with_server(() => {
    (registrar, ann) = sign_in_both()
    for round_trips in 0..40 {
      issue = open_issue(registrar, ann)
      before = saved_by_changes()
      move_clock_to("{issue.deadline}", -(100ms * round_trips + 50ms))
      set_peer("sql", :slow(100ms))
      reply = issue.send(change)
      set_peer("sql", :ok)
      if reply.status() < 300 {
        expect round_trips > 0 and saved_by_changes() != before
        return
      }

      expect is_conflict(reply, "closed")
      expect saved_by_changes() == before
    }

    panic("it was never in time")
  })
}
