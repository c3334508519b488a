import tasks
import server/scenarios { Reply, TestClient, anonymous, wait }
import server/test_db
import ./scenes {
  auctioned, choose, first_deadline, limited, log_in, move_clock_to, new_issue, terms, try_sql,
  with_server,
}

with scenarios

test "the registrar sets up an issue, whose terms but the deadline are then final" {
  with_server(() => {
    registrar = log_in("registrar")
    expect anonymous().post("/issues", terms).status() == 401
    issue = new_issue(registrar)
    expect registrar.get(issue).text_at("company") == "Acme plc"
    expect registrar.get(issue).int_at("rights_per_held_share") == 1
    expect registrar.get("/issues").int_at("items.size") == 1
    expect registrar.get("/issues/2").status() == 404

    expect try_sql("update issue set deadline = deadline") == "saved"
    expect try_sql("update issue set company = 'Other plc'") == "other_terms_are_final"
    expect try_sql("update issue set shares_offered = 41") == "other_terms_are_final"
    expect try_sql("update issue set rights_per_held_share = 2") == "other_terms_are_final"
    expect try_sql("update issue set rights_per_new_share = 4") == "other_terms_are_final"
    expect try_sql("update issue set price = 2") == "other_terms_are_final"
    expect try_sql("update issue set currency = 'EUR'") == "other_terms_are_final"
  })
}

test "terms that make no sense are refused" {
  with_server(() => {
    registrar = log_in("registrar")
    for (good, bad) in [
      (`:40`, `:0`),
      (`:40`, `:1000000000001`),
      (`:5`, `:0`),
      (`:5`, `:1.5`),
      (`2.5`, `0`),
      (`"price"`, `"extra_limit_percent":-1,"price"`),
      (`"price"`, `"extra_limit_percent":10001,"price"`),
      (`"price"`, `"extra_limit_percent":2.5,"price"`),
      (`"price"`, `"min_right_price":0,"price"`),
      (`"price"`, `"min_right_price":-0.2,"price"`),
      (`"price"`, `"min_right_price":0.0000001,"price"`),
      (`GBP`, `gbp`),
      (`Acme plc`, ` `),
      (`Acme plc`, `Acme\nplc`),
      (`T12:00`, `T08:00`),
    ] {
      expect registrar.post("/issues", terms.replace(good, bad)).status() == 400
    }

    expect registrar.get("/issues").int_at("items.size") == 0
  })
}

test "a limit on extra shares is shown with the terms, and is as final as they are" {
  with_server(() => {
    registrar = log_in("registrar")
    expect registrar.post("/issues", limited(50)).int_at("extra_limit_percent") == 50
    ann = scenes.new_holder(registrar, "/issues/1", "ann", 10)
    expect ann.get("/issues/1").int_at("extra_limit_percent") == 50
    expect ann.get("/issues").int_at("items.0.extra_limit_percent") == 50
    expect not registrar.get(new_issue(registrar)).contains("extra_limit_percent")

    expect try_sql("update issue set extra_limit_percent = null") == "extra_limit_is_final"
    expect try_sql("update issue set extra_limit_percent = 50") == "extra_limit_is_final"
  })
}

test "the minimum price of a right is shown with the terms, and is as final as they are" {
  with_server(() => {
    registrar = log_in("registrar")
    expect registrar.post("/issues", auctioned()).json_at("min_right_price") == "0.200000"
    ann = scenes.new_holder(registrar, "/issues/1", "ann", 10)
    expect ann.get("/issues/1").json_at("min_right_price") == "0.200000"
    expect ann.get("/issues").json_at("items.0.min_right_price") == "0.200000"
    expect not registrar.get(new_issue(registrar)).contains("min_right_price")

    expect try_sql("update issue set min_right_price = null") == "min_right_price_is_final"
    expect try_sql("update issue set min_right_price = 0.2") == "min_right_price_is_final"
  })
}

// The requests that have to be saved by the deadline.
type Change = choice | extension | batch | removal | strike

data OpenIssue { path: Text, registrar: TestClient, ann: TestClient }

// Ann has chosen, and Bo hasn't.
fn open_issue() -> OpenIssue {
  registrar = log_in("registrar")
  path = new_issue(registrar)
  ann = scenes.new_holder(registrar, path, "ann", 10)
  _ = scenes.new_holder(registrar, path, "bo", 10)
  expect choose(ann, path, exercise: 5).status() == 200
  OpenIssue { path, registrar, ann }
}

fn OpenIssue.send(self, change: Change) -> Reply {
  match change {
    :choice => choose(@ann, @path, exercise: 10)
    :extension => scenes.extend(@registrar, @path, scenes.day_later)
    :batch => @registrar.post("{@path}/holders", scenes.holders_json([("cy", 10)]))
    :removal => @registrar.delete("{@path}/holders/2")
    :strike => scenes.strike_by_id(@registrar, @path, 1)
  }
}

// All that those requests can change.
fn saved_by_changes() -> List<List<Text?>> {
  test_db.rows("""
    select deadline::text from issue union all select holding::text from holding
    union all select election::text from election union all select strike::text from strike order by 1
    """)
}

test "a request that the database keeps waiting past the deadline gets `closed`, and changes nothing" {
  change = each(Change.all)
  with_server(() => {
    issue = open_issue()
    before = saved_by_changes()
    move_clock_to(first_deadline, -1s)
    (_, reply) = tasks.all(
      () => scenes.before_commit_of(
        ["lock table issue, holding, election in share mode"],
        () => wait(3s),
      ),
      () => {
        wait(100ms)
        issue.send(change)
      },
    )

    expect reply.status() == 409 and reply.text_at("code") == "closed"
    expect saved_by_changes() == before
  })
}
