import tasks
import server/scenarios { anonymous }
import ./scenes { Terms, log_in, new_issue, post_issue, try_sql, with_server }

with scenarios

test "the registrar sets up an issue, whose terms but the deadline are then final" {
  with_server(() => {
    registrar = log_in("registrar")
    expect post_issue(anonymous()).status() == 401
    issue = new_issue(registrar)
    expect registrar.get(issue).text_at("company") == "Acme plc"
    expect registrar.get(issue).int_at("rights_per_held_share") == 1
    expect registrar.get("/issues").int_at("items.size") == 1
    expect registrar.get("/issues/2").status() == 404

    expect try_sql("update issue set deadline = deadline") == "saved"
    expect try_sql("update issue set company = 'Other plc'") == "other_terms_are_final"
    expect try_sql("update issue set shares_offered = 41") == "other_terms_are_final"
    expect try_sql("update issue set rights_per_held_share = 2") == "other_terms_are_final"
    expect try_sql("update issue set rights_per_new_share = 4") == "other_terms_are_final"
    expect try_sql("update issue set price = 2") == "other_terms_are_final"
    expect try_sql("update issue set currency = 'EUR'") == "other_terms_are_final"
  })
}

// The usual terms, with any JSON in one field, even what `Terms` can't hold.
fn terms_with(field: Str, value: Str) -> Text {
  var terms = json.decode<json.Tree>(json.encode(Terms {}))
  _ = terms.put(field, json.decode<json.Tree>(value))
  terms.json()
}

test "terms that make no sense are refused" {
  with_server(() => {
    registrar = log_in("registrar")
    for (field, value) in [
      ("shares_offered", `0`),
      ("shares_offered", `1000000000001`),
      ("rights_per_new_share", `0`),
      ("rights_per_new_share", `1.5`),
      ("price", `0`),
      ("extra_limit_percent", `-1`),
      ("extra_limit_percent", `10001`),
      ("extra_limit_percent", `2.5`),
      ("min_right_price", `0`),
      ("min_right_price", `-0.2`),
      ("min_right_price", `0.0000001`),
      ("currency", `"gbp"`),
      ("company", `" "`),
      ("company", `"Acme\nplc"`),
      ("deadline", `"2027-03-01T08:00:00Z"`),
    ] {
      expect registrar.post("/issues", terms_with(field, value)).status() == 400
    }

    expect registrar.get("/issues").int_at("items.size") == 0
  })
}

test "a limit on extra shares is shown with the terms, and is as final as they are" {
  with_server(() => {
    registrar = log_in("registrar")
    expect post_issue(registrar, Terms { extra_limit_percent: 50 }).int_at("extra_limit_percent")
      == 50
    ann = scenes.new_holder(registrar, "/issues/1", "ann", 10)
    expect ann.get("/issues/1").int_at("extra_limit_percent") == 50
    expect ann.get("/issues").int_at("items.0.extra_limit_percent") == 50
    expect not registrar.get(new_issue(registrar)).contains("extra_limit_percent")

    expect try_sql("update issue set extra_limit_percent = null") == "extra_limit_is_final"
    expect try_sql("update issue set extra_limit_percent = 50") == "extra_limit_is_final"
  })
}

test "the minimum price of a right is shown with the terms, and is as final as they are" {
  with_server(() => {
    registrar = log_in("registrar")
    expect post_issue(registrar, Terms { min_right_price: 0.2 }).json_at("min_right_price")
      == "0.200000"
    ann = scenes.new_holder(registrar, "/issues/1", "ann", 10)
    expect ann.get("/issues/1").json_at("min_right_price") == "0.200000"
    expect ann.get("/issues").json_at("items.0.min_right_price") == "0.200000"
    expect not registrar.get(new_issue(registrar)).contains("min_right_price")

    expect try_sql("update issue set min_right_price = null") == "min_right_price_is_final"
    expect try_sql("update issue set min_right_price = 0.2") == "min_right_price_is_final"
  })
}
