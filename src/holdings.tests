import server/scenarios { Reply, set_peer }
import ./scenes {
  Terms, choose, enter, is_conflict, log_in, new_holder, new_issue, pass_deadline, with_server,
}

with scenarios

fn names_in(page: Reply) -> List<Text> {
  List.filled_by(page.int_at("items.size"), at => page.text_at("items.{at}.name"))
}

test "holders are paged in the order of entry, even if a page's last holder is then removed" {
  with_server(() => {
    registrar = log_in("registrar")
    issue = new_issue(registrar, Terms { rights_per_new_share: 1 })
    _ = enter(registrar, issue, [("di", 1), ("ann", 1), ("cy", 1), ("bo", 1), ("ed", 1)])
    first = registrar.get("{issue}/holders?limit=2")
    expect names_in(first) == ["di", "ann"]
    expect registrar.delete("{issue}/holders/{first.int_at("items.1.id")}").status() == 204

    second = registrar.get("{issue}/holders?limit=2&after={first.text_at("next")}")
    expect names_in(second) == ["cy", "bo"]
    third = registrar.get("{issue}/holders?limit=2&after={second.text_at("next")}")
    expect names_in(third) == ["ed"] and not third.body.contains("next")
  })
}

test "an issue that's open, or doesn't exist, has no allocation" {
  with_server(() => {
    registrar = log_in("registrar")
    issue = new_issue(registrar, Terms { rights_per_new_share: 1 })
    expect is_conflict(registrar.get("{issue}/allocation"), "not_allotted")
    expect registrar.get("/issues/2/allocation").status() == 404
  })
}

test "a holding is shown with the same fields before and after its allotment" {
  with_server(() => {
    registrar = log_in("registrar")
    issue = new_issue(registrar)
    ann = new_holder(registrar, issue, "ann", 40)
    chosen_at = choose(ann, issue, exercise: 23, sell: 7, extra_shares: 15).json_at("chosen_at")
    set_peer("smtp", :down)  // This keeps `confirmed_at` null.
    for (is_allotted, figures) in [
      (
        false,
        `"extra_shares_allotted":null,"shares_bought":null,"rights_sold":null,"rights_cost":null,"sale_proceeds":null,"amount_due":null`,
      ),
      (
        true,
        `"extra_shares_allotted":2,"shares_bought":0,"rights_sold":0,"rights_cost":"0.00","sale_proceeds":"0.00","amount_due":"15.00"`,
      ),
    ] {
      if is_allotted { pass_deadline(registrar, issue) }
      expected = `{"id":1,"name":"ann","email":"ann@example.com","shares_held":40,"rights":40,`
        + `"choice":{"exercise":23,"sell":7,"extra_shares":15},`
        + "\"chosen_at\":{chosen_at},{figures},\"confirmed_at\":null,"
        + `"outcome":{"shares_from_rights":4,"rights_left_over":3,"rights_lapsed":10}}`
      expect ann.get("{issue}/holding").body.trim() == expected
      expect registrar.get("{issue}/holders").json_at("items.0") == expected
    }
  })
}
