// Sends the database statements that no route does, to see that it keeps the rules by itself.
import server/scenarios { kill, move_clock }
import ./scenes {
  choose, holders_json, log_in, new_holder, new_issue, pass_deadline, too_late, try_sql,
  with_server,
}

with scenarios

// Issue 1 has Ann, Bo and Cy, and Di is only in issue 2, which closes a day later.
fn set_up_issues() {
  registrar = log_in("registrar")
  issue = new_issue(registrar)
  _ = choose(new_holder(registrar, issue, "ann", 103), issue, exercise: 103, extra_shares: 4)
  _ = choose(new_holder(registrar, issue, "bo", 50), issue, 40, sell: 10, extra_shares: 16)
  _ = registrar.post("{issue}/holders", holders_json([("cy", 45)]))

  later = new_issue(registrar, scenes.terms.replace("03-01", "03-02"))
  expect registrar.post("{later}/holders", holders_json([("di", 1)])).status() == 201
}

// What the allotment of issue 1 saves. The defaults are the right answer, and the lists go by the
// register's order.
data Closing {
  from_rights: List<Int> = [20, 8, 0],
  extra: List<Int> = [2, 7, 0],
  totals: List<Int> = [28, 10, 9, 20, 9],
}

fn Closing.try_saving(self) -> Text {
  try_sql("""
    with allotted as (
      insert into allotment
      select member_id, 1, from_rights, extra
      from unnest({@from_rights}::bigint[], {@extra}::bigint[])
        with ordinality as given (from_rights, extra, id)
      join holding using (id)
    ), closed as (update issue set allot_at = null where id = 1)
    insert into allocation
    values (1, {@totals[0]}, {@totals[1]}, {@totals[2]}, {@totals[3]}, {@totals[4]})
    """)
}

fn try_adding_di() -> Text {
  try_sql("""
    insert into holding (member_id, issue_id, name, shares_held, rights)
    select member_id, 1, name, 1, 1 from holding where name = 'di'
    """)
}

test "nothing in a final allocation can be changed, even if the clock is set back" {
  with_server(() => {
    set_up_issues()
    pass_deadline(log_in("registrar"), "/issues/1")
    for clock_change in [0s, -1h] {
      move_clock(clock_change)
      expect try_sql("delete from allotment") == "allotment_is_kept"
      expect try_sql("update allotment set shares_from_rights = 999999") == "allotment_is_final"
      expect try_sql("update allocation set extra_shares_allotted = 0") == "totals_are_final"
      expect try_sql("update issue set allot_at = deadline") == "allotted_with_totals"
      expect try_adding_di() == too_late
    }
  })
}

test "an allotment can't be swapped for a larger one, nor the totals for others" {
  with_server(() => {
    set_up_issues()
    pass_deadline(log_in("registrar"), "/issues/1")
    expect try_sql("""
      with gone as (delete from allotment where shares_from_rights = 20 returning *)
      insert into allotment select member_id, issue_id, 999999, 0 from gone
      """)
      == "allotment_is_kept"
    expect try_sql("""
      with gone as (delete from allocation returning *) insert into allocation select * from gone
      """)
      == "totals_are_kept"
  })
}

test "an issue is allotted whole or not at all, and never early" {
  with_server(() => {
    set_up_issues()
    kill()
    expect Closing {}.try_saving() == "allotted_after_deadline"

    move_clock(3h)
    expect try_sql("update issue set allot_at = null where id = 1") == "allotted_with_totals"
    expect try_sql("insert into allotment select member_id, issue_id, 0, 0 from holding")
      .contains("allotment_has_totals")
    expect Closing { from_rights: [20, 8], extra: [2, 7] }.try_saving() == "everyone_is_allotted"
    expect Closing {}.try_saving() == "saved"
  })
}

test "the register is closed at the deadline, before the issue is allotted" {
  with_server(() => {
    set_up_issues()
    kill()
    move_clock(3h)
    expect try_adding_di() == too_late
    expect try_sql("delete from holding where name = 'cy'") == too_late
    expect try_sql("delete from holding where name = 'di'") == "saved"
  })
}

test "the database itself refuses allotments that exceed the offer" {
  with_server(() => {
    set_up_issues()
    kill()
    move_clock(3h)
    expect Closing { extra: [2, 11, 0] }.try_saving() == "allotments_fit_offer"
    expect Closing { extra: [2, 10, 0] }.try_saving() == "saved"
  })
}
