// Sends the database statements that no route does, to see that it keeps the rules by itself.
import server/scenarios { kill, move_clock }
import ./scenes {
  choose, holders_json, log_in, new_holder, new_issue, pass_deadline, too_late, try_sql,
  with_server,
}

with scenarios

// Issue 1 has Ann, Bo and Cy, and Di is only in issue 2, which closes a day later.
fn set_up_issues() {
  registrar = log_in("registrar")
  issue = new_issue(registrar)
  _ = choose(new_holder(registrar, issue, "ann", 103), issue, exercise: 103, extra_shares: 4)
  _ = choose(new_holder(registrar, issue, "bo", 50), issue, 40, sell: 10, extra_shares: 16)
  _ = registrar.post("{issue}/holders", holders_json([("cy", 45)]))

  later = new_issue(registrar, scenes.terms.replace("03-01", "03-02"))
  expect registrar.post("{later}/holders", holders_json([("di", 1)])).status() == 201
}

// What the allotment of issue 1 saves. The defaults are the right answer, and the lists go by the
// register's order.
data Closing {
  from_rights: List<Int> = [20, 8, 0],
  extra: List<Int> = [2, 7, 0],
  totals: List<Int> = [28, 10, 9, 20, 9],
}

fn Closing.try_saving(self) -> Text {
  try_sql("""
    with allotted as (
      insert into allotment
      select member_id, 1, from_rights, extra
      from unnest({@from_rights}::bigint[], {@extra}::bigint[])
        with ordinality as given (from_rights, extra, id)
      join holding using (id)
    ), closed as (update issue set allot_at = null where id = 1)
    insert into allocation
    values (1, {@totals[0]}, {@totals[1]}, {@totals[2]}, {@totals[3]}, {@totals[4]})
    """)
}

fn try_adding_di() -> Text {
  try_sql("""
    insert into holding (member_id, issue_id, name, shares_held, rights)
    select member_id, 1, name, 1, 1 from holding where name = 'di'
    """)
}

test "nothing in a final allocation can be changed, even if the clock is set back" {
  with_server(() => {
    set_up_issues()
    pass_deadline(log_in("registrar"), "/issues/1")
    for clock_change in [0s, -1h] {
      move_clock(clock_change)
      expect try_sql("delete from allotment") == "allotment_is_kept"
      expect try_sql("update allotment set shares_from_rights = 999999") == "allotment_is_final"
      expect try_sql("update allocation set extra_shares_allotted = 0") == "totals_are_final"
      expect try_sql("update issue set allot_at = deadline") == "allotted_with_totals"
      expect try_adding_di() == too_late
    }
  })
}

test "an allotment can't be swapped for a larger one, nor the totals for others" {
  with_server(() => {
    set_up_issues()
    pass_deadline(log_in("registrar"), "/issues/1")
    expect try_sql("""
      with gone as (delete from allotment where shares_from_rights = 20 returning *)
      insert into allotment select member_id, issue_id, 999999, 0 from gone
      """)
      == "allotment_is_kept"
    expect try_sql("""
      with gone as (delete from allocation returning *) insert into allocation select * from gone
      """)
      == "totals_are_kept"
  })
}

test "an issue is allotted whole or not at all, and never early" {
  with_server(() => {
    set_up_issues()
    kill()
    expect Closing {}.try_saving() == "allotted_after_deadline"

    move_clock(3h)
    expect try_sql("update issue set allot_at = null where id = 1") == "allotted_with_totals"
    expect try_sql("insert into allotment select member_id, issue_id, 0, 0 from holding")
      .contains("allotment_has_totals")
    expect Closing { from_rights: [20, 8], extra: [2, 7] }.try_saving() == "everyone_is_allotted"
    expect Closing {}.try_saving() == "saved"
  })
}

test "the register is closed at the deadline, before the issue is allotted" {
  with_server(() => {
    set_up_issues()
    kill()
    move_clock(3h)
    expect try_adding_di() == too_late
    expect try_sql("delete from holding where name = 'cy'") == too_late
    expect try_sql("delete from holding where name = 'di'") == "saved"
  })
}

test "an allocation is refused unless it follows from the choices" {
  with_server(() => {
    set_up_issues()
    kill()
    move_clock(3h)
    for (rule, wrong) in [
      ("allotments_fit_offer", Closing { extra: [2, 11, 0] }),
      ("exercises_are_honored", Closing { from_rights: [21, 7, 0] }),
      ("exercises_are_honored", Closing { from_rights: [20, 8, 1], totals: [29, 10, 8, 20, 9] }),
      ("exercises_are_honored", Closing { from_rights: [19, 8, 0], totals: [27, 10, 10, 20, 9] }),

      // The exact shares are 1.8, 7.2 and 0.
      ("extras_follow_applications", Closing { extra: [3, 6, 0] }),
      ("extras_follow_applications", Closing { extra: [1, 7, 1] }),
      ("extras_follow_applications", Closing { extra: [5, 7, 0], totals: [28, 10, 0, 0, 0] }),
      ("totals_add_up", Closing { extra: [2, 8, 0] }),
      ("totals_add_up", Closing { totals: [27, 10, 10, 20, 9] }),
      ("totals_add_up", Closing { totals: [28, 11, 9, 20, 9] }),
      ("totals_add_up", Closing { totals: [28, 10, 9, 21, 9] }),

      // One gives away a share that's kept for a buyer, and the other holds one back.
      ("unused_rights_are_shared_out", Closing { extra: [2, 8, 0], totals: [28, 10, 10, 20, 10] }),
      ("unused_rights_are_shared_out", Closing { extra: [2, 6, 0], totals: [28, 10, 9, 20, 8] }),
    ] {
      expect wrong.try_saving() == rule
    }

    expect Closing {}.try_saving() == "saved"
  })
}

test "a choice can't be moved into a closed issue, or to another holder" {
  with_server(() => {
    set_up_issues()
    _ = log_in("registrar").post("/issues/2/holders", holders_json([("cy", 50), ("ann", 103)]))
    kill()
    move_clock(3h)
    expect try_sql("""
      insert into election select member_id, 2, 5, 0, 0, now() from holding
      where name = 'cy' and issue_id = 2
      """)
      == "saved"
    expect try_sql("update election set issue_id = 1 where issue_id = 2") == "choice_stays_put"
    expect try_sql("""
      update election set member_id = (select member_id from holding where id = 1) where issue_id = 2
      """)
      == "choice_stays_put"
  })
}

test "an allotted issue takes no choice, even if the clock is set back" {
  with_server(() => {
    set_up_issues()
    pass_deadline(log_in("registrar"), "/issues/1")
    move_clock(-1h)
    expect try_sql("update election set exercise = 0") == too_late
    expect try_sql("""
      insert into election select member_id, issue_id, 5, 0, 0, now() from holding where name = 'cy'
      """)
      == too_late
  })
}
