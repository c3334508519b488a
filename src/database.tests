// Sends the database statements that no route does, to see that it keeps the rules by itself.
import sql
import server/scenarios { checkpoint, consistently, kill, move_clock }
import ./scenes {
  Terms, choose, day_later, enter, first_deadline, log_in, new_holder, new_issue, pass_deadline,
  too_late, try_sql, with_server,
}

with scenarios

// Issue 1 has Ann, Bo and Cy, and Di is only in issue 2, which closes a day later.
fn set_up_issues() {
  registrar = log_in("registrar")
  issue = new_issue(registrar)
  _ = choose(new_holder(registrar, issue, "ann", 103), issue, exercise: 103, extra_shares: 4)
  _ = choose(new_holder(registrar, issue, "bo", 50), issue, 40, sell: 10, extra_shares: 16)
  _ = enter(registrar, issue, [("cy", 45)])

  later = new_issue(registrar, Terms { deadline: day_later })
  expect enter(registrar, later, [("di", 1)]).status() == 201
}

// What the allotment of issue 1 saves. The defaults are the right answer, and the lists go by the
// register's order.
data Closing {
  from_rights: List<Int> = [20, 8, 0],
  extra: List<Int> = [2, 7, 0],
  totals: List<Int> = [28, 10, 9, 20, 9],
}

fn Closing.try_saving(self) -> Text {
  try_sql("""
    with allotted as (
      insert into allotment
      select member_id, 1, from_rights, extra, null, 0, 0, 0, 0, (from_rights + extra) * 2.5
      from unnest({@from_rights}::bigint[], {@extra}::bigint[])
        with ordinality as given (from_rights, extra, id)
      join holding using (id)
    ), closed as (update issue set allot_at = null where id = 1)
    insert into allocation
    values (1, {@totals[0]}, {@totals[1]}, {@totals[2]}, {@totals[3]}, {@totals[4]}, null, 0, 0, 0,
      {@totals[0] + @totals[4]} * 2.5)
    """)
}

fn try_adding_di() -> Text {
  try_sql("""
    insert into holding (member_id, issue_id, name, shares_held, rights)
    select member_id, 1, name, 1, 1 from holding where name = 'di'
    """)
}

test "nothing in a final allocation can be changed, even if the clock is set back" {
  with_server(() => {
    set_up_issues()
    pass_deadline(log_in("registrar"), "/issues/1")
    for clock_change in [0s, -1h] {
      move_clock(clock_change)
      expect try_sql("delete from allotment") == "allotment_is_kept"
      expect try_sql("update allotment set shares_from_rights = 999999") == "allotment_is_final"
      expect try_sql("update allotment set amount_due = 0") == "amounts_are_final"
      expect try_sql("update allocation set extra_shares_allotted = 0") == "totals_are_final"
      expect try_sql("update issue set allot_at = deadline") == "allotted_with_totals"
      expect try_adding_di() == too_late
    }
  })
}

test "an allotment can't be swapped for a larger one, nor the totals for others" {
  with_server(() => {
    set_up_issues()
    pass_deadline(log_in("registrar"), "/issues/1")
    expect try_sql("""
      with gone as (delete from allotment where shares_from_rights = 20 returning *)
      insert into allotment select member_id, issue_id, 999999, 0, null, 0, 0, 0, 0, 0 from gone
      """)
      == "allotment_is_kept"
    expect try_sql("""
      with gone as (delete from allocation returning *) insert into allocation select * from gone
      """)
      == "totals_are_kept"
  })
}

test "an issue is allotted whole or not at all, and never early" {
  with_server(() => {
    set_up_issues()
    kill()
    expect Closing {}.try_saving() == "allotted_after_deadline"

    move_clock(3h)
    expect try_sql("update issue set allot_at = null where id = 1") == "allotted_with_totals"
    expect try_sql(
      "insert into allotment select member_id, issue_id, 0, 0, null, 0, 0, 0, 0, 0 from holding"
    ).contains("allotment_has_totals")
    expect Closing { from_rights: [20, 8], extra: [2, 7] }.try_saving() == "everyone_is_allotted"
    expect Closing {}.try_saving() == "saved"
  })
}

test "the register is closed at the deadline, before the issue is allotted" {
  with_server(() => {
    set_up_issues()
    kill()
    move_clock(3h)
    expect try_adding_di() == too_late
    expect try_sql("delete from holding where name = 'cy'") == too_late
    expect try_sql("delete from holding where name = 'di'") == "saved"
  })
}

test "an allocation is refused unless it follows from the choices" {
  with_server(() => {
    set_up_issues()
    kill()
    move_clock(3h)
    for (rule, wrong) in [
      ("allotments_fit_offer", Closing { extra: [2, 11, 0] }),
      ("exercises_are_honored", Closing { from_rights: [21, 7, 0] }),
      ("exercises_are_honored", Closing { from_rights: [20, 8, 1], totals: [29, 10, 8, 20, 9] }),
      ("exercises_are_honored", Closing { from_rights: [19, 8, 0], totals: [27, 10, 10, 20, 9] }),

      // The exact shares are 1.8, 7.2 and 0.
      ("extras_follow_applications", Closing { extra: [3, 6, 0] }),
      ("extras_follow_applications", Closing { extra: [1, 7, 1] }),
      ("extras_follow_applications", Closing { extra: [5, 7, 0], totals: [28, 10, 0, 0, 0] }),
      ("totals_add_up", Closing { extra: [2, 8, 0] }),
      ("totals_add_up", Closing { totals: [27, 10, 10, 20, 9] }),
      ("totals_add_up", Closing { totals: [28, 11, 9, 20, 9] }),
      ("totals_add_up", Closing { totals: [28, 10, 9, 21, 9] }),

      // One gives away a share that's kept for a buyer, and the other holds one back.
      ("spare_rights_are_shared_out", Closing { extra: [2, 8, 0], totals: [28, 10, 10, 20, 10] }),
      ("spare_rights_are_shared_out", Closing { extra: [2, 6, 0], totals: [28, 10, 9, 20, 8] }),
    ] {
      expect wrong.try_saving() == rule
    }

    expect Closing {}.try_saving() == "saved"
  })
}

test "a choice can't be moved into a closed issue, or to another holder" {
  with_server(() => {
    set_up_issues()
    _ = enter(log_in("registrar"), "/issues/2", [("cy", 50), ("ann", 103)])
    kill()
    move_clock(3h)
    expect try_sql("""
      insert into election select member_id, 2, 5, 0, 0, now() from holding
      where name = 'cy' and issue_id = 2
      """)
      == "saved"
    expect try_sql("update election set issue_id = 1 where issue_id = 2") == "choice_stays_put"
    expect try_sql("""
      update election set member_id = (select member_id from holding where id = 1) where issue_id = 2
      """)
      == "choice_stays_put"
  })
}

test "an allotted issue takes no choice, even if the clock is set back" {
  with_server(() => {
    set_up_issues()
    pass_deadline(log_in("registrar"), "/issues/1")
    move_clock(-1h)
    expect try_sql("update election set exercise = 0") == too_late
    expect try_sql("""
      insert into election select member_id, issue_id, 5, 0, 0, now() from holding where name = 'cy'
      """)
      == too_late
  })
}

fn try_moving_deadline(deadline: Str, original: Str? = first_deadline) -> Text {
  try_sql("""
    update issue
    set deadline = {deadline}::text::timestamptz,
      allot_at = case when not is_allotted then {deadline}::text::timestamptz end,
      original_deadline = {original}::text::timestamptz
    where id = 1
    """)
}

test "a deadline only moves later, and the first one stays on record" {
  with_server(() => {
    _ = new_issue(log_in("registrar"))
    expect try_moving_deadline("2027-03-01T11:00Z") == "deadline_only_moves_later"
    expect try_moving_deadline(first_deadline) == "original_deadline_is_kept"
    expect try_moving_deadline("2027-03-03T12:00Z", original: none) == "original_deadline_is_kept"
    expect try_moving_deadline("2027-03-03T12:00Z") == "saved"

    expect try_moving_deadline("2027-03-02T12:00Z") == "deadline_only_moves_later"
    expect try_moving_deadline("2027-03-04T12:00Z", original: "2027-03-03T12:00Z")
      == "original_deadline_is_kept"
    expect try_sql("update issue set original_deadline = null") == "original_deadline_is_kept"
    expect try_moving_deadline("2027-03-04T12:00Z") == "saved"
  })
}

test "a deadline that has passed doesn't move, nor an allotted issue's if the clock is set back" {
  with_server(() => {
    set_up_issues()
    kill()
    move_clock(3h)
    expect try_moving_deadline("2027-03-02T12:00Z") == too_late
    expect Closing {}.try_saving() == "saved"
    move_clock(-1h)
    expect try_moving_deadline("2027-03-02T12:00Z") == too_late
  })
}

// What the allotment of `scenes.busy_auction` saves, as `Closing` has it. Money is in hundredths.
data Auction {
  right_price: Text = "0.3",
  bought: List<Int> = [0, 0, 10, 13, 7, 0],
  sold: List<Int> = [98, 52, 0, 0, 0, 0],
  cost: List<Int> = [0, 0, 1500, 1950, 1050, 0],
  proceeds: List<Int> = [2940, 1560, 0, 0, 0, 0],
  due: List<Int> = [-2940, -1560, 9000, 10200, 7800, 2500],
  totals: List<Int> = [30, 150, 4500, 25000],
}

fn Auction.try_saving(self) -> Text {
  try_sql("""
    with allotted as (
      insert into allotment
      select member_id, 1, from_rights, extra, null, bought, sold, cost * 0.01, proceeds * 0.01, due * 0.01
      from unnest(array[0, 0, 20, 20, 20, 9], array[0, 0, 0, 0, 0, 1], {@bought}::bigint[],
          {@sold}::bigint[], {@cost}::bigint[], {@proceeds}::bigint[], {@due}::bigint[])
        with ordinality as given (from_rights, extra, bought, sold, cost, proceeds, due, id)
      join holding using (id)
    ), closed as (update issue set allot_at = null where id = 1)
    insert into allocation
    values (1, 69, 153, 1, 5, 1, {@right_price}::numeric, {@totals[0]}, {@totals[1]},
      {@totals[2]} * 0.01, {@totals[3]} * 0.01)
    """)
}

test "an auction's results are refused unless they balance, and follow from the choices" {
  with_server(() => {
    _ = scenes.busy_auction(log_in("registrar"))
    kill()
    move_clock(3h)
    for (rule, wrong) in [
      ("bought_shares_fit_offer", Auction { bought: [0, 0, 10, 14, 7, 0] }),
      ("sales_balance", Auction { sold: [98, 53, 0, 0, 0, 0] }),
      ("sales_balance", Auction { proceeds: [2940, 1559, 0, 0, 0, 0] }),
      ("amounts_add_up", Auction { totals: [30, 151, 4500, 25000] }),
      ("amounts_add_up", Auction { totals: [30, 150, 4501, 25000] }),
      ("amounts_add_up", Auction { totals: [30, 150, 4500, 25001] }),
      ("sales_follow_choices", Auction { sold: [96, 54, 0, 0, 0, 0] }),
      ("sales_follow_choices", Auction { bought: [0, 0, 10, 9, 11, 0] }),
      ("sales_follow_choices", Auction { bought: [0, 0, 10, 13, 6, 1] }),
      ("sales_follow_choices", Auction { bought: [0, 0, 9, 14, 7, 0] }),
      ("sales_follow_choices", Auction { right_price: "0.4" }),
      ("amounts_follow_prices", Auction { cost: [0, 0, 1501, 1949, 1050, 0] }),
      ("amounts_follow_prices", Auction { due: [-2941, -1559, 9000, 10200, 7800, 2500] }),
      ("spare_rights_are_shared_out", Auction { totals: [29, 150, 4500, 25000] }),
    ] {
      expect wrong.try_saving() == rule
    }

    expect Auction {}.try_saving() == "saved"
  })
}

// Three issues as the build before auctions left them. The second's bills have to be rounded, and
// the third has no holders.
const allotted_earlier: Sql = """
  alter table issue disable trigger user;
  alter table holding disable trigger user;
  alter table election disable trigger user;
  insert into issue
    (company, shares_offered, rights_per_held_share, rights_per_new_share, price, currency, deadline)
  select 'Acme plc', 30, 1, 5, price, 'GBP', '2027-01-01' from unnest(array[2.5, 0.333333, 1]) price;
  insert into st_member (id, name, login_name, stamp)
  select name, name || '@example.com', name || '@example.com', '' from unnest(array['ann', 'bo']) name;
  insert into shareholder select id, name from st_member;
  insert into holding (member_id, issue_id, name, shares_held, rights) values
    ('ann', 1, 'ann', 103, 103), ('bo', 1, 'bo', 47, 47), ('ann', 2, 'ann', 5, 5), ('bo', 2, 'bo', 5, 5);
  insert into election values ('ann', 1, 103, 0, 15, now()), ('bo', 1, 0, 20, 0, now()),
    ('ann', 2, 5, 0, 0, now()), ('bo', 2, 5, 0, 0, now());
  alter table issue enable trigger user;
  alter table holding enable trigger user;
  alter table election enable trigger user;
  with allotted as (
    insert into allotment values ('ann', 1, 20, 6), ('bo', 1, 0, 0), ('ann', 2, 1, 0), ('bo', 2, 1, 0))
  insert into allocation values (1, 20, 20, 6, 15, 6), (2, 2, 0, 0, 0, 0), (3, 0, 0, 0, 0, 0)
  """

test "issues that an older build allotted show what's due, stay final, and aren't mailed again" {
  scenes.with_data_before(add_min_right_price, allotted_earlier, () => {
    (registrar, since) = (log_in("registrar"), checkpoint())
    expect scenes.results(registrar, "/issues/1")
      == [`0 0 "0.00" "0.00" 6 "65.00"`, `0 0 "0.00" "0.00" 0 "0.00"`]
    expect scenes.results(registrar, "/issues/2")
      == [`0 0 "0.00" "0.00" 0 "0.34"`, `0 0 "0.00" "0.00" 0 "0.34"`]
    for (id, due) in [(1, "65.00"), (2, "0.68"), (3, "0.00")] {
      expect scenes.sale_totals(registrar, "/issues/{id}") == "null 0 0 \"0.00\" \"{due}\""
    }

    expect try_sql("update allotment set amount_due = 0") == "amounts_are_final"
    expect try_sql("update allocation set amount_due = 0") == "totals_are_final"
    expect consistently(30s, () => since.outgoing_calls("MAIL").is_empty())
  })
}
