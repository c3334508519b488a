#!/usr/bin/env python3
"""Postgres plans by statistics that may be older than an issue, and then expects it to have one row.
A large issue has to be allotted and reported in seconds, whichever of its rows they know of."""
import time

from portal import add_issue, call, choose_for_all_and_close, log_in, mailboxes, run_sql, running, wait_for

HOLDERS = 40_000


def take_through(holders, analyzed):
    """Takes a new issue to its last report. Of its rows, the statistics know only the `analyzed` tables'."""
    issue = add_issue(registrar, 1_000_000_000, 7, time.time() + 86_400)
    run_sql(f"""
        alter table holding disable trigger user;
        insert into holding (member_id, issue_id, name, shares_held, rights)
          select member_id, {issue.split("/")[-1]}, 'Zoë', 1000, 1000 from shareholder limit {holders};
        alter table holding enable trigger user;
        """)
    choose_for_all_and_close(issue, exercise="id % 900", sell="id % 100", extra_shares="id % 997",
                             before_closing=";".join(f"analyze {table}" for table in analyzed))

    wait_for(lambda: call("GET", f"{issue}/allocation", token=registrar)[0] == 200)
    wait_for(lambda: len(mailboxes["registrar@example.com"]) == -(-holders // 5000))

    # Sending the rest would only slow the next issue down.
    run_sql("delete from st_call where queue = 'confirmations'; analyze holding, election, allotment")
    mailboxes["registrar@example.com"].clear()


with running(replicas=1):
    registrar = log_in("registrar@example.com")

    # Inviting them all would take a minute.
    run_sql(f"""
        insert into st_member (id, name, login_name, stamp)
          select md5(n::text), n || '@example.com', n || '@example.com', '' from generate_series(1, {HOLDERS}) n;
        insert into shareholder select id, name from st_member where role = 0;
        analyze shareholder;
        alter table holding set (autovacuum_enabled = false);
        alter table election set (autovacuum_enabled = false);
        alter table allotment set (autovacuum_enabled = false);
        """)

    take_through(60, analyzed=[])

    # They can't know of its allotments, which are saved along with the jobs that read them.
    for analyzed in [["holding"], [], ["election"], ["holding", "election"]]:
        take_through(HOLDERS, analyzed)
