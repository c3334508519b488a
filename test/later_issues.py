#!/usr/bin/env python3
"""Postgres plans by statistics that may be older than an issue, and then expects it to have one row.
A large issue has to be allotted and reported in seconds, whichever of its rows they know of."""
import time

from portal import (add_accounts, add_issue, call, choose_for_all_and_close, enter_accounts, log_in, mailboxes,
                    run_sql, running, wait_for)

HOLDERS = 40_000


def take_through(holders, analyzed):
    """Takes a new issue to its last report. Of its rows, the statistics know only the `analyzed` tables'."""
    issue = add_issue(registrar, 1_000_000_000, 7, time.time() + 86_400)
    enter_accounts(issue, holders)
    choose_for_all_and_close(issue, exercise="id % 900", sell="id % 100", extra_shares="id % 997",
                             before_closing=";".join(f"analyze {table}" for table in analyzed))

    wait_for(lambda: call("GET", f"{issue}/allocation", token=registrar)[0] == 200)
    wait_for(lambda: len(mailboxes["registrar@example.com"]) == -(-holders // 5000))

    # Sending the rest would only slow the next issue down.
    run_sql("delete from st_call where queue = 'confirmations'; analyze holding, election, allotment")
    mailboxes["registrar@example.com"].clear()


with running(replicas=1):
    registrar = log_in("registrar@example.com")
    add_accounts(HOLDERS)
    run_sql("""
        alter table holding set (autovacuum_enabled = false);
        alter table election set (autovacuum_enabled = false);
        alter table allotment set (autovacuum_enabled = false);
        """)

    take_through(60, analyzed=[])

    # They can't know of its allotments, which are saved along with the jobs that read them.
    for analyzed in [["holding"], [], ["election"], ["holding", "election"]]:
        take_through(HOLDERS, analyzed)
