#!/usr/bin/env python3
"""A register that's too long for one mail has to reach the registrar whole, with each holder in
exactly one of them. Its ids have gaps, from a removed entry and from another issue."""
import time

from portal import (add_issue, check_rules, choose_for_all_and_close, log_in, mail, mail_about, mailboxes,
                    reported_rows, running, succeed, wait_for)

RATIO, OFFERED = 7, 1_000_000

# The addresses count down, so that their order isn't the register's.
addresses = [f"holder{n:04}@example.com" for n in range(5002, 0, -1)]


def batch(listed):
    return {"holders": [{"name": "Zoë", "email": address, "shares_held": 1000} for address in listed]}


with running(replicas=1):
    registrar = log_in("registrar@example.com")
    other, issue = (add_issue(registrar, OFFERED, RATIO, time.time() + 86_400) for _ in range(2))
    in_both = set()
    for first in range(0, len(addresses), 1000):
        succeed("POST", f"{issue}/holders", batch(addresses[first:first + 1000]), registrar)

        # A second invitation would replace one that was still waiting to be sent.
        pair = addresses[first:first + 2]
        for address in pair:
            mail_about("Your invitation", address)
        succeed("POST", f"{other}/holders", batch(pair), registrar)
        in_both.update(pair)
    wrong = succeed("GET", f"{issue}/holders", None, registrar)["items"][9]
    succeed("DELETE", f"{issue}/holders/{wrong['id']}", None, registrar)
    addresses.remove(wrong["email"])

    # Each holding brings an invitation and a notice, which would be dropped at the deadline.
    wait_for(lambda: all(len(mailboxes[address]) == 2 + 2 * (address in in_both) for address in addresses), 300)
    choose_for_all_and_close(issue, exercise="id % 900", sell="id % 100", extra_shares="id % 997")
    rows = reported_rows(parts=2)
    assert [row["email"] for row in rows] == addresses
    check_rules(rows, OFFERED, RATIO)
    totals = succeed("GET", f"{issue}/allocation", None, registrar)
    for column in ["shares_from_rights", "rights_for_sale", "extra_shares_applied_for", "extra_shares_allotted"]:
        assert sum(row[column] for row in rows) == totals[column], column

    # Each also gets a confirmation. By then the registrar has had no third mail.
    wait_for(lambda: all(len(mailboxes[address]) == 3 + 2 * (address in in_both) for address in addresses), 300)
    assert len(mailboxes["registrar@example.com"]) == 2
    subjects = sorted(mail("registrar@example.com", part)["subject"] for part in range(2))
    assert [subject.split(", ")[-1] for subject in subjects] == ["part 1 of 2", "part 2 of 2"]
