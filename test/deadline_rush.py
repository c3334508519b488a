#!/usr/bin/env python3
"""Holders keep changing their choices, on two copies of the server, right through the deadline,
which the registrar extends meanwhile. The allocation has to have each one's last accepted choice."""
import time
from concurrent.futures import ThreadPoolExecutor

from portal import (add_issue, call, check_rules, extend, log_in, mail_about, mailboxes, mails_about,
                    reported_rows, running, succeed, use_code)

addresses = [f"holder{i}@example.com" for i in range(12)]
register = {"holders": [{"name": "Zoë", "email": address, "shares_held": 1_000_000} for address in addresses]}

with running(replicas=2):
    # An earlier issue makes the accounts, so that signing in doesn't eat into the rush.
    registrar = log_in("registrar@example.com")
    succeed("POST", add_issue(registrar, 2_000_000, 7, time.time() + 3600) + "/holders", register, registrar)
    for address in addresses:
        assert use_code(mail_about("Your invitation", address)) == 204
    tokens = [log_in(address) for address in addresses]

    first_deadline = time.time() + 8
    deadline = first_deadline + 3
    issue = add_issue(registrar, 2_000_000, 7, first_deadline)
    succeed("POST", f"{issue}/holders", register, registrar)

    def rush(holder):
        accepted = 0
        while True:
            sent_at = time.time()
            choice = {"exercise": accepted + 1, "sell": holder, "extra_shares": 500_000 + holder}
            status, reply = call("PUT", f"{issue}/choice", choice, tokens[holder], replica=accepted % 2)
            if status == 409:
                assert time.time() >= deadline, reply
                return accepted
            assert status == 200 and sent_at < deadline, (status, reply)
            accepted += 1

    with ThreadPoolExecutor(len(tokens)) as pool:
        rushes = pool.map(rush, range(len(tokens)))
        time.sleep(1)
        extend(registrar, issue, deadline)
        last_accepted = list(rushes)

    rows = reported_rows(parts=1)
    assert [row["rights_exercised"] for row in rows] == last_accepted
    check_rules(rows, 2_000_000, 7)
    for row in rows:
        assert row["name"] == "Zoë"
        confirmation = mail_about("Your allotment", row["email"]).get_content()
        assert f"allotted {row['shares_allotted']:,} new shares" in confirmation

    time.sleep(2)
    assert len(mailboxes["registrar@example.com"]) == 1
    assert all(len(mailboxes[address]) == 4 and len(mails_about("Your rights", address)) == 2 for address in addresses)
    print(f"{sum(last_accepted)} choices were accepted")
