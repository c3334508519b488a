#!/usr/bin/env python3
"""Takes the largest register, with the longest names, from its first batch to its last mail.
It needs PROGRAM (the built server), PORT, an empty database in DATABASE_URL, and psql. It writes
the server's log to the current folder."""
import pathlib
import sys
import time

sys.path.insert(0, str(pathlib.Path(__file__).resolve().parent.parent / "test"))
from portal import (add_issue, call, check_rules, choose_for_all_and_close, extend, log_in, mailboxes,
                    reported_rows, running, succeed, wait_for)

HOLDERS, BATCH, RATIO, OFFERED = 100_000, 1000, 7, 1_000_000_000_000


def batch(numbers):
    return {"holders": [{"name": "𠮷" * 200, "email": f"holder{n}@example.com", "shares_held": 69_000_000 + n}
                        for n in numbers]}


def report(step):
    global started
    print(f"{step}: {time.monotonic() - started:.1f} s", flush=True)
    started = time.monotonic()


with running(replicas=1) as [server]:
    started = time.monotonic()
    registrar = log_in("registrar@example.com")
    issue = add_issue(registrar, OFFERED, RATIO, time.time() + 86_400)
    for first in range(0, HOLDERS, BATCH):
        succeed("POST", f"{issue}/holders", batch(range(first, first + BATCH)), registrar)
        if first % 20_000 == 0:
            report(f"up to holder {first + BATCH}")
    assert call("POST", f"{issue}/holders", batch([HOLDERS]), registrar)[1]["code"] == "register_full"
    wait_for(lambda: all(len(mailboxes[f"holder{n}@example.com"]) == 2 for n in reversed(range(HOLDERS))), 1800)
    report("the rest, and the invitations and notices")

    extend(registrar, issue, time.time() + 2 * 86_400)
    report("an extension")

    # The last holder is struck out and entered again, so the register's order stays the same.
    last = batch([HOLDERS - 1])
    succeed("POST", f"{issue}/holders/{HOLDERS}/strike", {"reason": "𠮷" * 200}, registrar)
    report("a strike")
    succeed("POST", f"{issue}/holders", last, registrar)
    mailbox = mailboxes[last["holders"][0]["email"]]
    wait_for(lambda: len(mailbox) == 5)
    del mailbox[2:]

    choose_for_all_and_close(issue, exercise="rights / (1 + id % 3)", sell="id % 3 * 1000",
                             extra_shares="1000000000000 - id * 7919")
    report("the choices")

    wait_for(lambda: call("GET", f"{issue}/allocation", token=registrar)[0] == 200, 300)
    report("the allotment")
    assert len(succeed("GET", f"{issue}/holders", None, registrar)["items"]) == 1000
    report("a page of holders")
    rows = reported_rows(parts=20)
    assert [row["email"] for row in rows] == [f"holder{n}@example.com" for n in range(HOLDERS)]
    check_rules(rows, OFFERED, RATIO)
    report("the registrar's mail")
    wait_for(lambda: all(len(mailboxes[row["email"]]) == 3 for row in rows), 1800)
    report("the confirmations")
    print(next(line for line in open(f"/proc/{server.pid}/status") if line.startswith("VmHWM")))
