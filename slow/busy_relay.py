#!/usr/bin/env python3
"""Codes come in seconds while 12,000 holders are being invited, through a relay that takes 0.2 seconds
for a mail, and a kill loses no invitation. This needs what largest_register.py does."""
import pathlib
import sys
import time

sys.path.insert(0, str(pathlib.Path(__file__).resolve().parent.parent / "test"))
from portal import (Relay, add_issue, holders, is_up, log_in, mail_about, mailboxes, mails_about, running, start_copy,
                    succeed, use_code, wait_for)

NAMES = [f"holder{n}" for n in range(12_000)]
ADDRESSES = [f"{name}@example.com" for name in NAMES]
ANN, CY, LAST = "ann@example.com", "cy@example.com", ADDRESSES[-1]


def has_both_mails(address):
    return all(any(subject in raw for raw in mailboxes[address]) for subject in [b"Your invitation", b"Your rights"])


with running(replicas=1) as servers:
    Relay.seconds_per_mail = 0.2
    registrar = log_in("registrar@example.com")
    succeed("POST", "/invitations", {"email": ANN}, registrar)
    assert use_code(mail_about("Your invitation", ANN)) == 204

    large = add_issue(registrar, len(NAMES), 1, time.time() + 14 * 86_400)
    for first in range(0, len(NAMES), 1000):
        succeed("POST", f"{large}/holders", holders(*NAMES[first:first + 1000]), registrar)

    started = time.time()
    soon = add_issue(registrar, 20, 1, started + 120)
    succeed("POST", f"{soon}/holders", holders("ann", "cy", shares_held=10), registrar)
    succeed("POST", "/forgot-password", {"email": ANN})
    succeed("POST", "/invitations", {"email": LAST}, registrar)
    codes = [mail_about("Reset", ANN), mail_about("Your invitation", CY), mail_about("Your invitation", LAST)]
    print(f"the three codes came in {time.time() - started:.1f} s")
    assert time.time() - started < 15
    assert list(map(use_code, codes)) == [204] * 3
    for address in [ANN, CY]:
        succeed("PUT", f"{soon}/choice", {"exercise": 10, "sell": 0, "extra_shares": 0}, log_in(address))

    assert sum(not mailboxes[address] for address in ADDRESSES) > 2000
    servers[0].kill()
    servers[0].wait()
    servers[0] = start_copy(0)
    wait_for(lambda: is_up(0))
    wait_for(lambda: all(map(has_both_mails, reversed(ADDRESSES))), 900)
    print(f"everyone was invited in {time.time() - started:.0f} s")

    # Those that the kill cut short are sent again last.
    time.sleep(5)
    repeated = [address for address in ADDRESSES[:-1] if len(mailboxes[address]) > 2]
    for address in {*repeated, *ADDRESSES[::100]}:
        assert use_code(mails_about("Your invitation", address)[-1]) == 204
    log_in(LAST)
    for address in [ANN, CY]:
        assert "allotted 10 new shares" in mail_about("Your allotment", address).get_content()
