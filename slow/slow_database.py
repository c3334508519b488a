#!/usr/bin/env python3
"""An issue has to be allotted while each of the database's answers takes 4 seconds. A scene can't
show all of that, since Postgres's own timeouts don't follow its clock. This needs what
largest_register.py does."""
import pathlib
import subprocess
import sys
import time

sys.path.insert(0, str(pathlib.Path(__file__).resolve().parent.parent / "test"))
import slow_link
from portal import add_accounts, add_issue, enter_accounts, log_in, mail_about, running, wait_for

HOLDERS = 5000


def is_allotted():
    return subprocess.check_output(["psql", "-Atc", "select is_allotted from issue", slow_link.DIRECT_URL]) == b"t\n"


slow_link.start()
with running(replicas=1):
    registrar = log_in("registrar@example.com")
    add_accounts(HOLDERS)
    deadline = time.time() + 30
    enter_accounts(add_issue(registrar, HOLDERS * 200, 5, deadline), HOLDERS)

    slow_link.delay = 4
    wait_for(is_allotted, 300)
    print(f"allotted {time.time() - deadline:.0f} s after the deadline")

    slow_link.delay = 0
    mail_about("Final allocation", "registrar@example.com")
