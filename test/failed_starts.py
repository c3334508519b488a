#!/usr/bin/env python3
"""A start that fails changes nobody's access. Only the built server reads the runtime's own settings.
This needs psql."""
import os
import re
import subprocess
import time

from portal import (PASSWORD, add_issue, call, holders, is_up, log_in, mail_about, mailboxes, running, start_copy,
                    succeed, use_code, wait_for)

OLD, NEW = "registrar@example.com", "new@example.com"


def starts(**settings):
    """Starts a second copy, and returns whether it came to serve."""
    copy = start_copy(1, **settings)
    try:
        return wait_for(lambda: "serving" if is_up(1) else copy.poll() is not None) == "serving"
    finally:
        copy.kill()
        copy.wait()


def access():
    return subprocess.check_output(["psql", "-At", "-c", "table st_member order by id", "-c", "table registrar",
                                    os.environ["DATABASE_URL"]])


def fails_harmlessly(**settings):
    """Tries a former registrar's address, and one with no account. Returns false if a start succeeds."""
    for address in [OLD, f"{time.monotonic_ns()}@example.com"]:
        before = access()
        if starts(**{"REGISTRAR_EMAIL": address} | settings):
            log_in(address)
            assert starts(REGISTRAR_EMAIL=NEW)
            return False
        assert access() == before, (address, settings)
    return True


with running(replicas=1):
    assert starts(REGISTRAR_EMAIL=NEW)
    registrar = log_in(NEW)
    issue = add_issue(registrar, 10, 1, time.time() + 10)
    succeed("POST", f"{issue}/holders", holders("ann"), registrar)
    assert use_code(mail_about("Your invitation", "ann@example.com")) == 204
    succeed("PUT", f"{issue}/choice", {"exercise": 1, "sell": 0, "extra_shares": 0}, log_in("ann@example.com"))

    assert not starts(REGISTRAR_EMAIL=OLD, STET_CORES="auto")
    succeed("GET", f"{issue}/holders", None, registrar)
    log_in(NEW)
    assert call("POST", "/login", {"email": OLD, "password": PASSWORD})[0] == 403
    mail_about("Final allocation", NEW)
    assert not mailboxes[OLD]

    # Each setting that the server reads is mistaken in turn, including any that are added later.
    usage = subprocess.check_output([os.environ["PROGRAM"], "--help"], stderr=subprocess.STDOUT, text=True)
    names = re.findall(r"\b[A-Z_]{2,}\b", usage) + ["STET_CORES", "STET_MEMORY"]
    fatal = {name for name in names if fails_harmlessly(**{name: "? ?"})}
    assert fatal >= {"HOSTS", "PORT", "STET_CORES", "STET_MEMORY"}, fatal
