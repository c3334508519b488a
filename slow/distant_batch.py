#!/usr/bin/env python3
"""Finds how far away the database can be before a batch of 1,000 new holders fails, while the earlier
batches' mail is being sent. This needs what largest_register.py does."""
import itertools
import pathlib
import sys
import time

sys.path.insert(0, str(pathlib.Path(__file__).resolve().parent.parent / "test"))
import slow_link
from portal import add_issue, call, holders, log_in, running

slow_link.start()
with running(replicas=1):
    registrar = log_in("registrar@example.com")
    issue = add_issue(registrar, 100_000, 1, time.time() + 86_400)
    for milliseconds in itertools.chain([0, 10], range(20, 100, 2)):
        slow_link.delay = milliseconds / 1000
        started = time.monotonic()
        status, _ = call("POST", f"{issue}/holders", holders(*(f"{milliseconds}.{n}" for n in range(1000))), registrar)
        print(f"{milliseconds} ms: {status} in {time.monotonic() - started:.1f} s", flush=True)
        if status != 201:
            break
    assert milliseconds > 10
