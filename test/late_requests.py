#!/usr/bin/env python3
"""A request whose writes Postgres keeps waiting past the deadline gets 409 `closed`. This needs psql."""
import concurrent.futures
import time

from portal import add_issue, call, holders, log_in, mail_about, run_sql, running, succeed, time_text, use_code


def state_of(issue):
    listed = succeed("GET", f"{issue}/holders", None, registrar)["items"]
    return succeed("GET", issue, None, registrar)["deadline"], [(row["id"], row["choice"]) for row in listed]


with running(replicas=1), concurrent.futures.ThreadPoolExecutor(6) as pool:
    registrar = log_in("registrar@example.com")
    succeed("POST", "/invitations", {"email": "ann@example.com"}, registrar)
    assert use_code(mail_about("Your invitation", "ann@example.com")) == 204
    ann = log_in("ann@example.com")

    # Each request has an issue of its own, so that none waits for another.
    deadline = time.time() + 15
    issues = [add_issue(registrar, 30, 1, deadline) for _ in range(5)]
    for issue in issues:
        succeed("POST", f"{issue}/holders", holders("ann", "bo", shares_held=10), registrar)
        succeed("PUT", f"{issue}/choice", {"exercise": 5, "sell": 0, "extra_shares": 0}, ann)
    before = list(map(state_of, issues))

    lock = pool.submit(run_sql, f"""
        begin;
        lock table issue, holding, election in share mode;
        do $$ begin perform pg_sleep_until('{time_text(deadline + 2)}'); end $$;
        commit;
        """)
    time.sleep(max(deadline - 1 - time.time(), 0))
    replies = list(pool.map(lambda request: call(*request), [
        ("PUT", f"{issues[0]}/choice", {"exercise": 10, "sell": 0, "extra_shares": 0}, ann),
        ("POST", f"{issues[1]}/extend", {"deadline": time_text(deadline + 3600)}, registrar),
        ("POST", f"{issues[2]}/holders", holders("cy"), registrar),
        ("DELETE", f"{issues[3]}/holders/8", None, registrar),
        ("POST", f"{issues[4]}/holders/9/strike", {"reason": "Wrong address"}, registrar),
    ]))
    lock.result()
    assert replies == [(409, {"error": "The deadline has passed.", "code": "closed"})] * 5, replies
    assert list(map(state_of, issues)) == before
