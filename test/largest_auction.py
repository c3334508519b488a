#!/usr/bin/env python3
"""Auctions the rights of the largest register, at the largest sizes and near the highest prices.
Every figure that the registrar is mailed has to match a plain model of the rules."""
import collections
import math
import time
from fractions import Fraction

from portal import (add_accounts, add_issue, call, choose_for_all_and_close, enter_accounts, log_in, reported_rows,
                    running, succeed, wait_for)

HOLDERS, RIGHTS, RATIO, OFFERED, PRICE = 100_000, 10**12, 100_003, 10**12, 9_000_000_000_001

# Odd ids sell, and even ones bid. Prices are in millionths.
SELL = "id % 2 * (rights - id * 7919)"
BID = """case when id % 2 = 0 then jsonb_build_object(
    'shares', 15000000 + id % 1009, 'price', 9000000000000 + id % 101 * 0.000001) end"""


def bid_of(holder_id):
    return (15_000_000 + holder_id % 1009, 9 * 10**18 + holder_id % 101) if holder_id % 2 == 0 else (0, 0)


def share(units, weights):
    """Rounds each share down, and gives the odd units to the largest fractions, earliest first."""
    whole = sum(weights)
    shares = [units * weight // whole for weight in weights]
    by_fraction = sorted(range(len(weights)), key=lambda at: -(units * weights[at] % whole))
    for at in by_fraction[:units - sum(shares)]:
        shares[at] += 1
    return shares


def fill(on_sale, bids):
    """Returns each holder's shares, and the lowest price that won one."""
    at_price = collections.defaultdict(list)
    for at, (_, price) in enumerate(bids):
        at_price[price].append(at)
    bought = [0] * len(bids)
    for price in sorted(at_price, reverse=True):
        wanted = [bids[at][0] for at in at_price[price]]
        for at, shares in zip(at_price[price], share(min(on_sale, sum(wanted)), wanted)):
            bought[at] = shares
        on_sale -= sum(wanted)
        if on_sale <= 0:
            return bought, price


with running(replicas=1):
    registrar = log_in("registrar@example.com")
    add_accounts(HOLDERS)
    issue = add_issue(registrar, OFFERED, RATIO, time.time() + 86_400, price=PRICE, min_right_price=1)
    enter_accounts(issue, HOLDERS, RIGHTS)
    choose_for_all_and_close(issue, exercise="(1 - id % 2) * rights / 3", sell=SELL,
                             extra_shares="1000000000000 - id * 7919", bid=BID)
    started = time.monotonic()
    wait_for(lambda: call("GET", f"{issue}/allocation", token=registrar)[0] == 200, 300)
    print(f"the allotment took {time.monotonic() - started:.1f} s")
    totals = succeed("GET", f"{issue}/allocation", None, registrar)
    assert len(succeed("GET", f"{issue}/holders", None, registrar)["items"]) == 1000
    rows = reported_rows(parts=20)


def column(name):
    return [row[name] for row in rows]


assert len(rows) == HOLDERS
bought, right_price = fill(sum(column("rights_for_sale")) // RATIO, list(map(bid_of, column("holder_id"))))
sold = share(sum(bought) * RATIO, column("rights_for_sale"))
costs = [math.ceil(Fraction(shares * RATIO * right_price, 10_000)) for shares in bought]
proceeds = share(sum(costs), sold)
from_rights = [exercised // RATIO for exercised in column("rights_exercised")]
extra = share(HOLDERS * RIGHTS // RATIO - sum(from_rights) - sum(bought), column("extra_shares_applied_for"))
allotted = list(map(sum, zip(from_rights, bought, extra)))
due = [shares * PRICE * 100 + cost - received for shares, cost, received in zip(allotted, costs, proceeds)]

assert column("shares_bought") == bought and column("rights_sold") == sold
assert column("shares_allotted") == allotted and sum(allotted) <= OFFERED
for name, hundredths in [("rights_cost", costs), ("sale_proceeds", proceeds), ("amount_due", due)]:
    assert [amount * 100 for amount in column(name)] == hundredths, name
for name in ["shares_bought", "rights_sold", "sale_proceeds", "amount_due"]:
    assert Fraction(totals[name]) == sum(column(name)), name
