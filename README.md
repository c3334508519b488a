# Rights Subscription Portal

This portal lets a company's shareholders take part in a rights issue, in which the company raises
money by offering them new shares at a set price. Each shareholder, or holder, gets *rights* in
proportion to the shares that they hold, and a fixed number of rights lets them buy one new share. The
*registrar* is the person who runs the issue for the company, and who keeps its *register*, which is
the list of holders and their shares.

The registrar sets up an issue and enters its holders. Each is mailed a notice of the issue, and an
invitation to choose a password if they have none. Until the deadline, which the registrar can extend,
a holder can exercise rights to buy shares, mark them for sale, or let them lapse unused. If they do
nothing, all of their rights lapse. They can also apply for extra shares and, if the issue has an
auction, bid for the rights that others sell.

At the deadline, the portal allots the shares. Any auction sells its rights at one price, and the shares
of lapsed and unsold rights go to the holders who applied for extra ones, in proportion. Without an
auction, rights that are for sale are reported to the registrar, and their shares are kept for outside
buyers. Each holder is then mailed a confirmation of their *allotment*, which is their new shares and
what they owe or are owed. The registrar is mailed the final *allocation*, which is a CSV file of all
the allotments. The portal takes no payments.

It's an HTTP service that keeps its data in Postgres. NOTES.md has the finer rules.

## Running it
This example takes an issue from start to finish. It needs `stet`, Postgres 14 or later, curl 7.82 or
later and GNU `date`, and port 8080 has to be free. Paste each block into the same bash shell, in the
project's folder.

First build the portal, and start it on a new database. It writes its mail to portal.log, and sends none.

    stet build
    export REGISTRAR_EMAIL=registrar@example.com REGISTRAR_PASSWORD='a long secret'
    export SMTP=log MAIL_FROM=portal@example.com
    DATABASE_URL= DATA=$(mktemp -d) kit/bin/with-database tmp/main > portal.log 2>&1 &
    portal=$!
    curl -s --retry 60 --retry-delay 1 --retry-connrefused -w '\n' 127.0.0.1:8080/healthz

    api() { curl -s -w '\n' -X "$1" "127.0.0.1:8080$2" -H "Authorization: Bearer $token" ${3:+--json "$3"}; }
    log_in() { token=$(curl -s 127.0.0.1:8080/login --json "$1" | cut -d'"' -f4); }
    code_for() { grep -A3 "\"$1\": \"Your invitation" portal.log | grep -oE '[0-9a-z]{32}$'; }

The registrar sets up an issue that closes in 20 seconds, and enters Ann and Bo. Ann sets her password
with the code from her invitation, exercises all of her rights, and applies for 15 extra shares.

    log_in '{"email": "registrar@example.com", "password": "a long secret"}'
    api POST /issues '{"company": "Acme plc", "shares_offered": 30, "rights_per_new_share": 5,
      "price": 2.5, "currency": "GBP", "deadline": "'$(date -u -d '20 sec' +%FT%TZ)'"}'
    api POST /issues/1/holders '{"holders": [
      {"name": "Ann", "email": "ann@example.com", "shares_held": 103},
      {"name": "Bo", "email": "bo@example.com", "shares_held": 47}]}'

    until code=$(code_for ann@example.com); do sleep 1; done
    api POST /password '{"code": "'$code'", "password": "another long secret"}'
    log_in '{"email": "ann@example.com", "password": "another long secret"}'
    api PUT /issues/1/choice '{"exercise": 103, "sell": 0, "extra_shares": 15}'

Now wait for the issue to be allotted, read Ann's holding, and stop the portal.

    until api GET /issues/1 | grep -q '"is_allotted":true'; do sleep 1; done
    api GET /issues/1/holding
    kill $portal

Her 103 rights buy 20 shares, with 3 rights left over. Bo did nothing, so his 47 rights and those 3 make
10 extra shares, which all go to Ann. She owes 75.00 GBP for the 30, and the last reply includes:

    "extra_shares_allotted":10, … "amount_due":"75.00", …
    "outcome":{"shares_from_rights":20,"rights_left_over":3,"rights_lapsed":0}

### Settings
For real use, `stet release` proves and tests the portal, and builds out/main. Any number of copies can
share one database. Each reads these environment variables.

| Setting | Meaning |
|-|-|
| `DATABASE_URL` | The database. kit/bin/with-database starts one for trying it out |
| `REGISTRAR_EMAIL`, `REGISTRAR_PASSWORD` | The one registrar, who gets the final allocations. The password only sets up a new account. Each successful start ends any other registrar's access, so change the address for every copy |
| `SMTP`, `MAIL_FROM` | The mail relay as HOST:PORT, or `log` to print each mail, and the sender's address |
| `SMTP_LOGIN` | user:password@HOST, if the relay needs a login |
| `HOST`, `PORT`, `HOSTS` | Where it listens (127.0.0.1:8080), and the names that it answers to. Put it behind a proxy with TLS |
| `STET_BEHIND_PROXY` | Set it to `https` behind that proxy. Otherwise all callers count as one address, and a stranger can use up everyone's limits, such as 60 reset requests an hour |

## Routes
Bodies are JSON. Lists take `?limit=` (up to 1,000) and `?after=`, which is the last page's `next`.

| Route | For | |
|-|-|-|
| `POST /login` | Anyone | Takes `email` and `password`, and returns a bearer `token`. `POST /logout` ends it |
| `POST /forgot-password` | Anyone | Takes `email`, and mails a code |
| `POST /password` | Anyone | Takes a mailed `code` and a new `password` |
| `GET /issues`, `GET /issues/:id` | Both | The terms. A holder sees only the issues that they have rights in |
| `GET /issues/:id/holding` | Holder | Their rights, their choice, its outcome, and later their extra shares, `shares_bought`, `rights_sold`, `rights_cost`, `sale_proceeds` and `amount_due` |
| `PUT /issues/:id/choice` | Holder | Replaces their choice. `exercise` and `sell` count rights, and the rest lapse. In an auction it may add `"bid": {"shares": 10, "price": 0.3}`, which offers up to that price for each of the rights that buy those shares |
| `POST /issues` | Registrar | As above. `rights_per_held_share` is 1 unless it's given. An optional `extra_limit_percent` (0 to 10,000) limits each application to that percentage of the shares that its exercise buys. An optional `min_right_price` gives the issue an auction |
| `POST /issues/:id/extend` | Registrar | Takes a later `deadline`, and returns the terms, which from then on also have `original_deadline`. Choices stand, and no mail is sent. Once the deadline has passed, it gets 409 `closed` |
| `POST /issues/:id/holders` | Registrar | Adds up to 1,000 holders, or none if one is refused. The refusal then names its row, as `holders[1]`. The register's rights can't buy more shares than are offered |
| `GET /issues/:id/holders` | Registrar | Every holding, as its holder sees it |
| `DELETE /issues/:id/holders/:holder_id` | Registrar | Removes a wrong entry, unless its holder has chosen |
| `POST /issues/:id/holders/:holder_id/strike` | Registrar | Takes a `reason`, and strikes out the holding with any choice |
| `GET /issues/:id/struck` | Registrar | Each holding that was struck out, as it last stood, oldest first |
| `POST /invitations` | Registrar | Takes `email`, and sends a new invitation |
| `GET /issues/:id/allocation` | Registrar | The final totals and the `right_price`, or 409 until there are some |

## Limits
- **An extension can't be undone,** even if its year was mistyped. An issue can't be canceled either, so
  it isn't allotted until that deadline comes.
- **`extra_limit_percent` doesn't limit bids.** Bids at one price share the rights in proportion to their
  size, so one outsized bid can take all the rights at its price.

### A slow database
The delays below were measured, and leave no margin, so keep well under them.

An issue is still allotted while each of the database's answers takes 4 seconds. It then takes about a
minute and a half, plus 18 seconds for each 1,000 holders, and overdue issues wait their turn.
- That needs a server that's already running. One that's started meanwhile doesn't come up until the
  database is quicker.
- An allotment that needs over 30 minutes is undone and begun again. At 4 seconds, 100,000 holders only
  just fit, so a register of that size may have to wait until the database is quicker.
- Nothing slower than 4 seconds has been tried, and at 15 seconds Postgres ends the transaction.
- Only the allotment is made to cope. Mail may wait while answers take over 2 seconds, and requests fail
  sooner. At 1.5 seconds a choice took up to 27 seconds, and at 1.9 choices got 503.

A batch of holders fails much sooner. It has 30 seconds, and waits for one answer for each address that
has no account yet. **On a busy machine, a batch of 1,000 new holders was entered when each answer took
26 ms, but not at 28 ms.** One that fails gets 503 and enters nobody, so send smaller batches: at most
500 at 50 ms, or 100 at 200 ms. A quiet machine did only a little better:

| Each answer's delay | None | 10 ms | 20 ms | 28 ms | 30 ms |
|-|-|-|-|-|-|
| Measured time for 1,000 new holders | 0.3 s | 11 s | 22 s | 29.8 s | 503 |

Batches and `POST /invitations` wait for each other, and that counts toward the 30 seconds, so send a
distant database one batch at a time.

## What's proved, and what isn't
A rule that's proved holds for every input, and `stet prove` checks that. A rule that's only tested has
held in the cases that `stet test --scripts` tries. The database also checks some rules as the portal runs.

### Proved
The proofs cover the calculations and decisions below. They don't cover reading a request, fetching the
right terms, choices and time, or saving and sending each result for the right holder. The next two
sections say what checks those.

**Choices and extensions**
- A holder's rights are their shares times the issue's rate, unless that's over a trillion.
- Exercising r rights gives r divided by the ratio, rounded down, with the remainder as rights left over.
- A choice passes the rules exactly when all of these hold. One that fails them changes nothing.
  - The deadline hasn't come, and the issue isn't allotted.
  - The holder has the rights that they exercise and sell.
  - The application is within any limit on extra shares. Under a limit, nobody can apply without
    exercising enough rights for one share.
  - Any bid is in an auction, at or above its minimum, from a holder who sells nothing.
- An extension passes the rules exactly when the present deadline hasn't come, the new one is later, and
  the issue isn't allotted. So it never reopens an issue, or cuts short the time to choose. The first
  deadline is kept as the original.

It isn't proved that a choice or an extension that passes is accepted. It's still refused if it isn't
saved by the deadline, or if a choice is over the hourly limit on idempotency keys. Which refusal is
given, and its message, are only tested.

**The allotment**
- An allocation can be worked out for any register of up to 100,000 holders whose rights fit the offer,
  with no overflow or crash.
- The shares allotted, including those bought in an auction, never exceed the shares offered.
- Without an auction, the portal sells no rights. The offer still isn't exceeded if outside buyers
  exercise every right that's for sale.
- The extra shares are those that the lapsed and left-over rights would buy, along with any rights that
  an auction didn't sell.
- Nobody gets more extra shares than they applied for. If there are enough, everyone gets all that
  they asked for. If not, all are handed out, and each allotment is less than one share from its
  exact proportional share.

**Auctions and money**
- Sellers give up exactly the rights that buyers get, and receive exactly the money that buyers pay.
- The shares sold are those on sale, or those bid for if that's fewer. Nobody buys more than they bid
  for, or sells more than they marked for sale.
- The price of a right is the lowest that won a share. A bid above it is filled, and one below it wins nothing.
- Bids at that price share the rest in proportion to the shares bid for. Sellers sell in proportion to
  the rights that they marked, and are paid in proportion to those that they sold. Each is less than one
  share, right or hundredth from its exact proportion.
- A buyer's cost is the rights that they bought times that price, rounded up to a hundredth.
- A holder's amount due is all their shares times the issue's price, rounded up to a hundredth, plus
  that cost, less their proceeds. The issue's totals of proceeds and amounts due are the holders' sums.

**Mail**
- The parts of the registrar's report cover each place on the register exactly once.
- A holder's row in it has their choice, apart from any bid, and the shares and amounts that were read
  from their allotment. It accounts for all of their rights.
- Every route that makes a holder's account first calls the step that has such routes wait for each other.
  That the wait works, so that two don't clash over one address, is only tested.
- A batch of holders never calls the step that queues an invitation among the reset codes, and
  `POST /invitations` calls it at most once. How soon a code comes is only tested.

A row's name and address, writing the CSV, how an amount is written and the words of any mail are only tested.

### Checked by the database, at each commit
These hold for any insert, update or delete, whichever route, job or program sends it. They don't
stop `truncate` or a change to the schema.
- Apart from its deadline, an issue's terms never change, and its register's rights fit the offer.
- A deadline only moves later, and only before it has passed and the issue is allotted. The first one
  stays on record. An extension that passed this check in time may finish committing after the old
  deadline, and the allotment then waits for it.
- A choice fits its holder's rights and any limit on extra shares, and is never moved to another
  holder or issue. It's only deleted along with its holding, and when a strike has it on record.
- A bid is in an issue with an auction, meets its minimum, and comes from a holder who sells nothing.
- A strike is made before the deadline, and is never changed or deleted.
- No choice is made or changed, and no holder is added or removed, after the deadline. Once an issue
  is allotted, that holds even if the clock is set back. A choice that passed this check in time
  may finish committing after the deadline, and the allotment then waits for it.
- An issue is allotted once, no earlier than its deadline, with an allotment for every holder.
  Its allotments and totals never change after that, apart from `confirmed_at`.
- When an allocation is saved, it fits the offer and its rows add up to its totals. Each holder's
  shares from rights are their exercise divided by the ratio. Their extra shares are at most those
  applied for, and less than one from the exact proportion. An issue that was allotted by a build
  without these rules has only been checked against its offer.
- When it's saved, its rights sold equal its rights bought, and its proceeds equal its costs. Nobody
  sells more than they marked, or buys more than they bid for at the price, and a bid above the price
  is filled. Each cost and amount due follows from the prices.

### Only tested
- **Privacy.** Each route is tried by another holder of the same issue, and by one of another issue.
  A holder gets the same replies whatever another has chosen, except that an applicant's extra shares
  depend on everyone's choices, and so do an auction's price and what each holder buys or sells in it.
  A bid is mailed only to its holder, and isn't logged. How long a reply takes isn't compared.
- **That there's one registrar,** after drawn runs of starts, of which some fail, and after several at
  once. Every password, token and reset code is tried, beside a copy that has the first address.
  test/failed_starts.py mistakes each setting in turn, and a scene cuts off the database at each step.
- **That a request that's too late gets 409 `closed`,** at whichever step the deadline overtakes it.
- **That the register and sign-in agree on which spellings are one address.** The database also checks
  that the register spells each address as its account's sign-in does.
- **That no mail waits behind a large register's invitations,** that everyone on it is invited through
  restarts and outages, and that the last invitation to arrive works.
- **That every accepted choice counts,** including one that's being committed at the deadline, and in
  a rush on two real servers. Of a holder's overlapping choices, the one with the latest receipt stands.
- **That an extension changes no holding, choice or bid, and sends no mail,** and that choices, the
  register, the allotment and later mail go by the new deadline. That's also tried with a choice, a
  notice or the allotment under way, with several extensions at once, and in the rush on real servers.
- **That the allotment runs and its mail goes out,** through crashes and outages, and when the relay
  rejects or puts off one recipient. test/long_register.py, which needs psql, has a report in two parts.
  test/later_issues.py times large issues while Postgres's statistics are out of date.
- **Auctions against plain models,** down to who gets each odd share, right and hundredth: small drawn
  ones, and one of 100,000 holders at the largest amounts, in test/largest_auction.py.
- **The amounts of issues that were allotted earlier,** which a migration works out.
- **Notices and mail about strikes:** their words, that they outlast outages, and when a notice is dropped.
- **That a strike records the holding as it last stood,** when it races a choice, another strike or the
  deadline. The database only checks the recorded choice.
- **The rest:** who gets the odd shares, the limits on holders and on idempotency keys, invitations,
  sign-in, and what replies show.

slow/largest_register.py is run by hand. It took 100,000 holders through an issue in under 150 MB.
Their allotment took about 17 seconds, and a strike a tenth of a second.
slow/slow_database.py is run by hand too. It allots 5,000 holders over a link that delays each of a
real database's answers by 4 seconds. So are slow/distant_batch.py, which measured the table above, and
slow/busy_relay.py, in which three codes came in 0.3 seconds while 12,000 holders were being invited.

## Upgrading from an older build
Stop every copy of the older build before you start this one.
- A build from before auctions can't allot an issue any more, and its confirmations would leave out the
  shares that were bought. One that allowed several registrars would still mail allocations to its own
  address. Neither can start again afterward.
- The first start works out the amounts due in issues that were allotted without them, which takes about
  2 seconds for 100,000 holdings. None of their mail is sent again.
- If the older build had one queue for all invitations, those that it left waiting hold up reset codes
  until they're sent. Such a build doesn't send the invitations that this one leaves.
