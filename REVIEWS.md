# Reviews

## 2027-01-07, of 4808b0f
I ran the built server on Postgres, with a test relay. I found two bugs, and neither is in the figures.

### Bugs, worst first
**1. One large register holds up everyone's reset codes and invitations, so a holder in another issue can miss its deadline.**
- Input: one copy of the server, and a relay that takes 0.2 seconds for a mail. Ann has an account. Enter 12,000
  new holders in an issue that closes in two weeks. Then set up an issue that closes in two minutes, enter Ann and
  a new holder Cy in it, and send `POST /forgot-password` for Ann.
- Right answer: her code and his invitation come in seconds, since the relay is working and neither can sign in
  without them. The small issue's notices and confirmations do, and with no large register a code took 0.2 seconds.
- What it did: Cy's notice came after 1 second, and told him to sign in. After 121 seconds he was mailed that his
  rights had lapsed. His invitation and Ann's code came after 230 seconds. In another run a code took 204 seconds.
  At that rate, 100,000 new holders would mean over half an hour, though I didn't time that.

**2. Two Unicode spellings of an address count as one in some places and as two in others, and a holder is refused.**
- Input: enter `jos\u00e9@example.com` (é as one character) in an issue, and set its password. In a second issue,
  enter a batch with `jose\u0301@example.com` (e and a combining accent), which looks the same. Either order fails.
- Right answer: 201, with the holding in his account. NOTES.md gives an address one account for all issues, and the
  portal takes these for one address elsewhere. He can log in with either, and before he has a password the second
  spelling is entered in the first one's account.
- What it did: 409 `{"error":"taken","code":"taken"}`. The whole batch is refused, and the reply names no row.
- The reverse is rarer. Enter `\u212aim@example.com` (a Kelvin sign), which the register shows as `kim@example.com`,
  and delete the entry. Entering or inviting the real `kim@example.com` then gets 409 "it already exists", though
  she has no account and isn't on the register. A long s (`\u017f`) does the same to an address with an s.

### For the owner to decide
README.md or NOTES.md allows each of these, but each could hurt someone.
- **A mistyped extension can't be undone.** After one to 2072, an extension to 2027 got `not_later`. An issue can't
  be canceled either, so it's never allotted.
- **An issue can't be extended once its deadline has passed.** That's the open question in NOTES.md.
- **One outsized bid takes all the rights at its price.** A holder of 1 right bid for a trillion shares, and got all
  100 on sale. One who exercised 500 and bid for 50 at the same price got none. `extra_limit_percent` doesn't limit bids.
- **A rejected mail is never sent again.** While the relay answered `550 5.1.1` for six seconds, both confirmations
  and the registrar's final allocation were given up. The routes still show the figures. Mail that got 554, 530 or
  a sending limit was sent later.
- **An address that isn't ASCII before its @ is entered with 201, and gets no invitation** if the relay lacks
  SMTPUTF8. Only the log says so, and the holder can't sign in.
- **A choice can be told "The deadline has passed" in an issue that stays open,** if it comes while an extension is
  committing across the old deadline. I held such a commit open by hand. Sent again, the choice was taken.
- **Without an auction, a seller is told "you have nothing to pay or receive",** though their shares are kept for
  outside buyers. The confirmation doesn't say what becomes of the sale.
- **The CSV may be misread by a spreadsheet.** Besides the amounts of over 15 digits, it has no byte-order mark,
  without which `stet doc csv.Writer.for_people` says that Excel garbles a name like Zoë. I didn't open it in one.

### What else I tried, and found right
- 120 drawn issues, most with auctions and half extended, at prices from the least to the greatest. Both servers
  were killed with 71 allotted. After a restart, each holder's figures matched my own model, and all were confirmed.
- 160 extensions in the last 20 ms before their deadlines. Choices and the allotment always agreed with the reply.
  Extensions and choices also went through during four large batches at once.
- The registrar's routes as a holder and as a stranger, another issue's ids, and repeats under an idempotency key.
- Odd deadlines, prices, counts, bids, names, addresses and paging, and names that look like formulas.
- slow/largest_register.py passed, with 100,000 holders allotted in 18 seconds and 125 MB.

I didn't try a slow database, a change of registrar or an upgrade from an older build.

## 2027-01-07, a second review, of 9621ba4
The code is the same, so the two bugs above are still there. I looked where that review didn't, with the built
server on Postgres: a change of registrar, a slow or failing database, and upgrades. I found three more bugs, and
none is in the figures.

### Bugs, worst first
**1. A start that fails can give a former registrar their access back, and shut out the present one.**
- Input: start with `REGISTRAR_EMAIL=old@example.com`, and later with `new@example.com`. While that copy runs, start
  another with the old address and a mistaken `STET_CORES=auto`, which is Stet's setting for the number of cores.
- Right answer: new@ is still the registrar. Rule 8 in NOTES.md goes by the latest *successful* start.
- What it did: the start ended with exit code 2 and "STET_CORES has an invalid value", and never served. But on the
  running copy, new@'s token got 401 and her login 403. old@ could log in and read a holder's choice, and the next
  final allocation was mailed to old@ alone.
- It needs an address that already has a registrar's account. With a new address, the same start changed nothing.

**2. If the server restarts while the database is slow, no issue is allotted until the database is quick again.**
- Input: one copy, and an issue with two holders that closes in 20 seconds. Delay each of the database's answers
  by 4 seconds, as slow/slow_database.py does. Then stop the server, and start it with the same settings.
- Right answer: it's allotted in a few minutes. README.md and NOTES.md say that an issue is still allotted at
  4 seconds, and none of their limits is about a restart. Without the restart, this one took 53 seconds.
- What it did: eight minutes after the deadline it wasn't allotted, and the server had neither become ready nor
  exited. It had logged "A transaction was rolled back, because it was idle" 13 times. Once I took the delay off,
  the issue was allotted in 3 seconds. A delay of 3.2 seconds did the same. At 2.9 it started, and allotted.

**3. A full batch of holders can't be entered if the database is 10 milliseconds away.**
- Input: delay each of the database's answers by 10 ms, as a database in a nearby region would. With nothing else
  going on, send `POST /issues/:id/holders` with 1,000 new holders.
- Right answer: 201. README.md says that the route takes 1,000, and warns of failed requests only when answers take
  over 2 seconds, which is 200 times as slow.
- What it did: 503 "it can't be done now" after 30 seconds, all three times, with nobody entered. Nothing says that
  a smaller batch would work. With no delay the same batch took 2 seconds, at 5 ms one took 29.9, and at 10 ms a
  batch of 500 took 28. At 1 second, a batch of five failed.
- Choices fail short of the 2 seconds too. At 1.9, all three that I sent got 503. At 1.5 they took up to 27 seconds.

### For the owner to decide
- **A copy that restarts with the old `REGISTRAR_EMAIL` undoes a change of registrar.** The former one's password
  worked again, and the new one was signed out. README.md says to change every copy, but one that's missed is enough.
- **Amounts have two decimals in every currency.** A holder was told "You must pay 2.50 JPY", which can't be paid.
  Another was billed 0.13 KWD for one share at 0.121, though that currency has three decimals.
- **A choice that misses the deadline as it's being saved gets 409 with no `code`,** where other late ones get
  `closed`. That was 6 of 19 refusals in the last 200 ms, with the database 10 ms away.
- **One mailbox can have two holdings in an issue,** as `a@bücher.example` and `a@xn--bcher-kva.example`.

### What else I tried, and found right
- A change of registrar beside a copy with the old address. The old token, password and reset code all stopped
  working, and that copy mailed the allocation to the new address. Starts that failed for a taken port, a holder's
  address, an unusable password or a bad host, proxy, mail, pool or memory setting changed nothing.
- Upgrades from f116574, 27bef69 and 4510240, with open, overdue and allotted issues, unsent mail, invitations,
  sessions and idempotency keys. The first had two registrars. One from 27bef69 with 300,000 allotments took 4 seconds.
- About 9,000 choices in 40 issues on two copies, with every database connection cut about once a second, and then a
  minute's outage. Every accepted choice counted, and every holding was confirmed.
- Allotting at delays of 0.5 to 4 seconds with no restart, on one copy or two. At 4, 20,000 holders took 390 seconds.
- A relay that put off or rejected a tenth of 2,000 holders, in seven ways. The others' mail wasn't held up.
- 1,000 issues with one deadline, which were all confirmed in 5 seconds. Choices went through beside 32 full batches
  at once, though some of those got 503. Of two invitations sent moments apart, the last to arrive always worked.
- By psql, a choice whose commit was held past the deadline, and two entries that only together exceed the offer.

I didn't try a relay with TLS or a login, a connection pooler, or 100,000 holders on a slow database.
