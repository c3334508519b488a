# Reviews

## 2027-01-07, of 4808b0f
I ran the built server on Postgres, with a test relay. I found two bugs, and neither is in the figures.

### Bugs, worst first
**1. One large register holds up everyone's reset codes and invitations, so a holder in another issue can miss its deadline.**
- Input: one copy of the server, and a relay that takes 0.2 seconds for a mail. Ann has an account. Enter 12,000
  new holders in an issue that closes in two weeks. Then set up an issue that closes in two minutes, enter Ann and
  a new holder Cy in it, and send `POST /forgot-password` for Ann.
- Right answer: her code and his invitation come in seconds, since the relay is working and neither can sign in
  without them. The small issue's notices and confirmations do, and with no large register a code took 0.2 seconds.
- What it did: Cy's notice came after 1 second, and told him to sign in. After 121 seconds he was mailed that his
  rights had lapsed. His invitation and Ann's code came after 230 seconds. In another run a code took 204 seconds.
  At that rate, 100,000 new holders would mean over half an hour, though I didn't time that.

**2. Two Unicode spellings of an address count as one in some places and as two in others, and a holder is refused.**
- Input: enter `jos\u00e9@example.com` (é as one character) in an issue, and set its password. In a second issue,
  enter a batch with `jose\u0301@example.com` (e and a combining accent), which looks the same. Either order fails.
- Right answer: 201, with the holding in his account. NOTES.md gives an address one account for all issues, and the
  portal takes these for one address elsewhere. He can log in with either, and before he has a password the second
  spelling is entered in the first one's account.
- What it did: 409 `{"error":"taken","code":"taken"}`. The whole batch is refused, and the reply names no row.
- The reverse is rarer. Enter `\u212aim@example.com` (a Kelvin sign), which the register shows as `kim@example.com`,
  and delete the entry. Entering or inviting the real `kim@example.com` then gets 409 "it already exists", though
  she has no account and isn't on the register. A long s (`\u017f`) does the same to an address with an s.

### For the owner to decide
README.md or NOTES.md allows each of these, but each could hurt someone.
- **A mistyped extension can't be undone.** After one to 2072, an extension to 2027 got `not_later`. An issue can't
  be canceled either, so it's never allotted.
- **An issue can't be extended once its deadline has passed.** That's the open question in NOTES.md.
- **One outsized bid takes all the rights at its price.** A holder of 1 right bid for a trillion shares, and got all
  100 on sale. One who exercised 500 and bid for 50 at the same price got none. `extra_limit_percent` doesn't limit bids.
- **A rejected mail is never sent again.** While the relay answered `550 5.1.1` for six seconds, both confirmations
  and the registrar's final allocation were given up. The routes still show the figures. Mail that got 554, 530 or
  a sending limit was sent later.
- **An address that isn't ASCII before its @ is entered with 201, and gets no invitation** if the relay lacks
  SMTPUTF8. Only the log says so, and the holder can't sign in.
- **A choice can be told "The deadline has passed" in an issue that stays open,** if it comes while an extension is
  committing across the old deadline. I held such a commit open by hand. Sent again, the choice was taken.
- **Without an auction, a seller is told "you have nothing to pay or receive",** though their shares are kept for
  outside buyers. The confirmation doesn't say what becomes of the sale.
- **The CSV may be misread by a spreadsheet.** Besides the amounts of over 15 digits, it has no byte-order mark,
  without which `stet doc csv.Writer.for_people` says that Excel garbles a name like Zoë. I didn't open it in one.

### What else I tried, and found right
- 120 drawn issues, most with auctions and half extended, at prices from the least to the greatest. Both servers
  were killed with 71 allotted. After a restart, each holder's figures matched my own model, and all were confirmed.
- 160 extensions in the last 20 ms before their deadlines. Choices and the allotment always agreed with the reply.
  Extensions and choices also went through during four large batches at once.
- The registrar's routes as a holder and as a stranger, another issue's ids, and repeats under an idempotency key.
- Odd deadlines, prices, counts, bids, names, addresses and paging, and names that look like formulas.
- slow/largest_register.py passed, with 100,000 holders allotted in 18 seconds and 125 MB.

I didn't try a slow database, a change of registrar or an upgrade from an older build.
