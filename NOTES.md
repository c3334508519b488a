# Notes

## Open questions about the spec
None.

## Rules that must always hold
1. The shares allotted, from exercised rights, bought rights and extra applications, never exceed the shares offered.
2. Nobody gets more extra shares than they applied for.
3. Each extra allotment is less than one share away from its exact proportional share.
4. Exercising r rights gives r divided by the ratio, rounded down, and the rights left over are
   reported. Nobody exercises or sells rights that they don't have.
5. No choice changes after the deadline. Every accepted choice counts, unless its holding was struck
   out before the deadline, and then it's on record.
6. Only I can make my choice, and only I and the present registrar see it. That includes my bid,
   though the price of a right depends on everyone's.
7. An issue is allotted once, after its deadline, and its allocation and register never change again.
   Each shareholder is then mailed a confirmation, and the registrar gets the final allocation.
8. There is one registrar: the address of the latest successful start. Nobody else has a registrar's
   access, or is mailed a final allocation, whichever copy of the server sends it.
9. No accepted choice is over its issue's limit on extra shares.
10. Sellers give up exactly the rights that buyers get, and receive exactly the money that buyers pay.
11. A deadline only ever moves later, and an extension changes no holding, choice or bid, and no other term.
12. An address has one account, and at most one holding in an issue, in any spelling that sign-in accepts for it.
13. Every holder without a password is sent an invitation, however large the register.

## Other rules
### Issues and deadlines
- An issue can't be canceled. Replies leave out its `min_right_price` or `extra_limit_percent` if it has none.
- An issue has at most 100,000 holders, and no count in its terms, a holding or a choice can be over a trillion.
- The deadline goes by the database's clock. A choice, an extension or a change to the register that isn't saved by then gets 409 `closed`, even if it was sent in time, or names a holding that doesn't exist.
- An issue can be extended any number of times. The refusals are, in order, 400 for a deadline that isn't in the future when the request reaches the database, 409 `not_later` for one that's no later than the present one, and 409 `closed`. If an extension is still being saved just after the old deadline, a choice that comes meanwhile gets `closed`, and can be sent again.

### The register
- The first row at fault decides a batch's refusal.
- A struck holding's choice and bid count for nothing, and its rights can be entered again. Its address no longer sees the issue, but is mailed the company and the reason. Entered again, that address starts with no choice.
- A strike's record has the choice and any bid. If the holder hadn't chosen, its `choice` is all zeros and its `chosen_at` is null.

### Choices
- A choice has to give all three numbers. One without a `bid` withdraws any bid, and replies then leave it out.
- A bid for no shares gets 400, as does one whose price is 0 or less, or has over six decimals.
- A choice's 409 refusals are, in order, `closed`, `too_few_rights`, `extra_over_limit`, `no_auction`, `sells_and_bids` and `bid_too_low`.
- An account may send each copy of the server 100 choices an hour with an `Idempotency-Key`, and then gets 429. A choice without a key has no limit. One that's resent under its key gets 409, and no receipt, once its holding has been struck out.

### The allotment
- The rights that feed the extra applications are added up before they're divided by the ratio and rounded down. So are the rights for sale, to give the shares on sale in an auction. `rights_lapsed` doesn't count unsold rights.
- Bought rights are exercised at once, but don't raise the limit on extra shares, which is rounded down.
- Extra shares, and each sharing in an auction, are rounded down, and the odd ones go to the largest fractions. A tie goes to whoever was entered on the register first.
- Spare shares that nobody applied for, and offered shares that no right was issued for, are not allotted.
- `rights_cost`, `sale_proceeds` and `amount_due` are exact at any size, have two decimals in every currency, and are strings in JSON. A negative `amount_due` is owed to the holder.
- A holding's allotted figures are null until the allotment. The totals' `right_price` is null if nothing sold.

### Accounts and the registrar
- Two spellings are one address when they differ only in case, or in whether an accent is a character of its own. But in an address with a character that passes for ASCII, such as a Kelvin sign, only the case of ASCII letters is ignored. The register shows sign-in's spelling, and mail goes to the one that was first given.
- Nobody changes sides. An address that was ever the registrar's can't be entered as a holder, and a batch with one gets 409 `taken`. One that was ever invited can't be made registrar, even if its holding was removed or struck out.
- An invitation lasts 90 days, a reset code an hour, and a session a day.
- A start has succeeded once it's listening and has saved its address as the registrar's. Until then its requests wait, even health checks, and it waits out any outage of the database. It fails if its address is a shareholder's, or is new and has no usable password. A start that fails for any reason changes no one's access, and makes no account.
- A former registrar's sessions and reset codes end, and their login gets 403. They can be made registrar again, with the password they had.

### Mail
- Until an address has a password, each new holding brings a new invitation, and holdings whose invitations are waiting together share one. Each ends the last one as it's sent, so the last to arrive is the one that works, unless the relay took over 30 seconds for the one before.
- No issue's invitations wait behind another's, and neither does anything that `POST /invitations` or `POST /forgot-password` asks for. If that holder's invitation was waiting, it's sent then, and not again.
- Each new holding brings one notice of the issue. It isn't sent if the holding is gone or the deadline has passed when a try begins. Like any mail, it gives the deadline as it stands at that try.
- A confirmation after an auction gives the price of a right, the holder's bid, and what they bought, sold and didn't sell.
- The final allocation comes in one mail for each 5,000 holders. Its CSV doesn't have the bids. Its amounts are plain numbers, so a spreadsheet may round one of over 15 digits.
- Each try at a final allocation goes to whoever is registrar as it begins. One that's under way isn't recalled, and one that was sent isn't sent again to a new registrar.
- Mail is retried until the relay takes it or rejects it, and holds up no allotment. After a crash, any but a code may come twice with the same Message-ID. A code that someone asked for is retried for only three days. `POST /forgot-password` then sends another, unless the invitation has expired, when only the registrar can.
- No route resends a confirmation, a report, a notice or mail about a strike that the relay rejected. A rejected confirmation leaves its holding's `confirmed_at` null.
- An address that isn't ASCII before its @ gets no mail unless the relay offers SMTPUTF8.
