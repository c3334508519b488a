# Notes

## Open questions about the spec
None.

## Rules that must always hold
1. The shares allotted, from exercised rights, bought rights and extra applications, never exceed the shares offered.
2. Nobody gets more extra shares than they applied for.
3. Each extra allotment is less than one share away from its exact proportional share.
4. Exercising r rights gives r divided by the ratio, rounded down, and the rights left over are
   reported. Nobody exercises or sells rights that they don't have.
5. No choice changes after the deadline. Every accepted choice counts, unless its holding was struck
   out before the deadline, and then it's on record.
6. Only I can make my choice, and only I and the present registrar see it. That includes my bid,
   though the price of a right depends on everyone's.
7. An issue is allotted once, after its deadline, and its allocation and register never change again.
   Each shareholder is then mailed a confirmation, and the registrar gets the final allocation.
8. There is one registrar: the address of the latest successful start. Nobody else has a registrar's
   access, or is mailed a final allocation, whichever copy of the server sends it.
9. No accepted choice is over its issue's limit on extra shares.
10. Sellers give up exactly the rights that buyers get, and receive exactly the money that buyers pay.
11. A deadline only ever moves later.
12. An extension changes no holding, choice or bid, and no other term.
13. An address has one account, and at most one holding in an issue, in any spelling that sign-in accepts for it.
14. Every holder without a password is sent an invitation, however large the register.

## Other rules
- The deadline goes by the database's clock. A choice, an extension or a change to the register that's sent just before it, but isn't saved in time, gets 409 `closed`, like any other that's too late.
- An issue is allotted even while the database takes 4 seconds to answer, though later. README.md has the limits. Mail may wait while it takes over 2 seconds.
- A holder who never chooses lets all of their rights lapse. A choice has to give all three numbers.
- An account may send each copy of the server 100 choices an hour with an `Idempotency-Key`, and then gets 429. A choice without a key has no limit.
- An issue may have a `min_right_price`, which gives it an auction among its holders. Without the term, replies leave it out, and the portal sells no rights: it reports those marked for sale to the registrar, and keeps their shares for outside buyers.
- A choice may have a `bid`: up to a `price` per right, for the rights that buy 1 to a trillion `shares`. A choice without one withdraws any bid, and replies then leave it out. A strike voids it, and has it on record.
- After a choice's other refusals come, in order, 409 `no_auction`, `sells_and_bids` (`sell` is above 0) and `bid_too_low` (under the minimum). A bid's price has to be a valid price, so one of 0 or less, or with over six decimals, gets 400.
- The shares on sale are all the rights for sale, divided by the ratio and rounded down. Bids are filled from the highest price down, and those at the price where shares run out share the rest, in proportion to the shares they bid for.
- Every buyer pays the lowest price that won a share. Bought rights are exercised at once, but don't raise the limit on extra shares. They come from the sellers in proportion to their `sell`, in whole rights.
- A buyer's cost is the rights bought times that price, rounded up to a hundredth. Sellers share all of that money in proportion to the rights they sold, in whole hundredths.
- Lapsed rights feed the extra applications. After an auction so do the unsold ones, though `rights_lapsed` doesn't count them, and nothing is kept for outside buyers.
- A holder's `amount_due` is all their shares allotted times `price`, rounded up to a hundredth, plus their rights' cost, less their proceeds. If it's negative, they're owed money. These three amounts are exact at any size, have two decimals in every currency, and are strings in JSON.
- A holding's `shares_bought`, `rights_sold` and three amounts are null until the allotment. The totals' `right_price` is null if nothing sold. An issue that was allotted before there were such figures shows them too, but none of its mail is sent again.
- A confirmation says what to pay or receive. After an auction it also gives the price of a right, the holder's bid, and what they bought, sold and didn't sell.
- The rights left over from an exercise lapse. They're added to all the other lapsed rights before the total is divided by the ratio and rounded down.
- If fewer extra shares are applied for than are left, each applicant gets exactly what they applied for, and the rest is not allotted.
- An issue may have an `extra_limit_percent`, from 0 to 10,000. A choice may then apply for at most that percentage of the shares that its own exercise buys, rounded down. One over that gets 409 `extra_over_limit`, but `closed` and `too_few_rights` come first. Without the term there's no limit, and replies leave it out.
- Extra shares, and each sharing in an auction, are rounded down, and the odd ones go to the largest fractions. A tie goes to whoever was entered on the register first.
- Offered shares that no right was issued for are not allotted.
- Apart from its deadline, an issue's terms can't be changed, and it can't be canceled. The portal takes no payments.
- Until the deadline, the registrar may extend it, any number of times. Choices, the register and the allotment then go by the new one, and earlier choices stand, with their `chosen_at`.
- Once its deadline has passed, an issue can't be extended, even if the allotment hasn't run yet.
- An extension that's checked in time may finish saving just after the old deadline. A choice that comes in between gets 409 `closed`, and can be sent again.
- An extension's refusals are, in order, 400 for a deadline that isn't in the future when the request reaches the database, 409 `not_later` for one that's no later than the present one, and 409 `closed`.
- An extended issue's terms show `original_deadline`, the one that it was set up with. For other issues, replies leave it out.
- An extension sends no mail. Any mail that's written afterward gives the new deadline, even a notice that was already waiting.
- Holders can be added until the deadline, unless the register's rights would then buy more shares than are offered. One can be removed until the deadline, unless they have chosen.
- Until the deadline, the registrar may strike out any holding, with a reason. Its rights can be entered again, its choice counts for nothing, and its address no longer sees the issue, but is mailed the company and the reason. Entered again, that address starts with no choice.
- A choice that's resent under its `Idempotency-Key` gets 409, and no receipt, once its holding has been struck out.
- A strike is on record for good. If the holder hadn't chosen, its `choice` is all zeros and its `chosen_at` is null. From the deadline on, a strike gets 409 `closed`, even for an unknown holding.
- Each new holding brings one notice of the issue, besides any invitation. It isn't sent if the holding is gone or the deadline has passed when a try begins. Mail about a strike is sent however late. Neither holds up an allotment.
- An issue has at most 100,000 holders, and no number in its terms, a holding or a choice can be over a trillion.
- Two spellings are one address on the register exactly when they're one at sign-in: they differ only in case, or in whether an accent is a character of its own. But in an address with a character that passes for ASCII, such as a Kelvin sign, only the case of ASCII letters is ignored. The register shows sign-in's spelling, and mail goes to the one that was first given.
- Until an address has a password, each new holding brings a new invitation, which ends the last one as it's sent. Holdings whose invitations are waiting together share one.
- Issues take turns to send their invitations, and nothing that `POST /invitations` or `POST /forgot-password` asks for waits behind them. If that holder's invitation was waiting, it's sent then, and not again.
- The last invitation to reach an address is the one that works, unless the relay took over 30 seconds for the one before.
- Nobody changes sides. An address that was ever the registrar's can't be entered as a holder, and one that was ever invited can't be made registrar, even if its holding was removed or struck out. A batch with a registrar's address gets 409 `taken`, which names the row, as any refusal of one row does.
- An invitation lasts 90 days, a reset code an hour, and a session a day.
- A start with a new `REGISTRAR_EMAIL` ends the former registrar's sessions and reset codes, and their login gets 403. They can be made registrar again, with the password they had. `REGISTRAR_PASSWORD` is only read to make an account.
- A start fails if its address is a shareholder's, or if it's new and the password can't be used. One that fails for any reason changes no one's access, and makes no account.
- A start has succeeded once it's listening and has saved its address as the registrar's. Until then its requests wait, even health checks, and it waits out any outage of the database.
- Each try at a final allocation goes to whoever is registrar as it begins. One that's under way isn't recalled, and one that was sent isn't sent again to a new registrar.
- The registrar's allocation comes in one mail for each 5,000 holders. Its CSV doesn't have the bids. Its amounts are plain numbers, so a spreadsheet may round one of over 15 digits.
- A confirmation, a report, a notice or mail about a strike is retried until the relay takes it or rejects it, and no route sends a rejected one again. If it rejects a confirmation, that holding's `confirmed_at` stays null. After a crash one may come twice, with the same Message-ID.
- A new holding's invitation is retried until the relay takes it or rejects it. Any other, or a reset code, is retried for only three days. `POST /forgot-password` then sends another, unless the invitation has expired, when only the registrar can.
- An address that isn't ASCII before its @ gets no mail unless the relay offers SMTPUTF8.
