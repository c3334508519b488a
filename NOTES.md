# Notes

## Open questions about the spec
1. **May a former registrar, or a former holder, change sides?** The ticket doesn't say. Not here: an
   address that was ever the registrar's can't be entered as a holder, and one that was ever invited
   can't be made registrar, even if its holding was removed or struck out. Each needs another address.

## Rules that must always hold
1. The shares allotted, from exercised rights and extra applications, never exceed the shares offered.
2. Nobody gets more extra shares than they applied for.
3. Each extra allotment is less than one share away from its exact proportional share.
4. Exercising r rights gives r divided by the ratio, rounded down, and the rights left over are
   reported. Nobody exercises or sells rights that they don't have.
5. No choice changes after the deadline. Every accepted choice counts, unless its holding was struck
   out before the deadline, and then it's on record.
6. Only I can make my choice, and only I and the present registrar see it.
7. An issue is allotted once, after its deadline, and its allocation and register never change again.
   Each shareholder is then mailed a confirmation, and the registrar gets the final allocation.
8. There is one registrar: the address of the latest successful start. Nobody else has a registrar's
   access, or is mailed a final allocation, whichever copy of the server sends it.
9. No accepted choice is over its issue's limit on extra shares.

## Other rules
- The deadline goes by the database's clock. A choice, or a change to the register, that's sent just before it, but isn't saved in time, is refused.
- While the database takes over 2 seconds to answer, the allotment and mail may wait until it's quicker.
- A holder who never chooses lets all of their rights lapse. A choice has to give all three numbers.
- An account may send each copy of the server 100 choices an hour with an `Idempotency-Key`, and then gets 429. A choice without a key has no limit.
- Only lapsed rights feed the extra applications. The portal doesn't sell rights: it reports those marked for sale to the registrar, and keeps their shares for the buyers.
- The rights left over from an exercise lapse. They're added to all the other lapsed rights before the total is divided by the ratio and rounded down.
- If fewer extra shares are applied for than are left, each applicant gets exactly what they applied for, and the rest is not allotted.
- An issue may have an `extra_limit_percent`, from 0 to 10,000. A choice may then apply for at most that percentage of the shares that its own exercise buys, rounded down. One over that gets 409 `extra_over_limit`, but `closed` and `too_few_rights` come first. Without the term there's no limit, and replies leave it out.
- Extra shares are rounded down, and the odd ones go to the largest fractions. A tie goes to whoever was entered on the register first.
- Offered shares that no right was issued for are not allotted.
- An issue's terms, including its deadline, can't be changed, and it can't be canceled. The price is only shown, and the portal takes no payments.
- Holders can be added until the deadline, unless the register's rights would then buy more shares than are offered. One can be removed until the deadline, unless they have chosen.
- Until the deadline, the registrar may strike out any holding, with a reason. Its rights can be entered again, its choice counts for nothing, and its address no longer sees the issue, but is mailed the company and the reason. Entered again, that address starts with no choice.
- A choice that's resent under its `Idempotency-Key` gets 409, and no receipt, once its holding has been struck out.
- A strike is on record for good. If the holder hadn't chosen, its `choice` is all zeros and its `chosen_at` is null. From the deadline on, a strike gets 409 `closed`, even for an unknown holding.
- Each new holding brings one notice of the issue, besides any invitation. It's dropped if the holding is gone or the deadline has passed when a try begins. Mail about a strike is sent however late. Neither holds up an allotment.
- An issue has at most 100,000 holders, and no number in its terms, a holding or a choice can be over a trillion.
- An address, in any case, has one account for all issues, and one holding in each. Until it has a password, each new holding brings a new invitation, which ends the last one. The address of a registrar, present or former, can't hold shares.
- An invitation lasts 90 days, a reset code an hour, and a session a day.
- A start with a new `REGISTRAR_EMAIL` ends the former registrar's sessions and reset codes, and their login gets 403. They can be made registrar again, with the password they had. `REGISTRAR_PASSWORD` is only read to make an account.
- A start fails, and changes no one's access, if its address is a shareholder's, if it's new and the password can't be used, or if the port is taken.
- Each try at a final allocation goes to whoever is registrar as it begins. One that's under way isn't recalled, and one that was sent isn't sent again to a new registrar.
- The registrar's allocation comes in one mail for each 5,000 holders.
- A confirmation, a report, a notice or mail about a strike is retried until the relay takes it or rejects it, and no route sends a rejected one again. If it rejects a confirmation, that holding's `confirmed_at` stays null. After a crash one may come twice, with the same Message-ID.
- An invitation or a reset code is retried for only three days. `POST /forgot-password` then sends another, unless the invitation has expired, when only the registrar can.
- An address that isn't ASCII before its @ gets no mail unless the relay offers SMTPUTF8.
