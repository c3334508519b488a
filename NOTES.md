# Notes

## Open questions about the spec
1. **Do rights marked for sale feed the extra applications?** The summary says "unexercised rights",
   and the body says "lapsed rights". Only lapsed rights do here. A buyer may exercise a right that
   was sold, so giving its share to an applicant too could issue more than was offered. The portal
   doesn't sell rights or know their buyers. It reports them to the registrar.
2. **What happens to the rights left over from an exercise?** They lapse. They're added to everyone's
   other lapsed rights before the total is divided by the ratio and rounded down.
3. **What if fewer extra shares are applied for than are left?** An exact proportional share would
   then be more than the application, so two of the spec's rules conflict. Each applicant gets
   exactly what they applied for, and the rest is not allotted.
4. **Who may apply for extra shares, and for how many?** The spec sets no condition, so any holder
   may, for any number, even without exercising. Real offers often ask for full exercise first, or
   cap the application, since one huge application takes nearly all that's left.
5. **May the registrar correct a mistake?** Not here, once it matters. If a holding has a wrong address
   or number of shares, and whoever got the invitation has chosen, it can't be removed. A full offer
   then has no room for the real holder. Nor can an issue with wrong terms be canceled, so it's
   allotted and mailed. The alternative is a recorded cancellation before the deadline.
6. **Should holders be told of an issue?** Only one with no password gets mail before the deadline,
   and that invitation doesn't name the issue. The registrar can't see who has never signed in.
   The company is taken to send its own notice.
7. **Should mail that was given up be sent again?** No route resends a rejected confirmation or report,
   though some relays reject mail just for being over a quota. The figures stay available from the routes.

## Rules that must always hold
1. The shares allotted, from exercised rights and extra applications, never exceed the shares offered.
2. Nobody gets more extra shares than they applied for.
3. Each extra allotment is less than one share away from its exact proportional share.
4. Exercising r rights gives r divided by the ratio, rounded down, and the rights left over are
   reported. Nobody exercises or sells rights that they don't have.
5. No choice changes after the deadline, and every choice that was accepted counts.
6. Only I can make my choice, and only I and the present registrar see it.
7. An issue is allotted once, after its deadline, and its allocation and register never change again.
   Each shareholder is then mailed a confirmation, and the registrar gets the final allocation.
8. There is one registrar: the address of the latest successful start. Nobody else has a registrar's
   access, or is mailed a final allocation, whichever copy of the server sends it.

## Other rules
- The deadline goes by the database's clock. A choice, or a change to the register, that's sent just before it, but isn't saved in time, is refused.
- While the database takes over 2 seconds to answer, the allotment and mail may wait until it's quicker.
- A holder who never chooses lets all of their rights lapse. A choice has to give all three numbers.
- An account may send each copy of the server 100 choices an hour with an `Idempotency-Key`, and then gets 429. A choice without a key has no limit.
- Extra shares are rounded down, and the odd ones go to the largest fractions. A tie goes to whoever was entered on the register first.
- Offered shares that no right was issued for are not allotted.
- An issue's terms, including its deadline, can't be changed. The price is only shown, and the portal takes no payments.
- Holders can be added until the deadline, unless the register's rights would then buy more shares than are offered. One can be removed until the deadline, unless they have chosen.
- An issue has at most 100,000 holders, and no number in its terms, a holding or a choice can be over a trillion.
- An address, in any case, has one account for all issues, and one holding in each. Until it has a password, each new holding brings a new invitation, which ends the last one. The address of a registrar, present or former, can't hold shares.
- An invitation lasts 90 days, a reset code an hour, and a session a day.
- A start with a new `REGISTRAR_EMAIL` ends the former registrar's sessions and reset codes, and their login gets 403. They can be made registrar again, with the password they had. `REGISTRAR_PASSWORD` is only read to make an account.
- A start fails, and changes no one's access, if its address is a shareholder's, if it's new and the password can't be used, or if the port is taken. Any address that was ever invited counts as a shareholder's.
- Each try at a final allocation goes to whoever is registrar as it begins. One that's under way isn't recalled, and one that was sent isn't sent again to a new registrar.
- The registrar's allocation comes in one mail for each 5,000 holders.
- A confirmation or a report is retried until the relay takes it or rejects it. If it rejects a confirmation, that holding's `confirmed_at` stays null. After a crash one may come twice, with the same Message-ID.
- An invitation or a reset code is retried for only three days. `POST /forgot-password` then sends another, unless the invitation has expired, when only the registrar can.
- An address that isn't ASCII before its @ gets no mail unless the relay offers SMTPUTF8.
