# Reviews

## 2027-01-09, a second look (9e3ded5)
No new bug. The code is the same as in the review below, so its bug and its gaps still stand. This one looked where that didn't, and its examples use the same car, drivers and settings.

### What was tried
It was over HTTP, against the server as it's committed, apart from the first item.
- Bills across the ends of three weeks, in a test with a simulated clock: midnight in New York, the change to summer time, and a shared line that's disputed, refunded, billed again and canceled, over those weeks. Each entry went to the right week, and no issued bill changed.
- 746 random histories of 70 steps, with a model of my own that looked for holds that are no longer true, duplicates that should have been freed, crossings that are charged twice, a wrong `GET /shareable`, and drivers' lists that disagree with their bills. Another 374 went through three copies with different margins and windows, and were checked only for 500s.
- Upgrading databases that two earlier builds had filled (9d5478b and 9d7c866), and four copies that start at once.
- Database connections that are cut during a statement, and a copy that freezes during one. Both drivers disputing a shared line while it's refunded, and opposite rulings at once, through two copies.
- Settings that are zero, huge or malformed, times in nanoseconds, a leap second, NULs, and another caller's idempotency key or page.
- Other large shapes: a car with 2,190 fittings of pooled tags, one rental with 4,000 lines, a session that holds up 4,000 others, a backlog of 43,200 lines that's loaded before its fittings, and a write-off of 20,000 unlinked refunds. The slowest was deleting a fitting with 10,000 lines, which took 49 s on a busy machine.

Not tried: a connection pooler, a failover, or a restore from a backup.

### More gaps for the owner to decide
Each of these was seen, and README.md and NOTES.md don't rule it out. The worst are first.
1. **A session with no end is charged as if it took no time.** Parking from 17:00 for 40.00, with no `ends_at`, is passed on to Ann with no clerk. With its end of 21:00, most of it is in Bo's time, and it's held. So if an issuer gives only starts, whoever began a session pays for all of it.
2. **A driver who was let off is charged when the issuer corrects its price.** Ann disputes a toll of 4.50 and wins. The issuer refunds it, and bills 3.00 for the same tag, place and time. That's passed on with no clerk. Likewise, if the office has absorbed 10.00 and the issuer refunds 4.00 and then bills that again, Ann pays the 4.00.
3. **A clerk can link one driver's refund to another's charge, for good.** A refund with no `refund_of` has the tag, time and amount of Ann's toll. Absorbing it gets 409, but linking it to Bo's toll gets 200, so he's credited and she still pays. So too if it names her toll, and is linked to his before hers is loaded.
4. **A write-off keeps drivers' refunds in two more ways** than in gap 1 below. In one, the refund has no `refund_of`, and is written off before its toll is loaded. In the other, it names the toll but is loaded under "Bridges Inc" and not "Bridges", so that a clerk can't link it either. Both times Ann still owes 3.00.
5. **Mending a mistyped toll can leave the driver with the plate's price.** The tag's 3.00 is typed as 30.00, and the plate's 4.50 is held. As NOTES.md says to, a clerk loads a refund and then the right line. The refund frees the plate's line, the right one is held as its duplicate, and Ann owes 4.50.
6. **A dispute can't be rejected once its rental has been entered again.** Ann disputes a toll, and her rental is canceled, entered again and signed, to mend its pick-up time. Rejecting gets 409 `outside_rental`, and passing it on gets 409 `disputed`. The clerk has to uphold it and then bill her, so her dispute says that she won.
7. **An admin can sign for a driver,** as README.md says. With a new token for Ann, an admin signs a rental that she never had, and she's charged its tolls. The rental looks like any that she signed.
8. **A change of shift during a long write stops some reads too.** While a statement took 25 s, 60 drivers signed sheets. Reading one bill, line or rental, or the report, then took 23 s, though `GET /bills` and `/healthz` answered at once. Twenty drivers are enough. README.md only says that writes wait.
9. **A refund that was dealt with can come back.** One that was withdrawn is loaded again if its statement is sent again. One that was written off is pending again if the reference that it names is later loaded as another refund.

## 2027-01-09, after write-offs (5207771)
One bug, which is small. The examples use the ticket's car: it has one plate and one tag, Ann rents it from 06:00 to 18:00 and Bo from 18:00 to 06:00, and the settings are the defaults. Lines are one issuer's tolls at one place, and "a write-off" is of everything up to 5.00.

### What was tried
All of it was over HTTP, against the server as it's committed.
- 500 random histories of 70 steps, under two sets of settings, checked after each step by a model that shares nothing with the project's tests. There was no 500, no bill that disagreed with its lines, no charge outside a signed rental, and no write-off that took the wrong charges or misreported its total. What they did turn up is gap 5.
- Odd times, amounts, texts, fields and pages. No token, a wrong token, another driver and a clerk, on 11 routes. Repeats, with and without a key.
- Write-offs that race each other, a signature and statements. Bodies that never finish. A server that's killed during a write-off, which is then sent again.
- A year of 60 cars: 214,000 lines, and 54,000 rentals that were put in by SQL. A statement of 2,000 lines took 3 to 8 s, and no longer after a write-off. Writing off 18,926 lines took 6 s, fitting a tag with a year of lines 12 s, and each read under 1 s.

Not tried: a bill across the end of a week, since the clock wasn't moved.

### Bug
**1. A line for 0.00 doesn't hold up its duplicate, so a free crossing is charged at the plate's price.**
- **Input:** a statement bills the tag 0.00 at 12:00:00, as an issuer may for a crossing that's exempt or covered by a pass, and the plate 4.50 at 12:00:04. Nothing is refunded.
- **Right answer:** the tag's line is passed on, the plate's is held as its `duplicate`, and Ann owes 0.00. By README.md (Double billings) these are one crossing "whatever their places and amounts", one is held until the other is refunded in full, and they aren't among the pairs that get through. By NOTES.md, "if both are new, the tag's is passed on".
- **What it did:** the reply has `passed_on: 2, pending: 0`, and Ann owes 4.50. No clerk is asked, and the plate line's evidence lists no neighbors. It's the same if the tag's line is loaded first. With 0.01 in place of 0.00, the plate's line is held and Ann owes 0.01.

### Gaps for the owner to decide
Each of these was seen. README.md or NOTES.md allows it, but it could hurt someone. The worst are first.
1. **A write-off keeps refunds that are meant for drivers.** Ann is billed 3.00 at 12:00. A refund of 3.00 for her tag comes with its own time and no `refund_of`, or a second later with `refund_of` in the wrong case. A write-off absorbs it, and she still owes 3.00. So it does if the refund has the toll's time but the plate, or names another charge that's already refunded, or if the toll is too large and still pending (NOTES.md, question 3). README.md leaves such refunds "to the clerk's judgment", but in a write-off nobody looks at them, and the reply only gives a net total.
2. **A refund is undone if its statement was loaded twice.** A toll of 3.00 is loaded from "Bridges" and again from "Bridges Inc", and the copy is held. The issuer refunds the first in full. The copy is then passed on with no clerk, so Ann still owes 3.00.
3. **A duplicate isn't always marked as one.** The plate's 4.50 at 17:50:04 is loaded, and then the tag's 3.00 at 17:50:00. Both are held as `near_handover`, and neither as `duplicate`. A clerk passes the tag's on, and Ann disputes it and wins. The plate's still says `near_handover`, passing it on gets 200, and she owes 4.50 for the crossing that she was let off. Only the evidence shows the other line.
4. **Writing off a duplicate can lose its original.** Ann is billed the tag's 3.00, and a write-off absorbs the plate's 4.50. Her rental is canceled, entered again and signed, to mend its pick-up time. The tag's line is now held as the duplicate of the plate's, she owes nothing, and the next write-off absorbs it. Likewise a toll of 8.00 that's waiting for her signature isn't billed when she signs, if its duplicate of 4.50 was written off meanwhile.
5. **Entering a fitting again releases the duplicates of its lines.** The tag's line is absorbed with no dispute, and the plate's is held as its duplicate. The tag's fitting is deleted and entered again, which is the only way to mend `fitted_at`. The plate's line is passed on in between, and stays so.
6. **Some double billings get through,** as README.md lists. Ann paid both lines for one tag read twice 2 s apart, two issuers' hour of parking with starts 61 s apart, two names for a place 61 s apart, a plate and a tag 301 s apart, and a toll and parking at one instant.
7. **A clerk's link has no limit, and is final.** A refund that's mistyped as 300.00 and linked to a toll of 3.00 leaves Ann's bill at -297.00, with no warning. It can't be withdrawn after that.
8. **A refund that's loaded again under a new reference is credited again.** A toll of 10.00 with one refund of 4.00 leaves Ann owing 2.00.
9. **A clerk can charge for time that the driver never signed for.** Ann signs only her pick-up. A clerk writes a return eight days later, and can pass on a toll from a week after she gave the car back. She can dispute it.
10. **A long session holds up the car's other parking.** A month's permit on the plate is absorbed. Another issuer's half hour at the airport, on the tag, is then held as its duplicate, where a write-off would take it.
