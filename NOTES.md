# Notes

## Open questions
1. **Which hold does a session with no end show once a clerk's approval of it has ended?** `approval_ended`, since `unknown_end` is for a line that nothing else holds. Either way it waits for a clerk.
2. **May a clerk still absorb a refund that names a charge for 0.00, or link it to another charge?** Yes, since that charge has nothing left to refund, though it no longer counts as refunded in full. The alternative is to allow only a link to that charge, which would credit its driver for what they never paid.
3. **When a refunded line has a copy and another duplicate, is the other one freed?** Only if it doesn't give way to the copy, which is still pending. So a plate's line waits behind the copy of a tag's, and the driver pays nothing until a clerk decides. The alternative is for a held copy to hold up no other line.

## Rules that must always hold
1. A driver is charged only for what happened within their own signed rental of that car. Of a shared line, they pay only for their own time.
2. A doubtful time goes to a clerk. Nothing close to a handover is charged without one, and nothing is shared without one.
3. Unless a clerk says so, nobody is newly charged for a crossing that they're paying for, disputing or were let off, whether it's billed under both the plate and the tag or its statement is loaded twice. README.md has the pairs that aren't taken for one.
4. Each line is passed on, absorbed, disputed or pending, in full. The bills hold exactly all of a line that's passed on, for one driver or in two shares, and nothing of any other line.
5. An issuer's refund goes to whoever bore the original charge, even if that changes later. A shared line's refund is divided between its drivers, and never raises either one's part.
6. A bill that has been issued never changes.
7. A driver sees, signs and disputes only what's their own, and nobody signs for them. Of a shared line, they never see the other driver's share, rental, id or dispute.
8. Withdrawing a line changes no bill.
9. A write-off changes no bill, and no line that wasn't pending.
10. A write-off changes the report's absorbed total by exactly its reply's `amount`, and what was paid stays the same.
11. A write-off never takes a refund without its charge.
12. Without a clerk, nobody is newly charged for a session whose end is unknown.
13. A pending line that gives way to another always says so. A hold that was given before this rule, or under another window, may stay until one of the two lines next changes.

## Other rules that a user would notice
- A line goes on its driver's bill for the week in which it's passed on, and that bill shows when the event happened.
- Not even a clerk may give a line to a driver whose rental doesn't cover all of it. A parking or charging session that runs across one handover may be shared between its two rentals, by time (README.md, Sharing).
- One fitting has to cover a line that's passed on or shared. A plate or a tag that's removed and fitted again at the same moment has two.
- A rental is signed once its pick-up sheet is. If the return sheet isn't, its lines go to a clerk, who may pass them on up to whatever time that sheet has.
- A line counts as paid once it's loaded, and as recovered once it's passed on.
- A disputed line is credited at once, and billed again if the dispute is rejected.
- The very moment of a handover belongs to the driver who takes the car.
- A line in a rental that hasn't been returned can't be passed on, even by a clerk.
- A sheet's time can't be more than five minutes in the future.
- A return time can be mended until it's signed. For any other mistake, a clerk cancels the rental and enters it again, and the driver signs again.
- When a rental or a fitting changes, a line that's no longer within it is credited and matched again. So is one that's now within the margin of a handover or a fitting's change, unless a clerk has passed it on under that rental or rejected its dispute. Absorbed and disputed lines are left for a clerk.
- Either of those approvals ends when the line's own return or removal is set to a new time within the margin of it. The line is credited, and held until a clerk passes it on again, even if its paperwork is then mended clear. A line that never had an approval is freed by itself.
- Sharing is an approval under both rentals. If either ends, or the line could no longer be shared between those two, both drivers are credited, and it's held until a clerk decides.
- A new margin or window applies to a line when its paperwork next changes. Sending a signature or a time again changes nothing.
- Plates, tags, issuers and places are compared by their letters and digits alone, whatever the case. References are compared exactly.
- A line is known by its issuer and reference, so a refund needs a reference of its own. The same line sent again is skipped, and a different one under that reference refuses the whole statement.
- A line with no end and one that ends as it starts are the same line when it's sent again. Whether its end is unknown goes by the one that was loaded.
- A loaded line can't be edited. To undo a mistyped charge, load a refund of it, and then the right line under a new reference.
- An admin may withdraw a refund that isn't linked to a charge, whether it's pending or absorbed, and no other line. It's then no longer a statement line, and its reference can be loaded again.
- Of two lines for one crossing, the one that's already settled keeps its place. That includes a duplicate that was absorbed while its original was pending. If both are new, the tag's is passed on.
- Two lines that were both on bills before they counted as one crossing stay there, and can be disputed and refunded. To reject such a dispute is to charge the line again, so the clerk has to say that it's a separate crossing.
- A clerk who rejects a dispute and says that it's a separate crossing is listed among the line's decisions.
- A charge that has been refunded in full holds up no other line but its copies (README.md, Double billings), so any other duplicate is then matched again. If it's the duplicate itself, it stays pending with its refund until a clerk absorbs it.
- But a line that's disputed, or that's absorbed and whose last dispute was upheld, holds up its duplicates even when it has been refunded in full. A clerk may pass those on without calling them separate. That extra hold ends when a clerk rejects the dispute or passes the line on again. A line that's absorbed with no dispute doesn't have it.
- A disputed or let-off line holds up its duplicates on the disputed rental's car, whatever becomes of its fitting. If its plate or tag turns out to have been on another car, it holds up that car's too.
- `GET /shareable` leaves out a line that repeats another now, even if its hold is too old to say so.
- A linked refund's own date plays no part in who gets it. A clerk's link from a refund to a charge is final, and may be for more than the charge. It can't be to another charge while the one that the refund names has anything left to refund.
- The office may absorb a refund only if the charge that it names has nothing left to refund, or it names no loaded charge and no driver bears one just like it (README.md, Refunds). If the charge that it names is loaded later, it's matched to that after all.
- A driver can dispute a charge once for each rental, with no deadline. An upheld dispute absorbs the line. If a clerk then passes it on again, it can be disputed again, though not under a rental whose own dispute was rejected.
- Either driver's dispute of a shared line is about all of it, and the other can't dispute it until that has been ruled on. A driver who has both shares disputes it once, under the earlier rental.
- Each share is an entry of its own on a bill, even if it's 0.00 or one driver has both.
- A write-off absorbs the pending charges that ended before its time and are within its amount, whatever their holds. It leaves no setting behind. A pending line that gives way to one of them becomes its duplicate.
- A refund that's written off with its charge counts in the reply, and has the `absorb` in its own evidence too.
- A driver isn't shown a pending line, or clerks' notes.
- The fleet has one currency, and a line is for at most 1,000,000.00.
