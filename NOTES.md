# Notes
No question about the spec is open.

## Rules that must always hold
1. A driver is charged only for what happened within their own signed rental of that car, even by a clerk. Of a shared line, they pay only for their own time.
2. A doubtful time goes to a clerk. Without one, nothing is shared, nothing close to a handover is charged, and nobody is newly charged for a session whose end is unknown.
3. Unless a clerk says so, nobody is newly charged for a crossing that they're paying for, disputing or were let off, whether it's billed under both the plate and the tag or its statement is loaded twice. README.md says which lines are one crossing.
4. A pending line that gives way to another always says so. A hold from an older build, or from under another window, may stay until one of the two lines next changes.
5. Each line is passed on, absorbed, disputed or pending, in full. The bills hold exactly all of a line that's passed on, for one driver or in two shares, and nothing of any other line.
6. An issuer's refund goes to whoever bore the original charge, even if that changes later, so a write-off never takes a refund without its charge. A shared line's refund is divided between its drivers, and never raises either one's part.
7. A bill that has been issued never changes, and neither a withdrawal nor a write-off changes any bill.
8. A write-off changes no line that wasn't pending. It changes the report's absorbed total by exactly its reply's `amount`, and what was paid stays the same.
9. A driver sees, signs and disputes only what's their own, and nobody signs for them. Of a shared line, they never see the other driver's share, rental, id or dispute.

## Other rules that a user would notice
These are the ones that neither SPEC.md nor README.md gives.

### Statements
- The fleet has one currency, and a line is for at most 1,000,000.00.
- Plates, tags, issuers and places are compared by their letters and digits alone, whatever the case. References are compared exactly.
- A line is known by its issuer and reference, so a refund needs a reference of its own. The same line sent again is skipped, and a different one under that reference refuses the whole statement.
- A line with no end and one that ends as it starts are the same line when it's sent again. Whether its end is unknown goes by the one that was loaded.

### Rentals and fittings
- The very moment of a handover belongs to the driver who takes the car.
- A sheet's time can't be more than five minutes in the future.
- A return time can be mended until it's signed. For any other mistake, a clerk cancels the rental and enters it again, and the driver signs again.
- Not even a clerk can pass a line on unless its rental has been returned, and one fitting covers all of it. A plate or a tag that's removed and fitted again at the same moment has two.
- When a rental or a fitting changes, a line that's no longer within it is credited and matched again. So is one that's now within the margin of a handover or a fitting's change, unless a clerk has approved it under that rental, by passing it on or rejecting its dispute. Absorbed and disputed lines are left for a clerk.
- An approval ends when the line's own return or removal is set to a new time within the margin of it. The line is credited, and held until a clerk passes it on again, even if its paperwork is then mended clear. It then shows `approval_ended`, even if its end is unknown. A line that never had an approval is freed by itself.
- A new margin or window applies to a line when its paperwork next changes. Sending a signature or a time again changes nothing.

### Double billings
- Of two lines for one crossing, the one that's already settled keeps its place, even if it's a duplicate that was absorbed while its original was pending. If both are pending, the tag's does, and then the one that was loaded first.
- A held line can keep its place too. So when a tag's line is refunded, the plate's waits behind the tag's held copy, and the driver pays nothing until a clerk decides.
- A duplicate that's refunded in full stays pending with its refund until a clerk absorbs it.
- A line is *let off* while it's absorbed and its last dispute was upheld. If a disputed or let-off line has been refunded in full, a clerk may pass its duplicates on without calling them separate. It stops holding them up when a clerk rejects the dispute or passes it on again.
- If a disputed or let-off line's plate or tag turns out to have been on another car, it holds up its duplicates on both cars.
- `GET /shareable` leaves out a line that repeats another now, even if its hold is too old to say so.

### Refunds
- A linked refund's own date plays no part in who gets it.
- A refund that was absorbed before the charge that it names was loaded is matched to that charge after all.
- A charge for 0.00 has nothing left to refund, so a clerk may absorb a refund that names it, or link that to another charge.

### Disputes
- A driver can dispute a charge once for each rental, with no deadline. One who has both shares of a line disputes it once, under the earlier rental.
- A disputed line is credited at once, and absorbed if the dispute is upheld. If a clerk then passes it on again, it can be disputed again, though not under a rental whose own dispute was rejected.
- Rejecting a dispute charges the line again. So if a driver is paying for or disputing the same crossing on another line, the clerk has to say that it's separate. A rejection is listed among the line's decisions only if it says that.

### Bills and the report
- A line goes on its driver's bill for the week in which it's passed on, and that bill shows when the event happened.
- Each share is an entry of its own on a bill, even if it's 0.00 or one driver has both.
- A driver isn't shown a pending line, or clerks' notes.
- A line counts as paid once it's loaded, and as recovered once it's passed on.
