# Notes

## Open questions
The spec is a brief, so these were decided without the owner.

1. **Which weekly bill is the right one?** Statements come weeks late, when the bill for the week of the drive has gone out. So a line goes on its driver's bill for the week in which it's passed on, and that bill shows when the event happened.
2. **May a clerk give a line to a driver whose rental doesn't quite cover it,** as when the issuer's clock is off? No. If a sheet is wrong, the clerk mends it and the driver signs again. So a parking or charging session that runs across a handover can only be absorbed, since a line is never split.
3. **What makes a rental signed?** The driver's signature on the pick-up sheet. If they haven't signed the return sheet, its lines go to a clerk, who may still pass them on. Otherwise a driver could dodge every toll by not signing.
4. **Does passed on mean recovered?** Yes. The service doesn't take drivers' payments, so what's unrecovered is what's pending, disputed or absorbed. A line counts as paid once it's loaded.
5. **Does a driver pay while they dispute a line?** No. It's credited at once, and billed again if the dispute is rejected.
6. **May a driver learn how busy the fleet is?** Ids are serial numbers, so the gaps between their own show how many other lines, rentals and disputes there are. They show nothing of whose those are or what they say, so this was left as it is.
7. **Should more lines be held as one crossing?** Today a driver pays both lines, with no clerk, in each of these cases. Holding them would also send some separate crossings to a clerk.
   - One issuer bills the tag at "North Bridge" and the plate at "North Bridge (video)", in the same second.
   - Two issuers bill the same plate a few seconds apart.
   - A parking session is billed under the plate and the tag, with starts that are further apart than the window.
8. **Should a duplicate that the office has absorbed hold up its original?** It does, as any settled line does. If a clerk absorbs the plate's duplicate while the tag's line waits for a signature, the tag's is held as the duplicate once it's signed, and a clerk has to pass it on. The alternative is to remember why a line was absorbed.
9. **Does an upheld dispute cover the crossing, or just the line?** Just the line. If the issuer then refunds that line in full, its duplicate is charged to the same driver with no clerk, and they have to dispute that too. The alternative is to hold it.
10. **How far is a clerk trusted with a refund?** They may absorb one that names no charge, even if a driver bore that charge. They may link a held one to another driver's charge than the one that it names. The alternative is to refuse those, or to ask for a second clerk.
11. **How is a mistyped refund undone?** It isn't. One that's more than its charge can't be absorbed until that charge is refunded in full, and meanwhile it lowers the unrecovered total, even below zero. The alternative is to let a clerk void a line.
12. **Does a clerk's approval outlast a change to the times?** Yes, while the line is within the rental, even if a mended return puts it seconds from a handover. With question 3, a clerk can write any return time on a sheet that the driver hasn't signed, and charge them up to it. The alternative is to ask a clerk again, and to hold such lines for an admin.
13. **Do a plate's spaces and dashes matter?** No, so a fleet can't have both B-AB 123 and BA-B 123, which are different plates in Germany.

## Rules that must always hold
1. A driver is charged only for what happened within their own signed rental of that car.
2. A doubtful time goes to a clerk. Nothing close to a handover is charged without one.
3. Nobody is charged twice for one crossing, whether it's billed under both the plate and the tag or its statement is loaded twice. Question 7 has the pairs that aren't taken for one.
4. Each line is passed on, absorbed, disputed or pending, in full. The bills hold all of a line that's passed on, for one driver, and nothing of any other line.
5. An issuer's refund goes to whoever bore the original charge, even if that changes later.
6. A bill that has been issued never changes.
7. A driver sees, signs and disputes only what's their own, and nobody signs for them.

## Other rules that a user would notice
- The very moment of a handover belongs to the driver who takes the car.
- A line in a rental that hasn't been returned can't be passed on, even by a clerk.
- A sheet's time can't be more than five minutes in the future.
- A return time can be mended until it's signed. For any other mistake, a clerk cancels the rental and enters it again, and the driver signs again.
- When a rental or a fitting changes, a line that's no longer within it is credited and matched again. So is one that's now within the margin of a handover or a fitting's change, unless a clerk has passed it on under that rental or rejected its dispute. Absorbed and disputed lines are left for a clerk.
- A new margin or window applies to a line when its paperwork next changes. Sending a signature or a time again changes nothing.
- Plates, tags, issuers and places are compared by their letters and digits alone, whatever the case. References are compared exactly.
- A line is known by its issuer and reference, so a refund needs a reference of its own. The same line sent again is skipped, and a different one under that reference refuses the whole statement.
- A loaded line can't be edited. To undo a mistyped charge, load a refund of it, and then the right line under a new reference.
- Of two lines for one crossing, the one that's already settled keeps its place. If both are new, the tag's is passed on.
- Lines from different issuers may be one crossing whatever places they name. Under one identifier, only a line with the same time and amount is a duplicate.
- A clerk who rejects a dispute and says that it's a separate crossing is listed among the line's decisions.
- A charge that has been refunded in full holds up no other line, so its duplicate is then passed on. If it's the duplicate itself, it stays pending with its refund until a clerk absorbs it.
- A refund's own date plays no part in who gets it. A clerk's link from a refund to a charge is final, and may be for more than the charge.
- The office may absorb a refund only if it has no charge, or the one that it names has been refunded in full. If its charge is loaded later, it's matched to that after all.
- A driver can dispute a charge once for each rental, with no deadline. An upheld dispute absorbs the line. If a clerk then passes it on again, it can be disputed again.
- A driver isn't shown a pending line, or clerks' notes.
- The fleet has one currency, and a line is for at most 1,000,000.00.
