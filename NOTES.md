# Notes

## Open questions
The spec is a brief, so these were decided without the owner.

1. **Which weekly bill is the right one?** Statements come weeks late, when the bill for the week of the drive has gone out. So a line goes on its driver's bill for the week in which it's passed on, and that bill shows when the event happened.
2. **May a clerk give a line to a driver whose rental doesn't quite cover it,** as when the issuer's clock is off? No. If a sheet is wrong, the clerk mends it and the driver signs again. So a parking or charging session that runs across a handover can only be absorbed, since a line is never split.
3. **What makes a rental signed?** The driver's signature on the pick-up sheet. If they haven't signed the return sheet, its lines go to a clerk, who may still pass them on. Otherwise a driver could dodge every toll by not signing.
4. **Does passed on mean recovered?** Yes. The service doesn't take drivers' payments, so what's unrecovered is what's pending, disputed or absorbed. A line counts as paid once it's loaded.
5. **Does a driver pay while they dispute a line?** No. It's credited at once, and billed again if the dispute is rejected.

## Rules that must always hold
1. A driver is charged only for what happened within their own signed rental of that car.
2. A doubtful time goes to a clerk. Nothing close to a handover is charged without one.
3. Nobody is charged twice for one crossing, whether it's billed under both the plate and the tag or its statement is loaded twice.
4. Each line is passed on, absorbed, disputed or pending, in full. The bills hold all of a line that's passed on, for one driver, and nothing of any other line.
5. An issuer's refund goes to whoever bore the original charge, even if that changes later.
6. A bill that has been issued never changes.
7. A driver sees, signs and disputes only what's their own, and nobody signs for them.
