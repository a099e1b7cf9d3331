# Whose Toll Was It

A ride-hailing fleet's cars change drivers twice a day, but the statements for their tolls, parking and charging arrive weeks later. This HTTP service works out who had the car for each line of a statement, and puts that line on their weekly bill. It keeps its data in Postgres.

Clerks record the cars, their plates and tags, and the rentals, and drivers sign a sheet when they pick a car up and when they return it. A line that's close to a handover, or that seems to bill one crossing twice, is held for a clerk. The clerk may pass it on to a driver, share it between two, or have the office absorb it. Drivers can dispute their lines, and the office sees what it has paid and not recovered.

## Billing a statement
You need Stet, Postgres 14 or later with its standard `btree_gist` extension, and for this example curl, jq and openssl. Run these commands in the project's folder. They build the server and start it on a development database, unless `DATABASE_URL` names another.

    stet build
    export ADMIN_TOKEN=$(openssl rand -hex 16)
    kit/bin/with-database tmp/main &
    curl -fs --retry 30 --retry-delay 1 --retry-all-errors 127.0.0.1:8080/healthz

The next commands add a driver and a car, rent the car out, and load a statement that bills one crossing under both the tag and the plate. They make new names each time, so they work on a database that has been used, and change nothing that's in it. What they add can't be deleted, so don't run them on a real fleet's.

    call() {
      curl -s -H "Authorization: Bearer $1" -H "Content-Type: application/json" \
        "127.0.0.1:8080$2" ${3:+-d} ${3:+"$3"}
      echo
    }
    RUN=$(openssl rand -hex 4)
    DRIVER=$(call $ADMIN_TOKEN /accounts '{"name": "Ann", "role": "driver"}' | jq .id)
    ANN=$(call $ADMIN_TOKEN /accounts/$DRIVER/token '{}' | jq -r .token)
    CAR=$(call $ADMIN_TOKEN /cars '{"name": "Car '$RUN'"}' | jq .id)
    for KIND in plate tag; do
      call $ADMIN_TOKEN /fittings '{"car_id": '$CAR', "identifier": "'$KIND:$RUN'",
        "fitted_at": "2026-01-01T00:00:00Z"}'
    done
    RENTAL=$(call $ADMIN_TOKEN /rentals '{"car_id": '$CAR', "driver_id": '$DRIVER',
      "picked_up_at": "2026-12-01T06:00:00Z", "returned_at": "2026-12-01T18:00:00Z"}' | jq .id)
    call $ANN /rentals/$RENTAL/pickup/signature '{"at": "2026-12-01T06:00:00Z"}'
    call $ANN /rentals/$RENTAL/return/signature '{"at": "2026-12-01T18:00:00Z"}'
    call $ADMIN_TOKEN /statements '{"issuer": "Bridges", "statement": "'$RUN'", "lines": [
      {"reference": "'$RUN'-1", "kind": "toll", "identifier": "tag:'$RUN'", "place": "North Bridge",
       "starts_at": "2026-12-01T09:30:00Z", "amount": 3.00},
      {"reference": "'$RUN'-2", "kind": "toll", "identifier": "plate:'$RUN'", "place": "North Bridge",
       "starts_at": "2026-12-01T09:30:04Z", "amount": 4.50}]}'
    call $ANN /bills
    call $ADMIN_TOKEN "/unrecovered?statement=$RUN"

The last two replies show that Ann's bill for this week is 3.00, and that the plate's 4.50 is pending as a `duplicate`. To stop the server, run `kill $!`.

## What's proved, and what's only tested
These rules are proved of the functions that decide, for whatever rentals, lines and totals they're given:
- A driver is charged only for time within their own rental of that car, whose pick-up they have signed. Not even a clerk can overrule that.
- Without a clerk, a charge is passed on only if both sheets are signed and it's clear of every handover, and it's never shared.
- Without a clerk, a line isn't passed on if another that was found for the same crossing is passed on, disputed or absorbed.
- When a line moves, each driver is billed or credited exactly the change in what they owe.
- A refund that's linked to a charge goes to whoever bears that charge.
- The report's totals add up.

Finding those rentals and lines in the database, and saving the answer, is only tested. So are disputes, which lines a write-off takes, which week a line is billed in, which role may call which route, and what happens in races and crashes.

Two more checks are made as it runs. The server checks on every call that a driver reads only their own rows. The database checks the main rules again at every commit, and that an issued bill never changes. [The fine print](#the-fine-print-on-whats-proved) says exactly how far each of these goes.

## Known limits
- **Some double billings get through** ([which ones](#double-billings)). One is an issuer that refunds a line and bills it again, even if the office had absorbed it or its driver had won a dispute. Also, if a fitting is deleted to be entered again, the duplicates of its undisputed lines are passed on in between, and stay so. The driver can dispute such a line, or a clerk can absorb it.
- **A line may be held that's really due.** Absorbing or writing off a duplicate makes its original the duplicate, if that's pending then or later. A long session, such as a month's permit on the plate, holds up other issuers' parking on the tag. Look through `GET /lines?hold=duplicate` before a write-off, and pass such lines on.
- **A loaded line can't be edited.** To mend a mistyped charge, load a refund of it and the right line, under a new reference, in one statement. If the refund comes first, it frees any duplicate, and the driver may pay the plate's price.
- **A clerk's link is final, and may be wrong.** It can be for more than the charge, or to another driver's if the refund names no loaded charge, so check it first. A refund that was loaded under another name for its issuer can't be linked, so withdraw it and load it again.
- **A refund can come back.** One that's loaded under a new reference is credited again, and one that was withdrawn is loaded again if its statement is. Leave those out of what you send. One that was absorbed is pending again if the reference that it names is later loaded as another refund, and can be absorbed again.
- **A dispute can't be rejected once its rental has been canceled and entered again.** Uphold it and then pass the line on, though the dispute will say that the driver won.
- **A session with two handovers, or a gap between its rentals, can't be shared.** It can only be absorbed.
- **A session with no end looks as if it took no time.** Only the hold `unknown_end` says otherwise, and any other hold hides that. Sessions that were loaded before that hold existed can be passed on with no clerk. Send the end whenever you know it.
- **Staff are trusted.** An admin can issue themselves a driver's token and sign for them, though the driver's own token then stops working. A clerk can charge up to a return time that the driver hasn't signed, and the driver can dispute that.
- **Writes take turns, so a long one holds up the rest** ([how long](#speed)). If about twenty are waiting, as at a change of shift, most reads wait too. Send long statements in smaller parts, or at a quiet time.
- **Plates that differ only in spaces or dashes count as one,** so a fleet can't have both B-AB 123 and BA-B 123.
- **Ids are serial numbers,** so a driver can tell roughly how many lines, rentals and disputes the fleet has.

## Settings
The server creates its own tables, and any number of copies can share a database. A build from before the hold `unknown_end` can't read a line that has it, so stop those when you upgrade.

| Setting | Default | Meaning |
|-|-|-|
| `DATABASE_URL` | | The Postgres to use |
| `ADMIN_TOKEN` | | The first admin's token, of 16 bytes or more |
| `HOST`, `PORT`, `HOSTS` | 127.0.0.1, 8080 | Where it listens, and the names that it answers to |
| `HANDOVER_MARGIN` | `15m` | An event this close to a handover goes to a clerk |
| `DUPLICATE_WINDOW` | `5m` | A plate's line and a tag's this close together may be one crossing |
| `FLEET_TIME_ZONE` | UTC | Where weeks run from Monday to Sunday, such as `America/New_York` |

## The API
NOTES.md has the rules that must always hold, and the smaller ones that this page leaves out.

Callers send a bearer token. An admin may do all that a clerk may. Where a route is for anyone, a driver gets only their own rows. Times are RFC 3339 with an offset, and have to be in the years 0 to 9999 in UTC. A week is named by its Monday's date. A list gives `items` and `next`, and takes `limit` and `after`. A write may have an `Idempotency-Key` header.

An error is a JSON object whose `error` is a message. Some also have a `code` for programs to test, such as `outside_rental`, or a `field` that names the bad input, and many have neither.

In this table, a `?` marks a field that may be left out.

| Route | Who | Body or query |
|-|-|-|
| `POST /accounts` | Admin | `name`, `role` (`driver`, `clerk` or `admin`) |
| `POST`, `DELETE /accounts/:id/token` | Admin | Replaces or revokes the account's token. Account 1's is `ADMIN_TOKEN`, so change that instead |
| `GET /accounts`, `GET /cars` | Clerk | |
| `POST /cars` | Clerk | `name` |
| `POST /fittings` | Clerk | Puts a plate or a tag on a car: `car_id`, `identifier`, `fitted_at`, `removed_at?` |
| `GET /fittings` | Clerk | `car_id?`, `identifier?` |
| `PUT /fittings/:id/removal` | Clerk | `at` |
| `DELETE /fittings/:id` | Clerk | For one that was recorded by mistake |
| `POST /rentals` | Clerk | `car_id`, `driver_id`, `picked_up_at`, `returned_at?` |
| `PUT /rentals/:id/return` | Clerk | `at` |
| `POST /rentals/:id/cancel` | Clerk | |
| `POST /rentals/:id/pickup/signature`, `…/return/signature` | Its driver | `at`, which has to be the time on the sheet |
| `GET /rentals`, `GET /rentals/:id` | Anyone | `car_id?`, `driver_id?`, `unsigned?` |
| `POST /statements` | Clerk | `issuer`, `statement`, and up to 2,000 `lines`. Send a longer one in parts |
| `GET /lines`, `GET /lines/:id` | Anyone | `status?`, `hold?`, `driver_id?`, `issuer?`, `statement?`, `reference?`, `identifier?` |
| `GET /lines/:id/evidence` | Clerk | Gives the car, its rentals and other lines near that time, and clerks' decisions |
| `POST /lines/:id/pass-on` | Clerk | `rental_id`, `note`, `separate_crossing?` |
| `POST /lines/:id/share` | Clerk | Passes a session on to both sides of a handover: `note`, `separate_crossing?` |
| `GET /shareable` | Clerk | Gives each pending `line` that can be shared and isn't a duplicate, and the `shares` that it would get. `issuer?`, `statement?` |
| `POST /lines/:id/absorb` | Clerk | `note` |
| `POST /write-offs` | Clerk | Absorbs the small pending charges, with their refunds: `before`, `up_to`, `note`, `issuer?`. Gives `lines` and `amount` |
| `POST /lines/:id/link` | Clerk | Ties a refund to its charge: `charge_id`, `note` |
| `POST /lines/:id/withdraw` | Admin | Takes out a refund that isn't linked to a charge: `note` |
| `GET /withdrawals` | Clerk | Gives each one's `line_id`, `statement`, `details`, `withdrawn_by`, `withdrawn_at` and `note` |
| `POST /lines/:id/dispute` | Its driver, or either if it's shared | `reason` |
| `GET /disputes` | Anyone | `status?` (`open`, `upheld` or `rejected`), `line_id?` |
| `POST /disputes/:id/uphold`, `…/reject` | Clerk | `answer`, and to reject, `separate_crossing?` |
| `GET /bills` | Anyone | `driver_id?`, `week?` |
| `GET /drivers/:id/bills/:week` | Anyone | Gives the bill's entries |
| `POST /weeks/:week/issue` | Clerk | Makes the bills final, for a week that has ended and those before it |
| `GET /unrecovered` | Clerk | `issuer?`, `statement?` |
| `GET /healthz` | No token | |

A statement's line has `reference`, `kind` (`toll`, `parking` or `charging`), `identifier`, `place`, `starts_at`, `ends_at?` and `amount`. A refund has a negative amount, and its charge's reference in `refund_of?`.

A line's `status` is `pending`, `passed_on`, `disputed` or `absorbed`. If it's pending, `hold` says why:

| Hold | Why |
|-|-|
| `unknown_identifier` | No car had the plate or the tag then |
| `near_handover`, `near_fitting_change` | The car changed drivers, or the plate or the tag changed cars, within the margin |
| `no_rental`, `unsigned_pickup`, `not_returned`, `unsigned_return` | The paperwork is missing. The line is matched again when it comes |
| `duplicate` | It looks like the same crossing as the line in `duplicate_of` |
| `approval_ended` | A clerk had approved it, and its return or removal was then moved to within the margin, or it could no longer be shared. Its paperwork leaves no doubt now, but a clerk has to pass it on again |
| `unknown_end` | It's a charge for parking or charging that came with no `ends_at`, and nothing else holds it |
| `unknown_charge`, `other_identifier`, `exceeds_charge` | It's a refund whose charge isn't loaded, is under another plate or tag, or has less than that left to refund |

**If an issuer gives only starts,** each of its charges for parking or charging waits for a clerk, since it may have run past a handover. In every other way it's judged by its start, which is also shown as its `ends_at`. So a clerk may pass it on in full to the rental that covers the start, absorb it or write it off, but can't share it. It's compared with other lines by its start alone, too. An `ends_at` that's equal to the start counts as known. Tolls and refunds need none, though they may give one.

## Sharing
A clerk may share a charge for parking or charging that spends some time in each of two rentals of the car, and none outside them. The second has to begin exactly when the first ends. Both have to be returned and have signed pick-ups, and one fitting of the plate or tag has to cover the session. Anything else gets 409 `not_shareable`. In other ways it's like passing on, and the evidence lists it as `share` or `share_as_separate`, with a `rental_id` and a `later_rental_id`.

**Shares go by time, and not by energy.** The later rental's is the amount times its fraction of the session's time, rounded toward zero to the cent, and the earlier rental has the rest. Refunds are divided so that each driver bears what that rule gives for what's left of the charge.

The line is `passed_on`. In place of `rental_id` and `driver_id`, its `standing` has `shares`, earlier first, each with `rental_id`, `driver_id` and `amount`, and so do its refunds. A driver sees only their own, and finds nothing by filtering on the other's id.

- **Disputes.** Either driver's dispute takes the whole line off both bills, and meanwhile the other's gets 409 `disputed`. Upholding it absorbs the line. Rejecting it bills both again, or gets 409 `outside_rental` if the line can no longer be shared between those same rentals.
- **Paperwork.** Both drivers are credited if the line could no longer be shared between its rentals, or if the later return or the removal is moved to within the margin of it. It's then held until a clerk decides. A disputed line is left for its ruling.

## Double billings
Two charges of one kind, for one car, are one crossing if any of these is true:
- They differ in identifier or in issuer, and start at most 60 seconds apart (or the window, if that's shorter), whatever their places and amounts.
- They differ in identifier, and either they start within the window or each starts before the other ends, unless one issuer gives them different places.
- They have the same identifier, start and amount, unless one issuer gives them different places.

One of the two is held as a `duplicate`, whatever held it before, and whichever was loaded or decided first. So if a clerk passes on, shares or absorbs the duplicate while the other is pending, that one becomes the duplicate. NOTES.md says which of the two keeps its place.

A duplicate is freed if the other is refunded in full, unless that's disputed or was absorbed by an upheld dispute. Such a line also goes on holding up its duplicates on the disputed rental's car if its plate or tag is taken off that car. A charge for 0.00 holds up its duplicates like any other, and counts as refunded in full only if it has a refund.

A charge is a *copy* if one that was loaded earlier, from another issuer, has the same reference, kind, identifier, start and amount. Refunding the earlier one in full doesn't free its copy, whenever that's loaded. It stays held as a `duplicate`, and a clerk may then pass it on without `separate_crossing`. **That only covers copies.** If a statement is loaded again with other references, or a line differs in its identifier, start or amount, the second line is freed by the refund, and the driver pays it.

These pairs aren't taken for one crossing, so the driver pays both lines:
- One issuer bills one plate or tag twice, with a different start, amount or place.
- Two issuers bill one plate or tag with starts over 60 seconds apart, even for sessions that overlap.
- One issuer bills the plate and the tag under two names for a place, with starts over 60 seconds apart.
- The plate's line and the tag's start further apart than the window, and don't overlap.
- The lines are of different kinds, or the fittings don't put both on one car when they start and neither was disputed there.

Two lines that were both on bills before they counted as one crossing stay there, and can be disputed and refunded.

## Refunds
A refund that's linked to a charge goes to whoever bears that. For one that isn't, a clerk gets 409 `follows_charge` on:
- linking it to another charge or absorbing it, while the charge that it names is loaded and has anything left to refund;
- absorbing it when it names no loaded charge, while a charge with its issuer, identifier and start time is passed on or disputed and has anything left to refund.

Other refunds that name no loaded charge are left to the clerk's judgment. They may be absorbed, or linked to any of the issuer's charges.

An admin may withdraw a refund that isn't linked, whether it's pending or absorbed. Any other line gets 409 `not_withdrawable`. A withdrawn line is in no list of lines or total, its id gets 404, and its reference can be loaded again.

## Write-offs
A write-off absorbs the pending charges that ended earlier than `before` and are for at most `up_to` (0.00 to 1,000,000.00), whatever their holds. With `issuer`, it takes only that issuer's. The reply says how many `lines` became absorbed, and their `amount`, with their signs. Each has an `absorb` in its evidence, and a clerk can still pass a charge on or share it. A line that's left pending becomes a `duplicate` if its crossing's other line was written off. Lines that are loaded afterwards are matched as usual.

Refunds still go to whoever bears their charge:
- A linked refund is written off just when its charge is, whatever its own time and amount, and counts in the reply.
- One that isn't linked stays pending, and isn't in the reply. A clerk may link it or absorb it by hand (Refunds, above).

## The fine print on what's proved
**These are proved of the functions that decide,** for whatever rentals, lines and totals they're given. Finding those in the database, and saving the answer, is only tested. Here a rental is *signed* once its pick-up sheet is, so a clerk may charge up to a return time that the driver hasn't signed. A charge is *beyond doubt* if it's within a rental with both sheets signed, and more than the margin from every handover and from the fitting or removal of its plate or tag.

Who pays:
- A charge is passed on to one driver, even by a clerk, only if all of it is within their signed rental of the car that had the plate or the tag. Two rentals that don't overlap can't both qualify.
- Without a clerk, a charge is passed on just when it's beyond doubt, repeats no other line, hasn't lost a clerk's approval or sharing, and isn't recorded as having an unknown end. So an issuer's clock that's wrong by up to the margin can't get the wrong driver charged, unless a clerk passes the line on. Recording an unknown end as a line is loaded is only tested.
- When its paperwork changes, a charge stays with its one driver just when it's still within their signed rental, and is either approved by a clerk or still beyond doubt. When an approval begins and ends, and whether a shared line stays shared, aren't proved.
- A line is shared only by a clerk, and just when Sharing, above, allows it and it isn't refused as a duplicate. Each moment of it is then within the signed rental that pays for it, and the shares go by time. A disputed one goes back only to the same two rentals.
- Of the lines that `GET /shareable` tries, it offers just those that can be shared and repeat no other, with those same shares.
- When a line is matched and held, its `hold` is true of it, as the table above has it, provided that the right fitting and rentals were found. So is that of a refund that isn't linked.

Double billings:
- Two lines are one crossing just when Double billings, above, says that they are. Comparing how places are spelled is only tested.
- If a crossing has a line that's passed on, disputed or absorbed, another isn't passed on without a clerk. If a driver is paying for the first or disputing it, the clerk also has to say that it's a separate crossing.
- If a crossing's two lines are both pending when they're matched, exactly one is held as the duplicate. A line is never held as the duplicate of a separate crossing.

The rules on double billings have two gaps:
- Which lines count is only tested. One that's refunded in full is left out, unless it's disputed or was let off or the other is its copy, and then a clerk needn't call its duplicate separate.
- Finding the held lines that become duplicates when another line is loaded or moves is only tested.

Money:
- When a line moves, what's posted to each driver is exactly the change in what they owe, which is all of the line, their shares of it or nothing. Together, the drivers owe exactly all of it or none.
- A refund is linked without a clerk just when the charge that it names has the same plate or tag, and that much left to refund.
- A linked refund gets its charge's status and drivers. If the charge is shared, each driver is left with their share of what remains, and neither's part goes up. Adding up the earlier refunds isn't proved.
- The report's totals add up: what's paid is what's passed on, pending, disputed and absorbed.

**These are proved of the routes.** They trust that sign-in found the right account.
- No route changes a line's standing or posts to a bill without first taking the lock by which writes take turns. That the lock works is only tested.
- A write-off posts nothing to any bill.
- Only a rental's driver can change its signatures, and nobody can change its car, its driver, its pick-up time or a signed return time. That each route acts as its caller and saves just that change, and that a new rental is unsigned, are only tested.

**The server checks on every call** that each line, rental, dispute, bill and bill entry that a driver reads is their own, and so is a line that they dispute. It's proved that those handlers can't succeed otherwise, but only because they test each row that the database returns. It's also proved that a shared line is shown to a driver with no share that names another driver.

**The database checks these at every commit:**
- A charge that's passed on is within a signed rental, or if it's shared, two that meet. The bills hold all of it, and each driver has just their own part.
- A line is shared only if a clerk has shared it between those two rentals. After its refunds, each driver bears their time's part of it, and no refund raises either one's.
- A line for more than 0.00 isn't passed on while another for the same crossing is, unless one has been refunded in full or a clerk has called it separate. This check only sees through the spelling of places that are in plain ASCII.
- Unless a clerk has approved it, a charge isn't passed on with an unsigned return or within the margin, and isn't left so when a removal is recorded. Approved or not, it doesn't stay passed on when its return or removal is moved to within the margin. This check and the one above go by the settings of the copy that writes.
- A session whose end is unknown isn't passed on unless a clerk has passed it on under that rental.
- A linked refund stands where its charge does, and stays linked.
- Only a refund that has no charge, and has never been on a bill, can be withdrawn.
- An issued bill, a loaded line's details, a signature and a signed sheet's time don't change.
- A car has one driver at a time and a tag one car, and an issuer's reference is loaded once.

**These are only tested:**
- That matching finds all of the facts, up to the last microsecond of the margin and the window, and that a change to the paperwork matches the right lines again, and does no work for those at other times.
- Which refunds a clerk may link or absorb, and which pending lines `GET /shareable` tries and how it pages them.
- Which lines a write-off takes, that it changes no others except to mark them as duplicates, and that its reply agrees with the report.
- Which week a line is billed in, disputes, which role may call which route, and races, crashes and lost replies.
- That no reply to a driver depends on another's lines, rentals or disputes, on pending lines or on clerks' notes. Of a shared line, they do see its whole amount and whether it's disputed.

Random histories, with two cars and two issuers, move plates and tags, mend and sign sheets late, share sessions, load copies, charges for 0.00 and sessions with no end, link and withdraw refunds, rule on disputes, write lines off and issue weeks. After each step, every line and bill is checked against the test's own copy of the paperwork.

## Speed
test/largest_statement.py sends the largest statements through two copies of the built server. One of 2,000 charges takes about 3 s, and one of 2,000 refunds that each free a duplicate about 8 s, during which other writes wait. Lines that are all at one instant, or all overlap, are each compared with the rest, so 2,000 of those on one car take about 30 s. Any write takes about 1 ms more for each held line that it marks as a duplicate, or 8 ms if there are 2,000 at one instant. A change to a fitting or a rental takes 1 to 3 ms for each line that it moves, and has 10 minutes. Meanwhile other such changes and write-offs wait, as many as there are database connections for. A statement gets a 503 after 2 minutes and any other write after 30 s, and can be sent again.

test/largest_sharing.py lists, shares and refunds 2,000 sessions. `GET /shareable` takes 1 to 2 ms for each line that it checks, which is those that it lists and any on the way that turn out to be duplicates. It holds up no write, and has 2 minutes.

test/largest_write_off.py writes off 20,000 lines in one call, which leaves 1,800 others as their duplicates. That takes 6 to 12 s, mostly in the database's own checks, and other writes wait meanwhile. It has 10 minutes.
