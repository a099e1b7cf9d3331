// Puts the rules together, to say where a charge should stand. Nothing here uses the database.
import server/row_ids { Id }
import ./access { Rentals }
import ./cars { Fitting }
import ./duplicates { Neighbor }
import ./ledger { Standing }
import ./lines { Line }
import ./matching
import ./policy { Policy }
import ./rentals { Rental }
import ./sharing

// What's known about the time of a charge.
pub data Facts {
  fitting: Fitting? = none,    // Which car had the plate or the tag.
  rentals: List<Rental> = [],  // That car's rentals, within the handover margin.
  neighbors: List<Neighbor> = [],
}

// Where a charge stands if no clerk has a say.
pub fn automatically(charge: Line, facts: Facts, fleet: Policy) -> Standing {
  spec event = charge.event()
  spec margin = fleet.handover_margin
  spec is_clear = every rental in facts.rentals {
    matching.is_clear_of_handovers(event, rental, margin)
  }

  // A shared line is only matched again once it can't stay shared, which ends its approval.
  spec has_lost_approval =
    charge.standing.has_approval_ended or charge.standing.later_rental_id is not none

  spec is_beyond_doubt = is_clear
    and not is_a_repeat(charge, facts, fleet)
    and facts.fitting is some(fitting)
    and any rental in facts.rentals { matching.is_beyond_doubt(event, fitting, rental, margin) }

  claim result.status is :pending | :passed_on
  claim not result.is_shared()
  claim if result.status == :passed_on {
    facts.fitting is some(fitting) and any rental in facts.rentals {
      is_under(result, rental) and matching.is_beyond_doubt(event, fitting, rental, margin)
    }
  }

  // It's passed on just when it's beyond doubt, so no such line is left for a clerk, unless its
  // approval has ended or its end is unknown. Then it waits for one however often it's matched.
  claim (result.status == :passed_on)
    == (is_beyond_doubt and not has_lost_approval and not charge.is_end_unknown)
  claim (result.hold == :approval_ended) == (is_beyond_doubt and has_lost_approval)
  claim (result.hold == :unknown_end)
    == (is_beyond_doubt and not has_lost_approval and charge.is_end_unknown)
  claim result.has_approval_ended == has_lost_approval

  // Nobody is charged for a session that may have run on into another driver's time.
  claim if charge.is_end_unknown { result.status == :pending }

  // Nobody is charged for a crossing that they're paying for, disputing or were let off.
  claim every other in facts.neighbors {
    if other.line.standing.status is :passed_on | :disputed | :absorbed
        and duplicates.is_one_crossing(other.line.details, charge.details, fleet.duplicate_window) {
      result.status == :pending
    }
  }

  // It's held as a duplicate just when it repeats another line, and it names such a line.
  claim (result.hold == :duplicate) == is_a_repeat(charge, facts, fleet)
  claim if result.hold == :duplicate {
    any other in facts.neighbors {
      result.duplicate_of == other.line.id
        and duplicates.repeats(charge, other.line, fleet.duplicate_window)
    }
  } else {
    result.duplicate_of is none
  }

  // Any other hold gives a true reason too.
  claim if result.hold is some(reason)
      and reason is not :duplicate | :approval_ended | :unknown_end
      and matching.are_about(event, facts.fitting, facts.rentals)
      and margin >= 0s {
    matching.is_true_reason(reason, event, facts.fitting, facts.rentals, margin)
  }

  has_approval_ended = charge.standing.has_approval_ended or charge.standing.is_shared()
  if duplicates.original_of(charge, facts.neighbors, fleet.duplicate_window) is some(original) {
    return Standing {
      status: :pending,
      hold: :duplicate,
      duplicate_of: original.line.id,
      has_approval_ended,
    }
  }

  match matching.judge(charge.event(), facts.fitting, facts.rentals, fleet.handover_margin) {
    :charge(_) if has_approval_ended => ledger.approval_ended()
    :charge(_) if charge.is_end_unknown => ledger.pending(:unknown_end)
    :charge(rental) => ledger.passed_on(rental)
    :hold(reason) => Standing { ..ledger.pending(reason), has_approval_ended }
  }
}

pub type Refusal = outside_rental | not_shareable | duplicate

// Where a charge stands if a clerk passes it on. They may overrule a doubt, but not the sheets.
pub fn by_clerk(
  charge: Line,
  facts: Facts,
  fleet: Policy,
  rental_id: Id<Rentals>,
  is_separate_crossing: Bool,
) -> Standing {
  spec is_within = facts.fitting is some(fitting) and any rental in facts.rentals {
    rental.id == rental_id and matching.is_within_signed_rental(charge.event(), fitting, rental)
  }

  claim succeeds
    == (is_within and (is_separate_crossing or not is_on_a_driver_already(charge, facts, fleet)))
  claim if succeeds {
    result.status == :passed_on and facts.fitting is some(fitting) and any rental in facts.rentals {
      rental.id == rental_id
        and is_under(result, rental)
        and matching.is_within_signed_rental(charge.event(), fitting, rental)
    }
  }

  fitted = facts.fitting else fail Refusal.outside_rental
  chosen = facts.rentals.first_where(
    each => each.id == rental_id and matching.may_charge(each, fitted, charge.event())
  ) else fail Refusal.outside_rental
  if is_charged_already(charge, facts, fleet) and not is_separate_crossing {
    fail Refusal.duplicate
  }

  ledger.passed_on(chosen)
}

fn is_charged_already(charge: Line, facts: Facts, fleet: Policy) -> Bool {
  claim result == is_on_a_driver_already(charge, facts, fleet)

  facts.neighbors.any(other => {
    other.line.standing.driver_id is not none
      and not other.is_refunded_in_full
      and duplicates.is_same_crossing(other.line.details, charge.details, fleet.duplicate_window)
  })
}

// Where a line would stand if it were shared, or none if it can't be. One that's disputed can only
// go back to the rentals that it came from.
fn if_shared(line: Line, facts: Facts) -> Standing? {
  claim (result is not none) == can_be_shared(line, facts)
  claim if result is some(standing) { is_shared_fairly(standing, line, facts) }

  fitted = try facts.fitting
  for earlier in facts.rentals {
    if earlier.picked_up_at > line.details.starts_at { continue }
    later = facts.rentals.first_where(each => {
      is_same_pair =
        line.standing.rental_id == earlier.id and line.standing.later_rental_id == each.id
      (line.standing.status != :disputed or is_same_pair)
        and sharing.may_share(line, fitted, earlier, each)
    }) else continue

    amount = sharing.later_share(line.details.amount, line.event(), later.picked_up_at)
    return ledger.shared(earlier, later, amount)
  }

  none
}

// Where a line stands if a clerk shares it, or rejects a dispute of it while it was shared.
pub fn shared_by_clerk(
  line: Line,
  facts: Facts,
  fleet: Policy,
  is_separate_crossing: Bool,
) -> Standing {
  spec is_no_repeat = is_separate_crossing or not is_on_a_driver_already(line, facts, fleet)

  claim succeeds == (can_be_shared(line, facts) and is_no_repeat)
  claim if succeeds { is_shared_fairly(result, line, facts) }

  standing = if_shared(line, facts) else {
    fail if line.standing.status == :disputed {
      Refusal.outside_rental
    } else {
      Refusal.not_shareable
    }
  }

  if is_charged_already(line, facts, fleet) and not is_separate_crossing { fail Refusal.duplicate }
  standing
}

// Where a line would stand if it were shared, or none if it can't be or it repeats another.
pub fn offer_to_share(line: Line, facts: Facts, fleet: Policy) -> Standing? {
  claim (result is not none) == (can_be_shared(line, facts) and not is_a_repeat(line, facts, fleet))
  claim if result is some(standing) { is_shared_fairly(standing, line, facts) }

  // A clerk who takes up the offer isn't refused, and charges nobody twice.
  claim if result is not none { not is_on_a_driver_already(line, facts, fleet) }

  if duplicates.original_of(line, facts.neighbors, fleet.duplicate_window) is not none {
    return none
  }

  if_shared(line, facts)
}

// Says whether a charge that was passed on under a rental stays there, now that the facts have
// changed. `is_approved` says that a clerk has passed it on under that rental.
pub fn stays(
  charge: Line,
  fitting: Fitting?,
  rental: Rental,
  is_approved: Bool,
  fleet: Policy,
) -> Bool {
  claim result
    == (fitting is some(fitted)
      and if is_approved {
        matching.is_within_signed_rental(charge.event(), fitted, rental)
      } else {
        matching.is_beyond_doubt(charge.event(), fitted, rental, fleet.handover_margin)
      })

  fitted = fitting else return false
  if is_approved { return matching.may_charge(rental, fitted, charge.event()) }
  matching.judge(charge.event(), fitted, [rental], fleet.handover_margin) is :charge(_)
}

spec fn is_under(standing: Standing, rental: Rental) -> Bool {
  standing.rental_id == rental.id
    and standing.driver_id == rental.driver_id
    and not standing.is_shared()
}

spec fn may_go_to(line: Line, fitting: Fitting, earlier: Rental, later: Rental) -> Bool {
  sharing.is_shareable(line, fitting, earlier, later)
    and if line.standing.status == :disputed {
      line.standing.rental_id == earlier.id and line.standing.later_rental_id == later.id
    }
}

spec fn can_be_shared(line: Line, facts: Facts) -> Bool {
  facts.fitting is some(fitting) and any earlier in facts.rentals {
    any later in facts.rentals { may_go_to(line, fitting, earlier, later) }
  }
}

// It's passed on to the drivers of two rentals that may share it, and divided by their time.
spec fn is_shared_fairly(standing: Standing, line: Line, facts: Facts) -> Bool {
  fitting = facts.fitting else return false
  share = standing.later_amount else return false
  standing.status == :passed_on and any earlier in facts.rentals {
    any later in facts.rentals {
      may_go_to(line, fitting, earlier, later)
        and standing.rental_id == earlier.id
        and standing.driver_id == earlier.driver_id
        and standing.later_rental_id == later.id
        and standing.later_driver_id == later.driver_id
        and standing.handover_at == later.picked_up_at
        and sharing.is_later_share(
          share.units,
          line.details.amount.units,
          line.event(),
          later.picked_up_at,
        )
    }
  }
}

// A driver has been charged for the same crossing on another line, even if they're disputing it,
// and some of that hasn't been refunded.
spec fn is_on_a_driver_already(charge: Line, facts: Facts, fleet: Policy) -> Bool {
  any other in facts.neighbors {
    other.line.standing.status is :passed_on | :disputed
      and not other.is_refunded_in_full
      and duplicates.is_one_crossing(other.line.details, charge.details, fleet.duplicate_window)
  }
}

spec fn is_a_repeat(charge: Line, facts: Facts, fleet: Policy) -> Bool {
  any other in facts.neighbors {
    duplicates.repeats(charge, other.line, fleet.duplicate_window)
  }
}
