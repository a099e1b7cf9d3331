// An issuer's refund is a line with a negative amount. Once it's linked to its charge, it stands
// wherever that does, so it goes to whoever bears the charge.
import sql { Row }
import ./holds { Hold }
import ./ledger { Standing }
import ./lines { Line, Money }
import ./sharing

// A charge, and how much of it hasn't been refunded.
pub data Refundable { charge: Line, amount_left: Money }
pub Refundable is Row

// A charge for 0.00 has nothing left from the start, so that alone doesn't make it refunded.
pub fn Refundable.is_refunded_in_full(self) -> Bool {
  @amount_left <= 0 and @amount_left < @charge.details.amount
}

// If the charge is shared, the refund is divided so that each driver is left with their share of
// what's left of it. `original.amount_left` doesn't count this refund yet.
pub fn linked(refund: Line, original: Refundable) -> Line {
  claim stands_with(result, original.charge) and result.charge_id == original.charge.id
  claim result.id == refund.id and result.details == refund.details
  claim if not original.charge.standing.is_shared() { result.standing == original.charge.standing }

  claim if original.charge.standing.handover_at is some(handover) {
    result.standing.later_amount is some(part)
      and sharing.is_later_share(
        sharing.later_share(original.amount_left, original.charge.event(), handover).units
          + part.units,
        original.amount_left.units + refund.details.amount.units,
        original.charge.event(),
        handover,
      )
  }

  // It never raises either driver's part, even if it's for more than is left.
  claim if refund.is_refund() and result.standing.later_amount is some(part) {
    refund.details.amount <= part <= 0
  }

  Refundable { charge, amount_left } = original
  later_amount = charge.standing.handover_at.map(handover => {
    sharing.later_share(amount_left + refund.details.amount, charge.event(), handover)
      - sharing.later_share(amount_left, charge.event(), handover)
  })

  Line { ..refund, charge_id: charge.id, standing: Standing { ..charge.standing, later_amount } }
}

// Returns a linked refund once its charge has moved. A dispute and its rejection leave it divided
// as it was, since refunds aren't always linked in the order that they're loaded.
pub fn following(refund: Line, moved: Refundable) -> Line {
  spec is_divided_alike = refund.standing.handover_at == moved.charge.standing.handover_at

  claim stands_with(result, moved.charge)
  claim result.id == refund.id and result.details == refund.details
  claim if is_divided_alike {
    result.standing.later_amount == refund.standing.later_amount
  } else {
    result == linked(refund, moved)
  }

  standing = moved.charge.standing
  if refund.standing.handover_at != standing.handover_at { return linked(refund, moved) }
  Line { ..refund, standing: Standing { ..standing, later_amount: refund.standing.later_amount } }
}

// It has the charge's status, hold, rentals and drivers.
spec fn stands_with(refund: Line, charge: Line) -> Bool {
  refund.standing.is_shared() == charge.standing.is_shared()
    and Standing { ..refund.standing, later_amount: charge.standing.later_amount }
      == charge.standing
}

fn held(refund: Line, hold: Hold) -> Line {
  Line { ..refund, charge_id: none, standing: ledger.pending(hold) }
}

// Links a refund to the charge that it names, or holds it if that looks like a slip.
pub fn automatically(refund: Line, named: Refundable?) -> Line {
  claim if named is some(found)
      and found.charge.details.identifier == refund.details.identifier
      and found.amount_left + refund.details.amount >= 0 {
    result == linked(refund, found)
  } else {
    result.charge_id is none and result.standing.status == :pending
  }

  // Nobody is credited for a charge that wasn't theirs, or for more than they still bear of it.
  claim if result.standing.driver_id is some(driver) {
    named is some(found)
      and found.charge.standing.driver_id == driver
      and -result.details.amount <= found.amount_left
  }

  // One that isn't linked waits with the true reason.
  claim if result.charge_id is none {
    match result.standing.hold {
      some(:unknown_charge) => named is none
      some(:other_identifier) =>
        named is some(found) and found.charge.details.identifier != refund.details.identifier
      some(:exceeds_charge) =>
        named is some(found) and found.amount_left + refund.details.amount < 0
      else => false
    }
  }

  original = named else return held(refund, :unknown_charge)
  Refundable { charge, amount_left } = original
  if charge.details.identifier != refund.details.identifier {
    return held(refund, :other_identifier)
  }

  if -refund.details.amount > amount_left { return held(refund, :exceeds_charge) }
  linked(refund, original)
}
