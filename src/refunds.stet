// An issuer's refund is a line with a negative amount. Once it's linked to its charge, it stands
// wherever that does, so it goes to whoever bears the charge.
import sql { Row }
import ./ledger
import ./lines { Line, Money }
import ./matching { Hold }

// A charge, and how much of it hasn't been refunded.
pub data Refundable { charge: Line, amount_left: Money }
pub Refundable is Row

pub fn linked(refund: Line, charge: Line) -> Line {
  claim result.standing == charge.standing and result.charge_id == charge.id
  claim result.id == refund.id and result.details == refund.details

  Line { ..refund, charge_id: charge.id, standing: charge.standing }
}

fn held(refund: Line, hold: Hold) -> Line {
  Line { ..refund, charge_id: none, standing: ledger.pending(hold) }
}

// Links a refund to the charge that it names, or holds it if that looks like a slip.
pub fn automatically(refund: Line, named: Refundable?) -> Line {
  claim if named is some(found)
      and found.charge.details.identifier == refund.details.identifier
      and found.amount_left + refund.details.amount >= 0 {
    result == linked(refund, found.charge)
  } else {
    result.charge_id is none and result.standing.status == :pending
  }

  // Nobody is credited for a charge that wasn't theirs, or for more than they still bear of it.
  claim if result.standing.driver_id is some(driver) {
    named is some(found)
      and found.charge.standing.driver_id == driver
      and -result.details.amount <= found.amount_left
  }

  // One that isn't linked waits with the true reason.
  claim if result.charge_id is none {
    match result.standing.hold {
      some(:unknown_charge) => named is none
      some(:other_identifier) =>
        named is some(found) and found.charge.details.identifier != refund.details.identifier
      some(:exceeds_charge) =>
        named is some(found) and found.amount_left + refund.details.amount < 0
      else => false
    }
  }

  original = named else return held(refund, :unknown_charge)
  Refundable { charge, amount_left } = original
  if charge.details.identifier != refund.details.identifier {
    return held(refund, :other_identifier)
  }

  if -refund.details.amount > amount_left { return held(refund, :exceeds_charge) }
  linked(refund, charge)
}
