// Puts the rules together, to say where a charge should stand. Nothing here uses the database.
import ./cars { Fitting }
import ./duplicates
import ./ledger { Standing }
import ./lines { Line }
import ./matching
import ./policy { Policy }
import ./rentals { Rental }

// What's known about the time of a charge.
pub data Facts {
  fitting: Fitting? = none,    // Which car had the plate or the tag.
  rentals: List<Rental> = [],  // That car's rentals, within the handover margin.
  neighbors: List<Line> = [],  // That car's other charges, within the duplicate window.
}

// Where a charge stands if no clerk has a say.
pub fn automatically(charge: Line, facts: Facts, fleet: Policy) -> Standing {
  claim result.status is :pending | :passed_on
  claim if result.status == :passed_on {
    facts.fitting is some(fitting) and any rental in facts.rentals {
      is_under(result, rental)
        and matching.is_beyond_doubt(charge.event(), fitting, rental, fleet.handover_margin)
    }
  }

  claim if is_on_a_driver_already(charge, facts, fleet) { result.status == :pending }

  if duplicates.original_of(charge, facts.neighbors, fleet.duplicate_window) is some(original) {
    return Standing { status: :pending, hold: :duplicate, duplicate_of: original.id }
  }

  match matching.judge(charge.event(), facts.fitting, facts.rentals, fleet.handover_margin) {
    :charge(rental) => ledger.passed_on(rental)
    :hold(reason) => ledger.pending(reason)
  }
}

spec fn is_under(standing: Standing, rental: Rental) -> Bool {
  standing.rental_id == rental.id and standing.driver_id == rental.driver_id
}

// A driver has been charged for the same crossing on another line, even if they're disputing it.
spec fn is_on_a_driver_already(charge: Line, facts: Facts, fleet: Policy) -> Bool {
  any other in facts.neighbors {
    other.standing.status is :passed_on | :disputed
      and duplicates.is_same_crossing(other.details, charge.details, fleet.duplicate_window)
  }
}
