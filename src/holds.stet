// Why a line is waiting for a clerk.
import json { Json }
import sql { Row }

pub type Hold =
  // matching.judge gives these, for a doubt about who had the car.
  | unknown_identifier   // No car had the plate or the tag then.
  | near_fitting_change  // The plate or the tag was put on or taken off at about that time.
  | near_handover
  | no_rental
  | unsigned_pickup
  | not_returned  // The return sheet may just not have been entered yet.
  | unsigned_return
  // decide.automatically adds these.
  | duplicate
  | approval_ended  // Its paperwork leaves no doubt.
  | unknown_end     // It's a session that came with no end, and nothing else holds it.
  // refunds.automatically gives these, for a refund that isn't linked to a charge.
  | unknown_charge
  | other_identifier
  | exceeds_charge

pub Hold is Json
pub Hold is Row
