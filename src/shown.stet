// A line as a reply shows it. The stored one can't be written as JSON, so no route can send it
// whole by mistake.
import json { Json }
import server/row_ids { Id }
import ./access { Accounts, Lines, Rentals, User }
import ./cars { Fitting }
import ./decide
import ./ledger { Status }
import ./lines { Details }
import ./matching { Hold }
import ./rentals { Rental }

pub data Standing is Json {
  status: Status,
  hold: Hold?,
  rental_id: Id<Rentals>?,
  driver_id: Id<Accounts>?,
  duplicate_of: Id<Lines>?,
}

pub data Line is Json {
  id: Id<Lines>,
  statement: Text,
  details: Details,
  standing: Standing,
  charge_id: Id<Lines>?,
}

pub Line is row_ids.Searchable { skip details }

// This is for clerks.
pub fn in_full(line: lines.Line) -> Line {
  lines.Line { id, statement, details, charge_id, .. } = line
  ledger.Standing { status, hold, rental_id, driver_id, duplicate_of, .. } = line.standing
  standing = Standing { status, hold, rental_id, driver_id, duplicate_of }
  Line { id, statement, details, standing, charge_id }
}

pub fn to(user: User, line: lines.Line) -> Line {
  claim if succeeds { may_see(user, result) }

  access.check_may_see(user, line.standing.driver_id)
  in_full(line)
}

pub spec fn may_see(user: User, line: Line) -> Bool {
  access.may_see(user, line.standing.driver_id)
}

pub data Facts is Json { fitting: Fitting?, rentals: List<Rental>, neighbors: List<Line> }

pub fn facts(found: decide.Facts) -> Facts {
  Facts { fitting: found.fitting, rentals: found.rentals, neighbors: found.neighbors.map(in_full) }
}
