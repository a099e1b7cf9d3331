// A line as a reply shows it. The stored one can't be written as JSON, so no route can send it
// whole by mistake.
import json { Json }
import server/row_ids { Id }
import ./access { Accounts, Lines, Rentals, User }
import ./cars { Fitting }
import ./decide
import ./holds { Hold }
import ./ledger { Share, Status }
import ./lines { Details }
import ./rentals { Rental }

pub data Standing is Json {
  status: Status,
  hold: Hold?,
  rental_id: Id<Rentals>?,
  driver_id: Id<Accounts>?,
  shares: List<Share>?,  // A shared line has these in place of a rental and a driver.
  duplicate_of: Id<Lines>?,
}

pub data Line is Json {
  id: Id<Lines>,
  statement: Text,
  details: Details,
  standing: Standing,
  charge_id: Id<Lines>?,
}

pub Line is row_ids.Searchable { skip details }

// This is for clerks.
pub fn in_full(line: lines.Line) -> Line {
  lines.Line { id, statement, details, charge_id, .. } = line
  ledger.Standing { status, hold, rental_id, driver_id, duplicate_of, .. } = line.standing
  standing = if line.standing.is_shared() {
    shares = line.standing.shares(details.amount)
    Standing { status, hold, rental_id: none, driver_id: none, shares, duplicate_of }
  } else {
    Standing { status, hold, rental_id, driver_id, shares: none, duplicate_of }
  }

  Line { id, statement, details, standing, charge_id }
}

// A driver is shown only their own shares.
pub fn to(user: User, line: lines.Line) -> Line {
  claim if succeeds { may_see(user, result) }

  var seen = in_full(line)
  if edit seen.standing.shares is some(shares) {
    shares.retain(share => access.is_for(user, share.driver_id))
    access.check_may_see(user, shares.first()?.driver_id)
  } else {
    access.check_may_see(user, seen.standing.driver_id)
  }

  seen
}

// The line is theirs, and it names no other driver, rental or share.
pub spec fn may_see(user: User, line: Line) -> Bool {
  shares = line.standing.shares else return access.may_see(user, line.standing.driver_id)
  line.standing.rental_id is none
    and line.standing.driver_id is none
    and (user.staff is not none or not shares.is_empty())
    and every share in shares { access.may_see(user, share.driver_id) }
}

pub data Facts is Json { fitting: Fitting?, rentals: List<Rental>, neighbors: List<Line> }

pub fn facts(found: decide.Facts) -> Facts {
  neighbors = found.neighbors.map(other => in_full(other.line))
  Facts { fitting: found.fitting, rentals: found.rentals, neighbors }
}
