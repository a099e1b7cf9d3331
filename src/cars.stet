// Clerks record the fleet's cars, and which plates and tags were on each at what times.
import error
import json { Json }
import sql { Row }
import server/db { Page, Tx }
import server/http { Created }
import server/owned
import server/row
import server/row_ids { Id }
import server/verbs { Verbs }
import ./access { Cars, Clerk, ClerkInTurn, Fittings }
import ./identifier { Identifier }
import ./paperwork { Period }
import ./settlement/rematching
import ./times { Time }

pub fn add_routes(edit router: http.Router<Text>) {
  router.change("POST /cars", add_car)
  router.read("GET /cars", list_cars)
  router.read("GET /fittings", list_fittings)
  router.with(paperwork.limits, group => {
    group.change("POST /fittings", add_fitting)
    group.change("PUT /fittings/:id/removal", record_removal)
    group.change("DELETE /fittings/:id", delete_fitting)
  })
}

type Name = Text where 1 <= it.char_count() <= 100

data NewCar is Json { name: Name }
pub data Car is Json, Row { id: Id<Cars>, name: Text }

fn add_car(clerk: Clerk, edit tx: Tx, new: NewCar) -> Created<Car> {
  Created(
    row.required(
      tx.execute_one<Car>("insert into {access.cars(clerk)} (name) values ({new.name}) returning *")
    )
  )
}

fn list_cars(clerk: Clerk, paging: owned.Wanted<200>) -> Page<Car> {
  db.page<Car>(access.cars(clerk), "id", paging.page())
}

// A plate or a tag was on a car from `fitted_at` until just before `removed_at`.
pub data Fitting is Json, Row {
  id: Id<Fittings>,
  car_id: Id<Cars>,
  identifier: Identifier,
  fitted_at: Moment,
  removed_at: Moment?,
}

fn Fitting.period(self) -> Period { Period { since: @fitted_at, until: @removed_at } }

data NewFitting is Json {
  car_id: Id<Cars>,
  identifier: Identifier,
  fitted_at: Time,
  removed_at: Time? = none,
}

fn add_fitting(turn: ClerkInTurn, edit tx: Tx, new: NewFitting) -> Created<Fitting> {
  car = error.found(tx.find<Car>(access.cars(turn.clerk), new.car_id))
  if new.removed_at is some(removed_at) { check_order(new.fitted_at, removed_at) }
  fitting = row.required(tx.execute_one<Fitting>("""
    insert into {access.fittings(turn)} (car_id, identifier, fitted_at, removed_at)
    values ({car.id}, {new.identifier}, {new.fitted_at}, {new.removed_at}) returning *
    """))

  rematching.fitting_changed(edit tx, fitting, fitting.period())
  Created(fitting)
}

fn check_order(fitted_at: Moment, removed_at: Moment) {
  error.check(fitted_at < removed_at, "It has to be removed after it was fitted.", "bad_time")
}

data Filter is http.Query { car_id: Int? = none, identifier: Identifier? = none }

fn list_fittings(clerk: Clerk, filter: Filter, paging: owned.Wanted<200>) -> Page<Fitting> {
  var rows = access.fittings_to_read(clerk)
  if filter.car_id is some(id) { rows = rows.where("car_id = {id}") }
  if filter.identifier is some(wanted) { rows = rows.where("identifier = {wanted}") }
  db.page<Fitting>(rows, "id", paging.page())
}

data Removal is Json { at: Time }

fn record_removal(turn: ClerkInTurn, edit tx: Tx, id: Id<Fittings>, removal: Removal) -> Fitting {
  before = error.found(tx.find<Fitting>(access.fittings(turn), id))
  check_order(before.fitted_at, removal.at)
  after = Fitting { ..before, removed_at: removal.at }
  if after == before { return after }

  tx.save(access.fittings(turn), before, after)
  period = Period {
    since: min(removal.at, before.removed_at else removal.at),
    until: paperwork.later_end(before.removed_at, removal.at),
  }

  rematching.fitting_changed(edit tx, before, period, new_removal: removal.at)
  after
}

// For a fitting that was recorded by mistake.
fn delete_fitting(turn: ClerkInTurn, edit tx: Tx, id: Id<Fittings>) {
  fitting = error.found(tx.find<Fitting>(access.fittings(turn), id))
  tx.delete(access.fittings(turn), fitting)
  rematching.fitting_changed(edit tx, fitting, fitting.period())
}
