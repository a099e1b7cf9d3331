// Writes take turns, so whatever one of them does, all the others wait for. These tests count a
// write's requests to the database, since a scene can't time it.
import json
import keys
import tasks
import server/scenarios { Reply, checkpoint, set_peer, wait }
import ./scenes { Fleet, SentLine, at, feb, feb_moment, session, small_fleet, toll, with_server }

with scenarios, Keys, keys.KeyChecks = scenes.test_keys()

fn cost_of(write: fn() -> Reply) -> Int {
  before = checkpoint().requests
  expect write().status() is 200 | 201 | 204
  checkpoint().requests - before
}

test "signing an old sheet again costs no more when the car has lines waiting" {
  with_server(() => {
    fleet = small_fleet()
    quiet = cost_of(() => fleet.ann.sign(fleet.anns, "pickup", feb("10T06:00")))
    _ = fleet.cy.load(List.filled_by(20, i => {
      SentLine { reference: "{i}", starts_at: "{feb_moment("20T00:00") + 1h * i}" }
    }))

    expect cost_of(() => fleet.ann.sign(fleet.anns, "pickup", feb("10T06:00"))) == quiet
  })
}

test "the list of sessions to share costs no more for the lines that can't be shared" {
  with_server(() => {
    fleet = small_fleet()
    _ = fleet.cy.load([session("c")])
    _ = fleet.cy.shareable()  // A statement costs more the first time that it's sent.
    quiet = cost_of(() => fleet.cy.client.get("/shareable"))
    _ = fleet.cy.load([
      toll("close", "10T17:59"),
      SentLine { ..session("short"), starts_at: feb("10T17:00"), ends_at: feb("10T18:00") },
      SentLine { ..session("last"), starts_at: feb("11T05:00"), ends_at: feb("11T07:00") },
    ])

    expect cost_of(() => fleet.cy.client.get("/shareable")) == quiet
  })
}

test "a write-off costs no more for many charges and their refunds than for one" {
  with_server(() => {
    fleet = small_fleet()
    costs = [1, 2, 30].map(count => {
      _ = fleet.cy.load(List.filled_by(count, i => "{count} {i}").flat_map(reference => {
        [toll(reference, "05T12:00"), scenes.refund("refund of {reference}", reference, 1)]
      }))

      cost_of(() => fleet.cy.write_off())
    })

    expect costs[2] == costs[1]  // A statement costs more the first time that it's sent.
    expect fleet.cy.client.get("/lines?status=pending").int_at("items.size") == 0
  })
}

test "settling a line costs no more for the held lines that can't be its duplicates" {
  with_server(() => {
    fleet = small_fleet()
    _ = fleet.cy.fit(fleet.cy.add_car("blue"), "tag:T2")
    _ = fleet.cy.load([toll("c", "10T17:50")])
    _ = fleet.absorb("c")  // A statement costs more the first time that it's sent.
    quiet = cost_of(() => fleet.absorb("c"))
    _ = fleet.cy.load([
      toll("back again", "10T17:51"),
      SentLine { ..toll("parked", "10T17:50"), kind: "parking", identifier: "tag:T1" },
      SentLine { ..toll("later", "10T17:56"), identifier: "tag:T1", place: "South Tunnel" },
      SentLine { ..toll("another car", "10T17:50"), identifier: "tag:T2" },
    ])

    expect cost_of(() => fleet.absorb("c")) == quiet
  })
}

// ## Every kind of write

// A car with a plate, a tag that it had for a day, and a rental on that day.
data Car { id: Int, name: Text, tag: Int, rental: Int }

// Each of these is about 12 February alone.
type Write =
  | add_rental
  | mend_return
  | sign_return
  | cancel
  | add_fitting
  | mend_removal
  | delete_fitting
  | load
  | sign_again
  | same_return
  | same_removal

fn Write.changes_nothing(self) -> Bool { self is :sign_again | :same_return | :same_removal }

fn fit_for_the_day(fleet: Fleet, car: Int, identifier: Str) -> Reply {
  body = json.object().put("car_id", car).put("identifier", identifier)
  span = body.put("fitted_at", feb("12T00:00")).put("removed_at", feb("13T00:00"))
  fleet.cy.client.post("/fittings", span.finish())
}

fn add_car(fleet: Fleet, name: Str) -> Car {
  (cy, id) = (fleet.cy, fleet.cy.add_car(name))
  _ = cy.fit(id, "plate:{name}")
  _ = cy.rent_out(id, fleet.bo, feb("20T00:00"), feb("21T00:00"))
  rental = cy.write_rental(id, fleet.ann, feb("12T06:00"), feb("12T18:00")).int_at("id")
  _ = fleet.ann.sign(rental, "pickup", feb("12T06:00"))
  tag = fit_for_the_day(fleet, id, "tag:{name}").int_at("id")
  _ = cy.fit(id, "tag:{name}", feb("19T00:00"))
  Car { id, name, tag, rental }
}

// Loads a line under each of the car's identifiers at each time, so some are duplicates.
fn Car.load(self, fleet: Fleet, times: [Text]) -> Reply {
  fleet.cy.load(
    times.flat_map(time => ["plate:{@name}", "tag:{@name}", "tag:new{@name}"].map(by => {
      SentLine { ..toll("{by} {time}", time), identifier: by }
    }))
  )
}

fn Car.perform(self, fleet: Fleet, write: Write) -> Reply {
  (cy, ann) = (fleet.cy, fleet.ann)
  match write {
    :add_rental => cy.write_rental(@id, ann, feb("12T19:00"), feb("12T23:00"))
    :mend_return => cy.client.put("/rentals/{@rental}/return", at(feb("12T19:00")))
    :sign_return => ann.sign(@rental, "return", feb("12T18:00"))
    :cancel => cy.client.post("/rentals/{@rental}/cancel", "")
    :add_fitting => fit_for_the_day(fleet, @id, "tag:new{@name}")
    :mend_removal => cy.record_removal(@tag, feb("12T20:00"))
    :delete_fitting => cy.delete_fitting(@tag)
    :load => @load(fleet, ["12T09:00"])
    :sign_again => ann.sign(@rental, "pickup", feb("12T06:00"))
    :same_return => cy.client.put("/rentals/{@rental}/return", at(feb("12T18:00")))
    :same_removal => cy.record_removal(@tag, feb("13T00:00"))
  }
}

test "a write costs no more for the lines that it can't affect" {
  write = each(Write.all)
  with_server(() => {
    fleet = small_fleet()
    (first, quiet, busy) = (add_car(fleet, "1"), add_car(fleet, "2"), add_car(fleet, "3"))
    _ = busy.load(fleet, ["05T12:00", "15T12:00", "20T12:00", "25T12:00"])
    if write.changes_nothing() { _ = busy.load(fleet, ["12T12:00", "12T23:55"]) }

    _ = first.perform(fleet, write)  // A statement costs more the first time that it's sent.
    expect cost_of(() => busy.perform(fleet, write)) == cost_of(() => quiet.perform(fleet, write))
  })
}

// ## Long histories
// A slow database stands in for years of lines, since a scene's work takes no time.

fn patient(take fleet: Fleet) -> Fleet {
  var waiting = fleet
  waiting.cy.client.timeout = 1h
  waiting.ann.client.timeout = 1h
  waiting
}

test "a tag can be fitted late, however many of its lines are waiting" {
  with_server(() => {
    fleet = patient(small_fleet())
    _ = fleet.cy.load(List.filled_by(40, i => {
      starts_at = "{feb_moment("10T07:00") + 10m * i}"
      SentLine { reference: "{i}", starts_at, identifier: "tag:T2" }
    }))

    set_peer("sql", :slow(500ms))
    expect fleet.cy.fit(fleet.car, "tag:T2").status() == 201
    expect fleet.ann.owes() == 180
  })
}

test "no write is cut short by the lines that it has to match, nor is a handover that waits" {
  write = each(Write.all.filter(each => not each.changes_nothing()))
  with_server(() => {
    fleet = patient(small_fleet())
    car = add_car(fleet, "1")
    _ = car.load(fleet, List.filled_by(15, i => "12T{(9 + i).zero_pad(2)}:30"))
    set_peer("sql", :slow(2s))
    statuses = tasks.map_index(2, i => {
      if i == 0 { return car.perform(fleet, write).status() }
      wait(15s)
      fleet.cy.write_rental(fleet.car, fleet.ann, feb("25T06:00")).status()
    })

    expect statuses[0] is 200 | 201 | 204
    expect statuses[1] == 201
  })
}
