// Each of these plays a scene with a secret and without it, and fails if any route tells a driver
// anything different, even by a count, a page or a refusal.
import json
import keys
import server/scenarios
import server/two_worlds
import ./scenes { Fleet, Person, add_person, feb, refund, session, small_fleet, toll, with_server }

with scenarios, Keys, keys.KeyChecks = scenes.test_keys()

// Each driver has lines and a bill, and Bo has a sheet left to sign.
fn busy_fleet() -> Fleet {
  fleet = small_fleet()
  _ = fleet.cy.write_rental(fleet.car, fleet.bo, feb("12T06:00"), feb("12T18:00"))
  _ = fleet.cy.load([
    toll("morning", "10T08:00"),
    toll("noon", "10T12:00"),
    toll("close", "10T17:59"),
    toll("night", "10T23:00"),
  ])
  fleet
}

fn pages_about(driver: Int) -> List<Text> {
  [
    "/lines?limit=1",
    "/lines?status=pending",
    "/lines?driver_id={driver}",
    "/rentals?limit=1",
    "/rentals?driver_id={driver}",
    "/bills?limit=1",
    "/bills?driver_id={driver}",
    "/drivers/{driver}/bills/2027-03-01",
    "/disputes?limit=1",
  ]
}

test "a driver can't tell that another has been charged or refunded" {
  set_time_limit(5m)
  two_worlds.run(with_server, worlds => {
    fleet = busy_fleet()
    _ = worlds.secretly(owner: fleet.ann.client, outsiders: [fleet.bo.client], () => {
      fleet.cy.load([toll("secret", "10T14:00"), refund("back", "noon", 1)])
    })

    worlds.also_get(pages_about(fleet.ann.id))
  })
}

// Ids are serial numbers, so a driver can tell how many disputes there have been.
test "a driver can't tell what another has disputed" {
  set_time_limit(5m)
  two_worlds.run(with_server, worlds => {
    fleet = busy_fleet()
    (ann, morning, noon) = (fleet.ann.client, fleet.line("morning").id, fleet.line("noon").id)
    _ = worlds.secretly_either(
      owner: ann,
      outsiders: [fleet.bo.client],
      () => ann.post("/lines/{morning}/dispute", `{"reason":"I was asleep"}`),
      () => ann.post("/lines/{noon}/dispute", `{"reason":"I was at lunch"}`),
    )
    worlds.also_get(pages_about(fleet.ann.id))
  })
}

test "a driver can't tell who has the car now, or who got a line that was taken off them" {
  set_time_limit(5m)
  two_worlds.run(with_server, worlds => {
    fleet = busy_fleet()
    _ = fleet.cy.client.post("/rentals/{fleet.bos}/cancel", "")
    _ = worlds.secretly(owner: fleet.ann.client, outsiders: [fleet.bo.client], () => {
      id = fleet.cy.rent_out(fleet.car, fleet.ann, feb("10T18:00"), feb("11T06:00"))
      fleet.ann.client.get("/rentals/{id}")
    })

    worlds.also_get(pages_about(fleet.ann.id) + pages_about(fleet.bo.id))
  })
}

test "no driver can tell what's pending, or what a clerk has noted" {
  set_time_limit(5m)
  two_worlds.run(with_server, worlds => {
    fleet = busy_fleet()
    (cy, close) = (fleet.cy, fleet.line("close").id)
    _ = fleet.pass_on("close", fleet.anns)
    _ = worlds.secretly(owner: cy.client, outsiders: [fleet.ann.client, fleet.bo.client], () => {
      body = json.object().put("rental_id", fleet.anns).put("note", "She often speeds")
      _ = cy.client.post("/lines/{close}/pass-on", body.finish())
      cy.load([toll("secret", "10T17:58"), refund("slip", "noon", 5)])
    })

    // The test finds no arguments for these by itself. The secret refund is line 6.
    for driver in [fleet.ann.client, fleet.bo.client] {
      _ = driver.post("/lines/6/link", `{"charge_id":2,"note":"It's mine"}`)
      _ = driver.post("/lines/5/share", `{"note":"Half is mine"}`)
      _ = driver.post("/weeks/2027-02-22/issue", "")
    }

    worlds.also_get(pages_about(fleet.ann.id))
  })
}

test "a driver can't tell who has the other share of their line, or under which rental" {
  set_time_limit(5m)
  two_worlds.run(with_server, worlds => {
    fleet = small_fleet()
    (cy, di) = (fleet.cy, add_person("di", "driver"))
    _ = cy.client.post("/rentals/{fleet.bos}/cancel", "")
    _ = cy.load([session("c"), session("c").refund("r", 1)])
    _ = worlds.secretly_either(
      owner: cy.client,
      outsiders: [fleet.ann.client],
      () => fleet.share_with(fleet.bo),
      () => fleet.share_with(di),
    )
    fleet.ann.try_clerks_routes()
    worlds.also_get(pages_about(fleet.ann.id) + pages_about(fleet.bo.id) + pages_about(di.id))
  })
}

fn Fleet.share_with(self, driver: Person) -> scenarios.Reply {
  _ = @cy.rent_out(@car, driver, feb("10T18:00"), feb("11T06:00"))
  @share("c")
}

// The test finds no arguments for these by itself.
fn Person.try_clerks_routes(self) {
  _ = @client.post("/weeks/2027-02-22/issue", "")
  _ = @client.post("/lines/1/pass-on", `{"rental_id":1,"note":"It's mine"}`)
  _ = @client.post("/lines/2/link", `{"charge_id":1,"note":"It's mine"}`)
  _ = @rule_on(1, "reject")
}

test "a driver can't tell what the other has said in disputing their shared line" {
  set_time_limit(5m)
  two_worlds.run(with_server, worlds => {
    fleet = small_fleet()
    _ = fleet.cy.load([session("c"), session("c").refund("r", 1)])
    _ = fleet.share("c")
    _ = worlds.secretly_either(
      owner: fleet.bo.client,
      outsiders: [fleet.ann.client],
      () => fleet.bo.client.post("/lines/1/dispute", `{"reason":"She left it plugged in"}`),
      () => fleet.bo.client.post("/lines/1/dispute", `{"reason":"I was at lunch"}`),
    )
    fleet.ann.try_clerks_routes()
    worlds.also_get(pages_about(fleet.bo.id) + ["/disputes?line_id=1"])
  })
}
