import keys
import tasks
import server/scenarios
import ./scenes { add_person, at, feb, with_server }

with scenarios, Keys, keys.KeyChecks = scenes.test_keys()

test "only the driver signs, and only for the time on the sheet" {
  with_server(() => {
    (cy, ann, bo) =
      (add_person("cy", "clerk"), add_person("ann", "driver"), add_person("bo", "driver"))
    (since, until) = (feb("10T06:00"), feb("10T18:00"))
    id = cy.write_rental(cy.add_car("red"), ann, since).int_at("id")
    expect ann.client.get("/rentals?unsigned=true").int_at("items.size") == 1
    expect bo.client.get("/rentals").int_at("items.size") == 0
    expect bo.client.get("/rentals/{id}").status() == 404

    for other in [cy, bo] { expect other.sign(id, "pickup", since).status() == 404 }
    expect ann.sign(id, "return", until).text_at("code") == "unsigned_pickup"
    expect ann.sign(id, "pickup", until).text_at("code") == "wrong_time"
    expect ann.sign(id, "pickup", since).status() == 200
    expect ann.sign(id, "return", until).text_at("code") == "wrong_time"
    expect ann.client.get("/rentals?unsigned=true").int_at("items.size") == 0

    // A clerk can mend the return sheet until it's signed.
    expect ann.client.put("/rentals/{id}/return", at(until)).status() == 403
    expect cy.client.put("/rentals/{id}/return", at(feb("10T19:00"))).status() == 200
    expect cy.client.put("/rentals/{id}/return", at(until)).status() == 200
    expect ann.sign(id, "return", feb("10T19:00")).text_at("code") == "wrong_time"
    expect ann.sign(id, "return", until).status() == 200
    expect cy.client.put("/rentals/{id}/return", at(feb("10T19:00"))).status() == 409
  })
}

test "a driver can sign for the time that they're shown, however precise the clerk's was" {
  with_server(() => {
    (cy, ann) = (add_person("cy", "clerk"), add_person("ann", "driver"))
    rental = cy.write_rental(cy.add_car("red"), ann, "2027-02-10T06:00:00.123456789-05:00")
    expect ann.sign(rental.int_at("id"), "pickup", rental.text_at("picked_up_at")).status() == 200
  })
}

test "a car has one driver at a time, and canceling a rental frees it" {
  with_server(() => {
    (cy, ann) = (add_person("cy", "clerk"), add_person("ann", "driver"))
    red = cy.add_car("red")
    id = cy.rent_out(red, ann, feb("10T06:00"), feb("10T18:00"))
    expect cy.write_rental(red, ann, feb("10T17:59")).text_at("code") == "overlap"
    expect cy.write_rental(red, ann, feb("10T18:00")).status() == 201

    expect cy.client.post("/rentals/{id}/cancel", "").status() == 200
    expect ann.sign(id, "pickup", feb("10T06:00")).text_at("code") == "canceled"
    expect cy.write_rental(red, ann, feb("10T07:00"), feb("10T18:00")).status() == 201
  })
}

test "when two clerks rent out a car at once, only one succeeds" {
  with_server(() => {
    clerks = [add_person("cy", "clerk"), add_person("di", "clerk")]
    (ann, red) = (add_person("ann", "driver"), clerks[0].add_car("red"))
    statuses = tasks.map_index(2, i => clerks[i].write_rental(red, ann, feb("10T06:00")).status())
    expect statuses.sorted() == [201, 409]
  })
}

test "a rental is for a driver, runs forward and has already happened" {
  with_server(() => {
    (cy, ann) = (add_person("cy", "clerk"), add_person("ann", "driver"))
    (red, morning, tomorrow) = (cy.add_car("red"), feb("10T06:00"), "2027-03-02T09:00:00Z")
    expect cy.write_rental(red, cy, morning).text_at("code") == "not_a_driver"
    expect cy.write_rental(red, ann, morning, morning).text_at("code") == "bad_time"
    expect cy.write_rental(red, ann, morning, tomorrow).text_at("code") == "bad_time"
    expect cy.write_rental(red, ann, tomorrow).text_at("code") == "bad_time"
  })
}

test "a pick-up may be up to five minutes ahead of the server's clock" {
  with_server(() => {
    (cy, ann) = (add_person("cy", "clerk"), add_person("ann", "driver"))
    red = cy.add_car("red")
    refusal = cy.write_rental(red, ann, "{Clock.now() + 6m}")
    expect refusal.status() == 400 and refusal.text_at("code") == "bad_time"
    expect cy.write_rental(red, ann, "{Clock.now() + 4m}").status() == 201
  })
}
