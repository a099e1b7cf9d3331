import keys
import server/scenarios
import ./scenes { add_person, feb, with_server }

with scenarios, Keys, keys.KeyChecks = scenes.test_keys()

test "a tag is on one car at a time, however it's spelled" {
  with_server(() => {
    cy = add_person("cy", "clerk")
    (red, blue) = (cy.add_car("red"), cy.add_car("blue"))
    first = cy.fit(red, "tag:t-1").int_at("id")
    expect cy.fit(blue, "tag:T 1", feb("10T12:00")).text_at("code") == "overlap"

    expect cy.record_removal(first, feb("10T12:00")).status() == 200
    expect cy.fit(blue, "tag:T 1", feb("10T12:00")).text_at("identifier") == "tag:T1"
    expect cy.record_removal(first, feb("10T12:01")).status() == 409
    expect cy.client.get("/fittings?identifier=tag:t1").int_at("items.size") == 2

    expect cy.delete_fitting(first).status() == 204
    expect cy.client.get("/fittings?car_id={red}").int_at("items.size") == 0
  })
}

test "a car or a fitting that makes no sense is refused" {
  with_server(() => {
    cy = add_person("cy", "clerk")
    red = cy.add_car("red")
    expect cy.client.post("/cars", `{"name":"red"}`).text_at("code") == "name_taken"
    expect cy.fit(red, "AB123").status() == 400
    expect cy.fit(99, "plate:AB123").status() == 404
    expect add_person("ann", "driver").fit(red, "plate:AB123").status() == 403

    id = cy.fit(red, "plate:AB123", feb("10T12:00")).int_at("id")
    expect cy.record_removal(id, feb("10T12:00")).status() == 400
  })
}

test "the earliest and the latest times can be stored" {
  with_server(() => {
    cy = add_person("cy", "clerk")
    red = cy.add_car("red")
    for i, time in ["0000-01-01T00:00:00.000Z", "9999-12-31T23:59:59.999Z"] {
      expect cy.fit(red, "tag:{i}", time).text_at("fitted_at") == time
    }
  })
}
