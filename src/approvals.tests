// A clerk's approval of a line is for the times that the paperwork had when they gave it.
import keys
import server/scenarios
import ./scenes { Fleet, at, feb, feb_moment, small_fleet, tag_toll, with_server }

with scenarios, Keys, keys.KeyChecks = scenes.test_keys()

// Ann has the car on 12 February too, and hasn't signed its return at 18:00.
fn Fleet.add_unsigned_rental(self) -> Int {
  id = @cy.write_rental(@car, @ann, feb("12T06:00"), feb("12T18:00")).int_at("id")
  expect @ann.sign(id, "pickup", feb("12T06:00")).status() == 200
  id
}

fn after_noon(time: Duration) -> Text { "{feb_moment("12T12:00") + time}" }

test "a line goes back to a clerk when its return is mended to just after it" {
  with_server(() => {
    fleet = small_fleet()
    (cy, ann, id) = (fleet.cy, fleet.ann, fleet.add_unsigned_rental())
    _ = cy.load([tag_toll("c", "12T12:00")])
    expect fleet.pass_on("c", id).status() == 200
    _ = cy.client.put("/rentals/{id}/return", at(after_noon(15m + 1s)))
    expect ann.owes() == 3
    _ = cy.client.put("/rentals/{id}/return", at(after_noon(30s)))
    expect fleet.standing("c") == "pending near_handover" and ann.owes() == 0

    expect fleet.pass_on("c", id).status() == 200
    expect cy.client.put("/rentals/{id}/return", at(after_noon(30s))).status() == 200
    expect ann.sign(id, "return", after_noon(30s)).status() == 200
    expect ann.owes() == 3
  })
}
