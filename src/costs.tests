// Writes take turns, so whatever one of them does, all the others wait for. These tests count a
// write's requests to the database, since a scene can't time it.
import keys
import server/scenarios { Reply, checkpoint }
import ./scenes { SentLine, feb, feb_moment, small_fleet, with_server }

with scenarios, Keys, keys.KeyChecks = scenes.test_keys()

fn cost_of(write: fn() -> Reply) -> Int {
  before = checkpoint().requests
  expect write().status() is 200 | 201 | 204
  checkpoint().requests - before
}

test "signing an old sheet again costs no more when the car has lines waiting" {
  with_server(() => {
    fleet = small_fleet()
    quiet = cost_of(() => fleet.ann.sign(fleet.anns, "pickup", feb("10T06:00")))
    _ = fleet.cy.load(List.filled_by(20, i => {
      SentLine { reference: "{i}", starts_at: "{feb_moment("20T00:00") + 1h * i}" }
    }))

    expect cost_of(() => fleet.ann.sign(fleet.anns, "pickup", feb("10T06:00"))) == quiet
  })
}
