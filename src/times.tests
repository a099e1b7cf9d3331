import json
import keys
import time
import server/scenarios { Reply }
import ./scenes { Fleet, SentLine, feb, small_fleet, toll, with_server }

with scenarios, Keys, keys.KeyChecks = scenes.test_keys()

// Each time that a clerk sends, at whichever end of the calendar its other rules allow.
table Field    | is_early: Bool | shown_at: Str {
  starts_early | true           | "/lines"
  starts_late  | false          | "/lines"
  ends_at      | false          | "/lines"
  fitted_early | true           | "/fittings"
  fitted_late  | false          | "/fittings"
  removed_at   | false          | "/fittings"
  removal      | false          | "/fittings"
  picked_up_at | true           | "/rentals"
}

fn Field.send(self, fleet: Fleet, sent: Str) -> Reply {
  cy = fleet.cy
  match self {
    :starts_early | :starts_late => cy.load([SentLine { reference: "1", starts_at: sent }])
    :ends_at => cy.load([SentLine { ..toll("1", "10T08:00"), ends_at: sent }])
    :fitted_early | :fitted_late => cy.fit(fleet.car, "tag:T2", sent)
    :removed_at => {
      body = json.object().put("car_id", fleet.car).put("identifier", "tag:T2")
      span = body.put("fitted_at", feb("10T08:00")).put("removed_at", sent)
      cy.client.post("/fittings", span.finish())
    }
    :removal => cy.record_removal(fleet.plate, sent)
    :picked_up_at => cy.write_rental(fleet.car, fleet.ann, sent, feb("01T00:00"))
  }
}

test "a time is taken just when it can be shown in RFC 3339" {
  (field, is_beyond) = (each(Field.all), each(false, true))
  sent = match (field.is_early, is_beyond) {
    (true, false) => "0000-01-01T05:00:00+05:00"
    (true, true) => "0000-01-01T04:59:59.999999+05:00"
    (false, false) => "9999-12-31T18:59:59.999999-05:00"
    (false, true) => "9999-12-31T19:00:00-05:00"
  }

  with_server(() => {
    fleet = small_fleet()
    status = field.send(fleet, sent).status()
    expect if is_beyond { status == 400 } else { status is 200 | 201 }
    shown = fleet.cy.client.get(field.shown_at).body.split('"')
    expect is_beyond
      or shown.any(text => time.parse(text) is some(moment) and moment == time.parse(sent))
  })
}
