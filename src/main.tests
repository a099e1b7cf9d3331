// Tests of the whole service: lost replies and crashes, and who may call what.
import json
import keys
import server/access_test { Customer }
import server/request_search
import server/scenarios
import server/test_db
import ./scenes {
  Person, SentLine, add_person, admin, feb, small_fleet, tag_toll, toll, with_server,
}

with scenarios, Keys, keys.KeyChecks = scenes.test_keys()

// ## Errors

test "an error has a code or a field only where there's one to give" {
  with_server(() => {
    fleet = small_fleet()
    _ = fleet.cy.load([tag_toll("c", "10T12:00")])
    id = fleet.line("c").id
    replies = [
      fleet.ann.client.get("/unrecovered"),
      fleet.bo.client.get("/lines/{id}"),
      fleet.cy.client.post("/lines/{id}/absorb", "\{}"),
      fleet.pass_on("c", fleet.bos),
    ]
    expect replies.map(reply => reply.status()) == [403, 404, 400, 409]
    expect replies.map(reply => json.decode<Map<Text, Text>>(reply.body).keys().join(" "))
      == ["error", "error", "error field", "error code"]
  })
}

// ## Faults

test "a statement that's sent again after a lost reply or a crash is billed once" {
  set_time_limit(5m)
  with_server(() => {
    fleet = small_fleet()
    sent = [toll("c", "10T12:00"), scenes.refund("r", "c", 1)]
    _ = simulate(() => fleet.cy.load(sent))
    expect fleet.cy.load(sent).status() == 201
    expect fleet.ann.owes() == 3.50
    expect test_db.rows("select id from entry").size == 2
  })
}

// ## Who may call what

// A driver with a car of their own, a line on their bill, a dispute and a sheet left to sign.
fn set_up_driver(name: Str) -> Customer {
  (clerk, driver) = (add_person("clerk of {name}", "clerk"), add_person(name, "driver"))
  (car, identifier) = (clerk.add_car("{name}'s car"), "plate:{name}")
  _ = clerk.fit(car, identifier)
  day = clerk.rent_out(car, driver, feb("10T06:00"), feb("10T18:00"))
  _ = clerk.write_rental(car, driver, feb("12T06:00"), feb("12T18:00"))
  _ = clerk.load(["10T08:00", "10T09:00", "10T10:00", "10T17:59"].map(time => {
    SentLine { ..toll("{name} {time}", time), identifier, place: "{name}'s bridge" }
  }))

  _ = clerk.rent_out(car, driver, feb("10T18:00"), feb("11T06:00"))
  _ = clerk.load([scenes.session("{name} session"), toll("{name} early", "10T06:01")].map(each => {
    SentLine { ..each, identifier }
  }))

  session = clerk.client.get("/lines?reference={name}%20session").int_at("items.0.id")
  _ = clerk.client.post("/lines/{session}/share", `{"note":"It was plugged in"}`)
  approval = json.object().put("rental_id", day).put("note", "It had just left").finish()
  early = clerk.client.get("/lines?reference={name}%20early").int_at("items.0.id")
  _ = clerk.client.post("/lines/{early}/pass-on", approval)

  line = driver.client.get("/lines").int_at("items.0.id")
  _ = driver.client.post(
    "/lines/{line}/dispute",
    json.object().put("reason", "{name} was out").finish(),
  )
  other = driver.client.get("/lines").int_at("items.1.id")
  rejected = driver.client.post("/lines/{other}/dispute", `{"reason":"A slip"}`).int_at("id")
  rejection = json.object().put("answer", "It was {name}").put("separate_crossing", false)
  _ = clerk.client.post("/disputes/{rejected}/reject", rejection.finish())
  _ = clerk.load(
    ["r1", "r2", "r3", "r4"].map(reference => scenes.refund("{name} {reference}", "mistyped", 1))
  )
  refund = clerk.client.get("/lines?hold=unknown_charge&reference={name}%20r1").int_at("items.0.id")
  link =
    json.object().put("charge_id", line).put("note", "A slip that only clerks know of").finish()
  _ = clerk.client.post("/lines/{refund}/link", link)
  _ = clerk.client.post("/weeks/2027-02-22/issue", "")
  _ = driver.client.get("/drivers/{driver.id}/bills/2027-03-01")
  mistyped = clerk.client.get("/lines?reference={name}%20r3").int_at("items.0.id")
  _ = admin().post("/lines/{mistyped}/withdraw", `{"note":"A slip that an admin undid"}`)
  _ = clerk.load([SentLine { ..toll("{name} small", "01T12:00"), identifier }])
  _ = clerk.write_off(feb("02T00:00"), issuer: "Bridges")
  Customer {
    people: [driver.client],
    staff: [admin(), clerk.client],
    staff_only: [
      "/accounts/*",
      "/cars/*",
      "/fittings/*",
      "POST /rentals",
      "PUT /rentals/:id/return",
      "/rentals/:id/cancel",
      "/statements",
      "/lines/:id/evidence",
      "/lines/:id/pass-on",
      "/lines/:id/share",
      "/lines/:id/absorb",
      "/lines/:id/link",
      "/lines/:id/withdraw",
      "/shareable",
      "/withdrawals",
      "/write-offs",
      "/disputes/:id/*",
      "/weeks/*",
      "/unrecovered",
    ],
    never_changes: [
      (
        [admin(), clerk.client],
        "select id, pickup_signed_at, return_signed_at from rental where pickup_signed_at is not null",
      ),
      ([clerk.client], "select id, name, role, token_hash::text from account"),
      ([clerk.client, driver.client], "select * from withdrawal"),
      ([driver.client], "select * from fitting"),
      ([driver.client], "select * from decision"),
      ([driver.client], "select id, returned_at, canceled_at from rental"),
      ([driver.client], "select id, charge_id from line"),
    ],
    never_sees: [
      ([driver.client], "select note from decision where action = 'link'"),
      ([driver.client], "select note from withdrawal"),
    ],
    refused: [
      (clerk.client, "POST DELETE /accounts/*"),
      (clerk.client, "POST /lines/:id/withdraw"),
    ],
  }
}

// This finds each route by itself, and fails if a driver can see or change another's data.
test "each route keeps drivers apart" {
  set_time_limit(10m)
  access_test.run(with_server, set_up_driver, read_rows: test_db.rows)
}

fn sheets_and_accounts() -> List<List<Text?>> {
  test_db.rows("select * from rental order by id")
    + test_db.rows("select id, name, role, token_hash::text from account order by id")
}

// The access test can't try its queries around a link or a rejection, which each work only once.
test "only staff link a refund, and that shows no note and changes no sheet or account" {
  with_server(() => {
    fleet = small_fleet()
    (drivers, note) = ([fleet.ann, fleet.bo], "The issuer says so")
    _ = fleet.cy.load([toll("c", "10T12:00"), scenes.refund("r", "mistyped", 1)])
    before = sheets_and_accounts()
    (refund, charge) = (fleet.line("r").id, fleet.line("c").id)
    body = json.object().put("charge_id", charge.value).put("note", note).finish()
    for driver in drivers {
      expect driver.client.post("/lines/{refund}/link", body).status() == 403
    }

    expect fleet.standing("r") == "pending unknown_charge"

    linker = each(fleet.cy.client, admin())
    expect linker.post("/lines/{refund}/link", body).status() == 200
    expect before == sheets_and_accounts()
    expect fleet.ann.owes() == 3.50 and fleet.bo.owes() == 0
    for driver in drivers {
      bill = "/drivers/{driver.id}/bills/2027-03-01"
      for path in ["/lines", "/lines/{refund}", "/lines/{refund}/evidence", bill] {
        expect not driver.client.get(path).contains(note)
      }
    }
  })
}

test "only staff reject a dispute, and that tells no other driver and changes no sheet or account" {
  with_server(() => {
    fleet = small_fleet()
    _ = fleet.cy.load([toll("c", "10T12:00")])
    (id, before) = (fleet.dispute(fleet.ann, "c").int_at("id"), sheets_and_accounts())
    for driver in [fleet.ann, fleet.bo] { expect driver.rule_on(id, "reject").status() == 403 }
    expect fleet.standing("c") == "disputed to ann"

    judge = each(fleet.cy, Person { id: 1, client: admin() })
    expect judge.rule_on(id, "reject", each(false, true)).status() == 200
    expect before == sheets_and_accounts()
    expect fleet.ann.owes() == 4.50 and fleet.bo.owes() == 0
    expect fleet.bo.client.get("/disputes").int_at("items.size") == 0
  })
}

fn set_up_everyone(name: Str) -> Customer {
  customer = set_up_driver(name)
  Customer { people: customer.staff + customer.people }
}

test "no request breaks one of the database's rules, or gets a 500" (seed: request_search.Seed) {
  set_time_limit(10m)
  request_search.run(with_server, seed, set_up_everyone, requests: 300)
}
