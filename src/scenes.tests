// Helpers for the tests that run the real server beside an empty database, on a simulated network
// and clock. A scene begins on Monday 2027-03-01, just after 09:00 UTC.
import json { Json }
import keys { FakeKeys }
import sql
import time { parse }
import server/db { Schema }
import server/row_ids { Id }
import server/scenarios { Reply, TestClient, as_user }
import server/test_db
import ./access { Lines }
import ./database
import ./ledger { Share }
import ./lines { Money }
import ./shown { Line }
import ./main

const admin_token: Str = "the admin's token for tests"

// The test database accepts any client, so its password is empty.
pub fn test_keys() -> FakeKeys {
  FakeKeys.with_keys([("DATABASE_URL", "".bytes), ("ADMIN_TOKEN", admin_token.bytes)])
}

pub fn with_settings(settings: [Str], scene: fn()) {
  test_db.run(main.main, database.Migrations.steps, settings: settings, scene)
}

pub fn with_server(scene: fn()) { with_settings([], scene) }

fn with_token(name: Str, token: Str) -> TestClient {
  as_user(name).with_header("authorization", "Bearer {token}")
}

pub fn admin() -> TestClient { with_token("admin", admin_token) }

pub data Person { id: Int, client: TestClient }

pub fn add_person(name: Str, role: Str) -> Person {
  id = admin()
    .post("/accounts", json.object().put("name", name).put("role", role).finish())
    .int_at("id")
  token = admin().post("/accounts/{id}/token", "").text_at("token")
  Person { id, client: with_token(name, token) }
}

// Returns a time in February 2027, from one such as "10T08:00".
pub fn feb(day_and_time: Str) -> Text { "2027-02-{day_and_time}:00Z" }

pub fn feb_moment(day_and_time: Str) -> Moment { parse(feb(day_and_time)) else panic("not a time") }

// The least by which two times can differ.
pub const tick = 1us

pub fn at(time: Str) -> Text { json.object().put("at", time).finish() }

pub fn Person.add_car(self, name: Str) -> Int {
  @client.post("/cars", json.object().put("name", name).finish()).int_at("id")
}

pub fn Person.fit(self, car: Int, identifier: Str, since: Str = "2027-01-01T00:00:00Z") -> Reply {
  body = json.object().put("car_id", car).put("identifier", identifier).put("fitted_at", since)
  @client.post("/fittings", body.finish())
}

pub fn Person.record_removal(self, fitting: Int, time: Str) -> Reply {
  @client.put("/fittings/{fitting}/removal", at(time))
}

pub fn Person.delete_fitting(self, fitting: Int) -> Reply { @client.delete("/fittings/{fitting}") }

pub fn Person.write_rental(
  self,
  car: Int,
  driver: Person,
  since: Str,
  until: Str? = none,
) -> Reply {
  var body = json.object().put("car_id", car).put("driver_id", driver.id).put("picked_up_at", since)
  if until is some(time) { body = body.put("returned_at", time) }
  @client.post("/rentals", body.finish())
}

// `sheet` is "pickup" or "return".
pub fn Person.sign(self, rental: Int, sheet: Str, time: Str) -> Reply {
  @client.post("/rentals/{rental}/{sheet}/signature", at(time))
}

// Adds a rental whose sheets are both signed, or only its pick-up, and returns its id.
pub fn Person.rent_out(
  self,
  car: Int,
  driver: Person,
  since: Str,
  until: Str,
  signs_return: Bool = true,
) -> Int {
  id = @write_rental(car, driver, since, until).int_at("id")
  expect driver.sign(id, "pickup", since).status() == 200
  if signs_return { expect driver.sign(id, "return", until).status() == 200 }
  id
}

pub data SentLine is Json {
  reference: Text,
  starts_at: Text,
  ends_at: Text? = none,
  kind: Text = "toll",
  identifier: Text = "plate:AB123",
  place: Text = "North Bridge",
  amount: Money = 4.50,
  refund_of: Text? = none,
}

// A toll of 4.50 on the plate AB123, at a time such as "10T08:00".
pub fn toll(reference: Str, time: Str) -> SentLine { SentLine { reference, starts_at: feb(time) } }

// A toll of 3.00 on the tag T1.
pub fn tag_toll(reference: Str, time: Str) -> SentLine {
  SentLine { ..toll(reference, time), identifier: "tag:T1", amount: 3 }
}

// The plate's line for the crossing of a tag's toll at that time. It's stamped 4 s later.
pub fn plate_toll(reference: Str, time: Str) -> SentLine {
  SentLine { reference, starts_at: "{feb_moment(time) + 4s}" }
}

// Parking on the tag T1. `until` is none if the issuer gives no end.
pub fn parking(reference: Str, since: Str, until: Str?, amount: Money) -> SentLine {
  SentLine { ..tag_toll(reference, since), kind: "parking", ends_at: until.map(feb), amount }
}

// Charging from 17:30 to 18:10, across Ann's handover to Bo, for 20.00 on the tag T1.
pub fn session(reference: Str) -> SentLine {
  SentLine {
    ..tag_toll(reference, "10T17:30"),
    ends_at: feb("10T18:10"),
    kind: "charging",
    place: "Depot",
    amount: 20,
  }
}

// A refund that names this charge, and has its other details.
pub fn SentLine.refund(self, reference: Str, amount: Money) -> SentLine {
  SentLine { ..self, reference, amount: -amount, refund_of: @reference }
}

// The same, for a plate's toll that's known only by its reference. It's dated while Bo had the car,
// which has nothing to do with who gets it.
pub fn refund(reference: Str, of: Str, amount: Money = 4.50) -> SentLine {
  toll(of, "10T23:00").refund(reference, amount)
}

pub fn Person.load(self, sent: [SentLine], issuer: Str = "Bridges") -> Reply {
  body = json.object().put("issuer", issuer).put("statement", "February").put("lines", sent)
  @client.post("/statements", body.finish())
}

// One car, with the plate AB123 and the tag T1. On 10 February Ann had it from 06:00 to 18:00, and
// then Bo had it until 06:00 the next day. Both signed. Cy is a clerk.
pub data Fleet {
  cy: Person,
  ann: Person,
  bo: Person,
  car: Int,
  plate: Int,  // The ids of the car's two fittings.
  tag: Int,
  anns: Int,  // The ids of its two rentals.
  bos: Int,
}

pub fn small_fleet() -> Fleet { fleet_with(signs_returns: true) }

pub fn fleet_with(signs_returns: Bool) -> Fleet {
  cy = add_person("cy", "clerk")
  (ann, bo, car) = (add_person("ann", "driver"), add_person("bo", "driver"), cy.add_car("red"))
  (plate, tag) = (cy.fit(car, "plate:AB123"), cy.fit(car, "tag:T1"))
  expect plate.status() == 201 and tag.status() == 201
  anns = cy.rent_out(car, ann, feb("10T06:00"), feb("10T18:00"), signs_returns)
  bos = cy.rent_out(car, bo, feb("10T18:00"), feb("11T06:00"), signs_returns)
  Fleet { cy, ann, bo, car, plate: plate.int_at("id"), tag: tag.int_at("id"), anns, bos }
}

pub fn Fleet.line(self, reference: Str) -> Line {
  json.decode<Line>(
    @cy.client.get("/lines?reference={reference.percent_encode()}").json_at("items.0")
  )
}

pub fn Fleet.lines(self) -> List<Line> {
  json.decode<List<Line>>(@cy.client.get("/lines?limit=200").json_at("items"))
}

pub fn Fleet.evidence(self, reference: Str) -> Reply {
  @cy.client.get("/lines/{@line(reference).id}/evidence")
}

// The actions of the clerks' decisions about a line, oldest first.
pub fn Fleet.decisions(self, reference: Str) -> List<Text> {
  evidence = @evidence(reference)
  List.filled_by(evidence.int_at("decisions.size"), i => evidence.text_at("decisions.{i}.action"))
}

// Says where a line stands, as in "passed_on to ann" or "pending near_handover".
pub fn Fleet.standing(self, reference: Str) -> Text {
  standing = @line(reference).standing
  if standing.hold is some(hold) { return "pending {hold.name}" }
  driver = standing.driver_id else return standing.status.name
  "{standing.status.name} to {if driver.value == @ann.id { "ann" } else { "bo" }}"
}

// The total of all of a driver's bills, as they see it.
pub fn Person.owes(self) -> Money {
  bills = @client.get("/bills")
  var total: Money = 0
  for i in 0..bills.int_at("items.size") {
    total += json.decode<Money>(bills.json_at("items.{i}.total"))
  }

  total
}

// Makes a write that no route should, and returns the name of the database's rule that refused it.
pub fn rule_broken_by(statement: sql.Statement) -> Text? {
  with db.Pool = db.new_pool(), db.Db = test_db.of_scene() {
    db.transaction(tx => tx.execute(statement)) catch e {
      // The request search takes any other for a fair refusal.
      expect database.explain(e).status == 500
      return if e.cause is :constraint(name) { "{name}" } else { "{e.log_tag()}" }
    }
  }

  none
}

// The same, for passing a line on and billing it behind the server's back.
pub fn rule_broken_by_charging(reference: Str, rental: Int) -> Text? {
  rule_broken_by("""
    with charged as (
      update line
      set status = 'passed_on', hold = null, duplicate_of = null, rental_id = {rental},
        driver_id = (select driver_id from rental where id = {rental})
      where reference = {reference} returning id, driver_id, amount)
    insert into entry (line_id, driver_id, amount, week)
    select id, driver_id, amount, '2027-03-01' from charged
    """)
}

// Gives the duplicates the hold that an older build left on a line whose original came later.
pub fn unmark_duplicates() {
  expect rule_broken_by(
    "update line set hold = 'near_handover', duplicate_of = null where hold = 'duplicate'"
  ) is none
}

pub fn Fleet.pass_on(self, reference: Str, rental: Int, is_separate: Bool = false) -> Reply {
  body = json.object().put("rental_id", rental).put("separate_crossing", is_separate)
  @cy.client.post("/lines/{@line(reference).id}/pass-on", body.put("note", "I checked").finish())
}

pub fn Fleet.share(self, reference: Str, is_separate: Bool = false) -> Reply {
  var body = json.object().put("note", "It was plugged in")
  if is_separate { body = body.put("separate_crossing", true) }
  @cy.client.post("/lines/{@line(reference).id}/share", body.finish())
}

pub data Offer is Json { line: Line, shares: List<Share> }

pub fn Person.shareable(self, query: Str = "") -> List<Offer> {
  json.decode<List<Offer>>(@client.get("/shareable?{query}").json_at("items"))
}

// What Ann and Bo owe.
pub fn Fleet.owed(self) -> (Money, Money) { (@ann.owes(), @bo.owes()) }

// One of the report's totals, such as "paid".
pub fn Fleet.reported(self, name: Str) -> Money {
  json.decode<Money>(@cy.client.get("/unrecovered").json_at("totals.{name}"))
}

pub fn Fleet.absorb(self, reference: Str) -> Reply {
  @cy.client.post("/lines/{@line(reference).id}/absorb", `{"note":"Not worth chasing"}`)
}

pub fn Person.write_off(
  self,
  before: Str = "2027-02-11T00:00:00Z",
  up_to: Money = 5,
  issuer: Str? = none,
) -> Reply {
  var body = json.object().put("before", before).put("up_to", up_to).put("note", "Closing February")
  if issuer is some(name) { body = body.put("issuer", name) }
  @client.post("/write-offs", body.finish())
}

pub fn Fleet.link(self, reference: Str, charge: Str) -> Reply {
  body = json.object().put("charge_id", @line(charge).id.value).put("note", "The issuer says so")
  @cy.client.post("/lines/{@line(reference).id}/link", body.finish())
}

pub fn withdraw_as(by: TestClient, line: Id<Lines>) -> Reply {
  by.post("/lines/{line}/withdraw", `{"note":"It was mistyped"}`)
}

pub fn Fleet.dispute(self, driver: Person, reference: Str) -> Reply {
  driver.client.post("/lines/{@line(reference).id}/dispute", `{"reason":"I wasn't there"}`)
}

// `ruling` is "uphold" or "reject".
pub fn Person.rule_on(self, dispute: Int, ruling: Str, is_separate: Bool = false) -> Reply {
  var body = json.object().put("answer", "We saw the photo")
  if is_separate { body = body.put("separate_crossing", true) }
  @client.post("/disputes/{dispute}/{ruling}", body.finish())
}
