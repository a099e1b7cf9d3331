// Short random histories of just four crossings, each billed under the plate and the tag.
// histories.tests tries far more, but only this test checks that:
// - Whoever is charged had the car, and pays once, by answers that are written out by hand.
//   histories.tests works them out from papers.tests, which could share a mistake with the code.
// - A clerk can't pass a line on to the wrong rental when there's a right one.
// - The report's `paid` is the sum of what was sent.
// - The rules hold when the server is killed and started again within a week.
import json
import keys
import server/scenarios { kill, start }
import ./lines { Money }
import ./scenes { Fleet, SentLine, feb, small_fleet, toll, with_server }
import ./shown { Line }

with scenarios, Keys, keys.KeyChecks = scenes.test_keys()

// Ann has the car for the first two, and Bo for the third. Nobody has it for the last.
table Crossing | time: Str  | is_doubtful: Bool {
  noon         | "10T12:00" | false
  evening      | "10T17:55" | true
  night        | "10T23:00" | false
  depot        | "12T12:00" | true
}

type By = plate | tag
data Charge { crossing: Crossing, by: By }
type Half = first | second

type Action =
  | load(Charge)
  | refund(Charge, Half)
  | pass_on(Charge, Bool)
  | absorb(Charge)
  | dispute(Charge)
  | rule(Bool)
  | swap_day_driver
  | crash

type Actions = List<Action> where it.size <= 12

fn Charge.reference(self) -> Text { "{@crossing.name}-{@by.name}" }

fn Charge.sent(self) -> SentLine {
  identifier = if @by == :plate { "plate:AB123" } else { "tag:T1" }
  SentLine { ..toll(@reference(), @crossing.time), identifier, amount: 4 }
}

// What the test knows, without asking the server.
data Known {
  day_driver: Int,
  day_rental: Int,
  paid: Map<Text, Money> = Map(),
  seen_by_a_clerk: Set<Text> = Set(),
}

fn Known.load(edit self, fleet: Fleet, line: SentLine) {
  expect fleet.cy.load([line]).int_at("loaded") == if @paid.has(line.reference) { 0 } else { 1 }
  @paid[line.reference] = line.amount
}

fn Known.perform(edit self, fleet: Fleet, action: Action) {
  match action {
    :load(charge) => @load(fleet, charge.sent())
    :refund(charge, half) =>
      @load(fleet, charge.sent().refund("{charge.reference()}-{half.name}", 2))
    :pass_on(charge, is_to_day_driver) => {
      @load(fleet, charge.sent())
      reply =
        fleet.pass_on(charge.reference(), if is_to_day_driver { @day_rental } else { fleet.bos })
      expect reply.status() is 200 | 409
      if reply.status() == 200 { _ = @seen_by_a_clerk.add(charge.reference()) }
    }
    :absorb(charge) => {
      @load(fleet, charge.sent())
      is_disputed = fleet.line(charge.reference()).standing.status == :disputed
      expect fleet.absorb(charge.reference()).status() == if is_disputed { 409 } else { 200 }
    }
    :dispute(charge) => {
      @load(fleet, charge.sent())
      for driver in [fleet.ann, fleet.bo] {
        is_theirs = fleet.line(charge.reference()).standing.driver_id?.value == driver.id
        status = fleet.dispute(driver, charge.reference()).status()
        expect if is_theirs { status is 201 | 409 } else { status == 404 }
      }
    }
    :rule(is_upheld) => {
      open = fleet.cy.client.get("/disputes?status=open")
      if open.int_at("items.size") == 0 { return }
      reply =
        fleet.cy.rule_on(open.int_at("items.0.id"), if is_upheld { "uphold" } else { "reject" })
      expect reply.status() == 200 or (reply.status() == 409 and not is_upheld)
    }
    :swap_day_driver => {
      expect fleet.cy.client.post("/rentals/{@day_rental}/cancel", "").status() == 200
      driver = if @day_driver == fleet.ann.id { fleet.bo } else { fleet.ann }
      @day_rental = fleet.cy.rent_out(fleet.car, driver, feb("10T06:00"), feb("10T18:00"))
      @day_driver = driver.id
    }
    :crash => {
      kill()
      start([])
    }
  }
}

fn Known.check_rules(self, fleet: Fleet) {
  all = json.decode<List<Line>>(fleet.cy.client.get("/lines").json_at("items"))
  expect all.size == @paid.size
  expect fleet.cy.client.get("/unrecovered").json_at("totals.paid") == "{@paid.values().sum()}"

  passed_on = all.filter(line => line.standing.status == :passed_on)
  for driver in [fleet.ann, fleet.bo] {
    theirs = passed_on.filter(line => line.standing.driver_id?.value == driver.id)
    expect driver.owes() == theirs.sum(line => line.details.amount)
  }

  for refund in all {
    charge =
      all.first_where(line => line.details.reference == refund.details.refund_of) else continue
    expect refund.standing == charge.standing
  }

  for crossing in Crossing.all {
    had_the_car: Int? = match crossing {
      :noon | :evening => @day_driver
      :night => fleet.bo.id
      :depot => none
    }

    billed = passed_on.filter(line => line.details.reference.starts_with(crossing.name))
    expect billed.count(line => is_still_owed(line, billed)) <= 1
    for line in billed {
      expect line.standing.driver_id?.value == had_the_car
      charge = line.details.refund_of else line.details.reference
      expect not crossing.is_doubtful or @seen_by_a_clerk.has(charge)
    }
  }
}

// Each refund here is for half of its charge.
fn is_still_owed(charge: Line, billed: [Line]) -> Bool {
  charge.details.amount > 0
    and billed.count(line => line.details.refund_of == charge.details.reference) < 2
}

test "the rules hold after every step of any history" (actions: Actions) {
  set_time_limit(10m)
  with_server(() => {
    fleet = small_fleet()
    var known = Known { day_driver: fleet.ann.id, day_rental: fleet.anns }
    for action in actions {
      known.perform(fleet, action)
      known.check_rules(fleet)
    }
  })
}
