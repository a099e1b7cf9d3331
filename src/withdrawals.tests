import keys
import tasks
import server/scenarios
import server/test_db
import ./scenes {
  SentLine, admin, refund, rule_broken_by, small_fleet, tag_toll, toll, with_server, withdraw_as,
}

with scenarios, Keys, keys.KeyChecks = scenes.test_keys()

test "an admin withdraws a mistyped refund, and the right one is loaded under its reference" {
  with_server(() => {
    fleet = small_fleet()
    cy = fleet.cy
    mistyped = tag_toll("c", "10T23:00").refund("R1", 300)
    _ = cy.load([tag_toll("c", "10T12:00"), mistyped])
    expect fleet.reported("paid") == -297

    line = fleet.line("R1")
    for other in [cy, fleet.ann] { expect withdraw_as(other.client, line.id).status() == 403 }
    refusal = withdraw_as(admin(), fleet.line("c").id)
    expect refusal.status() == 409 and refusal.text_at("code") == "not_withdrawable"
    expect withdraw_as(admin(), line.id).status() == 200
    expect fleet.reported("paid") == 3 and fleet.reported("unrecovered") == 0
    expect fleet.ann.owes() == 3

    listed = json.decode<List<Withdrawal>>(cy.client.get("/withdrawals").json_at("items"))
    expect listed.size == 1 and listed[0].details == line.details
    expect listed[0].line_id == line.id.value and listed[0].statement == "February"
    expect listed[0].withdrawn_by == 1 and listed[0].note == "It was mistyped"
    expect Clock.now() - 1m < listed[0].withdrawn_at <= Clock.now()
    expect fleet.ann.client.get("/withdrawals").status() == 403

    expect cy.load([SentLine { ..mistyped, amount: -3 }]).int_at("loaded") == 1
    expect fleet.ann.owes() == 0
    expect withdraw_as(admin(), fleet.line("R1").id).text_at("code") == "not_withdrawable"
  })
}

test "a withdrawn refund is gone from every route, and isn't matched when its charge comes" {
  is_absorbed = each(false, true)
  with_server(() => {
    fleet = small_fleet()
    cy = fleet.cy.client
    _ = fleet.cy.load([refund("r", "c", 1)])
    if is_absorbed { expect fleet.absorb("r").status() == 200 }
    id = fleet.line("r").id
    expect admin().post("/lines/{id}/withdraw", `{"note":""}`).status() == 400
    expect withdraw_as(admin(), id).status() == 200
    expect cy.get("/lines").int_at("items.size") == 0
    expect cy.get("/unrecovered").int_at("groups.size") == 0
    expect test_db.rows("select note from decision where withdrawal_id = 1").size
      == if is_absorbed { 1 } else { 0 }

    _ = fleet.cy.load([toll("c", "10T12:00")])
    for reply in [
      cy.get("/lines/{id}"),
      cy.get("/lines/{id}/evidence"),
      cy.post("/lines/{id}/absorb", `{"note":"Again"}`),
      cy.post("/lines/{id}/link", `{"charge_id":2,"note":"Again"}`),
      withdraw_as(admin(), id),
    ] {
      expect reply.status() == 404
    }

    expect fleet.ann.owes() == 4.50
  })
}

test "when a refund is withdrawn and linked at once, just one of those happens" {
  with_server(() => {
    fleet = small_fleet()
    _ = fleet.cy.load([toll("c", "10T12:00"), refund("r", "mistyped", 1)])
    id = fleet.line("r").id
    statuses = simulate(only: [], () => tasks.map_index(2, i => {
      if i == 0 { return withdraw_as(admin(), id).status() }
      fleet.cy.client.post("/lines/{id}/link", `{"charge_id":1,"note":"It's this"}`).status()
    }))

    expect (statuses == [200, 404] and fleet.ann.owes() == 4.50)
      or (statuses == [409, 200] and fleet.ann.owes() == 3.50)
  })
}

test "a withdrawal that's sent again with its key gets the first reply" {
  with_server(() => {
    fleet = small_fleet()
    _ = fleet.cy.load([refund("r", "c", 1)])
    (id, client) = (fleet.line("r").id, admin().with_header("idempotency-key", "withdraw-r"))
    first = withdraw_as(client, id)
    expect first.status() == 200 and withdraw_as(client, id).body == first.body
  })
}

test "the database refuses to drop a charge or a linked refund" {
  with_server(() => {
    _ = small_fleet().cy
      .load([toll("alone", "12T12:00"), toll("c", "12T13:00"), refund("r", "c", 1)])
    for reference in ["alone", "r"] {
      expect rule_broken_by("delete from line where reference = {reference}") == "line_is_kept"
    }
  })
}
