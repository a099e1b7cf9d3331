import keys
import server/scenarios { day, kill, start, wait }
import ./scenes { rule_broken_by, small_fleet, toll, with_server, with_settings }

with scenarios, Keys, keys.KeyChecks = scenes.test_keys()

// Time passes quickest while the server is off.
fn skip(time: Duration) {
  kill()
  wait(time)
  start([])
}

test "a late line goes on this week's bill, and an issued bill stays as it was" {
  with_server(() => {
    fleet = small_fleet()
    (cy, ann) = (fleet.cy, fleet.ann)
    _ = cy.load([toll("1", "10T08:00"), toll("2", "10T09:00"), toll("3", "10T23:00")])
    expect cy.client.post("/weeks/2027-03-01/issue", "").text_at("code") == "week_not_over"

    skip(day * 7)
    expect ann.client.post("/weeks/2027-03-01/issue", "").status() == 403
    expect cy.client.post("/weeks/2027-03-02/issue", "").status() == 404
    expect cy.client.post("/weeks/2027-03-01/issue", "").status() == 204
    issued = ann.client.get("/drivers/{ann.id}/bills/2027-03-01")
    expect issued.json_at("total") == "9.00" and issued.json_at("is_issued") == "true"
    expect issued.text_at("entries.1.details.starts_at") == "2027-02-10T09:00:00.000Z"

    _ = cy.load([toll("4", "10T10:00")])
    expect ann.client.get("/drivers/{ann.id}/bills/2027-03-01").body == issued.body
    expect ann.client.get("/bills").json_at("items.0")
      == "\{\"driver_id\":{ann.id},\"week\":\"2027-03-08\",\"total\":4.50,\"is_issued\":false}"
    expect ann.owes() == 13.50
    expect cy.client.get("/bills?week=2027-03-01").int_at("items.size") == 2
    expect fleet.bo.client.get("/drivers/{ann.id}/bills/2027-03-01").status() == 404
  })
}

test "a week begins on Monday in the fleet's time zone" {
  // The scene begins at 23:00 on Sunday there.
  with_settings(["FLEET_TIME_ZONE=Pacific/Honolulu"], () => {
    fleet = small_fleet()
    _ = fleet.cy.load([toll("1", "10T08:00")])
    skip(1h)
    _ = fleet.cy.load([toll("2", "10T09:00")])
    bills = fleet.ann.client.get("/bills")
    expect bills.text_at("items.0.week") == "2027-03-01"
    expect bills.text_at("items.1.week") == "2027-02-22"
  })
}

test "a server whose clock is behind posts to the first week that hasn't been issued" {
  with_server(() => {
    fleet = small_fleet()
    expect rule_broken_by("insert into issued_week values ('2027-03-01')") is none
    _ = fleet.cy.load([toll("1", "10T08:00")])
    expect fleet.ann.client.get("/bills").text_at("items.0.week") == "2027-03-08"
  })
}

test "the database refuses to change a bill, or to bill anything but a whole line" {
  with_server(() => {
    fleet = small_fleet()
    _ = fleet.cy.load([toll("1", "10T08:00")])
    _ = fleet.cy.client.post("/weeks/2027-02-22/issue", "")
    (ann, bo) = (fleet.ann.id, fleet.bo.id)
    expect rule_broken_by("insert into entry values (8, 1, {ann}, 0, '2027-03-01')") is none
    expect rule_broken_by("update entry set week = '2027-03-08'") == "entry_is_final"
    expect rule_broken_by("update issued_week set week = '2027-02-15'") == "issued_week_is_final"
    expect rule_broken_by("delete from issued_week") == "issued_week_is_kept"
    expect rule_broken_by("update line set place = 'South Tunnel'") == "line_is_final"
    expect rule_broken_by("delete from entry where amount = 0") == "entry_is_kept"
    expect rule_broken_by("insert into entry values (9, 1, {ann}, 0, '2027-02-15')")
      == "issued_bill_is_final"
    expect rule_broken_by("insert into entry values (9, 1, {ann}, -1, '2027-03-01')")
      == "billed_in_full_by_share"
    expect rule_broken_by("insert into entry values (9, 1, {bo}, 4.50, '2027-03-01')")
      == "billed_in_full_by_share"
    expect rule_broken_by("update line set status = 'absorbed', rental_id = null, driver_id = null")
      == "billed_in_full_by_share"
  })
}

test "bills come a page at a time, and only a Monday names one" {
  with_server(() => {
    fleet = small_fleet()
    (cy, ann) = (fleet.cy.client, fleet.ann.id)
    _ = fleet.cy.load([toll("1", "10T08:00"), toll("2", "10T23:00")])
    first = cy.get("/bills?limit=1")
    expect first.int_at("items.0.driver_id") == fleet.bo.id
    expect cy.get("/bills?after={first.text_at("next")}").int_at("items.0.driver_id") == ann

    for week in ["0000-01-01", "0000-01-03", "9999-12-31"] {
      expect cy.get("/drivers/{ann}/bills/{week}").status() == 404
      expect cy.post("/weeks/{week}/issue", "").status() == 404
    }

    expect cy.get("/drivers/{ann}/bills/9999-12-27").json_at("total") == "0.00"
    expect cy.get("/drivers/{ann}/bills/0001-01-01").json_at("total") == "0.00"
  })
}
