import keys
import tasks
import server/scenarios
import ./scenes { SentLine, add_person, feb, session, small_fleet, toll, with_server }

with scenarios, Keys, keys.KeyChecks = scenes.test_keys()

test "a line that's sent again is skipped, however its issuer is spelled" {
  with_server(() => {
    cy = add_person("cy", "clerk")
    expect cy.load([toll("1", "10T08:00")], "E-Pass").int_at("loaded") == 1

    again = cy.load([toll("1", "10T08:00"), toll("2", "10T09:00")], "epass")
    expect again.int_at("loaded") == 1 and again.int_at("already_loaded") == 1
    expect cy.load([toll("1", "10T10:00")], "Tunnels").int_at("loaded") == 1

    listed = cy.client.get("/lines?issuer=e-pass&statement=February")
    expect listed.int_at("items.size") == 2
    expect listed.json_at("items.0.details.amount") == "4.50"
  })
}

test "a statement with one bad line loads nothing, and says which line" {
  with_server(() => {
    cy = add_person("cy", "clerk")
    _ = cy.load([toll("old", "10T08:00")])
    (bad, status) = each(
      (SentLine { ..toll("old", "10T08:00"), amount: 5 }, 409),
      (toll("good", "10T09:00"), 400),
      (SentLine { ..toll("2", "10T09:00"), ends_at: feb("10T08:59") }, 400),
      (SentLine { ..toll("2", "10T09:00"), starts_at: "2027-02-10T09:00:00" }, 400),
      (SentLine { ..toll("2", "10T09:00"), amount: 1_000_000.01 }, 400),
    )
    reply = cy.load([toll("good", "10T09:00"), bad])
    expect reply.status() == status and reply.text_at("field").starts_with("lines[1]")
    expect cy.client.get("/lines").int_at("items.size") == 1
  })
}

test "when two clerks load a statement at once, its lines are loaded once" {
  with_server(() => {
    clerks = [add_person("cy", "clerk"), add_person("di", "clerk")]
    sent = [toll("1", "10T08:00"), toll("2", "10T09:00")]
    expect tasks.map_index(2, i => clerks[i].load(sent).int_at("loaded")).sorted() == [0, 2]
  })
}

test "a line that would be shown with a five-digit year is refused" {
  with_server(() => {
    endless = SentLine { ..toll("1", "10T08:00"), ends_at: "9999-12-31T23:59:59-05:00" }
    reply = add_person("cy", "clerk").load([endless])
    expect reply.status() == 400 and reply.text_at("field") == "lines[0].ends_at"
  })
}

test "a plate whose letters join up once its spaces are dropped is matched like any other" {
  with_server(() => {
    fleet = small_fleet()
    identifier = "plate:ㄱ ㅏ 1"
    _ = fleet.cy.fit(fleet.car, identifier)
    sent = [SentLine { ..toll("1", "10T12:00"), identifier }]
    expect fleet.cy.load(sent).int_at("passed_on") == 1
    expect fleet.cy.load(sent).int_at("already_loaded") == 1
  })
}

test "the lists and the report find an issuer however it's spelled, and a statement exactly" {
  with_server(() => {
    fleet = small_fleet()
    _ = fleet.cy.load([session("c")])
    for (query, count, paid) in [
      ("issuer=bridges-&statement=February", 1, "20.00"),
      ("issuer=Bridges&statement=february", 0, "0.00"),
      ("issuer=--", 0, "0.00"),
    ] {
      expect fleet.cy.client.get("/lines?{query}").int_at("items.size") == count
      expect fleet.cy.shareable(query).size == count
      expect fleet.cy.client.get("/unrecovered?{query}").json_at("totals.paid") == paid
    }
  })
}
