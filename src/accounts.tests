import keys
import server/db { Schema }
import server/scenarios { anonymous }
import server/test_db
import ./database
import ./main
import ./scenes { Person, add_person, admin, with_server }

with scenarios, Keys, keys.KeyChecks = scenes.test_keys()

test "only an admin adds accounts and hands out tokens" {
  with_server(() => {
    (ann, cy) = (add_person("ann", "driver"), add_person("cy", "clerk"))
    for person in [ann, cy] {
      expect person.client.post("/accounts", `{"name":"x","role":"admin"}`).status() == 403
      expect person.client.post("/accounts/{ann.id}/token", "").status() == 403
      expect person.client.delete("/accounts/{ann.id}/token").status() == 403
    }

    expect cy.client.get("/accounts").int_at("items.size") == 3
    expect ann.client.get("/accounts").status() == 403
    expect anonymous().get("/accounts").status() == 401
  })
}

test "a token ends when it's replaced or revoked" {
  with_server(() => {
    (cy, di) = (add_person("cy", "clerk"), add_person("di", "clerk"))
    expect admin().post("/accounts/{cy.id}/token", "").status() == 201
    expect admin().delete("/accounts/{di.id}/token").status() == 204
    expect cy.client.get("/accounts").status() == 401
    expect di.client.get("/accounts").status() == 401
  })
}

test "revoking the first admin's token doesn't seem to work, since it's a setting" {
  with_server(() => {
    expect admin().delete("/accounts/1/token").status() == 409
    expect admin().get("/accounts").status() == 200
  })
}

// `role` is none for the first admin.
test "any account's token works just until a route says that it has ended" {
  role: Str? = each(none, "driver", "clerk", "admin")
  method = each("POST", "DELETE")
  with_server(() => {
    boss = add_person("boss", "admin")
    person = if role is some(name) {
      add_person("di", name)
    } else {
      Person { id: 1, client: admin() }
    }

    has_ended = boss.client.call(method, "/accounts/{person.id}/token", "").status() is 201 | 204
    expect person.client.get("/rentals").status() == if has_ended { 401 } else { 200 }
    expect has_ended or role is none
  })
}

test "an upgrade ends a token that was stored for the first admin, and no other" {
  tokens: Sql = """
    insert into account (name, role) values ('boss', 'admin');
    update account set token_hash = sha256(name::bytea)
    """
  test_db.run(main.main, database.Migrations.steps[..29], inserts: [tokens], () => {
    expect test_db.rows("select name from account where token_hash is not null") == [["boss"]]
  })
}
