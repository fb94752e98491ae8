// These tests run the real server beside an empty database, on a simulated network and clock.
import json
import keys { FakeKeys }
import server/db { Schema }
import server/scenarios { TestClient, anonymous, as_user }
import server/test_db

with scenarios

const admin_token: Str = "the admin's token for tests"

// The test database accepts any client, so its password is empty.
with Keys, KeyChecks =
  FakeKeys.with_keys([("DATABASE_URL", "".bytes), ("ADMIN_TOKEN", admin_token.bytes)])

fn with_server(scene: fn()) { test_db.run(main, database.Migrations.steps, scene) }

// ## Accounts

fn with_token(name: Str, token: Str) -> TestClient {
  as_user(name).with_header("authorization", "Bearer {token}")
}

fn staff() -> TestClient { with_token("admin", admin_token) }

data Party { id: Int, client: TestClient }

fn add_party(name: Str, role: Role) -> Party {
  body = json.object().put("name", name).put("role", role).put("contact", "{name}@example.com")
  id = staff().post("/accounts", body.finish()).int_at("id")
  Party { id, client: with_token(name, staff().post("/accounts/{id}/token", "").text_at("token")) }
}

test "only staff hand out tokens, and a new token ends the last one" {
  with_server(() => {
    ann = add_party("ann", each(Role.customer, :supplier))
    expect ann.client.get("/me").text_at("name") == "ann"
    expect anonymous().get("/me").status() == 401
    expect ann.client.get("/accounts").status() == 403
    expect ann.client.post("/accounts", `{"name":"bo","role":"staff"}`).status() == 403
    expect ann.client.post("/accounts/{ann.id}/token", "").status() == 403
    expect staff().get("/accounts").text_at("items.1.contact") == "ann@example.com"
    expect staff().post("/accounts/{ann.id}/token", "").status() == 201
    expect ann.client.get("/me").status() == 401
  })
}

// ## Bodies and premises

fn add_body(name: Str) -> Int {
  staff().post("/bodies", json.object().put("name", name).finish()).int_at("id")
}

fn add_premises(name: Str) -> Int {
  body = json.object().put("name", name).put("address", "Bradford").finish()
  staff().post("/premises", body).int_at("id")
}

test "staff list bodies, suppliers may list premises too, and neither is listed twice" {
  with_server(() => {
    (supplier, customer) = (add_party("sam", :supplier).client, add_party("ann", :customer).client)
    _ = (add_body("HMC"), add_premises("Abattoir"))
    expect staff().post("/bodies", `{"name":" hmc"}`).status() == 409
    expect staff().post("/bodies", `{"name":" "}`).status() == 400
    expect supplier.post("/bodies", `{"name":"HFA"}`).status() == 403
    expect supplier.post("/premises", `{"name":"abattoir","address":"Bradford"}`).status() == 409
    expect supplier.post("/premises", `{"name":"Abattoir","address":"Leeds"}`).status() == 201
    expect customer.post("/premises", `{"name":"Kitchen","address":"Leeds"}`).status() == 403
    expect customer.get("/bodies").text_at("items.0.name") == "HMC"
    expect customer.get("/premises").int_at("items.size") == 2
  })
}
