// The tests in this folder run the real server beside an empty database, on a simulated network and
// clock. This file starts it, and has one helper for each request that they share.
import json { Json }
import server/db { Schema }
import server/scenarios { Reply, TestClient, as_user }
import server/test_db
import ../access { Role }
import ../database { Migrations }
import ../main

with main

pub fn with_server(scene: fn()) { test_db.run(main.main, Migrations.steps, scene) }

// A day that a test gives as a number is in November 2026.
pub fn november(day: Int) -> Text { "2026-11-{day.zero_pad(2)}" }

// ## Replies

pub fn id_of(created: Reply) -> Int {
  expect created.status() == 201
  created.int_at("id")
}

pub fn refused_field(reply: Reply) -> Text {
  expect reply.status() == 400
  reply.text_at("field")
}

pub fn conflict(reply: Reply) -> Text {
  expect reply.status() == 409
  reply.text_at("code")
}

pub fn listed(page: Reply, field: Str = "id") -> List<Int> {
  List.filled_by(page.int_at("items.size"), at => page.int_at("items.{at}.{field}"))
}

// ## Accounts

pub fn with_token(name: Str, token: Str) -> TestClient {
  as_user(name).with_header("authorization", "Bearer {token}")
}

pub fn staff() -> TestClient { with_token("admin", main.test_admin_token) }

pub data Party { id: Int, client: TestClient }

pub fn add_party(name: Str, role: Role) -> Party {
  body = json.object().put("name", name).put("role", role).put("contact", "{name}@example.com")
  id = id_of(staff().post("/accounts", body.finish()))
  Party { id, client: with_token(name, staff().post("/accounts/{id}/token", "").text_at("token")) }
}

pub fn accept(customer: Party, body_ids: [Int]) -> Reply {
  body = json.object().put("body_ids", body_ids).finish()
  customer.client.put("/customers/{customer.id}/bodies", body)
}

pub fn set_contact(by: TestClient, customer_id: Int, contact: Str) -> Reply {
  by.put("/customers/{customer_id}/contact", json.object().put("contact", contact).finish())
}

// ## The register

pub fn add_body(name: Str) -> Int {
  id_of(staff().post("/bodies", json.object().put("name", name).finish()))
}

pub fn add_premises(name: Str, address: Str = "Bradford", by: TestClient = staff()) -> Reply {
  by.post("/premises", json.object().put("name", name).put("address", address).finish())
}

pub data Entry is Json {
  body_id: Int,
  premises_id: Int,
  number: Text = "A-17",
  activities: List<Text> = ["slaughter", "cutting", "storage"],
  meats: List<Text> = ["lamb"],
  first_day: Text = "2026-01-01",
  last_day: Text = "2026-12-31",
}

pub fn Entry.during(self, first: Int, last: Int) -> Entry {
  Entry { ..self, first_day: november(first), last_day: november(last) }
}

pub fn add_entry(entry: Entry, by: TestClient = staff()) -> Reply {
  by.post("/certificates", json.encode(entry))
}

pub fn verify(entry: Int, by: TestClient = staff()) -> Reply {
  by.post("/certificates/{entry}/verify", "")
}

// ## Batches

pub data Handled is Json { activity: Text, premises_id: Int, first_day: Text, last_day: Text }

pub fn handled(activity: Str, premises_id: Int, first: Int, last: Int) -> Handled {
  Handled { activity, premises_id, first_day: november(first), last_day: november(last) }
}

pub fn batch_json(reference: Str, steps: [Handled], meat: Str) -> Text {
  json.object().put("reference", reference).put("meat", meat).put("steps", steps).finish()
}

pub fn enter_batch(supplier: Party, reference: Str, steps: [Handled], meat: Str = "lamb") -> Reply {
  supplier.client.post("/batches", batch_json(reference, steps, meat))
}

pub fn steps_of(batch: Int) -> List<Handled> {
  json.decode<List<Handled>>(staff().get("/batches/{batch}").json_at("steps"))
}

pub fn add_steps(batch: Int, steps: [Handled], by: TestClient = staff()) -> Reply {
  by.post("/batches/{batch}/steps", json.object().put("steps", steps).finish())
}

pub fn take_back(batch: Int, number: Int, by: TestClient = staff()) -> Reply {
  by.delete("/batches/{batch}/steps/{number}")
}

pub fn sell_out(batch: Int, by: TestClient = staff()) -> Reply {
  by.post("/batches/{batch}/sell-out", "")
}

pub fn withdraw(batch: Int, by: TestClient = staff()) -> Reply {
  by.post("/batches/{batch}/withdraw", "")
}

// ## Orders

pub fn place_order(customer: Party, meat: Str = "lamb") -> Int {
  body = json.object().put("meat", meat).finish()
  id_of(customer.client.post("/customers/{customer.id}/orders", body))
}

pub fn offers(order: Int) -> List<Int> { listed(staff().get("/orders/{order}/offers")) }

pub fn allocate(order: Int, batch: Int) -> Reply {
  staff().put("/orders/{order}/batch", json.object().put("batch_id", batch).finish())
}

pub fn deliver_on(order: Int, day: Str) -> Reply {
  staff().post("/orders/{order}/deliver", json.object().put("day", day).finish())
}

pub fn cancel(order: Int, by: TestClient = staff()) -> Reply {
  by.post("/orders/{order}/cancel", "")
}

pub fn report_on(order: Int) -> Reply { staff().get("/orders/{order}/coverage") }

pub fn reported_steps(report: Reply) -> List<Handled> {
  List.filled_by(
    report.int_at("steps.size"),
    at => json.decode<Handled>(report.json_at("steps.{at}.step")),
  )
}

// ## Suspensions

// A field that's none is left out of the request.
pub fn suspend(
  entry: Int,
  first: Int,
  last: Int? = none,
  entry_only: Bool? = none,
  by: TestClient = staff(),
) -> Reply {
  var body = json.object().put("first_day", november(first))
  if last is some(day) { body = body.put("last_day", november(day)) }
  if entry_only is some(is_so) { body = body.put("entry_only", is_so) }
  by.post("/certificates/{entry}/suspensions", body.finish())
}

pub fn suspensions_of(entry: Int) -> List<Int> {
  listed(staff().get("/suspensions?certificate_id={entry}"))
}

pub fn lift(suspension: Int, last: Int) -> Reply {
  body = json.object().put("last_day", november(last)).finish()
  staff().post("/suspensions/{suspension}/lift", body)
}

pub fn rescind(suspension: Int) -> Reply { staff().post("/suspensions/{suspension}/rescind", "") }

// ## Notices

pub fn notice(suspension: Int) -> List<Int> {
  listed(staff().get("/suspensions/{suspension}/notice"), "order_id")
}

pub fn customers_on(suspension: Int) -> List<Int> {
  listed(staff().get("/suspensions/{suspension}/customers"))
}

fn of_each_line(suspension: Int, field: Str) -> List<Text> {
  page = staff().get("/suspensions/{suspension}/notice")
  List.filled_by(page.int_at("items.size"), at => page.json_at("items.{at}.{field}"))
}

pub fn covered_again(suspension: Int) -> List<Bool> {
  of_each_line(suspension, "is_covered_again").map(value => json.decode<Bool>(value))
}

pub fn covered_now(suspension: Int) -> List<Text> { of_each_line(suspension, "is_covered_now") }
