// These tests run the real server beside an empty database, on a simulated network and clock.
import json
import keys { FakeKeys }
import sql
import tasks
import server/db { Schema }
import server/scenarios { Reply, TestClient, anonymous, as_user }
import server/test_db

with scenarios

const admin_token: Str = "the admin's token for tests"

// The test database accepts any client, so its password is empty.
with Keys, KeyChecks =
  FakeKeys.with_keys([("DATABASE_URL", "".bytes), ("ADMIN_TOKEN", admin_token.bytes)])

fn with_server(scene: fn()) { test_db.run(main, database.Migrations.steps, scene) }

// ## Accounts

fn with_token(name: Str, token: Str) -> TestClient {
  as_user(name).with_header("authorization", "Bearer {token}")
}

fn staff() -> TestClient { with_token("admin", admin_token) }

data Party { id: Int, client: TestClient }

fn add_party(name: Str, role: Role) -> Party {
  body = json.object().put("name", name).put("role", role).put("contact", "{name}@example.com")
  id = staff().post("/accounts", body.finish()).int_at("id")
  Party { id, client: with_token(name, staff().post("/accounts/{id}/token", "").text_at("token")) }
}

// ## Bodies and premises

fn add_body(name: Str) -> Int {
  staff().post("/bodies", json.object().put("name", name).finish()).int_at("id")
}

fn add_premises(name: Str) -> Int {
  body = json.object().put("name", name).put("address", "Bradford").finish()
  staff().post("/premises", body).int_at("id")
}

// ## Certificates

// Most dates in these tests are days of January 2027.
fn january(day: Int) -> Text { "2027-01-{day.zero_pad(2)}" }

data Scope {
  activities: List<Text> = ["slaughter", "cutting", "storage"],
  meats: List<Text> = ["lamb"],
}

fn certificate_json(
  body_id: Int,
  premises_id: Int,
  first: Int,
  last: Int,
  scope: Scope = Scope {},
  number: Str = "C-1",
) -> Text {
  json.object()
    .put("body_id", body_id)
    .put("premises_id", premises_id)
    .put("number", number)
    .put("activities", scope.activities)
    .put("meats", scope.meats)
    .put("first_day", january(first))
    .put("last_day", january(last))
    .finish()
}

fn certify(body_id: Int, premises_id: Int, first: Int, last: Int, scope: Scope = Scope {}) -> Int {
  entered =
    staff().post("/certificates", certificate_json(body_id, premises_id, first, last, scope))
  id = entered.int_at("id")
  expect staff().post("/certificates/{id}/verify", "").status() == 200
  id
}

// Sends a statement that no route would, and returns the name of the rule that refuses it. Any
// other failure fails the test, so that a slip in the statement can't pass for a refusal.
fn rule_against(statement: sql.Statement) -> Text? {
  with db.Pool = db.new_pool(), db.Db = test_db.of_scene() {
    db.transaction(tx => tx.execute(statement)) catch e {
      expect e.status == 500  // so that the request search would notice it
      return "{e.reason}".strip_prefix("it broke the rule ") else fail e
    }
  }

  none
}

// ## Batches

data Handled is json.Json { activity: Text, premises_id: Int, first_day: Text, last_day: Text }

fn handled(activity: Str, premises_id: Int, first: Int, last: Int) -> Handled {
  Handled { activity, premises_id, first_day: january(first), last_day: january(last) }
}

fn batch_json(reference: Str, steps: [Handled], meat: Str) -> Text {
  json.object().put("reference", reference).put("meat", meat).put("steps", steps).finish()
}

fn enter_batch(supplier: Party, reference: Str, steps: [Handled], meat: Str = "lamb") -> Reply {
  supplier.client.post("/batches", batch_json(reference, steps, meat))
}

// ## Customers

fn accept(customer: Party, body_ids: [Int]) -> Reply {
  customer.client.put(
    "/customers/{customer.id}/bodies",
    json.object().put("body_ids", body_ids).finish(),
  )
}

// ## Offers

// A supplier, and a plant that HMC certifies for lamb throughout January. Ann accepts only HMC.
data Shop { sam: Party, ann: Party, hmc: Int, hfa: Int, plant: Int, certificate: Int }

fn open_shop() -> Shop {
  (hmc, hfa, plant) = (add_body("HMC"), add_body("HFA"), add_premises("Plant"))
  (sam, ann) = (add_party("sam", :supplier), add_party("ann", :customer))
  _ = accept(ann, [hmc])
  Shop { sam, ann, hmc, hfa, plant, certificate: certify(hmc, plant, 1, 31) }
}

// Lamb that's slaughtered at the plant on the first day, and stored there through the last.
fn Shop.add_batch(self, first: Int, last: Int) -> Int {
  steps = [handled("slaughter", @plant, first, first), handled("storage", @plant, first, last)]
  enter_batch(@sam, "L{first}-{last}", steps).int_at("id")
}

fn place_order(customer: Party, meat: Str = "lamb") -> Int {
  customer.client.post("/customers/{customer.id}/orders", json.object().put("meat", meat).finish())
    .int_at("id")
}

fn listed(page: Reply, field: Str = "id") -> List<Int> {
  List.filled_by(page.int_at("items.size"), at => page.int_at("items.{at}.{field}"))
}

fn offers(order: Int) -> List<Int> { listed(staff().get("/orders/{order}/offers")) }

// ## Filling orders

fn allocate(order: Int, batch: Int) -> Reply {
  staff().put("/orders/{order}/batch", json.object().put("batch_id", batch).finish())
}

fn deliver_on(order: Int, day: Str) -> Reply {
  staff().post("/orders/{order}/deliver", json.object().put("day", day).finish())
}

fn steps_of(batch: Int) -> List<Handled> {
  json.decode<List<Handled>>(staff().get("/batches/{batch}").json_at("steps"))
}

// Delivers it on its batch's last day, so that every step counts in full.
fn deliver(order: Int) -> Reply {
  steps = steps_of(staff().get("/orders/{order}").int_at("batch_id"))
  deliver_on(order, steps.map(step => step.last_day).max() else panic("a batch has steps"))
}

// ## Suspensions

fn suspend(
  certificate: Int,
  first: Int,
  last: Int? = none,
  entry_only: Bool = false,
  by: TestClient = staff(),
) -> Reply {
  body = json.object()
    .put("first_day", january(first))
    .put("last_day", last.map(day => january(day)))
    .put("entry_only", entry_only)
  by.post("/certificates/{certificate}/suspensions", body.finish())
}

// ## Notices

fn filled_order(customer: Party, batch: Int) -> Int {
  order = place_order(customer)
  expect allocate(order, batch).status() == 200
  order
}

fn notice(suspension: Int) -> List<Int> {
  listed(staff().get("/suspensions/{suspension}/notice"), "order_id")
}

test "a backdated suspension's notice has exactly the orders that lost their coverage" {
  with_server(() => {
    (shop, bo) = (open_shop(), add_party("bo", :customer))
    _ = (accept(bo, [shop.hmc, shop.hfa]), certify(shop.hfa, shop.plant, 1, 31))
    (ends_on_it, begins_on_it) = (shop.add_batch(5, 10), shop.add_batch(12, 15))
    (delivered, allocated) =
      (filled_order(shop.ann, ends_on_it), filled_order(shop.ann, begins_on_it))
    expect deliver(delivered).status() == 200

    // None of these is affected. Bo's is still covered by HFA.
    _ = (
      filled_order(shop.ann, shop.add_batch(5, 9)),
      filled_order(shop.ann, shop.add_batch(13, 15)),
    )
    _ = (place_order(shop.ann), filled_order(bo, ends_on_it))
    _ = staff().post("/orders/{filled_order(shop.ann, ends_on_it)}/cancel", "")

    id = suspend(shop.certificate, 10, 12).int_at("id")
    expect notice(id) == [delivered, allocated]
    expect staff().get("/suspensions/{id}/notice").text_at("items.0.batch_reference") == "L5-10"
    customers = staff().get("/suspensions/{id}/customers")
    expect listed(customers) == [shop.ann.id]
    expect customers.text_at("items.0.contact") == "ann@example.com"
    expect shop.ann.client.get("/suspensions/{id}/notice").status() == 403
    expect staff().get("/suspensions/99/notice").status() == 404

    // They can't lose it twice, and giving one another batch doesn't rewrite the notice.
    expect notice(suspend(shop.certificate, 10, 12).int_at("id")) == []
    expect allocate(allocated, shop.add_batch(20, 21)).status() == 200
    expect listed(staff().get("/suspensions/{id}/notice"), "batch_id") == [ends_on_it, begins_on_it]
    expect rule_against("update notice set batch_id = 1") == "notice_is_final"
    expect rule_against("delete from notice") == "notice_is_kept"
  })
}

test "an allocation that races a suspension is either refused or on its notice" {
  with_server(() => {
    shop = open_shop()
    (batch, order) = (shop.add_batch(1, 2), place_order(shop.ann))
    replies = simulate(only: [], () => {
      tasks.map_index(2, i => if i == 0 {
        allocate(order, batch)
      } else {
        suspend(shop.certificate, 1)
      })
    })

    expect replies[0].status() == 200 or replies[0].text_at("code") == "not_covered"
    expect notice(replies[1].int_at("id")) == if replies[0].status() == 200 { [order] } else { [] }
  })
}

test "if two suspensions at once take an order's coverage between them, the later one lists it" {
  with_server(() => {
    shop = open_shop()
    _ = accept(shop.ann, [shop.hmc, shop.hfa])
    certificates = [shop.certificate, certify(shop.hfa, shop.plant, 1, 31)]
    order = filled_order(shop.ann, shop.add_batch(1, 2))
    ids = simulate(
      only: [],
      () => tasks.map_index(2, i => suspend(certificates[i], 1).int_at("id")),
    )
    expect ids.sorted().map(id => notice(id)) == [[], [order]]
  })
}

test "whatever fails, a retried suspension is saved once, with its notice" {
  set_time_limit(5m)
  with_server(() => {
    shop = open_shop()
    order = filled_order(shop.ann, shop.add_batch(1, 2))
    retrying = staff().with_header("idempotency-key", "k")
    _ = simulate(() => suspend(shop.certificate, 1, by: retrying))
    id = suspend(shop.certificate, 1, by: retrying).int_at("id")
    expect listed(staff().get("/suspensions")) == [id]
    expect notice(id) == [order]
  })
}

// ## Lifting and rescinding

fn lift(suspension: Int, last: Int) -> Reply {
  staff()
    .post("/suspensions/{suspension}/lift", json.object().put("last_day", january(last)).finish())
}

fn rescind(suspension: Int) -> Reply { staff().post("/suspensions/{suspension}/rescind", "") }

fn covered_again(suspension: Int) -> List<Bool> {
  page = staff().get("/suspensions/{suspension}/notice")
  List.filled_by(
    page.int_at("items.size"),
    at => page.json_at("items.{at}.is_covered_again") == "true",
  )
}

test "when a suspension is replaced by a correction, the correction's notice misses nobody" {
  with_server(() => {
    shop = open_shop()
    (early, late) =
      (filled_order(shop.ann, shop.add_batch(1, 2)), filled_order(shop.ann, shop.add_batch(11, 15)))
    mistaken = suspend(shop.certificate, 1).int_at("id")
    (correct, repeated) =
      (suspend(shop.certificate, 10).int_at("id"), suspend(shop.certificate, 10).int_at("id"))
    expect notice(mistaken) == [early, late] and notice(correct) == []

    for _ in 0..2 { expect lift(mistaken, 5).status() == 200 }
    expect notice(correct) == [late] and notice(repeated) == []
    expect rescind(correct).status() == 200
    expect notice(repeated) == [late]
  })
}

// A delivered order whose slaughter two bodies cover, and whose storage one does.
data TwiceCovered { shop: Shop, order: Int, slaughter: [Int; 2], storage: Int }

fn deliver_twice_covered() -> TwiceCovered {
  (shop, cold_store) = (open_shop(), add_premises("Cold store"))
  slaughter = [shop.certificate, certify(shop.hfa, shop.plant, 1, 31)]
  storage = certify(shop.hmc, cold_store, 1, 31)
  _ = accept(shop.ann, [shop.hmc, shop.hfa])
  steps = [handled("slaughter", shop.plant, 2, 2), handled("storage", cold_store, 3, 9)]
  order = filled_order(shop.ann, enter_batch(shop.sam, "L1", steps).int_at("id"))
  expect deliver(order).status() == 200
  TwiceCovered { shop, order, slaughter, storage }
}

test "an order is handed on even by a suspension whose notice it was never on" {
  with_server(() => {
    TwiceCovered { shop, order, slaughter, storage } = deliver_twice_covered()
    ids = [slaughter[0], slaughter[1], storage].map(id => suspend(id, 1).int_at("id"))
    expect ids.map(id => notice(id)) == [[], [order], []]

    // The first body covers the slaughter again, so the loss is now owed to the third alone.
    amended = if each(true, false) { rescind(ids[0]) } else { lift(ids[0], 1) }
    expect amended.status() == 200
    expect ids.map(id => notice(id)) == [[], [order], [order]]
    expect listed(staff().get("/suspensions/{ids[2]}/customers")) == [shop.ann.id]
    expect covered_again(ids[1]) == [false] and covered_again(ids[2]) == [false]

    expect rescind(ids[2]).status() == 200
    expect covered_again(ids[1]) == [true] and covered_again(ids[2]) == [true]
  })
}

test "an order is handed on when a new certificate makes up for an earlier suspension" {
  with_server(() => {
    TwiceCovered { shop, order, slaughter, storage } = deliver_twice_covered()
    ids = [slaughter[0], slaughter[1], storage].map(id => suspend(id, 1).int_at("id"))
    entered =
      staff().post("/certificates", certificate_json(shop.hfa, shop.plant, 2, 2, number: "C-2"))
    expect ids.map(id => notice(id)) == [[], [order], []]

    expect staff().post("/certificates/{entered.int_at("id")}/verify", "").status() == 200
    expect ids.map(id => notice(id)) == [[], [order], [order]]
  })
}

// The database would rather return these by certificate, or with the lifted one last.
test "the first suspension keeps the blame, however the rows are stored" {
  with_server(() => {
    TwiceCovered { order, slaughter, storage, .. } = deliver_twice_covered()
    ids = [storage, slaughter[0], slaughter[1]].map(id => suspend(id, 1).int_at("id"))
    expect lift(ids[0], 20).status() == 200
    expect ids.map(id => notice(id)) == [[order], [], []]
  })
}

test "a suspension that races the return of coverage still lists the order" {
  with_server(() => {
    TwiceCovered { shop, order, slaughter, storage } = deliver_twice_covered()
    earlier = slaughter.map(id => suspend(id, 1).int_at("id"))
    entered =
      staff().post("/certificates", certificate_json(shop.hfa, shop.plant, 2, 2, number: "C-2"))
    path = each("/suspensions/{earlier[0]}/rescind", "/certificates/{entered.int_at("id")}/verify")
    replies = simulate(only: [], () => {
      tasks.map_index(2, i => if i == 0 { staff().post(path, "") } else { suspend(storage, 1) })
    })

    expect replies[0].status() == 200
    expect notice(replies[1].int_at("id")) == [order]
  })
}

// ## Noor's orders
// Unless a test says otherwise, Noor accepts only HMC, a certificate is HMC's A-17 for the plant's
// lamb throughout 2026, a batch is slaughtered on 2 November, and a suspension begins on the 1st.

data Story { sam: Party, noor: Party, hmc: Int, hfa: Int, plant: Int }

fn begin_story() -> Story {
  (hmc, hfa, plant) = (add_body("HMC"), add_body("HFA"), add_premises("Plant"))
  (sam, noor) = (add_party("sam", :supplier), add_party("noor", :customer))
  _ = accept(noor, [hmc])
  Story { sam, noor, hmc, hfa, plant }
}

fn Story.certify(
  self,
  number: Str = "A-17",
  meats: [Str] = ["lamb"],
  year: Int = 2026,
  body: Int? = none,
  premises: Int? = none,
  is_verified: Bool = true,
) -> Int {
  details = json.object()
    .put("body_id", body else @hmc)
    .put("premises_id", premises else @plant)
    .put("number", number)
    .put("activities", Scope {}.activities)
    .put("meats", meats)
    .put("first_day", "{year}-01-01")
    .put("last_day", "{year}-12-31")
  id = staff().post("/certificates", details.finish()).int_at("id")
  if is_verified {
    expect staff().post("/certificates/{id}/verify", "").status() == 200
  }

  id
}

fn Story.slaughter(
  self,
  meat: Str = "lamb",
  day: Str = "2026-11-02",
  premises: Int? = none,
) -> Int {
  premises_id = premises else @plant
  step = Handled { activity: "slaughter", premises_id, first_day: day, last_day: day }
  enter_batch(@sam, "{meat} {premises_id}", [step], meat).int_at("id")
}

fn suspend_from(certificate: Int, day: Str = "2026-11-01", entry_only: Bool? = none) -> Reply {
  body = json.object().put("first_day", day)
  staff().post(
    "/certificates/{certificate}/suspensions",
    if entry_only is some(is_so) { body.put("entry_only", is_so).finish() } else { body.finish() },
  )
}

fn report_on(order: Int) -> Reply { staff().get("/orders/{order}/coverage") }

test "a change of bodies puts an order on the notice of the suspension that's then to blame" {
  with_server(() => {
    story = begin_story()
    (_, by_hfa) = (story.certify(), story.certify(body: story.hfa))
    order = filled_order(story.noor, story.slaughter())
    id = suspend_from(by_hfa).int_at("id")
    expect notice(id) == []

    _ = accept(story.noor, [])
    expect report_on(order).json_at("is_covered") == "false" and notice(id) == []

    by = each(story.noor.client, staff())
    expect by.put(
      "/customers/{story.noor.id}/bodies",
      json.object().put("body_ids", [story.hfa]).finish(),
    ).status() == 200
    expect notice(id) == [order]
    expect listed(staff().get("/suspensions/{id}/customers")) == [story.noor.id]

    // The line keeps the bodies that it was judged by.
    _ = accept(story.noor, [story.hmc])
    expect report_on(order).json_at("is_covered") == "true"
    expect notice(id) == [order] and covered_again(id) == [false]
    expect deliver(order).status() == 200
  })
}

test "an order that had no coverage to lose joins a notice once a verification would give it some" {
  with_server(() => {
    shop = open_shop()
    order = filled_order(shop.ann, shop.add_batch(1, 2))
    pending =
      staff().post("/certificates", certificate_json(shop.hfa, shop.plant, 1, 31)).int_at("id")
    id = suspend(pending, 1).int_at("id")
    _ = accept(shop.ann, [shop.hfa])
    expect notice(id) == []
    expect staff().post("/certificates/{pending}/verify", "").status() == 200
    expect notice(id) == [order]
  })
}

test "a change of bodies that races a suspension or an allocation leaves no order off the notice" {
  with_server(() => {
    story = begin_story()
    (_, by_hfa, batch) = (story.certify(), story.certify(body: story.hfa), story.slaughter())
    (order, late) = (filled_order(story.noor, batch), place_order(story.noor))
    replies = simulate(only: [], () => {
      tasks.map_index(3, i => match i {
        0 => suspend_from(by_hfa)
        1 => accept(story.noor, [story.hfa])
        else => allocate(late, batch)
      })
    })

    expect replies[1].status() == 200
    expect replies[2].status() == 200 or replies[2].text_at("code") == "not_covered"
    expect notice(replies[0].int_at("id"))
      == if replies[2].status() == 200 { [order, late] } else { [order] }
  })
}

// ## From slaughter to delivery
// Days are in November 2026. Each of the premises has one certificate from HMC for all of that
// year, and the batch is slaughtered at the abattoir on the 2nd, and kept at the store through the
// 5th.

fn november(day: Int) -> Text { "2026-11-{day.zero_pad(2)}" }

fn during(activity: Str, premises_id: Int, first: Int, last: Int) -> Handled {
  Handled { activity, premises_id, first_day: november(first), last_day: november(last) }
}

fn add_steps(by: TestClient, batch: Int, steps: [Handled]) -> Reply {
  by.post("/batches/{batch}/steps", json.object().put("steps", steps).finish())
}

data Site { id: Int, certificate: Int }
data Trail { sam: Party, noor: Party, store: Site, shop: Site, batch: Int }

fn begin_trail(is_shop_verified: Bool = true) -> Trail {
  (story, store, shop) = (begin_story(), add_premises("Store"), add_premises("Shop"))
  _ = story.certify()
  steps = [during("slaughter", story.plant, 2, 2), during("storage", store, 2, 5)]
  Trail {
    sam: story.sam,
    noor: story.noor,
    store: Site { id: store, certificate: story.certify(premises: store) },
    shop: Site {
      id: shop,
      certificate: story.certify(premises: shop, is_verified: is_shop_verified),
    },
    batch: enter_batch(story.sam, "L1", steps).int_at("id"),
  }
}

fn Site.storage(self, first: Int, last: Int) -> Handled { during("storage", @id, first, last) }

fn Site.suspend_from(self, day: Int) -> Int {
  suspend_from(@certificate, november(day)).int_at("id")
}

fn Trail.allocated(self) -> Int { filled_order(@noor, @batch) }

fn Trail.delivered(self, day: Int) -> Int {
  order = @allocated()
  expect deliver_on(order, november(day)).status() == 200
  order
}

fn conflict(reply: Reply) -> Text {
  expect reply.status() == 409
  reply.text_at("code")
}

fn covered_now(suspension: Int) -> List<Text> {
  page = staff().get("/suspensions/{suspension}/notice")
  List.filled_by(page.int_at("items.size"), at => page.json_at("items.{at}.is_covered_now"))
}

test "an order that an added step left uncovered joins a notice once it's owed to a suspension" {
  with_server(() => {
    trail = begin_trail(is_shop_verified: false)
    (id, order) = (trail.shop.suspend_from(1), trail.allocated())
    expect add_steps(staff(), trail.batch, [trail.shop.storage(6, 6)]).status() == 200
    expect report_on(order).json_at("is_covered") == "false" and notice(id) == []
    expect staff().post("/certificates/{trail.shop.certificate}/verify", "").status() == 200
    expect notice(id) == [order]
  })
}

test "an added step puts an allocated order on a standing notice, and spares a delivered one" {
  with_server(() => {
    trail = begin_trail()
    (_, allocated) = (trail.delivered(5), trail.allocated())
    id = trail.shop.suspend_from(1)
    expect notice(id) == []

    expect add_steps(trail.sam.client, trail.batch, [trail.shop.storage(6, 6)]).status() == 200
    expect notice(id) == [allocated] and offers(allocated) == [] and covered_again(id) == [false]
    expect listed(staff().get("/suspensions/{id}/customers")) == [trail.noor.id]
    expect rescind(id).status() == 200
    expect covered_again(id) == [true] and covered_now(id) == ["true"]
    expect offers(allocated) == [trail.batch]
  })
}

test "a line keeps its steps, and also says whether its order is covered now" {
  with_server(() => {
    trail = begin_trail()
    (order, steps) = (trail.allocated(), steps_of(trail.batch))
    id = trail.store.suspend_from(4)
    expect notice(id) == [order]
    expect add_steps(staff(), trail.batch, [during("storage", add_premises("Yard"), 6, 6)]).status()
      == 200
    expect rescind(id).status() == 200
    expect covered_again(id) == [true] and covered_now(id) == ["false"]

    if each(false, true) {
      expect allocate(order, enter_batch(trail.sam, "L2", steps).int_at("id")).status() == 200
      expect covered_now(id) == ["true"]
    }

    expect staff().post("/orders/{order}/cancel", "").status() == 200
    expect covered_again(id) == [true] and covered_now(id) == ["null"]
  })
}

test "a step that races a suspension, an allocation and a delivery leaves no order off the notice" {
  set_time_limit(5m)
  with_server(() => {
    trail = begin_trail()
    (held, leaving, late) = (trail.allocated(), trail.allocated(), place_order(trail.noor))
    replies = simulate(only: [], () => {
      tasks.map_index(4, i => match i {
        0 => add_steps(trail.sam.client, trail.batch, [trail.shop.storage(5, 6)])
        1 => suspend_from(trail.shop.certificate)
        2 => allocate(late, trail.batch)
        else => deliver_on(leaving, november(5))
      })
    })

    expect replies[0].status() == 200
    expect replies[2..].all(reply => reply.status() == 200 or conflict(reply) == "not_covered")

    // Only a delivery that came before the step is spared.
    affected = [held, leaving, late].filter(order => {
      report_on(order).status() == 200 and report_on(order).int_at("steps.size") == 3
    })

    expect affected.has(held) and affected.has(late) == (replies[2].status() == 200)
    expect notice(replies[1].int_at("id")) == affected
  })
}

// ## Taking a step back
// These go on from the same trail.

fn Trail.add(self, step: Handled) { expect add_steps(staff(), @batch, [step]).status() == 200 }

fn take_back(batch: Int, number: Int, by: TestClient = staff()) -> Reply {
  by.delete("/batches/{batch}/steps/{number}")
}

fn Trail.take_back(self, number: Int) { expect take_back(@batch, number).status() == 200 }

fn reported_steps(report: Reply) -> List<Handled> {
  List.filled_by(
    report.int_at("steps.size"),
    at => json.decode<Handled>(report.json_at("steps.{at}.step")),
  )
}

// A step at the depot leaves it no coverage to lose, and one at the shop loses it that first.
test "taking a step back puts an order on the notice of the suspension that's then to blame" {
  with_server(() => {
    trail = begin_trail()
    (order, earlier) = (trail.allocated(), trail.shop.suspend_from(1))
    trail.add(during("storage", each(add_premises("Depot"), trail.shop.id), 6, 6))
    (id, listed_before) = (trail.store.suspend_from(4), notice(earlier))
    expect notice(id) == []

    trail.take_back(3)
    expect notice(id) == [order] and notice(earlier) == listed_before
    expect listed(staff().get("/suspensions/{id}/customers")) == [trail.noor.id]
    expect rescind(id).status() == 200
    expect covered_again(id) == [true]
  })
}

test "an order whose step was replaced joins a notice once a verification leaves it owed to one" {
  with_server(() => {
    trail = begin_trail(is_shop_verified: false)
    (id, order) = (trail.shop.suspend_from(1), trail.allocated())
    trail.take_back(2)
    trail.add(trail.shop.storage(2, 5))
    expect notice(id) == []
    expect staff().post("/certificates/{trail.shop.certificate}/verify", "").status() == 200
    expect notice(id) == [order]
  })
}

test "a delivered order is handed on by a step that has been taken back" {
  with_server(() => {
    trail = begin_trail()
    trail.add(trail.shop.storage(6, 8))
    order = trail.delivered(8)
    trail.take_back(3)
    ids = [1, 7].map(day => trail.shop.suspend_from(day))
    expect ids.map(id => notice(id)) == [[order], []]
    expect rescind(ids[0]).status() == 200
    expect notice(ids[1]) == [order]
  })
}

test "a line keeps a step that's taken back, and says that its order is covered now" {
  with_server(() => {
    trail = begin_trail()
    (order, id) = (trail.allocated(), trail.shop.suspend_from(1))
    trail.add(trail.shop.storage(6, 6))
    trail.take_back(3)
    if each(false, true) { trail.add(trail.store.storage(6, 6)) }
    expect notice(id) == [order] and covered_again(id) == [false] and covered_now(id) == ["true"]
    expect rescind(id).status() == 200
    expect covered_again(id) == [true]
  })
}

test "a delivery that races a step's taking back and a suspension is refused, or keeps the step" {
  set_time_limit(5m)
  with_server(() => {
    trail = begin_trail()
    trail.add(trail.shop.storage(6, 8))
    (steps, leaving, late) = (steps_of(trail.batch), trail.allocated(), place_order(trail.noor))
    replies = simulate(only: [], () => {
      tasks.map_index(4, i => match i {
        0 => take_back(trail.batch, 3)
        1 => suspend_from(trail.store.certificate)
        2 => allocate(late, trail.batch)
        else => deliver_on(leaving, november(8))
      })
    })

    (is_allocated, is_delivered) = (replies[2].status() == 200, replies[3].status() == 200)
    expect replies[0].status() == 200
    expect is_allocated or conflict(replies[2]) == "not_covered"
    expect is_delivered or conflict(replies[3]) is "not_covered" | "unaccounted_day"
    expect reported_steps(report_on(leaving)) == if is_delivered { steps } else { steps[..2] }
    expect notice(replies[1].int_at("id")) == if is_allocated { [leaving, late] } else { [leaving] }
  })
}

// ## A model
// It's written from the spec's words, and keeps the days of each certificate and suspension as a
// list. Bodies, premises, customers and the rest are known by their positions.

table Extent     | scope: Scope {
  everything     | Scope { meats: ["lamb", "beef"] }
  only_lamb      | Scope {}
  only_beef      | Scope { meats: ["beef"] }
  only_slaughter | Scope { activities: ["slaughter"], meats: ["lamb", "beef"] }
  no_cutting     | Scope { activities: ["slaughter", "storage"], meats: ["lamb", "beef"] }
  no_slaughter   | Scope { activities: ["cutting", "storage"], meats: ["lamb", "beef"] }
}

// Those with one serial are one certificate. Only those with one spelling can be duplicates.
table Number    | typed: Text     | serial: Int | spelling: Int {
  usual         | "C-1"           | 1           | 1
  in_lower_case | "c-1"           | 1           | 1
  repunctuated  | "c \u{2013} 1." | 1           | 2
  other         | "C-2"           | 2           | 3
}

data ModelCertificate {
  id: Int,
  body: Int,
  premises: Int,
  number: Number,
  days: List<Int>,
  extent: Extent,
  is_verified: Bool = false,
}

// One that has been rescinded has no days. Its notice has each order as it was when it was listed.
data ModelSuspension {
  id: Int,
  recorded_on: ModelCertificate,
  entry_only: Bool,
  days: List<Int>,
  notice: List<ModelOrder> = [],
}

data ModelStep { activity: Text, premises: Int, days: List<Int> }

data ModelBatch {
  id: Int,
  meat: Text,
  steps: List<ModelStep>,
  is_sold_out: Bool = false,
  is_withdrawn: Bool = false,
}

data ModelOrder {
  id: Int,
  customer: Int,
  meat: Text,
  batch: Int? = none,
  bodies: List<Int> = [],
  steps: List<ModelStep> = [],  // Those that it was delivered by, or that a line was judged by.
  delivered_on: Int? = none,
  is_closed: Bool = false,
}

data Model {
  bodies: List<Int>,
  premises: List<Int>,
  supplier: Party,
  customers: List<Party>,
  contacts: List<Text> = ["ann@example.com", "bo@example.com"],
  accepted: List<List<Int>> = [[], []],
  certificates: List<ModelCertificate> = [],
  suspensions: List<ModelSuspension> = [],
  batches: List<ModelBatch> = [],
  orders: List<ModelOrder> = [],
}

fn days_between(a: Int, b: Int) -> List<Int> {
  List.filled_by((a - b).abs() + 1, n => min(a, b) + n)
}

// Each step is its activity, its premises, and its first and last day.
fn Model.add_batch(edit self, meat: Str, steps: [(Str, Int, Int, Int)]) {
  entered =
    steps.map(((activity, at, first, last)) => handled(activity, @premises[at], first, last))
  @batches.push(ModelBatch {
    id: enter_batch(@supplier, "B{@batches.size}", entered, meat).int_at("id"),
    meat,
    steps: steps.map(((activity, premises, first, last)) => ModelStep {
      activity,
      premises,
      days: days_between(first, last),
    }),
  })
}
