// A slow, plain model of the service, which histories.tests compares with the server. It's written
// from the spec's words, and shares no code with the server. It keeps the days of each certificate
// and suspension as a list. Bodies, premises, customers and the rest are known by their positions.
import json
import server/scenarios { Reply }
import ../main
import ./direct_sql { rule_against, rule_against_allocating }
import ./requests {
  Entry, Handled, Party, accept, add_body, add_entry, add_party, add_premises, add_steps, allocate,
  cancel, conflict, deliver_on, enter_batch, handled, id_of, lift, listed, notice, november, offers,
  place_order, refused_field, rescind, sell_out, set_contact, staff, suspend, suspensions_of,
  take_back, verify, withdraw,
}

with main

// No day in a history is later than this, so it stands for until further notice.
pub const end_of_month = 30

pub type Few = Int where 0 <= it <= 1
pub type Place = Int where 0 <= it <= 2
pub type Pick = Int where 0 <= it <= 11
pub type Early = Int where 1 <= it <= 6

pub data Scope {
  activities: List<Text> = ["slaughter", "cutting", "storage"],
  meats: List<Text> = ["lamb"],
}

pub table Extent | scope: Scope {
  everything     | Scope { meats: ["lamb", "beef"] }
  only_lamb      | Scope {}
  only_beef      | Scope { meats: ["beef"] }
  only_slaughter | Scope { activities: ["slaughter"], meats: ["lamb", "beef"] }
  no_cutting     | Scope { activities: ["slaughter", "storage"], meats: ["lamb", "beef"] }
  no_slaughter   | Scope { activities: ["cutting", "storage"], meats: ["lamb", "beef"] }
}

// Those with one serial are one certificate. Only those with one spelling can be duplicates.
pub table Number | typed: Text     | serial: Int | spelling: Int {
  usual          | "C-1"           | 1           | 1
  in_lower_case  | "c-1"           | 1           | 1
  repunctuated   | "c \u{2013} 1." | 1           | 2
  other          | "C-2"           | 2           | 3
}

// It begins this many days after the batch's last step did, which may leave a gap.
pub data Added { is_cutting: Bool, premises: Place, delay: Place, more_days: Place }

pub type Action =
  | certify(
    body: Few,
    premises: Place,
    number: Number,
    from: Early,
    to: Early,
    extent: Extent,
    is_verified: Bool,
  )
  | verify(certificate: Pick)
  | reject(certificate: Pick)
  | add_step(batch: Pick, step: Added)
  | take_back(batch: Pick, number: Pick?)
  | sell_out(batch: Pick)
  | withdraw(batch: Pick)
  | accept(customer: Few, first_body: Bool, second_body: Bool)
  | set_contact(customer: Few, extension: Pick)
  | allocate(order: Pick, batch: Pick)
  | deliver(order: Pick, day: Pick?)
  | cancel(order: Pick)
  | suspend(certificate: Pick, from: Early, to: Early?, entry_only: Bool)
  | lift(suspension: Pick, last: Early)
  | rescind(suspension: Pick)

pub data ModelCertificate {
  id: Int,
  body: Int,
  premises: Int,
  number: Number,
  days: List<Int>,
  extent: Extent,
  is_verified: Bool = false,
}

fn ModelCertificate.identity(self) -> (Int, Int, Int) { (@body, @premises, @number.serial) }

// One that has been rescinded has no days. Its notice has each order as it was when it was listed.
pub data ModelSuspension {
  id: Int,
  recorded_on: ModelCertificate,
  entry_only: Bool,
  days: List<Int>,
  notice: List<ModelOrder> = [],
}

fn ModelSuspension.reaches(self, entry: ModelCertificate) -> Bool {
  if @entry_only {
    entry.id == @recorded_on.id
  } else {
    entry.identity() == @recorded_on.identity()
  }
}

pub data ModelStep { activity: Text, premises: Int, days: List<Int> }

pub data ModelBatch {
  id: Int,
  meat: Text,
  steps: List<ModelStep>,
  is_sold_out: Bool = false,
  is_withdrawn: Bool = false,
}

pub data ModelOrder {
  id: Int,
  customer: Int,
  meat: Text,
  batch: Int? = none,
  bodies: List<Int> = [],
  steps: List<ModelStep> = [],  // Those that it was delivered by, or that a line was judged by.
  delivered_on: Int? = none,
  is_closed: Bool = false,
}

pub data Model {
  bodies: List<Int>,
  premises: List<Int>,
  supplier: Party,
  customers: List<Party>,
  contacts: List<Text> = ["noor@example.com", "bo@example.com"],
  accepted: List<List<Int>> = [[], []],
  certificates: List<ModelCertificate> = [],
  suspensions: List<ModelSuspension> = [],
  batches: List<ModelBatch> = [],
  orders: List<ModelOrder> = [],
}

// ## The rules

pub fn days_between(a: Int, b: Int) -> List<Int> {
  List.filled_by((a - b).abs() + 1, n => min(a, b) + n)
}

fn Model.as_entered(self, step: ModelStep) -> Handled {
  handled(step.activity, @premises[step.premises], step.days[0], step.days[step.days.size - 1])
}

fn Model.held_certificate(self, meat: Str, step: ModelStep, body: Int, day: Int) -> Bool {
  @certificates.any(held => {
    held.is_verified
      and held.body == body
      and held.premises == step.premises
      and held.extent.scope.activities.has(step.activity)
      and held.extent.scope.meats.has(meat)
      and held.days.has(day)
      and not @suspensions.any(s => s.reaches(held) and s.days.has(day))
  })
}

fn Model.covers_step(self, meat: Str, step: ModelStep, body: Int) -> Bool {
  step.days.all(day => @held_certificate(meat, step, body, day))
}

fn Model.is_covered(self, order: ModelOrder) -> Bool {
  order.steps.all(step => order.bodies.any(body => @covers_step(order.meat, step, body)))
}

// The order with the steps and the bodies that it goes by now.
fn Model.as_judged(self, order: ModelOrder) -> ModelOrder {
  if order.is_closed { return order }
  at = order.batch else return order
  ModelOrder { ..order, steps: @batches[at].steps, bodies: @accepted[order.customer] }
}

// The order as it would be after a delivery on that day, if the rules allow one.
pub fn Model.as_delivered(self, order: ModelOrder, day: Int) -> ModelOrder? {
  batch = @batches[try order.batch]
  all_days = batch.steps.flat_map(step => copy step.days)
  if order.is_closed or batch.is_withdrawn { return none }
  if all_days.all(other => day < other) or all_days.all(other => day > other) { return none }

  steps = batch.steps
    .map(step => ModelStep { ..step, days: step.days.filter(other => other <= day) })
    .filter(step => not step.days.is_empty())
  delivered = ModelOrder { ..@as_judged(order), steps, delivered_on: day, is_closed: true }
  if @is_covered(delivered) { delivered } else { none }
}

fn Model.uncovered_orders(self) -> List<Int> {
  @orders
    .filter(order => order.batch is not none and not @is_covered(@as_judged(order)))
    .map(order => order.id)
}

// Goes through the suspensions as they now stand, and lists each order under the one that takes its
// coverage. Unlike the server, this looks at every order and every suspension, whatever has
// changed.
pub fn Model.update_notices(edit self) {
  var replayed = Model { ..self, suspensions: [] }
  for edit suspension in @suspensions {
    lost_before = replayed.uncovered_orders()
    replayed.suspensions.push(suspension)
    lost = replayed.uncovered_orders().filter(id => not lost_before.has(id))
    for order in replayed.orders.filter(order => lost.has(order.id)) {
      suspension.notice.push(replayed.as_judged(order))
    }

    suspension.notice.sort_by(order => order.id)
    suspension.notice.dedup_by(order => order.id)
  }
}

fn Model.suits(self, order: ModelOrder, at: Int) -> Bool {
  batch = @batches[at]
  batch.meat == order.meat
    and not batch.is_sold_out
    and not batch.is_withdrawn
    and @is_covered(ModelOrder { ..order, steps: batch.steps, bodies: @accepted[order.customer] })
}

// ## Acting on both

// Expects the server to have done what was asked if the rules allow it, and else to have refused.
fn is_done(reply: Reply, is_allowed: Bool, status: Int = 200) -> Bool {
  expect reply.status() == if is_allowed { status } else { 409 }
  is_allowed
}

// Does the action on both the server and the model. A pick wraps around the list that it's from.
pub fn Model.act(edit self, action: Action) {
  has_suspensions = not @suspensions.is_empty()
  match action {
    :certify(body, premises, number, from, to, extent, is_verified) => {
      is_added = @add_entry(body, premises, number, days_between(from, to), extent)
      if is_added and is_verified { @verify(@certificates.size - 1) }
    }
    :verify(pick) => @verify(pick % @certificates.size)
    :reject(pick) => @reject(pick % @certificates.size)
    :add_step(pick, added) => @add_step(pick % @batches.size, added)
    :take_back(pick, number) => @take_back(pick % @batches.size, number.map(n => n % 5))
    :sell_out(pick) => @sell_out(pick % @batches.size)
    :withdraw(pick) => @withdraw(pick % @batches.size)
    :accept(customer, first_body, second_body) => @accept(customer, [first_body, second_body])
    :set_contact(customer, extension) => @set_contact(customer, "01274 496000 x{extension}")
    :allocate(pick, batch) => @allocate(pick % @orders.size, batch % @batches.size)
    :deliver(pick, day) => @deliver(pick % @orders.size, day.map(n => n % 7 + 1))
    :cancel(pick) => @cancel(pick % @orders.size)
    :suspend(pick, from, to, entry_only) =>
      @suspend(pick % @certificates.size, from, to, entry_only)
    :lift(pick, last) => if has_suspensions { @lift(pick % @suspensions.size, last) }
    :rescind(pick) => if has_suspensions { @rescind(pick % @suspensions.size) }
  }

  @update_notices()
}

// Returns false if it's a duplicate.
fn Model.add_entry(
  edit self,
  body: Int,
  premises: Int,
  number: Number,
  days: [Int],
  extent: Extent,
) -> Bool {
  is_new = not @certificates.any(
    c => c.identity() == (body, premises, number.serial)
      and c.number.spelling == number.spelling
      and c.extent == extent
      and c.days == days
  )
  details = Entry {
    body_id: @bodies[body],
    premises_id: @premises[premises],
    number: number.typed,
    activities: extent.scope.activities,
    meats: extent.scope.meats,
  }

  reply = add_entry(details.during(days[0], days[days.size - 1]), by: @supplier.client)
  if not is_done(reply, is_new, 201) { return false }
  @certificates.push(ModelCertificate { id: id_of(reply), body, premises, number, days, extent })
  true
}

fn Model.verify(edit self, at: Int) {
  expect verify(@certificates[at].id).status() == 200
  @certificates[at].is_verified = true
}

fn Model.reject(edit self, at: Int) {
  id = @certificates[at].id
  may = not @certificates[at].is_verified and not @suspensions.any(s => s.recorded_on.id == id)
  if is_done(staff().delete("/certificates/{id}"), may, 204) { @certificates.remove(at) }
}

fn Model.add_step(edit self, at: Int, added: Added) {
  batch = @batches[at]
  first = batch.steps[batch.steps.size - 1].days[0] + added.delay
  step = ModelStep {
    activity: if added.is_cutting { "cutting" } else { "storage" },
    premises: added.premises,
    days: days_between(first, first + added.more_days),
  }

  if step.days.has(end_of_month + 1) { return }
  reply = add_steps(batch.id, [@as_entered(step)], by: @supplier.client)
  follows_on = batch.steps.any(other => other.days.has(first) or other.days.has(first - 1))
  if not batch.is_withdrawn and not follows_on {
    expect refused_field(reply) == "steps"
  } else if is_done(reply, not batch.is_withdrawn) {
    @batches[at].steps.push(step)
  }
}

// Unless a number is chosen, it's the last step's.
fn Model.take_back(edit self, at: Int, chosen: Int?) {
  edit batch = @batches[at]
  number = chosen else batch.steps.size
  reply = take_back(batch.id, number)
  if number == 0 or number > batch.steps.size {
    expect reply.status() == 404
  } else if batch.is_withdrawn {
    expect conflict(reply) == "withdrawn"
  } else if number < batch.steps.size {
    expect conflict(reply) == "not_last"
  } else if batch.steps.size == 1 {
    expect conflict(reply) == "only_step"
  } else {
    _ = batch.steps.pop()
    expect reply.status() == 200 and reply.int_at("steps.size") == batch.steps.size
  }
}

fn Model.sell_out(edit self, at: Int) {
  edit batch = @batches[at]
  reply = sell_out(batch.id, by: @supplier.client)
  if is_done(reply, not batch.is_withdrawn) { batch.is_sold_out = true }
}

fn Model.withdraw(edit self, at: Int) {
  expect withdraw(@batches[at].id, by: @supplier.client).status() == 200
  @batches[at].is_withdrawn = true
}

fn Model.accept(edit self, customer: Int, is_accepted: [Bool; 2]) {
  @accepted[customer] = [0, 1].filter(body => is_accepted[body])
  body_ids = @accepted[customer].map(body => @bodies[body])
  expect accept(@customers[customer], body_ids).status() == 200
}

fn Model.set_contact(edit self, customer: Int, contact: Str) {
  party = @customers[customer]
  expect set_contact(party.client, party.id, contact).status() == 200
  @contacts[customer] = contact
}

fn Model.allocate(edit self, at: Int, batch: Int) {
  order = @orders[at]
  may = not order.is_closed and @suits(order, batch)
  if is_done(allocate(order.id, @batches[batch].id), may) {
    @orders[at] = ModelOrder { ..order, batch, bodies: @accepted[order.customer] }
  }
}

// Unless a day is chosen, it's the batch's last. No batch begins before the 1st.
fn Model.deliver(edit self, at: Int, chosen: Int?) {
  last = @as_judged(@orders[at]).steps.flat_map(step => copy step.days).max() else 1
  day = chosen else last
  delivered = @as_delivered(@orders[at], day)
  _ = is_done(deliver_on(@orders[at].id, november(day)), delivered is not none)
  if delivered is some(order) { @orders[at] = order }
}

fn Model.cancel(edit self, at: Int) {
  edit order = @orders[at]
  if is_done(cancel(order.id), not order.is_closed) {
    order = ModelOrder { ..order, batch: none, bodies: [], is_closed: true }
  }
}

fn Model.suspend(edit self, at: Int, from: Int, to: Int?, entry_only: Bool) {
  (certificate, days) = (@certificates[at], days_between(from, to else end_of_month))
  reply = suspend(certificate.id, days[0], to.map(day => max(from, day)), entry_only)
  new = ModelSuspension { id: 0, recorded_on: certificate, entry_only, days }
  may = @certificates.any(entry => new.reaches(entry) and days.any(day => entry.days.has(day)))
  if not is_done(reply, may, 201) { return }

  (id, lost_before) = (id_of(reply), @uncovered_orders())
  @suspensions.push(ModelSuspension { ..new, id })
  expect notice(id) == @uncovered_orders().filter(order => not lost_before.has(order))
}

fn Model.lift(edit self, at: Int, last: Int) {
  edit suspension = @suspensions[at]
  reply = lift(suspension.id, last)
  if suspension.days.first() is some(first) and last < first {
    expect refused_field(reply) == "last_day"
  } else if is_done(reply, suspension.days.has(last)) {
    suspension.days.retain(day => day <= last)
  }
}

fn Model.rescind(edit self, at: Int) {
  edit suspension = @suspensions[at]
  if is_done(rescind(suspension.id), not suspension.days.is_empty()) { suspension.days.clear() }
}

// Each step is its activity, its premises, and its first and last day.
fn Model.add_batch(edit self, meat: Str, steps: [(Str, Int, Int, Int)]) {
  entered =
    steps.map(((activity, at, first, last)) => handled(activity, @premises[at], first, last))
  @batches.push(ModelBatch {
    id: id_of(enter_batch(@supplier, "B{@batches.size}", entered, meat)),
    meat,
    steps: steps.map(((activity, premises, first, last)) => ModelStep {
      activity,
      premises,
      days: days_between(first, last),
    }),
  })
}

// Starts with filled orders, so that nearly every action has something to affect.
pub fn busy_model() -> Model {
  var model = Model {
    bodies: [add_body("HMC"), add_body("HFA")],
    premises: ["Abattoir", "Store", "Chiller"].map(name => id_of(add_premises(name))),
    supplier: add_party("sam", :supplier),
    customers: [add_party("noor", :customer), add_party("bo", :customer)],
  }

  model.add_batch("lamb", [("slaughter", 0, 2, 2), ("storage", 1, 3, 5)])
  model.add_batch("beef", [("slaughter", 0, 1, 2), ("storage", 1, 2, 6), ("cutting", 0, 4, 4)])
  model.add_batch("lamb", [("slaughter", 0, 1, 1), ("storage", 0, 2, 2)])
  model.add_batch("lamb", [("slaughter", 0, 5, 5), ("storage", 1, 6, 6)])
  model.add_batch("lamb", [("slaughter", 0, 3, 3), ("cutting", 1, 3, 4)])

  model.act(:certify(0, 0, :usual, 1, 6, :everything, true))
  model.act(:certify(1, 0, :usual, 1, 4, :only_slaughter, true))
  model.act(:certify(0, 1, :usual, 1, 3, :everything, true))
  model.act(:certify(1, 0, :other, 1, 6, :only_lamb, false))
  model.act(:certify(0, 1, :in_lower_case, 4, 6, :no_slaughter, true))
  model.act(:certify(1, 1, :usual, 1, 6, :no_cutting, false))
  model.act(:accept(0, true, false))
  model.act(:accept(1, true, true))

  // Each customer has an order of each batch.
  for batch in 0..model.batches.size {
    for customer in 0..2 {
      meat = model.batches[batch].meat
      model.orders.push(ModelOrder {
        id: place_order(model.customers[customer], meat),
        customer,
        meat,
      })

      model.act(:allocate(model.orders.size - 1, batch))
    }
  }

  expect model.orders.all(order => order.batch is not none)
  model
}

// Records it as an older build might have left it, with nobody on its notice.
pub fn Model.store_suspension(edit self, at: Int, days: [Int], entry_only: Bool) {
  (id, entry) = (@suspensions.size + 1, @certificates[at])
  expect rule_against("""
    insert into suspension (id, certificate_id, entry_only, first_day, last_day, reason, recorded_by)
    values ({id}, {entry.id}, {entry_only}, {november(days[0])}::text::date,
      {november(days[days.size - 1])}::text::date, '', 1)
    """)
    is none
  @suspensions.push(ModelSuspension { id, recorded_on: entry, entry_only, days })
}

// ## Comparing them

pub fn Model.check_offers(self) {
  // These are each customer's first order of each meat.
  for order in @orders[..4] {
    suitable = List.filled_by(@batches.size, at => at).filter(batch => @suits(order, batch))
    expect offers(order.id) == suitable.map(batch => @batches[batch].id)
  }
}

pub fn Model.check_notices(self) {
  var notified = List<Int>()
  for suspension in @suspensions {
    page = staff().get("/suspensions/{suspension.id}/notice")
    expect listed(page, "order_id") == suspension.notice.map(order => order.id)
    for at, order in suspension.notice {
      batch = order.batch else panic("only a filled order can lose its coverage")
      expect page.int_at("items.{at}.customer_id") == @customers[order.customer].id
      expect page.int_at("items.{at}.batch_id") == @batches[batch].id
      expect page.json_at("items.{at}.is_covered_again") == "{@is_covered(order)}"
      present = @orders.first_where(other => other.id == order.id) else panic("no order is deleted")
      expect page.json_at("items.{at}.is_covered_now")
        == json.encode(present.batch.map(_ => @is_covered(@as_judged(present))))
    }

    to_notify =
      [0, 1].filter(customer => suspension.notice.any(order => order.customer == customer))
    customers = staff().get("/suspensions/{suspension.id}/customers")
    expect listed(customers) == to_notify.map(customer => @customers[customer].id)
    for at, customer in to_notify {
      expect customers.text_at("items.{at}.contact") == @contacts[customer]
    }

    if not suspension.days.is_empty() { notified.extend(listed(page, "order_id")) }
  }

  // Whatever happened, nobody has meat that suspensions have left uncovered without being on a
  // standing one's notice.
  never_covered = Model { ..self, suspensions: [] }.uncovered_orders()
  expect @uncovered_orders().all(order => notified.has(order) or never_covered.has(order))
}

pub fn Model.check_withdrawals(self) {
  affected = @orders.filter(order => order.batch is some(at) and @batches[at].is_withdrawn)
  page = staff().get("/withdrawals")
  expect listed(page, "order_id") == affected.map(order => order.id)
  expect listed(page, "customer_id") == affected.map(order => @customers[order.customer].id)
  for at, order in affected {
    expect page.text_at("items.{at}.contact") == @contacts[order.customer]
    expect page.text_at("items.{at}.status")
      == if order.is_closed { "delivered" } else { "allocated" }
  }
}

pub fn Model.check_suspensions(self) {
  for entry in @certificates {
    expect suspensions_of(entry.id) == @suspensions.filter(s => s.reaches(entry)).map(s => s.id)
  }
}

// Compares what each order was left with, and what its report says of that.
pub fn Model.check_orders(self) {
  for order in @orders {
    saved = staff().get("/orders/{order.id}")
    expect saved.json_at("batch_id") == json.encode(order.batch.map(at => @batches[at].id))
    expect saved.json_at("delivered_on")
      == json.encode(order.delivered_on.map(day => november(day)))
    at = order.batch else continue
    expect saved.json_at("accepted_body_ids")
      == json.encode(order.bodies.map(body => @bodies[body]))

    report = @customers[order.customer].client.get("/orders/{order.id}/coverage")
    judged = @as_judged(order)
    expect report.json_at("is_covered") == "{@is_covered(judged)}"
    expect report.json_at("accepted_body_ids")
      == json.encode(judged.bodies.map(body => @bodies[body]))
    expect report.json_at("is_withdrawn") == "{@batches[at].is_withdrawn}"
    expect report.int_at("steps.size") == judged.steps.size
    for position, step in judged.steps {
      expect report.json_at("steps.{position}.step") == json.encode(@as_entered(step))
      covering = [0, 1].filter(body => @covers_step(order.meat, step, body))
      expect report.json_at("steps.{position}.covering_body_ids")
        == json.encode(covering.map(body => @bodies[body]))
    }
  }
}

// Tries each batch on a new order behind the server's back, since the server would never send the
// database one that it should refuse.
pub fn Model.check_database(self) {
  for at, batch in @batches {
    for customer, bodies in @accepted {
      order = ModelOrder {
        id: place_order(@customers[customer], batch.meat),
        customer,
        meat: batch.meat,
      }

      refusal = rule_against_allocating(order.id, batch.id, bodies.map(body => @bodies[body]))
      expect (refusal is none) == @suits(order, at)
    }
  }
}
