// A customer orders some meat, and is offered the batches of it that their bodies cover.
import error
import json { Json }
import sql { Row }
import time { Date }
import server/db { Page, Tx }
import server/http { Created, Staff }
import server/row
import server/row_ids { Id }
import server/verbs { Verbs }
import ./access { CustomerOrStaff, Orders }
import ./batches { Batch }
import ./coverage { Meat }
import ./customers
import ./fields { Day, Paging, Remark }
import ./handling
import ./judging { Judged, Version }
import ./register

pub fn add_routes(edit router: http.Router<Text>) {
  router.change("POST /customers/:id/orders", place_order)
  router.read("GET /orders", list_orders)
  router.read("GET /orders/:id", show_order)
  router.query("GET /orders/:id/offers", list_offers)
  router.change("PUT /orders/:id/batch", allocate)
  router.change("POST /orders/:id/deliver", deliver)
  router.change("POST /orders/:id/cancel", cancel)
}

pub table Status | is_closed: Bool {
  open           | false
  allocated      | false
  delivered      | true
  canceled       | true
}

pub Status is Json, Row

pub data Order {
  id: Id<Orders>,
  customer_id: Int,
  meat: Meat,
  details: Text,
  status: Status,
  batch_id: Int?,
  accepted_body_ids: List<Int>?,  // Its customer's, when it was allocated or delivered.
  delivered_on: Date?,  // It's none too if the order was delivered before days were recorded.
}

pub Order is Json { writes_null = true }
pub Order is Row, row_ids.Searchable

data NewOrder is Json { meat: Meat, details: Remark = "" }

fn place_order(caller: CustomerOrStaff, edit tx: Tx, id: Int, new: NewOrder) -> Created<Order> {
  customers.check_customer(caller, edit tx, id)
  Created(row.required(tx.execute_one<Order>("""
    insert into {access.orders_to_change(caller)} (customer_id, meat, details)
    values ({id}, {new.meat}, {new.details}) returning *
    """)))
}

data Filter is http.Query {
  customer_id: Int? = none,
  batch_id: Int? = none,
  status: Status? = none,
}

fn list_orders(caller: CustomerOrStaff, filter: Filter, paging: Paging) -> Page<Order> {
  var rows = access.orders(caller)
  if filter.customer_id is some(id) { rows = rows.where("customer_id = {id}") }
  if filter.batch_id is some(id) { rows = rows.where("batch_id = {id}") }
  if filter.status is some(status) { rows = rows.where("status = {status}") }
  db.page<Order>(rows, "id", paging.page())
}

fn show_order(caller: CustomerOrStaff, id: Int) -> Order {
  error.found(db.find<Order>(access.orders(caller), id))
}

// ## Offers

spec fn has_every_covered(offers: [Batch], accepted: [Int]) -> Bool {
  every register.load_for(_, handled) returned known {
    every batch in handled {
      offers.has(batch) or not known.covers(batch.to_check(), accepted)
    }
  }
}

// The database can't tell which batches are covered, so this reads on until it has filled a page.
// The cursor is the id of the last batch that was offered.
fn list_offers(caller: CustomerOrStaff, edit tx: Tx, id: Int, paging: Paging) -> Page<Batch> {
  claim if succeeds {
    any Tx.find<Order> returned some(found) {
      any customers.accepted_bodies(_, _, customer_id) returned accepted {
        customer_id == found.customer_id
          and every batch in result.items { is_found_covered(batch, accepted) }
          and (result.next is not none or has_every_covered(result.items, accepted))
      }
    }
  }

  order = error.found(tx.find<Order>(access.orders(caller), id))
  accepted = customers.accepted_bodies(caller, edit tx, order.customer_id)
  candidates = access.available_batches().where("meat = {order.meat}")
  wanted = paging.page()
  var after = (wanted.after else "0").to_int() else fail fields.invalid("after", "isn't a cursor")
  var offers = List<Batch>()

  loop {
    invariant every batch in offers { is_found_covered(batch, accepted) }
    invariant has_every_covered(offers, accepted)

    ids = tx.all<Int>(
      "select id from {candidates} where id > {after} order by id limit {register.chunk_size}"
    )
    after = ids.last() else return Page { items: offers, next: none }
    chunk = batches.load(edit tx, candidates, ids)
    known = register.load_for(edit tx, chunk)
    spec earlier = offers
    for at, batch in chunk {
      invariant every offer in offers { is_found_covered(offer, accepted) }
      invariant every offer in earlier { offers.has(offer) }
      invariant every seen in chunk[..at] {
        offers.has(seen) or not known.covers(seen.to_check(), accepted)
      }

      if not known.covers(batch.to_check(), accepted) { continue }
      if offers.size == wanted.limit {
        return Page { next: "{offers[offers.size - 1].id}", items: offers }
      }

      offers.push(batch)
    }
  }
}

// ## Filling an order

// An order as it's stored. The counts are its batch's `Version` when it was last filled, which no
// reply shows. They have their defaults if it has no batch.
pub data OrderRow is Row { order: Order, step_count: Size? = none, taken_back_count: Size = 0 }

fn OrderRow.filled(take order: Order, version: Version) -> OrderRow {
  OrderRow { order, step_count: version.step_count, taken_back_count: version.taken_back_count }
}

fn find_unclosed(caller: CustomerOrStaff, edit tx: Tx, id: Int) -> OrderRow {
  stored = error.found(tx.find<OrderRow>(access.orders(caller), id))
  if stored.order.status.is_closed {
    fail error.conflict("that order is {stored.order.status}", code: "closed")
  }

  stored
}

// Every change to an order goes through here, so that main.stet can have a rule about them all.
fn save(caller: CustomerOrStaff, edit tx: Tx, stored: OrderRow, changed: OrderRow) {
  tx.save(access.orders_to_change(caller), stored, changed)
}

// Whether the order's batch, its customer's bodies and the register have all been read, and show
// that the batch is covered: through the day of delivery if it's delivered, and otherwise in full.
pub spec fn is_shown_covered(changed: OrderRow) -> Bool {
  order = changed.order
  any customers.accepted_bodies(_, _, customer_id) returned accepted {
    customer_id == order.customer_id
      and order.accepted_body_ids == some(accepted)
      and any batches.find returned some(batch) {
        order.batch_id == some(batch.id.value)
          and changed.step_count == some(batch.steps.size)
          and changed.taken_back_count == batch.taken_back.size
          and if order.status == :delivered {
            order.delivered_on is some(day) and is_found_deliverable(batch, accepted, day)
          } else {
            order.delivered_on is none and is_found_covered(batch, accepted)
          }
      }
  }
}

spec fn is_found_covered(batch: Batch, accepted: [Int]) -> Bool {
  any register.load_for(_, handled) returned known {
    handled.has(batch) and known.covers(batch.to_check(), accepted)
  }
}

spec fn is_found_deliverable(batch: Batch, accepted: [Int], day: Date) -> Bool {
  handling.accounts_for(batch.to_check().steps, day.day_number())
    and any register.load_for(_, handled) returned known {
      handled.has(batch) and known.covers(batch.to_check().through(day.day_number()), accepted)
    }
}

// This is the only way that an order gets a batch. The check and the write are in one serializable
// transaction, so a suspension either comes first and is seen here, or comes after and sees the
// order.
fn fill(
  staff: Staff<Text>,
  edit tx: Tx,
  stored: OrderRow,
  batch: Batch,
  delivered_on: Date?,
) -> Order {
  claim before register.load_for { register.lock_to_rely_on returned _ }

  register.lock_to_rely_on(edit tx)
  caller = access.for_any_customer(staff)
  accepted = customers.accepted_bodies(caller, edit tx, stored.order.customer_id)
  judged = Judged {
    order_id: stored.order.id.value,
    batch_id: batch.id.value,
    accepted_body_ids: accepted,
    version: Version.latest(batch),
    delivered_on,
  }

  if not register.load_for(edit tx, [batch]).covers(judged.part_of(batch), accepted) {
    fail error.conflict(
      "the customer's bodies don't cover every step of that batch",
      code: "not_covered",
    )
  }

  filled = Order {
    ..copy stored.order,
    status: if delivered_on is none { :allocated } else { :delivered },
    batch_id: batch.id.value,
    accepted_body_ids: accepted,
    delivered_on,
  }

  save(caller, edit tx, stored, OrderRow.filled(filled, judged.version))
  filled
}

data Allocation is Json { batch_id: Int }

// Until an order is delivered, another batch may take the place of the one that it has.
fn allocate(staff: Staff<Text>, edit tx: Tx, id: Int, wanted: Allocation) -> Order {
  stored = find_unclosed(access.for_any_customer(staff), edit tx, id)
  batch = batches.find(edit tx, access.batches_for_staff(staff), wanted.batch_id)
    else fail fields.invalid("batch_id", "there's no batch {wanted.batch_id}")
  if batch.status != :available {
    fail error.conflict("that batch is no longer available", code: "unavailable")
  }

  if batch.meat != stored.order.meat {
    fail error.conflict("that batch is {batch.meat}", code: "wrong_meat")
  }

  fill(staff, edit tx, stored, batch, delivered_on: none)
}

data Delivery is Json { day: Day }

// Coverage is checked again, since the register or the customer's bodies may have changed.
fn deliver(staff: Staff<Text>, edit tx: Tx, id: Int, delivery: Delivery) -> Order {
  stored = find_unclosed(access.for_any_customer(staff), edit tx, id)
  batch_id =
    stored.order.batch_id else fail error.conflict("that order has no batch", code: "no_batch")
  batch = batches.find(edit tx, access.batches_for_staff(staff), batch_id)
    else panic("a foreign key keeps an order's batch")
  if batch.status == :withdrawn {
    fail error.conflict("its batch has been withdrawn", code: "withdrawn")
  }

  if not handling.accounts_for(batch.to_check().steps, delivery.day.day_number()) {
    fail error.conflict("no step of its batch includes that day", code: "unaccounted_day")
  }

  fill(staff, edit tx, stored, batch, delivered_on: delivery.day)
}

fn cancel(caller: CustomerOrStaff, edit tx: Tx, id: Int) -> Order {
  stored = find_unclosed(caller, edit tx, id)
  canceled = Order {
    ..copy stored.order,
    status: :canceled,
    batch_id: none,
    accepted_body_ids: none,
  }

  save(caller, edit tx, stored, OrderRow { order: canceled })
  canceled
}
