// A customer orders some meat, and is offered the batches of it that their bodies cover.
import error
import json { Json }
import sql { Row }
import server/db { Page, Tx }
import server/http { Created }
import server/row
import server/row_ids { Id }
import server/verbs { Verbs }
import ./access { CustomerOrStaff, Orders }
import ./batches { Batch }
import ./coverage { Meat }
import ./customers
import ./fields { Paging, Remark }
import ./register

pub fn add_routes(edit router: http.Router<Text>) {
  router.change("POST /customers/:id/orders", place_order)
  router.read("GET /orders", list_orders)
  router.read("GET /orders/:id", show_order)
  router.query("GET /orders/:id/offers", list_offers)
}

data Order { id: Id<Orders>, customer_id: Int, meat: Meat, details: Text }

Order is Json { writes_null = true }
Order is Row

data NewOrder is Json { meat: Meat, details: Remark = "" }

fn place_order(caller: CustomerOrStaff, edit tx: Tx, id: Int, new: NewOrder) -> Created<Order> {
  customers.check_customer(caller, edit tx, id)
  Created(row.required(tx.execute_one<Order>("""
    insert into {access.orders(caller)} (customer_id, meat, details)
    values ({id}, {new.meat}, {new.details}) returning *
    """)))
}

data Filter is http.Query { customer_id: Int? = none }

fn list_orders(caller: CustomerOrStaff, filter: Filter, paging: Paging) -> Page<Order> {
  var rows = access.orders(caller)
  if filter.customer_id is some(id) { rows = rows.where("customer_id = {id}") }
  db.page<Order>(rows, "id", paging.page())
}

fn show_order(caller: CustomerOrStaff, id: Int) -> Order {
  error.found(db.find<Order>(access.orders(caller), id))
}

// ## Offers

// The database can't tell which batches are covered, so this reads on until it has filled a page.
// The cursor is the id of the last batch that was offered.
fn list_offers(caller: CustomerOrStaff, edit tx: Tx, id: Int, paging: Paging) -> Page<Batch> {
  order = error.found(tx.find<Order>(access.orders(caller), id))
  accepted = customers.accepted_bodies(caller, edit tx, order.customer_id)
  candidates = access.available_batches().where("meat = {order.meat}")
  wanted = paging.page()
  var after = (wanted.after else "0").to_int() else fail fields.invalid("after", "isn't a cursor")
  var offers = List<Batch>()

  loop {
    ids = tx.all<Int>(
      "select id from {candidates} where id > {after} order by id limit {register.chunk_size}"
    )
    after = ids.last() else return Page { items: offers, next: none }
    chunk = batches.load(edit tx, candidates, ids)
    known = register.load_for(edit tx, chunk)
    for batch in chunk {
      if not known.covers(batch.to_check(), accepted) { continue }
      if offers.size == wanted.limit {
        return Page { next: "{offers[offers.size - 1].id}", items: offers }
      }

      offers.push(batch)
    }
  }
}
