// The certifying bodies that each customer accepts, and how to reach them. Staff may set either on
// a customer's behalf.
import error
import json { Json }
import sql { Row }
import server/db { Tx }
import server/http
import server/row_ids
import server/verbs { Verbs }
import ./access { CustomerOrStaff }
import ./directory
import ./fields { Remark }
import ./notices
import ./register

pub fn add_routes(edit router: http.Router<Text>) {
  router.query("GET /customers/:id/bodies", show_accepted)
  router.change("PUT /customers/:id/bodies", set_accepted)
  router.change("PUT /customers/:id/contact", set_contact)
}

// Fails with 404 unless this is a customer whom the caller may act for.
pub fn check_customer(caller: CustomerOrStaff, edit tx: Tx, id: Int) {
  _ = error.found(tx.one<Int>("select id from {access.customers(caller)} where id = {id}"))
}

// A new customer accepts no body, and so is offered nothing.
pub fn accepted_bodies(caller: CustomerOrStaff, edit tx: Tx, customer_id: Int) -> List<Int> {
  tx.all<Int>(
    "select body_id from {access.acceptances(caller)} where customer_id = {customer_id} order by body_id"
  )
}

data Accepted is Json { body_ids: List<Int> }

fn show_accepted(caller: CustomerOrStaff, edit tx: Tx, id: Int) -> Accepted {
  check_customer(caller, edit tx, id)
  Accepted { body_ids: accepted_bodies(caller, edit tx, id) }
}

data Acceptance is Row { customer_id: Int, body_id: Int }

fn set_accepted(caller: CustomerOrStaff, edit tx: Tx, id: Int, wanted: Accepted) -> Accepted {
  claim if succeeds { notices.follow_customer(customer_id: id) returned _ }

  register.lock_to_rely_on(edit tx)
  check_customer(caller, edit tx, id)
  body_ids = Set.of(wanted.body_ids).keys().sorted()
  directory.check_bodies(edit tx, "body_ids", body_ids)

  acceptances = access.acceptances_to_change(caller)
  tx.execute("delete from {acceptances} where customer_id = {id}")
  _ = tx.insert_all(acceptances, body_ids.map(body_id => Acceptance { customer_id: id, body_id }))
  notices.follow_customer(caller, edit tx, id)
  Accepted { body_ids }
}

data Contact is Json { contact: Remark }
Contact is row_ids.Searchable { skip contact }  // The reply only repeats what was sent.

fn set_contact(caller: CustomerOrStaff, edit tx: Tx, id: Int, new: Contact) -> Contact {
  tx.must_change(
    "update {access.customers_to_change(caller)} set contact = {new.contact} where id = {id}"
  )
  new
}
