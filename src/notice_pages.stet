// Shows staff the lines of a notice, and the customers to notify. notices.stet draws it up.
import error
import json { Json }
import sql { Row }
import server/db { Page, Tx }
import server/http { Staff }
import server/verbs { Verbs }
import ./access { Notices }
import ./batches { Batch }
import ./coverage { Register }
import ./fields { Paging }
import ./judging { Judged, load_filled }
import ./notices { batch_with_id }
import ./register
import ./suspensions { Suspension }

pub fn add_routes(edit router: http.Router<Text>) {
  router.query("GET /suspensions/:id/notice", list_lines)
  router.query("GET /suspensions/:id/customers", list_customers)
}

// Fails with 404 if there's no such suspension, so that a wrong id doesn't read as an empty notice.
fn notice_of(staff: Staff<Text>, edit tx: Tx, id: Int) -> sql.Rows<Notices> {
  _ = error.found(tx.find<Suspension>(access.suspensions_for_staff(staff), id))
  access.notices(staff).where("suspension_id = {id}")
}

data LineRow is Row { judged: Judged, customer_id: Int, batch_reference: Text }

data ShownLine {
  order_id: Int,
  customer_id: Int,
  batch_id: Int,
  batch_reference: Text,
  is_covered_again: Bool,  // A lifted suspension or a new certificate can make this true.
  is_covered_now: Bool?,   // What the order's report says, if it still has a batch.
}

ShownLine is Json { writes_null = true }

fn is_covered(known: Register, order: Judged, handled: [Batch]) -> Bool {
  known.covers(order.part_of(batch_with_id(order.batch_id, handled)), order.accepted_body_ids)
}

fn list_lines(staff: Staff<Text>, edit tx: Tx, id: Int, paging: Paging) -> Page<ShownLine> {
  notice = notice_of(staff, edit tx, id)
  (caller, all_batches) = (access.for_any_customer(staff), access.batches_for_staff(staff))
  rows: sql.Rows<LineRow> = """
    select notice.*, customer_order.customer_id, batch.reference as batch_reference
    from {notice}
      join {access.orders(caller)} on customer_order.id = notice.order_id
      join {all_batches} on batch.id = notice.batch_id
    """
  page = tx.page<LineRow>(rows, "order_id", paging.page())

  present = load_filled(caller, edit tx, page.items.map(row => row.judged.order_id))
  batch_ids = page.items.map(row => row.judged.batch_id) + present.map(order => order.batch_id)
  handled = batches.load(edit tx, all_batches, batch_ids)
  current = register.load_for(edit tx, handled)
  lines = page.items.map(row => ShownLine {
    order_id: row.judged.order_id,
    customer_id: row.customer_id,
    batch_id: row.judged.batch_id,
    batch_reference: row.batch_reference,
    is_covered_again: is_covered(current, row.judged, handled),
    is_covered_now: present
      .first_where(order => order.order_id == row.judged.order_id)
      .map(order => order.as_judged(batch_with_id(order.batch_id, handled)))
      .map(order => is_covered(current, order, handled)),
  })

  Page { items: lines, next: page.next }
}

data Customer is Json, Row { id: Int, name: Text, contact: Text }

fn list_customers(staff: Staff<Text>, edit tx: Tx, id: Int, paging: Paging) -> Page<Customer> {
  notice = notice_of(staff, edit tx, id)
  caller = access.for_any_customer(staff)
  customers = access.customers(caller).where("""
    id in (select customer_id from {access.orders(caller)} where id in (select order_id from {notice}))
    """)
  tx.page<Customer>(customers, "id", paging.page())
}
