// Shows which bodies cover each step, to explain why a batch is or isn't offered, and which orders
// have a batch that's been withdrawn.
import error
import json { Json }
import sql { Row }
import server/db { Page, Tx }
import server/http { Staff }
import server/verbs { Verbs }
import ./access { CustomerOrStaff, SupplierOrStaff }
import ./batches { Step }
import ./coverage { Batch, Register }
import ./fields { Paging }
import ./judging
import ./orders { Order }
import ./register

pub fn add_routes(edit router: http.Router<Text>) {
  router.query("GET /batches/:id/coverage", report_on_batch)
  router.query("GET /orders/:id/coverage", report_on_order)
  router.read("GET /withdrawals", list_withdrawals)
}

data StepReport is Json { step: Step, covering_body_ids: List<Int> }

fn step_reports(known: Register, batch: Batch) -> List<StepReport> {
  batch.steps.map(step => StepReport {
    step: Step.from_checked(step),
    covering_body_ids: known.covering_bodies(batch.meat, step).sorted(),
  })
}

data BatchReport is Json { steps: List<StepReport> }

fn report_on_batch(caller: SupplierOrStaff, edit tx: Tx, id: Int) -> BatchReport {
  batch = error.found(batches.find(edit tx, access.batches(caller).read_only(), id))
  BatchReport { steps: step_reports(register.load_for(edit tx, [batch]), batch.to_check()) }
}

data OrderReport is Json {
  is_covered: Bool,
  is_withdrawn: Bool,
  accepted_body_ids: List<Int>,
  steps: List<StepReport>,
}

fn report_on_order(caller: CustomerOrStaff, edit tx: Tx, id: Int) -> OrderReport {
  _ = error.found(tx.find<Order>(access.orders(caller), id))
  order = judging.load_filled(caller, edit tx, [id]).pop()
    else fail error.conflict("that order has no batch", code: "no_batch")
  batch = error.found(batches.find(edit tx, access.ordered_batches(caller), order.batch_id))
  (known, handled) = (register.load_for(edit tx, [batch]), order.as_judged(batch).part_of(batch))
  OrderReport {
    is_covered: known.covers(handled, order.accepted_body_ids),
    is_withdrawn: batch.status == :withdrawn,
    accepted_body_ids: order.accepted_body_ids,
    steps: step_reports(known, handled),
  }
}

data Withdrawal is Json, Row {
  order_id: Int,
  status: orders.Status,
  batch_id: Int,
  batch_reference: Text,
  customer_id: Int,
  name: Text,
  contact: Text,
}

// Only an allocated or a delivered order has a batch.
fn list_withdrawals(staff: Staff<Text>, paging: Paging) -> Page<Withdrawal> {
  caller = access.for_any_customer(staff)
  rows: sql.Rows<Withdrawal> = """
    select customer_order.id as order_id, customer_order.status, batch.id as batch_id,
      batch.reference as batch_reference, customer_id, name, contact
    from {access.orders(caller)}
      join {access.batches_for_staff(staff)} on batch.id = customer_order.batch_id
      join {access.customers(caller)} on account.id = customer_order.customer_id
    where batch.status = 'withdrawn'
    """
  db.page<Withdrawal>(rows, "order_id", paging.page())
}
