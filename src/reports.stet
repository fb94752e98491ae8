// Shows which bodies cover each step, to explain why a batch is or isn't offered.
import error
import json { Json }
import server/db { Tx }
import server/http
import server/verbs { Verbs }
import ./access { CustomerOrStaff, SupplierOrStaff }
import ./batches { Batch, Step }
import ./coverage { Register }
import ./orders { Order }
import ./register

pub fn add_routes(edit router: http.Router<Text>) {
  router.query("GET /batches/:id/coverage", report_on_batch)
  router.query("GET /orders/:id/coverage", report_on_order)
}

data StepReport is Json { step: Step, covering_body_ids: List<Int> }

fn step_reports(known: Register, batch: Batch) -> List<StepReport> {
  batch.steps.map(step => StepReport {
    step,
    covering_body_ids: known.covering_bodies(batch.meat, step.to_check()).sorted(),
  })
}

data BatchReport is Json { steps: List<StepReport> }

fn report_on_batch(caller: SupplierOrStaff, edit tx: Tx, id: Int) -> BatchReport {
  batch = error.found(batches.find(edit tx, access.batches(caller).read_only(), id))
  BatchReport { steps: step_reports(register.load_for(edit tx, [batch]), batch) }
}

data OrderReport is Json { is_covered: Bool, accepted_body_ids: List<Int>, steps: List<StepReport> }

fn report_on_order(caller: CustomerOrStaff, edit tx: Tx, id: Int) -> OrderReport {
  _ = error.found(tx.find<Order>(access.orders(caller), id))
  order = orders.load_judged(caller, edit tx, [id]).pop()
    else fail error.conflict("that order has no batch", code: "no_batch")
  batch = error.found(batches.find(edit tx, access.ordered_batches(caller), order.batch_id))
  known = register.load_for(edit tx, [batch])
  OrderReport {
    is_covered: known.covers(batch.to_check(), order.accepted_body_ids),
    accepted_body_ids: order.accepted_body_ids,
    steps: step_reports(known, batch),
  }
}
