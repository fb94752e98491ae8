// A suspension's notice lists the orders that lost their coverage by it, and so whom to notify.
// It's saved with the suspension, and later changes to the orders take nothing off it. This file
// draws notices up, and notice_pages.stet serves them.
import sql { Row }
import time { Date }
import server/db { Tx }
import server/http { Staff }
import ./access { CustomerOrStaff, Notices, Orders, SupplierOrStaff }
import ./batches { Batch }
import ./coverage { Register }
import ./judging { Filled, Judged, load_filled }
import ./register
import ./suspensions { Suspension }

// One order on one notice.
data Line is Row { suspension_id: Int, judged: Judged }

// ## Finding the orders that a change may affect

// Some days of one certificate, on which coverage has been taken away or given.
pub data Reach { certificate_id: Int, first_day: Date, last_day: Date }

data Stay is Row { batch_id: Int, premises_id: Int, first_day: Date, last_day: Date }

// No other batch can be affected, by `coverage.suspension_spares_other_days_and_premises`. A
// delivered order may go by a step that has since been taken back, so those count too.
fn Reach.stays(self, staff: Staff<Text>) -> sql.Rows<Stay> {
  all_batches = access.batches_for_staff(staff)
  stays: sql.Rows<Stay> = """
    select batch_id, premises_id, first_day, last_day from {access.steps_of(all_batches)}
    union all
    select batch_id, premises_id, first_day, last_day from {access.taken_back_from(all_batches)}
    """
  stays.where("""
    first_day <= {@last_day} and last_day >= {@first_day} and premises_id = (
      select premises_id from {access.certificates()} where id = {@certificate_id})
    """)
}

// Takes those of `orders` that were handled within the reach, and puts each that has lost its
// coverage on the notice of the suspension that's now to blame, unless it's there already.
pub fn draw_up(staff: Staff<Text>, edit tx: Tx, reach: Reach, orders: sql.Rows<Orders>) {
  // No order that was found is passed over.
  claim if succeeds {
    any find_exposed(_, _, asked, _) returned found {
      asked == reach and every id in found { has_been_judged(id) }
    }
  }

  exposed = find_exposed(staff, edit tx, reach, orders)
  judge_all(access.for_any_customer(staff), edit tx, exposed)
}

// Call this once a customer's bodies have changed, since their allocated orders go by those.
pub fn follow_customer(caller: CustomerOrStaff, edit tx: Tx, customer_id: Int) {
  claim if succeeds {
    any find_allocated_by_customer(_, _, asked) returned found {
      asked == customer_id and every id in found { has_been_judged(id) }
    }
  }

  allocated = find_allocated_by_customer(caller, edit tx, customer_id)
  judge_all(caller, edit tx, allocated)
}

// Call this once a batch's steps have changed, since its allocated orders go by those. It returns
// nothing, so that a supplier learns nothing of them.
pub fn follow_batch(caller: SupplierOrStaff, edit tx: Tx, batch_id: Int) {
  claim if succeeds {
    any find_allocated_by_batch(_, _, asked) returned found {
      asked == batch_id and every id in found { has_been_judged(id) }
    }
  }

  judging = access.for_judging_orders(caller)
  allocated = find_allocated_by_batch(judging, edit tx, batch_id)
  judge_all(judging, edit tx, allocated)
}

// Allocated orders come first. Reading their customers' bodies may show that this transaction has
// to start again, and it mustn't find that out only at the end of a long notice.
fn find_exposed(
  staff: Staff<Text>,
  edit tx: Tx,
  reach: Reach,
  orders: sql.Rows<Orders>,
) -> List<Int> {
  tx.all<Int>("""
    select id from {orders} where batch_id in (select batch_id from {reach.stays(staff)})
    order by status = 'delivered', batch_id
    """)
}

fn find_allocated_by_customer(caller: CustomerOrStaff, edit tx: Tx, customer_id: Int) -> List<Int> {
  tx.all<Int>("""
    select id from {access.orders(caller)} where customer_id = {customer_id} and status = 'allocated'
    order by batch_id
    """)
}

fn find_allocated_by_batch(caller: CustomerOrStaff, edit tx: Tx, batch_id: Int) -> List<Int> {
  tx.all<Int>(
    "select id from {access.orders(caller)} where batch_id = {batch_id} and status = 'allocated'"
  )
}

// ## Handing orders on

// Call this once coverage has been given, by verifying a certificate or amending a suspension. An
// order that's still uncovered may now owe that to a suspension whose notice left it out, since it
// had no coverage to lose. Either an earlier suspension had taken that, or the order would have
// been uncovered with none. It was covered when it was filled, so in that case its bodies or its
// steps have changed since.
pub fn hand_on(staff: Staff<Text>, edit tx: Tx, restored: Reach, since_suspension: Int = 0) {
  claim if succeeds { draw_up(reach: restored) returned _ }

  candidates = access.orders(access.for_any_customer(staff)).where("""
    id in (
      select order_id from {lines_to_hand_on(staff, since_suspension)}
      union all select id from {orders_with_a_dropped_body(staff)}
      union all select id from {orders_with_more_steps(staff)}
      union all select id from {orders_with_a_step_taken_back(staff)})
    """)
  draw_up(staff, edit tx, restored, candidates)
}

// A line's blame rests on its own suspension and those before it, so amending a later one can't
// move it. And it can only move if a later suspension is standing.
fn lines_to_hand_on(staff: Staff<Text>, since_suspension: Int) -> sql.Rows<Notices> {
  access.notices(staff).where("""
    suspension_id >= {since_suspension}
      and suspension_id < (select max(id) from {access.standing_suspensions()})
    """)
}

// Their customer no longer accepts all of the bodies that they were allocated under.
fn orders_with_a_dropped_body(staff: Staff<Text>) -> sql.Rows<Orders> {
  caller = access.for_any_customer(staff)
  access.orders(caller).where("""
    status = 'allocated' and not accepted_body_ids <@ array(
      select body_id from {access.acceptances(caller)}
      where acceptance.customer_id = customer_order.customer_id)
    """)
}

// Positions count from 0, so the steps that an order was allocated with ended just before position
// `step_count`. If a step is there now, the batch has more than it did.
fn orders_with_more_steps(staff: Staff<Text>) -> sql.Rows<Orders> {
  access.orders(access.for_any_customer(staff)).where("""
    status = 'allocated' and (batch_id, step_count) in (
      select batch_id, position from {access.steps_of(access.batches_for_staff(staff))})
    """)
}

// Turns count from 0 too, so the first step to be taken back after an order was allocated has the
// turn `taken_back_count`. That finds a batch that has changed, even if it has as many steps.
fn orders_with_a_step_taken_back(staff: Staff<Text>) -> sql.Rows<Orders> {
  access.orders(access.for_any_customer(staff)).where("""
    status = 'allocated' and (batch_id, taken_back_count) in (
      select batch_id, turn from {access.taken_back_from(access.batches_for_staff(staff))})
    """)
}

// ## Judging the orders that were found

fn judge_all(caller: CustomerOrStaff, edit tx: Tx, order_ids: [Int]) {
  claim if succeeds {
    every id in order_ids { has_been_judged(id) }
  }

  for ids in order_ids.chunks(register.chunk_size) {
    invariant every id in order_ids {
      has_been_judged(id) or any chunk in _rest.remaining() { chunk.has(id) }
    }

    judge(caller, edit tx, ids)
  }
}

spec fn has_been_judged(order_id: Int) -> Bool {
  any judge(_, _, ids) returned _ { ids.has(order_id) }
}

fn judge(caller: CustomerOrStaff, edit tx: Tx, order_ids: [Int]) {
  claim if succeeds { add_lines returned _ }
  claim before load_filled(_, _, ids) { ids == order_ids }

  filled = load_filled(caller, edit tx, order_ids)
  handled = batches.load(edit tx, access.batches_to_judge(), filled.map(order => order.batch_id))
  add_lines(caller, edit tx, losses(register.load_for(edit tx, handled), filled, handled))
}

fn losses(known: Register, filled: [Filled], handled: [Batch]) -> List<Line> {
  claim are_exactly_the_losses(result, known, filled, handled)

  filled.filter_map(order => {
    batch = batch_with_id(order.batch_id, handled)
    judged = order.as_judged(batch)
    at = try known.find_blame(judged.part_of(batch), judged.accepted_body_ids)
    Line { suspension_id: known.suspensions[at].id, judged }
  })
}

pub fn batch_with_id(id: Int, handled: [Batch]) -> read Batch {
  handled.first_where(batch => batch.id.value == id)
    else panic("a foreign key keeps an order's batch")
}

// Every line of a notice is saved here, so that main.stet can have a rule about them all.
fn add_lines(caller: CustomerOrStaff, edit tx: Tx, lines: [Line]) {
  _ = tx.insert_all(access.notices_to_add(caller), lines, on_conflict: "do nothing")
}

// Whether these are just the orders, of those last read, that a suspension takes coverage from,
// each under that suspension and with the steps that it was judged by.
pub spec fn are_shown_exact(lines: [Line]) -> Bool {
  last load_filled returned filled
    and last batches.load returned handled
    and last register.load_for(_, wanted) returned known
    and wanted == handled
    and are_exactly_the_losses(lines, known, filled, handled)
}

// The table's primary key sees to it that no two batches have one id.
spec fn are_exactly_the_losses(
  lines: [Line],
  known: Register,
  filled: [Filled],
  handled: [Batch],
) -> Bool {
  has_distinct_ids = every a in handled {
    every b in handled { a == b or a.id.value != b.id.value }
  }

  not has_distinct_ids or every line: Line {
    lines.has(line) == any order in filled {
      any batch in handled {
        batch.id.value == order.batch_id
          and line.judged == order.as_judged(batch)
          and any at in 0..known.suspensions.size {
            known.suspensions[at].id == line.suspension_id
              and known.is_to_blame(at, line.judged.part_of(batch), order.accepted_body_ids)
          }
      }
    }
  }
}
