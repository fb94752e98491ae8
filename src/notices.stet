// A suspension's notice lists the orders that lost their coverage by it, and so whom to notify.
// It's saved with the suspension, and later changes to the orders take nothing off it.
import error
import json { Json }
import sql { Row }
import time { Date }
import server/db { Page, Tx }
import server/http { Staff }
import server/verbs { Verbs }
import ./access { Notices, Orders, Steps }
import ./batches { Batch }
import ./coverage { Register }
import ./fields { Paging }
import ./register
import ./suspensions { Suspension }

pub fn add_routes(edit router: http.Router<Text>) {
  router.query("GET /suspensions/:id/notice", list_entries)
  router.query("GET /suspensions/:id/customers", list_customers)
}

// An order with the batch and the bodies that it was judged by, as a notice keeps it.
data Judged is Row {
  suspension_id: Int,
  order_id: Int,
  batch_id: Int,
  accepted_body_ids: List<Int>,
}

// Some days of one certificate, on which coverage has been taken away or given.
pub data Reach { certificate_id: Int, first_day: Date, last_day: Date }

// No other batch can be affected, by `coverage.suspension_spares_other_days_and_premises`.
fn Reach.steps(self, staff: Staff<Text>) -> sql.Rows<Steps> {
  access.steps_of(access.batches_for_staff(staff)).where("""
    first_day <= {@last_day} and last_day >= {@first_day} and premises_id = (
      select premises_id from {access.certificates()} where id = {@certificate_id})
    """)
}

// Adds those of `orders` that were covered until this suspension came, and weren't after it.
pub fn draw_up(staff: Staff<Text>, edit tx: Tx, suspension: Suspension, orders: sql.Rows<Orders>) {
  // No order that was found is passed over.
  claim if succeeds {
    any find_exposed(_, _, asked, _) returned found {
      asked == suspension and every id in found { has_been_judged(suspension, id) }
    }
  }

  exposed = find_exposed(staff, edit tx, suspension, orders)
  for ids in exposed.chunks(register.chunk_size) {
    invariant every id in exposed {
      has_been_judged(suspension, id) or any chunk in _rest.remaining() { chunk.has(id) }
    }

    judge(staff, edit tx, suspension, ids)
  }
}

spec fn has_been_judged(suspension: Suspension, order_id: Int) -> Bool {
  any judge(_, _, against, ids) returned _ { against == suspension and ids.has(order_id) }
}

fn find_exposed(
  staff: Staff<Text>,
  edit tx: Tx,
  suspension: Suspension,
  orders: sql.Rows<Orders>,
) -> List<Int> {
  tx.all<Int>("""
    select id from {orders} where batch_id in (select batch_id from {suspension.reach().steps(staff)})
    order by batch_id
    """)
}

fn judge(staff: Staff<Text>, edit tx: Tx, suspension: Suspension, order_ids: [Int]) {
  claim if succeeds { add_lines returned _ }
  claim before load_judged(_, _, against, ids) { against == suspension and ids == order_ids }

  judged = load_judged(staff, edit tx, suspension, order_ids)
  handled =
    batches.load(edit tx, access.batches_for_staff(staff), judged.map(order => order.batch_id))
  earlier = register.load_for(edit tx, handled, before_suspension: suspension.id.value)
  add_lines(staff, edit tx, losing_coverage(earlier, suspension.to_check(), judged, handled))
}

// This goes by ids alone, so that the database doesn't work out a long condition for each chunk.
fn load_judged(
  staff: Staff<Text>,
  edit tx: Tx,
  suspension: Suspension,
  ids: [Int],
) -> List<Judged> {
  tx.all<Judged>("""
    select {suspension.id}::bigint as suspension_id, id as order_id, batch_id, accepted_body_ids
    from {access.orders(access.for_any_customer(staff))}
    where id = any({ids}) and batch_id is not null and accepted_body_ids is not null
    """)
}

fn losing_coverage(
  earlier: Register,
  suspension: coverage.Suspension,
  judged: [Judged],
  handled: [Batch],
) -> List<Judged> {
  claim are_exactly_the_losses(result, earlier, suspension, judged, handled)

  lost = earlier.orders_losing_coverage(suspension, to_check(judged, handled))
  judged.filter(order => lost.has(order.order_id))
}

// Every line of a notice is saved here, so that main.stet can have a rule about them all.
fn add_lines(staff: Staff<Text>, edit tx: Tx, lines: [Judged]) {
  _ = tx.insert_all(access.notices_to_add(staff), lines, on_conflict: "do nothing")
}

// Whether these are just the orders, of those last read, that their suspension takes coverage from.
pub spec fn are_shown_exact(lines: [Judged]) -> Bool {
  last load_judged(_, _, suspension, _) returned judged
    and last batches.load returned handled
    and last register.load_for(_, wanted, before_suspension) returned earlier
    and wanted == handled
    and before_suspension == some(suspension.id.value)
    and are_exactly_the_losses(lines, earlier, suspension.to_check(), judged, handled)
}

// The tables' primary keys see to it that no two rows have one id.
spec fn are_exactly_the_losses(
  lines: [Judged],
  earlier: Register,
  suspension: coverage.Suspension,
  judged: [Judged],
  handled: [Batch],
) -> Bool {
  has_distinct_ids = (every a in judged {
    every b in judged { a == b or a.order_id != b.order_id }
  })
    and every a in handled {
      every b in handled { a == b or a.id.value != b.id.value }
    }

  not has_distinct_ids or every line: Judged {
    lines.has(line)
      == (judged.has(line) and any batch in handled {
        batch.id.value == line.batch_id
          and earlier.loses_coverage(suspension, batch.to_check(), line.accepted_body_ids)
      })
  }
}

// Call this once coverage has been given, by verifying a certificate or amending a suspension. A
// suspension may have left an order off its notice only because an earlier one had already taken
// its coverage, and now has to list it. The order is on that earlier one's notice, which needn't be
// the one that was amended, though it's no older.
pub fn hand_on(staff: Staff<Text>, edit tx: Tx, restored: Reach, since_suspension: Int = 0) {
  lines = access.notices(staff).where("""
    suspension_id >= {since_suspension} and batch_id in (select batch_id from {restored.steps(staff)})
    """)
  later = tx.all<Suspension>("""
    select * from {access.standing_suspensions()}
    where id > (select min(suspension_id) from {lines}) order by id
    """)

  for suspension in later {
    listed = access.orders(access.for_any_customer(staff))
      .where("id in (select order_id from {lines} where suspension_id < {suspension.id})")
    draw_up(staff, edit tx, suspension, listed)
  }
}

fn to_check(orders: [Judged], handled: [Batch]) -> List<coverage.Order> {
  by_id = Map.of(handled, batch => (batch.id.value, batch.to_check()))
  orders.map(order => coverage.Order {
    id: order.order_id,
    batch: by_id.get(order.batch_id) else panic("a foreign key keeps an order's batch"),
    accepted: order.accepted_body_ids,
  })
}

// Fails with 404 if there's no such suspension, so that a wrong id doesn't read as an empty notice.
fn notice_of(staff: Staff<Text>, edit tx: Tx, id: Int) -> sql.Rows<Notices> {
  _ = error.found(tx.find<Suspension>(access.suspensions_for_staff(staff), id))
  access.notices(staff).where("suspension_id = {id}")
}

data EntryRow is Row { judged: Judged, customer_id: Int, batch_reference: Text }

data Entry is Json {
  order_id: Int,
  customer_id: Int,
  batch_id: Int,
  batch_reference: Text,
  is_covered_again: Bool,  // A lifted suspension or a new certificate can make this true.
}

fn list_entries(staff: Staff<Text>, edit tx: Tx, id: Int, paging: Paging) -> Page<Entry> {
  notice = notice_of(staff, edit tx, id)
  all_batches = access.batches_for_staff(staff)
  rows: sql.Rows<EntryRow> = """
    select notice.*, customer_order.customer_id, batch.reference as batch_reference
    from {notice}
      join {access.orders(access.for_any_customer(staff))} on customer_order.id = notice.order_id
      join {all_batches} on batch.id = notice.batch_id
    """
  page = tx.page<EntryRow>(rows, "order_id", paging.page())

  handled = batches.load(edit tx, all_batches, page.items.map(row => row.judged.batch_id))
  current = register.load_for(edit tx, handled)
  orders = to_check(page.items.map(row => row.judged), handled)
  var entries = List<Entry>()
  for at, row in page.items {
    entries.push(Entry {
      order_id: row.judged.order_id,
      customer_id: row.customer_id,
      batch_id: row.judged.batch_id,
      batch_reference: row.batch_reference,
      is_covered_again: current.covers(orders[at].batch, orders[at].accepted),
    })
  }

  Page { items: entries, next: page.next }
}

data Customer is Json, Row { id: Int, name: Text, contact: Text }

fn list_customers(staff: Staff<Text>, edit tx: Tx, id: Int, paging: Paging) -> Page<Customer> {
  notice = notice_of(staff, edit tx, id)
  caller = access.for_any_customer(staff)
  customers = access.customers(caller).where("""
    id in (select customer_id from {access.orders(caller)} where id in (select order_id from {notice}))
    """)
  tx.page<Customer>(customers, "id", paging.page())
}
