// Which steps, days and bodies an order goes by.
//
// - An allocated order goes by all the steps that its batch has now, and by the bodies that its
//   customer accepts now.
// - A delivered order goes by those that they had at its delivery, and by no later day.
// - A notice's line goes by whatever its order did when it was listed.
import sql { Row }
import time { Date }
import server/db { Tx }
import ./access { CustomerOrStaff }
import ./batches { Batch, Step, TakenBack }
import ./coverage

// ## A batch's versions

// The steps that a batch had at one time. It gains and loses steps only at the end, and keeps those
// that it has lost. So it's enough to count how many it had, and how many it had lost.
pub data Version is Row { step_count: Size, taken_back_count: Size }

pub fn Version.latest(batch: Batch) -> Version {
  Version { step_count: batch.steps.size, taken_back_count: batch.taken_back.size }
}

// Puts back each step that has been taken back since, the latest first, and then drops any that
// were added.
fn Version.steps_of(self, batch: Batch) -> List<Step> {
  claim result == put_back(batch.steps, batch.taken_back[@taken_back_count..])[..@step_count]

  since = batch.taken_back[@taken_back_count..]
  var steps = copy batch.steps
  for gone in reverse since {
    steps.truncate(gone.position)
    steps.push(gone.step)
  }

  if steps.size < @step_count {
    panic("the database checks the counts that an order records")
  }

  steps.truncate(@step_count)
  steps
}

spec fn put_back(steps: [Step], taken_back: [TakenBack]) -> [Step] {
  gone = taken_back.last() else return steps
  put_back(steps[..min(gone.position, steps.size)] + [gone.step], taken_back[..taken_back.size - 1])
}

// Whether the batch can say that it began with these steps when that many had been taken back. A
// new one remembers having none.
spec fn remembers(batch: Batch, steps: [Step], taken_back_count: Size) -> Bool {
  taken_back = batch.taken_back
  taken_back_count <= taken_back.size
    and (taken_back.is_empty() or taken_back[taken_back.size - 1].position <= batch.steps.size)
    and steps.size <= put_back(batch.steps, taken_back[taken_back_count..]).size
    and put_back(batch.steps, taken_back[taken_back_count..])[..steps.size] == steps
}

// The harm of a record that's rewritten. Whichever steps are added or taken back, in whatever
// order, a delivery or a line is judged by those that the batch had at the time.
pub proof fn no_change_of_steps_rewrites_the_past(
  batch: Batch,
  had: [Step],
  taken_back_count: Size,
  grown: Batch,
  added: [Step],
) {
  require remembers(batch, had, taken_back_count) and batch.steps.size > 0
  require grown.steps == batch.steps + added and grown.taken_back == batch.taken_back

  claim remembers(batch, batch.steps, batch.taken_back.size)
  claim remembers(grown, had, taken_back_count)
  claim if batch.without_last_step() returns shorter { remembers(shorter, had, taken_back_count) }
  claim if (Version { step_count: had.size, taken_back_count }).steps_of(batch) returns steps {
    steps == had
  }
}

// ## What an order is judged by

// An order, and all that it's judged by. No later change to its batch or its customer alters that,
// so a notice's line keeps one.
pub data Judged is Row {
  order_id: Int,
  batch_id: Int,
  accepted_body_ids: List<Int>,
  version: Version,
  delivered_on: Date?,  // If it's none, every day of those steps counts.
}

// The part of its batch's handling that the order goes by.
pub fn Judged.part_of(self, batch: Batch) -> coverage.Batch {
  // The claims about notices call this too, so they'd miss a slip in it.
  claim if @delivered_on is some(day) {
    result == batches.to_check(batch.meat, @version.steps_of(batch)).through(day.day_number())
  } else {
    result == batches.to_check(batch.meat, @version.steps_of(batch))
  }

  claim if @version == Version.latest(batch) and @delivered_on is none {
    result == batch.to_check()
  }

  whole = batches.to_check(batch.meat, @version.steps_of(batch))
  if @delivered_on is some(day) { whole.through(day.day_number()) } else { whole }
}

// An order that's allocated or delivered. One that was delivered before days were recorded has no
// `delivered_on`.
pub data Filled is Row {
  order_id: Int,
  batch_id: Int,
  accepted_body_ids: List<Int>,  // Those that it goes by now.
  version_when_filled: Version,
  is_delivered: Bool,
  delivered_on: Date?,
}

// What the order goes by now.
pub fn Filled.as_judged(self, batch: Batch) -> Judged {
  claim if @is_delivered {
    result.version == @version_when_filled
  } else {
    result.version.step_count == batch.steps.size
      and result.version.taken_back_count == batch.taken_back.size
  }

  claim result.order_id == @order_id
    and result.batch_id == @batch_id
    and result.accepted_body_ids == @accepted_body_ids
    and result.delivered_on == @delivered_on

  Judged {
    order_id: @order_id,
    batch_id: @batch_id,
    accepted_body_ids: @accepted_body_ids,
    version: if @is_delivered { @version_when_filled } else { Version.latest(batch) },
    delivered_on: @delivered_on,
  }
}

// Returns those of these orders that have a batch. This takes ids alone, so that the database
// doesn't work out a long condition for each chunk of a notice.
pub fn load_filled(caller: CustomerOrStaff, edit tx: Tx, ids: [Int]) -> List<Filled> {
  tx.all<Filled>("""
    select id as order_id, batch_id, step_count, taken_back_count, delivered_on,
      status = 'delivered' as is_delivered,
      case when status = 'delivered' then accepted_body_ids else array(
        select body_id from {access.acceptances(caller)}
        where acceptance.customer_id = customer_order.customer_id order by body_id)
      end as accepted_body_ids
    from {access.orders(caller)}
    where id = any({ids}) and batch_id is not null and accepted_body_ids is not null
      and step_count is not null
    """)
}
