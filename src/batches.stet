// Suppliers enter batches, each with the steps of its handling. More may be added later, and staff
// may take back the last, but none ever changes. judging.stet says which an order goes by.
import error
import json { Json }
import sql { Row }
import time { Date }
import server/db { Page, Tx }
import server/http { Created, Staff }
import server/row_ids { Id }
import server/verbs { Verbs }
import ./access { Batches, Supplier, SupplierOrStaff }
import ./coverage { Activity, Meat }
import ./directory
import ./fields { Day, Name, Paging }
import ./handling
import ./notices
import ./register

pub fn add_routes(edit router: http.Router<Text>) {
  router.query("GET /batches", list_batches)
  router.query("GET /batches/:id", show_batch)
  router.change("POST /batches", add_batch)
  router.change("POST /batches/:id/steps", add_steps)
  router.change("DELETE /batches/:id/steps/:number", take_back_step)
  router.change("POST /batches/:id/sell-out", sell_out)
  router.change("POST /batches/:id/withdraw", withdraw)
}

// Only an available batch is offered. One that's sold out may still be delivered to the orders that
// have it, and one that's withdrawn may not.
pub type Status = available | sold_out | withdrawn
pub Status is Json, Row

pub data Step is Json, Row { activity: Activity, premises_id: Int, first_day: Day, last_day: Day }

// Its position is how many steps came before it.
pub data TakenBack is Row { position: Size, step: Step }

pub data Batch {
  id: Id<Batches>,
  supplier_id: Int,
  reference: Text,
  meat: Meat,
  status: Status,
  steps: List<Step>,
  taken_back: List<TakenBack> = [],  // In turn. A delivered order or a line may still go by these.
}

pub Batch is Json { skip taken_back }
pub Batch is row_ids.Searchable

pub fn Step.to_check(self) -> coverage.Step {
  coverage.Step {
    activity: @activity,
    premises_id: @premises_id,
    period: fields.period(@first_day, @last_day),
  }
}

pub fn Step.from_checked(step: coverage.Step) -> Step {
  Step {
    activity: step.activity,
    premises_id: step.premises_id,
    first_day: Date.from_day_number(step.period.first),
    last_day: Date.from_day_number(step.period.last),
  }
}

pub fn Batch.to_check(self) -> coverage.Batch { to_check(@meat, @steps) }

pub fn to_check(meat: Meat, steps: [Step]) -> coverage.Batch {
  coverage.Batch { meat, steps: steps.map(step => step.to_check()) }
}

data BatchRow is Row {
  id: Id<Batches>,
  supplier_id: Int,
  reference: Text,
  meat: Meat,
  status: Status,
}

data StepRow is Row { batch_id: Int, position: Int, step: Step }
data TakenBackRow is Row { batch_id: Int, gone: TakenBack }

// Returns those of `rows` that have one of the ids, oldest first.
pub fn load(edit tx: Tx, rows: sql.Rows<Batches>, ids: [Int]) -> List<Batch> {
  steps = tx.all<StepRow>(
    "select * from {access.steps_of(rows)} where batch_id = any({ids}) order by position"
  )
  var steps_by_batch = Map<Int, List<Step>>()
  for row in steps {
    steps_by_batch.get_or_insert(row.batch_id, []).push(row.step)
  }

  taken_back = tx.all<TakenBackRow>(
    "select * from {access.taken_back_from(rows)} where batch_id = any({ids}) order by turn"
  )
  var taken_back_by_batch = Map<Int, List<TakenBack>>()
  for row in taken_back {
    taken_back_by_batch.get_or_insert(row.batch_id, []).push(row.gone)
  }

  tx.all<BatchRow>("select * from {rows} where id = any({ids}) order by id").map(row => Batch {
    id: row.id,
    supplier_id: row.supplier_id,
    reference: row.reference,
    meat: row.meat,
    status: row.status,
    steps: steps_by_batch.get(row.id.value) else panic("a batch is saved with its steps"),
    taken_back: taken_back_by_batch.get(row.id.value) else [],
  })
}

pub fn find(edit tx: Tx, rows: sql.Rows<Batches>, id: Int) -> Batch? {
  load(edit tx, rows, [id]).pop()
}

data Listed is Row { id: Int }

fn list_batches(caller: SupplierOrStaff, edit tx: Tx, paging: Paging) -> Page<Batch> {
  rows = access.batches(caller).read_only()
  page = tx.page<Listed>(rows, "id", paging.page())
  Page { items: load(edit tx, rows, page.items.map(item => item.id)), next: page.next }
}

fn show_batch(caller: SupplierOrStaff, edit tx: Tx, id: Int) -> Batch {
  error.found(find(edit tx, access.batches(caller).read_only(), id))
}

type Steps = List<Step> where it.size <= 100, "must have at most 100 steps"
data NewBatch is Json { reference: Name, meat: Meat, steps: Steps }

// Refuses the request unless a batch could be entered with the earlier steps and then the added
// ones.
fn check_steps(edit tx: Tx, earlier: [Step], added: [Step]) {
  for at, step in added {
    fields.check_days("steps[{at}].last_day", step.first_day, step.last_day)
  }

  whole = Steps.of(earlier + added) else fail fields.invalid("steps", "must have at most 100 steps")
  if fault_in(whole) is some(fault) { fail fields.invalid("steps", "{fault.reason}") }

  directory.check_premises(edit tx, "steps", added.map(step => step.premises_id))
}

fn fault_in(steps: [Step]) -> handling.Fault? { handling.fault(steps.map(step => step.to_check())) }

pub spec fn is_whole_story(steps: [Step]) -> Bool { steps.size <= 100 and fault_in(steps) is none }

// Every step is saved here, so that main.stet can have a rule about them all.
fn save_steps(
  edit tx: Tx,
  batches: sql.Writable<Batches, sql.Everyone>,
  batch_id: Int,
  earlier: [Step],
  added: [Step],
) {
  rows = List.filled_by(added.size, at => StepRow {
    batch_id,
    position: earlier.size + at,
    step: added[at],
  })

  // Without the id, the database would read every batch that the caller can reach.
  _ = tx.insert_all(access.steps_to_add(batches.where("id = {batch_id}")), rows)
}

fn add_batch(supplier: Supplier, edit tx: Tx, new: NewBatch) -> Created<Batch> {
  check_steps(edit tx, [], new.steps)

  batches = access.own_batches(supplier)
  batch_id = tx.execute_one<Int>("""
    insert into {batches} (supplier_id, reference, meat)
    values ({supplier.id}, {new.reference}, {new.meat}) on conflict do nothing returning id
    """)
    else fail error.conflict("another of your batches has that reference", code: "duplicate")

  save_steps(edit tx, batches, batch_id, [], new.steps)
  Created(error.found(find(edit tx, batches.read_only(), batch_id)))
}

fn Batch.check_not_withdrawn(self) {
  if @status == :withdrawn {
    fail error.conflict("that batch has been withdrawn", code: "withdrawn")
  }
}

type AddedSteps = List<Step> where not it.is_empty(), "can't be empty"
data Addition is Json { steps: AddedSteps }

// A step is recorded whether or not it's certified, and whatever it does to the batch's orders.
fn add_steps(caller: SupplierOrStaff, edit tx: Tx, id: Int, new: Addition) -> Batch {
  claim if succeeds { notices.follow_batch(batch_id: id) returned _ }
  claim before notices.follow_batch { save_steps(batch_id: id) returned _ }
  claim before save_steps(_, _, _, earlier, _) {
    any find(_, _, asked) returned some(found) { asked == id and earlier == found.steps }
  }

  register.lock_to_change(edit tx)
  batches = access.batches(caller)
  batch = error.found(find(edit tx, batches.read_only(), id))
  batch.check_not_withdrawn()
  check_steps(edit tx, batch.steps, new.steps)
  save_steps(edit tx, batches, id, batch.steps, new.steps)
  notices.follow_batch(caller, edit tx, id)
  Batch { ..batch, steps: batch.steps + new.steps }
}

pub fn Batch.without_last_step(self) -> Batch {
  position = @steps.size - 1
  gone = TakenBack { position, step: @steps[position] }
  Batch { ..self, steps: @steps[..position], taken_back: @taken_back + [gone] }
}

// Whether the batch has been read, isn't withdrawn, and has its last step at that position, after
// at least one other.
pub spec fn is_shown_removable(batch_id: Int, position: Int) -> Bool {
  any find(_, _, asked) returned some(found) {
    asked == batch_id and found.status != :withdrawn and 0 < position == found.steps.size - 1
  }
}

// The database moves the step to those that have been taken back.
fn delete_step(staff: Staff<Text>, edit tx: Tx, batch_id: Int, position: Int) {
  tx.must_change(
    "delete from {access.steps_to_take_back(staff)} where batch_id = {batch_id} and position = {position}"
  )
}

// Steps are numbered from 1. The number keeps a request that's sent twice from taking two.
fn take_back_step(staff: Staff<Text>, edit tx: Tx, id: Int, number: Int) -> Batch {
  claim delete_step.calls.size <= 1
  claim before delete_step(_, _, batch_id, position) { batch_id == id and position == number - 1 }
  claim if succeeds { notices.follow_batch(batch_id: id) returned _ }
  claim before notices.follow_batch { delete_step(batch_id: id) returned _ }

  register.lock_to_change(edit tx)
  batch = error.found(find(edit tx, access.batches_for_staff(staff), id))
  if number < 1 or number > batch.steps.size { fail error.not_found() }
  batch.check_not_withdrawn()
  if number != batch.steps.size {
    fail error.conflict("only a batch's last step can be taken back", code: "not_last")
  }

  if number == 1 {
    fail error.conflict("a batch keeps its slaughter", code: "only_step")
  }

  delete_step(staff, edit tx, id, number - 1)
  notices.follow_batch(access.for_any_supplier(staff), edit tx, id)
  batch.without_last_step()
}

fn sell_out(caller: SupplierOrStaff, edit tx: Tx, id: Int) -> Batch {
  stop_offering(caller, edit tx, id, :sold_out)
}

fn withdraw(caller: SupplierOrStaff, edit tx: Tx, id: Int) -> Batch {
  stop_offering(caller, edit tx, id, :withdrawn)
}

fn stop_offering(caller: SupplierOrStaff, edit tx: Tx, id: Int, status: Status) -> Batch {
  batches = access.batches(caller)
  batch = error.found(find(edit tx, batches.read_only(), id))
  if status != :withdrawn { batch.check_not_withdrawn() }
  tx.must_change("update {batches} set status = {status} where id = {id}")
  Batch { ..batch, status }
}
