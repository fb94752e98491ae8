// Staff record that a body has suspended a certificate, often from a day that has already passed.
import error
import json { Json }
import sql { Row }
import time { Date }
import server/db { Page, Tx }
import server/http { Created, Staff }
import server/row
import server/row_ids { Id }
import server/verbs { Verbs }
import ./access { Certificates, Suspensions }
import ./certificates { Certificate }
import ./fields { Day, Paging, Remark }
import ./notices { Reach }
import ./register

pub fn add_routes(edit router: http.Router<Text>) {
  router.change("POST /certificates/:id/suspensions", suspend)
  router.read("GET /suspensions", list_suspensions)
  router.read("GET /suspensions/:id", show_suspension)
  router.change("POST /suspensions/:id/lift", lift)
  router.change("POST /suspensions/:id/rescind", rescind)
}

pub data Suspension {
  id: Id<Suspensions>,
  certificate_id: Int,
  entry_only: Bool,  // If so, it spares the certificate's other entries.
  first_day: Date,
  last_day: Date?,  // It's none until further notice.
  reason: Text,
  recorded_by: Int,
  recorded_at: Moment,
  rescinded_at: Moment?,
}

pub Suspension is Json { writes_null = true }
pub Suspension is Row

const end_of_calendar = Date { year: 9999, month: 12, day: 31 }

pub fn Suspension.ends_on(self) -> Date { @last_day else end_of_calendar }

pub fn Suspension.reach(self) -> Reach {
  Reach { certificate_id: @certificate_id, first_day: @first_day, last_day: @ends_on() }
}

// Those of `rows` that were recorded on one of these entries, or on another of the same
// certificate.
pub fn on_any_entry_of(
  entries: sql.Rows<Certificates>,
  rows: sql.Rows<Suspensions>,
) -> sql.Rows<Suspensions> {
  rows.where("""
    (premises_id, body_id, number_key) in (select premises_id, body_id, number_key from {entries})
    """)
}

data NewSuspension is Json {
  first_day: Day,
  last_day: Day? = none,
  reason: Remark = "",
  entry_only: Bool = false,
}

fn suspend(staff: Staff<Text>, edit tx: Tx, id: Int, new: NewSuspension) -> Created<Suspension> {
  claim if succeeds { notices.draw_up(reach: result.value.reach()) returned _ }
  claim notices.find_exposed.calls.size <= 1

  register.lock_to_change(edit tx)
  entry = error.found(tx.find<Certificate>(access.certificates(), id))
  ends_on = new.last_day else end_of_calendar
  fields.check_days("last_day", new.first_day, ends_on)

  // That would suspend nothing. Most likely it was meant for a renewal, or the certificate before.
  touched = access.certificates().where("""
    premises_id = {entry.premises_id} and body_id = {entry.body_id}
      and number_key = spelling_key({entry.number}) and (id = {id} or not {new.entry_only})
      and first_day <= {ends_on} and last_day >= {new.first_day}
    """)
  if tx.one<Int>("select id from {touched} limit 1") is none {
    fail error.conflict("that certificate isn't valid on any of those days", code: "wrong_days")
  }

  // Notices rely on ids being in the order of the commits, which a sequence doesn't promise.
  rows = access.suspensions_to_change(staff)
  next_id = row.required(tx.one<Int>("select coalesce(max(id), 0) + 1 from {rows}"))
  suspension = row.required(tx.execute_one<Suspension>("""
    insert into {rows} (id, certificate_id, entry_only, first_day, last_day, reason, recorded_by)
    values ({next_id}, {id}, {new.entry_only}, {new.first_day}, {new.last_day}, {new.reason},
      {access.staff_id(staff)})
    returning *
    """))

  notices.draw_up(staff, edit tx, suspension.reach(), access.orders(access.for_any_customer(staff)))
  Created(suspension)
}

data Filter is http.Query { certificate_id: Int? = none }

fn list_suspensions(staff: Staff<Text>, filter: Filter, paging: Paging) -> Page<Suspension> {
  var rows = access.suspensions_for_staff(staff)
  if filter.certificate_id is some(id) {
    rows = on_any_entry_of(access.certificates().where("id = {id}"), rows)
      .where("certificate_id = {id} or not entry_only")
  }

  db.page<Suspension>(rows, "id", paging.page())
}

fn show_suspension(staff: Staff<Text>, id: Int) -> Suspension {
  error.found(db.find<Suspension>(access.suspensions_for_staff(staff), id))
}

// ## Lifting and rescinding
// These only ever give coverage back. To suspend more days, staff record another suspension, which
// has a notice of its own.

fn find_standing(staff: Staff<Text>, edit tx: Tx, id: Int) -> Suspension {
  suspension = error.found(tx.find<Suspension>(access.suspensions_to_rely_on(staff), id))
  if suspension.rescinded_at is not none {
    fail error.conflict("that suspension has been rescinded", code: "rescinded")
  }

  suspension
}

data Lifting is Json { last_day: Day }

// The suspension still counts through `last_day`.
fn lift(staff: Staff<Text>, edit tx: Tx, id: Int, lifting: Lifting) -> Suspension {
  register.lock_to_change(edit tx)
  suspension = find_standing(staff, edit tx, id)
  fields.check_days("last_day", suspension.first_day, lifting.last_day)
  if lifting.last_day > suspension.ends_on() {
    fail error.conflict("to suspend more days, record another suspension", code: "longer")
  }

  amend(staff, edit tx, suspension, "last_day = {lifting.last_day}")
}

// For a suspension that was recorded by mistake, or that the body has overturned.
fn rescind(staff: Staff<Text>, edit tx: Tx, id: Int) -> Suspension {
  register.lock_to_change(edit tx)
  suspension = find_standing(staff, edit tx, id)
  amend(staff, edit tx, suspension, "rescinded_at = now()")
}

fn amend(
  staff: Staff<Text>,
  edit tx: Tx,
  suspension: Suspension,
  change: sql.Assign<Suspensions, sql.Everyone>,
) -> Suspension {
  claim if succeeds { notices.hand_on(restored: suspension.reach()) returned _ }
  claim notices.find_exposed.calls.size <= 1

  id = suspension.id.value
  amended = row.required(
    tx.execute_one<Suspension>(
      "update {access.suspensions_to_change(staff)} set {change} where id = {id} returning *"
    )
  )

  // The days that were given back are among those that it had before.
  notices.hand_on(staff, edit tx, suspension.reach(), since_suspension: id)
  amended
}
