// Suppliers or staff enter a certificate, and it counts once staff have verified it.
import error
import json { Json }
import sql { Row }
import time { Date }
import server/db { Page, Tx }
import server/http { Created, SignedIn, Staff }
import server/row_ids { Id }
import server/verbs { Verbs }
import ./access { Certificates, SupplierOrStaff }
import ./coverage { Activity, Meat }
import ./directory
import ./fields { Day, Name, Paging }
import ./notices { Reach }
import ./register

pub fn add_routes(edit router: http.Router<Text>) {
  router.read("GET /certificates", list_certificates)
  router.read("GET /certificates/:id", show_certificate)
  router.change("POST /certificates", add_certificate)
  router.change("POST /certificates/:id/verify", verify)
  router.change("DELETE /certificates/:id", reject)
}

pub data Certificate {
  id: Id<Certificates>,
  body_id: Int,
  premises_id: Int,
  number: Text,
  activities: List<Activity>,
  meats: List<Meat>,
  first_day: Date,
  last_day: Date,
  verified_by: Int?,
  verified_at: Moment?,
}

pub Certificate is Json { writes_null = true }
pub Certificate is Row

data Filter is http.Query { premises_id: Int? = none, is_verified: Bool? = none }

fn list_certificates(_: SignedIn<Text>, filter: Filter, paging: Paging) -> Page<Certificate> {
  var rows = access.certificates()
  if filter.premises_id is some(id) { rows = rows.where("premises_id = {id}") }
  if filter.is_verified is some(wanted) {
    rows = rows.where("(verified_by is not null) = {wanted}")
  }

  db.page<Certificate>(rows, "id", paging.page())
}

fn show_certificate(_: SignedIn<Text>, id: Int) -> Certificate {
  error.found(db.find<Certificate>(access.certificates(), id))
}

type Activities = List<Activity> where not it.is_empty(), "can't be empty"
type Meats = List<Meat> where not it.is_empty(), "can't be empty"

data NewCertificate is Json {
  body_id: Int,
  premises_id: Int,
  number: Name,
  activities: Activities,
  meats: Meats,
  first_day: Day,
  last_day: Day,
}

fn add_certificate(
  caller: SupplierOrStaff,
  edit tx: Tx,
  new: NewCertificate,
) -> Created<Certificate> {
  fields.check_days("last_day", new.first_day, new.last_day)
  directory.check_bodies(edit tx, "body_id", [new.body_id])
  directory.check_premises(edit tx, "premises_id", [new.premises_id])

  // An exact copy would bring back an entry that had been struck out. The scope is put in a fixed
  // order so that the unique index recognizes one.
  activities = Activity.all.filter(activity => new.activities.has(activity))
  meats = Meat.all.filter(meat => new.meats.has(meat))
  certificate = tx.execute_one<Certificate>("""
    insert into {access.certificates_to_add(caller)}
      (body_id, premises_id, number, activities, meats, first_day, last_day)
    values ({new.body_id}, {new.premises_id}, {new.number}, {activities}::text[],
      {meats}::text[], {new.first_day}, {new.last_day})
    on conflict do nothing returning *
    """)
    else fail error.conflict("that certificate has been entered already", code: "duplicate")

  Created(certificate)
}

// Verifying it again changes nothing, so the record keeps whoever did it first.
fn verify(staff: Staff<Text>, edit tx: Tx, id: Int) -> Certificate {
  claim if succeeds { notices.hand_on returned _ }
  claim notices.find_exposed.calls.size <= 1

  register.lock_to_change(edit tx)
  certificates = access.certificates_for_staff(staff)
  tx.execute("""
    update {certificates} set verified_by = {access.staff_id(staff)}, verified_at = now()
    where id = {id} and verified_by is null
    """)
  verified = error.found(tx.find<Certificate>(certificates, id))
  days = Reach { certificate_id: id, first_day: verified.first_day, last_day: verified.last_day }
  notices.hand_on(staff, edit tx, days)
  verified
}

fn reject(staff: Staff<Text>, edit tx: Tx, id: Int) {
  register.lock_to_rely_on(edit tx)
  certificates = access.certificates_for_staff(staff)
  if error.found(tx.find<Certificate>(certificates, id)).verified_by is not none {
    fail error.conflict(
      "orders may rely on a verified certificate, so suspend it",
      code: "verified",
    )
  }

  // Otherwise it could be entered again, with a clean record.
  suspensions = access.suspensions_to_rely_on(staff)
  if tx.one<Int>("select id from {suspensions} where certificate_id = {id} limit 1") is not none {
    fail error.conflict("a certificate that has been suspended is kept", code: "suspended")
  }

  tx.must_change("delete from {certificates} where id = {id}")
}
