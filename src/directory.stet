// The certifying bodies, and the premises where meat is handled.
import error
import json { Json }
import sql { Row }
import server/db { Page, Tx }
import server/http { Created, SignedIn, Staff }
import server/row_ids { Id }
import server/verbs { Verbs }
import ./access { AllPremises, Bodies, SupplierOrStaff }
import ./fields { Name, Paging }

pub fn add_routes(edit router: http.Router<Text>) {
  router.read("GET /bodies", list_bodies)
  router.change("POST /bodies", add_body)
  router.read("GET /premises", list_premises)
  router.change("POST /premises", add_premises)
}

data Body is Json, Row { id: Id<Bodies>, name: Text }

fn list_bodies(_: SignedIn<Text>, paging: Paging) -> Page<Body> {
  db.page<Body>(access.bodies(), "id", paging.page())
}

data NewBody is Json { name: Name }

fn add_body(staff: Staff<Text>, edit tx: Tx, new: NewBody) -> Created<Body> {
  body = tx.execute_one<Body>("""
    insert into {access.bodies_for_staff(staff)} (name) values ({new.name})
    on conflict do nothing returning *
    """)
    else fail error.conflict("a body has that name already", code: "duplicate")

  Created(body)
}

data Premises is Json, Row { id: Id<AllPremises>, name: Text, address: Text }

fn list_premises(_: SignedIn<Text>, paging: Paging) -> Page<Premises> {
  db.page<Premises>(access.premises(), "id", paging.page())
}

data NewPremises is Json { name: Name, address: Name }

// A second listing would escape the first's suspensions, so the unique index ignores punctuation.
fn add_premises(caller: SupplierOrStaff, edit tx: Tx, new: NewPremises) -> Created<Premises> {
  premises = tx.execute_one<Premises>("""
    insert into {access.premises_to_add(caller)} (name, address)
    values ({new.name}, {new.address}) on conflict do nothing returning *
    """)
    else fail error.conflict("those premises are listed already", code: "duplicate")

  Created(premises)
}

// Refuses the request if `field` names a body that isn't listed.
pub fn check_bodies(edit tx: Tx, field: Str, ids: [Int]) {
  listed = tx.all<Int>("select id from {access.bodies()} where id = any({ids})")
  if ids.first_where(id => not listed.has(id)) is some(unknown) {
    fail fields.invalid(field, "there's no body {unknown}")
  }
}

// Refuses the request if `field` names premises that aren't listed.
pub fn check_premises(edit tx: Tx, field: Str, ids: [Int]) {
  listed = tx.all<Int>("select id from {access.premises()} where id = any({ids})")
  if ids.first_where(id => not listed.has(id)) is some(unknown) {
    fail fields.invalid(field, "there are no premises {unknown}")
  }
}
