// Who is calling, and which rows they may reach. A statement takes each table from one of these
// functions, so a handler can't forget the caller's condition.

import error
import json { Json }
import keys
import sql { Row }
import server/auth
import server/http { SignedIn, Staff }
import server/row_ids
import server/tables
import server/verbs

// ## Callers

// The library knows a role by its number, and lets the highest through as staff.
pub type Role = customer | supplier | staff
pub Role is Json
pub Role is Row

// The first migration adds this account, which is staff.
pub const admin_id = 1

data TokenOwner is Row { id: Int, role: Role }

// The admin's token is a setting. Every other is stored, as its hash.
pub fn sign_in(request: http.SignInRequest, admin_token: keys.Key) -> auth.SignIn<Text> {
  proof = auth.verify_key("ADMIN_TOKEN", request.bearer(), admin_token) catch e {
    return auth.key_unavailable(e)
  }

  if proof is not none {
    return auth.by_proof_lookup(proof, _ => :found("{admin_id}", Int(Role.staff)))
  }

  auth.by_hash(request.bearer(), hash => {
    owner = Accounts.whole().find_by_token<TokenOwner>("token_hash", hash) else return :unknown
    :found("{owner.id}", Int(owner.role))
  })
}

pub fn account_id(user: SignedIn<Text>) -> Int {
  user.id.to_int() else panic("sign_in gives every caller their account's number")
}

pub fn staff_id(staff: Staff<Text>) -> Int { account_id(http.caller_of_staff(staff)) }

fn check_role(user: SignedIn<Text>, allowed: [Role]) {
  if not allowed.any(role => Int(role) == user.role) { fail error.forbidden() }
}

pub check Supplier { pub readonly id: Int }

pub Supplier is verbs.Caller<Text> {
  checks = ["not a customer", "not staff"]
  fn admit(take by: SignedIn<Text>, _given: (), edit _tx: verbs.NoDatabase) -> Supplier {
    check_role(by, [:supplier])
    Supplier { id: account_id(by) }
  }
}

pub check SupplierOrStaff { id: Int, is_staff: Bool }

pub SupplierOrStaff is verbs.Caller<Text> {
  checks = ["not a customer"]
  fn admit(take by: SignedIn<Text>, _given: (), edit _tx: verbs.NoDatabase) -> SupplierOrStaff {
    check_role(by, [:supplier, :staff])
    SupplierOrStaff { id: account_id(by), is_staff: by.role == Int(Role.staff) }
  }
}

pub check CustomerOrStaff { id: Int, is_staff: Bool }

pub CustomerOrStaff is verbs.Caller<Text> {
  checks = ["not a supplier"]
  fn admit(take by: SignedIn<Text>, _given: (), edit _tx: verbs.NoDatabase) -> CustomerOrStaff {
    check_role(by, [:customer, :staff])
    CustomerOrStaff { id: account_id(by), is_staff: by.role == Int(Role.staff) }
  }
}

pub fn for_any_customer(staff: Staff<Text>) -> CustomerOrStaff {
  CustomerOrStaff { id: staff_id(staff), is_staff: true }
}

pub fn for_any_supplier(staff: Staff<Text>) -> SupplierOrStaff {
  SupplierOrStaff { id: staff_id(staff), is_staff: true }
}

// Added steps may put any customer's order on a notice. A supplier mustn't see what that reads, so
// package.stet limits who may call this.
pub fn for_judging_orders(caller: SupplierOrStaff) -> CustomerOrStaff {
  CustomerOrStaff { id: caller.id, is_staff: true }
}

// ## Accounts

pub type Accounts {}

Accounts is tables.Shared {
  name = "account"
  fixed = ["role"]
}

pub Accounts is row_ids.Table {
  Key = Int
  fn column() -> row_ids.Column { Accounts.whole().ids_in("id") }
}

pub fn accounts_for_staff(_: Staff<Text>) -> sql.Rows<Accounts> { Accounts.rows().read_only() }

pub fn check_may_give_out(staff: Staff<Text>, role: Role) {
  if role == :staff and staff_id(staff) != admin_id { fail error.forbidden() }
}

// Whoever adds an account or issues its token can act as it.
pub fn accounts_to_give_out(
  staff: Staff<Text>,
  role: Role,
) -> sql.Writable<Accounts, sql.Everyone> {
  proved require role != :staff or staff_id(staff) == admin_id

  Accounts.rows().restrict_to("role = {role}")
}

pub fn own_account(user: SignedIn<Text>) -> sql.Rows<Accounts> {
  Accounts.rows().where("id = {account_id(user)}").read_only()
}

// ## The register
// Who certifies whom is no secret, so anyone who is signed in may read it.

pub type Bodies {}
Bodies is tables.Shared { name = "body" }

pub Bodies is row_ids.Table {
  Key = Int
  fn column() -> row_ids.Column { Bodies.whole().ids_in("id") }
}

pub fn bodies() -> sql.Rows<Bodies> { Bodies.rows().read_only() }

pub fn bodies_for_staff(_: Staff<Text>) -> sql.Writable<Bodies, sql.Everyone> { Bodies.rows() }

pub type AllPremises {}

AllPremises is tables.Shared {
  name = "premises"
  fixed = ["name", "address"]
}

pub AllPremises is row_ids.Table {
  Key = Int
  fn column() -> row_ids.Column { AllPremises.whole().ids_in("id") }
}

pub fn premises() -> sql.Rows<AllPremises> { AllPremises.rows().read_only() }

pub fn premises_to_add(_: SupplierOrStaff) -> sql.Writable<AllPremises, sql.Everyone> {
  AllPremises.rows()
}

pub type Certificates {}

Certificates is tables.Shared {
  name = "certificate"
  fixed = ["body_id", "premises_id", "number", "activities", "meats", "first_day", "last_day"]
}

pub Certificates is row_ids.Table {
  Key = Int
  fn column() -> row_ids.Column { Certificates.whole().ids_in("id") }
}

pub fn certificates() -> sql.Rows<Certificates> { Certificates.rows().read_only() }

pub fn certificates_to_add(_: SupplierOrStaff) -> sql.Writable<Certificates, sql.Everyone> {
  Certificates.rows().restrict_to("verified_by is null")
}

// Verifying an entry can leave an order owed to another notice, so main.stet keeps this to the
// routes that verify and reject.
pub fn certificates_for_staff(_: Staff<Text>) -> sql.Writable<Certificates, sql.Everyone> {
  Certificates.rows()
}

// ## Suspensions

pub type Suspensions {}

Suspensions is tables.Shared {
  name = "suspension"
  fixed = ["certificate_id", "entry_only", "first_day"]
}

pub Suspensions is row_ids.Table {
  Key = Int
  fn column() -> row_ids.Column { Suspensions.whole().ids_in("id") }
}

// A change that read these out of turn could make a long notice start again, so main.stet keeps
// this to routes that save nothing.
pub fn suspensions_for_staff(_: Staff<Text>) -> sql.Rows<Suspensions> {
  Suspensions.rows().read_only()
}

// For a change, which main.stet says has to wait its turn.
pub fn suspensions_to_rely_on(_: Staff<Text>) -> sql.Rows<Suspensions> {
  Suspensions.rows().read_only()
}

// main.stet keeps this to the functions that then bring the notices up to date.
pub fn suspensions_to_change(_: Staff<Text>) -> sql.Writable<Suspensions, sql.Everyone> {
  Suspensions.rows()
}

// For the coverage check, whoever is asking. Only staff may see a suspension, so package.stet keeps
// this to the modules that judge.
pub fn standing_suspensions() -> sql.Rows<Suspensions> {
  Suspensions.rows().where("rescinded_at is null").read_only()
}

pub type Notices {}
Notices is tables.Shared { name = "notice" }

pub fn notices(_: Staff<Text>) -> sql.Rows<Notices> { Notices.rows().read_only() }

// main.stet keeps this to one function, whose lines have to be exact. A customer's change of bodies
// may add their own orders.
pub fn notices_to_add(caller: CustomerOrStaff) -> sql.Writable<Notices, sql.Everyone> {
  rows = Notices.rows()
  if caller.is_staff {
    rows
  } else {
    rows.restrict_to("(select true from {orders(caller)} where id = notice.order_id)")
  }
}

// ## Batches

pub type Batches {}

Batches is tables.Shared {
  name = "batch"
  fixed = ["supplier_id", "reference", "meat"]
}

pub Batches is row_ids.Table {
  Key = Int
  fn column() -> row_ids.Column { Batches.whole().ids_in("id") }
}

pub fn own_batches(supplier: Supplier) -> sql.Writable<Batches, sql.Everyone> {
  Batches.rows().restrict_to("supplier_id = {supplier.id}")
}

// Staff reach every batch, and a supplier only their own.
pub fn batches(caller: SupplierOrStaff) -> sql.Writable<Batches, sql.Everyone> {
  if caller.is_staff { Batches.rows() } else { Batches.rows().where("supplier_id = {caller.id}") }
}

pub fn batches_for_staff(_: Staff<Text>) -> sql.Rows<Batches> { Batches.rows().read_only() }

// A customer is shown only those that suit their order, so package.stet limits who may call this.
pub fn available_batches() -> sql.Rows<Batches> {
  Batches.rows().where("status = 'available'").read_only()
}

// For drawing up a notice, whoever set that off. It has every supplier's batches, so package.stet
// keeps it to notices.stet, which replies to nobody.
pub fn batches_to_judge() -> sql.Rows<Batches> { Batches.rows().read_only() }

pub type Steps {}
Steps is tables.Shared { name = "step" }

pub fn steps_of(rows: sql.Rows<Batches>) -> sql.Rows<Steps> {
  Steps.rows().where("batch_id in (select id from {rows})").read_only()
}

// main.stet sees that a step is added only if its batch's story stays whole, and only by routes
// that keep the notices up to date.
pub fn steps_to_add(
  rows: sql.Writable<Batches, sql.Everyone>,
) -> sql.Writable<Steps, sql.Everyone> {
  Steps.rows().restrict_to("batch_id in (select id from {rows})")
}

// main.stet sees that only a last step is deleted, by the route that then brings the notices up to
// date.
pub fn steps_to_take_back(_: Staff<Text>) -> sql.Writable<Steps, sql.Everyone> { Steps.rows() }

// Only the database adds to these, as a step is deleted.
pub type TakenBackSteps {}
TakenBackSteps is tables.Shared { name = "taken_back_step" }

pub fn taken_back_from(rows: sql.Rows<Batches>) -> sql.Rows<TakenBackSteps> {
  TakenBackSteps.rows().where("batch_id in (select id from {rows})").read_only()
}

// ## Customers
// Staff act for any customer, and a customer only for themselves.

pub fn customers(caller: CustomerOrStaff) -> sql.Rows<Accounts> {
  customers_to_change(caller).read_only()
}

// This reaches a customer's name and token too, so main.stet keeps it to the route that sets their
// contact details.
pub fn customers_to_change(caller: CustomerOrStaff) -> sql.Writable<Accounts, sql.Everyone> {
  rows = Accounts.rows().where("role = 'customer'")
  if caller.is_staff { rows } else { rows.where("id = {caller.id}") }
}

pub type Acceptances {}
Acceptances is tables.Shared { name = "acceptance" }

pub fn acceptances(caller: CustomerOrStaff) -> sql.Rows<Acceptances> {
  acceptances_to_change(caller).read_only()
}

// Allocated orders go by these, so main.stet keeps this to the route that then brings the notices
// up to date.
pub fn acceptances_to_change(caller: CustomerOrStaff) -> sql.Writable<Acceptances, sql.Everyone> {
  rows = Acceptances.rows()
  if caller.is_staff { rows } else { rows.restrict_to("customer_id = {caller.id}") }
}

pub type Orders {}

Orders is tables.Shared {
  name = "customer_order"
  fixed = ["customer_id", "meat"]
}

pub Orders is row_ids.Table {
  Key = Int
  fn column() -> row_ids.Column { Orders.whole().ids_in("id") }
}

pub fn orders(caller: CustomerOrStaff) -> sql.Rows<Orders> { orders_to_change(caller).read_only() }

// main.stet limits who may call this.
pub fn orders_to_change(caller: CustomerOrStaff) -> sql.Writable<Orders, sql.Everyone> {
  rows = Orders.rows()
  if caller.is_staff { rows } else { rows.restrict_to("customer_id = {caller.id}") }
}

pub fn ordered_batches(caller: CustomerOrStaff) -> sql.Rows<Batches> {
  Batches.rows().where("id in (select batch_id from {orders(caller)})").read_only()
}
