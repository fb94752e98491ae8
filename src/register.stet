// Reads what the coverage check needs from the database. The SQL only leaves out certificates that
// are unverified, or for other premises or other times, which is safe by
// `coverage.other_certificates_make_no_difference`.
import server/db { Tx }
import ./access
import ./batches { Batch }
import ./certificates { Certificate }
import ./coverage { Register }
import ./suspensions { Suspension }

// Long lists are checked this many batches at a time, which bounds a request's memory, and how long
// it keeps its core from others.
pub const chunk_size = 200

// Returns the certificates that may bear on these batches, and their suspensions.
pub fn load_for(edit tx: Tx, handled: [Batch]) -> Register {
  steps = handled.flat_map(batch => copy batch.steps)
  premises_ids = Set.of(steps.map(step => step.premises_id)).keys()
  earliest = steps.min_by(step => step.first_day)?.first_day
  latest = steps.max_by(step => step.last_day)?.last_day

  // A supplier may enter any number of certificates, so only those that staff verified are read.
  rows = access.certificates()
    .where("verified_by is not null")
    .where("premises_id = any({premises_ids}) and first_day <= {latest} and last_day >= {earliest}")
  suspended = access.standing_suspensions().where("certificate_id in (select id from {rows})")

  Register {
    certificates: Frozen.of(tx.all<Certificate>("select * from {rows}").map(row => row.to_check())),
    suspensions: tx.all<Suspension>("select * from {suspended} order by id")
      .map(row => row.to_check()),
  }
}

// ## Taking turns
// Of two transactions that conflict, the first to commit wins, so a long notice would lose to every
// allocation. These locks make allocations wait for it instead, until its transaction ends. They
// only decide who goes first: it's serializable transactions that keep the answers right.

// Call this before checking a batch for an order that's to be saved.
pub fn lock_to_rely_on(edit tx: Tx) {
  tx.execute("select pg_advisory_xact_lock_shared(hashtext(current_schema() || ' register'))")
}

// Call this first, in a transaction that may change what's covered.
pub fn lock_to_change(edit tx: Tx) {
  tx.execute("select pg_advisory_xact_lock(hashtext(current_schema() || ' register'))")
}
