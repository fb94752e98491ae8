// Reads what the coverage check needs from the database. The SQL only leaves out certificates that
// are unverified, or for other premises or other times, which is safe by
// `coverage.other_certificates_make_no_difference`.
import sql { Row }
import server/db { Tx }
import ./access
import ./batches { Batch }
import ./certificates { Certificate }
import ./coverage { Register }
import ./fields
import ./suspensions { Suspension }

// Long lists are checked this many batches at a time, which bounds a request's memory, and how long
// it keeps its core from others.
pub const chunk_size = 200

data CertificateRow is Row { entry: Certificate, number_key: Text }

data SuspensionRow is Row {
  suspension: Suspension,
  body_id: Int,
  premises_id: Int,
  number_key: Text,
}

fn CertificateRow.to_check(self) -> coverage.Certificate {
  coverage.Certificate {
    id: @entry.id.value,
    body_id: @entry.body_id,
    premises_id: @entry.premises_id,
    number: @number_key,
    activities: @entry.activities,
    meats: @entry.meats,
    period: fields.period(@entry.first_day, @entry.last_day),
    is_verified: @entry.verified_by is not none,
  }
}

fn SuspensionRow.to_check(self) -> coverage.Suspension {
  coverage.Suspension {
    id: @suspension.id.value,
    certificate_id: @suspension.certificate_id,
    body_id: @body_id,
    premises_id: @premises_id,
    number: @number_key,
    entry_only: @suspension.entry_only,
    period: fields.period(@suspension.first_day, @suspension.ends_on()),
  }
}

// Returns the certificates that may bear on these batches, as they are or were, and the suspensions
// of any of their entries.
pub fn load_for(edit tx: Tx, handled: [Batch]) -> Register {
  steps = handled.flat_map(batch => batch.steps + batch.taken_back.map(gone => gone.step))
  premises_ids = Set.of(steps.map(step => step.premises_id)).keys()
  earliest = steps.min_by(step => step.first_day)?.first_day
  latest = steps.max_by(step => step.last_day)?.last_day

  // A supplier may enter any number of certificates, so only those that staff verified are read.
  rows = access.certificates()
    .where("verified_by is not null")
    .where("premises_id = any({premises_ids}) and first_day <= {latest} and last_day >= {earliest}")
  entries = tx.all<CertificateRow>("select * from {rows}")
  suspended = suspensions.on_any_entry_of(rows, access.standing_suspensions())
  standing = tx.all<SuspensionRow>("select * from {suspended} order by id")
  Register(entries.map(row => row.to_check()), standing.map(row => row.to_check()))
}

// ## Taking turns
// Of two transactions that conflict, the first to commit wins, so a long notice would lose to every
// short change. These locks make such changes wait for it instead, until its transaction ends. They
// only decide who goes first: it's serializable transactions that keep the answers right.

// Call this before any other change reads the suspensions, as it does to check a batch for an
// order, to change the bodies that orders go by, or to reject a certificate.
pub fn lock_to_rely_on(edit tx: Tx) {
  tx.execute("select pg_advisory_xact_lock_shared(hashtext(current_schema() || ' register'))")
}

// Call this first, in a transaction that may change what's covered.
pub fn lock_to_change(edit tx: Tx) {
  tx.execute("select pg_advisory_xact_lock(hashtext(current_schema() || ' register'))")
}
