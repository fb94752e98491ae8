// What it means to be covered, stated one day at a time, and what follows from that. These
// definitions call none of the code that they judge.
part of coverage

spec fn is_reached(entry: Certificate, suspension: Suspension) -> Bool {
  entry.id == suspension.certificate_id
    or (not suspension.entry_only
      and entry.body_id == suspension.body_id
      and entry.premises_id == suspension.premises_id
      and entry.number == suspension.number)
}

spec fn is_in_force(suspensions: [Suspension], certificate: Certificate, day: Int) -> Bool {
  certificate.period.first <= day <= certificate.period.last and every suspension in suspensions {
    not is_reached(certificate, suspension)
      or day < suspension.period.first
      or suspension.period.last < day
  }
}

spec fn is_certified(
  certificates: [Certificate],
  suspensions: [Suspension],
  body_id: Int,
  meat: Meat,
  step: Step,
  day: Int,
) -> Bool {
  any certificate in certificates {
    certificate.is_verified
      and certificate.body_id == body_id
      and certificate.premises_id == step.premises_id
      and certificate.activities.has(step.activity)
      and certificate.meats.has(meat)
      and is_in_force(suspensions, certificate, day)
  }
}

spec fn is_step_covered(
  certificates: [Certificate],
  suspensions: [Suspension],
  body_id: Int,
  meat: Meat,
  step: Step,
) -> Bool {
  every day in step.period.first..=step.period.last {
    is_certified(certificates, suspensions, body_id, meat, step, day)
  }
}

spec fn is_covered(
  certificates: [Certificate],
  suspensions: [Suspension],
  batch: Batch,
  accepted: [Int],
) -> Bool {
  batch.steps.size > 0 and every step in batch.steps {
    any body_id in accepted {
      is_step_covered(certificates, suspensions, body_id, batch.meat, step)
    }
  }
}

// Whether `kept` is just what had happened of the step by the end of the day.
spec fn is_cut_short(kept: Step, step: Step, day: Int) -> Bool {
  kept.activity == step.activity
    and kept.premises_id == step.premises_id
    and kept.period.first == step.period.first
    and kept.period.last == if step.period.last <= day { step.period.last } else { day }
}

// Whether the suspension at this position takes the batch's coverage, given those before it.
pub spec fn Register.is_to_blame(self, at: Int, batch: Batch, accepted: [Int]) -> Bool {
  0 <= at < @suspensions.size
    and is_covered(@certificates, @suspensions[..at], batch, accepted)
    and not is_covered(@certificates, @suspensions[..at + 1], batch, accepted)
}

// Move a certificate's expiry to any day from the step's last onward. A step that was covered still
// is.
pub proof fn later_expiry_never_disqualifies(
  before: Register,
  after: Register,
  at: Size,
  body_id: Int,
  meat: Meat,
  step: Step,
) {
  require after.suspensions == before.suspensions
  require at < before.certificates.size == after.certificates.size
  require every other in 0..before.certificates.size {
    other == at or after.certificates[other] == before.certificates[other]
  }

  require Certificate { ..after.certificates[at], period: before.certificates[at].period }
    == before.certificates[at]
  require after.certificates[at].period.first == before.certificates[at].period.first
  require after.certificates[at].period.last >= step.period.last

  claim if before.body_covers(body_id, meat, step) { after.body_covers(body_id, meat, step) }
}

// The harm to a caterer: meat that was handled on a day when every certificate that the premises
// had from their bodies was unverified, out of date or suspended.
pub proof fn one_bad_day_spoils_a_batch(
  register: Register,
  batch: Batch,
  accepted: [Int],
  step: Step,
  day: Int,
) {
  require batch.steps.has(step) and step.period.first <= day <= step.period.last
  require every certificate in register.certificates {
    if certificate.premises_id == step.premises_id and accepted.has(certificate.body_id) {
      not certificate.is_verified
        or day < certificate.period.first
        or certificate.period.last < day
        or any suspension in register.suspensions {
          is_reached(certificate, suspension)
            and suspension.period.first <= day <= suspension.period.last
        }
    }
  }

  claim not register.covers(batch, accepted)
}

// The harm of a suspension that's escaped. However often a certificate has been entered, a step on
// a suspended day needs a different certificate, unless staff meant only one entry.
pub proof fn no_entry_outlives_a_suspension(
  register: Register,
  suspension: Suspension,
  meat: Meat,
  step: Step,
  day: Int,
) {
  require register.suspensions.has(suspension) and not suspension.entry_only
  require suspension.period.first <= day <= suspension.period.last
  require step.premises_id == suspension.premises_id
    and step.period.first <= day <= step.period.last

  claim if register.body_covers(suspension.body_id, meat, step) {
    any other in register.certificates {
      other.number != suspension.number
        and other.body_id == suspension.body_id
        and other.premises_id == suspension.premises_id
        and other.period.first <= day <= other.period.last
    }
  }
}

// The harm of a false alarm. A suspension costs an order nothing unless the batch was at that
// certificate's premises on a suspended day. So a notice needs to look at only those orders.
pub proof fn suspension_spares_other_days_and_premises(
  register: Register,
  at: Size,
  batch: Batch,
  accepted: [Int],
) {
  require at < register.suspensions.size
  require every certificate in register.certificates {
    every step in batch.steps {
      not is_reached(certificate, register.suspensions[at])
        or certificate.premises_id != step.premises_id
        or step.period.last < register.suspensions[at].period.first
        or register.suspensions[at].period.last < step.period.first
    }
  }

  claim register.find_blame(batch, accepted) != at
}

spec fn Batch.first_steps(self, count: Size) -> Batch { Batch { ..self, steps: @steps[..count] } }

// The harm of being alarmed about meat that had already left. Whatever steps the batch has gained,
// and whatever has become of the certificates on later days, a delivered order is judged the same.
pub proof fn nothing_after_a_delivery_counts(
  before: Register,
  after: Register,
  batch: Batch,
  grown: Batch,
  accepted: [Int],
  day: DayNumber,
) {
  require grown.meat == batch.meat and grown.steps.size >= batch.steps.size
  require grown.steps[..batch.steps.size] == batch.steps
  require every body_id in accepted {
    every step: Step {
      every earlier in step.period.first..=day {
        is_certified(before.certificates, before.suspensions, body_id, batch.meat, step, earlier)
          == is_certified(after.certificates, after.suspensions, body_id, batch.meat, step, earlier)
      }
    }
  }

  claim after.covers(grown.first_steps(batch.steps.size).through(day), accepted)
    == before.covers(batch.through(day), accepted)
}

pub proof fn later_suspension_spares_a_delivery(
  register: Register,
  at: Size,
  batch: Batch,
  step_count: Size,
  accepted: [Int],
  day: DayNumber,
) {
  require step_count <= batch.steps.size
  require at < register.suspensions.size and day < register.suspensions[at].period.first

  claim register.find_blame(batch.first_steps(step_count).through(day), accepted) != at
}

// The harm of a loss with no notice. Only a new suspension has a notice, so verifying a
// certificate, or shortening or rescinding a suspension, must never take coverage away.
pub proof fn only_a_new_suspension_takes_coverage(
  before: Register,
  after: Register,
  batch: Batch,
  accepted: [Int],
) {
  require every certificate in before.certificates {
    not certificate.is_verified or after.certificates.has(certificate)
  }

  require every remaining in after.suspensions {
    any earlier in before.suspensions {
      Suspension { ..earlier, id: remaining.id, period: remaining.period } == remaining
        and earlier.period.first <= remaining.period.first
        and remaining.period.last <= earlier.period.last
    }
  }

  claim if before.covers(batch, accepted) { after.covers(batch, accepted) }
}

// The harm of a remedy that spoils a batch. Taking steps back never takes coverage away.
pub proof fn fewer_steps_stay_covered(
  register: Register,
  batch: Batch,
  count: Size,
  accepted: [Int],
) {
  require 1 <= count <= batch.steps.size

  claim if register.covers(batch, accepted) { register.covers(batch.first_steps(count), accepted) }
}

// The server loads only part of the register. It gets the same answer as from the whole, as long as
// it has the verified certificates for each step's premises and days, and each suspension that
// reaches one.
pub proof fn other_certificates_make_no_difference(
  whole: Register,
  loaded: Register,
  batch: Batch,
  accepted: [Int],
) {
  require every certificate in loaded.certificates { whole.certificates.has(certificate) }
  require every suspension in loaded.suspensions { whole.suspensions.has(suspension) }
  require every certificate in whole.certificates {
    loaded.certificates.has(certificate)
      or not certificate.is_verified
      or every step in batch.steps {
        certificate.premises_id != step.premises_id
          or certificate.period.last < step.period.first
          or step.period.last < certificate.period.first
      }
  }

  require every suspension in whole.suspensions {
    loaded.suspensions.has(suspension)
      or every certificate in loaded.certificates { not is_reached(certificate, suspension) }
  }

  claim loaded.covers(batch, accepted) == whole.covers(batch, accepted)
}

// The harm of an order that falls between notices, however the suspensions overlap. If they have
// left it uncovered, exactly one of them is to blame. If it's covered, none is.
pub proof fn one_suspension_is_to_blame_for_a_loss(
  register: Register,
  batch: Batch,
  accepted: [Int],
) {
  require is_covered(register.certificates, [], batch, accepted)

  claim register.covers(batch, accepted)
    == every at in 0..register.suspensions.size { not register.is_to_blame(at, batch, accepted) }
  claim every one in 0..register.suspensions.size {
    every other in 0..one {
      not register.is_to_blame(one, batch, accepted)
        or not register.is_to_blame(other, batch, accepted)
    }
  }

  blame_is_found(register, batch, accepted, register.suspensions.size)
}

proof fn blame_is_found(register: Register, batch: Batch, accepted: [Int], count: Size) {
  require count <= register.suspensions.size
  require is_covered(register.certificates, [], batch, accepted)

  claim is_covered(register.certificates, register.suspensions[..count], batch, accepted)
    or any at in 0..count { register.is_to_blame(at, batch, accepted) }

  if count > 0 { blame_is_found(register, batch, accepted, count - 1) }
}
