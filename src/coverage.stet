// Decides whether a batch's handling was certified. Nothing here reads the clock or the database,
// so the answer depends only on the days of the handling, and never on the day that it's asked.
part coverage_rules

import json { Json }
import sql { Row }
import time { DayNumber }

pub type Activity = slaughter | cutting | storage
pub Activity is Json, Row

pub type Meat = beef | veal | lamb | mutton | goat | chicken | turkey | duck
pub Meat is Json, Row

// Whole days, including both the first and the last.
pub data Period { first: DayNumber, last: DayNumber } where first <= last

pub data Step { activity: Activity, premises_id: Int, period: Period }
pub data Batch { meat: Meat, steps: List<Step> }

// One entry of a certificate. Entries with the same body, premises and number are one certificate.
// The number is the database's key for it, which leaves out how it was typed.
pub data Certificate {
  id: Int,
  body_id: Int,
  premises_id: Int,
  number: Text,
  activities: List<Activity>,
  meats: List<Meat>,
  period: Period,
  is_verified: Bool,
}

// The body, premises and number are those of the entry that it was recorded on, which the register
// needn't have.
pub data Suspension {
  id: Int,
  certificate_id: Int,
  body_id: Int,
  premises_id: Int,
  number: Text,
  entry_only: Bool,
  period: Period,
}

// The certificates of some premises, and their suspensions in the order that they were recorded.
pub data Register { certificates: Frozen<List<Certificate>>, suspensions: List<Suspension> }

fn Period.has(self, day: Int) -> Bool { @first <= day <= @last }

// The part of the handling that an order goes by: the batch's first steps, through the day of
// delivery if there is one.
pub fn Batch.up_to(self, step_count: Size, delivered_on: DayNumber?) -> Batch {
  require step_count <= @steps.size
  claim result.meat == @meat
  claim if delivered_on is some(day) {
    every kept: Step {
      result.steps.has(kept) == any step in @steps[..step_count] { is_cut_short(kept, step, day) }
    }
  } else {
    result.steps == @steps[..step_count]
  }

  day = delivered_on else return Batch { meat: @meat, steps: @steps[..step_count] }
  Batch { meat: @meat, steps: @steps[..step_count].filter_map(step => step.through(day)) }
}

fn Step.through(self, day: DayNumber) -> Step? {
  if day < @period.first { return none }
  Step { ..self, period: Period { first: @period.first, last: min(@period.last, day) } }
}

fn Certificate.applies_to(self, meat: Meat, step: Step) -> Bool {
  @is_verified
    and @premises_id == step.premises_id
    and @activities.has(step.activity)
    and @meats.has(meat)
}

fn Suspension.reaches(self, entry: Certificate) -> Bool {
  if @certificate_id == entry.id { return true }
  not @entry_only
    and @body_id == entry.body_id
    and @premises_id == entry.premises_id
    and @number == entry.number
}

// Returns the last day of the unbroken run of days, starting at `day`, on which the certificate is
// in force. That's none if it isn't in force on `day`.
fn Register.in_force_through(self, certificate: Certificate, day: Int) -> DayNumber? {
  claim (result is not none) == is_in_force(@suspensions, certificate, day)
  claim if result is some(end) {
    day <= end and every later in day..=end { is_in_force(@suspensions, certificate, later) }
  }

  if not certificate.period.has(day) { return none }

  var last = certificate.period.last
  for suspension in @suspensions {
    if not suspension.reaches(certificate) { continue }
    if suspension.period.has(day) { return none }
    if day < suspension.period.first <= last { last = suspension.period.first - 1 }
  }

  last
}

// Like `in_force_through`, for any one of the body's certificates that applies to the step.
fn Register.certified_through(self, body_id: Int, meat: Meat, step: Step, day: Int) -> DayNumber? {
  claim (result is not none) == is_certified(@certificates, @suspensions, body_id, meat, step, day)
  claim if result is some(end) {
    day <= end and every later in day..=end {
      is_certified(@certificates, @suspensions, body_id, meat, step, later)
    }
  }

  for certificate in @certificates {
    if certificate.body_id != body_id or not certificate.applies_to(meat, step) { continue }
    if @in_force_through(certificate, day) is some(last) { return last }
  }

  none
}

// Whether this one body certified every day of the step. A renewal may take over partway.
pub fn Register.body_covers(self, body_id: Int, meat: Meat, step: Step) -> Bool {
  claim result == is_step_covered(@certificates, @suspensions, body_id, meat, step)
  claim never panics
  claim terminates

  var day: Int = step.period.first
  while day <= step.period.last {
    // The loop jumps over whole runs of days, and all that it has passed are certified.
    invariant every earlier in step.period.first..day {
      is_certified(@certificates, @suspensions, body_id, meat, step, earlier)
    }

    last = @certified_through(body_id, meat, step, day) else return false
    day = last + 1
  }

  true
}

// Returns each body that covers the step, once.
pub fn Register.covering_bodies(self, meat: Meat, step: Step) -> List<Int> {
  claim every body_id: Int {
    result.has(body_id) == is_step_covered(@certificates, @suspensions, body_id, meat, step)
  }

  var bodies = List<Int>()
  for at, certificate in @certificates {
    invariant every body_id: Int {
      if is_step_covered(@certificates, @suspensions, body_id, meat, step)
          and is_certified(
            @certificates[..at],
            @suspensions,
            body_id,
            meat,
            step,
            step.period.first,
          ) {
        bodies.has(body_id)
      }
    }

    // Any such body has a certificate for the step's first day.
    if not certificate.applies_to(meat, step) or not certificate.period.has(step.period.first) {
      continue
    }

    if @body_covers(certificate.body_id, meat, step) { bodies.push_unique(certificate.body_id) }
  }

  bodies
}

// Whether each step is covered by one of the accepted bodies. A batch with no steps has nothing to
// show for itself, so it isn't covered.
pub fn Register.covers(self, batch: Batch, accepted: [Int]) -> Bool {
  claim result == is_covered(@certificates, @suspensions, batch, accepted)

  not batch.steps.is_empty()
    and batch.steps.all(
      step => @covering_bodies(batch.meat, step).any(body_id => accepted.has(body_id))
    )
}

// The register without its later suspensions.
fn Register.with_first(self, count: Size) -> Register {
  require count <= @suspensions.size

  Register { certificates: @certificates, suspensions: @suspensions[..count] }
}

// Returns the position of the suspension that the batch owes its loss of coverage to, which is the
// first that leaves it uncovered. That's none if it's covered, or wouldn't be even with none.
pub fn Register.find_blame(self, batch: Batch, accepted: [Int]) -> Size? {
  claim if result is some(at) { @is_to_blame(at, batch, accepted) }
  claim every at in 0..@suspensions.size { result == at or not @is_to_blame(at, batch, accepted) }

  if @covers(batch, accepted) or not @with_first(0).covers(batch, accepted) { return none }

  // A suspension never gives coverage back, so this can halve the range each time.
  var harmless: Size = 0, too_many: Size = @suspensions.size
  while harmless + 1 < too_many {
    invariant is_covered(@certificates, @suspensions[..harmless], batch, accepted)
    invariant not is_covered(@certificates, @suspensions[..too_many], batch, accepted)

    count = (harmless + too_many) / 2
    if @with_first(count).covers(batch, accepted) { harmless = count } else { too_many = count }
  }

  harmless
}
