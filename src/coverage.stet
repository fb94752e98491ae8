// Decides whether a batch's handling was certified. Nothing here reads the clock or the database,
// so the answer depends only on the days of the handling, and never on the day that it's asked.
part coverage_rules

import json { Json }
import sql { Row }
import time { DayNumber }

pub type Activity = slaughter | cutting | storage
pub Activity is Json, Row

pub type Meat = beef | veal | lamb | mutton | goat | chicken | turkey | duck
pub Meat is Json, Row

// Whole days, including both the first and the last.
pub data Period { first: DayNumber, last: DayNumber } where first <= last

pub data Step { activity: Activity, premises_id: Int, period: Period }
pub data Batch { meat: Meat, steps: List<Step> }

pub data Certificate {
  id: Int,
  body_id: Int,
  premises_id: Int,
  activities: List<Activity>,
  meats: List<Meat>,
  period: Period,
  is_verified: Bool,
}

pub data Suspension { certificate_id: Int, period: Period }

// The certificates of some premises, and their suspensions, in any order.
pub data Register { certificates: List<Certificate>, suspensions: List<Suspension> }

fn Period.has(self, day: Int) -> Bool { @first <= day <= @last }

fn Certificate.applies_to(self, meat: Meat, step: Step) -> Bool {
  @is_verified
    and @premises_id == step.premises_id
    and @activities.has(step.activity)
    and @meats.has(meat)
}

// Returns the last day of the unbroken run of days, starting at `day`, on which the certificate is
// in force. That's none if it isn't in force on `day`.
fn Register.in_force_through(self, certificate: Certificate, day: Int) -> DayNumber? {
  claim (result is not none) == is_in_force(@suspensions, certificate, day)
  claim if result is some(end) {
    day <= end and every later in day..=end { is_in_force(@suspensions, certificate, later) }
  }

  if not certificate.period.has(day) { return none }

  var last = certificate.period.last
  for suspension in @suspensions {
    if suspension.certificate_id != certificate.id { continue }
    if suspension.period.has(day) { return none }
    if day < suspension.period.first <= last { last = suspension.period.first - 1 }
  }

  last
}

// Like `in_force_through`, for any one of the body's certificates that applies to the step.
fn Register.certified_through(self, body_id: Int, meat: Meat, step: Step, day: Int) -> DayNumber? {
  claim (result is not none) == is_certified(@certificates, @suspensions, body_id, meat, step, day)
  claim if result is some(end) {
    day <= end and every later in day..=end {
      is_certified(@certificates, @suspensions, body_id, meat, step, later)
    }
  }

  for certificate in @certificates {
    if certificate.body_id != body_id or not certificate.applies_to(meat, step) { continue }
    if @in_force_through(certificate, day) is some(last) { return last }
  }

  none
}

// Whether this one body certified every day of the step. A renewal may take over partway.
pub fn Register.body_covers(self, body_id: Int, meat: Meat, step: Step) -> Bool {
  claim result == is_step_covered(@certificates, @suspensions, body_id, meat, step)
  claim never panics
  claim terminates

  var day: Int = step.period.first
  while day <= step.period.last {
    // The loop jumps over whole runs of days, and all that it has passed are certified.
    invariant every earlier in step.period.first..day {
      is_certified(@certificates, @suspensions, body_id, meat, step, earlier)
    }

    last = @certified_through(body_id, meat, step, day) else return false
    day = last + 1
  }

  true
}

// Returns each body that covers the step, once.
pub fn Register.covering_bodies(self, meat: Meat, step: Step) -> List<Int> {
  claim every body_id: Int {
    result.has(body_id) == is_step_covered(@certificates, @suspensions, body_id, meat, step)
  }

  var bodies = List<Int>()
  for at, certificate in @certificates {
    invariant every body_id: Int {
      if is_step_covered(@certificates, @suspensions, body_id, meat, step)
          and is_certified(
            @certificates[..at],
            @suspensions,
            body_id,
            meat,
            step,
            step.period.first,
          ) {
        bodies.has(body_id)
      }
    }

    // Any such body has a certificate for the step's first day.
    if not certificate.applies_to(meat, step) or not certificate.period.has(step.period.first) {
      continue
    }

    if @body_covers(certificate.body_id, meat, step) { bodies.push_unique(certificate.body_id) }
  }

  bodies
}

// Whether each step is covered by one of the accepted bodies. A batch with no steps has nothing to
// show for itself, so it isn't covered.
pub fn Register.covers(self, batch: Batch, accepted: [Int]) -> Bool {
  claim result == is_covered(@certificates, @suspensions, batch, accepted)

  not batch.steps.is_empty()
    and batch.steps.all(
      step => @covering_bodies(batch.meat, step).any(body_id => accepted.has(body_id))
    )
}

// An order that has been given a batch, with the bodies that its customer accepted at the time.
pub data Order { id: Int, batch: Batch, accepted: List<Int> }

// Returns the ids of the orders that are covered now, and won't be once `suspension` is added.
pub fn Register.orders_losing_coverage(self, suspension: Suspension, orders: [Order]) -> List<Int> {
  claim every id: Int {
    result.has(id) == any order in orders {
      order.id == id
        and is_covered(@certificates, @suspensions, order.batch, order.accepted)
        and not is_covered(@certificates, @suspensions + [suspension], order.batch, order.accepted)
    }
  }

  after = Register { certificates: @certificates, suspensions: @suspensions + [suspension] }
  orders
    .filter(
      order => @covers(order.batch, order.accepted)
        and not after.covers(order.batch, order.accepted)
    )
    .map(order => order.id)
}
