// Decides whether a batch's handling was certified. Nothing here reads the clock or the database,
// so the answer depends only on the days of the handling, and never on the day that it's asked.
part coverage_rules, coverage_runs

import json { Json }
import sql { Row }
import time { DayNumber }

pub type Activity = slaughter | cutting | storage
pub Activity is Json, Row

pub type Meat = beef | veal | lamb | mutton | goat | chicken | turkey | duck
pub Meat is Json, Row

// Whole days, including both the first and the last.
pub data Period { first: DayNumber, last: DayNumber } where first <= last

pub data Step { activity: Activity, premises_id: Int, period: Period }
pub data Batch { meat: Meat, steps: List<Step> }

// One entry of a certificate. Entries with the same body, premises and number are one certificate.
// The number is the database's key for it, which leaves out how it was typed.
pub data Certificate {
  id: Int,
  body_id: Int,
  premises_id: Int,
  number: Text,
  activities: List<Activity>,
  meats: List<Meat>,
  period: Period,
  is_verified: Bool,
}

// The body, premises and number are those of the entry that it was recorded on, which the register
// needn't have.
pub data Suspension {
  id: Int,
  certificate_id: Int,
  body_id: Int,
  premises_id: Int,
  number: Text,
  entry_only: Bool,
  period: Period,
}

// The certificates of some premises, and their suspensions in the order that they were recorded.
// The days that those leave are worked out once, so a step takes no longer for spanning more
// entries.
pub type Register {
  pub readonly certificates: List<Certificate>,
  pub readonly suspensions: List<Suspension>,
  runs: Map<Scope, List<Run>>,
}
  claim every _, runs in @runs { is_in_order(runs) }
  claim are_the_runs(@runs, @certificates, @suspensions)

fn Period.has(self, day: Int) -> Bool { @first <= day <= @last }

// The handling up to and including that day.
pub fn Batch.through(self, day: DayNumber) -> Batch {
  claim result.meat == @meat
  claim every kept: Step {
    result.steps.has(kept) == any step in @steps { is_cut_short(kept, step, day) }
  }

  Batch { meat: @meat, steps: @steps.filter_map(step => step.through(day)) }
}

fn Step.through(self, day: DayNumber) -> Step? {
  if day < @period.first { return none }
  Step { ..self, period: Period { first: @period.first, last: min(@period.last, day) } }
}

fn Certificate.applies_to(self, meat: Meat, step: Step) -> Bool {
  @is_verified
    and @premises_id == step.premises_id
    and @activities.has(step.activity)
    and @meats.has(meat)
}

fn Suspension.reaches(self, entry: Certificate) -> Bool {
  if @certificate_id == entry.id { return true }
  not @entry_only
    and @body_id == entry.body_id
    and @premises_id == entry.premises_id
    and @number == entry.number
}

pub fn Register.new(
  take certificates: List<Certificate>,
  take suspensions: List<Suspension>,
) -> Register {
  claim result.certificates == old certificates and result.suspensions == old suspensions
  claim terminates

  var runs = runs_by_scope(certificates, suspensions)
  for _, edit own in runs { own = joined(own) }

  Register { certificates, suspensions, runs }
}

// Whether this one body certified every day of the step. A renewal may take over partway.
pub fn Register.body_covers(self, body_id: Int, meat: Meat, step: Step) -> Bool {
  claim result == is_step_covered(@certificates, @suspensions, body_id, meat, step)
  claim never panics
  claim terminates

  @body_covers_despite(@suspensions.size, body_id, meat, step)
}

// Like `body_covers`, as if only the first `count` suspensions had been recorded.
fn Register.body_covers_despite(self, count: Size, body_id: Int, meat: Meat, step: Step) -> Bool {
  proved require count <= @suspensions.size
  claim result == is_step_covered(@certificates, @suspensions[..count], body_id, meat, step)

  scope = Scope { body_id, premises_id: step.premises_id, activity: step.activity, meat }
  spans(@runs.get(scope) else return false, count, step.period)
}

// Returns each body that covers the step, once.
pub fn Register.covering_bodies(self, meat: Meat, step: Step) -> List<Int> {
  claim every body_id: Int {
    result.has(body_id) == is_step_covered(@certificates, @suspensions, body_id, meat, step)
  }

  var bodies = List<Int>()
  for at, certificate in @certificates {
    invariant every body_id: Int {
      if is_step_covered(@certificates, @suspensions, body_id, meat, step)
          and is_certified(
            @certificates[..at],
            @suspensions,
            body_id,
            meat,
            step,
            step.period.first,
          ) {
        bodies.has(body_id)
      }
    }

    // Any such body has a certificate for the step's first day.
    if not certificate.applies_to(meat, step) or not certificate.period.has(step.period.first) {
      continue
    }

    if @body_covers(certificate.body_id, meat, step) { bodies.push_unique(certificate.body_id) }
  }

  bodies
}

// Whether each step is covered by one of the accepted bodies. A batch with no steps has nothing to
// show for itself, so it isn't covered.
pub fn Register.covers(self, batch: Batch, accepted: [Int]) -> Bool {
  claim result == is_covered(@certificates, @suspensions, batch, accepted)

  @covers_despite(@suspensions.size, batch, accepted)
}

fn Register.covers_despite(self, count: Size, batch: Batch, accepted: [Int]) -> Bool {
  proved require count <= @suspensions.size
  claim result == is_covered(@certificates, @suspensions[..count], batch, accepted)

  not batch.steps.is_empty()
    and batch.steps.all(
      step => accepted.any(body_id => @body_covers_despite(count, body_id, batch.meat, step))
    )
}

// Returns the position of the suspension that the batch owes its loss of coverage to, which is the
// first that leaves it uncovered. That's none if it's covered, or wouldn't be even with none.
pub fn Register.find_blame(self, batch: Batch, accepted: [Int]) -> Size? {
  claim if result is some(at) { @is_to_blame(at, batch, accepted) }
  claim every at in 0..@suspensions.size { result == at or not @is_to_blame(at, batch, accepted) }

  if @covers(batch, accepted) or not @covers_despite(0, batch, accepted) { return none }

  // A suspension never gives coverage back, so this can halve the range each time.
  var harmless: Size = 0, too_many: Size = @suspensions.size
  while harmless + 1 < too_many {
    invariant is_covered(@certificates, @suspensions[..harmless], batch, accepted)
    invariant not is_covered(@certificates, @suspensions[..too_many], batch, accepted)

    count = (harmless + too_many) / 2
    if @covers_despite(count, batch, accepted) { harmless = count } else { too_many = count }
  }

  harmless
}
