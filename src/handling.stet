// A batch's steps have to tell its whole story. A step that was left out could never fail a check.
import time { DayNumber }
import ./coverage { Batch, Period, Register, Step }

pub table Fault    | reason: Literal {
  no_slaughter     | "must begin with slaughter"
  second_slaughter | "must have only one slaughter"
  out_of_order     | "must be in the order that they began"
  missing_days     | "must account for every day from the first to the last"
}

spec fn begins_with_slaughter(steps: [Step]) -> Bool {
  steps.size > 0 and steps[0].activity == :slaughter
}

spec fn has_later_slaughter(steps: [Step]) -> Bool {
  any at in 1..steps.size { steps[at].activity == :slaughter }
}

spec fn is_in_order(steps: [Step]) -> Bool {
  every later in 0..steps.size {
    every earlier in 0..later { steps[earlier].period.first <= steps[later].period.first }
  }
}

spec fn is_accounted_for(steps: [Step], day: Int) -> Bool {
  any step in steps { step.period.first <= day <= step.period.last }
}

spec fn has_no_gap(steps: [Step]) -> Bool {
  every from in steps {
    every to in steps {
      every day in from.period.first..=to.period.last { is_accounted_for(steps, day) }
    }
  }
}

// Steps may overlap, as when meat is cut during its storage.
pub fn fault(steps: [Step]) -> Fault? {
  claim (result is none)
    == (begins_with_slaughter(steps)
      and not has_later_slaughter(steps)
      and is_in_order(steps)
      and has_no_gap(steps))

  // A supplier isn't sent to mend what's right. A gap may be filled by a step that's out of order.
  claim if result == :no_slaughter { not begins_with_slaughter(steps) }
  claim if result == :second_slaughter { has_later_slaughter(steps) }
  claim if result == :out_of_order { not is_in_order(steps) }
  claim if result == :missing_days and is_in_order(steps) { not has_no_gap(steps) }
  claim never panics

  if steps.is_empty() or steps[0].activity != :slaughter { return :no_slaughter }

  var known_through = steps[0].period.last
  for at in 1..steps.size {
    invariant every day in steps[0].period.first..=known_through { is_accounted_for(steps, day) }
    invariant every done in 0..at { steps[done].period.last <= known_through }

    step = steps[at]
    if step.activity == :slaughter { return :second_slaughter }
    if step.period.first < steps[at - 1].period.first { return :out_of_order }
    if step.period.first > known_through + 1 {
      prove if is_in_order(steps) { not is_accounted_for(steps, known_through + 1) }
      return :missing_days
    }

    known_through = max(known_through, step.period.last)
  }

  none
}

// The harm of a hole in the story. Steps are in the order that they began, so the last never fills
// a gap between the others.
pub proof fn first_steps_tell_a_whole_story(steps: [Step], count: Size) {
  require fault(steps) is none and 1 <= count <= steps.size

  claim fault(steps[..count]) is none
}

// Whether the steps say where the meat was on that day, so that it can be a day of delivery.
pub fn accounts_for(steps: [Step], day: DayNumber) -> Bool {
  claim if fault(steps) is none {
    result == (steps[0].period.first <= day and any step in steps { day <= step.period.last })
  }

  steps.any(step => step.period.first <= day <= step.period.last)
}

// The harm to a caterer: a day between slaughter and delivery when nobody knows where their meat
// was, or when it was anywhere that none of their bodies certified.
pub proof fn every_day_to_delivery_is_certified(
  register: Register,
  batch: Batch,
  accepted: [Int],
  delivered_on: DayNumber,
  day: DayNumber,
) {
  require fault(batch.steps) is none and accounts_for(batch.steps, delivered_on)
  require register.covers(batch.through(delivered_on), accepted)
  require batch.steps[0].period.first <= day <= delivered_on

  claim is_accounted_for(batch.steps, day)
  claim every step in batch.steps {
    if step.period.first <= day <= step.period.last {
      any body_id in accepted {
        register.body_covers(body_id, batch.meat, Step {
          ..step,
          period: Period { first: day, last: day },
        })
      }
    }
  }
}
