// A batch's steps have to tell its whole story. A step that was left out could never fail a check.
import ./coverage { Step }

pub table Fault    | reason: Literal {
  no_slaughter     | "must begin with slaughter"
  second_slaughter | "must have only one slaughter"
  out_of_order     | "must be in the order that they began"
  missing_days     | "must account for every day from the first to the last"
}

spec fn is_accounted_for(steps: [Step], day: Int) -> Bool {
  any step in steps { step.period.first <= day <= step.period.last }
}

// Steps may overlap, as when meat is cut during its storage.
pub fn fault(steps: [Step]) -> Fault? {
  claim if result is none { steps.size > 0 and steps[0].activity == :slaughter }
  claim if result is none {
    every later in steps {
      every day in steps[0].period.first..=later.period.last { is_accounted_for(steps, day) }
    }
  }

  if steps.is_empty() or steps[0].activity != :slaughter { return :no_slaughter }

  var known_through = steps[0].period.last
  for at in 1..steps.size {
    invariant every day in steps[0].period.first..=known_through { is_accounted_for(steps, day) }

    step = steps[at]
    if step.activity == :slaughter { return :second_slaughter }
    if step.period.first < steps[at - 1].period.first { return :out_of_order }
    if step.period.first > known_through + 1 { return :missing_days }
    known_through = max(known_through, step.period.last)
  }

  none
}
