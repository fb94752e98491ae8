import ./coverage { Activity }

fn steps_of(steps: [(Activity, DayNumber, DayNumber)]) -> List<Step> {
  steps.map(((activity, first, last)) => Step {
    activity,
    premises_id: 1,
    period: Period { first, last },
  })
}

fn fault_of(steps: [(Activity, DayNumber, DayNumber)]) -> Fault? { fault(steps_of(steps)) }

test fault_of {
  [(:slaughter, 1, 1)]                     => none
  [(:slaughter, 1, 1), (:cutting, 1, 2), (:storage, 3, 9)] => none
  [(:slaughter, 1, 1), (:storage, 1, 9), (:cutting, 3, 3), (:storage, 10, 12)] => none
  []                                       => :no_slaughter
  [(:storage, 1, 9)]                       => :no_slaughter
  [(:slaughter, 1, 1), (:slaughter, 2, 2)] => :second_slaughter
  [(:slaughter, 2, 2), (:cutting, 1, 3)]   => :out_of_order
  [(:slaughter, 1, 1), (:cutting, 3, 3)]   => :missing_days
}

// The last step isn't the one that ends last.
fn is_day_of_delivery(day: DayNumber) -> Bool {
  accounts_for(steps_of([(:slaughter, 2, 2), (:storage, 3, 9), (:cutting, 4, 4)]), day)
}

test is_day_of_delivery {
  1  => false
  2  => true
  9  => true
  10 => false
}
