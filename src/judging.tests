import time { DayNumber }
import server/row_ids { Id }

fn days_gone_by(step_count: Size, delivered_on: DayNumber?) -> List<(Int, Int)> {
  periods: List<(DayNumber, DayNumber)> = [(2, 2), (2, 9), (4, 4), (4, 20)]
  steps = periods.map(((first, last)) => Step {
    activity: :storage,
    premises_id: 1,
    first_day: Date.from_day_number(first),
    last_day: Date.from_day_number(last),
  })

  batch = Batch {
    id: Id(1),
    supplier_id: 1,
    reference: "L1",
    meat: :lamb,
    status: :available,
    steps,
  }

  order = Judged {
    order_id: 1,
    batch_id: 1,
    accepted_body_ids: [],
    version: Version { step_count, taken_back_count: 0 },
    delivered_on: delivered_on.map(day => Date.from_day_number(day)),
  }

  order.part_of(batch).steps.map(step => (step.period.first, step.period.last))
}

test days_gone_by {
  4, none      => [(2, 2), (2, 9), (4, 4), (4, 20)]
  2, none      => [(2, 2), (2, 9)]
  4, 2         => [(2, 2), (2, 2)]
  4, 3         => [(2, 2), (2, 3)]
  4, 4         => [(2, 2), (2, 4), (4, 4), (4, 4)]
  4, 10        => [(2, 2), (2, 9), (4, 4), (4, 10)]
  3, 9         => [(2, 2), (2, 9), (4, 4)]
  4, 2_932_896 => [(2, 2), (2, 9), (4, 4), (4, 20)]
}
