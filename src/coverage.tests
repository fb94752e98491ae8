const hmc = 1
const hfa = 2
const abattoir = 10

fn days(first: DayNumber, last: DayNumber) -> Period { Period { first, last } }

fn certificate(id: Int, body_id: Int, period: Period) -> Certificate {
  Certificate {
    id,
    body_id,
    premises_id: abattoir,
    number: "a-17",
    activities: [:slaughter, :storage],
    meats: [:lamb],
    period,
    is_verified: true,
  }
}

// It's recorded on the first entry, which is HMC's.
fn suspension(id: Int, period: Period) -> Suspension {
  Suspension {
    id,
    certificate_id: 1,
    body_id: hmc,
    premises_id: abattoir,
    number: "a-17",
    entry_only: false,
    period,
  }
}

fn register(
  take certificates: List<Certificate>,
  take suspensions: List<Suspension> = [],
) -> Register {
  Register(certificates, suspensions)
}

fn stored(periods: [Period]) -> Batch {
  steps = periods.map(period => Step { activity: :storage, premises_id: abattoir, period })
  Batch { meat: :lamb, steps }
}

// The batch is in storage on days 10 to 20.
fn is_covered_by(first: DayNumber, last: DayNumber) -> Bool {
  register([certificate(1, hmc, days(first, last))]).covers(stored([days(10, 20)]), [hmc])
}

test is_covered_by {
  10, 20              => true
  10, 21              => true
  11, 20              => false
  10, 19              => false
  21, 30              => false
  -719_528, 2_932_896 => true
}

fn survives_suspension(first: DayNumber, last: DayNumber) -> Bool {
  register([certificate(1, hmc, days(0, 99))], [suspension(1, days(first, last))])
    .covers(stored([days(10, 20)]), [hmc])
}

test survives_suspension {
  0, 9   => true
  0, 10  => false
  15, 15 => false
  20, 99 => false
  21, 99 => true
}

test "a renewal takes over, but not across a gap" {
  (batch, expiring) = (stored([days(10, 20)]), certificate(1, hmc, days(0, 14)))
  expect register([certificate(2, hmc, days(15, 99)), expiring]).covers(batch, [hmc])
  expect not register([certificate(2, hmc, days(16, 99)), expiring]).covers(batch, [hmc])
}

test "two bodies may share a batch, but not a step" {
  both = register([certificate(1, hmc, days(0, 14)), certificate(2, hfa, days(15, 99))])
  in_two_steps = stored([days(10, 14), days(15, 20)])
  expect both.covers(in_two_steps, [hmc, hfa])
  expect not both.covers(in_two_steps, [each(hmc, hfa)])
  expect not both.covers(stored([days(10, 20)]), [hmc, hfa])
}

test "a certificate counts only once it's verified, and within its scope" {
  good = certificate(1, hmc, days(0, 99))
  bad = each(
    Certificate { ..copy good, is_verified: false },
    Certificate { ..copy good, body_id: hfa },
    Certificate { ..copy good, premises_id: 11 },
    Certificate { ..copy good, activities: [:slaughter, :cutting] },
    Certificate { ..copy good, meats: [:beef] },
  )

  expect not register([bad]).covers(stored([days(10, 20)]), [hmc])
}

test "nothing is covered with no steps, or with no accepted body" {
  certified = register([certificate(1, hmc, days(0, 99))])
  expect not certified.covers(stored([]), [hmc])
  expect not certified.covers(stored([days(10, 20)]), [])
}

test "a step may last from the first day of the calendar to the last" {
  always = days(-719_528, 2_932_896)
  expect register([certificate(1, hmc, always)]).covers(stored([always]), [hmc])
}

// HMC is suspended on day 30, and then from day 20 to day 40. HFA never is.
fn blamed(first: DayNumber, last: DayNumber, accepted: [Int]) -> Size? {
  known = register(
    [certificate(1, hmc, days(0, 99)), certificate(2, hfa, days(0, 99))],
    [suspension(1, days(30, 30)), suspension(2, days(20, 40))],
  )

  known.find_blame(stored([days(first, last)]), accepted)
}

test "an order loses coverage only if it had some, and nothing else covers it" {
  expect blamed(10, 19, [hmc]) is none  // It ended the day before.
  expect blamed(10, 20, [hmc]) == 1
  expect blamed(10, 20, [hmc, hfa]) is none  // HFA still covers it.
  expect blamed(20, 30, [hmc]) == 0          // It can't be lost again.
  expect blamed(40, 45, [hmc]) == 1
  expect blamed(41, 45, [hmc]) is none   // It began the day after.
  expect blamed(30, 100, [hmc]) is none  // It was never covered.
}
