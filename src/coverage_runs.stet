// Turns entries and suspensions into runs of certified days. A run says how many suspensions it
// survives, so the same runs also show which one is to blame.
part of coverage

// What one body may certify at one of the premises.
data Scope { body_id: Int, premises_id: Int, activity: Activity, meat: Meat }

// Days that are certified in spite of the register's first suspensions, up to this many of them.
data Run { period: Period, survives: Size }

// Returns a run of the entry's days that begins on `day`, and that the same suspension is the first
// to reach, if any does.
fn run_from(entry: Certificate, suspensions: [Suspension], day: DayNumber) -> Run {
  require entry.period.has(day)
  claim result.period.first == day and result.period.last <= entry.period.last
  claim every count in 0..=suspensions.size {
    every later in day..=result.period.last {
      is_in_force(suspensions[..count], entry, later) == (count <= result.survives)
    }
  }

  var last = entry.period.last
  for at, suspension in suspensions {
    if suspension.period.last < day or last < suspension.period.first { continue }
    if not suspension.reaches(entry) { continue }
    if suspension.period.first <= day {
      return Run {
        period: Period { first: day, last: min(last, suspension.period.last) },
        survives: at,
      }
    }

    last = suspension.period.first - 1
  }

  Run { period: Period { first: day, last }, survives: suspensions.size }
}

fn runs_of(entry: Certificate, suspensions: [Suspension]) -> List<Run> {
  claim every count in 0..=suspensions.size {
    every day: Int {
      is_in_run(result, count, day) == is_in_force(suspensions[..count], entry, day)
    }
  }

  var runs = List<Run>(), first = entry.period.first
  loop {
    decreases entry.period.last - first
    invariant every count in 0..=suspensions.size {
      every day: Int {
        is_in_run(runs, count, day)
          == (day < first and is_in_force(suspensions[..count], entry, day))
      }
    }

    run = run_from(entry, suspensions, first)
    runs.push(run)
    if run.period.last == entry.period.last { return runs }
    first = run.period.last + 1
  }
}

// Makes one run of any that meet and survive as much, as a certificate's renewals do.
fn joined(take runs: List<Run>) -> List<Run> {
  claim is_in_order(result)
  claim every count: Int {
    every day: Int {
      is_in_run(result, count, day) == is_in_run(old runs, count, day)
    }
  }

  runs.sort_by(run => (run.survives, run.period.first))
  var whole = List<Run>()
  for at, run in runs {
    invariant every count: Int {
      every day: Int {
        is_in_run(whole, count, day) == is_in_run(runs[..at], count, day)
      }
    }

    if whole.last() is some(previous)
        and previous.survives == run.survives
        and previous.period.first <= run.period.first <= previous.period.last + 1 {
      period = Period {
        first: previous.period.first,
        last: max(previous.period.last, run.period.last),
      }

      whole[whole.size - 1] = Run { period, survives: run.survives }
    } else {
      whole.push(run)
    }
  }

  whole.sort_by_int(run => run.period.first)
  whole
}

fn Certificate.scopes(self) -> List<Scope> {
  claim every scope: Scope { result.has(scope) == is_for(self, scope) }

  if not @is_verified { return [] }
  @activities.flat_map(activity => {
    @meats.map(meat => Scope { body_id: @body_id, premises_id: @premises_id, activity, meat })
  })
}

fn add_runs(edit runs: Map<Scope, List<Run>>, scopes: [Scope], added: [Run]) {
  claim every scope: Scope {
    every count: Int {
      every day: Int {
        has_run(runs, scope, count, day)
          == (has_run(old runs, scope, count, day)
            or (scopes.has(scope) and is_in_run(added, count, day)))
      }
    }
  }

  for at, next in scopes {
    invariant every scope: Scope {
      every count: Int {
        every day: Int {
          has_run(runs, scope, count, day)
            == (has_run(old runs, scope, count, day)
              or (scopes[..at].has(scope) and is_in_run(added, count, day)))
        }
      }
    }

    runs.get_or_insert(next, []).extend(added)
  }
}

fn runs_by_scope(certificates: [Certificate], suspensions: [Suspension]) -> Map<Scope, List<Run>> {
  claim are_the_runs(result, certificates, suspensions)

  var runs = Map<Scope, List<Run>>()
  for entry in certificates {
    add_runs(edit runs, entry.scopes(), runs_of(entry, suspensions))
  }

  runs
}

// Whether the runs that survive `count` suspensions have every day of the period.
fn spans(runs: [Run], count: Size, period: Period) -> Bool {
  proved require is_in_order(runs)
  claim result == every day in period.first..=period.last { is_in_run(runs, count, day) }

  var next: Int = period.first
  for run in runs {
    // The days before `next` are certified. Once a run begins after it, so do all the rest.
    invariant period.has(next) and every day in period.first..next { is_in_run(runs, count, day) }

    if next < run.period.first { break }
    if run.survives < count or run.period.last < next { continue }
    if period.last <= run.period.last { return true }
    next = run.period.last + 1
  }

  false
}

// ## What the runs have to say

spec fn is_for(certificate: Certificate, scope: Scope) -> Bool {
  certificate.is_verified
    and certificate.body_id == scope.body_id
    and certificate.premises_id == scope.premises_id
    and certificate.activities.has(scope.activity)
    and certificate.meats.has(scope.meat)
}

spec fn is_in_scope(
  certificates: [Certificate],
  suspensions: [Suspension],
  scope: Scope,
  day: Int,
) -> Bool {
  any certificate in certificates {
    is_for(certificate, scope) and is_in_force(suspensions, certificate, day)
  }
}

spec fn is_in_run(runs: [Run], count: Int, day: Int) -> Bool {
  any run in runs {
    count <= run.survives and run.period.first <= day <= run.period.last
  }
}

spec fn has_run(runs: Map<Scope, List<Run>>, scope: Scope, count: Int, day: Int) -> Bool {
  runs.get(scope) is some(found) and is_in_run(found, count, day)
}

spec fn are_the_runs(
  runs: Map<Scope, List<Run>>,
  certificates: [Certificate],
  suspensions: [Suspension],
) -> Bool {
  every scope: Scope {
    every count in 0..=suspensions.size {
      every day: Int {
        has_run(runs, scope, count, day)
          == is_in_scope(certificates, suspensions[..count], scope, day)
      }
    }
  }
}

spec fn is_in_order(runs: [Run]) -> Bool {
  every later in 0..runs.size {
    every earlier in 0..later { runs[earlier].period.first <= runs[later].period.first }
  }
}
