// PLAN and UNPLAN. cutting.stet says when a planned bundle is due, expected and late.
part of state

pub fn State.plan(edit self, batch: Batch, now: Moment) {
  // Each number in the range that was never cut is planned afresh, and nothing else changes.
  claim identical(self, State { ..old self, planned: @planned })
  claim if batch.is_valid(now) { @has_planned(old self, batch, batch.last + 1) }

  // It's accepted exactly when it's valid, names an uncut number, and doesn't overfill the plan.
  spec has_uncut = any number: BundleNumber {
    batch.first <= number <= batch.last and (old self).is_uncut(number)
  }

  claim succeeds == (batch.is_valid(now) and has_uncut and @planned.size() <= 1_000)
  claim if succeeds { @keeps_rules(old self) }

  if not batch.is_valid(now) { fail Rejection.bad }
  var is_any_planned = false
  for number in batch.first..batch.last + 1 {
    invariant is_any_planned
      == any other: BundleNumber { batch.first <= other < number and (old self).is_uncut(other) }

    if @was_cut(number) { continue }
    @planned.put(number, batch.bundle(number))
    is_any_planned = true
  }

  if not is_any_planned { fail Rejection.exists }
  if @planned.size() > cutting.max_planned { fail Rejection.full }
}

// The batch's uncut numbers below `end` are planned as it says, and the rest are as they were.
spec fn State.has_planned(self, was: State, batch: Batch, end: Int) -> Bool {
  every number: BundleNumber {
    if batch.first <= number < end and was.is_uncut(number) {
      @planned.row(number) == batch.bundle(number)
    } else {
      @planned.row(number) == was.planned.row(number)
    }
  }
}

pub fn State.unplan(edit self, first: BundleNumber, last: BundleNumber) {
  // Just the planned bundles in the range are dropped, and nothing else changes.
  claim succeeds == (first <= last)
  claim identical(self, State { ..old self, planned: @planned })
  claim every number: BundleNumber {
    @planned.row(number) == if first <= number <= last { none } else { (old @planned).row(number) }
  }

  claim if succeeds { @keeps_rules(old self) }

  if last < first { fail Rejection.bad }
  numbers = @planned.all().keys()
  for at, number in numbers {
    invariant every other: BundleNumber {
      is_dropped = first <= other <= last and numbers[..at].has(other)
      @planned.row(other) == if is_dropped { none } else { (old @planned).row(other) }
    }

    if first <= number <= last { @planned.remove(number) }
  }
}
