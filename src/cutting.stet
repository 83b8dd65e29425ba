// The cutting room's plan: the bundles that have yet to be cut, and when each is due on the line.
import time
import server/store
import ./bundles { BundleNumber, Shirts }

pub const max_planned = 1_000

// How far from now a batch may start, either way.
const max_lead = 30 * 24h

// A bundle is expected from this long before it's due, until this long after.
const expected_before = 1h
const expected_after = 10m

pub data Planned { shirts: Shirts, due: Moment }

pub Planned is store.Row

pub fn Planned.is_expected(self, now: Moment) -> Bool {
  @due - now <= expected_before and not @is_late(now)
}

pub fn Planned.is_late(self, now: Moment) -> Bool { now - @due > expected_after }

pub type Plan = store.Table<BundleNumber, Planned>

// All that the forecast and the suggestions may know of the plan.
pub fn expected(plan: Plan, now: Moment) -> List<(BundleNumber, Planned)> {
  plan.all().to_list().filter(row => row.1.is_expected(now))
}

// The seconds from one bundle of a batch to the next.
pub type Gap = Int where 0 <= it <= 3_600

// The bundles that one PLAN names.
pub data Batch { first: BundleNumber, last: BundleNumber, shirts: Shirts, start: Moment, gap: Gap }

pub fn Batch.is_valid(self, now: Moment) -> Bool {
  @first <= @last < @first + max_planned and (@start - now).abs() <= max_lead
}

pub fn Batch.bundle(self, number: BundleNumber) -> Planned {
  Planned { shirts: @shirts, due: @start + 1s * ((number - @first) * @gap) }
}

// The one form that the plan's times are written in, as in 2027-01-07T08:00:00Z.
pub fn format_time(at: Moment) -> Text { time.Timestamp.of(at).format_fixed(0) }

pub fn parse_time(word: Str) -> Moment? {
  at = try time.parse(word)
  if format_time(at) == word { at } else { none }
}
