// The cutting room's plan: the bundles that have yet to be cut, and when each is due on the line.
import time
import server/store
import ./bundles { BundleNumber, Shirts }

pub const max_planned = 1_000

// How far from now a batch may start, either way.
const max_lead = 30 * 24h

// A bundle is expected from this long before it's due, until this long after.
const expected_before = 1h
const expected_after = 10m

pub data Planned { shirts: Shirts, due: Moment }

pub Planned is store.Row

pub fn Planned.is_expected(self, now: Moment) -> Bool {
  claim result == (-600_000_000 <= @due.micros() - now.micros() <= 3_600_000_000)

  @due - now <= expected_before and not @is_late(now)
}

pub fn Planned.is_late(self, now: Moment) -> Bool {
  claim result == (now.micros() - @due.micros() > 600_000_000)

  now - @due > expected_after
}

pub type Plan = store.Table<BundleNumber, Planned>

// All that the forecast and the suggestions may know of the plan.
pub fn expected(plan: Plan, now: Moment) -> List<(BundleNumber, Planned)> {
  claim every row in result { plan.row(row.0) == row.1 and row.1.is_expected(now) }
  claim every number: BundleNumber {
    if plan.row(number) is some(it) and it.is_expected(now) { result.has((number, it)) }
  }

  plan.all().to_list().filter(row => row.1.is_expected(now))
}

// The seconds from one bundle of a batch to the next.
pub type Gap = Int where 0 <= it <= 3_600

// The bundles that one PLAN names.
pub data Batch { first: BundleNumber, last: BundleNumber, shirts: Shirts, start: Moment, gap: Gap }

pub fn Batch.is_valid(self, now: Moment) -> Bool {
  spec lead = @start.micros() - now.micros()
  claim result == (1 <= @last - @first + 1 <= 1_000 and lead.abs() <= 30 * 86_400_000_000)

  @first <= @last < @first + max_planned and (@start - now).abs() <= max_lead
}

pub fn Batch.bundle(self, number: BundleNumber) -> Planned {
  claim result.shirts == @shirts
  claim if number >= @first {
    // A Moment stops at 2^59 microseconds, which is 18,000 years after 1970.
    result.due.micros() == min(@start.micros() + (number - @first) * @gap * 1_000_000, 1 << 59)
  }

  Planned { shirts: @shirts, due: @start + 1s * ((number - @first) * @gap) }
}

// The one form that the plan's times are written in, as in 2027-01-07T08:00:00Z.
pub fn format_time(at: Moment) -> Text { time.Timestamp.of(at).format_fixed(0) }

pub fn parse_time(word: Str) -> Moment? {
  at = try time.parse(word)
  if format_time(at) == word { at } else { none }
}
