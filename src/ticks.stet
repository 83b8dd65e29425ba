// Exact lengths of time, for the forecast. A shirt seldom takes a whole number of microseconds, and
// any rounding would part two moments that are really the same.
import big { Integer, Nat }
import ./speeds { Speed }

pub type Ticks = Integer

// A tick is so short that a shirt takes a whole number of them, at each of the scale's speeds.
pub type Scale { microsecond: Ticks }

pub fn Scale.new(speeds: Set<Speed>) -> Scale {
  var multiple = Nat.from_u64(1)
  for speed in speeds {
    factor = Nat.from_u64(u64(speed))
    share = factor.div_rem(multiple.gcd(factor)) else panic("a speed isn't 0")
    multiple = multiple.mul(share.quotient)
  }

  Scale { microsecond: multiple.to_integer() }
}

pub fn Scale.ticks(self, time: Duration) -> Ticks { @microsecond.mul_int(time.micros()) }

// The speed has to be one of the scale's.
pub fn Scale.per_shirt(self, speed: Speed) -> Ticks {
  division = @ticks(1h).div_rem_floor(Integer.from_int(speed)) else panic("a speed isn't 0")
  if not division.remainder.is_zero() { panic("the scale has every speed") }
  division.quotient
}

// This rounds down, so it's only for a figure that's about to be shown.
pub fn Scale.duration(self, time: Ticks) -> Duration {
  micros = time.div_rem_floor(@microsecond)?.quotient.to_int() else panic("it fits in a Duration")
  1us * micros
}

pub fn is_before(time: Ticks, other: Ticks) -> Bool { time.compare(other) < 0 }

pub fn later(time: Ticks, other: Ticks) -> Ticks {
  if is_before(time, other) { other } else { time }
}
