// Arithmetic on speeds and times that may be too large for their types.
import big { Integer }

pub fn product(one: i128, other: i128) -> Integer {
  claim result.value() == one * other

  Integer.from_i128(one).mul(Integer.from_i128(other))
}

// It's rounded down, and is none if it's too large. `mul_div` would do in places, but a proof can't
// tell when that's none.
pub fn quotient(dividend: Integer, divisor: Integer) -> i128? {
  proved require dividend.value() >= 0 and divisor.value() > 0
  claim if result is some(share) {
    share >= 0 and share * divisor.value() <= dividend.value() < (share + 1) * divisor.value()
  } else {
    dividend.value() >= (1 << 64) * divisor.value()
  }

  (try dividend.div_rem_floor(divisor)).quotient.to_i128()
}

// Like all of Duration's arithmetic, this stops at about 36,000 years.
pub fn duration_from_micros(micros: i128) -> Duration {
  require micros >= 0

  1us * Int(min(micros, Int.max_value()))
}
