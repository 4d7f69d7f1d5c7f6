// Arithmetic on speeds and times whose products may not fit in an i128.
import big { Integer }

pub fn product(one: i128, other: i128) -> Integer {
  claim result.value() == one * other

  Integer.from_i128(one).mul(Integer.from_i128(other))
}

// It's rounded down, and is none if it's too large. `mul_div` would do in places, but a proof can't
// tell when that's none.
pub fn quotient(dividend: Integer, divisor: Integer) -> i128? {
  proved require dividend.value() >= 0 and divisor.value() > 0
  claim if result is some(share) {
    share >= 0 and share * divisor.value() <= dividend.value() < (share + 1) * divisor.value()
  } else {
    dividend.value() >= (1 << 64) * divisor.value()
  }

  (try dividend.div_rem_floor(divisor)).quotient.to_i128()
}
