// How fast a stream is read and written, and what that does to a backlog.
import big { Integer }
import ./exact { product, quotient }
import ./report { Count }

// Millionths of a message per second.
pub type Rate = i128

// The rate of one message per microsecond.
pub const rate_scale = 1_000_000_000_000

// So many messages in so many microseconds. It's kept exact, so that no rounding decides who is
// gaining.
pub data Flow { messages: i128, micros: i128 } where micros > 0

pub fn Flow.over(messages: i128, span: Duration) -> Flow {
  require span > 0s

  Flow { messages, micros: span.micros() }
}

// It's rounded down.
pub fn Flow.rate(self) -> Rate {
  // The scale is written out here, so that a slip in `rate_scale` can't hide in every claim.
  claim result * @micros <= @messages * 1_000_000_000_000 < (result + 1) * @micros

  (@messages * rate_scale).floor_div(@micros)
}

pub fn Flow.rate_rounded_up(self) -> Rate {
  claim (result - 1) * @micros < @messages * rate_scale <= result * @micros

  -Flow { messages: -@messages, micros: @micros }.rate()
}

pub fn Flow.is_faster_than(self, other: Flow) -> Bool {
  claim result == (@messages * other.micros > other.messages * @micros)

  product(@messages, other.micros).compare(product(other.messages, @micros)) > 0
}

// The two flows may be measured over different times.
pub data Speed { reading: Flow, writing: Flow }

// To compare the flows exactly, both are stretched to this many microseconds.
pub spec fn Speed.common_micros(self) -> Int { @reading.micros * @writing.micros }

// The backlog shrinks by this many messages in that time.
pub spec fn Speed.surplus(self) -> Int {
  @reading.messages * @writing.micros - @writing.messages * @reading.micros
}

// Neither of those need fit in an i128. Big numbers are slow, so callers avoid them where both
// flows are over the same time.
fn Speed.big_common_micros(self) -> Integer {
  claim result.value() == @common_micros()

  product(@reading.micros, @writing.micros)
}

pub fn Speed.big_surplus(self) -> Integer {
  claim result.value() == @surplus()

  product(@reading.messages, @writing.micros).sub(product(@writing.messages, @reading.micros))
}

// What's read less what's written, if both flows are over the same time.
fn Speed.net_flow(self) -> Flow? {
  if @reading.micros != @writing.micros { return none }
  Flow { messages: @reading.messages - @writing.messages, micros: @reading.micros }
}

pub type BacklogTrend = shrinking | level | growing

pub fn Speed.backlog_trend(self) -> BacklogTrend {
  claim (result is :shrinking) == (@surplus() > 0) and (result is :growing) == (@surplus() < 0)

  sign: i128 = if @net_flow() is some(net) { net.messages } else { @big_surplus().sign() }

  // Without this, the search for a proof reaches its limit.
  prove (sign > 0) == (@surplus() > 0) and (sign < 0) == (@surplus() < 0)
  if sign > 0 { :shrinking } else if sign < 0 { :growing } else { :level }
}

// How fast the backlog shrinks. It's rounded down, so a sum of these never flatters a reader.
pub fn Speed.gain_rate(self) -> Rate {
  claim result * @common_micros() <= @surplus() * rate_scale < (result + 1) * @common_micros()

  if @net_flow() is some(net) { return net.rate() }

  @big_surplus().mul_int(rate_scale).div_rem_floor(@big_common_micros())?.quotient.to_i128()
    else panic("it's between the two flows' rates")
}

// The microseconds that it takes to clear a backlog, rounded up. It's none if they don't fit.
pub fn Speed.micros_to_clear(self, backlog: Count) -> i128? {
  proved require @surplus() > 0

  spec work = backlog * @reading.micros * @writing.micros
  claim if result is some(micros) {
    micros >= 0 and (micros - 1) * @surplus() < work <= micros * @surplus()
  } else {
    work > Int.max_value() * @surplus()
  }

  if @net_flow() is some(net) {
    return (backlog * net.micros + net.messages - 1) / net.messages
  }

  surplus = @big_surplus()
  quotient(@big_common_micros().mul_int(backlog).add(surplus).sub_int(1), surplus)
}
