// Whether a reader's messages will outlive their queue's stated retention before it gets to them.
part proofs/expiry

import big { Integer }
import ./exact { duration_from_micros, product, quotient }
import ./report { Count }
import ./speed { Flow, Rate, Speed, rate_scale }
import ./warning { horizon }

// How long a queue keeps its messages. One that's older than this has expired.
pub type Retention = Duration where it > 0s

// A reader's unread messages in one stream. They're taken to have been written evenly over `lag`.
pub data Backlog { messages: Count, lag: Duration } where messages > 0 and lag >= 0s

// Returns how soon the reader's next message will be an expired one, if that's within the horizon.
pub fn time_to_expiry(backlog: Backlog, speed: Speed?, retention: Retention) -> Duration? {
  // A reader that isn't reading has just the time that its next message has left, and reading never
  // gives it less.
  spec left = max(retention - backlog.lag, 0s)
  claim if speed is none or backlog.lag > retention {
    if left < 24h * 7 { result == left } else { result is none }
  }

  claim if result is some(time) and speed is some(s) and s.reading.messages >= 0 {
    time >= left and left < 24h * 7
  }

  if backlog.lag > retention { return 0s }

  // With no speed to go by, the safe guess is that it isn't reading.
  known = speed else Speed { reading: Flow.over(0, 1us), writing: Flow.over(0, 1us) }
  micros = try if is_cleared_in_time(backlog, known, retention) {
    expiry_after_backlog(backlog, known, retention)
  } else {
    expiry_in_backlog(backlog, known, retention)
  }

  if micros < horizon.micros() { duration_from_micros(micros) } else { none }
}

// The backlog's last message is new, so the reader has the whole retention to get to it.
fn is_cleared_in_time(backlog: Backlog, speed: Speed, retention: Retention) -> Bool {
  claim result == clears_in_time(backlog, speed, retention)

  speed.reading.messages > (backlog.messages * speed.reading.micros - 1) / retention.micros()
}

spec fn clears_in_time(backlog: Backlog, speed: Speed, retention: Retention) -> Bool {
  speed.reading.messages * retention.micros() >= backlog.messages * speed.reading.micros
}

// Each second makes the next message a second older, less the time that it took to write what's
// read in that second. The answer is in microseconds, and is none only if it's past the horizon.
fn expiry_in_backlog(backlog: Backlog, speed: Speed, retention: Retention) -> i128? {
  proved require backlog.lag <= retention
  proved require not clears_in_time(backlog, speed, retention)
  claim if result is some(micros) and speed.reading.messages >= 0 {
    micros >= (retention - backlog.lag).micros()
  }

  spec unread = backlog.messages * speed.reading.micros
  spec slipping = unread - speed.reading.messages * backlog.lag.micros()
  claim if result is some(micros) {
    micros * slipping <= (retention - backlog.lag).micros() * unread
  } else {
    (retention - backlog.lag).micros() * unread > horizon.micros() * slipping
  }

  whole = backlog.messages * speed.reading.micros
  aging = whole - speed.reading.messages * backlog.lag.micros()
  scaled((retention - backlog.lag).micros(), whole, aging)
}

// The product may not fit in an i128.
fn scaled(micros: i128, numerator: i128, denominator: i128) -> i128? {
  proved require micros >= 0 and numerator > 0 and denominator > 0
  claim if result is some(share) {
    share * denominator <= micros * numerator < (share + 1) * denominator
  } else {
    micros * numerator > horizon.micros() * denominator
  }

  quotient(product(micros, numerator), Integer.from_i128(denominator))
}

// Once today's backlog is read, a message expires when more are unread than are written in one
// retention. That takes at least the retention.
fn expiry_after_backlog(backlog: Backlog, speed: Speed, retention: Retention) -> i128? {
  proved require clears_in_time(backlog, speed, retention)
  claim if result is some(micros) { micros >= retention.micros() }

  spec slipping = -speed.surplus()
  spec work = room_after_backlog(backlog, speed, retention) * speed.reading.micros
  claim if result is some(micros) {
    slipping > 0 and micros * slipping <= work < (micros + 1) * slipping
  } else {
    slipping <= 0 or retention >= horizon or work >= horizon.micros() * slipping
  }

  if speed.backlog_trend() is not :growing or retention >= horizon { return none }

  room = speed.writing.messages * retention.micros() - backlog.messages * speed.writing.micros
  proof backlog_outlasts_the_retention(backlog, speed, retention)
  quotient(product(room, speed.reading.micros), speed.big_surplus().neg())
}

// The least speed of reading at which no message would ever expire unread, rounded up. It's none if
// the next one already has.
pub fn safe_rate(backlog: Backlog, speed: Speed, retention: Retention) -> Rate? {
  claim (result is none) == (backlog.lag > retention)
  claim if result is some(rate) {
    is_fast_enough(rate, backlog, speed, retention)
      and not is_fast_enough(rate - 1, backlog, speed, retention)
  }

  if backlog.lag > retention { return none }

  clearing = Flow.over(backlog.messages, retention)
  max(speed.writing.rate_rounded_up(), clearing.rate_rounded_up())
}

spec fn is_fast_enough(rate: Int, backlog: Backlog, speed: Speed, retention: Retention) -> Bool {
  rate * speed.writing.micros >= speed.writing.messages * rate_scale
    and rate * retention.micros() >= backlog.messages * rate_scale
}
