// Whether a reader's messages will outlive their queue's stated retention before it gets to them.
part proofs/expiry

import big { Integer }
import ./exact { product, quotient }
import ./position { Rate, Speed }
import ./report { Count }
import ./timeline
import ./warning { horizon }

// How long a queue keeps its messages. One that's older than this has expired.
pub type Retention = Duration where it > 0s

// A reader's unread messages in one stream. They're taken to have been written evenly over `lag`.
pub data Backlog { messages: Count, lag: Duration } where messages > 0 and lag >= 0s

// Returns how soon the reader's next message will be an expired one, if that's within the horizon.
pub fn time_to_expiry(backlog: Backlog, speed: Speed?, retention: Retention) -> Duration? {
  // A reader that isn't reading has just the time that its next message has left, and reading never
  // gives it less.
  spec left = max(retention - backlog.lag, 0s)
  claim if speed is none or backlog.lag > retention {
    if left < 24h * 7 { result == left } else { result is none }
  }

  claim if result is some(time) and speed is some(s) and s.consumed >= 0 {
    time >= left and left < 24h * 7
  }

  if backlog.lag > retention { return 0s }

  // With no speed to go by, the safe guess is that it isn't reading.
  known = speed else Speed { consumed: 0, micros: 1, written: 0, writing_micros: 1 }
  micros = try if is_cleared_in_time(backlog, known, retention) {
    expiry_after_backlog(backlog, known, retention)
  } else {
    expiry_in_backlog(backlog, known, retention)
  }

  if micros < horizon.micros() { timeline.duration(micros) } else { none }
}

// The backlog's last message is new, so the reader has the whole retention to get to it.
fn is_cleared_in_time(backlog: Backlog, speed: Speed, retention: Retention) -> Bool {
  claim result == (speed.consumed * retention.micros() >= backlog.messages * speed.micros)

  speed.consumed > (backlog.messages * speed.micros - 1) / retention.micros()
}

// Each second makes the next message a second older, less the time that it took to write what's
// read in that second. The answer is in microseconds, and is none only if it's past the horizon.
fn expiry_in_backlog(backlog: Backlog, speed: Speed, retention: Retention) -> i128? {
  proved require backlog.lag <= retention
  proved require speed.consumed * retention.micros() < backlog.messages * speed.micros
  claim if result is some(micros) and speed.consumed >= 0 {
    micros >= (retention - backlog.lag).micros()
  }

  spec unread = backlog.messages * speed.micros
  spec slipping = unread - speed.consumed * backlog.lag.micros()
  claim if result is some(micros) {
    micros * slipping <= (retention - backlog.lag).micros() * unread
  } else {
    (retention - backlog.lag).micros() * unread > horizon.micros() * slipping
  }

  whole = backlog.messages * speed.micros
  aging = whole - speed.consumed * backlog.lag.micros()
  scaled((retention - backlog.lag).micros(), whole, aging)
}

// The product may not fit in an i128.
fn scaled(micros: i128, numerator: i128, denominator: i128) -> i128? {
  proved require micros >= 0 and numerator > 0 and denominator > 0
  claim if result is some(share) {
    share * denominator <= micros * numerator < (share + 1) * denominator
  } else {
    micros * numerator > horizon.micros() * denominator
  }

  quotient(product(micros, numerator), Integer.from_i128(denominator))
}

// Once today's backlog is read, a message expires when more are unread than are written in one
// retention. That takes at least the retention.
fn expiry_after_backlog(backlog: Backlog, speed: Speed, retention: Retention) -> i128? {
  proved require speed.consumed * retention.micros() >= backlog.messages * speed.micros
  claim if result is some(micros) { micros >= retention.micros() }

  spec slipping = -speed.exact_lead()
  spec work = room_after_backlog(backlog, speed, retention) * speed.micros
  claim if result is some(micros) {
    slipping > 0 and micros * slipping <= work < (micros + 1) * slipping
  } else {
    slipping <= 0 or retention >= horizon or work >= horizon.micros() * slipping
  }

  if speed.trend() >= 0 or retention >= horizon { return none }

  room = speed.written * retention.micros() - backlog.messages * speed.writing_micros
  proof backlog_outlasts_the_retention(backlog, speed, retention)
  quotient(product(room, speed.micros), speed.lead().neg())
}

// The least speed of reading at which no message would ever expire unread, rounded up. It's none if
// the next one already has.
pub fn safe_rate(backlog: Backlog, speed: Speed, retention: Retention) -> Rate? {
  claim (result is none) == (backlog.lag > retention)
  claim if result is some(rate) {
    is_fast_enough(rate, backlog, speed, retention)
      and not is_fast_enough(rate - 1, backlog, speed, retention)
  }

  if backlog.lag > retention { return none }

  writing = -position.rate(-speed.written, speed.writing_micros)
  clearing = -position.rate(-backlog.messages, retention.micros())
  max(writing, clearing)
}

spec fn is_fast_enough(rate: Int, backlog: Backlog, speed: Speed, retention: Retention) -> Bool {
  rate * speed.writing_micros >= speed.written * 1_000_000_000_000
    and rate * retention.micros() >= backlog.messages * 1_000_000_000_000
}
