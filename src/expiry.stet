// Whether a reader's messages will outlive their queue's stated retention before it gets to them.
import ./discards { horizon }
import ./position { Rate, Speed }
import ./report { Count }
import ./timeline

// How long a queue keeps its messages. One that's older than this has expired.
pub type Retention = Duration where it > 0s

// A reader's unread messages in one stream. They're taken to have been written evenly over `lag`.
pub data Backlog { messages: Count, lag: Duration } where messages > 0 and lag >= 0s

// Returns how soon the reader's next message will be an expired one, if that's within the horizon.
pub fn time_to_expiry(backlog: Backlog, speed: Speed?, retention: Retention) -> Duration? {
  if backlog.lag > retention { return 0s }

  // With no speed to go by, the safe guess is that it isn't reading.
  known = speed else Speed { micros: 1, written: 0, consumed: 0 }
  micros = try if is_cleared_in_time(backlog, known, retention) {
    expiry_after_backlog(backlog, known, retention)
  } else {
    expiry_in_backlog(backlog, known, retention)
  }

  if micros < horizon.micros() { timeline.duration(micros) } else { none }
}

// The backlog's last message is new, so the reader has the whole retention to get to it.
fn is_cleared_in_time(backlog: Backlog, speed: Speed, retention: Retention) -> Bool {
  speed.consumed > (backlog.messages * speed.micros - 1) / retention.micros()
}

// Each second makes the next message a second older, less the time that it took to write what's
// read in that second. The answer is in microseconds, and is none if it's too far off for an i128.
fn expiry_in_backlog(backlog: Backlog, speed: Speed, retention: Retention) -> i128? {
  whole = backlog.messages * speed.micros
  aging = whole - speed.consumed * backlog.lag.micros()
  i128((retention - backlog.lag).micros()).mul_div(whole, aging, :floor)
}

// Once today's backlog is read, a message expires when more are unread than are written in one
// retention. That takes at least the retention.
fn expiry_after_backlog(backlog: Backlog, speed: Speed, retention: Retention) -> i128? {
  if speed.consumed >= speed.written or retention >= horizon { return none }

  room = speed.written * retention.micros() - backlog.messages * speed.micros
  room / (speed.written - speed.consumed)
}

// The least speed of reading at which no message would ever expire unread, rounded up. It's none if
// the next one already has.
pub fn safe_rate(backlog: Backlog, speed: Speed, retention: Retention) -> Rate? {
  if backlog.lag > retention { return none }

  writing = -position.rate(-speed.written, speed.micros)
  clearing = -position.rate(-backlog.messages, retention.micros())
  max(writing, clearing)
}
