// The forecast and the advice, set against the age of the message that the reader is at.
part of expiry

spec fn runs_forward(speed: Speed) -> Bool {
  speed.reading.messages >= 0 and speed.writing.messages >= 0
}

// Whether the reader's next message is an expired one after `wait` microseconds at these speeds.
// Counts are scaled by `speed.reading.micros`, so that nothing is rounded.
spec fn is_expired_after(wait: Int, backlog: Backlog, speed: Speed, retention: Retention) -> Bool {
  whole = backlog.messages * speed.reading.micros
  left = whole - speed.reading.messages * wait
  oldest_kept = wait - retention.micros()
  if left >= 0 {
    // It's in today's backlog, and was written `left / whole` of the lag ago.
    -backlog.lag.micros() * left < oldest_kept * whole
  } else {
    // It's yet to be written, after `-left` others.
    -left * speed.writing.micros < oldest_kept * speed.writing.messages * speed.reading.micros
  }
}

// How many more messages are written in one retention than are unread, times `writing.micros`.
spec fn room_after_backlog(backlog: Backlog, speed: Speed, retention: Retention) -> Int {
  speed.writing.messages * retention.micros() - backlog.messages * speed.writing.micros
}

proof fn backlog_outlasts_the_retention(backlog: Backlog, speed: Speed, retention: Retention) {
  require clears_in_time(backlog, speed, retention)

  claim room_after_backlog(backlog, speed, retention) * speed.reading.micros
    >= retention.micros() * -speed.surplus()
}

// **No expiry is a surprise.** If the reader would be at an expired message at any time under a
// week, it has been told so, and was promised no longer.
pub proof fn no_expiry_is_a_surprise(
  backlog: Backlog,
  speed: Speed,
  retention: Retention,
  wait: Duration,
) {
  require runs_forward(speed) and 0s <= wait < 24h * 7

  claim if is_expired_after(wait.micros(), backlog, speed, retention) {
    time_to_expiry(backlog, speed, retention) is some(time) and time <= wait
  }

  if backlog.lag <= retention and is_expired_after(wait.micros(), backlog, speed, retention) {
    if not clears_in_time(backlog, speed, retention) {
      slow_reader_expires_in_backlog(backlog, speed, retention, wait.micros())
      prove if expiry_in_backlog(backlog, speed, retention) returns found {
        found is some(micros) and micros < wait.micros()
      }
    } else {
      quick_reader_expires_after_backlog(backlog, speed, retention, wait.micros())
      prove if expiry_after_backlog(backlog, speed, retention) returns found {
        found is some(micros) and micros < wait.micros()
      }
    }
  }
}

proof fn slow_reader_expires_in_backlog(
  backlog: Backlog,
  speed: Speed,
  retention: Retention,
  wait: Int,
) {
  require runs_forward(speed) and wait >= 0 and backlog.lag <= retention
  require not clears_in_time(backlog, speed, retention)
  require is_expired_after(wait, backlog, speed, retention)

  spec whole = backlog.messages * speed.reading.micros
  spec aging = whole - speed.reading.messages * backlog.lag.micros()
  claim aging > 0 and (retention - backlog.lag).micros() * whole < wait * aging
}

proof fn quick_reader_expires_after_backlog(
  backlog: Backlog,
  speed: Speed,
  retention: Retention,
  wait: Int,
) {
  require runs_forward(speed) and wait >= 0 and backlog.lag <= retention
  require clears_in_time(backlog, speed, retention)
  require is_expired_after(wait, backlog, speed, retention)

  spec room = room_after_backlog(backlog, speed, retention)
  claim wait > retention.micros() and speed.surplus() < 0
  claim room * speed.reading.micros < wait * -speed.surplus()
}

// **Nor is one made up.** Its message has expired already, or has within a microsecond of the time
// given. In that microsecond it may also pass the backlog's last message, which it's too late for.
pub proof fn no_expiry_is_made_up(backlog: Backlog, speed: Speed, retention: Retention) {
  require runs_forward(speed)

  claim if time_to_expiry(backlog, speed, retention) is some(time) {
    0s <= time < 24h * 7
      and (backlog.lag > retention
        or is_expired_after(time.micros() + 1, backlog, speed, retention)
        or speed.reading.messages * retention.micros()
          < backlog.messages * speed.reading.micros
          < speed.reading.messages * (time.micros() + 1))
  }

  if clears_in_time(backlog, speed, retention)
      and expiry_after_backlog(backlog, speed, retention) returns some(micros) {
    full_room_is_an_expiry(backlog, speed, retention, micros + 1)
  }
}

proof fn full_room_is_an_expiry(backlog: Backlog, speed: Speed, retention: Retention, wait: Int) {
  require clears_in_time(backlog, speed, retention)
  require wait > retention.micros()
  require room_after_backlog(backlog, speed, retention) * speed.reading.micros
    < wait * -speed.surplus()

  claim is_expired_after(wait, backlog, speed, retention)
}

// **The advice works.** Reading at least as fast, against the same writing, leaves no forecast.
pub proof fn the_safe_rate_is_safe(
  backlog: Backlog,
  speed: Speed,
  faster: Speed,
  retention: Retention,
) {
  require faster.writing == speed.writing

  claim if safe_rate(backlog, speed, retention) is some(rate)
      and faster.reading.messages * rate_scale >= rate * faster.reading.micros {
    time_to_expiry(backlog, faster, retention) is none
  }

  if safe_rate(backlog, speed, retention) returns some(rate)
      and faster.reading.messages * rate_scale >= rate * faster.reading.micros {
    fast_enough_keeps_pace(rate, backlog, faster, retention)
  }
}

// The prover can find this by itself, but only by a long search.
proof fn fast_enough_keeps_pace(rate: Int, backlog: Backlog, speed: Speed, retention: Retention) {
  require is_fast_enough(rate, backlog, speed, retention)
  require speed.reading.messages * rate_scale >= rate * speed.reading.micros

  claim speed.surplus() >= 0
  claim clears_in_time(backlog, speed, retention)
}
