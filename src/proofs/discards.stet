// The steps that show that a coming loss is forecast, and that silence doesn't end the forecast.
part of discards

pub proof fn overtaking_is_forecast(sample: Sample, pace: Pace, read_rate: Rate, wait: Duration) {
  require 0s <= wait < 24h * 7

  claim if after(wait, sample.last_read + 1, read_rate)
      < after(wait, sample.oldest + pace.overdue, pace.rate) {
    time_to_loss(sample.last_read - sample.oldest + 1, pace, read_rate) is some(time)
      and time <= wait
  }
}

// Where a number has got to after `wait`, in millionths of a millionth of a message.
pub spec fn after(wait: Duration, number: Int, rate: Int) -> Int {
  number * rate_scale + rate * wait.micros()
}

// `silent` is the same reader as `heard`, once it's no longer reported and nor is its stream.
pub spec fn has_gone_silent(oldest: Gauge<OldestLog>, heard: Reader, silent: Reader) -> Bool {
  oldest.latest().time <= heard.sample.time <= silent.sample.time
    and heard.last_line.time == heard.sample.time
    and silent.last_line == heard.last_line
    and silent.outlook is :unreported
    and silent.speed is none
    and silent.sample.last_read == heard.sample.last_read
    and silent.sample.newest >= heard.sample.newest
    and silent.sample.oldest >= heard.sample.oldest
    and (heard.speed?.reading.messages else 0) >= 0
}

pub proof fn silence_keeps_the_forecast(
  oldest: Gauge<OldestLog>,
  heard: Reader,
  silent: Reader,
  window: Window,
) {
  require has_gone_silent(oldest, heard, silent)

  claim silent.sample.lost() > 0
    or is_no_later(forecast(oldest, silent, window), forecast(oldest, heard, window))

  silence_keeps_a_scope(:all, oldest, heard, silent, window)
  silence_keeps_a_scope(:own_time, oldest, heard, silent, window)
  silence_keeps_a_scope(:own_line, oldest, heard, silent, window)
}

proof fn silence_keeps_a_scope(
  scope: Scope,
  oldest: Gauge<OldestLog>,
  heard: Reader,
  silent: Reader,
  window: Window,
) {
  require has_gone_silent(oldest, heard, silent)

  claim silent.sample.lost() > 0
    or is_no_later(
      forecast_in(scope, oldest, silent, window),
      forecast_in(scope, oldest, heard, window),
    )

  silence_is_no_safer(scope, :long, oldest, heard, silent, window)
  silence_is_no_safer(scope, :short, oldest, heard, silent, window)
}

proof fn silence_is_no_safer(
  scope: Scope,
  measure: Measure,
  oldest: Gauge<OldestLog>,
  heard: Reader,
  silent: Reader,
  window: Window,
) {
  require has_gone_silent(oldest, heard, silent)

  spec before = pace_in(scope, measure, oldest, heard, window)
  spec since = pace_in(scope, measure, oldest, silent, window)
  claim silent.sample.lost() > 0
    or is_no_later(forecast_for(silent, since), forecast_for(heard, before))

  overdue_grows(scope, measure, oldest, heard, silent, window)
  if before is some(one) and since is some(other) {
    spec read_rate = if heard.speed is some(s) { s.reading.rate() } else { 0 }
    stopping_is_no_safer(margin(heard.sample), margin(silent.sample), one, other, read_rate)
  }
}

proof fn overdue_grows(
  scope: Scope,
  measure: Measure,
  oldest: Gauge<OldestLog>,
  heard: Reader,
  silent: Reader,
  window: Duration,
) {
  require oldest.latest().time <= heard.sample.time <= silent.sample.time
    and heard.last_line.time == heard.sample.time
  require silent.last_line == heard.last_line

  claim if pace_in(scope, measure, oldest, heard, window) is some(before) {
    pace_in(scope, measure, oldest, silent, window) is some(since)
      and since.rate == before.rate
      and since.overdue >= before.overdue
  }
}

proof fn stopping_is_no_safer(
  margin: i128,
  margin_since: i128,
  before: Pace,
  since: Pace,
  read_rate: Rate,
) {
  require margin_since <= margin
  require since.rate == before.rate and since.overdue >= before.overdue and read_rate >= 0

  claim if time_to_loss(margin, before, read_rate) is some(was) {
    time_to_loss(margin_since, since, 0) is some(left) and left <= was
  }
}
