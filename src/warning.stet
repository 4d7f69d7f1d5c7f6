// What the two forecasts of a loss share. Each gives the time left, or none for no warning.

// Two speeds that are nearly equal meet some day, but that's nothing to warn about.
pub const horizon = 24h * 7

pub fn sooner(one: Duration?, other: Duration?) -> Duration? {
  if one is some(time) and other is some(other_time) {
    min(time, other_time)
  } else {
    one else other
  }
}

pub spec fn is_soonest(soonest: Duration?, one: Duration?, other: Duration?) -> Bool {
  (soonest == one or soonest == other) and is_no_later(soonest, one) and is_no_later(soonest, other)
}

// If `other` is a warning, then so is `forecast`, and it gives no longer.
pub spec fn is_no_later(forecast: Duration?, other: Duration?) -> Bool {
  if other is some(limit) { forecast is some(time) and time <= limit } else { true }
}
