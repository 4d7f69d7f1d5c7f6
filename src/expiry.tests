import ./helpers { speed_of }

const behind = Backlog { messages: 600, lag: 5m }

test "a reader that isn't reading has until its next message expires" {
  expect time_to_expiry(behind, speed_of(read: 0, written: each(0, 900)), 8m) == 3m
  expect time_to_expiry(behind, none, 8m) == 3m
}

test "a message that has expired is due now, however fast the reader is" {
  expect time_to_expiry(behind, speed_of(read: 9000, written: 0), 5m - 1us) == 0s
}

test "a message that's exactly as old as the retention can still be read" {
  expect time_to_expiry(behind, speed_of(read: 120, written: 120), 5m) is none
  expect time_to_expiry(behind, speed_of(read: 119, written: 0), 5m) == 0s
}

test "a slow reader loses a message in today's backlog, whatever is written" {
  expect time_to_expiry(behind, speed_of(read: 20, written: each(0, 9000)), 10m) == 6m
}

test "one that clears its backlog in time loses a later message only if it's losing ground" {
  expect time_to_expiry(behind, speed_of(read: 100, written: 200), 10m) == 14m
  expect time_to_expiry(behind, speed_of(read: 60, written: 61), 10m) == 10m
  expect time_to_expiry(behind, speed_of(read: 60, written: each(0, 60)), 10m) is none
}

test "there's no forecast of a week or more" {
  expect time_to_expiry(behind, none, 24h * 7 + 5m - 1us) == 24h * 7 - 1us
  expect time_to_expiry(behind, none, 24h * 7 + 5m) is none
  expect time_to_expiry(behind, speed_of(read: 1066, written: 1067), 10m) == 24h * 7 - 10m
  expect time_to_expiry(behind, speed_of(read: 1067, written: 1068), 10m) is none
}

test "the forecast is exact for the largest numbers" {
  backlog = Backlog { messages: 1 << 62, lag: 24h }
  speed = Speed { reading: Flow.over(1 << 62, 24h * 4), writing: Flow.over(0, 1us) }
  expect time_to_expiry(backlog, speed, 48h) == 32h
}

type UpTo12 = Int where 0 <= it <= 12

// Follows each message in turn, in ticks that every speed here divides. Returns the number of
// messages that the reader gets through before it comes to one that has expired.
fn read_in_time(unread: Int, lag: Int, reading: Int, writing: Int, kept: Int) -> Int? {
  minute = unread * reading * max(writing, 1)
  for message in 0..4000 {
    if message > unread and writing == 0 { break }

    written_at = if message <= unread {
      (message - unread) * lag * minute / unread
    } else {
      (message - unread) * minute / writing
    }

    if message * minute / reading - written_at > kept * minute { return message }
  }

  none
}

test "the forecast falls while the reader is on the last message that it gets to in time" (
  size: UpTo12,
  lag: UpTo12,
  pace: UpTo12,
  writing: UpTo12,
  span: UpTo12,
  more_minutes: UpTo12,
) {
  (unread, reading, kept) = (size * 3 + 1, pace + 1, span + 1)
  backlog = Backlog { messages: unread, lag: 1m * lag }
  minutes = more_minutes + 1
  speed = Speed {
    reading: Flow.over(reading, 1m),
    writing: Flow.over(writing * minutes, 1m * minutes),
  }

  forecast = time_to_expiry(backlog, speed, 1m * kept)
  if read_in_time(unread, lag, reading, writing, kept) is some(count) {
    expect forecast is some(time) and 1m * (count - 1) / reading <= time <= 1m * count / reading
  } else {
    expect forecast is none
  }
}
