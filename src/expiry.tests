import ./helpers { speed_of }
import ./samples {
  discarding, half_speed, stalled_early, two_queues, writing_doubled, writing_stopped,
}
import ./screens { rows_after, screen_after }

const behind = Backlog { messages: 600, lag: 5m }

const audit_stops = """
  09:00:00 orders 0 1000 0 audit   1000
  09:00:00 orders 0 1000 0 billing 1000
  09:05:00 orders 0 1300 0 billing 1295
  """

type UpTo12 = Int where 0 <= it <= 12

// Follows each message in turn, in ticks that every speed here divides. Returns the number of
// messages that the reader gets through before it comes to one that has expired.
fn read_in_time(unread: Int, lag: Int, reading: Int, writing: Int, kept: Int) -> Int? {
  minute = unread * reading * max(writing, 1)
  for message in 0..4000 {
    if message > unread and writing == 0 { break }

    written_at = if message <= unread {
      (message - unread) * lag * minute / unread
    } else {
      (message - unread) * minute / writing
    }

    if message * minute / reading - written_at > kept * minute { return message }
  }

  none
}

test "a reader that isn't reading has until its next message expires" {
  expect time_to_expiry(behind, speed_of(read: 0, written: each(0, 900)), 8m) == 3m
  expect time_to_expiry(behind, none, 8m) == 3m
}

test "a message that has expired is due now, however fast the reader is" {
  expect time_to_expiry(behind, speed_of(read: 9000, written: 0), 5m - 1us) == 0s
}

test "a message that's exactly as old as the retention can still be read" {
  expect time_to_expiry(behind, speed_of(read: 120, written: 120), 5m) is none
  expect time_to_expiry(behind, speed_of(read: 119, written: 0), 5m) == 0s
}

test "a slow reader loses a message in today's backlog, whatever is written" {
  expect time_to_expiry(behind, speed_of(read: 20, written: each(0, 9000)), 10m) == 6m
}

test "a reader that clears its backlog in time loses a later message only if it's losing ground" {
  expect time_to_expiry(behind, speed_of(read: 100, written: 200), 10m) == 14m
  expect time_to_expiry(behind, speed_of(read: 60, written: 61), 10m) == 10m
  expect time_to_expiry(behind, speed_of(read: 60, written: each(0, 60)), 10m) is none
}

test "there's no forecast of a week or more" {
  expect time_to_expiry(behind, none, 24h * 7 + 5m - 1us) == 24h * 7 - 1us
  expect time_to_expiry(behind, none, 24h * 7 + 5m) is none
  expect time_to_expiry(behind, speed_of(read: 1066, written: 1067), 10m) == 24h * 7 - 10m
  expect time_to_expiry(behind, speed_of(read: 1067, written: 1068), 10m) is none
}

test "the forecast is exact for the largest numbers" {
  backlog = Backlog { messages: 1 << 62, lag: 24h }
  speed = Speed { reading: Flow.over(1 << 62, 24h * 4), writing: Flow.over(0, 1us) }
  expect time_to_expiry(backlog, speed, 48h) == 32h
}

test "the forecast falls while the reader is on the last message that it gets to in time" (
  size: UpTo12,
  lag: UpTo12,
  pace: UpTo12,
  writing: UpTo12,
  span: UpTo12,
  more_minutes: UpTo12,
) {
  (unread, reading, kept) = (size * 3 + 1, pace + 1, span + 1)
  backlog = Backlog { messages: unread, lag: 1m * lag }
  minutes = more_minutes + 1
  speed = Speed {
    reading: Flow.over(reading, 1m),
    writing: Flow.over(writing * minutes, 1m * minutes),
  }

  forecast = time_to_expiry(backlog, speed, 1m * kept)
  if read_in_time(unread, lag, reading, writing, kept) is some(count) {
    expect forecast is some(time) and 1m * (count - 1) / reading <= time <= 1m * count / reading
  } else {
    expect forecast is none
  }
}

test "a retention warns a stalled reader before any discard" {
  row = "▸ billing 9m 00s 54,001 stalled"
  expect rows_after("", stalled_early, "orders=15m") == ["{row} in 6m 00s"]
  expect rows_after("", stalled_early, "orders=8m") == ["{row} any moment"]
  expect rows_after("", stalled_early, "7d") == ["{row} in 6d 23h"]
  expect rows_after("", stalled_early, each("", "8d", "ordrs=15m")) == [row]
  expect screen_after("", stalled_early, retention: "orders=15m").contains("1 at risk of data loss")
}

test "a reader that's losing ground is told when it will come to an expired message" {
  expect rows_after("", half_speed, "8m") == ["▸ billing 5m 00s 30,001 losing ground in 5m 59s"]
  expect rows_after("", writing_doubled, "10m")
    == ["▸ billing 5m 00s 36,001 losing ground in 13m 59s"]
}

test "a reader that's catching up too slowly is told when it will come to an expired message" {
  expect rows_after("", writing_stopped, "10m") == ["▸ billing 5m 00s 24,001 in 20m 01s in 6m 39s"]
  expect rows_after("", writing_stopped, "30m") == ["▸ billing 5m 00s 24,001 in 20m 01s"]
}

test "a retention doesn't delay the warning of a stream that's seen to discard" {
  expect rows_after("", discarding, each("", "1h")) == ["▸ billing ~4m 20s 2,601 stalled in 4m 00s"]
}

test "a retention warns a reader that's no longer reported, but not one that's keeping up" {
  expect rows_after("", audit_stops, "10m")
    == ["▸ audit 4m 59s 300 no reports in 5m 01s", "▸ billing 4s 5 keeping up"]
}

test "a reader that's keeping up is warned once it's half the retention behind" {
  expect rows_after("", audit_stops, "8001ms")[1] == "▸ billing 4s 5 keeping up"
  expect rows_after("", audit_stops, "8s")[1] == "▸ billing 4s 5 keeping up in 3m 00s"
  expect rows_after("", audit_stops, "3s")[1] == "▸ billing 4s 5 keeping up any moment"
}

test "both kinds of forecast share the order of danger" {
  lines = discarding + "\n09:00:00 mail 0 0 0 mailer 0\n09:01:00 mail 0 60 0 mailer 0"
  expect rows_after("", lines, "mail=4m")[0] == "▸ mailer 59s 60 stalled in 3m 01s"
  expect rows_after("", lines, "mail=5m")[1] == "▸ mailer 59s 60 stalled in 4m 01s"
}

test "a reader shows its soonest forecast whole, with that one's mark" {
  expect rows_after("a", two_queues, each("orders=1h 30m", "30m orders=1h")) == [
    "▾ billing ~11m 00s 7,001 stalled in <29m 00s",
    "mail/0 >1m 00s 400 stalled in <29m 00s",
    "orders/0 ~11m 00s 6,601 stalled in ~49m 00s",
    "▾ mailer >1m 00s 400 stalled in <29m 00s",
    "mail/0 >1m 00s 400 stalled in <29m 00s",
  ]
  expect rows_after("", two_queues, "orders=20m 30m")[0]
    == "▸ billing ~11m 00s 7,001 stalled in ~9m 00s"
  expect rows_after("", discarding, "5m") == ["▸ billing ~4m 20s 2,601 stalled in ~40s"]
}

test "a stream's mark has room, though its reader has none" {
  rows = rows_after("a", discarding + "\n09:01:00 mail 0 500 0 billing 100", "mail=30m")
  expect rows[0].ends_with(" in 4m 00s") and rows[2] == "mail/0 ? 400 measuring in <30m 00s"
}
