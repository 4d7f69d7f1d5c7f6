fn per_minute(written: Int, consumed: Int) -> Speed {
  Speed { micros: 60_000_000, written, consumed }
}

test "the catch-up time allows for what's written meanwhile" {
  expect of_stream(1000, false, per_minute(400, 500)) == :catching_up(10m)
}

test "a reader that's no faster than the writer has no catch-up time" {
  expect of_stream(1000, false, per_minute(500, 500)) == :not_gaining
  expect of_stream(1000, false, per_minute(500, 499)) == :losing_ground
  expect of_stream(1000, false, per_minute(each(0, 500), 0)) == :stalled
  expect of_stream(1000, false, none) == :measuring
}

test "a few fresh messages are no cause for alarm" {
  expect of_stream(0, each(true, false), none) == :caught_up
  expect of_stream(7, true, per_minute(500, 499)) == :keeping_up
}

test "the largest backlog at the lowest speed takes ages" {
  expect of_stream(Int.max_value(), false, per_minute(0, 1)) is :catching_up(time)
    and time > 24h * 365 * 30_000
}

test "a reader catches up when its slowest stream does" {
  expect of_reader([:catching_up(1m), :catching_up(9m), :keeping_up], 5) == :catching_up(9m)
}

test "a fast stream doesn't hide one that's losing ground" {
  expect of_reader([:catching_up(1m), :losing_ground], 1_000_000) == :losing_ground
}

test "there's no catch-up time while the whole backlog grows" {
  expect of_reader([:catching_up(1m), :keeping_up], -1) == :losing_ground
  expect of_reader([:catching_up(1m), :keeping_up], 0) == :not_gaining
  expect of_reader([:caught_up, :keeping_up], -1) == :keeping_up
}
