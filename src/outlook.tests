fn per_minute(written: Int, consumed: Int) -> Speed {
  Speed { consumed, micros: 60_000_000, written, writing_micros: 60_000_000 }
}

test "the catch-up time allows for what's written meanwhile" {
  expect of_stream(1000, false, per_minute(400, 500)) == :catching_up(10m)
}

test "a reader that's no faster than the writer has no catch-up time" {
  expect of_stream(1000, false, per_minute(500, 500)) == :not_gaining
  expect of_stream(1000, false, per_minute(500, 499)) == :losing_ground
  expect of_stream(1000, false, per_minute(each(0, 500), 0)) == :stalled
  expect of_stream(1000, false, none) == :measuring
}

test "a few fresh messages are no cause for alarm" {
  expect of_stream(0, each(true, false), none) == :caught_up
  expect of_stream(7, true, per_minute(500, 499)) == :keeping_up
}

test "the largest backlog at the lowest speed takes ages" {
  expect of_stream(Int.max_value(), false, per_minute(0, 1)) is :catching_up(time)
    and time > 24h * 365 * 30_000
}

test "a reader catches up when its slowest stream does" {
  expect of_reader([:catching_up(1m), :catching_up(9m), :keeping_up], 5) == :catching_up(9m)
}

test "a fast stream doesn't hide one that's losing ground" {
  expect of_reader([:catching_up(1m), :losing_ground], 1_000_000) == :losing_ground
}

test "there's no catch-up time while the whole backlog grows" {
  expect of_reader([:catching_up(1m), :keeping_up], -1) == :losing_ground
  expect of_reader([:catching_up(1m), :keeping_up], 0) == :not_gaining
  expect of_reader([:caught_up, :keeping_up], -1) == :keeping_up
}

test "speeds that are measured over different times are compared exactly" {
  level = Speed { consumed: 100, micros: 30_000_000, written: 200, writing_micros: 60_000_000 }
  expect of_stream(1000, false, level) == :not_gaining
  expect of_stream(1000, false, Speed { ..level, written: 201 }) == :losing_ground
  expect of_stream(1000, false, Speed { ..level, written: 199 }) == :catching_up(1000m)

  large = Speed { consumed: 1 << 70, micros: 1 << 58, written: 1 << 70, writing_micros: 1 << 59 }
  expect of_stream(1 << 62, false, large) == :catching_up(1us * (1 << 51))
}
