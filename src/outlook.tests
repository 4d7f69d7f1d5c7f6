import ./helpers { speed_of }
import ./speed { Flow }

test "the catch-up time allows for what's written meanwhile" {
  expect of_stream(1000, false, speed_of(read: 500, written: 400)) == :catching_up(10m)
}

test "a reader that's no faster than the writer has no catch-up time" {
  expect of_stream(1000, false, speed_of(read: 500, written: 500)) == :not_gaining
  expect of_stream(1000, false, speed_of(read: 499, written: 500)) == :losing_ground
  expect of_stream(1000, false, speed_of(read: 0, written: each(0, 500))) == :stalled
  expect of_stream(1000, false, none) == :measuring
}

test "a few fresh messages are no cause for alarm" {
  expect of_stream(0, each(true, false), none) == :caught_up
  expect of_stream(7, true, speed_of(read: 499, written: 500)) == :keeping_up
}

test "the largest backlog at the lowest speed takes ages" {
  expect of_stream(Int.max_value(), false, speed_of(read: 1, written: 0)) is :catching_up(time)
    and time > 24h * 365 * 30_000
}

test "a reader catches up when its slowest stream does" {
  expect of_reader([:catching_up(1m), :catching_up(9m), :keeping_up], 5) == :catching_up(9m)
}

test "a fast stream doesn't hide one that's losing ground" {
  expect of_reader([:catching_up(1m), :losing_ground], 1_000_000) == :losing_ground
}

test "there's no catch-up time while the whole backlog grows" {
  expect of_reader([:catching_up(1m), :keeping_up], -1) == :losing_ground
  expect of_reader([:catching_up(1m), :keeping_up], 0) == :not_gaining
  expect of_reader([:caught_up, :keeping_up], -1) == :keeping_up
}

test "speeds that are measured over different times are compared exactly" {
  level = Speed { reading: Flow.over(100, 30s), writing: Flow.over(200, 1m) }
  expect of_stream(1000, false, level) == :not_gaining
  expect of_stream(1000, false, Speed { ..level, writing: Flow.over(201, 1m) }) == :losing_ground
  expect of_stream(1000, false, Speed { ..level, writing: Flow.over(199, 1m) })
    == :catching_up(1000m)

  large = Speed {
    reading: Flow { messages: 1 << 70, micros: 1 << 58 },
    writing: Flow { messages: 1 << 70, micros: 1 << 59 },
  }

  expect of_stream(1 << 62, false, large) == :catching_up(1us * (1 << 51))
}
