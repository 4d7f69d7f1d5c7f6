// What several files of tests share: ways to write a positions file, a speed or a small number.
import io
import time
import ./app { App }
import ./follow { Follower }
import ./monitor { Monitor }
import ./reader_standing { ReaderStanding }
import ./retentions
import ./speed { Flow, Speed }
import ./tuning { Tuning }

// Generated inputs are drawn from small ranges, so that they often coincide.
pub type UpTo2 = Int where 0 <= it <= 2
pub type UpTo9 = Int where 0 <= it <= 9

// A reading of the machine's clock in 2033, so that no test's line is refused as in the future.
pub const after_every_line = at(2_000_000_000)

pub fn at(seconds: Int) -> Moment { Moment.from_seconds(seconds) }

// Turns "10 orders 0 …" into a real line, whose time is 10 seconds after the start of 1970. A
// time such as 09:00:00 is on 1 March 2025.
pub fn stamped(line: Str) -> Text {
  (when, rest) = line.cut(' ')
  if when.has(':') { return "2025-03-01T{when}Z {rest else ""}" }
  "{time.format(at(when.to_int() else panic("no time")))} {rest else ""}"
}

// Each word of `retention` is one use of that option.
pub fn tuning_of(retention: Str) -> Tuning {
  Tuning { retentions: retentions.parse(retention.words().map(word => "{word}")) }
}

pub fn monitor_of(lines: Str, retention: Str = "") -> Monitor {
  var monitor = Monitor.new(tuning_of(retention))
  for line in lines.lines() { monitor.add_line(stamped(line), after_every_line) }
  monitor
}

pub fn first_reader(lines: Str) -> ReaderStanding { monitor_of(lines).standings()[0] }

// Adds to the file named "log", on the test's own fake disk.
pub fn append(bytes: [u8]) { io.open_to_write("log").add(bytes) }

// An app that's yet to poll that file, once `text` has been added to it.
pub fn app_following(text: [u8], retention: Str = "") -> (App, Follower) {
  append(text)
  (App.new(tuning_of(retention)), Follower.open("log"))
}

// So many messages read and written in the same time. Label the counts, which are easily swapped.
pub fn speed_of(read: Int, written: Int, span: Duration = 1m) -> Speed {
  Speed { reading: Flow.over(read, span), writing: Flow.over(written, span) }
}
