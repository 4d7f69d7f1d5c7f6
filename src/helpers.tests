// Ways to write a positions file in a test.
import time
import ./monitor { Monitor }
import ./retentions
import ./speed { Flow, Speed }
import ./tuning { Tuning }

pub fn at(seconds: Int) -> Moment { Moment.from_seconds(seconds) }

// Turns "10 orders 0 …" into a real line, whose time is 10 seconds after the start of 1970. A
// time such as 09:00:00 is on 1 March 2025.
pub fn stamped(line: Str) -> Text {
  (when, rest) = line.cut(' ')
  if when.has(':') { return "2025-03-01T{when}Z {rest else ""}" }
  "{time.format(at(when.to_int() else panic("no time")))} {rest else ""}"
}

// Each word of `retention` is one use of that option.
pub fn tuning_of(retention: Str) -> Tuning {
  Tuning { retentions: retentions.parse(retention.words().map(word => "{word}")) }
}

pub fn monitor_of(lines: Str, retention: Str = "") -> Monitor {
  var monitor = Monitor.new(tuning_of(retention))
  for line in lines.lines() { monitor.add_line(stamped(line), at(2_000_000_000)) }
  monitor
}

// So many messages read and written in the same time. Label the counts, which are easily swapped.
pub fn speed_of(read: Int, written: Int, span: Duration = 1m) -> Speed {
  Speed { reading: Flow.over(read, span), writing: Flow.over(written, span) }
}
