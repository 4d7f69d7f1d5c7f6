// Ways to write a positions file in a test.
import time
import ./monitor { Monitor }
import ./standing { Tuning }

pub fn at(seconds: Int) -> Moment { Moment.from_seconds(seconds) }

// Turns "10 orders 0 …" into a real line, whose time is 10 seconds after the start of 1970.
pub fn stamped(line: Str) -> Text {
  (seconds, rest) = line.cut(' ')
  "{time.format(at(seconds.to_int() else panic("no time")))} {rest else ""}"
}

pub fn monitor_of(lines: Str) -> Monitor {
  var monitor = Monitor.new(Tuning {})
  for line in lines.lines() { monitor.add_line(stamped(line), at(1_000_000)) }
  monitor
}
