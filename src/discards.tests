import ./helpers { UpTo2, at, monitor_of, stamped }
import ./monitor { Monitor }
import ./screens { counts_on, rows_after, screen_after }
import ./tuning { Tuning }

type UpTo11 = Int where 0 <= it <= 11
type Gap = Int where 1 <= it <= 30

// A line `wait` ticks after the last, once `batch` more have gone. If it's `r`'s, it has read
// `read` more, and may repeat its last oldest number in place of the true one.
data Line { wait: UpTo11, batch: UpTo2, is_own: Bool, read: UpTo2, is_stale: Bool }

fn loss_in(lines: Str) -> Duration? { monitor_of(lines).standings()[0].streams[0].loss_in }

// The stream discards 3,600 messages on each hour, and the reader never moves.
fn hourly_batches(minutes: Int, last_read: Int) -> Text {
  List.filled_by(minutes + 1, m => "{m * 60} q 0 99999 {m / 60 * 3600} r {last_read}").join("\n")
}

// The forecast for a reader that's first reported after these times and oldest numbers.
fn loss_after(reports: [(Int, Int)]) -> Duration? {
  var lines = ""
  for reader, (seconds, oldest) in reports {
    lines.add("{seconds} q 0 9000 {oldest} r{reader} 9000\n")
  }

  lines.add("110 q 0 9000 {reports.map(report => report.1).max() else 0} last 5000")
  monitor_of(lines).standings()[reports.size].loss_in
}

// After a quiet week, 600 are discarded, and then 600 more `gap` seconds later.
fn two_rises(gap: Int) -> Text {
  "0 q 0 9000 0 r 4199\n604800 q 0 9000 600 r 4199\n{604_800 + gap} q 0 9000 1200 r 4199\n"
}

test "a slow reader is warned of when the discarding will reach it" {
  expect loss_in("0 q 0 9000 0 r 2999\n60 q 0 9600 600 r 3299") == 9m
}

test "a reader that outruns the discarding has no warning" {
  expect loss_in("0 q 0 9000 0 r 3000\n60 q 0 9600 600 r {each(3600, 3700)}") is none
}

test "a stream that has discarded nothing gives no warning" {
  expect loss_in("0 q 0 9000 1 r 0\n60 q 0 9600 1 r 0") is none
}

test "a reader that's gaining is warned only if the discarding gets to it first" {
  expect loss_in("0 q 0 9000 0 r 899\n60 q 0 9000 1200 r 1799") == 2m
  expect loss_in("0 q 0 9000 0 r 8000\n60 q 0 9000 1200 r 8600") is none
}

test "a loss that's more than a week off has no warning" {
  expect loss_in("0 q 0 999999 0 r 604858\n60 q 0 999999 60 r 604858") == 24h * 7 - 1s
  expect loss_in("0 q 0 999999 0 r 604859\n60 q 0 999999 60 r 604859") is none
}

test "rounding never promises more time than there is" {
  exact = 24h * 7 - 1m
  expect loss_in("0 q 0 99999 0 r 10079\n60 q 0 99999 1 r 10079") is some(time)
    and exact - 15s < time <= exact
}

test "a warning counts down steadily between batches" {
  minutes = each(60, 61, 90, 119, 120, 150)
  expect loss_in(hourly_batches(minutes, 14_399)) == 4h - 1m * minutes
}

test "a reader inside the next batch may lose it at any moment" {
  expect loss_in(hourly_batches(110, 4000)) == 0s
}

test "the warning ends when the discarding does" {
  start = "0 q 0 9000 0 r 3000\n60 q 0 9000 600 r 3000\n"
  expect loss_in(start + "180 q 0 9000 600 r 3000") is not none
  expect loss_in(start + "181 q 0 9000 600 r 3000") is none
}

test "a purge doesn't alarm a reader that's keeping up" {
  expect loss_in("0 q 0 9000 0 r 9000\n10 q 0 9100 9001 r 9095\n20 q 0 9200 9001 r 9195") is none
}

test "a reader that's seconds behind is warned if the stream keeps only seconds" {
  expect loss_in("0 q 0 1000 0 r 900\n10 q 0 2000 1000 r 1399") == 7_984_031us
}

test "a reader whose lines have stopped is warned, and then counted as having lost messages" {
  start = "0 q 0 9000 0 r 2999\n"
  expect loss_in(start + "200 q 0 9000 2000 other 9000") == 100s

  stream = monitor_of(start + "400 q 0 9000 4000 other 9000").standings()[0].streams[0]
  expect stream.sample.lost() == 1000 and stream.loss_in is none
}

test "a warning keeps counting down when all of a stream's lines stop" {
  start = "0 q 0 9000 0 r 2999\n60 q 0 9600 600 r 2999\n"
  seconds = each(181, 299, 300, 9000)
  expect loss_in(start + "{seconds} other 0 1 1 s 1") == max(5m - 1s * seconds, 0s)
}

test "a discard between the first two lines has no pace if they have the same time" {
  expect loss_in("0 q 0 9000 0 r 3000\n0 q 0 9000 600 other 9000") is none
}

test "a reader's own lines show the discarding, though they come after another's later one" {
  monitor = monitor_of("61 q 0 9600 600 other 9600\n0 q 0 9000 0 r 999\n60 q 0 9600 600 r 999")
  expect monitor.standings()[1].loss_in == 40s
}

test "an out-of-date oldest number neither ends a warning nor holds up its countdown" {
  start = "0 q 0 9000 0 r 2999\n0 q 0 9000 0 other 9000\n60 q 0 9600 600 r 2999\n"
  expect loss_in(start + "200 q 0 9900 0 other 9900") == 100s
}

test "an oldest number is out of date, though only a late line had a higher one" {
  start = "0 q 0 9000 0 r 2999\n65 q 0 9600 0 other 9600\n60 q 0 9600 600 r 2999\n"
  expect loss_in(start + "75 q 0 9600 0 other 9600") == 4m
  expect loss_in(start + "200 q 0 9600 0 other 9600") == 100s
}

test "a warning outlasts a small fall in the oldest number" {
  expect loss_in(hourly_batches(70, 14_395) + "\n4260 q 0 99999 3599 r 14395") is some(time)
    and time.round_down(1m) == 4h - 71m
}

// Each line has a reader of its own, so that none is out of order. Each time has two ticks.
test "a forecast is the same in whatever order the lines come" (
  batches: [UpTo2; 12],
  drawn: List<UpTo11>,
) {
  reports = drawn.first_items(30).map(tick => (tick / 2 * 20, batches[..=tick].sum() * 100))
  sorted = reports.sorted()
  expect loss_after(reports) == loss_after(sorted)

  // There's one if the oldest message was seen to move on after the first report's time.
  highest = reports.map(report => report.1).max()
  expect (loss_after(reports) is not none)
    == (sorted.first_where(report => report.1 == highest)?.0 != sorted.first()?.0)
}

// Whatever the stream did before, it now discards `per_second` messages a second, and the stalled
// reader has `left` to spare. The reports of that are `gap` seconds apart.
test "no past hides discarding that's been steady for two reports" (
  past: List<(u16, UpTo2)>,
  gap: Gap,
  more_reports: UpTo11,
  per_second: Gap,
  left: u16,
) {
  var reports: List<(Int, Int)> = [(0, 0)], seconds = 0, oldest = 0
  for (wait, batch) in past.first_items(10) {
    seconds += wait
    oldest += batch
    reports.push((seconds, oldest))
  }

  seconds += 60
  for _ in 0..more_reports + 2 {
    seconds += gap
    oldest += gap * per_second
    reports.push((seconds, oldest))
  }

  lines = reports.map(((time, number)) => "{time} q 0 999999 {number} r {oldest + left - 1}")
  expect loss_in(lines.join("\n")) is some(time) and time <= 1s * left / per_second
}

test "the short pace takes two rises that are no more than a window apart" {
  expect loss_in(two_rises(60)) == 5m and loss_in(two_rises(30)) == 150s
  expect loss_in(two_rises(0)) is none
}

test "a warning from the short pace counts down and ends as one from the long pace does" {
  start = two_rises(30)
  expect loss_in(start + "604840 q 0 9000 1200 r 4199") == 140s
  expect loss_in(start + "604950 q 0 9000 1200 r 4199") == 120s
  expect loss_in(start + "604951 q 0 9000 1200 r 4199") is none
  expect loss_in(start + "604960 other 0 1 1 s 1") == 20s
}

test "the long pace's forecast is shown if it's sooner than the short pace's" {
  expect loss_in("0 q 0 9000 0 r 2999\n30 q 0 9000 599 r 2999\n60 q 0 9000 600 r 2999") == 4m
}

test "another reader's later line never ends or delays the warning of a reader that's reported" (
  lines: List<Line>,
) {
  tick = each(5, 40)
  var file = "0 q 0 99999 0 r 2000", seconds = 0, oldest = 0
  var own = Mark { time: at(0), number: 0 }, last_read = 2000, is_true = true
  var due: Duration? = none
  for line in lines.first_items(20) {
    seconds += line.wait * tick
    oldest += line.batch * 100
    if line.is_own {
      own = Mark { time: at(seconds), number: if line.is_stale { own.number } else { oldest } }
      last_read += line.read * 50
      file.add("\n{seconds} q 0 99999 {own.number} r {last_read}")
    } else {
      file.add("\n{seconds} q 0 99999 {oldest} other 99999")
    }

    // Of lines with the same time, the one with the higher number is the later.
    is_later = not line.is_own and (at(seconds) > own.time or (is_true and oldest > own.number))
    if line.is_own { is_true = own.number == oldest }
    if not is_later {
      due = loss_in(file)
    } else if at(seconds) - own.time <= 2m and due is some(limit) {
      expect loss_in(file) is some(time) and time <= limit
    }
  }
}

// There's a rise every second, so the stream's history is thinned. The discarding speeds up until
// `r`'s one line, and then nearly stops.
test "so many later lines that old rises are forgotten don't change a reader's warning" {
  var monitor = Monitor.new(Tuning { window: 10m }), oldest = 0, due: Duration? = none
  own = each(700, 750, 801)
  for second in 0..=own + 1200 {
    oldest += if second <= own { second } else { 1 }
    monitor.add_line(stamped("{second} q 0 9999999 {oldest} other 9999999"), at(9999))
    if second == own {
      monitor.add_line(stamped("{second} q 0 9999999 {oldest} r 999999"), at(9999))
      due = monitor.standings()[1].loss_in
    }
  }

  expect due is not none and monitor.standings()[1].loss_in == due
}

test "discarding that starts after a quiet spell is warned of from its second rise" {
  one_rise = """
    09:00:00 orders 0 9000 0    billing 0
    09:59:00 orders 0 9000 0    billing 3540
    10:00:00 orders 0 9000 0    billing 3600
    10:00:10 orders 0 9000 1000 billing 3610
    """
  two_rises = one_rise + "\n10:00:20 orders 0 9000 2000 billing 3620"
  three_rises = two_rises + "\n10:00:30 orders 0 9000 3000 billing 3630"
  expect rows_after("", one_rise) == ["▸ billing >1h 00m 5,390 in 1h 29m"]
  expect rows_after("", two_rises) == ["▸ billing >1h 00m 5,380 in 1h 29m in 16s"]
  expect rows_after("", three_rises) == ["▸ billing >1h 00m 5,370 in 1h 29m in 6s"]
  expect counts_on(screen_after("", three_rises)) == "1 reader   1 at risk of data loss"
}

test "a warning stays when another reader is the first to report the batch" {
  lines = """
    09:00:00 orders 0 9000  0    billing 100
    09:10:00 orders 0 9600  600  billing 700
    09:18:50 orders 0 10130 600  billing 1000
    09:19:50 orders 0 10190 600  billing 1060
    09:20:00 orders 0 10200 1200 search  10200
    """
  expect rows_after("", lines)[0] == "▸ billing ~2h 32m 9,130 not gaining any moment"
  expect counts_on(screen_after("", lines)) == "2 readers   1 at risk of data loss"
  expect rows_after("", lines + "\n09:20:50 orders 0 10250 1200 billing 1120")[0]
    .ends_with(" 79 lost")
}

test "a warning stays when another reader reports the batch in the same second" {
  start = """
    09:00:00 orders 0 9000  0   billing 100
    09:10:00 orders 0 9600  600 billing 700
    09:19:00 orders 0 10140 600 billing 1000
    """
  own = "\n09:20:00 orders 0 10200 600 billing 1060"
  other = "\n09:20:00 orders 0 10200 1200 search 10200"
  expect rows_after("", start + each(own + other, other + own))[0]
    == "▸ billing ~2h 32m 9,140 not gaining any moment"
}

test "a reader's own line keeps its warning for just two windows" {
  start = "09:00:00 orders 0 9000 0 billing 2999\n09:01:00 orders 0 9600 600 billing 2999\n"
  expect rows_after("", start + "09:03:00 orders 0 9600 600 search 9600")[0]
    == "▸ billing ~31m 00s 6,601 stalled in 4m 00s"
  expect rows_after("", start + "09:03:01 orders 0 9600 600 search 9600")[0]
    == "▸ billing ~33m 11s 6,601 no reports"
}
