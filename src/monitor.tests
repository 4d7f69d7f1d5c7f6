import ./helpers { UpTo9, at, monitor_of, stamped }

fn first_reader(lines: Str) -> ReaderStanding { monitor_of(lines).standings()[0] }

test "a reader's backlog is the sum over its streams, in every queue" {
  readers = monitor_of("""
    0 orders 0 100 1 billing 40
    0 orders 1 50 1 billing 45
    0 orders 2 50 1 billing 55
    0 refunds 0 9 1 billing 2
    0 orders 0 100 1 audit 99
    """)
    .standings()
  expect readers.map(reader => "{reader.name} {reader.backlog}") == ["billing 72", "audit 1"]
}

test "a backlog is exact past 64 bits" {
  reader = first_reader("""
    0 q 0 9223372036854775806 0 r -1
    0 q 1 9223372036854775806 0 r -1
    """)
  expect "{reader.backlog}" == "18446744073709551614"
}

test "a reader that's gaining has a lag and a catch-up time" {
  reader = first_reader("""
    0 q 0 1000 1 r 899
    60 q 0 1600 1 r 899
    120 q 0 2200 1 r 1699
    """)
  expect reader.streams[0].next_written == :measured(at(70)) and reader.streams[0].lag() == 50s
  expect reader.outlook == :catching_up(150_300ms)
}

test "a reader within the tolerance is keeping up, though its backlog has grown" {
  expect first_reader("0 q 0 0 1 r 0\n60 q 0 600 1 r 499").outlook == :keeping_up
  expect first_reader("0 q 0 0 1 r 0\n60 q 0 600 1 r 498").outlook == :losing_ground
}

// In a minute, one stream's old backlog shrinks by `gained`, and each of the others slips a little.
fn gaining_and_slipping(gained: Int, slipped: [Int]) -> ReaderStanding {
  var lines = "0 q 0 1000 1 r 100\n60 q 0 1100 1 r {200 + gained}"
  for stream, unread in slipped {
    lines.add("\n0 busy {stream} 0 1 r 0\n60 busy {stream} 600 1 r {600 - unread}")
  }

  first_reader(lines)
}

test "a reader whose backlog is level isn't losing ground" {
  expect gaining_and_slipping(1, [1]).outlook == :not_gaining
}

test "a reader's verdict follows the exact change in its backlog" (slipped: [UpTo9; 5]) {
  change = each(-1, 0, 1)
  all_slipped: List<Int> = slipped.map(unread => unread + 1)
  verdict = gaining_and_slipping(all_slipped.sum() - change, all_slipped).outlook
  expect (verdict is :catching_up(_)) == (change < 0)
  expect (verdict is :not_gaining) == (change == 0)
  expect (verdict is :losing_ground) == (change > 0)
}

test "one line isn't enough to call a reader healthy" {
  expect first_reader("0 q 0 9000 1 r 5").outlook == :measuring
}

test "a new reader's messages are dated by what other readers have reported" {
  readers = monitor_of("0 q 0 0 1 a 0\n100 q 0 100 1 a 100\n200 q 0 900 1 b 49").standings()
  expect readers[1].streams[0].lag() == 150s
}

test "another reader's later line doesn't put a reader behind, until its own lines stop" {
  start = "0 q 0 100 1 quiet 100\n"
  expect first_reader(start + "120 q 0 220 1 busy 220").outlook == :caught_up

  reader = first_reader(start + "121 q 0 221 1 busy 221")
  expect reader.outlook == :unreported and reader.backlog == 121 and reader.streams[0].lag() == 2m
}

test "a message whose stream was then made anew has no date" {
  start = "0 q 0 900 1 r 800\n0 q 0 900 1 other 900\n"
  reader = first_reader(start + "10 q 0 5 1 other 5\n20 q 0 {each(6, 899)} 1 other 6")
  expect reader.streams[0].next_written == :by_then(at(0)) and reader.outlook == :measuring
}

test "a stream that's made anew, and regrows that far in one step, keeps its old dates" {
  start = "0 q 0 800 1 r 800\n10 q 0 900 1 r 849\n10 q 0 900 1 other 900\n20 q 0 5 1 other 5\n"
  reader = first_reader(start + "30 q 0 {each(900, 2000)} 1 other 6")
  expect reader.streams[0].next_written == :measured(at(5))
}

test "a rise takes back just the falls that it gets back from, however many there are" {
  start = "0 q 0 0 1 r 0\n100 q 0 1000 1 other 1000\n"
  slide = List.filled_by(100, n => "{101 + n} q 0 {990 - n * 10} 1 other 0\n").join("")
  back = each(1000, 990, 500, 20)
  lines = start + slide + "201 q 0 {back + 5} 1 other 0\n"
  expect first_reader(lines + "201 q 0 {back + 5} 1 r {back - 1}").streams[0].next_written
      is some(:measured(time))
    and time <= at(100)
  expect first_reader(lines + "201 q 0 {back + 5} 1 r {back}").streams[0].next_written
      is some(:measured(time))
    and time > at(100)
}

test "a stray oldest number in a late line is out of date at once" {
  start = "0 q 0 9000 900 r 3899\n0 q 0 9000 900 other 9000\n60 q 0 9000 1500 r 3899\n"
  start_and_pause = start + "70 q 0 9000 1500 r 3899\n"
  expect first_reader(start_and_pause + "65 q 0 9000 0 other 9000").loss_in == 230s
}

test "a reader's first line can't show a fall" {
  reader = first_reader("0 q 0 800 1 r 800\n10 q 0 900 1 r 849\n20 q 0 5 1 other 5")
  expect reader.streams[0].next_written == :measured(at(5))
}

test "a stream is made anew, though its reader's lines before and after have the same time" {
  reader = first_reader("""
    0 q 0 4000 1 r 4000
    10 q 0 4100 1 r 4100
    10 q 0 10 1 r 10
    20 q 0 20 1 r 20
    30 q 0 120 1 r 69
    """)
  expect reader.streams[0].next_written == :measured(at(25))
}

test "a late line isn't taken for a rewind, and a wrong date doesn't block later lines" {
  var monitor = monitor_of("10 q 0 100 1 r 50")
  expect monitor.add_line(stamped("9 q 0 100 1 r 40"), at(10)) fails :out_of_order
  expect monitor.add_line(stamped("311 q 0 100 1 r 99"), at(10)) fails :in_the_future

  monitor.add_line(stamped("20 q 0 100 1 r 60"), at(10))
  stream = monitor.standings()[0].streams[0]
  expect stream.rewind is none and stream.sample.backlog() == 40 and monitor.now == at(20)
}

test "a stream that's reported again is counted once, and so are its lost messages" {
  readers = monitor_of("""
    0 q 0 100 11 r 0
    0 q 1 100 21 r 0
    0 other 0 100 41 r 0
    0 q 0 100 11 s 5
    10 q 0 110 12 r 0
    """)
    .standings()
  expect readers.map(reader => "{reader.name} {reader.streams.size} {reader.lost}")
    == ["r 3 71", "s 1 5"]
}

test "a reader's own lines date its messages, though they come after another's later ones" {
  readers = monitor_of("""
    0 q 0 0 1 prompt 0
    60 q 0 100 1 prompt 100
    10 q 0 100 1 tardy 94
    59 q 0 100 1 tardy 94
    """)
    .standings()
  expect readers[1].outlook == :stalled and readers[1].lag == 49_500ms
}

test "a message that came between two lines with the same time is dated at that time" {
  reader = first_reader("0 q 0 0 1 r 0\n60 q 0 100 1 other 100\n60 q 0 200 1 r 100")
  expect reader.streams[0].next_written == :measured(at(60)) and reader.outlook == :keeping_up
}

test "a message keeps its date when a later one is cut from the stream" {
  reader = first_reader("""
    0 q 0 100 1 r 100
    10 q 0 200 1 r 198
    3600 q 0 200 1 r 198
    3610 q 0 199 1 r 198
    """)
  expect reader.lag == 1h and reader.outlook == :stalled
}

type UpTo23 = Int where 0 <= it <= 23

// Each line has a reader of its own, so that none is out of order. There are three ticks in a
// second, so lines with the same time can differ.
test "a message is dated between the reports on either side, in whatever order they come" (
  bursts: [UpTo9; 24],
  lines: List<(UpTo23, UpTo9)>,
) {
  reports = lines.first_items(30).map(((tick, unread)) => {
    newest = 10 + bursts[..=tick].sum()
    Sample { time: at(tick / 3), newest, oldest: 0, last_read: newest - unread - 1 }
  })

  var monitor = Monitor.new(Tuning {})
  for reader, sample in reports {
    monitor.add_line(
      stamped("{sample.time.seconds()} q 0 {sample.newest} 0 r{reader} {sample.last_read}"),
      at(99),
    )
  }

  for index, reader in monitor.standings() {
    next = reports[index].last_read + 1
    last_without = reports.filter(other => other.newest < next).map(other => other.time).max()
    first_with = reports.filter(other => other.newest >= next).map(other => other.time).min()
    written = reader.streams[0].next_written else panic("it has a backlog")
    expect (written is :measured(_)) == (last_without is not none)
    expect first_with is some(latest) and written.time() <= latest
    if last_without is some(earliest) { expect earliest <= written.time() }
  }
}

// `dated` has a next message that the reports can date, and `at_risk` one that may be discarded.
// Neither moves. `echo` has read everything, but its numbers may be out of date.
table Who | last_read: Int {
  dated   | 5010
  at_risk | 2000
  echo    | 9000
}

type Wait = Int where 0 <= it <= 3

// A line of `who`'s, `wait` ticks after its last. A lag makes that number of echo's out of date.
data Echoed { who: Who, wait: Wait, newest_lag: u8?, oldest_lag: u8? }

// What's been reported of one of a stream's numbers: each true one with its tick, and echo's last.
data Heard { truths: List<(Int, Int)>, echoed: Int = 0 }

// A number that the stream had passed before `tick`, and that's no lower than echo's last.
fn Heard.out_of_date(self, tick: Int, lag: u8?) -> Int? {
  reached = try @truths.filter(truth => truth.0 < tick).map(truth => truth.1).max()
  number = max(reached - 1 - try lag, @echoed)
  if number < reached { number } else { none }
}

// Each reader has its own clock, so lines come late, share a time, and stop. The file is compared
// with two true ones, which have a line in this stream only if its newest, or its oldest, was true.
test "a number that's out of date never changes what's shown for another reader" (
  growth: [(UpTo9, UpTo9); 12],
  lines: List<Echoed>,
) {
  var file = "0 q 0 5000 100 dated 5010\n0 q 0 5000 100 at_risk 2000\n"
  var true_newest = copy file, true_oldest = copy file, ticks = [0; 3]
  var newests = Heard { truths: [(0, 5000)] }, oldests = Heard { truths: [(0, 100)] }
  for Echoed { who, wait, newest_lag, oldest_lag } in lines.first_items(20) {
    ticks[Int(who)] = min(ticks[Int(who)] + wait, 12)
    tick = ticks[Int(who)]
    newest = 5000 + growth[..tick].sum(step => step.0 * 10)
    oldest = 100 + growth[..tick].sum(step => step.1 / 5 * 100)
    old_newest = if who is :echo { newests.out_of_date(tick, newest_lag) } else { none }
    old_oldest = if who is :echo { oldests.out_of_date(tick, oldest_lag) } else { none }
    if old_newest is none { newests.truths.push((tick, newest)) }
    if old_oldest is none { oldests.truths.push((tick, oldest)) }
    if who is :echo {
      (newests.echoed, oldests.echoed) = (old_newest else newest, old_oldest else oldest)
    }

    reader = "{who.name} {who.last_read}"
    file.add("{tick * 40} q 0 {old_newest else newest} {old_oldest else oldest} {reader}\n")
    true_line = "{tick * 40} q 0 {newest} {oldest} {reader}\n"
    elsewhere = "{tick * 40} other 0 1 1 {reader}\n"
    true_newest.add(if old_newest is none { true_line } else { elsewhere })
    true_oldest.add(if old_oldest is none { true_line } else { elsewhere })

    (got, want) = (stream_of(:dated, file), stream_of(:dated, true_newest))
    expect (got.sample.newest, got.next_written, got.outlook)
      == (want.sample.newest, want.next_written, want.outlook)

    (warned, due) = (stream_of(:at_risk, file), stream_of(:at_risk, true_oldest))
    expect (warned.sample.oldest, warned.loss_in) == (due.sample.oldest, due.loss_in)
  }
}

fn stream_of(who: Who, lines: Str) -> StreamStanding {
  monitor_of(lines).standings()[Int(who)].streams[0]
}

// `quiet` is no longer reported, so it's set against the numbers that are believed.
test "a stream's number falls just when a reader's own does" (lines: List<(Wait, UpTo9, UpTo9)>) {
  var monitor = monitor_of("0 q 0 5 2 quiet -1"), believed = [5, 2]
  var own_last = Map<Int, [Int; 2]>()
  for index, (reader, newest, kept) in lines.first_items(30) {
    numbers = [newest, max(newest + 1 - kept, 0)]
    for which, number in numbers {
      has_fallen = own_last.get(reader) is some(last) and number < last[which]
      if has_fallen or number > believed[which] { believed[which] = number }
    }

    own_last[reader] = numbers
    monitor.add_line(stamped("{200 + index} q 0 {numbers[0]} {numbers[1]} r{reader} 0"), at(999))
    sample = monitor.standings()[0].streams[0].sample
    expect sample.newest == believed[0]
    expect sample.oldest == min(believed[1], believed[0] + 1)
  }
}

// What happens in a stream, `wait` ticks after the last thing did.
data Event { wait: Wait, kind: Happening }

type Happening =
  // The numbers grow, and `dated` or `at_risk` reports them.
  | grows(written: UpTo9, discarded: UpTo9, is_dated: Bool)
  // They really fall, as `echo` reports.
  | shrinks(newest: UpTo9, oldest: UpTo9)
  // `echo` gives ever lower numbers, and then `dated` gives the true ones. In between may come a
  // line of `at_risk`'s from before all that.
  | strays(drops: List<(Wait, UpTo9, UpTo9)>, has_late_line: Bool)

// The file is compared with one in which `echo` sends its stray lines to another stream.
test "once a stray low number is taken back, it changes nothing that's shown for another reader" (
  events: List<Event>,
) {
  var seconds = 0, newest = 5050, oldest = 900
  var file = Who.all.map(who => "0 q 0 5050 900 {who.name} {who.last_read}\n").join("")
  var twin = copy file
  for Event { wait, kind } in events.first_items(12) {
    seconds += wait * 20
    var both = "{seconds} q 0 {newest} {oldest} echo 9000\n"
    match kind {
      :grows(written, discarded, is_dated) => {
        (newest, oldest) = (newest + written * 10, oldest + discarded * 10)
        reader = if is_dated { "dated 5010" } else { "at_risk 2000" }
        both = "{seconds} q 0 {newest} {oldest} {reader}\n"
      }
      :shrinks(cut, restored) => {
        (newest, oldest) = (newest - cut * 5, oldest - restored * 5)
        both.add("{seconds} q 0 {newest} {oldest} echo 9000\n")
      }
      :strays(drops, has_late_line) => {
        file.add(both)
        twin.add(both)
        late_line = "{seconds + 1} q 0 {newest} {oldest} at_risk 2000\n"
        seconds += 2

        var low_newest = newest, low_oldest = oldest
        for (pause, newest_drop, oldest_drop) in drops.first_items(3) {
          seconds += pause * 20
          low_newest = max(low_newest - 1 - newest_drop.pow(4), -1)
          low_oldest = (low_oldest - 1 - oldest_drop.pow(3)).clamp(0, low_newest + 1)
          file.add("{seconds} q 0 {low_newest} {low_oldest} echo 9000\n")
          twin.add("{seconds} other 0 1 1 echo 1\n")
        }

        both = if has_late_line { late_line } else { "" }
        both.add("{seconds} q 0 {newest} {oldest} dated 5010\n")
      }
    }

    file.add(both)
    twin.add(both)
    expect monitor_of(file, "10m").standings()[..2] == monitor_of(twin, "10m").standings()[..2]
  }
}

// The reader reads 10 a second, except in the steps where it goes back by `back`. The whole file
// fits in one window, and the reader is far behind.
test "no catch-up time is shown while more is written than the reader reads, however it rewinds" (
  steps: List<(UpTo9, u8, u8?)>,
) {
  var seconds = 0, written = 0, last_read = 5000, file = "0 q 0 99999 0 r 5000"
  for (wait, more, back) in steps.first_items(6) {
    seconds += wait + 1
    written += more
    last_read += if back is some(distance) { -1 - distance } else { (wait + 1) * 10 }
    file.add("\n{seconds} q 0 {99_999 + written} 0 r {last_read}")
    if written >= seconds * 10 { expect first_reader(file).outlook is not :catching_up(_) }
  }
}

test "reading past the newest message in one stream doesn't make up for a loss in another" {
  reader = first_reader("""
    0 q 0 1000 0 r 0
    0 q 1 100 0 r 100
    0 q 2 100 0 r 100
    60 q 0 1600 0 r 660
    60 q 1 100 0 r 6100
    60 q 2 60100 0 r 55100
    """)
  expect reader.backlog == 5940 and reader.outlook == :losing_ground
}

// The reader gains `gained` on an old backlog in one stream. In each of the others it's a few
// messages behind or ahead at each end of the minute.
test "no catch-up time is shown unless the whole backlog has shrunk" (
  gained: UpTo9,
  unread: [(UpTo9, UpTo9); 3],
) {
  var before = "0 q 0 1000 1 r 100", since = "\n60 q 0 1100 1 r {200 + gained}"
  for stream, (at_first, at_last) in unread {
    before.add("\n0 busy {stream} 100 1 r {104 - at_first}")
    since.add("\n60 busy {stream} 700 1 r {704 - at_last}")
  }

  reader = first_reader(before + since)
  if reader.outlook is :catching_up(_) { expect reader.backlog < first_reader(before).backlog }
}
