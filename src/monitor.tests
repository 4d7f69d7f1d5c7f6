import ./helpers { UpTo9, at, first_reader, monitor_of, stamped }

type UpTo23 = Int where 0 <= it <= 23

// In a minute, one stream's old backlog shrinks by `gained`, and each of the others slips a little.
fn gaining_and_slipping(gained: Int, slipped: [Int]) -> ReaderStanding {
  var lines = "0 q 0 1000 1 r 100\n60 q 0 1100 1 r {200 + gained}"
  for stream, unread in slipped {
    lines.add("\n0 busy {stream} 0 1 r 0\n60 busy {stream} 600 1 r {600 - unread}")
  }

  first_reader(lines)
}

test "a reader's backlog is the sum over its streams, in every queue" {
  readers = monitor_of("""
    0 orders 0 100 1 billing 40
    0 orders 1 50 1 billing 45
    0 orders 2 50 1 billing 55
    0 refunds 0 9 1 billing 2
    0 orders 0 100 1 audit 99
    """)
    .standings()
  expect readers.map(reader => "{reader.name} {reader.backlog}") == ["billing 72", "audit 1"]
}

test "a backlog is exact past 64 bits" {
  reader = first_reader("""
    0 q 0 9223372036854775806 0 r -1
    0 q 1 9223372036854775806 0 r -1
    """)
  expect "{reader.backlog}" == "18446744073709551614"
}

test "a reader that's gaining has a lag and a catch-up time" {
  reader = first_reader("""
    0 q 0 1000 1 r 899
    60 q 0 1600 1 r 899
    120 q 0 2200 1 r 1699
    """)
  expect reader.streams[0].next_written == :measured(at(70)) and reader.streams[0].lag() == 50s
  expect reader.outlook == :catching_up(150_300ms)
}

test "a reader within the tolerance is keeping up, though its backlog has grown" {
  expect first_reader("0 q 0 0 1 r 0\n60 q 0 600 1 r 499").outlook == :keeping_up
  expect first_reader("0 q 0 0 1 r 0\n60 q 0 600 1 r 498").outlook == :losing_ground
}

test "a reader whose backlog is level isn't losing ground" {
  expect gaining_and_slipping(1, [1]).outlook == :not_gaining
}

test "a reader's verdict follows the exact change in its backlog" (slipped: [UpTo9; 5]) {
  change = each(-1, 0, 1)
  all_slipped: List<Int> = slipped.map(unread => unread + 1)
  verdict = gaining_and_slipping(all_slipped.sum() - change, all_slipped).outlook
  expect (verdict is :catching_up(_)) == (change < 0)
  expect (verdict is :not_gaining) == (change == 0)
  expect (verdict is :losing_ground) == (change > 0)
}

test "one line isn't enough to call a reader healthy" {
  expect first_reader("0 q 0 9000 1 r 5").outlook == :measuring
}

test "a new reader's messages are dated by what other readers have reported" {
  readers = monitor_of("0 q 0 0 1 a 0\n100 q 0 100 1 a 100\n200 q 0 900 1 b 49").standings()
  expect readers[1].streams[0].lag() == 150s
}

test "another reader's later line doesn't put a reader behind, until its own lines stop" {
  start = "0 q 0 100 1 quiet 100\n"
  expect first_reader(start + "120 q 0 220 1 busy 220").outlook == :caught_up

  reader = first_reader(start + "121 q 0 221 1 busy 221")
  expect reader.outlook == :unreported and reader.backlog == 121 and reader.streams[0].lag() == 2m
}

test "a late line isn't taken for a rewind, and a wrong date doesn't block later lines" {
  var monitor = monitor_of("10 q 0 100 1 r 50")
  expect monitor.add_line(stamped("9 q 0 100 1 r 40"), at(10)) fails :out_of_order
  expect monitor.add_line(stamped("311 q 0 100 1 r 99"), at(10)) fails :in_the_future

  monitor.add_line(stamped("20 q 0 100 1 r 60"), at(10))
  stream = monitor.standings()[0].streams[0]
  expect stream.rewind is none and stream.sample.backlog() == 40 and monitor.now == at(20)
}

test "a stream that's reported again is counted once, and so are its lost messages" {
  readers = monitor_of("""
    0 q 0 100 11 r 0
    0 q 1 100 21 r 0
    0 other 0 100 41 r 0
    0 q 0 100 11 s 5
    10 q 0 110 12 r 0
    """)
    .standings()
  expect readers.map(reader => "{reader.name} {reader.streams.size} {reader.lost}")
    == ["r 3 71", "s 1 5"]
}

test "a reader's own lines date its messages, though they come after another's later ones" {
  readers = monitor_of("""
    0 q 0 0 1 prompt 0
    60 q 0 100 1 prompt 100
    10 q 0 100 1 tardy 94
    59 q 0 100 1 tardy 94
    """)
    .standings()
  expect readers[1].outlook == :stalled and readers[1].lag == 49_500ms
}

test "a message that came between two lines with the same time is dated at that time" {
  reader = first_reader("0 q 0 0 1 r 0\n60 q 0 100 1 other 100\n60 q 0 200 1 r 100")
  expect reader.streams[0].next_written == :measured(at(60)) and reader.outlook == :keeping_up
}

// Each line has a reader of its own, so that none is out of order. There are three ticks in a
// second, so lines with the same time can differ.
test "a message is dated between the reports on either side, in whatever order they come" (
  bursts: [UpTo9; 24],
  lines: List<(UpTo23, UpTo9)>,
) {
  reports = lines.first_items(30).map(((tick, unread)) => {
    newest = 10 + bursts[..=tick].sum()
    Sample { time: at(tick / 3), newest, oldest: 0, last_read: newest - unread - 1 }
  })

  var monitor = Monitor.new(Tuning {})
  for reader, sample in reports {
    monitor.add_line(
      stamped("{sample.time.seconds()} q 0 {sample.newest} 0 r{reader} {sample.last_read}"),
      at(99),
    )
  }

  for index, reader in monitor.standings() {
    next = reports[index].last_read + 1
    last_without = reports.filter(other => other.newest < next).map(other => other.time).max()
    first_with = reports.filter(other => other.newest >= next).map(other => other.time).min()
    written = reader.streams[0].next_written else panic("it has a backlog")
    expect (written is :measured(_)) == (last_without is not none)
    expect first_with is some(latest) and written.time() <= latest
    if last_without is some(earliest) { expect earliest <= written.time() }
  }
}

// The reader reads 10 a second, except in the steps where it goes back by `back`. The whole file
// fits in one window, and the reader is far behind.
test "no catch-up time is shown while more is written than the reader reads, however it rewinds" (
  steps: List<(UpTo9, u8, u8?)>,
) {
  var seconds = 0, written = 0, last_read = 5000, file = "0 q 0 99999 0 r 5000"
  for (wait, more, back) in steps.first_items(6) {
    seconds += wait + 1
    written += more
    last_read += if back is some(distance) { -1 - distance } else { (wait + 1) * 10 }
    file.add("\n{seconds} q 0 {99_999 + written} 0 r {last_read}")
    if written >= seconds * 10 { expect first_reader(file).outlook is not :catching_up(_) }
  }
}

test "reading past the newest message in one stream doesn't make up for a loss in another" {
  reader = first_reader("""
    0 q 0 1000 0 r 0
    0 q 1 100 0 r 100
    0 q 2 100 0 r 100
    60 q 0 1600 0 r 660
    60 q 1 100 0 r 6100
    60 q 2 60100 0 r 55100
    """)
  expect reader.backlog == 5940 and reader.outlook == :losing_ground
}

// The reader gains `gained` on an old backlog in one stream. In each of the others it's a few
// messages behind or ahead at each end of the minute.
test "no catch-up time is shown unless the whole backlog has shrunk" (
  gained: UpTo9,
  unread: [(UpTo9, UpTo9); 3],
) {
  var before = "0 q 0 1000 1 r 100", since = "\n60 q 0 1100 1 r {200 + gained}"
  for stream, (at_first, at_last) in unread {
    before.add("\n0 busy {stream} 100 1 r {104 - at_first}")
    since.add("\n60 busy {stream} 700 1 r {704 - at_last}")
  }

  reader = first_reader(before + since)
  if reader.outlook is :catching_up(_) { expect reader.backlog < first_reader(before).backlog }
}
