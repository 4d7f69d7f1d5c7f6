// Which numbers are believed: those that are out of date or stray, and streams that are made anew.
import ./helpers { UpTo9, at, first_reader, monitor_of, stamped }
import ./screens { rows_after }
import ./stream_standing { StreamStanding }

const mailer_stops = """
  09:00:00 orders 0 1000 0 billing 1000
  09:00:00 orders 0 1000 0 audit   1000
  09:00:00 orders 0 1000 0 mailer  1000
  09:05:00 orders 0 4000 0 billing 4000
  """

// `dated` has a next message that the reports can date, and `at_risk` one that may be discarded.
// Neither moves. `echo` has read everything, but its numbers may be out of date.
table Who | last_read: Int {
  dated   | 5010
  at_risk | 2000
  echo    | 9000
}

type Wait = Int where 0 <= it <= 3

// A line of `who`'s, `wait` ticks after its last. A lag makes that number of echo's out of date.
data Echoed { who: Who, wait: Wait, newest_lag: u8?, oldest_lag: u8? }

// What's been reported of one of a stream's numbers: each true one with its tick, and echo's last.
data Heard { truths: List<(Int, Int)>, echoed: Int = 0 }

// What happens in a stream, `wait` ticks after the last thing did.
data Event { wait: Wait, kind: Happening }

type Happening =
  // The numbers grow, and `dated` or `at_risk` reports them.
  | grows(written: UpTo9, discarded: UpTo9, is_dated: Bool)
  // They really fall, as `echo` reports.
  | shrinks(newest: UpTo9, oldest: UpTo9)
  // `echo` gives ever lower numbers, and then `dated` gives the true ones. In between may come a
  // line of `at_risk`'s from before all that.
  | strays(drops: List<(Wait, UpTo9, UpTo9)>, has_late_line: Bool)

// A number that the stream had passed before `tick`, and that's no lower than echo's last.
fn Heard.out_of_date(self, tick: Int, lag: u8?) -> Int? {
  reached = try @truths.filter(truth => truth.0 < tick).map(truth => truth.1).max()
  number = max(reached - 1 - try lag, @echoed)
  if number < reached { number } else { none }
}

fn stream_of(who: Who, lines: Str) -> StreamStanding {
  monitor_of(lines).standings()[Int(who)].streams[0]
}

test "a message whose stream was then made anew has no date" {
  start = "0 q 0 900 1 r 800\n0 q 0 900 1 other 900\n"
  reader = first_reader(start + "10 q 0 5 1 other 5\n20 q 0 {each(6, 899)} 1 other 6")
  expect reader.streams[0].next_written == :by_then(at(0)) and reader.outlook == :measuring
}

test "a stream that's made anew, and regrows that far in one step, keeps its old dates" {
  start = "0 q 0 800 1 r 800\n10 q 0 900 1 r 849\n10 q 0 900 1 other 900\n20 q 0 5 1 other 5\n"
  reader = first_reader(start + "30 q 0 {each(900, 2000)} 1 other 6")
  expect reader.streams[0].next_written == :measured(at(5))
}

test "a rise takes back just the falls that it gets back from, however many there are" {
  start = "0 q 0 0 1 r 0\n100 q 0 1000 1 other 1000\n"
  slide = List.filled_by(100, n => "{101 + n} q 0 {990 - n * 10} 1 other 0\n").join("")
  back = each(1000, 990, 500, 20)
  lines = start + slide + "201 q 0 {back + 5} 1 other 0\n"
  expect first_reader(lines + "201 q 0 {back + 5} 1 r {back - 1}").streams[0].next_written
      is some(:measured(time))
    and time <= at(100)
  expect first_reader(lines + "201 q 0 {back + 5} 1 r {back}").streams[0].next_written
      is some(:measured(time))
    and time > at(100)
}

test "a stray oldest number in a late line is out of date at once" {
  start = "0 q 0 9000 900 r 3899\n0 q 0 9000 900 other 9000\n60 q 0 9000 1500 r 3899\n"
  start_and_pause = start + "70 q 0 9000 1500 r 3899\n"
  expect first_reader(start_and_pause + "65 q 0 9000 0 other 9000").loss_in == 230s
}

test "a reader's first line can't show a fall" {
  reader = first_reader("0 q 0 800 1 r 800\n10 q 0 900 1 r 849\n20 q 0 5 1 other 5")
  expect reader.streams[0].next_written == :measured(at(5))
}

test "a stream is made anew, though its reader's lines before and after have the same time" {
  reader = first_reader("""
    0 q 0 4000 1 r 4000
    10 q 0 4100 1 r 4100
    10 q 0 10 1 r 10
    20 q 0 20 1 r 20
    30 q 0 120 1 r 69
    """)
  expect reader.streams[0].next_written == :measured(at(25))
}

test "a message keeps its date when a later one is cut from the stream" {
  reader = first_reader("""
    0 q 0 100 1 r 100
    10 q 0 200 1 r 198
    3600 q 0 200 1 r 198
    3610 q 0 199 1 r 198
    """)
  expect reader.lag == 1h and reader.outlook == :stalled
}

// Each reader has its own clock, so lines come late, share a time, and stop. The file is compared
// with two true ones, which have a line in this stream only if its newest, or its oldest, was true.
test "a number that's out of date never changes what's shown for another reader" (
  growth: [(UpTo9, UpTo9); 12],
  lines: List<Echoed>,
) {
  var file = "0 q 0 5000 100 dated 5010\n0 q 0 5000 100 at_risk 2000\n"
  var true_newest = copy file, true_oldest = copy file, ticks = [0; 3]
  var newests = Heard { truths: [(0, 5000)] }, oldests = Heard { truths: [(0, 100)] }
  for Echoed { who, wait, newest_lag, oldest_lag } in lines.first_items(20) {
    ticks[Int(who)] = min(ticks[Int(who)] + wait, 12)
    tick = ticks[Int(who)]
    newest = 5000 + growth[..tick].sum(step => step.0 * 10)
    oldest = 100 + growth[..tick].sum(step => step.1 / 5 * 100)
    old_newest = if who is :echo { newests.out_of_date(tick, newest_lag) } else { none }
    old_oldest = if who is :echo { oldests.out_of_date(tick, oldest_lag) } else { none }
    if old_newest is none { newests.truths.push((tick, newest)) }
    if old_oldest is none { oldests.truths.push((tick, oldest)) }
    if who is :echo {
      (newests.echoed, oldests.echoed) = (old_newest else newest, old_oldest else oldest)
    }

    reader = "{who.name} {who.last_read}"
    file.add("{tick * 40} q 0 {old_newest else newest} {old_oldest else oldest} {reader}\n")
    true_line = "{tick * 40} q 0 {newest} {oldest} {reader}\n"
    elsewhere = "{tick * 40} other 0 1 1 {reader}\n"
    true_newest.add(if old_newest is none { true_line } else { elsewhere })
    true_oldest.add(if old_oldest is none { true_line } else { elsewhere })

    (got, want) = (stream_of(:dated, file), stream_of(:dated, true_newest))
    expect (got.sample.newest, got.next_written, got.outlook)
      == (want.sample.newest, want.next_written, want.outlook)

    (warned, due) = (stream_of(:at_risk, file), stream_of(:at_risk, true_oldest))
    expect (warned.sample.oldest, warned.loss_in) == (due.sample.oldest, due.loss_in)
  }
}

// `quiet` is no longer reported, so it's set against the numbers that are believed.
test "a stream's number falls just when a reader's own does" (lines: List<(Wait, UpTo9, UpTo9)>) {
  var monitor = monitor_of("0 q 0 5 2 quiet -1"), believed = [5, 2]
  var own_last = Map<Int, [Int; 2]>()
  for index, (reader, newest, kept) in lines.first_items(30) {
    numbers = [newest, max(newest + 1 - kept, 0)]
    for which, number in numbers {
      has_fallen = own_last.get(reader) is some(last) and number < last[which]
      if has_fallen or number > believed[which] { believed[which] = number }
    }

    own_last[reader] = numbers
    monitor.add_line(stamped("{200 + index} q 0 {numbers[0]} {numbers[1]} r{reader} 0"), at(999))
    sample = monitor.standings()[0].streams[0].sample
    expect sample.newest == believed[0]
    expect sample.oldest == min(believed[1], believed[0] + 1)
  }
}

// The file is compared with one in which `echo` sends its stray lines to another stream.
test "once a stray low number is taken back, it changes nothing that's shown for another reader" (
  events: List<Event>,
) {
  var seconds = 0, newest = 5050, oldest = 900
  var file = Who.all.map(who => "0 q 0 5050 900 {who.name} {who.last_read}\n").join("")
  var twin = copy file
  for Event { wait, kind } in events.first_items(12) {
    seconds += wait * 20
    var both = "{seconds} q 0 {newest} {oldest} echo 9000\n"
    match kind {
      :grows(written, discarded, is_dated) => {
        (newest, oldest) = (newest + written * 10, oldest + discarded * 10)
        reader = if is_dated { "dated 5010" } else { "at_risk 2000" }
        both = "{seconds} q 0 {newest} {oldest} {reader}\n"
      }
      :shrinks(cut, restored) => {
        (newest, oldest) = (newest - cut * 5, oldest - restored * 5)
        both.add("{seconds} q 0 {newest} {oldest} echo 9000\n")
      }
      :strays(drops, has_late_line) => {
        file.add(both)
        twin.add(both)
        late_line = "{seconds + 1} q 0 {newest} {oldest} at_risk 2000\n"
        seconds += 2

        var low_newest = newest, low_oldest = oldest
        for (pause, newest_drop, oldest_drop) in drops.first_items(3) {
          seconds += pause * 20
          low_newest = max(low_newest - 1 - newest_drop.pow(4), -1)
          low_oldest = (low_oldest - 1 - oldest_drop.pow(3)).clamp(0, low_newest + 1)
          file.add("{seconds} q 0 {low_newest} {low_oldest} echo 9000\n")
          twin.add("{seconds} other 0 1 1 echo 1\n")
        }

        both = if has_late_line { late_line } else { "" }
        both.add("{seconds} q 0 {newest} {oldest} dated 5010\n")
      }
    }

    file.add(both)
    twin.add(both)
    expect monitor_of(file, "10m").standings()[..2] == monitor_of(twin, "10m").standings()[..2]
  }
}

test "a dead reader's old newest number doesn't make a stalled reader look healthy" {
  rows = rows_after(
    "n",
    """
      09:00:00 orders 0 1000 0 billing 1000
      09:00:00 orders 0 1000 0 audit   1000
      09:00:10 orders 0 2000 0 billing 1499
      09:30:00 orders 0 9000 0 billing 1499
      09:30:05 orders 0 1000 0 audit   1000
      09:30:10 orders 0 9100 0 billing 1499
      """,
  )
  expect rows == ["▸ audit 0s 0 caught up", "▸ billing 30m 05s 7,601 stalled"]
}

test "an old oldest number doesn't take away another reader's warning" {
  rows = rows_after(
    "",
    """
      09:00:00 orders 0 5000 0   billing 2999
      09:00:00 orders 0 5000 0   audit   5000
      09:01:00 orders 0 5600 600 billing 2999
      09:01:05 orders 0 5650 0   audit   5650
      """,
  )
  expect rows[0] == "▸ billing ~4m 20s 2,601 stalled in 4m 00s"
}

test "an old number doesn't hide the backlog of a reader that's no longer reported" {
  rows = rows_after("", mailer_stops + "\n09:05:05 orders 0 1000 0 audit 1000")
  expect rows[0] == "▸ mailer 5m 04s 3,000 no reports"
}

test "the lower of two numbers with the same time doesn't hide an unreported reader's backlog" {
  rows = rows_after("", mailer_stops + "\n09:05:00 orders 0 1000 0 audit 1000")
  expect rows[0].starts_with("▸ mailer ") and rows[0].ends_with(" 3,000 no reports")
}

test "a stream is made anew when a reader's own number falls" {
  rows = rows_after(
    "",
    """
      09:00:00 orders 0 1000 0 billing 1000
      09:00:00 orders 0 1000 0 audit   1000
      09:10:00 orders 0 0    0 audit   0
      09:10:10 orders 0 100  0 audit   100
      09:10:30 orders 0 300  0 billing 49
      """,
  )
  expect rows[0] == "▸ billing 25s 251 measuring rewound"
}

test "a stray newest number doesn't make a dead reader look healthy" {
  before = """
    09:00:00 orders 0 0      0 export  0
    09:00:00 orders 0 0      0 billing 0
    09:00:10 orders 0 1000   0 export  499
    09:58:10 orders 0 349000 0 export  499
    09:58:10 orders 0 349000 0 billing 349000
    """
  stray = "\n09:58:15 orders 0 -1 0 billing -1"
  after = "\n09:58:20 orders 0 350000 0 export 499"
  export = "▸ export 58m 15s 349,501 stalled in 1m 45s"
  expect rows_after("", before + after, "1h")[0] == export
  expect rows_after("", before + stray + after, "1h")
    == [export, "▸ billing 0s 0 caught up rewound"]
}

test "a stray oldest number raises no false alarm, though it comes twice" {
  rows = rows_after(
    "",
    """
      09:00:00 orders 0 5000 1000 billing 2999
      09:00:00 orders 0 5000 1000 audit   5000
      09:01:00 orders 0 5600 1600 billing 2999
      09:01:10 orders 0 5700 0    audit   5700
      09:01:20 orders 0 5800 0    audit   5800
      09:01:30 orders 0 5900 1900 billing 2999
      """,
  )
  expect rows[0] == "▸ billing ~4m 50s 2,901 stalled in 1m 50s"
}

test "a stream that's made anew gets new dates, though it later passes its old number" {
  rows = rows_after(
    "",
    """
      09:00:00 orders 0 1000 0 billing 1000
      09:10:00 orders 0 0    0 billing 0
      09:10:10 orders 0 100  0 billing 49
      09:10:30 orders 0 1200 0 billing 49
      """,
  )
  expect rows == ["▸ billing 25s 1,151 losing ground rewound"]
}

test "a stray number is taken back, and the real cut before it isn't" {
  lines = """
    09:00:00 orders 0 1000 0 billing 1000
    09:00:00 orders 0 1000 0 search  1000
    09:00:10 orders 0 2000 0 billing 1499
    09:10:00 orders 0 3000 0 search  3000
    09:10:10 orders 0 2500 0 search  2500
    09:10:20 orders 0 -1   0 search  -1
    09:10:30 orders 0 2600 0 billing 1499
    """
  expect rows_after("", lines)
    == ["▸ billing 10m 25s 1,101 stalled", "▸ search 0s 0 caught up rewound"]
}
