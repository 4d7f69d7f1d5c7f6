// These tests go from the lines of a file to the words on the screen.
import io
import system { FakeDisk }
import ./details
import ./helpers { UpTo2, app_following, append, at, monitor_of, stamped, tuning_of }
import ./reader_standing { ReaderStanding }
import ./wording

with Fs, Disk, FileInfo, FileControl = FakeDisk.new()

type Small = Int where 0 <= it <= 40

// What happens in one stream in ten seconds. `back` makes `moved` a rewind.
data Turn { written: Small, discarded: Small, moved: Small, back: Small }

data Truth { newest: Int = 5000, oldest: Int = 4000, last_read: Int = 4300 }

fn Truth.advance(edit self, turn: Turn) {
  @newest += turn.written
  @oldest = min(@oldest + turn.discarded, @newest + 1)
  @last_read = if turn.back == 7 {
    max(@last_read - turn.moved, 0)
  } else {
    min(@last_read + turn.moved * 2, @newest)
  }
}

fn report_all(edit monitor: Monitor, seconds: Int, streams: [Truth]) {
  for number, s in streams {
    monitor.add_line(
      stamped("{seconds} q {number} {s.newest} {s.oldest} r {s.last_read}"),
      at(seconds),
    )
  }
}

test "the screen agrees with a simulated queue" (rounds: List<[Turn; 3]>) {
  var monitor = Monitor.new(Tuning {}), streams = [Truth {}; 3]
  var backlogs: List<Int> = [2100], last_rewind = -99
  report_all(edit monitor, 0, streams)
  for index, turns in rounds.first_items(40) {
    round = index + 1
    for number, turn in turns {
      before = streams[number].last_read
      streams[number].advance(turn)
      if streams[number].last_read < before { last_rewind = round }
    }

    report_all(edit monitor, round * 10, streams)
    backlogs.push(streams.sum(s => s.newest - s.last_read))
    reader = monitor.standings()[0]
    expect wording.count(reader.backlog) == backlogs[round].with_commas()
    expect wording.data_loss(reader).ends_with("lost")
      == streams.any(s => s.last_read + 1 < s.oldest)
    if round - last_rewind < 6 {
      expect wording.note(reader) == "rewound"
    } else if backlogs[round] >= backlogs[max(round - 6, 0)] {
      expect not wording.catch_up(reader).starts_with("in ")
    }
  }
}

// Reports a stream with steady speeds, and returns the second at which `has_happened` first holds,
// along with the reader's standing a minute in.
fn run_steadily(turn: Turn, has_happened: fn(Truth) -> Bool) -> (Int?, ReaderStanding) {
  var monitor = Monitor.new(Tuning {}), truth = Truth {}
  for round in 0..=6 {
    if round > 0 { truth.advance(turn) }
    report_all(edit monitor, round * 10, [truth])
  }

  for round in 1..1000 {
    truth.advance(turn)
    if has_happened(truth) { return (round * 10, monitor.standings()[0]) }
  }

  (none, monitor.standings()[0])
}

test "at steady speeds, the reader catches up in the report that was forecast" {
  turn = Turn { written: each(0, 7, 29), discarded: 0, moved: each(15, 22, 40), back: 0 }
  (happened, reader) = run_steadily(turn, truth => truth.last_read == truth.newest)
  expect reader.outlook is :catching_up(wait) and happened == wait.round_up(10s).seconds()
}

test "at steady speeds, the first loss comes in the report that was forecast" {
  turn = Turn { written: 40, discarded: each(21, 33, 40), moved: each(0, 4, 10), back: 0 }
  (happened, reader) = run_steadily(turn, truth => truth.last_read + 1 < truth.oldest)
  expect reader.loss_in is some(wait) and happened == wait.round_down(10s).seconds() + 10
}

table Extreme | value: Int {
  lowest      | -1
  zero        | 0
  small       | 5
  large       | 1 << 40
  highest     | 9_223_372_036_854_775_806
}

table When  | stamp: Str {
  first_day | "0000-01-01T00:00:00Z"
  epoch     | "1970-01-01T00:00:00Z"
  just_then | "1970-01-01T00:00:00.000001Z"
  soon      | "1970-01-01T00:00:30Z"
  later     | "1970-01-01T00:02:00Z"
  last_day  | "9999-12-31T23:59:59Z"
}

const after_last_day = at(300_000_000_000)  // In the year 11476

test "no numbers or times make the board or its words panic" (
  lines: List<(When, UpTo2, Bool, [Extreme; 3])>,
) {
  var monitor = Monitor.new(Tuning {}), board = Board.new()
  for (when, stream, is_first, [a, b, c]) in lines.first_items(30) {
    line =
      "{when.stamp} q {stream} {max(a.value, b.value)} {min(a.value, b.value)} {is_first} {c.value}"
    monitor.add_line(line, after_last_day) catch :out_of_order { continue }
    board.update(monitor.standings())
    board.toggle_all_unfolded()
    for row in board.rows {
      _ = [
        wording.lag(row.standing),
        wording.catch_up(row.standing),
        wording.data_loss(row.standing),
      ]
      expect details.lines(row.standing, 80).size == 4 and row.standing.lag >= 0s
    }
  }
}

table Kept | stated: Str {
  instant  | "1us"
  minute   | "1m"
  week     | "7d"
  ages     | "10000y"
  longest  | "13000000d"
}

test "no retention causes a panic, and there's advice just when there's an expiry forecast" (
  kept: Kept,
  lines: List<(When, UpTo2, [Extreme; 3])>,
) {
  var monitor = Monitor.new(tuning_of(kept.stated))
  for (when, stream, [a, b, c]) in lines.first_items(30) {
    line = "{when.stamp} q {stream} {max(a.value, b.value)} {min(a.value, b.value)} r {c.value}"
    monitor.add_line(line, after_last_day) catch :out_of_order { continue }
    reader = monitor.standings()[0]
    expect details.lines(reader, 80).any(sentence => sentence.contains(" keeps "))
      == reader.streams.any(its => its.expiry_in is not none)
  }
}

type Who = ann | bo | cy

fn fixed_cells(reader: ReaderStanding) -> Text {
  "{wording.lag(reader)}|{reader.backlog}|{wording.catch_up(reader)}|{wording.note(reader)}|{reader.lost}"
}

// Three readers share three queues. Their lines come at uneven times, so some go unreported.
test "a retention only adds warnings, and warns every reader that's further behind than it" (
  steps: List<(Who, UpTo2, Small, Turn)>,
  kept: [Small; 2],
) {
  var file = "", seconds = 0, queues = [Truth {}; 3], places = [[4300; 3], [4990; 3], [5000; 3]]
  for (who, queue, wait, turn) in steps.first_items(40) {
    seconds += wait
    edit truth = queues[queue]
    truth.last_read = places[Int(who)][queue]
    truth.advance(turn)
    places[Int(who)][queue] = truth.last_read
    file.add("{seconds} q{queue} 0 {truth.newest} {truth.oldest} {who.name} {truth.last_read}\n")
  }

  (named, others) = (1s + 5s * kept[0], 1s + 1m * kept[1])
  var plain = Board.new(), stated = Board.new()
  plain.update(monitor_of(file).standings())
  stated.update(monitor_of(file, "q0={named} {others}").standings())
  expect stated.readers.map(reader => wording.data_loss(reader) == "").is_sorted()

  plain.toggle_all_unfolded()
  stated.toggle_all_unfolded()
  plain.sort(:name)
  stated.sort(:name)
  expect stated.rows.size == plain.rows.size
  for index, row in stated.rows {
    (before, after) = (plain.rows[index].standing, row.standing)
    expect fixed_cells(after) == fixed_cells(before)
    if before.loss_in is some(was) { expect after.loss_in is some(time) and time <= was }
    if after.streams.any(its => its.lag() > if its.id.queue == "q0" { named } else { others }) {
      expect wording.data_loss(after)
        == if after.lost > 0 { wording.data_loss(before) } else { "any moment" }
    }
  }
}

// Each of these would change the reader's figures, or add a reader, if it counted.
table Damage   | line: Str {
  cut_short    | "1970-01-01T00:16:00Z q 0 99999 1 r"
  run_together | "1970-01-01T00:16:00Z q 0 99999 1 r 71970-01-01T00:16:01Z q 0 99999 1 r 8"
  no_start     | "70-01-01T00:16:00Z q 0 99999 1 r 7"
  bad_number   | "1970-01-01T00:16:00Z q 0 99999 1 other 7x"
  bad_oldest   | "1970-01-01T00:16:00Z q 0 5 99999 r 7"
  too_old      | "1969-12-31T23:59:59Z q 0 99999 1 r 7"
  too_new      | "1970-01-02T00:00:00Z q 0 99999 1 other 7"
}

type Entry = report(Turn) | damaged(Damage) | blank | comment

test "the board is as if only the whole, sound lines had been written" (
  entries: List<(Entry, u8)>,
) {
  var sound = "0 q 0 5000 4000 r 4300", truth = Truth {}, damaged = 0
  var (app, follower) = app_following("{stamped(sound)}\n")
  for index, (entry, cut) in entries.first_items(30) {
    if entry is :report(turn) { truth.advance(turn) }
    fields = "{index * 10} q 0 {truth.newest} {truth.oldest} r {truth.last_read}"
    line: Text = match entry {
      :report(_) => stamped(fields)
      :damaged(damage) => damage.line
      :blank => ""
      :comment => "# {stamped(fields)}"
    }

    // It's cut from the end, where what's left most often looks like a whole line.
    split = line.size - cut % (line.size + 1)
    append(line[..split])
    app.poll(edit follower, at(1000))
    expect app.board.readers == monitor_of(sound).standings()

    append("{line[split..]}\n")
    if entry is :report(_) { sound.add("\n{fields}") }
    if entry is :damaged(_) { damaged += 1 }
    app.poll(edit follower, at(1000))
    expect app.board.readers == monitor_of(sound).standings()
    expect (app.ignored?.total else 0) == damaged
  }
}

test "the last lines of a file that has gone missing are shown" {
  var (app, follower) = app_following("{stamped("0 q 0 90 1 r 5")}\n")
  io.remove("log")
  app.poll(edit follower, at(0))
  expect app.trouble is not none and app.board.readers.map(reader => reader.backlog) == [85]
}

test "readers are shown before all of a long file has been read" {
  var (app, follower) =
    app_following("{stamped("0 q 0 90 1 r 5")}\n" + "#{"x".repeat(99_999)}\n".repeat(200))
  app.poll(edit follower, at(0))
  expect app.has_more and app.board.readers.size == 1
}

test "a queue is unknown only once the file is read, and stays so while more is" {
  padding = "#{"x".repeat(99_999)}\n".repeat(200)
  var (app, follower) =
    app_following("{padding}{stamped("0 last 0 90 1 r 5")}\n", "last=1h typo=1h")
  while app.has_more {
    expect app.unknown_queue() is none
    app.poll(edit follower, at(0))
  }

  expect app.unknown_queue() == "typo"
  append(padding)
  app.poll(edit follower, at(0))
  expect app.has_more and app.unknown_queue() == "typo"
}

test "a file that goes missing while it's being read still counts as read" {
  var (app, follower) = app_following("{stamped("0 q 0 90 1 r 5")}\n", "q=1h typo=1h")
  io.remove("log")
  app.poll(edit follower, at(0))
  expect app.trouble is not none and app.unknown_queue() == "typo"
}
