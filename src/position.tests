import ./helpers { UpTo9, at, speed_of }
import ./samples { stray_report }
import ./screens { counts_on, rows_after, screen_after }

const window = 1m

fn sample(seconds: Int, newest: Number, last_read: Number, oldest: Number = 0) -> Sample {
  Sample { time: at(seconds), newest, oldest, last_read }
}

fn after(samples: [Sample]) -> Position {
  var position = Position.new(samples[0])
  for next in samples[1..] { position.record(next, window) }
  position
}

fn moved_on(samples: [Sample], wait: Int, written: Int, read: Int) -> Sample {
  last = samples[samples.size - 1]
  sample(last.time.seconds() + wait, last.newest + written, last.last_read + read)
}

test "a speed takes two reports at different times" {
  expect after([sample(0, 100, 0)]).speed(window) is none
  expect after([sample(0, 100, 0), sample(0, 110, 5)]).speed(window) is none
  expect after([sample(0, 100, 0), sample(10, 150, 80)]).speed(window)
    == speed_of(read: 80, written: 50, span: 10s)
}

test "only the last minute counts toward a speed, unless reports are further apart" {
  position =
    after([sample(0, 0, 0), sample(30, 900, 900), sample(60, 910, 905), sample(90, 920, 906)])
  expect position.speed(window) == speed_of(read: 6, written: 20, span: 60s)
  expect after([sample(0, 0, 0), sample(600, 70, 60)]).speed(window)
    == speed_of(read: 60, written: 70, span: 600s)
}

test "a rewind is labeled, and the speed of reading comes from the steps around it" {
  position = after([
    sample(0, 1000, 500),
    sample(10, 1010, 600),
    sample(20, 1999, 100),
    sample(30, 2009, 200),
  ])
  expect position.rewind == Rewind { time: at(20), from: 600, to: 100, furthest: 600 }
  expect position.speed(window)
    == Speed { reading: Flow.over(200, 20s), writing: Flow.over(1009, 30s) }
}

test "a reader that does nothing but rewind has no speed" {
  expect after([sample(0, 99, 0), sample(10, 99, 90), sample(40, 99, 80), sample(70, 99, 70)])
      .speed(window)
    is none
}

test "a rewind's label stays for a minute, and for as long as the reader is rereading" {
  start = [sample(0, 1000, 600), sample(10, 1000, 100)]
  expect after(start + [sample(69, 1000, 900)]).rewind is not none
  expect after(start + [sample(70, 1000, 600)]).rewind is none
  expect after(start + [sample(9000, 1000, 599)]).rewind is not none
}

test "a second rewind doesn't end the label while the first is still being reread" {
  start = [
    sample(0, 1000, 600),
    sample(10, 1000, 100),
    sample(20, 1000, 150),
    sample(30, 1000, 120),
  ]
  expect after(start + [sample(9000, 1000, each(149, 150, 599))]).rewind is not none
  expect after(start + [sample(9000, 1000, 600)]).rewind is none
}

test "a stream that's made anew gives no speed, and leaves nothing to reread" {
  expect after([sample(0, 1000, 5), sample(10, 20, 10)]).speed(window) is none
  expect after([sample(0, 1000, 900), sample(10, 20, 10), sample(70, 30, 25)]).rewind is none
}

test "passing a reader's old place in a stream that was made anew counts as reading" {
  expect after([sample(0, 1000, 900), sample(10, 20, 10), sample(20, 2000, 950)]).speed(window)
    == speed_of(read: 940, written: 1980, span: 10s)
}

test "a jump over discarded messages is labeled, and isn't reading" {
  start = [sample(0, 9000, 99, oldest: 5000), sample(10, 9010, 5029, oldest: 5000)]
  expect after(start).skip?.messages == 4900
  expect after(start).speed(window) == speed_of(read: 30, written: 10, span: 10s)
  expect after(start + [sample(70, 9010, 6000, oldest: 5000)]).skip is none
}

test "old steps are dropped" {
  expect after(List.filled_by(5000, second => sample(second, second, second))).steps.size <= 122
}

test "the speed is what a plain count gives" (moves: List<(u8, u8, i8)>) {
  var samples: List<Sample> = [sample(0, 100_000, 100_000)]
  for (wait, written, moved) in moves {
    last = samples[samples.size - 1]
    samples.push(
      sample(last.time.seconds() + wait % 80, last.newest + written, last.last_read + moved)
    )
  }

  // The window's steps: the seconds, the messages written, and those read if that's known.
  var steps = List<(Int, Int, Int?)>()
  end = samples[samples.size - 1].time
  for index, (wait, more, moved) in moves {
    // It undoes a rewind if it's the first step since then to reach the place that was left.
    is_undoing = List.filled_by(index, n => n).any(earlier => {
      place = samples[earlier].last_read
      samples[earlier + 1..=index].all(since => since.last_read < place)
        and place <= samples[index + 1].last_read
    })

    if end - samples[index + 1].time < 1m {
      steps.push((wait % 80, more, if moved < 0 or is_undoing { none } else { Int(moved) }))
    }
  }

  if steps.first() is some(first)
      and first.0 > 60
      and steps[1..].any(step => step.0 > 0 and step.2 is not none) {
    steps.remove(0)
  }

  read = steps.filter(step => step.2 is not none)
  (seconds, written) = (read.sum(step => step.0), read.sum(step => step.1))
  (all_seconds, all_written) = (steps.sum(step => step.0), steps.sum(step => step.1))
  consumed = read.sum(step => step.2 else 0)
  expect after(samples).speed(window)
    == if seconds == 0 {
      none
    } else if all_written * seconds > written * all_seconds {
      Speed {
        reading: Flow.over(consumed, 1s * seconds),
        writing: Flow.over(all_written, 1s * all_seconds),
      }
    } else {
      speed_of(read: consumed, written: written, span: 1s * seconds)
    }
}

test "a run of reports that fills the window gives the speed from the one before it" {
  start = after([sample(0, 0, 0), sample(30, 900, 900)])
  reports = [sample(60, 910, 905), sample(90, 920, 906)]
  expect speed_over_window(start, reports, window) == speed_of(read: 6, written: 20, span: 60s)
}

test "a reader that keeps rewinding on its way back is still labeled" {
  reports = [
    sample(10, 1000, 100),
    sample(900, 1000, 300),
    sample(910, 1010, 5),
    sample(9000, 1020, 599),
  ]
  expect label_while_rereading(after([sample(0, 1000, 600)]), reports, window)?.from == 300
}

// The reader really reads up to 9 messages in each step. It may start ahead of the newest number,
// and may really go back once, by too far to be done with rereading. A line that strays gives any
// place before the last true one that was reported.
test "stray reports never make a reader look faster than it is" (
  is_ahead: Bool,
  goes_back: Bool,
  moves: List<(UpTo9, UpTo9, u8?)>,
) {
  newest = if is_ahead { 900 } else { 9000 }
  var position = after([sample(0, newest, 1000)]), seconds = 0, place = 1000
  if goes_back {
    place = 500
    position.record(sample(0, newest, place), window)
  }

  var last_true = place, stray = 0
  for (wait, read, strays) in moves.first_items(30) {
    seconds += wait * 10
    place += read
    if strays is some(back) {
      // Strays that rise can't be told from rereading, so those in a row stay or fall.
      stray = if position.latest.last_read == last_true {
        last_true - 1 - back
      } else {
        max(stray - back, -1)
      }
    } else {
      last_true = place
    }

    position.record(sample(seconds, newest, if strays is none { place } else { stray }), window)
    expect position.steps.all(step => (step.consumed else 0) <= 9)
  }
}

test "the jump that undoes a rewind is left out of the reading, however long after it comes" {
  start = after([sample(0, 1000, 500), sample(10, 1000, 600)])
  reports = [sample(20, 1000, 100), sample(900, 1010, 300)]
  (_, undone) = around_undoing(start, reports, sample(910, 1020, each(600, 601)), window)
  expect undone.speed(window)
    == Speed { reading: Flow.over(200, 880s), writing: Flow.over(20, 890s) }
}

// Each step is a wait, and the messages written and read in it.
test "once there's a speed since a gap in the reports, nothing before that changes it" (
  before: List<(u8, u8, u8)>,
  gap: (u16, u16, u16),
  since: List<(u8, u8, u8)>,
) {
  var samples: List<Sample> = [sample(0, 100_000, 1000)]
  for (wait, written, read) in before.first_items(5) {
    samples.push(moved_on(samples, wait, written, read))
  }

  samples.push(moved_on(samples, 61 + gap.0, gap.1, gap.2))
  gap_end = samples.size - 1
  for (wait, written, read) in since.first_items(8) {
    samples.push(moved_on(samples, wait % 40, written, read))
    if after(samples[gap_end..]).speed(window) is some(fresh) {
      expect after(samples).speed(window) == fresh
    }
  }
}

test "a step of exactly a window still counts, and a longer one does until time moves on" {
  expect after([sample(0, 0, 0), sample(60, 70, 60), sample(70, 75, 61)]).speed(window)
    == speed_of(read: 61, written: 75, span: 70s)

  gap = [sample(0, 0, 0), sample(61, 70, 60)]
  expect after(gap + [sample(61, 75, 61)]).speed(window)
    == speed_of(read: 61, written: 75, span: 61s)
  expect after(gap + [sample(62, 75, 61)]).speed(window) == speed_of(read: 1, written: 5, span: 1s)
}

test "a stray report gives no catch-up time to a reader that's losing ground" {
  lines = stray_report + "\n09:00:30 orders 0 13000 0 billing 7400"
  expect rows_after("", lines) == ["▸ billing ~55s 5,600 losing ground rewound"]
  expect screen_after("", lines).contains("Reading 80/s against 100/s written.")
}

test "two stray reports give no catch-up time to a reader that's losing ground" {
  lines =
    stray_report + "\n09:00:30 orders 0 13000 0 billing -1\n09:00:40 orders 0 14000 0 billing 8200"
  expect rows_after("", lines) == ["▸ billing ~57s 5,800 losing ground rewound"]
  expect screen_after("", lines).contains("Reading 40/s against 100/s written.")
}

test "real rereading counts as speed" {
  rows = rows_after(
    "",
    """
      09:00:00 orders 0 10000 0 billing 9000
      09:00:10 orders 0 11000 0 billing 1000
      09:00:20 orders 0 12000 0 billing 4000
      """,
  )
  expect rows == ["▸ billing ~1m 19s 8,000 in 40s rewound"]
}

test "after a gap in the reports, a stalled reader has a warning and no catch-up time" {
  gap = """
    09:00:00 orders 0 100000 0     billing 0
    10:00:00 orders 0 136000 36000 billing 36550
    """
  lines = gap + """

    10:00:25 orders 0 136250 36250 billing 36550
    10:00:50 orders 0 136500 36500 billing 36550
    """
  expect rows_after("", gap) == ["▸ billing ~2h 45m 99,450 in 7d 12h"]
  expect rows_after("", lines) == ["▸ billing ~2h 46m 99,950 stalled in 5s"]
  expect screen_after("", lines).contains("Reading 0/s against 10/s written.")
}

test "a gap in the reports still counts while the only later step is a rewind" {
  rewound = """
    09:00:00 orders 0 10000 0 billing 1000
    09:10:00 orders 0 16000 0 billing 13000
    09:10:10 orders 0 16100 0 billing 12900
    """
  expect rows_after("", rewound) == ["▸ billing 5m 19s 3,200 in 5m 20s rewound"]
  expect screen_after("", rewound).contains("Reading 20/s against 10/s written.")

  reading = rewound + "\n09:10:20 orders 0 16200 0 billing 12950"
  expect rows_after("", reading) == ["▸ billing 5m 24s 3,250 losing ground rewound"]
  expect screen_after("", reading).contains("Reading 5/s against 10/s written.")
}

test "a burst of writing as rereading ends is counted" {
  lines = """
    09:00:00 orders 0 10000  0 billing 1000
    09:00:10 orders 0 10100  0 billing 0
    09:01:00 orders 0 10600  0 billing 900
    09:01:10 orders 0 110600 0 billing 1080
    """
  expect rows_after("", lines) == ["▸ billing ~1m 16s 109,520 losing ground"]
  expect screen_after("", lines).contains("Reading 18/s against 1,675/s written.")
  expect counts_on(screen_after("", lines)) == "1 reader   1 falling behind"
}

test "a burst of writing in a rewind's own step is counted, and a lull there isn't" {
  start = "09:00:00 orders 0 10000 0 billing 9000\n09:00:10 orders 0 10100 0 billing 9300\n"
  lull = start + "09:00:20 orders 0 10100 0 billing 9299"
  expect rows_after("", lull)[0].ends_with(" 801 in 41s rewound")
  expect screen_after("", lull).contains("Reading 30/s against 10/s written.")

  burst = start + "09:00:20 orders 0 110100 0 billing 9299"
  expect rows_after("", burst) == ["▸ billing ~20s 100,801 losing ground rewound"]
  expect screen_after("", burst).contains("Reading 30/s against 5,005/s written.")
}
