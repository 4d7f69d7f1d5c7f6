import ./helpers { at }

// Each pair is a time in seconds and a message number.
fn timeline_of(pairs: [(Int, Number)]) -> Timeline {
  marks = pairs.map(((seconds, number)) => Mark { time: at(seconds), number })
  var timeline = Timeline.new(marks[0])
  for mark in marks { timeline.record(mark) }
  timeline
}

test "a message is dated between the reports on either side of it" {
  timeline = timeline_of([(0, 100), (10, 200), (20, 1200)])
  expect timeline.written(150) == :measured(at(5))
  expect timeline.written(200) == :measured(at(10))
  expect timeline.written(300) == :measured(at(11))
  expect timeline.written(1201) is none
}

test "a quiet spell doesn't change the dates on either side of it" {
  timeline = timeline_of([(0, 0), (10, 10), (20, 10), (3600, 10), (3610, 20)])
  expect timeline.written(10) == :measured(at(10))
  expect timeline.written(11) == :measured(at(3601))
}

test "a message from before the first report is a guess" {
  expect timeline_of([(0, 1000), (10, 1100)]).written(400) == :guessed(at(-60))
  expect timeline_of([(0, 1000), (10, 1000)]).written(400) == :by_then(at(0))
  expect timeline_of([(0, 1000)]).written(1000) == :by_then(at(0))
}

test "a guess that's too old for a date is still in the past" {
  timeline = timeline_of([(0, 9_000_000_000_000_000_000), (3600, 9_000_000_000_000_000_001)])
  expect timeline.written(0) is some(:guessed(time)) and time < at(-100_000_000_000)
}

test "repeated marks add nothing, and those at one time go in order of number" {
  timeline = timeline_of([(0, 0), (10, 90), (10, 100), (10, 95), (10, 90), (10, 100)])
  expect timeline.marks.map(mark => mark.number) == [0, 90, 95, 100]
}

test "marks that all have one time give no speed to guess by" {
  expect timeline_of([(0, 1000), (0, 1100)]).written(400) == :by_then(at(0))
}

test "a history stays small if it all has one time" {
  var timeline = Timeline.new(Mark { time: at(0), number: 0 })
  for number in 0..20_000 { timeline.record(Mark { time: at(0), number }) }
  expect timeline.marks.size < 1200
}

test "a late mark goes in its place, unless it's at odds with its neighbors" {
  expect timeline_of([(2, 20), (10, 100), (5, 60), (5, 70), (5, 65), (0, 0)]).marks
    == timeline_of([(0, 0), (2, 20), (5, 60), (5, 65), (5, 70), (10, 100)]).marks
  expect timeline_of([(0, 20), (10, 100), (5, each(19, 101))]).marks
    == timeline_of([(0, 20), (10, 100)]).marks
}

test "a history stays small if it's all late" {
  var timeline = Timeline.new(Mark { time: at(20_000), number: 20_000 })
  for second in 0..20_000 { timeline.record(Mark { time: at(second), number: second }) }
  expect timeline.marks.size < 1200
}

test "numbers that are used again get new dates" {
  timeline = timeline_of([(0, 5000), (10, 6000), (20, 0), (30, 10_000)])
  expect timeline.written(5000) == :measured(at(25))
}

test "a long, uneven history stays small, and its ages are within 1/64 of the truth" {
  var timeline = Timeline.new(Mark { time: at(0), number: 0 }), newest: List<Int> = [0]
  end = 100_000
  for second in 1..=end {
    newest.push(newest[second - 1] + if second / 700 % 3 == 0 { 0 } else { second % 1000 + 1 })
    timeline.record(Mark { time: at(second), number: newest[second] })
  }

  expect timeline.marks.size < 1200
  for second in 1..=end {
    if newest[second] == newest[second - 1] { continue }
    expect timeline.written(newest[second]) is some(:measured(time))
      and (time - at(second)).abs() * 64 <= at(end) - at(second)
  }
}

test "reports in any order make the same timeline" {
  marks = timeline_of([(0, 0), (5, 70), (10, 100)]).marks
  expect timeline_after(marks.reversed()).marks == marks
}

type UpTo20 = Int where 0 <= it <= 20

test "a message is dated in the step that wrote it, however the stream grows and is cut" (
  first: UpTo20,
  later: List<UpTo20>,
) {
  var timeline = timeline_of([(0, first)])

  // For each message that the stream has, the number of the first report that had it.
  var arrivals = List.filled(first, 0)
  for index, newest in later.first_items(30) {
    timeline.record(Mark { time: at((index + 1) * 10), number: newest })
    arrivals.truncate(newest)
    arrivals.grow_to(newest, index + 1)
    for before, arrival in arrivals {
      written = timeline.written(before + 1) else panic("the stream has it")
      expect (written is :measured(_)) == (arrival > 0)
      if arrival > 0 {
        expect at(arrival * 10 - 10) <= written.time() <= at(arrival * 10)
      }
    }
  }
}
