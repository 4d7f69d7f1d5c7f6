// Rules about a timeline that take more than one call to state. The program runs none of this.
part of timeline

// What a timeline is once `mark` is recorded, for claims that can't call `record` themselves.
pub fn updated(take timeline: Timeline, mark: Mark) -> Timeline {
  timeline.record(mark)
  timeline
}

// The same, for `record_change`.
pub fn changed(take timeline: Timeline, mark: Mark, window: Duration) -> Timeline {
  timeline.record_change(mark, window)
  timeline
}

// **A message is dated between the reports without it and those with it, give or take 1/64 of their
// age.** That's for any number of reports in any order, of a stream that's never cut short.
pub fn timeline_after(reports: [Mark]) -> Timeline {
  require not reports.is_empty()
  proved require every one in reports {
    every other in reports { agree(one, other) }
  }

  claim every report in reports {
    every message: Int {
      if result.written(message) is some(written) {
        is_true_to(report, message, written.time(), result.latest().time)
      }
    }
  }

  var timeline = Timeline.new(reports[0])
  for at, report in reports {
    invariant every mark in timeline.marks { reports.has(mark) }

    // Errors don't pile up, since a gap is measured whole each time that it's widened.
    invariant every i in 0..at { is_precise_at(timeline.marks, reports[i]) }

    timeline.record(report)
  }

  prove every report in reports {
    every message: Int {
      if timeline.written(message) is some(written) {
        is_true_to(report, message, written.time(), timeline.latest().time)
      }
    }
  } by {
    date_is_true(timeline, report, message)
  }

  timeline
}

spec fn is_true_to(report: Mark, message: Int, date: Moment, now: Moment) -> Bool {
  error = if report.number < message { report.time - date } else { date - report.time }
  error * 64 <= now - report.time
}

proof fn date_is_true(timeline: Timeline, report: Mark, message: Int) {
  require is_precise_at(timeline.marks, report)
  require every mark in timeline.marks { agree(report, mark) }
  require Int.min_value() <= message <= Int.max_value()
  claim if timeline.written(message) is some(written) {
    is_true_to(report, message, written.time(), timeline.latest().time)
  }
}
