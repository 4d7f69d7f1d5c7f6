// Rules about a gauge that take more than one call to state. The program runs none of this.
part of gauge

// What a gauge is once `mark` is recorded, for claims that can't call `record` themselves.
pub fn updated(take known: Gauge?, mark: Mark, own_last: Number?, keeps: Keeps) -> Gauge {
  var gauge = known else return Gauge.new(mark)
  gauge.record(mark, own_last, keeps)
  gauge
}

// The same, for a belief.
fn believed(take belief: Belief, mark: Mark, is_own_fall: Bool, keeps: Keeps) -> Belief {
  belief.record(mark, is_own_fall, keeps)
  belief
}

fn with_mark(earlier: Timeline, mark: Mark, keeps: Keeps) -> Timeline {
  match keeps {
    :reports => timeline.updated(earlier, mark)
    :changes(window) => timeline.changed(earlier, mark, window)
  }
}

// **A stray low number that's taken back leaves no trace.** Each of `strays` has its reader's last
// number beside it, and the first is that reader's own fall. However many there are, the gauge ends
// up as if `back` alone had come.
pub fn after_strays(
  take gauge: Gauge,
  strays: [(Mark, Number?)],
  back: Mark,
  keeps: Keeps,
) -> Gauge {
  proved require gauge.falls.is_empty() and sink_and_return(strays, gauge.belief.latest, back)

  claim result.belief.latest == back and result.falls.is_empty()
  claim result.belief.timeline == with_mark((old gauge).belief.timeline, back, keeps)

  spec first = gauge.belief
  for at, (mark, own_last) in strays {
    invariant gauge.before_falls() == first and gauge.falls.is_empty() == (at == 0)
    invariant every fall in gauge.falls {
      gauge.belief.latest.number < fall.from.number <= first.latest.number
    }

    invariant if gauge.falls.last() is some(fall) {
      strays[at - 1].0.number <= gauge.belief.latest.number == fall.to.number
        and gauge.belief.latest.time < back.time
    }

    gauge.record(mark, own_last, keeps)
  }

  gauge.record(back, none, keeps)
  gauge
}

spec fn sink_and_return(strays: [(Mark, Number?)], start: Mark, back: Mark) -> Bool {
  (first, own_last) = strays.first() else return false
  own_last is some(last)
    and first.number < min(last, start.number)
    and back.number >= start.number
    and every at, (mark, _) in strays {
      previous = strays.get(at - 1)?.0 else start
      start.time < mark.time < back.time
        and previous.time <= mark.time
        and mark.number <= previous.number
    }
}
