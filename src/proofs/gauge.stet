// Rules about a gauge that take more than one call to state. The program runs none of this.
part of gauge

// What a gauge is once `mark` is recorded, for claims that can't call `record` themselves.
pub fn updated<L: Log>(take gauge: Gauge<L>, mark: Mark, own_last: Number?) -> Gauge<L> {
  gauge.record(mark, own_last)
  gauge
}

// **A stray low number that's taken back leaves no trace.** Each of `strays` has its reader's last
// number beside it, and the first is that reader's own fall. However many there are, the gauge ends
// up as if `back` alone had come.
pub fn after_strays<L: Log>(
  take gauge: Gauge<L>,
  strays: [(Mark, Number?)],
  back: Mark,
) -> Gauge<L> {
  proved require gauge.falls.is_empty() and sink_and_return(strays, gauge.belief.latest, back)

  claim result.belief.latest == back and result.falls.is_empty()
  claim result.belief.timeline() == with_mark((old gauge).belief.log, back)

  spec first = gauge.belief
  for at, (mark, own_last) in strays {
    invariant gauge.before_falls() == first and gauge.falls.is_empty() == (at == 0)
    invariant every fall in gauge.falls {
      gauge.belief.latest.number < fall.from.number <= first.latest.number
    }

    invariant if gauge.falls.last() is some(fall) {
      strays[at - 1].0.number <= gauge.belief.latest.number == fall.to.number
        and gauge.belief.latest.time < back.time
    }

    gauge.record(mark, own_last)
  }

  gauge.record(back, none)
  gauge
}

spec fn sink_and_return(strays: [(Mark, Number?)], start: Mark, back: Mark) -> Bool {
  (first, own_last) = strays.first() else return false
  own_last is some(last)
    and first.number < min(last, start.number)
    and back.number >= start.number
    and every at, (mark, _) in strays {
      previous = strays.get(at - 1)?.0 else start
      start.time < mark.time < back.time
        and previous.time <= mark.time
        and mark.number <= previous.number
    }
}
