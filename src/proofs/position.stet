// Rules about a position that take more than one call to state. The program runs none of this.
part of position

// **A rewind can't distort the speed.** However far back the reader goes, the estimate comes out
// the same. What was written meanwhile can change only the speed of writing.
pub proof fn rewinds_agree(position: Position, one: Sample, other: Sample, window: Duration) {
  require one.time == other.time and one.time >= position.latest.time and window > 0s
  require max(one.last_read, other.last_read) < position.latest.last_read

  spec first = speed_after(position, one, window)
  spec second = speed_after(position, other, window)
  claim first?.reading == second?.reading
  claim if one.newest == other.newest { first == second }
}

fn speed_after(take position: Position, sample: Sample, window: Duration) -> Speed? {
  require sample.time >= position.latest.time and window > 0s

  // After a rewind, the speed of reading comes from just the earlier steps.
  spec read = with_reading(ending_after((old position).steps, sample.time - window))
  spec short = no_longer_than(read, window)
  spec counted = if micros_in(short) > 0 { short } else { read }
  claim if sample.last_read < (old position).latest.last_read {
    if result is some(speed) {
      0 < speed.reading.micros == micros_in(counted)
        and speed.reading.messages == counted.sum(step => step.consumed else 0)
    } else {
      micros_in(counted) <= 0
    }
  }

  spec is_rewind = sample.last_read < position.latest.last_read
  position.record(sample, window)
  spec all = ending_after(position.steps, sample.time - window)
  prove if is_rewind { with_reading(all) == read }
  proof filters_commute(all, window)
  position.speed(window)
}

proof fn filters_commute(steps: [Step], window: Duration) {
  claim with_reading(no_longer_than(steps, window)) == no_longer_than(with_reading(steps), window)

  if steps.size > 0 { filters_commute(steps[..steps.size - 1], window) }
}

// What a position is once `sample` is recorded, for claims that can't call `record` themselves.
pub fn updated(take known: Position?, sample: Sample, window: Duration) -> Position {
  var position = known else return Position.new(sample)
  position.record(sample, window)
  position
}

// **A reader that's going over old ground is labeled,** however long that takes, and however often
// it rewinds meanwhile. The first of `reports` is a rewind, and the stream isn't cut short.
pub fn label_while_rereading(
  take position: Position,
  reports: [Sample],
  window: Duration,
) -> Rewind? {
  require not reports.is_empty() and window > 0s
  proved require position.latest.last_read <= position.latest.newest
  proved require stay_behind(reports, position.latest)

  claim result is not none

  spec first = position.latest
  for at, sample in reports {
    invariant position.latest == report_before(at, reports, first)
    invariant if at > 0 {
      position.rewind is some(label)
        and position.latest.last_read < first.last_read <= label.furthest <= position.latest.newest
    }

    position.record(sample, window)
  }

  position.rewind
}

// **The jump that undoes a rewind never counts as reading,** whatever came before the rewind, and
// however long the reader takes. The first of `reports` is the rewind, and the stream isn't cut
// short. It returns the position before `jump`, and after it.
pub fn around_undoing(
  take position: Position,
  reports: [Sample],
  jump: Sample,
  window: Duration,
) -> (Position, Position) {
  require not reports.is_empty() and window > 0s and jump.last_read >= position.latest.last_read
  proved require stay_behind(reports, position.latest)

  claim result.1.latest == jump
  claim with_reading(ending_after(result.1.steps, jump.time - window))
    == with_reading(ending_after(result.0.steps, jump.time - window))

  spec first = position.latest
  for at, sample in reports {
    invariant position.latest == report_before(at, reports, first)
    invariant at == 0 or position.rewound_from.has(first.last_read)

    position.record(sample, window)
  }

  before = copy position
  position.record(jump, window)
  (before, position)
}

spec fn stay_behind(reports: [Sample], first: Sample) -> Bool {
  every at, sample in reports {
    sample.last_read < first.last_read and sample.newest >= report_before(at, reports, first).newest
  }
}

spec fn report_before(at: Int, reports: [Sample], first: Sample) -> Sample {
  reports.get(at - 1) else first
}

// **A reader whose backlog hasn't shrunk over the window is never measured as gaining,** unless it
// rewound or undid a rewind, or its stream was cut short in that time. After a gap in the reports
// that's longer than the window, that goes by the report that ends the gap, once time has moved on.
pub fn speed_over_window(take position: Position, reports: [Sample], window: Duration) -> Speed? {
  require not reports.is_empty() and window > 0s
  proved require fill_window(reports, position, window) and move_on(reports, position.latest)
  proved require every place in position.rewound_from {
    every sample in reports { sample.last_read < place }
  }

  spec start = (old position).latest
  spec last = reports[reports.size - 1]
  spec after_gap = if reports[0].time - start.time > window { reports[0] } else { start }
  spec first = if after_gap.time < last.time { after_gap } else { start }
  claim if result is some(speed) and speed.surplus() > 0 {
    last.newest - last.last_read < first.newest - first.last_read
  }

  // The speed covers just the time since that first report, and all that was written in it.
  claim (result is none) == (last.time == first.time)
  claim if result is some(speed) {
    speed.writing.micros == speed.reading.micros == (last.time - first.time).micros()
      and speed.writing.messages == last.newest - first.newest
  }

  spec cutoff = last.time - window
  for at, sample in reports {
    invariant position.latest == report_before(at, reports, start)
    invariant every place in position.rewound_from { (old position).rewound_from.has(place) }
    invariant add_up(ending_after(position.steps, cutoff), start, position.latest)
    invariant add_up(
      no_longer_than(ending_after(position.steps, cutoff), window),
      if at == 0 { start } else { after_gap },
      position.latest,
    )

    spec earlier = position.steps
    spec previous = position.latest
    position.record(sample, window)
    spec step = position.steps[position.steps.size - 1]
    proof later_cutoff(position.steps, sample.time - window, cutoff)
    proof later_cutoff(earlier + [step], sample.time - window, cutoff)
    prove ending_after(position.steps, cutoff) == ending_after(earlier, cutoff) + [step]
    proof one_more_step(ending_after(earlier, cutoff), step, start, previous, sample)
    prove no_longer_than(ending_after(position.steps, cutoff), window)
      == no_longer_than(ending_after(earlier, cutoff), window) + no_longer_than([step], window)
    prove (step.time > window) == (at == 0 and reports[0].time - start.time > window)
  }

  position.speed(window)
}

// These are all of the window's reports. `start` is from before it, or from the reader's first.
spec fn fill_window(reports: [Sample], start: Position, window: Duration) -> Bool {
  last = reports.last() else return false
  (start.latest.time <= last.time - window or start.steps.is_empty())
    and every sample in reports { last.time - window < sample.time <= last.time }
}

// There's no rewind among them, and the stream isn't cut short.
spec fn move_on(reports: [Sample], first: Sample) -> Bool {
  every at, to in reports {
    from = report_before(at, reports, first)
    from.time <= to.time and from.newest <= to.newest and from.last_read <= to.last_read
  }
}

spec fn add_up(steps: [Step], from: Sample, to: Sample) -> Bool {
  steps.sum(step => step.time.micros()) == (to.time - from.time).micros()
    and steps.sum(step => step.written) == to.newest - from.newest
    and steps.sum(step => step.consumed else 0) <= to.last_read - from.last_read
    and with_reading(steps) == steps
}

proof fn one_more_step(steps: [Step], step: Step, first: Sample, from: Sample, to: Sample) {
  require add_up(steps, first, from) and is_step_between(step, from, to, false)
  claim add_up(steps + [step], first, to)
}

proof fn later_cutoff(steps: [Step], earlier: Moment, later: Moment) {
  require earlier <= later
  claim ending_after(ending_after(steps, earlier), later) == ending_after(steps, later)
}
