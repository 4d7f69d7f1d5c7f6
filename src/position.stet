// One reader's progress through one stream: where it is, how fast it's going, and any jump that it
// has made.
part proofs/position

import ./report { Count, Number, Sample }

// What happened between two reports. `end` is the time of the second.
pub data Step { end: Moment, time: Duration, written: Count, consumed: Count }

// The totals of some steps. These are kept exact, so that no rounding decides who is gaining.
pub data Speed { micros: i128, written: i128, consumed: i128 } where micros > 0

// How fast the backlog shrinks. It's rounded down, so a sum of these never flatters a reader.
pub fn Speed.gain(self) -> Rate {
  claim result * @micros <= (@consumed - @written) * 1_000_000_000_000 < (result + 1) * @micros

  rate(@consumed - @written, @micros)
}

// Millionths of a message per second.
pub type Rate = i128

pub fn rate(messages: i128, micros: i128) -> Rate {
  require micros > 0
  claim result * micros <= messages * 1_000_000_000_000 < (result + 1) * micros

  (messages * 1_000_000_000_000).floor_div(micros)
}

// The reader is rereading until it's back at `furthest`. That's `from`, unless this rewind came
// while it was still rereading after an earlier one.
pub data Rewind { time: Moment, from: Number, to: Number, furthest: Number }

// The reader moved past messages that had already been discarded.
pub data Skip { time: Moment, messages: Count }

pub type Position {
  pub readonly latest: Sample,
  pub readonly steps: List<Step> = [],
  pub readonly rewind: Rewind? = none,
  pub readonly skip: Skip? = none,
  // Each place that the reader was rewound from and isn't yet back at, the furthest first.
  rewound_from: Deque<Number> = Deque(),
}
  claim every step in @steps { step.end <= @latest.time }
  claim are_ahead_of(@latest, @rewound_from)

spec fn are_ahead_of(sample: Sample, places: Deque<Number>) -> Bool {
  every i in 0..places.size {
    places[i] > sample.last_read and every j in i + 1..places.size { places[i] > places[j] }
  }
}

pub fn Position.new(first: Sample) -> Position {
  claim result.latest == first and result.steps.is_empty()
  claim result.rewind is none and result.skip is none and result.rewound_from.is_empty()

  Position { latest: first }
}

// `window` is how far back speeds are measured, and the least time for which a jump is labeled.
pub fn Position.record(edit self, sample: Sample, window: Duration) {
  require sample.time >= @latest.time and window > 0s

  spec previous = old @latest
  spec is_rewind = sample.last_read < previous.last_read
  claim @latest == sample

  // **A rewind is labeled,** and nothing else is.
  claim if is_rewind {
    @rewind is some(label)
      and (label.time, label.from, label.to) == (sample.time, previous.last_read, sample.last_read)
  } else {
    @rewind is none or @rewind == old @rewind
  }

  // **Its label stays for a window, and after that while the reader is rereading,** but no longer.
  spec was_rereading =
    old @rewind is some(label) and sample.last_read < label.furthest <= sample.newest
  claim if not is_rewind and old @rewind is some(label) {
    (@rewind is not none) == (sample.time - window < label.time or was_rereading)
  }

  claim if is_rewind and @rewind is some(label) {
    label.furthest
      == if was_rereading and old @rewind is some(earlier) {
        max(earlier.furthest, label.from)
      } else {
        label.from
      }
  }

  // A skip is labeled, for a window, and nothing else is.
  claim if skipped_between(previous, sample) > 0 {
    @skip is some(label)
      and label.time == sample.time
      and label.messages == skipped_between(previous, sample)
  } else if old @skip is some(label) and sample.time - window < label.time {
    @skip == label
  } else {
    @skip is none
  }

  // **A rewind is left out of the speed,** and so are the step that undoes one and a stream's being
  // cut short. The steps that count are those that would have anyway.
  spec is_cut = sample.newest < previous.newest
  spec is_left_out =
    is_rewind or is_cut or (old @rewound_from).any(place => place <= sample.last_read)
  claim if is_left_out {
    ending_after(@steps, sample.time - window) == ending_after(old @steps, sample.time - window)
  }

  // **Any other report adds one step,** and no step that's still in the window is lost.
  claim if not is_left_out {
    @steps.last() is some(step)
      and is_step_between(step, previous, sample)
      and ending_after(@steps, sample.time - window)
        == ending_after(old @steps + [step], sample.time - window)
  }

  before = @latest
  cutoff = sample.time - window
  is_undoing = @rewound_from.last() is some(nearest) and nearest <= sample.last_read
  track_rewinds(edit @rewound_from, before, sample)
  @latest = sample
  if @rewind is some(rewind) and is_over(rewind, sample, cutoff) { @rewind = none }
  if @skip is some(skip) and skip.time <= cutoff { @skip = none }

  if sample.last_read < before.last_read {
    from = before.last_read
    furthest = if @rewind is some(earlier) and is_rereading(earlier, sample) {
      max(earlier.furthest, from)
    } else {
      from
    }

    @rewind = Rewind { time: sample.time, from, to: sample.last_read, furthest }
    return
  }

  skipped = min(sample.last_read - before.last_read, before.lost())
  if skipped > 0 { @skip = Skip { time: sample.time, messages: skipped } }

  // When a stream is cut short, there's no telling how much was written. When a rewind is undone,
  // there's no telling how much was read, since it may have been just a stray report.
  if sample.newest < before.newest or is_undoing { return }

  // Waiting until half of the steps are old makes each report cheap, however many there are.
  if @steps.get(@steps.size / 2) is some(middle) and middle.end <= cutoff {
    @steps.retain(step => step.end > cutoff)
  }

  @steps.push(Step {
    end: sample.time,
    time: sample.time - before.time,
    written: sample.newest - before.newest,
    consumed: sample.last_read - before.last_read - skipped,
  })
}

// The place that a rewind left is kept until the reader is back there, or it's cut from the stream.
fn track_rewinds(edit places: Deque<Number>, before: Sample, sample: Sample) {
  proved require are_ahead_of(before, places)
  claim are_ahead_of(sample, places)
  claim every place: Number {
    places.has(place)
      == (((old places).has(place) or place == before.last_read)
        and sample.last_read < place
        and not (sample.newest < before.newest and sample.newest < place))
  }

  if sample.last_read < before.last_read { places.push_back(before.last_read) }

  spec all = places
  while places.last() is some(nearest) and nearest <= sample.last_read {
    invariant places.size <= all.size and every i in 0..all.size {
      if i < places.size { places[i] == all[i] } else { all[i] <= sample.last_read }
    }

    places.pop_back()
  }

  if sample.newest >= before.newest { return }

  spec unreached = places
  while places.first() is some(furthest) and furthest > sample.newest {
    invariant places.size <= unreached.size
      and every i in 0..unreached.size - places.size { unreached[i] > sample.newest }
    invariant every i in 0..places.size { places[i] == unreached[i + unreached.size - places.size] }

    places.pop_front()
  }
}

// A step has the time between two reports, the messages written, and those read less any skipped.
spec fn is_step_between(step: Step, from: Sample, to: Sample) -> Bool {
  step.end == to.time
    and step.time == to.time - from.time
    and step.written == to.newest - from.newest
    and step.consumed == to.last_read - from.last_read - skipped_between(from, to)
}

// The messages that the reader has moved past, and that were already below the oldest.
spec fn skipped_between(from: Sample, to: Sample) -> Int {
  max(min(to.last_read, from.oldest - 1) - from.last_read, 0)
}

// A rewind stays labeled while the reader is still going over old ground.
fn is_over(rewind: Rewind, sample: Sample, cutoff: Moment) -> Bool {
  rewind.time <= cutoff and not is_rereading(rewind, sample)
}

fn is_rereading(rewind: Rewind, sample: Sample) -> Bool {
  sample.last_read < rewind.furthest <= sample.newest
}

fn recent(steps: [Step], cutoff: Moment) -> List<Step> { steps.filter(step => step.end > cutoff) }

spec fn ending_after(steps: [Step], cutoff: Moment) -> [Step] {
  steps.filter(step => step.end > cutoff)
}

spec fn no_longer_than(steps: [Step], window: Duration) -> [Step] {
  steps.filter(step => step.time <= window)
}

// The window ends at the reader's own latest report, and a step that ends in it counts whole. So
// there's a speed even if reports are further apart than the window. But a step that long would
// swamp the later ones, so it counts only until they give a speed.
pub fn Position.speed(self, window: Duration) -> Speed? {
  spec all = ending_after(@steps, @latest.time - window)
  spec short = no_longer_than(all, window)
  spec counted = if short.sum(step => step.time.micros()) > 0 { short } else { all }
  claim (result is none) == (counted.sum(step => step.time.micros()) <= 0)
  claim if result is some(speed) {
    speed.micros == counted.sum(step => step.time.micros())
      and speed.written == counted.sum(step => step.written)
      and speed.consumed == counted.sum(step => step.consumed)
  }

  steps = recent(@steps, @latest.time - window)
  speed_over(steps.filter(step => step.time <= window)) else speed_over(steps)
}

fn speed_over(steps: [Step]) -> Speed? {
  micros = steps.sum(step => i128(step.time.micros()))
  if micros <= 0 { return none }

  Speed {
    micros,
    written: steps.sum(step => i128(step.written)),
    consumed: steps.sum(step => i128(step.consumed)),
  }
}
