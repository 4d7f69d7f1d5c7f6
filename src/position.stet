// One reader's progress through one stream: where it is, how fast it's going, and any jump that it
// has made.
part proofs/position

import ./report { Count, Number, Sample }
import ./speed { Flow, Speed }

// What happened between two reports. `end` is the time of the second. There's no telling how much
// was read in a rewind, or in the step that undoes one, since it may have been just a stray report.
pub data Step { end: Moment, time: Duration, written: Count, consumed: Count? } where time >= 0s

// The reader is rereading until it's back at `furthest`. That's `from`, unless this rewind came
// while it was still rereading after an earlier one.
pub data Rewind { time: Moment, from: Number, to: Number, furthest: Number }

// The reader moved past messages that had already been discarded.
pub data Skip { time: Moment, messages: Count }

pub type Position {
  pub readonly latest: Sample,
  pub readonly steps: List<Step> = [],
  pub readonly rewind: Rewind? = none,
  pub readonly skip: Skip? = none,
  // Each place that the reader was rewound from and isn't yet back at, the furthest first.
  rewound_from: Deque<Number> = Deque(),
}
  claim are_in_order(@steps) and every step in @steps { step.end <= @latest.time }
  claim are_ahead_of(@latest, @rewound_from)

spec fn are_ahead_of(sample: Sample, places: Deque<Number>) -> Bool {
  every i in 0..places.size {
    places[i] > sample.last_read and every j in i + 1..places.size { places[i] > places[j] }
  }
}

pub fn Position.new(first: Sample) -> Position {
  claim result.latest == first and result.steps.is_empty()
  claim result.rewind is none and result.skip is none and result.rewound_from.is_empty()

  Position { latest: first }
}

// `window` is how far back speeds are measured, and the least time for which a jump is labeled.
pub fn Position.record(edit self, sample: Sample, window: Duration) {
  require sample.time >= @latest.time and window > 0s

  spec previous = old @latest
  spec is_rewind = sample.last_read < previous.last_read
  claim @latest == sample

  // **A rewind is labeled,** and nothing else is.
  claim if is_rewind {
    @rewind is some(label)
      and (label.time, label.from, label.to) == (sample.time, previous.last_read, sample.last_read)
  } else {
    @rewind is none or @rewind == old @rewind
  }

  // **Its label stays for a window, and after that while the reader is rereading,** but no longer.
  spec was_rereading =
    old @rewind is some(label) and sample.last_read < label.furthest <= sample.newest
  claim if not is_rewind and old @rewind is some(label) {
    (@rewind is not none) == (sample.time - window < label.time or was_rereading)
  }

  claim if is_rewind and @rewind is some(label) {
    label.furthest
      == if was_rereading and old @rewind is some(earlier) {
        max(earlier.furthest, label.from)
      } else {
        label.from
      }
  }

  // A skip is labeled, for a window, and nothing else is.
  claim if skipped_between(previous, sample) > 0 {
    @skip is some(label)
      and label.time == sample.time
      and label.messages == skipped_between(previous, sample)
  } else if old @skip is some(label) and sample.time - window < label.time {
    @skip == label
  } else {
    @skip is none
  }

  // **A step in which the stream is cut short gives no speed.**
  spec is_cut = sample.newest < previous.newest
  claim if is_cut { @steps == old @steps }

  // **Any other report adds one step,** and no step that's still in the window is lost. **A rewind
  // is left out of the reading,** and so is the step that undoes one.
  spec is_jump = is_rewind or (old @rewound_from).any(place => place <= sample.last_read)
  claim if not is_cut {
    @steps.last() is some(step)
      and is_step_between(step, previous, sample, is_jump)
      and ending_after(@steps, sample.time - window)
        == ending_after(old @steps + [step], sample.time - window)
  }

  before = @latest
  cutoff = sample.time - window
  is_undoing = @rewound_from.last() is some(nearest) and nearest <= sample.last_read
  track_rewinds(edit @rewound_from, before, sample)
  @latest = sample
  @rewind = rewind_label(@rewind, before, sample, cutoff)
  @skip = skip_label(@skip, before, sample, cutoff)

  // When a stream is cut short, there's no telling how much was written.
  if sample.newest < before.newest { return }

  drop_old_steps(edit @steps, cutoff)
  @steps.push(step_between(before, sample, is_undoing))
}

// A rewind stays labeled until it's as old as `cutoff`, and then while the reader is rereading.
fn rewind_label(label: Rewind?, before: Sample, sample: Sample, cutoff: Moment) -> Rewind? {
  if sample.last_read >= before.last_read {
    rewind = try label
    return if rewind.time > cutoff or is_rereading(rewind, sample) { rewind } else { none }
  }

  from = before.last_read
  furthest = if label is some(earlier) and is_rereading(earlier, sample) {
    max(earlier.furthest, from)
  } else {
    from
  }

  Rewind { time: sample.time, from, to: sample.last_read, furthest }
}

fn is_rereading(rewind: Rewind, sample: Sample) -> Bool {
  sample.last_read < rewind.furthest <= sample.newest
}

fn skip_label(label: Skip?, before: Sample, sample: Sample, cutoff: Moment) -> Skip? {
  messages = skipped(before, sample)
  if messages > 0 { return Skip { time: sample.time, messages } }
  if label is some(skip) and skip.time > cutoff { skip } else { none }
}

// It's below zero for a rewind.
fn skipped(before: Sample, sample: Sample) -> Int {
  min(sample.last_read - before.last_read, before.lost())
}

fn step_between(before: Sample, sample: Sample, is_undoing: Bool) -> Step {
  moved = sample.last_read - before.last_read
  Step {
    end: sample.time,
    time: sample.time - before.time,
    written: sample.newest - before.newest,
    consumed: if moved < 0 or is_undoing { none } else { moved - skipped(before, sample) },
  }
}

// Waiting until half of the steps are old makes each report cheap, however many there are.
fn drop_old_steps(edit steps: List<Step>, cutoff: Moment) {
  if steps.get(steps.size / 2) is some(middle) and middle.end <= cutoff {
    steps.retain(step => step.end > cutoff)
  }
}

// The place that a rewind left is kept until the reader is back there, or it's cut from the stream.
fn track_rewinds(edit places: Deque<Number>, before: Sample, sample: Sample) {
  proved require are_ahead_of(before, places)
  claim are_ahead_of(sample, places)
  claim every place: Number {
    places.has(place)
      == (((old places).has(place) or place == before.last_read)
        and sample.last_read < place
        and not (sample.newest < before.newest and sample.newest < place))
  }

  if sample.last_read < before.last_read { places.push_back(before.last_read) }

  spec all = places
  while places.last() is some(nearest) and nearest <= sample.last_read {
    invariant places.size <= all.size and every i in 0..all.size {
      if i < places.size { places[i] == all[i] } else { all[i] <= sample.last_read }
    }

    places.pop_back()
  }

  if sample.newest >= before.newest { return }

  spec unreached = places
  while places.first() is some(furthest) and furthest > sample.newest {
    invariant places.size <= unreached.size
      and every i in 0..unreached.size - places.size { unreached[i] > sample.newest }
    invariant every i in 0..places.size { places[i] == unreached[i + unreached.size - places.size] }

    places.pop_front()
  }
}

// A step has the time between two reports, the messages written, and those read less any skipped.
spec fn is_step_between(step: Step, from: Sample, to: Sample, is_jump: Bool) -> Bool {
  step.end == to.time
    and step.time == to.time - from.time
    and step.written == to.newest - from.newest
    and if step.consumed is some(count) {
      not is_jump and count == to.last_read - from.last_read - skipped_between(from, to)
    } else {
      is_jump
    }
}

// The messages that the reader has moved past, and that were already below the oldest.
spec fn skipped_between(from: Sample, to: Sample) -> Int {
  max(min(to.last_read, from.oldest - 1) - from.last_read, 0)
}

fn recent(steps: [Step], cutoff: Moment) -> [Step] {
  proved require are_in_order(steps)
  claim result == ending_after(steps, cutoff)

  at = steps.partition_point(step => step.end <= cutoff)
  steps[at..]
}

spec fn are_in_order(steps: [Step]) -> Bool {
  every i in 0..steps.size {
    every j in i + 1..steps.size { steps[i].end <= steps[j].end }
  }
}

spec fn ending_after(steps: [Step], cutoff: Moment) -> [Step] {
  steps.filter(step => step.end > cutoff)
}

spec fn no_longer_than(steps: [Step], window: Duration) -> [Step] {
  steps.filter(step => step.time <= window)
}

spec fn with_reading(steps: [Step]) -> [Step] { steps.filter(step => step.consumed is not none) }

spec fn micros_in(steps: [Step]) -> Int { steps.sum(step => step.time.micros()) }

spec fn written_in(steps: [Step]) -> Int { steps.sum(step => step.written) }

// The window ends at the reader's own latest report, and a step that ends in it counts whole. So
// there's a speed even if reports are further apart than the window. But a step that long would
// swamp the later ones, so it counts only until they give a speed.
pub fn Position.speed(self, window: Duration) -> Speed? {
  spec all = ending_after(@steps, @latest.time - window)
  spec short = no_longer_than(all, window)
  claim is_speed_over(result, if micros_in(with_reading(short)) > 0 { short } else { all })

  steps = recent(@steps, @latest.time - window)
  if steps.all(step => step.time <= window) { return speed_over(steps) }
  speed_over(steps.filter(step => step.time <= window)) else speed_over(steps)
}

// There's a speed only if there's one of reading. That of writing is the faster of those with and
// without the other steps.
spec fn is_speed_over(found: Speed?, steps: [Step]) -> Bool {
  read = with_reading(steps)
  speed = found else return micros_in(read) <= 0
  writing = if written_in(steps) * micros_in(read) > written_in(read) * micros_in(steps) {
    steps
  } else {
    read
  }

  speed.reading.micros == micros_in(read)
    and speed.reading.messages == read.sum(step => step.consumed else 0)
    and speed.writing.micros == micros_in(writing)
    and speed.writing.messages == written_in(writing)
}

fn speed_over(steps: [Step]) -> Speed? {
  claim is_speed_over(result, steps)

  micros = steps.sum(step => if step.consumed is none { 0 } else { i128(step.time.micros()) })
  if micros <= 0 { return none }

  consumed = steps.sum(step => i128(step.consumed else 0))
  written = steps.sum(step => if step.consumed is none { 0 } else { i128(step.written) })
  all_micros = steps.sum(step => i128(step.time.micros()))
  all_written = steps.sum(step => i128(step.written))
  prove all_micros >= micros and all_written >= written >= 0
  prove micros == micros_in(with_reading(steps)) and written == written_in(with_reading(steps))
  prove if all_written == written { all_written * micros <= written * all_micros }

  while_reading = Flow { messages: written, micros }
  overall = Flow { messages: all_written, micros: all_micros }
  is_overall_faster = all_written > written and overall.is_faster_than(while_reading)
  Speed {
    reading: Flow { messages: consumed, micros },
    writing: if is_overall_faster { overall } else { while_reading },
  }
}
