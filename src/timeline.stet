// The history of a number that rises, such as a stream's newest message. It tells when each message
// was written.
part proofs/timeline

import ./exact { duration_from_micros }
import ./report { Number }
import ./window { reported_for }

// An old mark is dropped if that leaves a gap of at most 1/64 of its age. A history then grows only
// with the logarithm of its length, and no age that's read from it moves by more than 1/64.
const precision = 64
const marks_between_thinnings = 256

pub data Mark { time: Moment, number: Number }

// Of two marks with the same time, the lower came first.
Mark is Ordered

pub type Timeline { pub readonly marks: List<Mark>, added: Size = 0 }
  claim @marks.size > 0 and is_rising(@marks)

pub spec fn is_rising(marks: [Mark]) -> Bool {
  every i in 0..marks.size {
    every j in i + 1..marks.size { marks[i] < marks[j] and marks[i].number <= marks[j].number }
  }
}

// When a message was written.
pub type Written =
  // It arrived between two reports, and writing is taken to be even between them.
  | measured(Moment)
  // It's older than the first report, so this works back from the stream's average speed.
  | guessed(Moment)
  // There's no speed to work back from, and it's known only to have been there by this time.
  | by_then(Moment)

pub fn Written.time(self) -> Moment {
  match self {
    :measured(time) | :guessed(time) | :by_then(time) => time
  }
}

// The marks on either side of `mark` are within 1/64 of their age of each other, or it's kept.
spec fn is_precise_at(marks: [Mark], mark: Mark) -> Bool {
  marks.size > 0 and marks[0] <= mark <= marks[marks.size - 1] and every i in 1..marks.size {
    if marks[i - 1] < mark < marks[i] {
      is_small_gap(marks[i - 1], marks[i], marks[marks.size - 1].time)
    }
  }
}

spec fn is_small_gap(from: Mark, to: Mark, now: Moment) -> Bool {
  (to.time - from.time) * 64 <= now - to.time
}

// Both could be true of a stream that's never cut short. It may grow between two marks at one time.
spec fn agree(one: Mark, other: Mark) -> Bool {
  (one.time >= other.time or one.number <= other.number)
    and (one.time <= other.time or one.number >= other.number)
}

// `marks` is precise at `mark`, and wherever `earlier` was.
spec fn adds_precision(marks: [Mark], earlier: [Mark], mark: Mark) -> Bool {
  is_precise_at(marks, mark) and every other: Mark {
    if is_precise_at(earlier, other) { is_precise_at(marks, other) }
  }
}

// It's `mark`, one of `earlier`, or one of those that's been lowered to `mark`'s number.
spec fn comes_from(kept: Mark, mark: Mark, earlier: [Mark]) -> Bool {
  kept == mark or earlier.has(kept) or any other in earlier {
    kept.time == other.time
      and other.time < mark.time
      and kept.number == mark.number
      and mark.number < other.number
  }
}

pub fn Timeline.new(first: Mark) -> Timeline {
  claim result.marks == [first]

  Timeline { marks: [first] }
}

pub fn Timeline.latest(self) -> Mark {
  claim @marks.has(result) and every mark in @marks { mark.time <= result.time }

  @marks[@marks.size - 1]
}

// Several readers report the same stream, so marks can repeat, which adds nothing, or come late.
pub fn Timeline.record(edit self, mark: Mark) {
  // No mark is made up, and unless the numbers fall, none is forgotten by more than 1/64 of its
  // age.
  claim every kept in @marks { comes_from(kept, mark, old @marks) }
  claim if every other in old @marks { agree(mark, other) } {
    adds_precision(@marks, old @marks, mark)
  }

  if @add(mark) and @is_due_for_thinning() { @thin(@latest().time) }
}

// Like `record`, but keeps only the earliest mark for each number. Thinning spares the marks that a
// reader's pace may still be measured from.
pub fn Timeline.record_change(edit self, mark: Mark, window: Duration) {
  // However late it is, the timeline then reaches from the lowest number seen to the highest.
  claim if every other in old @marks { agree(mark, other) } {
    @marks[0].number == min((old @marks)[0].number, mark.number)
      and @latest().number == max((old self).latest().number, mark.number)
  }

  at = @marks.partition_point(other => other <= mark)
  if @marks.get(at - 1)?.number == mark.number { return }

  if @marks.get(at)?.number == mark.number {
    @marks[at] = mark
  } else if @add(mark) and @is_due_for_thinning() {
    @thin(@spared_after(window))
  }

  // A fall can leave a lowered mark just before this one.
  if @marks.get(@marks.size - 2)?.number == @latest().number { @marks.pop() }
}

// A reader's last line counts while it's reported, and its pace goes back a window from the mark
// before.
fn Timeline.spared_after(self, window: Duration) -> Moment {
  now = @latest().time
  earlier = @marks.last_where(mark => mark.time < now - reported_for(window)) else @marks[0]
  min(earlier.time - window, now)
}

// Returns false if the mark adds nothing.
fn Timeline.add(edit self, mark: Mark) -> Bool {
  claim every kept in @marks { comes_from(kept, mark, old @marks) }
  claim if every other in old @marks { agree(mark, other) } {
    adds_precision(@marks, old @marks, mark)
  }

  is_added = if mark < @latest() {
    insert_late(edit @marks, mark)
  } else {
    append(edit @marks, mark)
  }

  if is_added { @added += 1 }
  is_added
}

fn Timeline.is_due_for_thinning(self) -> Bool {
  @added >= max(marks_between_thinnings, @marks.size / 8)
}

// Ages are counted back from `spared_after`, so no mark that's later than that is dropped.
fn Timeline.thin(edit self, spared_after: Moment) {
  proved require spared_after <= @latest().time
  claim every kept in @marks { (old @marks).has(kept) }
  claim every mark: Mark {
    if is_precise_at(old @marks, mark) { is_precise_at(@marks, mark) }
  }

  self = Timeline { marks: thinned(@marks, spared_after) }
}

// A number that falls means that the stream was cut short or made anew. The numbers above it will
// be used again, so their old times are forgotten. The first mark above it is lowered, since that
// still dates the messages that are left. If every mark is above it, the timeline starts again.
fn append(edit marks: List<Mark>, mark: Mark) -> Bool {
  proved require marks.size > 0 and is_rising(marks) and marks[marks.size - 1] <= mark
  claim marks.size > 0 and is_rising(marks)
  claim every kept in marks { comes_from(kept, mark, old marks) }
  claim if every other in old marks { agree(mark, other) } {
    marks == if (old marks).last() == mark { old marks } else { old marks + [mark] }
  }

  // **No message that's left is made to look newer,** unless the number falls below every mark's.
  claim if (old marks)[0].number <= mark.number {
    every other in old marks {
      any kept in marks {
        kept.time <= other.time and kept.number >= min(other.number, mark.number)
      }
    }
  }

  if marks.last() == mark { return false }

  if marks[marks.size - 1].number > mark.number {
    at = marks.partition_point(other => other.number <= mark.number)
    lowered = Mark { time: marks[at].time, number: mark.number }
    marks.truncate(at)
    if at > 0 and marks[at - 1].number < mark.number { marks.push(lowered) }
  }

  marks.push(mark)
  true
}

// A late mark goes in its place, unless its number is at odds with the marks on either side.
fn insert_late(edit marks: List<Mark>, mark: Mark) -> Bool {
  proved require marks.size > 0 and is_rising(marks) and mark < marks[marks.size - 1]
  claim marks.size > 0 and is_rising(marks)
  claim every kept in marks { kept == mark or (old marks).has(kept) }
  claim if every other in old marks { agree(mark, other) } {
    adds_precision(marks, old marks, mark)
  }

  at = marks.partition_point(other => other < mark)
  if marks[at] == mark or marks[at].number < mark.number { return false }
  if at > 0 and marks[at - 1].number > mark.number { return false }

  marks.insert(at, mark)
  true
}

fn thinned(marks: [Mark], now: Moment) -> List<Mark> {
  proved require marks.size > 0 and is_rising(marks)
  claim result.size > 0 and is_rising(result)
  claim every mark in result { marks.has(mark) }
  claim result[0] == marks[0] and result[result.size - 1] == marks[marks.size - 1]

  // Any gap that it widens is still small.
  claim every i in 1..result.size {
    is_small_gap(result[i - 1], result[i], now) or are_neighbors(result[i - 1], result[i], marks)
  }

  var kept = List<Mark>()
  for at, mark in marks {
    invariant if at > 0 { kept.size > 0 and kept[0] == marks[0] } else { kept.is_empty() }

    is_spare = kept.last() is some(before)
      and marks.get(at + 1) is some(after)
      and (after.time - before.time) * precision <= now - after.time
    if not is_spare { kept.push(mark) }
  }

  kept
}

spec fn are_neighbors(one: Mark, other: Mark, marks: [Mark]) -> Bool {
  any i in 1..marks.size { marks[i - 1] == one and marks[i] == other }
}

// Returns none for a message that the stream hasn't reached.
pub fn Timeline.written(self, message: Int) -> Written? {
  claim (result is none) == (message > @latest().number)
  claim (result is some(:measured(_))) == (@marks[0].number < message <= @latest().number)

  // For an older message, only the first mark's time isn't called a guess.
  claim if result is some(:by_then(time)) { time == @marks[0].time }

  // A guess needs a speed to go by.
  claim if result is some(:guessed(_)) {
    @marks[0].time < @latest().time and @marks[0].number < @latest().number
  }

  // It's dated no earlier than a mark that's without it, and no later than a mark that has it.
  claim if result is some(written) {
    every mark in @marks {
      if mark.number < message { mark.time <= written.time() } else { written.time() <= mark.time }
    }
  }

  at = @marks.partition_point(mark => mark.number < message)
  after = try @marks.get(at)
  if at > 0 {
    return :measured(interpolate(@marks[at - 1], after, message))
  }

  latest = @latest()
  if latest.number == after.number or latest.time == after.time { return :by_then(after.time) }
  :guessed(after.time - time_to_write(after.number - message, after, latest))
}

fn interpolate(before: Mark, after: Mark, message: Int) -> Moment {
  require before.time <= after.time and before.number < message <= after.number
  claim before.time <= result <= after.time

  before.time + time_to_write(message - before.number, before, after)
}

// How long it takes to write so many messages, at the speed from one mark to another.
fn time_to_write(messages: Int, from: Mark, to: Mark) -> Duration {
  duration_from_micros(i128(messages) * (to.time - from.time).micros() / (to.number - from.number))
}
