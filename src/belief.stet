// Which of the numbers in a stream's lines are believed, and where they leave the stream.
part proofs/belief

import ./logs { Log }
import ./report { Number }
import ./timeline { Mark, Timeline }

// `latest` is the number that the stream stands at, and the last time that a line said so.
pub type Belief<L: Log> { pub readonly latest: Mark, pub readonly log: L }

// What a line's number is, given what's believed and what the same reader said last.
pub type Verdict =
  // The stream had already passed it, and the reader's own number hasn't gone down.
  | out_of_date
  // It fits what's known, though it may come late.
  | ordinary
  // The reader's own number has gone down, but not to below where the stream stands.
  | reader_fell
  // The reader's own number has gone down, and takes the stream down with it.
  | stream_fell

// `log` has just the `first` mark.
pub fn Belief.new(first: Mark, take log: L) -> Belief<L> {
  claim result.latest == first and result.log == old log

  Belief { latest: first, log }
}

pub fn Belief.timeline(self) -> read Timeline { @log.timeline() }

// `own_last` is the number in the same reader's last line for the stream, if it has one.
pub fn Belief.judge(self, mark: Mark, own_last: Number?) -> Verdict {
  spec is_own = is_own_fall(self, mark, own_last)
  claim (result is :stream_fell) == (is_own and mark.number < @latest.number)
  claim (result is :reader_fell) == (is_own and mark.number >= @latest.number)
  claim (result is :out_of_date) == (not is_own and had_passed(self, mark))

  if own_last is some(last) and mark.number < last and mark.time >= @latest.time {
    return if mark.number < @latest.number { :stream_fell } else { :reader_fell }
  }

  if @number_before(mark.time) is some(reached) and mark.number < reached {
    :out_of_date
  } else {
    :ordinary
  }
}

// A late line's fall doesn't count, since the stream is known to have been back since.
pub spec fn is_own_fall<L: Log>(belief: Belief<L>, mark: Mark, own_last: Number?) -> Bool {
  own_last is some(last) and mark.number < last and mark.time >= belief.latest.time
}

pub spec fn had_passed<L: Log>(belief: Belief<L>, mark: Mark) -> Bool {
  if belief.latest.time < mark.time { return mark.number < belief.latest.number }
  belief.timeline().marks.any(earlier => earlier.time < mark.time and mark.number < earlier.number)
}

fn Belief.number_before(self, time: Moment) -> Number? {
  if @latest.time < time { return @latest.number }

  marks = @timeline().marks
  marks.get(marks.partition_point(mark => mark.time < time) - 1)?.number
}

// `verdict` is the one that `judge` gave.
pub fn Belief.record(edit self, mark: Mark, verdict: Verdict) {
  proved require verdict is not :ordinary or not had_passed(self, mark)

  spec stood = old @latest
  claim verdict is :reader_fell | :stream_fell or @latest.number >= stood.number
  claim if verdict is :out_of_date { identical(self, old self) }

  // The rest go to the timeline, however late.
  claim if verdict is not :out_of_date { @timeline() == with_mark(old @log, mark) }

  // The stream stands at the last of them. Of those with one time that's the highest, unless a
  // reader's own then falls. A late one counts only if it's the highest and the timeline's last.
  claim @latest == mark or @latest == stood
  claim if verdict is :reader_fell | :stream_fell { @latest == mark }
  claim if verdict is :ordinary and mark != stood {
    (@latest == mark)
      == if mark.time == stood.time {
        mark.number > stood.number
      } else {
        mark.time > stood.time or (mark.number > stood.number and mark == @timeline().latest())
      }
  }

  match verdict {
    :out_of_date => {}
    :reader_fell | :stream_fell => @move_to(mark)
    :ordinary => {
      // A line that comes after another reader's later one still tells when messages came and went.
      @log.add(mark)

      // If such a line takes the timeline higher, the later one turns out to have been out of date.
      is_highest = mark.number > @latest.number and mark == @timeline().latest()
      if mark > @latest or is_highest { @stand_at(mark) }
    }
  }
}

// The stream then stands at `mark`, whatever was believed before.
pub fn Belief.move_to(edit self, mark: Mark) {
  claim @latest == mark and @timeline() == with_mark(old @log, mark)

  @log.add(mark)
  @stand_at(mark)
}

// The stream was at `mark` on its way to the number that it's about to be moved to.
pub fn Belief.pass_through(edit self, mark: Mark) {
  claim @latest == old @latest and @timeline() == with_mark(old @log, mark)

  @log.add(mark)
}

fn Belief.stand_at(edit self, mark: Mark) {
  claim @latest == mark and @timeline() == (old self).timeline()

  @latest = mark
  @log.note_report(mark.time)
}
