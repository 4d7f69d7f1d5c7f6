// A stream's newest or oldest number, as far as its readers' lines are believed.
part proofs/gauge

import ./belief { Belief, believed, had_passed, is_own_fall, with_mark }
import ./logs { Log }
import ./report { Number }
import ./timeline { Mark, Timeline }

// So that a long slide doesn't copy a timeline for each line, only its first falls have backups.
const max_backups = 16

// A reader's own number took the stream down from one mark to another.
data Fall<L: Log> {
  from: Mark,
  to: Mark,
  // What would be believed without this fall and those after it. It's boxed to keep the falls that
  // have none small.
  backup: Box<Belief<L>>?,
}

pub type Gauge<L: Log> {
  belief: Belief<L>,
  // Those since the number last rose, any of which may turn out to be stray.
  falls: List<Fall<L>> = [],
}
  claim every at, fall in @falls { (fall.backup is not none) == (at < max_backups) }

spec fn Gauge.before_falls(self) -> Belief<L> { @falls.first()?.backup else @belief }

// Each fall's two marks. These stay the same while its backup is kept up to date.
spec fn Gauge.fall_marks(self) -> [(Mark, Mark)] { @falls.map(fall => (fall.from, fall.to)) }

// `log` has just the `first` mark.
pub fn Gauge.new(first: Mark, take log: L) -> Gauge<L> {
  claim result.belief.latest == first and result.belief.log == old log
  claim result.falls.is_empty()

  Gauge { belief: Belief.new(first, log) }
}

// The number that the stream stands at.
pub fn Gauge.number(self) -> Number { @belief.latest.number }

// That number, with the last time that a line gave it.
pub fn Gauge.latest(self) -> Mark { @belief.latest }

pub fn Gauge.log(self) -> read L { @belief.log }

pub fn Gauge.timeline(self) -> read Timeline { @belief.timeline() }

// `own_last` is the number in the same reader's last line for the stream, if it has one.
pub fn Gauge.record(edit self, mark: Mark, own_last: Number?) {
  spec was = (old self).belief
  spec has_reader_fallen = is_own_fall(was, mark, own_last)

  // **The number falls only when a reader's own does.**
  claim has_reader_fallen or @belief.latest.number >= was.latest.number

  // **Any other that's lower than the stream was at an earlier time changes nothing.**
  claim if not has_reader_fallen and had_passed(was, mark) { identical(self, old self) }

  // Every fall stands, unless this takes the number back to where one of them was from.
  claim if every fall in old @falls { mark.number < fall.from.number } {
    @belief == believed(was, mark, own_last)
  }

  // What was believed before the falls is kept while the number stays that low, and comes back when
  // it returns.
  spec before = (old self).before_falls()
  claim if has_reader_fallen and mark.number < was.latest.number {
    @fall_marks() == (old self).fall_marks() + [(was.latest, mark)] and @before_falls() == before
  } else if (old @falls).last() is some(fall) and had_passed(before, mark) {
    if mark.number <= fall.to.number and mark.number < fall.from.number {
      @fall_marks() == (old self).fall_marks() and @before_falls() == before
    }
  }

  claim if not (old @falls).is_empty()
      and (every fall in old @falls { fall.from.number <= mark.number })
      and was.latest.time < mark.time
      and was.latest.number < mark.number {
    @falls.is_empty()
      and @belief.latest == mark
      and @belief.timeline() == with_mark(before.log, mark)
  }

  verdict = @belief.judge(mark, own_last)
  if verdict is :stream_fell {
    backup = if @falls.size < max_backups { Box.of(@belief) } else { none }
    @falls.push(Fall { from: @belief.latest, to: mark, backup })
  }

  @belief.record(mark, verdict)
  if @falls.is_empty() or verdict is :out_of_date | :stream_fell { return }

  if @belief.latest == mark { @settle(mark) }

  // A late line may be at odds only with a stray number, and would have counted without it.
  for at in 0..min(@falls.size, max_backups) {
    if edit @falls[at].backup is some(backup) { backup.record(mark, backup.judge(mark, none)) }
  }
}

// Takes back the falls that `mark` gets back from. If it's a rise, any others were real.
fn Gauge.settle(edit self, mark: Mark) {
  claim @belief == old @belief or @belief.latest == mark
  claim if every fall in old @falls { mark.number < fall.from.number } { @belief == old @belief }
  claim if (old @falls).last() is some(fall)
      and mark.number <= fall.to.number
      and mark.number < fall.from.number {
    self == old self
  }

  claim if not (old @falls).is_empty()
      and every fall in old @falls { fall.from.number <= mark.number } {
    @falls.is_empty()
      and @belief.latest == mark
      and @belief.timeline() == with_mark((old self).before_falls().log, mark)
  }

  first_stray = (@falls.find_last_where(fall => fall.from.number > mark.number) else -1) + 1
  if first_stray < @falls.size {
    @take_back_from(first_stray)
    @belief.move_to(mark)
  }

  is_rise =
    @falls.last() is some(fall) and mark.number > fall.to.number and mark.time >= fall.to.time
  if is_rise { @falls.clear() }
}

// Goes back to what would be believed without the fall at `first` and those after it.
fn Gauge.take_back_from(edit self, first: Size) {
  proved require first < @falls.size
  claim @falls == (old @falls)[..first]
  claim if first == 0 { @belief == (old self).before_falls() }

  Fall { from, backup, .. } = @falls.swap_remove(first)
  @falls.truncate(first)
  @belief = take backup else @rebuilt_at(from)
}

// For a fall with no backup, the slide down to `from` is taken to have been a single step from the
// last backup.
fn Gauge.rebuilt_at(self, from: Mark) -> Belief<L> {
  proved require @falls.size >= max_backups

  var belief = @falls[max_backups - 1].backup else panic("the first falls have backups")
  belief.pass_through(from)
  belief
}
