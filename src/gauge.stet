// A stream's newest or oldest number, as far as its readers' lines are believed.
part proofs/gauge

import ./logs { Log }
import ./report { Number }
import ./timeline { Mark, Timeline }

// `latest` is the number that the stream stands at, and the last time that a line said so.
type Belief<L: Log> { latest: Mark, log: L }

// `from` is where the stream stood when a reader's own number took it lower.
data Fall { from: Mark, to: Mark }

// So that a long slide doesn't copy a timeline for each line, only its first falls have backups.
// What was believed before a later one is worked out from the last of those.
const max_backups = 16

pub type Gauge<L: Log> {
  belief: Belief<L>,
  // Those since the number last rose, any of which may turn out to be stray.
  falls: List<Fall> = [],
  // For each of them, what would be believed without it and those after it.
  backups: List<Belief<L>> = [],
}
  claim @backups.size == min(@falls.size, max_backups)

spec fn Gauge.before_falls(self) -> Belief<L> { @backups.first() else @belief }

// `log` has just the `first` mark.
pub fn Gauge.new(first: Mark, take log: L) -> Gauge<L> {
  claim result.belief.latest == first and result.belief.log == old log
  claim result.falls.is_empty()

  Gauge { belief: Belief { latest: first, log } }
}

// The number that the stream stands at.
pub fn Gauge.number(self) -> Number { @belief.latest.number }

// That number, with the last time that a line gave it.
pub fn Gauge.latest(self) -> Mark { @belief.latest }

pub fn Gauge.log(self) -> read L { @belief.log }

pub fn Gauge.timeline(self) -> read Timeline { @belief.timeline() }

// `own_last` is the number in the same reader's last line for the stream, if it has one.
pub fn Gauge.record(edit self, mark: Mark, own_last: Number?) {
  // A late line's fall doesn't count, since the stream is known to have been back since.
  spec was = (old self).belief
  spec is_own_fall = own_last is some(last) and mark.number < last and mark.time >= was.latest.time

  // **The number falls only when a reader's own does.**
  claim is_own_fall or @belief.latest.number >= was.latest.number

  // **Any other that's lower than the stream was at an earlier time changes nothing.**
  claim if not is_own_fall and had_passed(was, mark) { identical(self, old self) }

  // Every fall stands, unless this takes the number back to where one of them was from.
  claim if every fall in old @falls { mark.number < fall.from.number } {
    @belief == believed(was, mark, is_own_fall)
  }

  // What was believed before the falls is kept while the number stays that low, and comes back when
  // it returns.
  spec before = (old self).before_falls()
  spec is_fall = is_own_fall and mark.number < was.latest.number
  claim if is_fall {
    @falls == old @falls + [Fall { from: was.latest, to: mark }] and @before_falls() == before
  } else if (old @falls).last() is some(fall) and had_passed(before, mark) {
    if mark.number <= fall.to.number and mark.number < fall.from.number {
      @falls == old @falls and @before_falls() == before
    }
  }

  claim if not (old @falls).is_empty()
      and (every fall in old @falls { fall.from.number <= mark.number })
      and was.latest.time < mark.time
      and was.latest.number < mark.number {
    @falls.is_empty()
      and @belief.latest == mark
      and @belief.timeline() == with_mark(before.log, mark)
  }

  stood = @belief.latest
  has_fallen = own_last is some(last) and mark.number < last and mark.time >= stood.time
  if not has_fallen and @belief.is_out_of_date(mark) { return }

  if has_fallen and mark.number < stood.number {
    if @backups.size < max_backups { @backups.push(@belief) }
    @falls.push(Fall { from: stood, to: mark })
    @belief.record(mark, has_fallen)
    return
  }

  @belief.record(mark, has_fallen)
  if @falls.is_empty() { return }

  if @belief.latest == mark { @settle(mark) }

  // A late line may be at odds only with a stray number, and would have counted without it.
  for edit backup in @backups { backup.record(mark, false) }
}

// Takes back the falls that `mark` gets back from. If it's a rise, any others were real.
fn Gauge.settle(edit self, mark: Mark) {
  claim @belief == old @belief or @belief.latest == mark
  claim if every fall in old @falls { mark.number < fall.from.number } { @belief == old @belief }
  claim if (old @falls).last() is some(fall)
      and mark.number <= fall.to.number
      and mark.number < fall.from.number {
    self == old self
  }

  claim if not (old @falls).is_empty()
      and every fall in old @falls { fall.from.number <= mark.number } {
    @falls.is_empty()
      and @belief.latest == mark
      and @belief.timeline() == with_mark((old self).before_falls().log, mark)
  }

  real = (@falls.find_last_where(fall => fall.from.number > mark.number) else -1) + 1
  if @falls.get(real) is some(stray) {
    if real < max_backups {
      @belief = @backups.swap_remove(real)
    } else {
      @belief = @backups[max_backups - 1]
      @belief.log.add(stray.from)
    }

    @belief.log.add(mark)
    @belief.stand_at(mark)
  }

  is_rise = @falls.get(real - 1) is some(fall)
    and mark.number > fall.to.number
    and mark.time >= fall.to.time
  in_doubt = if is_rise { 0 } else { real }
  @falls.truncate(in_doubt)
  @backups.truncate(in_doubt)
}

// `is_own_fall` says that the number is below the one in the same reader's last line.
fn Belief.record(edit self, mark: Mark, is_own_fall: Bool) {
  claim is_own_fall or @latest.number >= (old @latest).number

  spec is_out_of_date = not is_own_fall and had_passed(old self, mark)
  claim if is_out_of_date { identical(self, old self) }

  // The rest go to the timeline, however late.
  claim if not is_out_of_date { @timeline() == with_mark(old @log, mark) }

  // The stream stands at the last of them. Of those with one time that's the highest, unless a
  // reader's own then falls. A late one counts only if it's the highest and the timeline's last.
  spec stood = old @latest
  claim @latest == mark or @latest == stood
  claim if not is_out_of_date and mark != stood {
    (@latest == mark)
      == if mark.time == stood.time {
        is_own_fall or mark.number > stood.number
      } else {
        mark.time > stood.time or (mark.number > stood.number and mark == @timeline().latest())
      }
  }

  if not is_own_fall and @is_out_of_date(mark) { return }

  // A line that comes after another reader's later one still tells when messages came and went.
  @log.add(mark)

  // If such a line takes the timeline higher, the later one turns out to have been out of date.
  is_highest = mark.number > @latest.number and mark == @timeline().latest()
  if mark > @latest or is_highest or (is_own_fall and mark.time == @latest.time) { @stand_at(mark) }
}

fn Belief.stand_at(edit self, mark: Mark) {
  claim @latest == mark and @timeline() == (old self).timeline()

  @latest = mark
  @log.note_report(mark.time)
}

fn Belief.timeline(self) -> read Timeline { @log.timeline() }

spec fn had_passed<L: Log>(belief: Belief<L>, mark: Mark) -> Bool {
  if belief.latest.time < mark.time { return mark.number < belief.latest.number }
  belief.timeline().marks.any(earlier => earlier.time < mark.time and mark.number < earlier.number)
}

fn Belief.is_out_of_date(self, mark: Mark) -> Bool {
  @number_before(mark.time) is some(reached) and mark.number < reached
}

fn Belief.number_before(self, time: Moment) -> Number? {
  if @latest.time < time { return @latest.number }

  marks = @timeline().marks
  marks.get(marks.partition_point(mark => mark.time < time) - 1)?.number
}
