// A stream's newest or oldest number, as far as its readers' lines are believed.
import ./report { Number }
import ./timeline { Mark, Timeline }

// The newest number needs a mark for every report, and the oldest just one for each change.
pub type Keeps = reports | changes

// `latest` is the number that the stream stands at, and the last time that a line said so.
pub type Gauge { pub readonly latest: Mark, pub readonly timeline: Timeline }

pub fn Gauge.new(first: Mark) -> Gauge {
  claim result.latest == first and result.timeline.marks == [first]

  Gauge { latest: first, timeline: Timeline.new(first) }
}

// `own_last` is the number in the same reader's last line for the stream, if it has one.
pub fn Gauge.record(edit self, mark: Mark, own_last: Number?, keeps: Keeps) {
  spec is_own_fall = own_last is some(last) and mark.number < last

  // **The number falls only when a reader's own does.**
  claim is_own_fall or @latest.number >= (old @latest).number

  // **Any other that's lower than the stream was at an earlier time changes nothing.**
  spec is_out_of_date = not is_own_fall and had_passed(old self, mark)
  claim if is_out_of_date { identical(self, old self) }

  // The rest go to the timeline, however late.
  claim if not is_out_of_date {
    @timeline == match keeps {
      :reports => timeline.updated(old @timeline, mark)
      :changes => timeline.changed(old @timeline, mark)
    }
  }

  // The stream stands at the last of them. Of those with one time that's the highest, unless a
  // reader's own then falls. A late one counts only if it's the highest and the timeline's last.
  spec stood = old @latest
  claim @latest == mark or @latest == stood
  claim if not is_out_of_date and mark != stood {
    (@latest == mark)
      == if mark.time == stood.time {
        is_own_fall or mark.number > stood.number
      } else {
        mark.time > stood.time or (mark.number > stood.number and mark == @timeline.latest())
      }
  }

  has_fallen = own_last is some(last) and mark.number < last
  if not has_fallen and @number_before(mark.time) is some(reached) and mark.number < reached {
    return
  }

  // A line that comes after another reader's later one still tells when messages came and went.
  match keeps {
    :reports => @timeline.record(mark)
    :changes => @timeline.record_change(mark)
  }

  // If such a line takes the timeline higher, the later one turns out to have been out of date.
  is_highest = mark.number > @latest.number and mark == @timeline.latest()
  if mark > @latest or is_highest or (has_fallen and mark.time == @latest.time) { @latest = mark }
}

spec fn had_passed(gauge: Gauge, mark: Mark) -> Bool {
  if gauge.latest.time < mark.time { return mark.number < gauge.latest.number }
  gauge.timeline.marks.any(earlier => earlier.time < mark.time and mark.number < earlier.number)
}

fn Gauge.number_before(self, time: Moment) -> Number? {
  if @latest.time < time { return @latest.number }

  marks = @timeline.marks
  marks.get(marks.partition_point(mark => mark.time < time) - 1)?.number
}

// What a gauge is once `mark` is recorded, for claims that can't call `record` themselves.
pub fn updated(take known: Gauge?, mark: Mark, own_last: Number?, keeps: Keeps) -> Gauge {
  var gauge = known else return Gauge.new(mark)
  gauge.record(mark, own_last, keeps)
  gauge
}
