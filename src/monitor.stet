// Everything that the file has said so far.
import ./gauge { Gauge }
import ./history { History }
import ./logs { NewestLog, OldestLog }
import ./position { Position }
import ./reader_standing { ReaderStanding }
import ./report { Problem, Report, Sample, StreamId }
import ./stream_standing { StreamStanding }
import ./timeline { Mark }
import ./tuning { Tuning }

// How far the clock that stamps the lines may be ahead of ours. Without a limit, one wrong date
// would make every later line look out of order.
const max_clock_skew = 5m

pub type Monitor {
  pub readonly tuning: Tuning,
  // The latest time in the file. Estimates go by this, so an old file shows how things stood.
  pub readonly now: Moment? = none,
  histories: Map<StreamId, History> = Map(),
  readers: Map<Text, Map<StreamId, Position>> = Map(),
}
  claim @now is not none or @readers.is_empty()
  claim every _, positions in @readers { not positions.is_empty() }

pub fn Monitor.new(tuning: Tuning) -> Monitor {
  claim result.tuning == tuning and result.readers.is_empty() and result.histories.is_empty()

  Monitor { tuning }
}

spec fn Monitor.position_of(self, reader: Str, stream: StreamId) -> Position? {
  (try @readers.get(reader)).get(stream)
}

// `clock` is this machine's time.
pub fn Monitor.add_line(edit self, line: [u8], clock: Moment) {
  // **A line that's refused changes nothing.**
  claim if fails { identical(self, old self) }
  claim if report.parse(line) fails { fails }
  claim if report.parse(line) returns none { succeeds and identical(self, old self) }

  // A well-formed line is refused only for its time.
  claim if report.parse(line) returns some(it) {
    fails
      == (it.sample.time > clock + 5m
        or ((old self).position_of(it.reader, it.stream) is some(known)
          and it.sample.time < known.latest.time))
  }

  // **It goes to its own reader and stream,** and every other position stays as it was.
  claim if succeeds and report.parse(line) returns some(it) {
    @position_of(it.reader, it.stream)
        == position.updated((old self).position_of(it.reader, it.stream), it.sample, @tuning.window)
      and others_agree(self, old self, it.reader, it.stream)
      and @now == max(old @now else it.sample.time, it.sample.time)
  }

  // It goes to its own stream's history too, and to no other.
  claim if succeeds and report.parse(line) returns some(it) {
    @histories.get(it.stream) is some(history)
      and is_history_after(
        history,
        (old @histories).get(it.stream),
        it.sample,
        (old self).position_of(it.reader, it.stream)?.latest,
        @tuning.window,
      )
      and every id: StreamId {
        id == it.stream or @histories.get(id) == (old @histories).get(id)
      }
  }

  claim @tuning == old @tuning

  Report { reader, stream, sample } = report.parse(line) else return
  if sample.time > clock + max_clock_skew { fail Problem.in_the_future }

  own_last = @readers.get(reader)?.get(stream)?.latest
  if own_last is some(last) and sample.time < last.time { fail Problem.out_of_order }

  @now = max(@now else sample.time, sample.time)
  @record_history(stream, sample, own_last)
  @record_position(reader, stream, sample)
}

spec fn others_agree(one: Monitor, other: Monitor, reader: Str, stream: StreamId) -> Bool {
  every name: Text {
    every id: StreamId {
      (name == reader and id == stream) or one.position_of(name, id) == other.position_of(name, id)
    }
  }
}

// Each of a line's two numbers is judged separately, against the same one in `own_last`.
spec fn is_history_after(
  history: History,
  earlier: History?,
  sample: Sample,
  own_last: Sample?,
  window: Duration,
) -> Bool {
  newest = Mark { time: sample.time, number: sample.newest }
  oldest = Mark { time: sample.time, number: sample.oldest }
  if earlier is some(known) {
    history.newest == gauge.updated(known.newest, newest, own_last?.newest)
      and history.oldest == gauge.updated(known.oldest, oldest, own_last?.oldest)
  } else {
    history.newest == Gauge.new(newest, NewestLog.new(newest))
      and history.oldest == Gauge.new(oldest, OldestLog.new(oldest, window))
  }
}

fn Monitor.record_history(edit self, stream: StreamId, sample: Sample, own_last: Sample?) {
  if edit @histories.get(stream) is some(known) {
    known.record(sample, own_last)
  } else {
    @histories[stream] = History.new(sample, @tuning.window)
  }
}

fn Monitor.record_position(edit self, reader: Str, stream: StreamId, sample: Sample) {
  proved require @now is not none

  edit positions = @readers.get_or_insert_by(reader, () => Map<StreamId, Position>())
  if edit positions.get(stream) is some(known) {
    known.record(sample, @tuning.window)
  } else {
    positions[stream] = Position.new(sample)
  }
}

// Whether a line has been accepted for any of its streams.
pub fn Monitor.has_queue(self, queue: Str) -> Bool { @histories.any((id, _) => id.queue == queue) }

pub fn Monitor.standings(self) -> List<ReaderStanding> {
  // **Each reader is there once, and has just its own streams.**
  claim result.map(reader => reader.name) == @readers.keys()
  claim every at, reader in result {
    @now is some(time)
      and reader.streams == @stream_standings(@readers.entry_list()[at].value, time)
  }

  now = @now else return []
  @readers.map((name, positions) => ReaderStanding.new(name, @stream_standings(positions, now)))
}

fn Monitor.stream_standings(
  self,
  positions: Map<StreamId, Position>,
  now: Moment,
) -> List<StreamStanding> {
  // **Each stream that the reader was reported in is there exactly once,** and no other.
  claim result.map(stream => stream.id) == positions.keys()
  claim every i in 0..result.size {
    every j in i + 1..result.size { result[i].id != result[j].id }
  }

  // Each is worked out from the reader's position there, and that stream's history.
  claim every stream in result {
    positions.get(stream.id) is some(place)
      and @histories.get(stream.id) is some(history)
      and stream == StreamStanding.new(stream.id, place, history, now, @tuning)
  }

  var streams = List<StreamStanding>()
  streams.reserve(positions.size)
  for id, position in positions {
    history = @histories.get(id) else panic("a stream is recorded before its readers")
    streams.push(StreamStanding.new(id, position, history, now, @tuning))
  }

  streams
}
