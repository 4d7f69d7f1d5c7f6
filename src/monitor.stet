// Everything that the file has said so far.
import ./position { Position }
import ./report { Problem, Report, Sample, StreamId }
import ./standing { History, ReaderStanding, StreamStanding, Tuning }
import ./timeline { Mark, Timeline }

// How far the clock that stamps the lines may be ahead of ours. Without a limit, one wrong date
// would make every later line look out of order.
const max_clock_skew = 5m

pub type Monitor {
  pub readonly tuning: Tuning,
  // The latest time in the file. Estimates go by this, so an old file shows how things stood.
  pub readonly now: Moment? = none,
  histories: Map<StreamId, History> = Map(),
  readers: Map<Text, Map<StreamId, Position>> = Map(),
}

pub fn Monitor.new(tuning: Tuning) -> Monitor { Monitor { tuning } }

// `clock` is this machine's time.
pub fn Monitor.add_line(edit self, line: [u8], clock: Moment) {
  // **A line that's refused changes nothing.**
  claim if fails { identical(self, old self) }

  Report { reader, stream, sample } = report.parse(line) else return
  if sample.time > clock + max_clock_skew { fail Problem.in_the_future }
  if @readers.get(reader) is some(positions)
      and positions.get(stream) is some(known)
      and sample.time < known.latest.time {
    fail Problem.out_of_order
  }

  @now = max(@now else sample.time, sample.time)
  @record_history(stream, sample)
  @record_position(reader, stream, sample)
}

fn Monitor.record_history(edit self, stream: StreamId, sample: Sample) {
  newest = Mark { time: sample.time, number: sample.newest }
  oldest = Mark { time: sample.time, number: sample.oldest }
  edit history = @histories.get(stream) else {
    @histories[stream] = History {
      latest: sample,
      newest: Timeline.new(newest),
      oldest: Timeline.new(oldest),
    }

    return
  }

  if sample.time < history.latest.time { return }

  history.latest = sample
  history.newest.record(newest)
  if oldest.number != history.oldest.latest().number { history.oldest.record(oldest) }
}

fn Monitor.record_position(edit self, reader: Str, stream: StreamId, sample: Sample) {
  edit positions = @readers.get_or_insert_by(reader, () => Map<StreamId, Position>())
  if edit positions.get(stream) is some(known) {
    known.record(sample, @tuning.window)
  } else {
    positions[stream] = Position.new(sample)
  }
}

pub fn Monitor.standings(self) -> List<ReaderStanding> {
  now = @now else return []
  @readers.map((name, positions) => ReaderStanding.new(name, positions.map((id, position) => {
    history = @histories.get(id) else panic("a stream is recorded before its readers")
    StreamStanding.new(id, position, history, now, @tuning)
  })))
}
