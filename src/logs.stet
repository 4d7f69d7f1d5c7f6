// What's kept of a stream's two numbers. The newest needs a mark for every report, to date messages
// by. The oldest needs just one for each change, to measure the discarding by.
import ./timeline { Mark, Timeline }
import ./window { reported_for }

pub trait Log: Copy + Equal + Owned {
  timeline(self) -> read Timeline

  // It's given each mark that's believed, however late.
  add(edit self, mark: Mark)

  // It's told when a line has given the number that the stream now stands at.
  note_report(edit self, time: Moment)
    claim @timeline() == (old self).timeline()
}

pub type NewestLog { reports: Timeline }

pub fn NewestLog.new(first: Mark) -> NewestLog {
  claim result.reports.marks == [first]

  NewestLog { reports: Timeline.new(first) }
}

pub NewestLog is Log {
  fn timeline(self) -> read Timeline { @reports }

  fn add(edit self, mark: Mark) {
    claim @reports == timeline.updated(old @reports, mark)

    @reports.record(mark)
  }

  // The marks have those times already.
  fn note_report(edit self, _time: Moment) {}
}

pub type OldestLog {
  changes: Timeline,
  window: Duration,
  // The times of its reports, back to one from before any reader that's still reported.
  reported: List<Moment> = [],
}

pub fn OldestLog.new(first: Mark, window: Duration) -> OldestLog {
  claim result.changes.marks == [first] and result.window == window

  OldestLog { changes: Timeline.new(first), window }
}

pub OldestLog is Log {
  fn timeline(self) -> read Timeline { @changes }

  fn add(edit self, mark: Mark) {
    claim @changes == timeline.changed(old @changes, mark, @window) and @window == old @window

    @changes.record_change(mark, @window)
  }

  fn note_report(edit self, time: Moment) {
    claim @changes == old @changes and @window == old @window

    while @reported.last() is some(other) and other >= time { @reported.pop() }
    @reported.push(time)

    // Waiting until half of the times are old makes each report cheap, however many there are.
    half = @reported.size / 2
    if @reported[half] < time - reported_for(@window) { @reported.remove_range(0, half) }
  }
}

// When the number was last reported, as of the `time` of a line whose reader is still reported.
pub fn OldestLog.reported_by(self, time: Moment) -> Moment? {
  @reported.get(@reported.partition_point(other => other <= time) - 1)
}
