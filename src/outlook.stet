// Whether a reader will catch up, and when.
import ./exact { duration_from_micros }
import ./report { Count }
import ./speed { Speed }

pub type Outlook =
  | caught_up
  // There's a backlog, but only of messages that were written moments ago.
  | keeping_up
  | catching_up(Duration)
  // There's no speed yet.
  | measuring
  // It reads exactly as fast as messages are written.
  | not_gaining
  // The file has stopped reporting it.
  | unreported
  | losing_ground
  // It has a backlog, and reads nothing.
  | stalled

pub table severity(outlook: Outlook) -> Int {
  :caught_up      => 0
  :keeping_up     => 1
  :catching_up(_) => 2
  :measuring      => 3
  :not_gaining    => 4
  :unreported     => 5
  :losing_ground  => 6
  :stalled        => 7
}

// The outlook in one stream that's still being reported. `is_fresh` says that the reader's next
// message was written moments ago.
pub fn of_stream(backlog: Count, is_fresh: Bool, speed: Speed?) -> Outlook {
  claim (result is :caught_up) == (backlog == 0)
  claim (result is :keeping_up) == (backlog > 0 and is_fresh)
  claim (result is :catching_up(_))
    == (backlog > 0
      and not is_fresh
      and speed is some(s)
      and s.reading.messages > 0
      and s.surplus() > 0)

  // Otherwise it gives the true reason why there's no such time.
  claim result is not :unreported
  claim if backlog > 0 and not is_fresh {
    if speed is some(s) {
      (result is :stalled) == (s.reading.messages <= 0)
        and (result is :losing_ground) == (s.reading.messages > 0 and s.surplus() < 0)
        and (result is :not_gaining) == (s.reading.messages > 0 and s.surplus() == 0)
    } else {
      result is :measuring
    }
  }

  // At these speeds the backlog is gone by then, unless that's beyond what a Duration holds.
  claim if result is :catching_up(time) and speed is some(s) {
    time.micros() * s.surplus() >= backlog * s.reading.micros * s.writing.micros
      or time.micros() == 1 << 60
  }

  // And it isn't gone a microsecond sooner.
  claim if result is :catching_up(time) and speed is some(s) {
    (time.micros() - 1) * s.surplus() < backlog * s.reading.micros * s.writing.micros
  }

  if backlog == 0 { return :caught_up }
  if is_fresh { return :keeping_up }

  known = speed else return :measuring
  if known.reading.messages <= 0 { return :stalled }

  match known.backlog_trend() {
    :growing => :losing_ground
    :level => :not_gaining
    :shrinking =>
      :catching_up(duration_from_micros(known.micros_to_clear(backlog) else Int.max_value()))
  }
}

// A reader is no better off than its worst stream, and has caught up only when the last one has.
// `gain` is how fast its whole backlog shrinks. That can be negative while no stream looks bad,
// since those that are keeping up may still be slipping.
pub fn of_reader(streams: [Outlook], gain: i128) -> Outlook {
  claim every stream in streams { severity(stream) <= severity(result) }
  claim (result is :catching_up(_))
    == (gain > 0
      and streams.any(stream => stream is :catching_up(_))
      and streams.all(stream => stream is :caught_up | :keeping_up | :catching_up(_)))
  claim if result is :catching_up(time) {
    streams.has(result) and every stream in streams {
      if stream is :catching_up(its) { its <= time }
    }
  }

  // It's said to be losing ground only if a stream is, or its whole backlog is growing.
  claim streams.has(result)
    or streams.is_empty()
    or (gain < 0 and result is :losing_ground)
    or (gain == 0 and result is :not_gaining)

  var worst = Outlook.caught_up
  for at, stream in streams {
    invariant if at == 0 { worst is :caught_up } else { streams.has(worst) }

    if is_worse(stream, worst) { worst = stream }
  }

  if worst is not :catching_up(_) or gain > 0 { return worst }
  if gain == 0 { :not_gaining } else { :losing_ground }
}

fn is_worse(one: Outlook, other: Outlook) -> Bool {
  if one is :catching_up(time) and other is :catching_up(other_time) { return time > other_time }
  severity(one) > severity(other)
}
