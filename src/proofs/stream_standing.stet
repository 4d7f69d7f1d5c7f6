// What must never happen to a reader, stated without the rules that are meant to prevent it.
part of stream_standing

// **A loss that's on its way is warned of.** Let the reader and the discarding run on at their
// speeds, by any measure, for any time under a week. If the oldest message has then passed the
// reader's next one, and the reader hasn't caught up first, it has been told of a loss by then.
// Only a reader that's keeping up is let off.
pub proof fn no_loss_is_a_surprise(
  place: Position,
  history: History,
  now: Moment,
  tuning: Tuning,
  id: StreamId,
  scope: Scope,
  measure: Measure,
  wait: Duration,
) {
  require 0s <= wait < 24h * 7

  spec stream = StreamStanding.new(id, place, history, now, tuning)
  spec sample = stream.sample
  spec read_rate = if stream.speed is some(s) { s.reading.rate() } else { 0 }
  spec reader = stream.as_reader(place)
  spec measured = discards.pace_in(scope, measure, history.oldest, reader, tuning.window)
  claim if (scope is :all or discards.own_scopes_count(history.oldest, reader))
      and measured is some(pace)
      and sample.last_read < sample.newest
      and discards.after(wait, sample.last_read + 1, read_rate)
        < discards.after(wait, sample.oldest + pace.overdue, pace.rate)
      and stream.outlook is not :keeping_up
      and not (stream.outlook is :catching_up(finish) and finish < wait) {
    sample.lost() > 0 or (stream.loss_in is some(warning) and warning <= wait)
  }

  if measured is some(pace) {
    discards.overtaking_is_forecast(sample, pace, read_rate, wait)
  }
}

// **Silence is never good news.** If a stream's last line left its reader with a warning, then the
// reader still has one at any later time, and it gives no longer than it did. That line's numbers
// may be out of date, and if its oldest was, the reader may turn out to have lost messages already.
pub proof fn silence_keeps_a_warning(
  place: Position,
  history: History,
  later: Moment,
  tuning: Tuning,
  id: StreamId,
) {
  require history.oldest.latest().time <= place.latest.time <= later
  require history.newest.number() >= place.latest.newest
  require history.oldest.number() >= place.latest.oldest

  spec silent = StreamStanding.new(id, place, history, later, tuning)
  claim if StreamStanding.new(id, place, history, place.latest.time, tuning).loss_in is some(was) {
    (silent.loss_in is some(left) and left <= was)
      or (silent.sample.lost() > 0 and history.oldest.number() > place.latest.oldest)
  }

  spec heard = StreamStanding.new(id, place, history, place.latest.time, tuning)
  if StreamStanding.new(id, place, history, later, tuning) returns _
      and StreamStanding.new(id, place, history, place.latest.time, tuning) returns _
      and silent.outlook is :unreported {
    discards.silence_keeps_the_forecast(
      history.oldest,
      heard.as_reader(place),
      silent.as_reader(place),
      tuning.window,
    )
  }
}

// **Stating a retention never removes or delays a warning,** and changes nothing that BEHIND,
// BACKLOG, CATCH-UP, NOTE or the count of lost messages comes from.
pub proof fn a_retention_only_adds_warnings(
  place: Position,
  history: History,
  now: Moment,
  tuning: Tuning,
  id: StreamId,
) {
  spec unstated = Tuning { window: tuning.window, tolerance: tuning.tolerance }
  spec plain = StreamStanding.new(id, place, history, now, unstated)
  spec stated = StreamStanding.new(id, place, history, now, tuning)
  claim is_no_later(stated.loss_in, plain.loss_in)
  claim (
    stated.sample,
    stated.next_written,
    stated.speed,
    stated.outlook,
    stated.rewind,
    stated.skip,
  ) == (plain.sample, plain.next_written, plain.speed, plain.outlook, plain.rewind, plain.skip)
}

// **A reader that's further behind than the retention always has a warning,** whatever its outlook.
pub proof fn an_expired_message_is_warned_of(
  place: Position,
  history: History,
  now: Moment,
  tuning: Tuning,
  id: StreamId,
) {
  spec stream = StreamStanding.new(id, place, history, now, tuning)
  claim if tuning.retentions.of_queue(id.queue) is some(retention) and stream.lag() > retention {
    stream.sample.lost() > 0 or stream.loss_in == 0s
  }
}
