// The sentences below the table, which give the figures behind the selected row.
import time
import ./names
import ./reader_standing { ReaderStanding }
import ./report { StreamId }
import ./speed { Rate }
import ./stream_standing { StreamStanding }
import ./wording { count, duration, timestamp }

// Names are shortened so that each sentence fits in `width` columns.
pub fn lines(reader: ReaderStanding, width: Size) -> List<Text> {
  var sentences: List<Text> = [
    place(reader, width),
    next_message(reader, width),
    speeds(reader),
    event(reader, width),
  ]
  if advice(reader, width) is some(sentence) {
    // With no event it takes that one's row, so the table seldom changes height as the selection
    // moves.
    sentences.retain(other => not other.is_empty())
    sentences.push(sentence)
  }

  sentences
}

// The name gets the room that the rest leaves. If there's none, the sentence will be cut at the
// edge of the screen anyway, so it may as well say which stream it's about.
fn naming_stream(before: Str, id: StreamId, after: Str, width: Size) -> Text {
  room = width - before.size - after.size
  before + names.fit_stream(id, if room > 0 { room } else { names.room_for_number(id) }) + after
}

fn place(reader: ReaderStanding, width: Size) -> Text {
  [stream] = reader.streams else {
    total = " has {count(reader.backlog)} unread in {reader.streams.size} streams."
    return names.fit(reader.name, max(width - total.size, 1)) + total
  }

  sample = stream.sample
  numbers = ": oldest {sample.oldest.with_commas()}, "
    + "last read {sample.last_read.with_commas()}, newest {sample.newest.with_commas()}."
  naming_stream("", stream.id, numbers, width)
}

fn next_message(reader: ReaderStanding, width: Size) -> Text {
  stream = reader.furthest_behind() else return "There's nothing to read."
  when = match stream.next_written else panic("the stream that's furthest behind has a backlog") {
    :measured(at) => "at {timestamp(at)}"
    :guessed(at) if at.ms() < time.min_millis => "long before the first report"
    :guessed(at) => "at {timestamp(at)}, at a guess"
    :by_then(at) => "by {timestamp(at)}"
  }

  naming_stream("Its next message in ", stream.id, " was written {when}.", width)
}

fn speeds(reader: ReaderStanding) -> Text {
  known = reader.streams.filter_map(stream => stream.speed)
  if known.is_empty() { return "There's no speed to go by." }

  reading = known.sum(speed => speed.reading.rate())
  writing = known.sum(speed => speed.writing.rate())
  scope = if known.size < reader.streams.size {
    ", in {known.size} of {reader.streams.size} streams"
  } else {
    ""
  }

  "Reading {per_second(reading)} against {per_second(writing)} written{scope}."
}

fn per_second(rate: Rate) -> Text {
  if rate >= 100_000_000 { return "{count((rate + 500_000) / 1_000_000)}/s" }
  if 0 < rate < 5000 { return "<0.01/s" }

  hundredths = Int((rate + 5000) / 10_000)
  if hundredths % 100 == 0 {
    "{hundredths / 100}/s"
  } else {
    "{hundredths / 100}.{(hundredths % 100).zero_pad(2)}/s"
  }
}

fn advice(reader: ReaderStanding, width: Size) -> Text? {
  stream = try reader.soonest_to_expire()
  retention = stream.retention else panic("an expiry forecast comes from a retention")
  remedy = if stream.safe_rate() is some(rate) {
    " Reading {per_second(rounded_up(rate))} would stay within that."
  } else {
    ""
  }

  naming_stream("", stream.id, " keeps {duration(retention)}.{remedy}", width)
}

// Rounds up to a speed that `per_second` writes exactly.
fn rounded_up(rate: Rate) -> Rate {
  spec last_digit = if rate >= 100_000_000 { 1_000_000 } else { 10_000 }
  claim rate <= result < rate + last_digit and result % last_digit == 0

  step: Rate = if rate >= 100_000_000 { 1_000_000 } else { 10_000 }
  (rate + step - 1).floor_div(step) * step
}

// A rewind in any stream comes first, as it does in the table.
fn event(reader: ReaderStanding, width: Size) -> Text {
  for stream in reader.streams.sorted_by(each => each.rewind is none) {
    if stream_event(stream) is some(words) {
      return naming_stream("", stream.id, " {words}.", width)
    }
  }

  ""
}

fn stream_event(stream: StreamStanding) -> Text? {
  if stream.rewind is some(rewind) {
    return "was rewound by {(rewind.from - rewind.to).with_commas()} at {timestamp(rewind.time)}"
  }

  if stream.skip is some(skip) {
    return "skipped {skip.messages.with_commas()} discarded messages at {timestamp(skip.time)}"
  }

  if stream.sample.last_read > stream.sample.newest { return "is read past its newest message" }
  if stream.outlook is :unreported {
    return "is assumed not to have moved since {timestamp(stream.reported)}"
  }

  none
}
