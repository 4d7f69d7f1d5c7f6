// The sentences below the table, which give the figures behind the selected row.
import time
import ./position { Rate }
import ./standing { ReaderStanding, StreamStanding }
import ./wording { count, stream_name, timestamp }

pub fn lines(reader: ReaderStanding) -> List<Text> {
  [place(reader), next_message(reader), speeds(reader), event(reader)]
}

fn place(reader: ReaderStanding) -> Text {
  [stream] = reader.streams
    else return "{reader.name} has {count(reader.backlog)} unread in {reader.streams.size} streams."

  sample = stream.sample
  "{stream_name(stream.id)}: oldest {sample.oldest.with_commas()}, "
    + "last read {sample.last_read.with_commas()}, newest {sample.newest.with_commas()}."
}

fn next_message(reader: ReaderStanding) -> Text {
  stream = reader.furthest_behind() else return "There's nothing to read."
  when = match stream.next_written else panic("the stream that's furthest behind has a backlog") {
    :measured(at) => "at {timestamp(at)}"
    :guessed(at) if at.ms() < time.min_millis => "long before the first report"
    :guessed(at) => "at {timestamp(at)}, at a guess"
    :by_then(at) => "by {timestamp(at)}"
  }

  "Its next message in {stream_name(stream.id)} was written {when}."
}

fn speeds(reader: ReaderStanding) -> Text {
  known = reader.streams.filter_map(stream => stream.speed)
  if known.is_empty() { return "There's no speed to go by." }

  reading = known.sum(speed => position.rate(speed.consumed, speed.micros))
  writing = known.sum(speed => position.rate(speed.written, speed.micros))
  scope = if known.size < reader.streams.size {
    ", in {known.size} of {reader.streams.size} streams"
  } else {
    ""
  }

  "Reading {per_second(reading)} against {per_second(writing)} written{scope}."
}

fn per_second(rate: Rate) -> Text {
  if rate >= 100_000_000 { return "{count((rate + 500_000) / 1_000_000)}/s" }
  if 0 < rate < 5000 { return "<0.01/s" }

  hundredths = Int((rate + 5000) / 10_000)
  if hundredths % 100 == 0 {
    "{hundredths / 100}/s"
  } else {
    "{hundredths / 100}.{(hundredths % 100).zero_pad(2)}/s"
  }
}

// A rewind in any stream comes first, as it does in the table.
fn event(reader: ReaderStanding) -> Text {
  for stream in reader.streams.sorted_by(each => each.rewind is none) {
    if stream_event(stream) is some(words) { return "{stream_name(stream.id)} {words}." }
  }

  ""
}

fn stream_event(stream: StreamStanding) -> Text? {
  if stream.rewind is some(rewind) {
    return "was rewound by {(rewind.from - rewind.to).with_commas()} at {timestamp(rewind.time)}"
  }

  if stream.skip is some(skip) {
    return "skipped {skip.messages.with_commas()} discarded messages at {timestamp(skip.time)}"
  }

  if stream.sample.last_read > stream.sample.newest { return "is read past its newest message" }
  if stream.outlook is :unreported {
    return "is assumed not to have moved since {timestamp(stream.reported)}"
  }

  none
}
