// One line of the positions file, which says where one reader stood in one stream at one time.
import time

// A message's number. -1 comes before the first message of a stream that counts from 0. The upper
// limit is what lets the distance between any two numbers fit in an Int.
pub type Number = Int where -1 <= it <= 9_223_372_036_854_775_806

// A number of messages in one stream.
pub type Count = Int where it >= 0

pub data StreamId { queue: Text, number: Count }

// An empty stream has an `oldest` that's one above its `newest`.
pub data Sample { time: Moment, newest: Number, oldest: Number, last_read: Number }
  where oldest <= newest + 1

pub data Report { reader: Text, stream: StreamId, sample: Sample }

// Why a line is ignored.
pub table Problem | message: Str {
  too_long        | "it's longer than 1 MiB"
  not_text        | "it isn't UTF-8 text"
  wrong_fields    | "expected TIME QUEUE STREAM NEWEST OLDEST READER LAST_READ"
  bad_time        | "the time should look like 2025-03-01T09:00:00Z"
  bad_stream      | "the stream should be a number, 0 or above"
  bad_number      | "a message number isn't a whole number from -1 to 2^63 - 2"
  oldest_too_high | "the oldest message is past the newest"
  in_the_future   | "its time is in the future"
  out_of_order    | "it's older than the last line for that reader and stream"
}

// Returns none for a blank line or a comment.
pub fn parse(line: [u8]) -> Report? {
  if line.trim().is_empty() or line.trim().starts_with("#") { return none }

  text = line.utf8() else fail Problem.not_text
  [stamp, queue, stream, newest, oldest, reader, last_read] =
    text.words().list() else fail Problem.wrong_fields

  Report {
    reader,
    stream: StreamId { queue, number: parse_stream(stream) },
    sample: parse_sample(
      stamp,
      parse_number(newest),
      parse_number(oldest),
      parse_number(last_read),
    ),
  }
}

fn parse_sample(stamp: Str, newest: Number, oldest: Number, last_read: Number) -> Sample {
  if oldest > newest + 1 { fail Problem.oldest_too_high }
  Sample { time: time.parse(stamp) else fail Problem.bad_time, newest, oldest, last_read }
}

fn parse_number(word: Str) -> Number {
  number = word.to_int() else fail Problem.bad_number
  Number.of(number) else fail Problem.bad_number
}

fn parse_stream(word: Str) -> Count {
  number = word.to_int() else fail Problem.bad_stream
  Count.of(number) else fail Problem.bad_stream
}

// The messages after the last one that was read, including any that have been discarded.
pub fn Sample.backlog(self) -> Count {
  claim result == if @last_read < @newest { @newest - @last_read } else { 0 }

  max(@newest - @last_read, 0)
}

// The part of the backlog that has been discarded, and can never be read.
pub fn Sample.lost(self) -> Count {
  claim result <= @backlog()
  claim result == max(@oldest - (@last_read + 1), 0)

  if @last_read < @oldest { @oldest - 1 - @last_read } else { 0 }
}
