const epoch = "1970-01-01T00:00:00Z"

test "a line gives a reader's place in a stream" {
  expect parse("1970-01-01T01:00:10+01:00  orders 3\t500 100 billing 420 ") == Report {
    reader: "billing",
    stream: StreamId { queue: "orders", number: 3 },
    sample: Sample { time: Moment.from_seconds(10), newest: 500, oldest: 100, last_read: 420 },
  }
}

test "blank lines and comments hold no report" {
  expect parse(each("", " \t", "# TIME QUEUE", "  #")) is none
}

test "an empty stream that counts from 0 has no backlog" {
  expect parse("{epoch} orders 0 -1 0 billing -1")?.sample.backlog() == 0
}

test "a reader that's past the newest message has no backlog" {
  expect parse("{epoch} orders 0 10 1 billing 12")?.sample.backlog() == 0
}

test "the largest backlog fits" {
  expect parse("{epoch} q 0 9223372036854775806 0 r -1")?.sample.backlog() == Int.max_value()
}

test "a damaged line says what's wrong with it" {
  expect parse([0xff, ' ', 'a']) fails :not_text
  expect parse("{epoch} orders 0 9 1 billing") fails :wrong_fields
  expect parse("{epoch} orders 0 9 1 billing 5 6") fails :wrong_fields
  expect parse("09:00 orders 0 9 1 billing 5") fails :bad_time
  expect parse("{epoch} orders {each("-1", "x")} 9 1 billing 5") fails :bad_stream
  expect parse("{epoch} orders 0 9 11 billing 5") fails :oldest_too_high

  number = each("-2", "1.5", "ten", "9223372036854775807", "99999999999999999999")
  expect parse("{epoch} orders 0 9 1 billing {number}") fails :bad_number
}

test "any numbers read back as they were written" (stream: Count, a: Number, b: Number, c: Number) {
  sample = Sample { time: Moment.epoch(), newest: max(a, b), oldest: min(a, b), last_read: c }
  expect parse("{epoch} q {stream} {sample.newest} {sample.oldest} r {c}")
    == Report { reader: "r", stream: StreamId { queue: "q", number: stream }, sample }
}

test "no bytes make the parser panic" (line: List<u8>) {
  _ = parse(line) catch _ { none }
}
