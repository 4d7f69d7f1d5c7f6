import extra/term_ui as ui
import ./helpers { monitor_of }
import ./samples {
  discarding, half_speed, long_queue, stalled_early, two_queues, writing_doubled, writing_stopped,
}
import ./screens { app_of, down, render, screen_after }

fn details_of(reports: Str, retention: Str = "") -> List<Text> {
  lines(monitor_of(reports, retention).standings()[0], 80)
}

fn advice_after(keys: Str, lines: Str, retention: Str) -> Text {
  screen_after(keys, lines, retention: retention)
    .lines()
    .filter(line => line.contains(" keeps "))
    .join("\n")
}

test "the sentences give one stream's numbers, date, speeds and rewind" {
  expect details_of("0 q 7 0 1 r 0\n10 q 7 5000 1 r 4005\n30 q 7 5000 1 r 2499") == [
    "q/7: oldest 1, last read 2,499, newest 5,000.",
    "Its next message in q/7 was written at 1970-01-01T00:00:05Z.",
    "Reading 401/s against 500/s written.",
    "q/7 was rewound by 1,506 at 1970-01-01T00:00:30Z.",
  ]
}

test "the sentences add up several streams, and say how many have a speed" {
  expect details_of("0 q 0 9 1 r 1\n0 q 1 5 1 r 5\n30 q 0 9 1 r 2") == [
    "r has 7 unread in 2 streams.",
    "Its next message in q/0 was written by 1970-01-01T00:00:00Z.",
    "Reading 0.03/s against 0/s written, in 1 of 2 streams.",
    "",
  ]
}

test "a slow reader isn't said to read nothing" {
  expect details_of("0 q 0 9 1 r 1\n600 q 0 9 1 r 2")[2] == "Reading <0.01/s against 0/s written."
}

test "the sentence about a guessed date says that it's a guess" {
  expect details_of("60 q 0 50 1 r 9\n70 q 0 60 1 r 9")[1].ends_with("00:00:20Z, at a guess.")
  expect details_of("0 q 0 99999999999999 1 r 9\n9 q 0 100000000000000 1 r 9")[1]
    .ends_with("long before the first report.")
}

test "the sentences say that a reader that's no longer reported is assumed not to have moved" {
  expect details_of("0 q 0 9 1 r 9\n500 q 0 9 1 other 9")[1..] == [
    "There's nothing to read.",
    "There's no speed to go by.",
    "q/0 is assumed not to have moved since 1970-01-01T00:00:00Z.",
  ]
}

test "a skip is explained, unless there's a rewind" {
  skip = "0 q 0 90 51 r 0\n0 q 1 9 1 r 9\n10 q 0 90 51 r 60"
  expect details_of(skip)[3] == "q/0 skipped 50 discarded messages at 1970-01-01T00:00:10Z."
  expect details_of(skip + "\n10 q 1 9 1 r 3")[3].starts_with("q/1 was rewound by 6")
}

test "a reader's long name leaves room for its backlog" {
  name = "a".repeat(50) + "z".repeat(50)
  expect details_of("0 q 0 9000 1 {name} 0\n0 q 1 5 1 {name} 0")[0]
    == "{"a".repeat(24)}…{"z".repeat(24)} has 9,005 unread in 2 streams."
}

test "a sentence with no room for any name still says which stream it's about" {
  reader = monitor_of("60 orders 7 50 1 r 9\n70 orders 7 60 1 r 9").standings()[0]
  expect lines(reader, 60)[1].starts_with("Its next message in …/7 was written at ")
}

test "the speed advised is rounded up" {
  (unread, advised) = each(
    (1, "0.01"),
    (1000, "1"),
    (1001, "1.01"),
    (99_990, "99.99"),
    (99_991, "100"),
    (100_001, "101"),
    (1_234_001, "1,235"),
  )
  expect details_of("0 q 0 {unread} 0 r 0\n60 q 0 {unread} 0 r 0", "1000s")[3..]
    == ["q/0 keeps 16m 40s. Reading {advised}/s would stay within that."]
}

test "no speed is advised without one to go by, or once the next message has expired" {
  first = "0 q 0 60 0 r 0\n"
  expect details_of(first + each("", "121 q 0 60 0 other 60"), "5m").last() == "q/0 keeps 5m 00s."
  expect details_of(first + "301 q 0 60 0 r 0", "5m").last() == "q/0 keeps 5m 00s."
  expect details_of(first + "300 q 0 60 0 r 0", "5m").last()
    == "q/0 keeps 5m 00s. Reading 0.20/s would stay within that."
}

test "the advice is about the stream that expires soonest, or the first by name" {
  file = "0 z 0 9 0 r 0\n0 q 10 9 0 r 0\n0 q 2 9 0 r 0\n0 a 0 9 0 r 9"
  expect details_of(file, "5m").last() == "q/2 keeps 5m 00s."
  expect details_of(file, "5m z=4m").last() == "z/0 keeps 4m 00s."
}

test "a stream that has lost messages gets no advice, and doesn't hide another's" {
  expect details_of("0 q 0 9 5 r 0", "5m").last() == ""
  expect details_of("0 q 0 9 5 r 0\n0 q 1 9 0 r 0", "5m").last() == "q/1 keeps 5m 00s."
}

// The second file differs only in where the reader started from, and so in its speed.
test "reading at the speed that's shown leaves no expiry forecast" (
  written: u32,
  unread: u32,
  spare_seconds: u16,
) {
  last_read = 1 << 60
  newest = last_read + 1 + unread
  start = "0 q 0 {newest - written} 0 r"
  end = "100 q 0 {newest} 0 r {last_read}"
  stalled = "{start} {last_read}\n{end}"
  retention = "{monitor_of(stalled).standings()[0].lag.seconds() + 1 + spare_seconds}s"
  (_, some(rest)) = details_of(stalled, retention)[3].cut_text("Reading ") else {
    expect monitor_of(stalled).standings()[0].outlook is :keeping_up
    return
  }

  (whole, decimals) = rest.cut('/').0.cut('.')
  hundredths = (whole.replace(",", "") + (decimals else "00")).to_int() else panic("no speed")
  advised = monitor_of("{start} {last_read - hundredths}\n{end}", retention)
  expect advised.standings()[0].loss_in is none
}

test "the faster speed of writing is the one that's shown and advised" {
  sentences = details_of("0 q 0 100 0 r 90\n10 q 0 110 0 r 91\n20 q 0 201 0 r 89", "1m")
  expect sentences[2] == "Reading 0.10/s against 5.05/s written."
  expect sentences[4] == "q/0 keeps 1m 00s. Reading 5.05/s would stay within that."
}

test "a line below the table says how fast to read" {
  expect advice_after("", stalled_early, "orders=15m")
    == "orders/0 keeps 15m 00s. Reading 100/s would stay within that."
  expect advice_after("", stalled_early, "orders=8m") == "orders/0 keeps 8m 00s."
  expect advice_after("", half_speed, "8m").contains(" Reading 100/s would ")
  expect advice_after("", writing_stopped, "10m").contains(" Reading 40.01/s would ")
  expect advice_after("", writing_doubled, "10m").contains(" Reading 200/s would ")
  expect screen_after("", writing_stopped, retention: "30m") == screen_after("", writing_stopped)
}

test "the advice is about the selected row, even if its discards come sooner" {
  expect advice_after("a", two_queues, "orders=20m 30m").starts_with("orders/0 keeps 20m 00s.")
  expect advice_after("a" + down + down, two_queues, "orders=20m 30m")
    .starts_with("mail/0 keeps 30m 00s.")
  expect advice_after("", discarding, "1h")
    == "orders/0 keeps 1h 00m. Reading 10/s would stay within that."
}

test "the advice displaces no other sentence or selected row, and its long name is shortened" {
  lines = List.filled_by(each(12, 13, 14, 40), n => "60 q 0 5 1 a{n} 5\n").join("")
    + "0 {long_queue} 7 900 0 z 500\n30 {long_queue} 7 900 0 z 0\n60 {long_queue} 7 900 0 z 0"
  var app = app_of(lines, "15m"), session = ui.Session.new((80, 24))
  session.send_keys("n")
  _ = render(edit session, edit app)
  session.send_keys("\x1b[F")  // End
  frame = render(edit session, edit app)
  expect ui.highlighted_text(frame).starts_with("▸ z ")
  expect frame.text().lines()[18..22] == screen_after("n\x1b[F", lines).lines()[19..23]
  expect frame.text().lines()[22]
    == "production.pay…s.settled.v2/7 keeps 15m 00s. Reading 1/s would stay within that."
}

test "the sentences say that a reader is past the newest message" {
  expect screen_after("", "09:00:00 orders 0 100 0 billing 105").lines()[19..23] == [
    "orders/0: oldest 0, last read 105, newest 100.",
    "There's nothing to read.",
    "There's no speed to go by.",
    "orders/0 is read past its newest message.",
  ]
}
