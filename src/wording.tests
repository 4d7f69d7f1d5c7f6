import ./helpers { monitor_of }
import ./samples { stopped }
import ./screens { rows_after, rows_on, screen_after }

// Each letter's seconds.
const units = Map.of_pairs([("s", 1), ("m", 60), ("h", 3600), ("d", 86_400), ("y", 365 * 86_400)])

// In each of these, the reader has stalled, and its next message is dated a minute ago.
const measured = "-60 m 0 0 0 r 0\n60 m 0 2 0 r 0\n"
const undated = "0 u 0 900 0 r 99\n60 u 0 900 0 r 99\n"
const guessed = "0 g 0 900 0 r 899\n60 g 0 960 0 r 899\n"

fn cells(lines: Str, retention: Str = "") -> Text {
  reader = monitor_of(lines, retention).standings()[0]
  "{lag(reader)}|{catch_up(reader)}|{data_loss(reader)}|{note(reader)}"
}

// Each row up to its time behind, once every reader is unfolded and they're in order of name.
fn lags(lines: Str) -> List<Text> {
  screen = screen_after("an", lines).lines()
  end = screen[3].cut_text(" BACKLOG").0.size
  rows_on(
    screen
      .map(line => line.char_list().first_items(end).map(letter => "{letter}").join(""))
      .join("\n")
  )
}

test "a duration shows its two largest units" {
  expect [0s, 1ms, 59_999ms, 1m, 59m + 59s, 1h + 5m, 25h, 24h * 100, 24h * 3650].map(duration)
    == ["0s", "<1s", "59s", "1m 00s", "59m 59s", "1h 05m", "1d 01h", "100d", "10y"]
}

test "a duration reads back as itself, less under one of its last unit" (number: u32, shift: u8) {
  seconds = Int(number) >> (shift % 32)
  var total = 0, last_unit = 0
  for word in duration(1s * seconds).words() {
    last_unit = units[word.last_bytes(1)]
    total += last_unit * (word[..word.size - 1].to_int() else panic("no number in {word}"))
  }

  expect total <= seconds < total + last_unit
  if seconds < 1000 * 86_400 { expect (seconds - total) * 24 <= seconds }
}

test "any length of time has room under BEHIND, CATCH-UP and DATA LOSS" (
  micros: u64,
  shift: u8,
  basis: Basis,
) {
  span = 1us * Int(micros >> (4 + shift % 60))
  expect guessed_lag(span).size <= lag_width
  expect outlook_words(:catching_up(span)).size <= catch_up_width(0)
  expect forecast_words(span, basis).size <= data_loss_width(0, has_mark: basis is not :measured)
}

test "any reason has room under CATCH-UP, with its share of streams" (
  prospect: Outlook,
  streams: u16,
) {
  if prospect is :catching_up(_) { return }
  expect with_share(outlook_words(prospect), streams, streams).size <= catch_up_width(streams)
}

test "a count has commas as an Int does" (number: Int) {
  if number >= 0 { expect count(number) == number.with_commas() }
}

test "a lag that the reports can't back up is marked" {
  expect cells("0 q 0 900 1 r 99") == "?|measuring||"
  expect cells("0 q 0 900 1 r 99\n30 q 0 900 1 r 99") == ">30s|stalled||"
  expect cells("0 q 0 900 1 r 99\n30 q 0 1200 1 r 499") == "~1m 10s|in 3m 31s||"
}

test "one undated stream makes the reader's lag a lower bound" {
  expect cells("0 q 0 0 1 r 0\n60 q 0 60 1 r 9\n60 q 1 5 1 r 1") == ">50s|losing ground 1/2||"
}

test "a guess that ties with a measured lag, or with a stream that's caught up, leaves no mark" {
  guess = "30 q 0 201 0 r 0\n60 q 0 501 0 r 0\n"
  expect cells(guess).starts_with("~50s|")
  expect cells(guess + "0 q 1 0 0 r 0\n60 q 1 60 0 r 9").starts_with("50s|")

  just_written = "0 q 0 5 0 r 4\n10 q 0 9 0 other 9\n"
  expect cells(just_written).starts_with("~0s|")
  expect cells(just_written + "0 q 1 5 0 r 5").starts_with("0s|")
}

test "DATA LOSS shows what's been lost, or how soon the first loss comes" {
  expect cells("0 q 0 9000 1501 r 0\n0 q 1 9000 11 r 0") == "?|measuring|1,510 lost|"
  expect cells("0 q 0 900 0 r 599\n60 q 0 900 60 r 599") == ">1m 00s|stalled|in 9m 00s|"
  expect cells("0 q 0 900 0 r 59\n60 q 0 900 60 r 59") == ">1m 00s|stalled|any moment|"
}

test "NOTE labels a rewind, a skip and a reader that's ahead" {
  expect cells("0 q 0 0 1 r 0\n10 q 0 90 1 r 90\n30 q 0 90 1 r 44") == "25s|not gaining||rewound"
  expect cells("0 q 0 90 50 r 0\n10 q 0 90 50 r 90") == "0s|caught up||skipped"
  expect cells("0 q 0 90 1 r 95") == "0s|caught up||ahead"
}

test "an expiry forecast is marked by its message's date, unless it's any moment" {
  expect cells(measured, "5m") == "1m 00s|stalled|in 4m 00s|"
  expect cells(undated, "5m") == ">1m 00s|stalled|in <4m 00s|"
  expect cells(guessed, "5m") == "~1m 00s|stalled|in ~4m 00s|"
  expect cells("0 q 0 900 1 r 99", "5m") == "?|measuring|in <5m 00s|"
  expect cells(each(measured, undated, guessed), each("59s", "1m", "60999ms"))
    .ends_with("|any moment|")
}

test "of forecasts that tie, no mark wins and then <, but a microsecond sooner is no tie" {
  expect cells(each(guessed + undated + measured, measured + undated + guessed), "5m")
    .ends_with("|in 4m 00s|")
  expect cells(each(guessed + undated, undated + guessed), "5m").ends_with("|in <4m 00s|")
  expect cells(measured + undated + guessed, "g=5m 5m1us").ends_with("|in ~4m 00s|")
}

test "a forecast from discards wins a tie, and has no mark" {
  lines = "0 q 0 900 0 r 599\n60 q 0 900 60 r 599"
  expect cells(lines, "10m") == ">1m 00s|stalled|in 9m 00s|"
  expect cells(lines, "599s") == ">1m 00s|stalled|in <8m 59s|"
}

test "only reported discards count as lost" {
  expect cells(undated + "60 q 0 900 11 r 0", "1s").ends_with("|10 lost|")
}

test "a guess is marked as one, beside a stream that's at least so far behind" {
  expect lags(stopped) == ["▾ r ~2d 12h", "q/0 ~2d 12h", "q/1 >1m 00s"]
  expect rows_after("a", stopped)[0].starts_with("▾ r ~2d 12h 3,606 ")
}

test "a guess that's the smaller figure doesn't mark its reader" {
  expect lags("""
    09:00:00 q 1 10 0 r 5
    09:00:30 q 0 100 0 r 0
    09:01:00 q 0 400 0 r 0
    09:01:00 q 1 10 0 r 5
    """)
    == ["▾ r >1m 00s", "q/0 ~39s", "q/1 >1m 00s"]
}

test "a guess is marked as one, beside a stream with no date" {
  expect lags("""
    09:00:00 q 0 601 0 r 0
    09:01:00 q 0 1201 0 r 0
    09:01:00 q 1 10 0 r 5
    """)
    == ["▾ r ~2m 00s", "q/0 ~2m 00s", "q/1 ?"]
}

test "a guess loses a tie, whichever stream was reported first" {
  lines = each(
    "09:00:00 q 1 10 0 r 5\n09:00:30 q 0 301 0 r 0\n",
    "09:00:30 q 0 301 0 r 0\n09:00:00 q 1 10 0 r 5\n",
  ) + "09:01:00 q 0 601 0 r 0\n09:01:00 q 1 10 0 r 5"
  expect lags(lines) == ["▾ r >1m 00s", "q/0 ~1m 00s", "q/1 >1m 00s"]
  expect screen_after("a", lines).contains("message in q/1 was written by 2025-03-01T09:00:00Z.")
}
