// The words and numbers in the table's cells, and the room that they need.
import time
import ./outlook { Outlook }
import ./reader_standing { ReaderStanding }
import ./stream_standing { Basis }

pub fn timestamp(moment: Moment) -> Text {
  time.format_ms(moment.round_down(1s)).replace(".000", "")
}

// No other length of time takes more room to write.
const widest_span = 59m + 59s

// Shows the two largest units, as in "3h 05m", and drops the rest.
pub fn duration(span: Duration) -> Text {
  seconds = span.seconds()
  minutes = seconds / 60
  hours = minutes / 60
  days = hours / 24
  if span > 0s and seconds == 0 { return "<1s" }
  if minutes == 0 { return "{seconds}s" }
  if hours == 0 { return "{minutes}m {(seconds % 60).zero_pad(2)}s" }
  if days == 0 { return "{hours}h {(minutes % 60).zero_pad(2)}m" }
  if days < 100 { return "{days}d {(hours % 24).zero_pad(2)}h" }
  if days < 1000 { "{days}d" } else { "{days / 365}y" }
}

// An Int's `with_commas`, for a sum that may be too large for one.
pub fn count(number: i128) -> Text {
  require number >= 0

  if number < 1000 { "{number}" } else { "{count(number / 1000)},{Int(number % 1000).zero_pad(3)}" }
}

// "~" marks a guess, and ">" a lag that's at least this long.
pub fn lag(reader: ReaderStanding) -> Text {
  spec is_backed_up = reader.streams.any(stream => {
    stream.lag() >= reader.lag and stream.next_written is not some(:guessed(_))
  })

  spec may_be_more = reader.streams.any(stream => stream.next_written is some(:by_then(_)))

  // **A time behind that's marked ">", or has no mark, is never a guess.**
  claim if not is_backed_up and not reader.streams.is_empty() {
    result == "?" or result == "~{duration(reader.lag)}"
  }

  // Nor is a real figure passed off as a guess, or a lower bound as exact.
  claim (result == "?") == (may_be_more and reader.lag < 1s)
  claim if is_backed_up and result != "?" {
    result == if may_be_more { ">{duration(reader.lag)}" } else { duration(reader.lag) }
  }

  span = duration(reader.lag)
  has_undated = reader.streams.any(stream => stream.next_written is some(:by_then(_)))
  if has_undated and reader.lag < 1s { return "?" }
  if reader.is_lag_a_guess() { return guessed_lag(reader.lag) }
  if has_undated { ">{span}" } else { span }
}

fn guessed_lag(span: Duration) -> Text { "~{duration(span)}" }

pub const lag_width = guessed_lag(widest_span).size

// Says how many streams are in trouble, if only some are.
pub fn catch_up(reader: ReaderStanding) -> Text {
  // **Only a reader that's catching up is shown a time,** and it's that reader's, rounded up.
  claim result.starts_with("in ") == (reader.outlook is :catching_up(_))
  claim if reader.outlook is :catching_up(span) { result == "in {duration(span.round_up(1s))}" }

  // Any other reader's cell has only its reason, and perhaps how many streams that applies to.
  spec sharing = reader.streams.count(stream => stream.outlook == reader.outlook)
  claim if reason_for(reader.outlook) is some(reason) {
    result == reason or result == "{reason} {sharing}/{reader.streams.size}"
  }

  words = outlook_words(reader.outlook)
  if reader.outlook is :caught_up | :keeping_up | :catching_up(_) { return words }

  affected = reader.streams.count(stream => stream.outlook == reader.outlook)
  if 0 < affected < reader.streams.size {
    with_share(words, affected, reader.streams.size)
  } else {
    words
  }
}

fn with_share(words: Str, affected: Size, streams: Size) -> Text { "{words} {affected}/{streams}" }

// The most that `catch_up` can need for a reader of so many streams.
pub fn catch_up_width(streams: Size) -> Size {
  with_share(outlook_words(:losing_ground), streams, streams).size
}

spec fn reason_for(prospect: Outlook) -> Str? {
  match prospect {
    :catching_up(_) => none
    :caught_up => "caught up"
    :keeping_up => "keeping up"
    :measuring => "measuring"
    :not_gaining => "not gaining"
    :unreported => "no reports"
    :losing_ground => "losing ground"
    :stalled => "stalled"
  }
}

fn outlook_words(prospect: Outlook) -> Text {
  match prospect {
    :caught_up => "caught up"
    :keeping_up => "keeping up"
    :catching_up(span) => "in {duration(span.round_up(1s))}"
    :measuring => "measuring"
    :not_gaining => "not gaining"
    :unreported => "no reports"
    :losing_ground => "losing ground"
    :stalled => "stalled"
  }
}

pub fn data_loss(reader: ReaderStanding) -> Text {
  // **A reader with a warning shows it,** and any other's cell is blank.
  claim (result == "") == (reader.lost <= 0 and reader.loss_in is none)
  claim if reader.lost > 0 {
    result == "{count(reader.lost)} lost"
  } else if reader.loss_in is some(span) {
    result == if span < 1s { "any moment" } else { "in {reader.loss_basis().mark}{duration(span)}" }
  }

  if reader.lost > 0 { return lost_words(reader.lost) }
  if reader.loss_in is some(span) { forecast_words(span, reader.loss_basis()) } else { "" }
}

fn lost_words(lost: i128) -> Text { "{count(lost)} lost" }

fn forecast_words(span: Duration, basis: Basis) -> Text {
  if span < 1s { "any moment" } else { "in {basis.mark}{duration(span)}" }
}

// The most that `data_loss` can need. `has_mark` says that some forecast is marked.
pub fn data_loss_width(most_lost: i128, has_mark: Bool) -> Size {
  basis: Basis = if has_mark { :guess } else { :measured }
  forecast = max(forecast_words(0s, basis).size, forecast_words(widest_span, basis).size)
  max(lost_words(most_lost).size, forecast)
}

pub const note_width = 7

// The first of these that applies to it or to any of its streams. Not even muting hides a rewind.
pub fn note(reader: ReaderStanding, is_muted: Bool = false) -> Str {
  claim result.size <= note_width
  claim (result == "rewound") == reader.streams.any(stream => stream.rewind is not none)
  claim (result == "muted") == (result != "rewound" and is_muted)
  claim (result == "skipped")
    == (result != "rewound"
      and not is_muted
      and reader.streams.any(stream => stream.skip is not none))
  claim (result == "ahead")
    == (result != "rewound"
      and not is_muted
      and result != "skipped"
      and reader.streams.any(stream => stream.sample.last_read > stream.sample.newest))

  if reader.streams.any(stream => stream.rewind is not none) { return "rewound" }
  if is_muted { return "muted" }
  if reader.streams.any(stream => stream.skip is not none) { return "skipped" }
  if reader.streams.any(stream => stream.sample.last_read > stream.sample.newest) {
    "ahead"
  } else {
    ""
  }
}
