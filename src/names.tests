import system { FakeDisk }
import extra/term_ui as ui
import ./helpers { app_following, at, monitor_of }
import ./samples { long_queue, stopped }
import ./screens { TableWidth, app_of, down, render, rows_after, screen_after }

with Fs, Disk, FileInfo, FileControl = FakeDisk.new()

const long_reader = "payments-settlement-reconciliation-consumer"

// What a name can be made of, and what's drawn for it.
table Letter | text: Str                | drawn: Str {
  plain      | "x"                      | "x"
  other      | "y"                      | "y"
  slash      | "/"                      | "/"
  wide       | "読"                     | "読"
  accented   | "e\u{301}"               | "e\u{301}"
  joined     | "👨\u{200d}👩\u{200d}👧" | "👨\u{200d}👩\u{200d}👧"
  control    | "\x1b"                   | "?"
}

type Repeats = Int where 1 <= it <= 9
type Digits = Int where 1 <= it <= 19
type ScreenWidth = Int where 40 <= it <= 200
type NameSize = Int where 0 <= it <= 90

fn renamed(queue: Str, second_stream: Int, reader: Str) -> Text {
  stopped
    .replace(" q 1 ", " q {second_stream} ")
    .replace(" q ", " {queue} ")
    .replace(" r ", " {reader} ")
}

fn long_names() -> Text {
  ["eu", "us"].map(region => renamed(long_queue, 11, "{long_reader}-{region}")).join("\n")
}

// The names in the first six rows of the table.
fn names_on(screen: Str) -> List<Text> {
  screen.lines()[4..10].map(line => "{line.trim_prefix("▾").words().first() else ""}")
}

// `shown` is what a space of `room` columns has of a name, whose `/number` is `suffix`.
fn expect_fitted(shown: Str, name: Str, suffix: Str, room: Int) {
  if tui.display_width(name) <= room {
    expect shown == name
    return
  }

  (start, some(kept)) = shown.cut_text("…") else panic("no … in {shown}")
  expect name.starts_with(start) and name.ends_with(kept)

  // A wide character can leave a column spare, and can't be split between the two sides.
  expect room - 1 <= tui.display_width(shown) <= room
  expect not kept.starts_with("\u{301}") and not kept.starts_with("\u{200d}")
  lean = tui.display_width(start) - tui.display_width(kept)
  if suffix.size < room { expect kept.ends_with(suffix) }
  expect lean <= 3 and (lean >= -3 or kept == suffix)
}

// The column at which the figures start, going by the table's heading.
fn behind_column(heading: Str) -> Int { tui.display_width(heading.cut_text("  BEHIND").0) }

// Splits a row of the table into the name and the figures, which start at column `at`.
fn split_row(row: Str, at: Int) -> (Text, Text) {
  var name = "", figures = ""
  for letter in unicode.graphemes(row) {
    if tui.display_width(name) < at { name.add(letter) } else { figures.add(letter) }
  }

  (name.trim_prefix("▾").trim(), figures)
}

// A reader and its one queue, which share a name. Three of the sentences name the stream.
fn rewound_screen(name: Str, number: Str, width: Int) -> List<Text> {
  lines = "09:00:00 {name} {number} 3600 0 {name} 9\n09:01:00 {name} {number} 3601 0 {name} 0"
  screen_after("a", lines, (width, 24)).lines().map(line => "{line}")
}

// A reader of `streams` streams, which is losing ground in the first. It has lost messages there,
// and those counts have about `digits` digits.
fn unfolded_table(reader: Str, queue: Str, streams: Int, digits: Int, width: Int) -> List<Text> {
  newest = 10.pow(digits - 1) + 10
  var lines = "0 {queue} 0 {newest} 0 {reader} 0\n60 {queue} 0 {newest + 9} {newest} {reader} 1"
  for stream in 1..streams { lines.add("\n60 q {stream} 5 1 {reader} 5") }
  screen_after("a", lines, (width, 24)).lines()[3..6].map(line => "{line}")
}

test "a name shrinks a column at a time" {
  expect [7, 6, 5, 4, 3, 2, 1, 0, -1].map(room => fit("abcdef", room))
    == ["abcdef", "abcdef", "ab…ef", "a…ef", "a…f", "…f", "…", "", ""]
}

test "a stream's number is the last part of its name to be shortened" {
  id = StreamId { queue: "orders", number: 123 }
  expect [10, 9, 6, 5, 4].map(room => fit_stream(id, room))
    == ["orders/123", "orde…/123", "o…/123", "…/123", "o…23"]
}

test "a flag isn't split, and nor is a number whose slash joins the letter before it" {
  expect fit("🇫🇷🇩🇪🇮🇹🇪🇸", 6) == "🇫🇷…🇪🇸"
  expect fit_stream(StreamId { queue: "orders\u{600}", number: 1 }, 4) == "o…\u{600}/1"
}

test "a name can't send codes to the terminal" {
  expect rows_after("", "0 q 0 5 1 a\x1b[2Jb 5") == ["▸ a?[2Jb 0s 0 caught up"]
}

test "a long name loses its middle, as the screen is resized" {
  var app = app_of(long_names()), session = ui.Session.new((80, 24))
  session.send_keys("a")
  readers = ["payments-settle…ion-consumer-eu", "payments-settle…ion-consumer-us"]
  streams = ["production.pay…s.settled.v2/0", "production.pay….settled.v2/11"]
  shown = names_on(render(edit session, edit app).text())
  expect shown == [readers[0], streams[0], streams[1], readers[1], streams[0], streams[1]]

  session.resize((60, 24))
  for index, name in names_on(render(edit session, edit app).text()) {
    expect name.ends_with(["-eu", "/0", "/11", "-us", "/0", "/11"][index]) and name.count("…") == 1
  }

  session.resize((200, 24))
  expect names_on(render(edit session, edit app).text()) == ["eu", "us"].flat_map(region => [
    "{long_reader}-{region}",
    "{long_queue}/0",
    "{long_queue}/11",
  ])
}

test "a long name leaves room for the rest of its sentence" {
  expect screen_after("a", long_names())
    .contains("Its next message in produ….v2/0 was written at 2025-02-26T21:01:00Z, at a guess.")
  expect screen_after("a" + down, long_names())
    .contains(".v2/0: oldest 0, last read 0, newest 3,601.")
}

test "a name in wide characters keeps its end, and the columns stay in line" {
  rows = screen_after("a", renamed("q", 1, "読".repeat(40) + "-eu")).lines()[4..7]
  expect rows[0].starts_with("▾ 読") and rows[0].count("…") == 1 and rows[0].contains("読-eu ")

  backlog_ends = rows.map(row => tui.display_width(row.cut_text(" stalled").0))
  expect backlog_ends == [backlog_ends[1]; 3]
}

test "any name is fitted to its room, and the figures are as they are with a short one" (
  runs: List<(Letter, Repeats)>,
  digits: Digits,
  width: ScreenWidth,
) {
  name = "n" + runs.first_items(12).map(((letter, n)) => letter.text.repeat(n)).join("")
  drawn = "n" + runs.first_items(12).map(((letter, n)) => letter.drawn.repeat(n)).join("")
  number = "1234567890123456789"[..digits]
  (short, long) = (rewound_screen("q", "0", width), rewound_screen(name, number, width))

  // On a wide screen, the figures move over for a name that needs more room.
  (short_at, figures_at) = (behind_column(short[3]), behind_column(long[3]))
  needed = 4 + tui.display_width("{drawn}/{number}")
  if width < 120 or needed < short_at { expect figures_at == short_at }
  for (row, indent, suffix) in [(4, 2, ""), (5, 4, "/{number}")] {
    (shown, figures) = split_row(long[row], figures_at)
    expect figures == split_row(short[row], short_at).1
    if figures_at - 1 > indent {
      expect_fitted(shown, drawn + suffix, suffix, figures_at - 1 - indent)
    }
  }

  if width < 80 { return }
  for row in [19, 20, 22] {
    (before, some(after)) = short[row].cut_text("q/0") else panic("no name in {short[row]}")
    expect long[row].starts_with(before) and long[row].ends_with(after)

    shown = long[row].trim_prefix(before).trim_suffix(after)
    expect_fitted(shown, "{drawn}/{number}", "/{number}", width - before.size - after.size)
  }
}

test "a name is fitted as soon as it scrolls into sight" {
  lines = List.filled_by(100, n => "0 q 0 5 1 {long_reader}-{n.zero_pad(2)} 5").join("\n")
  var app = app_of(lines), session = ui.Session.new((80, 24))
  _ = render(edit session, edit app)
  session.send_keys("\x1b[F")  // End
  frame = render(edit session, edit app)
  expect ui.highlighted_text(frame).starts_with("▸ payments-settl…ion-consumer-99 ")
  expect frame.text().count("consumer-") == 14
}

test "a long name that's whole on 100 columns is whole on a wider screen" {
  name = "{long_reader}-eu"
  width = each(100, 119, 120, 121, 160, 200)
  screen = screen_after("", "09:00:00 orders 0 1000 0 {name} 500", (width, 24))
  expect screen.lines()[4].starts_with("▸ {name} ")
}

// The message about the file takes two lines of a narrow screen, and one of a wider one.
test "a row that a wider screen brings into sight takes no room from the names" {
  var (app, follower) = app_following("damaged\n")
  app.poll(edit follower, at(60))
  app.board.sort(:name)

  var session = ui.Session.new((72, 24)), shown = 0
  lines = List.filled_by(each(12..24), n => "0 q 0 5 1 {long_reader}-{n.zero_pad(2)} 5").join("\n")
  for file in [lines, lines + "\n0 q 1 100 1 z 0\n0 q 2 0 1 z 0\n60 q 1 200 1 z 1"] {
    app.board.update(monitor_of(file).standings())
    _ = render(edit session, edit app)
  }

  for width in 72..120 {
    session.resize((width, 24))
    name = render(edit session, edit app).text().lines()[4].words().get(1) else ""
    expect name.char_count() >= shown
    shown = name.char_count()
  }
}

// The figures are measured on a screen that has no room to spare for names as short as these.
test "a wider screen never shows less of a name, which gets all the room that it needs" (
  letter: Letter,
  start: NameSize,
  end: NameSize,
  is_readers: Bool,
  streams: Repeats,
  digits: Digits,
  width: TableWidth,
  wider_by: Repeats,
) {
  name = "n" + letter.text.repeat(start) + "x".repeat(end)
  drawn = "n" + letter.drawn.repeat(start) + "x".repeat(end)
  (row, indent, suffix) = if is_readers { (1, 2, "") } else { (2, 4, "/0") }
  short = unfolded_table("r", "q", streams * 2, digits, 119)
  short_at = behind_column(short[0])

  var least = 0
  for columns in [width, width + wider_by, 119, 120, 200].sorted() {
    long = if is_readers {
      unfolded_table(name, "q", streams * 2, digits, columns)
    } else {
      unfolded_table("r", name, streams * 2, digits, columns)
    }

    room = short_at + columns - 119 - 1 - indent
    if room <= 0 { continue }

    (shown, figures) = split_row(long[row], behind_column(long[0]))
    expect tui.display_width(shown) >= least
    least = tui.display_width(shown)
    expect_fitted(shown, drawn + suffix, suffix, room)
    expect figures.trim_suffix("┃").trim()
      == split_row(short[row], short_at).1.trim_suffix("┃").trim()
  }
}

test "short names keep to 30% of a wide screen, so their figures are near them" {
  width = each(120..=140)
  expect screen_after("a", size: (width, 24)).lines()[3].cut_text("   BEHIND").0.size
    == (width - 6) * 30 / 100
}
