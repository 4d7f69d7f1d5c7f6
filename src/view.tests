// The keys, and how the screen is laid out.
import io
import system { FakeDisk }
import unicode
import ./helpers { UpTo2, after_every_line, app_following, append, at, monitor_of, stamped }
import ./samples { audit_row, billing_and_audit, billing_row, long_queue, stopped, stray_report }
import ./screens {
  TableWidth, app_of, counts_on, down, frame_after, home, left_arrow, page_down, page_up, press,
  render, right_arrow, rows_after, rows_on, screen_after,
}

with Fs, Disk, FileInfo, FileControl = FakeDisk.new()

const example_file: [u8] = embed "../examples/positions.log"
const long_reader = "payments-settlement-reconciliation-consumer"

const nightly_export = """
  09:00:00 orders 0 1000 0 billing 1000
  09:00:00 orders 0 1000 0 export  1000
  09:00:00 orders 0 1000 0 search  1000
  09:00:00 mail   0 100  0 export  100
  09:01:00 orders 0 1600 0 billing 1600
  09:01:00 orders 0 1600 0 export  1000
  09:01:00 orders 0 1600 0 search  1299
  09:01:00 mail   0 100  0 export  100
  """

const muted_export = "▸ export 59s 600 stalled 1/2 muted"

data Line { wait: u8, reader: UpTo2, stream: UpTo2, newest: u32, kept: u32, last_read: u32 }

// What a name can be made of, and what's drawn for it.
table Letter | text: Str                | drawn: Str {
  plain      | "x"                      | "x"
  other      | "y"                      | "y"
  slash      | "/"                      | "/"
  wide       | "読"                     | "読"
  accented   | "e\u{301}"               | "e\u{301}"
  joined     | "👨\u{200d}👩\u{200d}👧" | "👨\u{200d}👩\u{200d}👧"
  control    | "\x1b"                   | "?"
}

type Repeats = Int where 1 <= it <= 9
type Digits = Int where 1 <= it <= 19
type ScreenWidth = Int where 40 <= it <= 200
type NameSize = Int where 0 <= it <= 90

// A line of the file, and then what the user does.
data Step { wait: u8, reader: UpTo2, stream: UpTo2, unread: u8, action: Action }

type Action = mute(row: u8) | sort(Order) | toggle_all

// What the program first shows of examples/positions.log.
fn example_frame() -> tui.Frame {
  var (app, follower) = app_following(example_file)
  var session = ui.Session.new((80, 24))
  app.poll(edit follower, after_every_line)
  render(edit session, edit app)
}

// Each row's name and time behind, once every reader is unfolded.
fn lags(lines: Str) -> List<Text> {
  var app = app_of(lines)
  app.board.toggle_all_unfolded()
  app.board.sort(:name)
  app.board.rows.map(row => "{row_name(app.board, row, 80).trim()} {wording.lag(row.standing)}")
}

fn renamed(queue: Str, second_stream: Int, reader: Str) -> Text {
  stopped
    .replace(" q 1 ", " q {second_stream} ")
    .replace(" q ", " {queue} ")
    .replace(" r ", " {reader} ")
}

fn long_names() -> Text {
  ["eu", "us"].map(region => renamed(long_queue, 11, "{long_reader}-{region}")).join("\n")
}

// The names in the first six rows of the table.
fn names_on(screen: Str) -> List<Text> {
  screen.lines()[4..10].map(line => "{line.trim_prefix("▾").words().first() else ""}")
}

// `shown` is what a space of `room` columns has of a name, whose `/number` is `suffix`.
fn expect_fitted(shown: Str, name: Str, suffix: Str, room: Int) {
  if tui.display_width(name) <= room {
    expect shown == name
    return
  }

  (start, some(kept)) = shown.cut_text("…") else panic("no … in {shown}")
  expect name.starts_with(start) and name.ends_with(kept)

  // A wide character can leave a column spare, and can't be split between the two sides.
  expect room - 1 <= tui.display_width(shown) <= room
  expect not kept.starts_with("\u{301}") and not kept.starts_with("\u{200d}")
  lean = tui.display_width(start) - tui.display_width(kept)
  if suffix.size < room { expect kept.ends_with(suffix) }
  expect lean <= 3 and (lean >= -3 or kept == suffix)
}

// The column at which the figures start, going by the table's heading.
fn behind_column(heading: Str) -> Int { tui.display_width(heading.cut_text("  BEHIND").0) }

// Splits a row of the table into the name and the figures, which start at column `at`.
fn split_row(row: Str, at: Int) -> (Text, Text) {
  var name = "", figures = ""
  for letter in unicode.graphemes(row) {
    if tui.display_width(name) < at { name.add(letter) } else { figures.add(letter) }
  }

  (name.trim_prefix("▾").trim(), figures)
}

// A reader and its one queue, which share a name. Three of the sentences name the stream.
fn rewound_screen(name: Str, number: Str, width: Int) -> List<Text> {
  lines = "09:00:00 {name} {number} 3600 0 {name} 9\n09:01:00 {name} {number} 3601 0 {name} 0"
  screen_after("a", lines, (width, 24)).lines().map(line => "{line}")
}

// A reader of `streams` streams, which is losing ground in the first. It has lost messages there,
// and those counts have about `digits` digits.
fn unfolded_table(reader: Str, queue: Str, streams: Int, digits: Int, width: Int) -> List<Text> {
  newest = 10.pow(digits - 1) + 10
  var lines = "0 {queue} 0 {newest} 0 {reader} 0\n60 {queue} 0 {newest + 9} {newest} {reader} 1"
  for stream in 1..streams { lines.add("\n60 q {stream} 5 1 {reader} 5") }
  screen_after("a", lines, (width, 24)).lines()[3..6].map(line => "{line}")
}

// The names in the table, from the top.
fn order_after(keys: Str, retention: Str = "") -> Text {
  rows_after(keys, nightly_export, retention)
    .map(row => "{row.trim_prefix("▸ ").trim_prefix("▾ ").cut(' ').0}")
    .join(" ")
}

fn as_file(lines: Str) -> Text { lines.lines().map(line => "{stamped(line)}\n").join("") }

// The text of each row of the table, by its reader and stream.
fn drawn_rows(board: Board, screen: Str) -> Map<(Text, Int?), Text> {
  var drawn = Map<(Text, Int?), Text>()
  for index, row in board.rows {
    drawn[(row.standing.name, row.stream?.number)] = screen.lines()[4 + index]
  }

  drawn
}

fn select_same_row(edit board: Board, other: Board) {
  row = other.rows.get(other.selected) else return
  board.select(board.rows.find(row) else panic("the boards have different rows"))
}

fn expect_usual_order(board: Board, plain: Board, muted: Set<Text>) {
  if board.order is not :danger {
    expect board.rows == plain.rows
    return
  }

  for is_muted in [true, false] {
    expect board.rows.filter(row => muted.has(row.standing.name) == is_muted)
      == plain.rows.filter(row => muted.has(row.standing.name) == is_muted)
  }

  expect board.readers
    .map(reader => if reader.has_warning() { 0 } else if muted.has(reader.name) { 2 } else { 1 })
    .is_sorted()
}

test "readers start in order of danger" {
  expect rows_after("") == [audit_row, billing_row]
  expect screen_after("").contains("2 readers   1 at risk of data loss   1 falling behind")
}

test "a key unfolds the selected reader, and another folds it" {
  expect rows_after(down + each("\r", " ", right_arrow)) == [
    audit_row,
    billing_row.replace("▸", "▾"),
    "orders/0 ~1m 09s 700 in 2m 20s",
    "orders/1 40s 401 in 41s",
  ]
  expect rows_after(down + right_arrow + down + each("\r", left_arrow)) == [audit_row, billing_row]
  expect rows_after("a").size == 5 and rows_after("aa").size == 2
}

test "keys choose the order" {
  lines = billing_and_audit + "\n60 orders 0 10600 1600 zoo 10000\n60 orders 9 900000 1 zoo 1"
  expect rows_after("b", lines)[0].starts_with("▸ zoo") and screen_after("b").contains("by backlog")
  expect rows_after(each("bd", "bt", "bn"), lines)[0] == audit_row
}

test "with no readers, it says what it's waiting for" {
  expect screen_after("\ra", "").contains("Waiting for a line")
}

test "a name can't send codes to the terminal" {
  expect rows_after("", "0 q 0 5 1 a\x1b[2Jb 5") == ["▸ a?[2Jb 0s 0 caught up"]
}

test "any keys on any screen leave a row selected" (choices: List<u8>, columns: u8, rows: u8) {
  var app = app_of(billing_and_audit), session = ui.Session.new((columns, rows % 40))
  _ = render(edit session, edit app)
  for choice in choices.first_items(30) {
    events = session.active_events()
    session.send_event(events[choice % events.size])
    _ = render(edit session, edit app)
    expect app.board.selected < app.board.rows.size
  }
}

test "the details are those of the selected row" {
  expect screen_after("").contains("Reading 5/s against 10/s written.")
  expect screen_after(down).contains("billing has 1,101 unread in 2 streams.")
}

test "a small screen keeps the names and the warnings" {
  screen = screen_after("", size: (60, 10))
  expect screen.contains("audit") and screen.contains("losing ground in 7m 00s")
  expect not screen.contains("BACKLOG") and not screen.contains("Reading")
}

test "names come back after a resize, or a huge number" {
  var app = app_of("0 q 0 9000000000000000000 8000000000000000000 billing 0")
  var session = ui.Session.new((80, 24))
  expect render(edit session, edit app).text().contains("9,000,000,000,000,000,000")

  app = app_of(billing_and_audit)
  session.resize((each(80, 60), 24))
  expect render(edit session, edit app).text().contains("▸ billing")
}

test "a rewind and a loss are drawn for the reader and for the stream" {
  lines = "0 q 0 9000000 1 r 5000000\n0 q 1 7 1 r 7\n10 q 0 9000000 2000001 r 0"
  expect rows_after("a", lines) == [
    "▾ r >10s 9,000,000 measuring 1/2 2,000,000 lost rewound",
    "q/0 >10s 9,000,000 measuring 2,000,000 lost rewound",
    "q/1 0s 0 caught up",
  ]
}

test "a stalled reader counts as falling behind" {
  expect screen_after("", stopped).contains("1 reader   1 falling behind")
}

test "the backlog column needs 72 columns" {
  expect screen_after("", size: (72, 24)).contains("BACKLOG")
  expect not screen_after("", size: (71, 24)).contains("BACKLOG")
}

// The claims stop at each cell's text. This checks that it's drawn whole, and in its own row.
test "every row is drawn with its own figures, and its backlog is the file's" (lines: List<Line>) {
  var seconds = 0, file = "", unread = Map<(Text, Int), Int>()
  for line in lines.first_items(15) {
    seconds += line.wait % 9  // They're all within two windows, so every reader is still reported.
    oldest = max(Int(line.newest) + 1 - line.kept, 0)
    file.add("{seconds} q {line.stream} {line.newest} {oldest} r{line.reader} {line.last_read}\n")
    unread[("r{line.reader}", line.stream)] = max(Int(line.newest) - line.last_read, 0)
  }

  var app = app_of(file), session = ui.Session.new((100, 30))
  session.send_keys("a")
  drawn = render(edit session, edit app).text().lines().map(line => line.words().list().join(" "))
  expect app.board.rows.count(row => row.stream is not none) == unread.size
  for index, Row { standing, stream } in app.board.rows {
    backlog = unread
      .filter_map(
        (key, count) => if key.0 == standing.name and (stream is none or stream?.number == key.1) {
          count
        } else {
          none
        }
      )
      .sum()
    cells: List<Text> = [
      if stream is some(id) { "q/{id.number}" } else { "▾ {standing.name}" },
      wording.lag(standing),
      backlog.with_commas(),
      wording.catch_up(standing),
      wording.data_loss(standing),
      wording.note(standing),
    ]
    expect drawn[4 + index] == cells.filter(text => text != "").join(" ")
  }
}

test "a guess is marked as one, beside a stream that's at least so far behind" {
  expect lags(stopped) == ["▾ r ~2d 12h", "q/0 ~2d 12h", "q/1 >1m 00s"]
  expect rows_after("a", stopped)[0].starts_with("▾ r ~2d 12h 3,606 ")
}

test "a guess that's the smaller figure doesn't mark its reader" {
  expect lags("""
    09:00:00 q 1 10 0 r 5
    09:00:30 q 0 100 0 r 0
    09:01:00 q 0 400 0 r 0
    09:01:00 q 1 10 0 r 5
    """)
    == ["▾ r >1m 00s", "q/0 ~39s", "q/1 >1m 00s"]
}

test "a guess is marked as one, beside a stream with no date" {
  expect lags("""
    09:00:00 q 0 601 0 r 0
    09:01:00 q 0 1201 0 r 0
    09:01:00 q 1 10 0 r 5
    """)
    == ["▾ r ~2m 00s", "q/0 ~2m 00s", "q/1 ?"]
}

test "a guess loses a tie, whichever stream was reported first" {
  lines = each(
    "09:00:00 q 1 10 0 r 5\n09:00:30 q 0 301 0 r 0\n",
    "09:00:30 q 0 301 0 r 0\n09:00:00 q 1 10 0 r 5\n",
  ) + "09:01:00 q 0 601 0 r 0\n09:01:00 q 1 10 0 r 5"
  expect lags(lines) == ["▾ r >1m 00s", "q/0 ~1m 00s", "q/1 >1m 00s"]
  expect screen_after("a", lines).contains("message in q/1 was written by 2025-03-01T09:00:00Z.")
}

test "a long name loses its middle, as the screen is resized" {
  var app = app_of(long_names()), session = ui.Session.new((80, 24))
  session.send_keys("a")
  readers = ["payments-settle…ion-consumer-eu", "payments-settle…ion-consumer-us"]
  streams = ["production.pay…s.settled.v2/0", "production.pay….settled.v2/11"]
  shown = names_on(render(edit session, edit app).text())
  expect shown == [readers[0], streams[0], streams[1], readers[1], streams[0], streams[1]]

  session.resize((60, 24))
  for index, name in names_on(render(edit session, edit app).text()) {
    expect name.ends_with(["-eu", "/0", "/11", "-us", "/0", "/11"][index]) and name.count("…") == 1
  }

  session.resize((200, 24))
  expect names_on(render(edit session, edit app).text()) == ["eu", "us"].flat_map(region => [
    "{long_reader}-{region}",
    "{long_queue}/0",
    "{long_queue}/11",
  ])
}

test "a long name leaves room for the rest of its sentence" {
  expect screen_after("a", long_names())
    .contains("Its next message in produ….v2/0 was written at 2025-02-26T21:01:00Z, at a guess.")
  expect screen_after("a" + down, long_names())
    .contains(".v2/0: oldest 0, last read 0, newest 3,601.")
}

test "a name in wide characters keeps its end, and the columns stay in line" {
  rows = screen_after("a", renamed("q", 1, "読".repeat(40) + "-eu")).lines()[4..7]
  expect rows[0].starts_with("▾ 読") and rows[0].count("…") == 1 and rows[0].contains("読-eu ")

  backlog_ends = rows.map(row => tui.display_width(row.cut_text(" stalled").0))
  expect backlog_ends == [backlog_ends[1]; 3]
}

test "any name is fitted to its room, and the figures are as they are with a short one" (
  runs: List<(Letter, Repeats)>,
  digits: Digits,
  width: ScreenWidth,
) {
  name = "n" + runs.first_items(12).map(((letter, n)) => letter.text.repeat(n)).join("")
  drawn = "n" + runs.first_items(12).map(((letter, n)) => letter.drawn.repeat(n)).join("")
  number = "1234567890123456789"[..digits]
  (short, long) = (rewound_screen("q", "0", width), rewound_screen(name, number, width))

  // On a wide screen, the figures move over for a name that needs more room.
  (short_at, figures_at) = (behind_column(short[3]), behind_column(long[3]))
  needed = 4 + tui.display_width("{drawn}/{number}")
  if width < 120 or needed < short_at { expect figures_at == short_at }
  for (row, indent, suffix) in [(4, 2, ""), (5, 4, "/{number}")] {
    (shown, figures) = split_row(long[row], figures_at)
    expect figures == split_row(short[row], short_at).1
    if figures_at - 1 > indent {
      expect_fitted(shown, drawn + suffix, suffix, figures_at - 1 - indent)
    }
  }

  if width < 80 { return }
  for row in [19, 20, 22] {
    (before, some(after)) = short[row].cut_text("q/0") else panic("no name in {short[row]}")
    expect long[row].starts_with(before) and long[row].ends_with(after)

    shown = long[row].trim_prefix(before).trim_suffix(after)
    expect_fitted(shown, "{drawn}/{number}", "/{number}", width - before.size - after.size)
  }
}

test "a name is fitted as soon as it scrolls into sight" {
  lines = List.filled_by(100, n => "0 q 0 5 1 {long_reader}-{n.zero_pad(2)} 5").join("\n")
  var app = app_of(lines), session = ui.Session.new((80, 24))
  _ = render(edit session, edit app)
  session.send_keys("\x1b[F")  // End
  frame = render(edit session, edit app)
  expect ui.highlighted_text(frame).starts_with("▸ payments-settl…ion-consumer-99 ")
  expect frame.text().count("consumer-") == 14
}

test "a long name that's whole on 100 columns is whole on a wider screen" {
  name = "{long_reader}-eu"
  width = each(100, 119, 120, 121, 160, 200)
  screen = screen_after("", "09:00:00 orders 0 1000 0 {name} 500", (width, 24))
  expect screen.lines()[4].starts_with("▸ {name} ")
}

// The message about the file takes two lines of a narrow screen, and one of a wider one.
test "a row that a wider screen brings into sight takes no room from the names" {
  var (app, follower) = app_following("damaged\n")
  app.poll(edit follower, at(60))
  app.board.sort(:name)

  var session = ui.Session.new((72, 24)), shown = 0
  lines = List.filled_by(each(12..24), n => "0 q 0 5 1 {long_reader}-{n.zero_pad(2)} 5").join("\n")
  for file in [lines, lines + "\n0 q 1 100 1 z 0\n0 q 2 0 1 z 0\n60 q 1 200 1 z 1"] {
    app.board.update(monitor_of(file).standings())
    _ = render(edit session, edit app)
  }

  for width in 72..120 {
    session.resize((width, 24))
    name = render(edit session, edit app).text().lines()[4].words().get(1) else ""
    expect name.char_count() >= shown
    shown = name.char_count()
  }
}

// The figures are measured on a screen that has no room to spare for names as short as these.
test "a wider screen never shows less of a name, which gets all the room that it needs" (
  letter: Letter,
  start: NameSize,
  end: NameSize,
  is_readers: Bool,
  streams: Repeats,
  digits: Digits,
  width: TableWidth,
  wider_by: Repeats,
) {
  name = "n" + letter.text.repeat(start) + "x".repeat(end)
  drawn = "n" + letter.drawn.repeat(start) + "x".repeat(end)
  (row, indent, suffix) = if is_readers { (1, 2, "") } else { (2, 4, "/0") }
  short = unfolded_table("r", "q", streams * 2, digits, 119)
  short_at = behind_column(short[0])

  var least = 0
  for columns in [width, width + wider_by, 119, 120, 200].sorted() {
    long = if is_readers {
      unfolded_table(name, "q", streams * 2, digits, columns)
    } else {
      unfolded_table("r", name, streams * 2, digits, columns)
    }

    room = short_at + columns - 119 - 1 - indent
    if room <= 0 { continue }

    (shown, figures) = split_row(long[row], behind_column(long[0]))
    expect tui.display_width(shown) >= least
    least = tui.display_width(shown)
    expect_fitted(shown, drawn + suffix, suffix, room)
    expect figures.trim_suffix("┃").trim()
      == split_row(short[row], short_at).1.trim_suffix("┃").trim()
  }
}

test "short names keep to 30% of a wide screen, so their figures are near them" {
  width = each(120..=140)
  expect screen_after("a", size: (width, 24)).lines()[3].cut_text("   BEHIND").0.size
    == (width - 6) * 30 / 100
}

test "m sinks the selected reader, which stays selected, and another m undoes that" {
  expect order_after("") == "export search billing"
  expect order_after("m") == "search billing export"
  expect screen_after("m", nightly_export).lines()[19] == "export has 600 unread in 2 streams."
  expect screen_after("mm", nightly_export) == screen_after("", nightly_export)
}

test "several readers can be muted" { expect order_after("m{home}m") == "billing export search" }

test "muting changes only the order of danger" {
  expect order_after(each("mt", "mb")) == "export search billing"
  expect order_after("mn") == "billing export search"
  expect order_after(each("md", "mtbnd")) == "search billing export"
}

test "on a stream's row, m mutes its reader, and that row stays selected" {
  expect order_after("\r{down}m") == "search billing export orders/0 mail/0"
  expect screen_after("\r{down}m", nightly_export).lines()[19]
    == "orders/0: oldest 0, last read 1,000, newest 1,600."
  expect order_after("\r{down}m" + each("\r", "a")) == "search billing export"
}

test "a muted reader that's further behind than the retention stays on top" {
  expect order_after("m", "45s") == "export search billing"
}

test "the line of keys fits on 80 columns" {
  expect screen_after("").lines()[23]
    == "↑↓ move  enter unfold  a all  m mute  d danger t time b backlog n name  q quit"
}

test "a muted reader's row says so in every order, and has the same figures" {
  expect rows_after("", nightly_export) == [
    "▸ export 59s 600 stalled 1/2",
    "▸ search 30s 301 losing ground",
    "▸ billing 0s 0 caught up",
  ]
  expect rows_after(each("m", "mt", "mb", "mn", "md"), nightly_export).sorted()
    == ["▸ billing 0s 0 caught up", muted_export, "▸ search 30s 301 losing ground"]
  expect rows_after("m{home}m", nightly_export)
    == ["▸ billing 0s 0 caught up", muted_export, "▸ search 30s 301 losing ground muted"]
}

test "its streams' rows read as they did" {
  rows = rows_after("\r{down}m", nightly_export)
  expect rows[2] == muted_export.replace("▸", "▾")
  expect rows[3..] == rows_after("\r", nightly_export)[1..3]
}

test "muting hides no rewind, but takes the place of the other notes" {
  expect rows_after("m", stray_report)[0].ends_with(" rewound")
  expect rows_after("am", "0 q 0 90 50 r 0\n10 q 0 90 50 r 90")
    == ["▾ r 0s 0 caught up muted", "q/0 0s 0 caught up skipped"]
  expect rows_after("am", "0 q 0 90 1 r 95")
    == ["▾ r 0s 0 caught up muted", "q/0 0s 0 caught up ahead"]
}

test "all of a muted reader's row is dimmed, selected or not, and no other row is" {
  lines = each(nightly_export, stray_report, billing_and_audit)
  move = each("", down)
  (usual, muted) = (frame_after("an{move}", lines).runs(), frame_after("anm{move}", lines).runs())
  expect muted[4].all(run => run.text.is_blank() or (run.style.dim and not run.style.bold))
  expect not usual[4].any(run => run.style.dim) and muted[5..] == usual[5..]
}

test "the heading counts a muted reader as muted, and not as falling behind" {
  (keys, counts) = each(
    ("", "3 readers   2 falling behind"),
    ("m", "3 readers   1 falling behind   1 muted"),
    ("m{home}m", "3 readers   2 muted"),
    ("nm", "3 readers   2 falling behind   1 muted"),
  )
  expect counts_on(screen_after(keys, nightly_export)) == counts
}

test "a muted reader's warning is still shown and counted" {
  expect rows_after("m") == ["{audit_row} muted", billing_row]
  expect counts_on(screen_after("m")) == "2 readers   1 at risk of data loss   1 muted"
}

test "a reader stays muted through a rotation, and once it has caught up" {
  var (app, follower) = app_following(as_file(nightly_export))
  var session = ui.Session.new((80, 24))
  app.poll(edit follower, after_every_line)
  _ = press(edit session, edit app, "m")

  io.rename("log", "log.1")
  io.save("log", as_file("""
    09:02:00 orders 0 2200 0 billing 2200
    09:02:00 orders 0 2200 0 export  2200
    09:02:00 orders 0 2200 0 search  2200
    09:02:00 mail   0 100  0 export  100
    """))
  app.poll(edit follower, after_every_line)
  rotated = render(edit session, edit app).text()
  expect counts_on(rotated) == "3 readers   1 muted"
  expect rows_on(rotated)
    == ["▸ billing 0s 0 caught up", "▸ search 0s 0 caught up", "▸ export 0s 0 caught up muted"]

  unmuted = press(edit session, edit app, "m")
  expect counts_on(unmuted) == "3 readers"
  expect rows_on(unmuted)
    == ["▸ billing 0s 0 caught up", "▸ export 0s 0 caught up", "▸ search 0s 0 caught up"]
}

test "with no rows, m does nothing, then or later" {
  var (app, follower) = app_following("")
  var session = ui.Session.new((80, 24))
  app.poll(edit follower, after_every_line)
  waiting = render(edit session, edit app).text()
  expect press(edit session, edit app, "m") == waiting

  append(as_file(nightly_export))
  app.poll(edit follower, after_every_line)
  expect render(edit session, edit app).runs()[1..] == frame_after("", nightly_export).runs()[1..]
}

// Two apps get the same lines and the same keys, except that `plain` never gets an m.
test "muting changes no figure or sentence, hides no warning or rewind, and can be undone" (
  steps: List<Step>,
  width: TableWidth,
) {
  var app = app_of(""), session = ui.Session.new((width, 30))
  var plain = app_of(""), plain_session = ui.Session.new((width, 30))
  var file = "", seconds = 0, muted = Set<Text>()
  for step in steps.first_items(20) {
    seconds += step.wait % 40
    newest = 1000 + seconds * 5
    oldest = if step.stream == 2 { newest - 200 } else { 0 }
    file.add("{seconds} q {step.stream} {newest} {oldest} r{step.reader} {newest - step.unread}\n")
    app.board.update(monitor_of(file).standings())
    plain.board.update(monitor_of(file).standings())

    var key = ""
    match step.action {
      :sort(order) => key = "{order.key}"
      :toggle_all => key = "a"
      :mute(row) => {
        app.board.select(row % app.board.rows.size)
        reader = app.board.rows[app.board.selected].standing.name
        if muted.has(reader) { muted.swap_remove(reader) } else { muted.add(reader) }
        _ = press(edit session, edit app, "m")
      }
    }

    screen = press(edit session, edit app, key)
    _ = press(edit plain_session, edit plain, key)
    select_same_row(edit plain.board, app.board)
    plain_screen = render(edit plain_session, edit plain).text()
    expect screen.lines()[20..] == plain_screen.lines()[20..]
    expect_usual_order(app.board, plain.board, muted)

    drawn = drawn_rows(app.board, screen)
    for (reader, stream), usual in drawn_rows(plain.board, plain_screen) {
      row = drawn[(reader, stream)]
      if stream is none and muted.has(reader) and not usual.ends_with("rewound") {
        expect row.strip_suffix("muted")?.trim() == usual.trim_suffix("skipped").trim()
      } else {
        expect row == usual
      }
    }
  }

  for reader in muted {
    app.board.select(
      app.board.rows.find_where(row => row.standing.name == reader) else panic("no row")
    )
    _ = press(edit session, edit app, "m")
  }

  select_same_row(edit plain.board, app.board)
  expect render(edit session, edit app).runs() == render(edit plain_session, edit plain).runs()
}

test "a long table scrolls to keep a muted row in sight, and back" {
  lines = nightly_export + List.filled_by(50, n => "\n09:01:00 q 0 5 1 r{n} 5").join("")
  var app = app_of(lines), session = ui.Session.new((80, 24))
  first = render(edit session, edit app).text()
  expect rows_on(press(edit session, edit app, "m")).last() is some(row)
    and row.starts_with(muted_export)
  expect press(edit session, edit app, "m") == first
}

test "the sentences below the table need 16 rows" {
  line = "09:00:00 orders 0 1000 0 billing 500"
  sentence = each("orders/0: oldest 0", "Its next message", "There's no speed")
  expect screen_after("", line, (80, 16)).contains(sentence)
  expect not screen_after("", line, (80, 15)).contains(sentence)
}

test "Page Down and Page Up move the selection by a screenful" {
  lines = List.filled_by(50, n => "09:00:00 orders 0 5 0 r{n.zero_pad(2)} 5").join("\n")
  (keys, reader) = each(
    (page_down.repeat(1), "r13"),
    (page_down.repeat(2), "r26"),
    (page_down.repeat(2) + page_up, "r13"),
    (page_down.repeat(5), "r49"),
  )
  expect ui.highlighted_text(frame_after(keys, lines)).starts_with("▸ {reader} ")
}

test "each kind of cell has its color" {
  (text, style) = each(
    ("losing ground", Style { color: :red }),
    ("in 10m 50s", Style { color: :cyan }),
    ("keeping up", Style { color: :green }),
    ("in 11m 25s", Style { color: :red, bold: true }),
    ("rewound", Style { color: :magenta }),
  )
  runs = example_frame().runs().flat_map(row => row)
  expect runs.first_where(run => run.text.trim() == text)?.style == style
}
