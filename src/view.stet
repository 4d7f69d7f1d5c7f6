// What the screen shows, and what each key does.
import extra/term_ui as ui
import extra/tui { Run, Style }
import ./app { App }
import ./board { Board, Order, Row }
import ./details
import ./names
import ./outlook { Outlook }
import ./window { reported_for }
import ./wording

const alarm = Style { color: :red, bold: true }
const caution = Style { color: :yellow }
const faint = Style { dim: true }

const min_height_for_details = 12
const min_width_for_backlog = 72
const wide_screen = 120
const min_backlog_width = 8

// A reader's name comes after its arrow, and a stream's is further in.
const reader_indent = 2
const stream_indent = 4

table Column | title: Str  | align: ui.Align {
  reader     | "READER"    | :left
  behind     | "BEHIND"    | :right
  backlog    | "BACKLOG"   | :right
  catch_up   | "CATCH-UP"  | :left
  data_loss  | "DATA LOSS" | :left
  note       | "NOTE"      | :left
}

// This runs again after every key or timer, so it changes the state only inside a handler.
pub fn show(edit app: App, clock: Moment) {
  heading(app, clock)
  tally(app.board)
  ui.separator()
  if app.board.rows.is_empty() {
    ui.text("Waiting for a line like this: TIME QUEUE STREAM NEWEST OLDEST READER LAST_READ")
    ui.spacer()
  } else {
    ui.with_size((width, height) => {
      readers(edit app.board, width)
      if height >= min_height_for_details { selected_details(app.board, width) }
    })
  }

  file_problems(app)
  if app.unknown_queue() is some(queue) { unknown_queue(queue) }
  keys(edit app.board)
}

fn heading(app: App, clock: Moment) {
  ui.row(gap: 2, () => {
    ui.label("Queue Lag Watch", style: Style { bold: true }, width: :fill)
    if app.monitor.now is some(now) { ui.label("as of {wording.timestamp(now)}") }

    // Every estimate goes by the file's time, so it has to be plain when the file has gone quiet.
    if app.has_more {
      ui.label("reading…", style: caution)
    } else if app.monitor.now is some(now)
        and clock - now > reported_for(app.monitor.tuning.window) {
      ui.label("no reports for {wording.duration(clock - now)}", style: alarm)
    }
  })
}

fn tally(board: Board) {
  warned = board.readers.count(reader => reader.has_warning())
  slipping = board.readers.count(reader => {
    reader.outlook is :losing_ground | :stalled and not board.muted.has(reader.name)
  })

  var runs: List<Run> = [Run { text: board.readers.size.with_noun("reader", "readers") }]
  if warned > 0 {
    runs.push(Run { text: "   {warned} at risk of data loss", style: alarm })
  }

  if slipping > 0 {
    runs.push(Run { text: "   {slipping} falling behind", style: caution })
  }

  if not board.muted.is_empty() {
    runs.push(Run { text: "   {board.muted.size} muted", style: faint })
  }

  ui.row(gap: 2, () => {
    ui.styled_text(runs, wraps: false, width: :fill)
    ui.label("by {board.order.name}", style: faint)
  })
}

fn readers(edit board: Board, width: Size) {
  shown = Column.all.filter(column => column is not :backlog or width >= min_width_for_backlog)
  titles = shown.map(column => column_title(column, board))
  columns = List.filled_by(shown.size, at => ui.TableColumn {
    title: titles[at],
    width: column_width(shown[at], board, width),
    align: shown[at].align,
  })

  // A table remembers its widths by position, so each set of columns is a table of its own.
  selected = ui.table_list("{shown}", columns, board.rows.size, board.selected, (row, column) => {
    cell(board, board.rows[row], shown[column])
  })

  if selected != board.selected { board.select(selected) }
}

// A `:fit` column gives way on a narrow screen, as a `:fixed` one wouldn't. But it goes by the rows
// near those in sight, and a wider screen may have more of them. Padding its title to suit every
// row keeps it from taking room from the names then.
fn column_title(column: Column, board: Board) -> Text {
  match column {
    :reader => " ".repeat(reader_indent) + column.title
    :behind => column.title.pad_start(wording.lag_width)
    :backlog => column.title.pad_start(min_backlog_width)
    :catch_up => column.title.pad_end(widest_catch_up(board))
    :data_loss => column.title
    :note => column.title.pad_end(wording.note_width)
  }
}

fn widest_catch_up(board: Board) -> Size {
  board.rows.map(row => wording.catch_up(row.standing).size).max() else 0
}

// A `:fit` column never shrinks, so counts are measured here, or one huge number would hide the
// names for good.
fn column_width(column: Column, board: Board, screen_width: Size) -> ui.Length {
  match column {
    :reader => names_width(board, screen_width)
    :backlog => :fixed(backlog_width(board))
    :data_loss => :fixed(data_loss_width(board))
    :behind | :catch_up | :note => :fit
  }
}

// Names get what the figures leave. On a wide screen with room to spare, they get just what they
// need, or 30% if that's more, so that they stay near their figures.
fn names_width(board: Board, screen_width: Size) -> ui.Length {
  if screen_width < wide_screen { return :fill }

  room = screen_width - Column.all.size  // There's a gap after each column, or the scroll bar.
  spare = room - most_for_figures(board)
  var wanted = room * 30 / 100
  for row in board.rows {
    wanted = max(wanted, tui.display_width(row_name(board, row, room)))
    if wanted > spare { return :fill }
  }

  :fixed(wanted)
}

fn most_for_figures(board: Board) -> Int {
  wording.lag_width
    + backlog_width(board)
    + wording.catch_up_width(board.readers.map(reader => reader.streams.size).max() else 0)
    + data_loss_width(board)
    + wording.note_width
}

fn backlog_width(board: Board) -> Size {
  largest = board.readers.map(reader => reader.backlog).max() else 0
  max(wording.count(largest).size, min_backlog_width)
}

fn data_loss_width(board: Board) -> Size {
  most_lost = board.readers.map(reader => reader.lost).max() else 0
  has_mark = board.rows.any(row => row.standing.loss_basis() is not :measured)
  wording.data_loss_width(most_lost, has_mark)
}

fn selected_details(board: Board, width: Size) {
  ui.separator()
  for line in details.lines(board.rows[board.selected].standing, width) { ui.label(line) }
}

fn cell(board: Board, row: Row, column: Column) {
  standing = row.standing
  is_muted = row.stream is none and board.muted.has(standing.name)
  usual = cell_style(row, column)
  style = if is_muted { Style { color: usual.color, dim: true } } else { usual }
  match column {
    :reader => ui.with_size(height: :fixed(1), (width, _) => {
      ui.label(row_name(board, row, width), style)
    })
    :behind => ui.label(wording.lag(standing), style, align: :right)
    :backlog => ui.label(wording.count(standing.backlog), style, align: :right)
    :catch_up => ui.label(wording.catch_up(standing), style)
    :data_loss => ui.label(wording.data_loss(standing), style)
    :note => ui.label(wording.note(standing, is_muted), style)
  }
}

fn cell_style(row: Row, column: Column) -> Style {
  match column {
    :reader => Style { bold: row.stream is none }
    :behind | :backlog => Style {}
    :catch_up => outlook_style(row.standing.outlook)
    :data_loss => alarm
    :note => Style { color: :magenta }
  }
}

fn row_name(board: Board, row: Row, width: Size) -> Text {
  if row.stream is some(id) {
    return " ".repeat(stream_indent) + names.fit_stream(id, width - stream_indent)
  }

  arrow = if board.is_unfolded(row.standing.name) { "▾" } else { "▸" }
  arrow.pad_end(reader_indent) + names.fit(row.standing.name, width - reader_indent)
}

table outlook_style(prospect: Outlook) -> Style {
  :caught_up or :keeping_up   => Style { color: :green }
  :catching_up(_)             => Style { color: :cyan }
  :measuring                  => faint
  :not_gaining or :unreported => caution
  :losing_ground or :stalled  => Style { color: :red }
}

fn file_problems(app: App) {
  if app.trouble is some(reason) { ui.text("Can't read {reason}. Trying again.", style: alarm) }
  if app.ignored is some(ignored) {
    total = ignored.total.with_noun("line", "lines")
    ui.text("Ignored {total}. Line {ignored.last_line}: {ignored.problem.message}", style: caution)
  }
}

// It keeps to one row, so that a long name can't push anything else off the screen.
fn unknown_queue(queue: Str) {
  ui.component("unknown queue", () => ui.with_size(height: :fixed(1), (width, _) => {
    name = names.fit(queue, max(width - unknown_queue_words("").size, 1))
    ui.label(unknown_queue_words(name), style: caution)
  }))
}

fn unknown_queue_words(name: Str) -> Text { "No queue named {name}." }

fn keys(edit board: Board) {
  ui.label(
    "↑↓ move  enter unfold  a all  m mute  d danger t time b backlog n name  q quit",
    style: faint,
  )
  for order in Order.all {
    if ui.is_pressed(:char(order.key)) { board.sort(order) }
  }

  if ui.is_pressed(:enter) { board.toggle_unfolded() }
  if ui.is_pressed(:char(' ')) { board.toggle_unfolded() }
  if ui.is_pressed(:right) { board.set_unfolded(true) }
  if ui.is_pressed(:left) { board.set_unfolded(false) }
  if ui.is_pressed(:char('a')) { board.toggle_all_unfolded() }
  if ui.is_pressed(:char('m')) { board.toggle_muted() }
  if ui.is_pressed(:char('q')) { ui.quit() }
}
