// Ways to type keys and read the screen in a test. A Session runs the view with no terminal.
import extra/term_ui as ui
import extra/tui
import ./app { App }
import ./helpers { at, monitor_of }
import ./samples { billing_and_audit }
import ./tuning { Tuning }
import ./view

pub const down = "\x1b[B"
pub const right_arrow = "\x1b[C"
pub const left_arrow = "\x1b[D"
pub const home = "\x1b[H"
pub const page_up = "\x1b[5~"
pub const page_down = "\x1b[6~"

pub type TableWidth = Int where 72 <= it <= 200

pub fn app_of(lines: Str, retention: Str = "") -> App {
  var app = App.new(Tuning {})
  app.board.update(monitor_of(lines, retention).standings())
  app
}

pub fn render(edit session: ui.Session, edit app: App) -> tui.Frame {
  session.render((edit provider) => with ui.View = edit provider { view.show(edit app, at(60)) })
}

pub fn press(edit session: ui.Session, edit app: App, keys: Str) -> Text {
  session.send_keys(keys)
  render(edit session, edit app).text()
}

pub fn frame_after(
  keys: Str,
  lines: Str,
  size: (Int, Int) = (80, 24),
  retention: Str = "",
) -> tui.Frame {
  var app = app_of(lines, retention), session = ui.Session.new(size)
  session.send_keys(keys)
  render(edit session, edit app)
}

pub fn screen_after(
  keys: Str,
  lines: Str = billing_and_audit,
  size: (Int, Int) = (80, 24),
  retention: Str = "",
) -> Text {
  frame_after(keys, lines, size, retention).text()
}

// The table's rows, with one space between cells.
pub fn rows_on(screen: Str) -> List<Text> {
  screen.lines()[4..]
    .filter(line => line.starts_with("▸") or line.starts_with("▾") or line.starts_with("    "))
    .map(line => line.words().list().join(" "))
}

pub fn rows_after(keys: Str, lines: Str = billing_and_audit, retention: Str = "") -> List<Text> {
  rows_on(screen_after(keys, lines, retention: retention))
}

// The heading's counts of readers.
pub fn counts_on(screen: Str) -> Text { screen.lines()[1].cut_text(" by ").0.trim() }
