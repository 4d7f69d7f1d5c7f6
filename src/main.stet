// lagwatch FILE
//
// Follows a file of queue positions, and shows how far behind each reader is until the user quits.
import cli
import io
import screen_io { ScreenIo }
import terminal
import extra/term_ui as ui
import ./app { App }
import ./follow { Follower }
import ./retentions
import ./tuning { Tolerance, Tuning, default_tolerance, default_window }
import ./view
import ./window { Window }

// Shows how far behind each queue reader is. Each line of FILE is:
// TIME QUEUE STREAM NEWEST OLDEST READER LAST_READ
data Options {
  file: cli.File,
  // measure speeds over this long
  window: Window = default_window,
  // a reader that's no further behind is keeping up
  tolerance: Tolerance = default_tolerance,
  // how long QUEUE keeps messages, or every queue that isn't named
  retention: List<Text>,
}

Options is cli.Cli { file as "FILE", retention as "--retention [QUEUE=]TIME" }

const poll_interval = 250ms

// How long the program has to finish after a signal such as SIGTERM.
const time_to_stop = 5s

// Takes over the terminal, runs the view until it ends, and then puts the terminal back.
fn run_on_screen(edit app: App, edit follower: Follower) -> ui.Ending {
  (ending, received) = terminal.full_screen(time_to_stop, screen => with ScreenIo = screen.io() {
    // `ui.run` would copy the whole history for each key.
    ui.run_without_undo((edit provider) => with ui.View = edit provider {
      if ui.every("poll", if app.has_more { 1ms } else { poll_interval }) {
        app.poll(edit follower, Clock.now())
      }

      view.show(edit app, Clock.now())
    })
  })

  // If a signal stopped the program, it exits by that signal once main has returned.
  if received is some(signal) { Signals.exit_with_signal(signal) }
  ending
}

fn main() -> u8 {
  options = cli.read<Options>("lagwatch") catch e { return cli.report(e) }
  stated = retentions.parse(options.retention) catch mistake {
    return cli.report(cli.invalid("lagwatch", mistake.message))
  }

  var follower = Follower.open(options.file.path()) catch e { return io.report(1, "lagwatch: {e}") }
  var app =
    App.new(Tuning { window: options.window, tolerance: options.tolerance, retentions: stated })
  ending = run_on_screen(edit app, edit follower) catch e {
    return io.report(1, "lagwatch: can't use the terminal: {e}")
  }

  match ending {
    :quit => 0
    :interrupted => 130  // as a shell reports Ctrl-C
  }
}
