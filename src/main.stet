// whylight RULES LOG
//
// Reads a home's rules and its event log, and shows why each change happened.
import cli
import io
import screen_io { ScreenIo }
import system
import terminal
import extra/term_ui as ui
import ./analysis { Analysis }
import ./app { App }
import ./log_file
import ./rules_file
import ./syntax { BadLine }
import ./view

// Traces each change in a home's lighting log back to the sensors, scenes and timers behind it.
data Options {
  rules: cli.File,  // the home's devices, scenes and automation rules
  log: cli.File,    // the event log
}

Options is cli.Cli { rules as "RULES", log as "LOG" }

// How long the program has to finish after a signal such as SIGTERM.
const time_to_stop = 5s

type Failure { message: LogLine }

fn parse_file<T: Owned>(path: Path, parse: fn(Str) -> T fails BadLine) -> T {
  text = io.read_text(path) catch e { fail Failure { message: "{e}" } }
  parse(text) catch e {
    fail Failure { message: "{path.display()}, line {e.line}: {system.unquoted_line(e.message)}" }
  }
}

fn load(options: Options) -> Analysis {
  known = parse_file(options.rules.path(), text => rules_file.parse(text))
  log = parse_file(options.log.path(), text => log_file.parse(known, text))
  Analysis.new(known, log)
}

// Takes over the terminal, runs the view until it ends, and then puts the terminal back.
fn run_on_screen(edit app: App) -> ui.Ending {
  // No key needs Alt, so Esc and a quick key are two keys.
  options = ui.Options { uses_alt: false }
  (ending, received) = terminal.full_screen(time_to_stop, screen => with ScreenIo = screen.io() {
    ui.run(edit app, options, (edit draft, edit provider) => with ui.View = edit provider {
      view.show(edit draft)
    })
  })

  // If a signal stopped the program, it exits by that signal once main has returned.
  if received is some(signal) { Signals.exit_with_signal(signal) }
  ending
}

fn main() -> u8 {
  options = cli.read<Options>("whylight") catch e { return cli.report(e) }
  study = load(options) catch e { return io.report(1, "whylight: {e.message}") }
  var app = App.new(study)
  ending = run_on_screen(edit app) catch e {
    return io.report(1, "whylight: can't use the terminal: {e}")
  }

  match ending {
    :quit => 0
    :interrupted => 130  // as a shell reports Ctrl-C
  }
}
