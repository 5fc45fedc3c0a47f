// Next Eruption Expected At: takes over the terminal, and runs the game until the player quits.
import cli
import io
import screen_io { ScreenIo }
import terminal
import extra/term_ui as ui
import ./app { App }
import ./report
import ./season { Days }
import ./view

// A geyser watching game.
data Options {
  seed: u32?,      // play the field with this number, and not a random one
  days: Days = 2,  // how long the season lasts
}

Options is cli.Cli { seed as "--seed N", days as "--days N" }

// How long the program has to finish after a signal such as SIGTERM.
const time_to_stop = 5s

// Takes over the terminal, runs the view until it ends, and then puts the terminal back.
fn run_on_screen(edit app: App) -> ui.Ending {
  (ending, received) = terminal.full_screen(time_to_stop, screen => with ScreenIo = screen.io() {
    ui.run(edit app, (edit draft, edit provider) => with ui.View = edit provider {
      view.show(edit draft)
    })
  })

  // If a signal stopped the program, it exits by that signal once main has returned.
  if received is some(signal) { Signals.exit_with_signal(signal) }
  ending
}

fn main() -> u8 {
  options = cli.read<Options>("geysers") catch e { return cli.report(e) }
  seed = options.seed else u32(Random.below(1_000_000))
  var app = App.new(seed, options.days)
  ending = run_on_screen(edit app) catch e {
    return io.report(1, "geysers: can't use the terminal: {e}")
  }

  Console.print("{report.summary(app.season)} To play this field again, use --seed {seed}.")
  match ending {
    :quit => 0
    :interrupted => 130  // as a shell reports Ctrl-C
  }
}
