// These tests run the real main on a fake terminal. Time is simulated, so waiting takes no time.
import sockets { FakeSignals }
import system { FakeEnv, FakeLog, FakeStdin, FakeStdout }
import unix { FakeTerminal }
import extra/tui
import ./clock

with Env = FakeEnv.new(),
  Log = FakeLog.new(),
  Signals = FakeSignals.new(),
  Stdin = FakeStdin { input: [], stays_open: true },
  Stdout, Console = FakeStdout.new(),
  Terminal = FakeTerminal.new()

test "q and y quit, and the terminal is put back" {
  // If the q were lost, the program would rightly keep running.
  run_as_written()
  Stdin.after(2s, "qy")
  expect main() == 0 and Terminal.mode is :normal
  expect Stdout.out.contains("Abbot") and Stdout.out.contains("You left early, with 0 points.")
}

// Only the cells that change are sent, so this plays the output until the game leaves its screen.
fn last_screen() -> Text {
  var screen = tui.Pane.new(Terminal.columns, Terminal.rows, 0)
  _ = screen.push(Stdout.out.cut_bytes("\x1b[?1049l").0)
  screen.frame(0).text()
}

test "in a terminal that's too small, q asks and y leaves" {
  run_as_written()
  Env.arguments = ["--seed", "80"]
  Stdin.after(1s, "\rn")
  Terminal.after(3s, 79, 24)
  Signals.after(3s, :winch)
  Stdin.after(4s, "q")
  Stdin.after(6s, "y")
  start = Clock.monotonic()
  expect main() == 0 and Clock.monotonic() - start > 5s
  expect last_screen().starts_with("Leave in the middle of the season?\nIt won't be saved.")
  expect Stdout.out.contains(
    "You left early, with 0 points. To play this field again, use --seed 80."
  )
}

test "Ctrl-C isn't a success" {
  run_as_written()
  Terminal.columns = each(80, 79)
  Stdin.after(1s, each("\x03", "q\x03"))
  expect main() == 130
}

test "the terminal is put back after SIGTERM" {
  run_as_written()  // If the signal were lost, the program would rightly keep running.
  Signals.after(1s, :term)
  _ = main()
  expect Terminal.mode is :normal and Signals.exit_signal == :term
}

test "it says so if there's no terminal" {
  Terminal.attached = false
  expect main() == 1 and Log.lines.any(line => line.contains("can't use the terminal"))
}

test "a season that's left to run ends by itself, and says how it went" {
  run_as_written()
  Env.arguments = ["--seed", "7", "--days", "1"]
  Stdin.after(1s, "? ")
  Stdin.after(8m, "q")
  expect main() == 0
  expect Stdout.out.contains(
    "0 points. Your rank: Summer volunteer. To play this field again, use --seed 7."
  )
}

test "--seed chooses the field" {
  run_as_written()
  seed = each(3, 7)
  Env.arguments = ["--seed", "{seed}"]
  Stdin.after(1s, "qy")
  app = App.new(u32(seed), 2)
  expect main() == 0 and Stdout.out.contains(clock.span(app.draft, app.season.now()))
}

test "the largest seed plays, and is printed on leaving" {
  run_as_written()
  Env.arguments = ["--seed", "4294967295"]
  Stdin.after(1s, "qy")
  expect main() == 0 and Stdout.out.contains("use --seed 4294967295.")
}

test "a seed that's out of range is refused, with the range" {
  Env.arguments = ["--seed", each("4294967296", "-1")]
  expect main() == 2
  expect Log.lines.any(line => line.contains("--seed must be from 0 to 4294967295"))
}

test "the seed that's printed at the end is that of the field that was played" {
  run_as_written()
  Stdin.after(1s, "2")
  Stdin.after(2s, "qy")
  expect main() == 0
  (_, some(rest)) = Stdout.out.cut_bytes("use --seed ") else panic("it printed no seed")
  seed = rest.cut('.').0.to_int() else panic("the seed isn't a number")
  notebook = App.new(u32(seed), 2).season.notebook
  for eruption in notebook.eruptions(:abbot).last_items(5) {
    expect Stdout.out.contains(clock.time_of_day(eruption.start))
  }
}

test "--days sets the season's length" {
  run_as_written()

  // A day takes a little over seven minutes.
  (wait, summary) = each((14m, "You left early"), (15m, "The season is over"))
  Env.arguments = ["--seed", "7", "--days", "2"]
  Stdin.after(1s, "? ")
  Stdin.after(wait, "qy")
  expect main() == 0 and Stdout.out.contains(summary)
}

expect Options { seed: none }.days == 2

test "a season of more than 30 days is refused" {
  Env.arguments = ["--days", "31"]
  expect main() == 2
}

test "a season of no days is refused" {
  Env.arguments = ["--days", "0"]
  expect main() == 2
}
