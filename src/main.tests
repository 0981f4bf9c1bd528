// These tests run the real main on a fake terminal. Time is simulated, so waiting takes no time.
import sockets { FakeSignals }
import system { FakeEnv, FakeLog, FakeStdin, FakeStdout }
import unix { FakeTerminal }

with Env = FakeEnv.new(),
  Log = FakeLog.new(),
  Signals = FakeSignals.new(),
  Stdin = FakeStdin { input: [], stays_open: true },
  Stdout, Console = FakeStdout.new(),
  Terminal = FakeTerminal.new()

test "q quits, and the terminal is put back" {
  // If the q were lost, the program would rightly keep running.
  run_as_written()
  Stdin.after(1s, "\r")
  Stdin.after(2s, "qy")
  expect main() == 0 and Terminal.mode is :normal
  expect Stdout.out.contains("Reserve")
}

test "--seed rides the day that the recap then names" {
  run_as_written()
  set_time_limit(120s)
  Env.arguments = ["--seed", "4321"]
  Stdin.after(1s, "\r++")
  Stdin.after(3m, "q")
  expect main() == 0 and Stdout.out.contains("4321")
}

test "a --seed that isn't a day is refused" {
  (seed, reason) = each(
    ("4294967296", "must be 0 to 4294967295"),
    ("-1", "must be 0 to 4294967295"),
    ("x", "has to be an integer"),
  )

  Env.arguments = ["--seed", seed]
  expect main() == 2 and Log.lines == ["stage-tactics: --seed {reason} (see --help)"]
}

test "Ctrl-C isn't a success" {
  run_as_written()
  Stdin.after(1s, "\x03")
  expect main() == 130
}

test "the terminal is put back after SIGTERM" {
  run_as_written()  // If the signal were lost, the program would rightly keep running.
  Signals.after(1s, :term)
  _ = main()
  expect Terminal.mode is :normal and Signals.exit_signal == :term
}

test "it says so if there's no terminal" {
  Terminal.attached = false
  expect main() == 1 and Log.lines.any(line => line.contains("can't use the terminal"))
}
