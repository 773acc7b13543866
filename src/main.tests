// These tests run the real main on a fake terminal. Time is simulated, so waiting takes no time.
import sockets { FakeSignals }
import system { FakeEnv, FakeLog, FakeStdin, FakeStdout }
import unix { FakeTerminal }

with Env = FakeEnv.new(),
  Log = FakeLog.new(),
  Signals = FakeSignals.new(),
  Stdin = FakeStdin { input: [], stays_open: true },
  Stdout, Console = FakeStdout.new(),
  Terminal = FakeTerminal.new()

test "q quits, and the terminal is put back" {
  // If the q were lost, the program would rightly keep running.
  run_as_written()
  Stdin.after(1s, " ")
  Stdin.after(2s, "qq")
  expect main() == 0 and Terminal.mode is :normal
  expect Stdout.out.contains("Kestrel")
}

test "Ctrl-C isn't a success, and quits at once, with or without the question" {
  run_as_written()
  Stdin.after(1s, each("\x03", "q\x03"))
  expect main() == 130
}

test "Q answers the question, however long it has stood" {
  run_as_written()
  Stdin.after(1s, "q")
  Stdin.after(10m, "Q")
  expect main() == 0 and Stdout.out.contains("Press q again to quit")
}

// These are Esc, Ctrl-L, Ctrl-Z, the keypad's 5 and a pasted q.
test "a key that the game has no use for withdraws the question too" {
  run_as_written()
  Stdin.after(1s, "q")
  Stdin.after(2s, each("\x1b", "\x0c", "\x1a", "\x1b[E", "\x1b[200~q\x1b[201~"))
  Stdin.after(3s, "q")
  Stdin.after(4s, "\x03")
  expect main() == 130
}

test "the terminal is put back after SIGTERM" {
  run_as_written()  // If the signal were lost, the program would rightly keep running.
  Signals.after(1s, :term)
  _ = main()
  expect Terminal.mode is :normal and Signals.exit_signal == :term
}

test "it says so if there's no terminal" {
  Terminal.attached = false
  expect main() == 1 and Log.lines.any(line => line.contains("can't use the terminal"))
}

test "a seed that isn't an integer, or is out of range, is refused" {
  (seed, problem) = each(("x", "has to be an integer"), ("9223372036854775808", "is out of range"))
  Env.arguments = ["--seed", seed]
  expect main() == 2 and Stdout.out.is_empty()
  expect Log.lines == ["satellites: --seed {problem} (see --help)"]
}
