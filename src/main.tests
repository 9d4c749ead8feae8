// These tests run the real main on a fake terminal. Time is simulated, so waiting takes no time.
import sockets { FakeSignals }
import system { FakeEnv, FakeLog, FakeStdin, FakeStdout }
import unix { FakeTerminal }

with Env = FakeEnv.new(),
  Log = FakeLog.new(),
  Signals = FakeSignals.new(),
  Stdin = FakeStdin { input: [], stays_open: true },
  Stdout, Console = FakeStdout.new(),
  Terminal = FakeTerminal.new()

test "q quits in the help, as does a second q in the game, and the terminal is put back" {
  // If the q were lost, the program would rightly keep running.
  run_as_written()
  Stdin.after(2s, each("q", " qq"))
  expect main() == 0 and Terminal.mode is :normal
  expect Stdout.out.contains("Brutus")
}

test "Ctrl-C isn't a success" {
  run_as_written()
  Stdin.after(1s, each("\x03", " \x03", " q\x03"))
  expect main() == 130
}

test "the terminal is put back after SIGTERM" {
  run_as_written()  // If the signal were lost, the program would rightly keep running.
  Signals.after(1s, :term)
  _ = main()
  expect Terminal.mode is :normal and Signals.exit_signal == :term
}

test "it says so if there's no terminal" {
  Terminal.attached = false
  expect main() == 1 and Log.lines.any(line => line.contains("can't use the terminal"))
}

test "a key that's read along with a diary's doesn't act out of view" {
  run_as_written()
  Stdin.after(1s, " zLLL1f")
  Stdin.after(2s, "qq")
  expect main() == 0
  expect Stdout.out.contains("Here's your hand.") and not Stdout.out.contains("6 falling")
}

test "a seed that isn't a number starts no game" {
  Env.arguments = ["--seed", "fish"]
  expect main() == 2 and Stdout.out.is_empty()
  expect Log.lines == ["fishtank: --seed has to be an integer (see --help)"]
}
