// Types into the built program, PROGRAM, on a terminal of its own, and checks what it draws.
//
// Keep this to starting, a key or two, speed and quitting. Test whole screens with a ui.Session.
import exec
import net
import settings
import tasks
import extra/tui

// Plays the program's output on `screen`, which is a terminal emulator, until that shows `text`.
fn wait_for(terminal: net.Conn, edit screen: tui.Pane, text: Str) {
  while not screen.frame(0).text().contains(text) {
    output = tasks.limit_waits(10s, () => terminal.next()) catch _ { none }
    _ = screen.push(output else panic("it didn't show {text}, but {screen.frame(0).text()}"))
  }
}

// Stacks the caves so that much of their water is in range but out of sight, which was the slowest
// map that a search found, carries the boulder about and takes back a move. PROGRAM isn't
// optimized, so this catches only a stall. Time the real pace on what `stet build` makes.
fn try_slowest_map(terminal: net.Conn, edit screen: tui.Pane) {
  moves =
    [14, 27, 43, 25, 78, 1, 62, 54, 72].map(x => (x, ' ')) + [53, 68, 65, 29, 74].map(x => (x, 'p'))
  terminal.add("dz".bytes)
  for (x, key) in moves { terminal.add("{"H".repeat(10)}{"l".repeat(x)}{key}".bytes) }
  terminal.add("w".bytes)
  for text in ["R=sees rival", "holding a boulder"] { wait_for(terminal, edit screen, text) }

  terminal.add("{"hhhlll".repeat(5)}f".bytes)
  wait_for(terminal, edit screen, "feed 5")
  terminal.add("u".bytes)
  wait_for(terminal, edit screen, "Taken back.")
}

fn main() {
  program = settings.program("PROGRAM") else panic("PROGRAM isn't set")
  options = exec.Start {
    input: :terminal,
    output: :terminal,
    rows: 24,
    columns: 80,
    input_permit: exec.any_input(),
  }

  // To pass arguments, write "{program} ARG" in place of `program`.
  :started(child) = exec.start(program, options) else panic("it didn't start")
  terminal = Exec.stream(child, :input) else panic("it has no terminal")
  var screen = tui.Pane.new(80, 24, 0)
  wait_for(terminal, edit screen, "Press Space")
  terminal.add(" f".bytes)
  wait_for(terminal, edit screen, "feed 7")
  terminal.add("LLLL1f".bytes)
  wait_for(terminal, edit screen, "Here's your hand.")
  terminal.add("f".bytes)
  wait_for(terminal, edit screen, "feed 6")
  try_slowest_map(terminal, edit screen)
  terminal.add("q".bytes)
  wait_for(terminal, edit screen, "Press q again to quit.")
  terminal.add("q".bytes)

  // Read to the end, since it can't end while the terminal's buffer is full.
  while tasks.limit_waits(10s, () => terminal.next()) is not none {}
  if not exec.wait_for_end(child) is :exited(0) { panic("it didn't end cleanly") }
}
