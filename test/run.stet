// Types into the built program, PROGRAM, on a terminal of its own, and checks what it draws.
//
// Keep this to starting, a key or two and quitting. Test whole screens with a ui.Session.
import exec
import net
import tasks
import extra/tui

// Plays the program's output on `screen`, which is a terminal emulator, until that shows `text`.
fn wait_for(terminal: net.Conn, edit screen: tui.Pane, text: Str) {
  while not screen.frame(0).text().contains(text) {
    output = tasks.limit_waits(10s, () => terminal.next()) catch _ { none }
    _ = screen.push(output else panic("it didn't show {text}, but {screen.frame(0).text()}"))
  }
}

fn main() {
  program = Env.get("PROGRAM") else panic("PROGRAM isn't set")
  options = exec.Start {
    input: :terminal,
    output: :terminal,
    rows: 24,
    columns: 80,
    input_permit: exec.any_input(),
  }

  :started(child) = exec.start("{program} --seed 3", options) else panic("it didn't start")
  terminal = Exec.stream(child, :input) else panic("it has no terminal")
  var screen = tui.Pane.new(80, 24, 0)
  wait_for(terminal, edit screen, "2 Thimble   26-50   270-510 6.8-9.2")
  terminal.add(" ".bytes)
  wait_for(terminal, edit screen, "Trace A")
  terminal.add(" k".bytes)
  wait_for(terminal, edit screen, "No trace is selected")
  terminal.add("a".bytes)
  wait_for(terminal, edit screen, "Trace A")
  terminal.add(" 35\r2\r".bytes)
  wait_for(terminal, edit screen, "2 Thimble   30-46   320-480 7.2-8.8")
  terminal.add(".".repeat(40).bytes)
  wait_for(terminal, edit screen, "Moth kept silent")
  terminal.add("l".bytes)
  wait_for(terminal, edit screen, "Appeared at 30 s")
  terminal.add("\x1b".bytes)
  wait_for(terminal, edit screen, "Night 1: 1 of 4 right")
  terminal.add("n".bytes)
  wait_for(terminal, edit screen, "Press n again for a new season")
  terminal.add("n".bytes)
  wait_for(terminal, edit screen, "2 Thimble   26-50 1520-1760  steady")
  terminal.add("qq".bytes)

  // Read to the end, since it can't end while the terminal's buffer is full.
  while tasks.limit_waits(10s, () => terminal.next()) is not none {}
  if not exec.wait_for_end(child) is :exited(0) { panic("it didn't end cleanly") }
}
