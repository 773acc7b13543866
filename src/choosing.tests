// These tests choose a trace and a name by their keys, and read the screen back.
import ./testing/game { Game }

const right = "\x1b[C"
const left = "\x1b[D"

// On night 1 of seed 3, A is Thimble and appears at 17 s, B is Juniper at 30 s, C is Ground at
// 32 s, and D is Kestrel at 36 s.
fn listening_at(second: Int) -> Game {
  var game = Game.new(3)
  game.press(" ")
  game.wait_until(second)
  game
}

test "a pause takes my letter as well as my digit, and still takes no name" {
  var game = listening_at(32)
  game.press(" b4")
  expect game.screen.contains("Trace B, since 30 s, worth 296") and not game.screen.contains("kHz")
  expect game.keys_listed()
    == "Space listen   a-k ←→ trace   0-9 ↑↓ look up a name   n new season   q quit"
  expect game.ignores("\r") and game.screen.contains("Score 0")
  game.press(" \r")
  expect game.screen.contains("B Juniper  right, +296") and game.state.season.tonight.is_open(0)
}

test "in a pause, an arrow selects the trace that it would have without one" {
  (arrow, letter) = each((left, "C"), (right, "B"))  // They are in the order C, A, B.
  var game = listening_at(33)
  game.press("{each("", " ")}{arrow}")
  expect game.screen.contains("Trace {letter},")
}

test "a letter withdraws the question of quitting, and selects" {
  var game = listening_at(33)
  game.press("qc")
  expect game.screen.contains("Trace C,") and not game.screen.contains("Press q again")
  expect game.state.phase() is :paused
}

test "a letter before the night does nothing, and A is selected for me when it appears" {
  var game = Game.new(3)
  expect game.ignores("b") and not game.screen.contains("a-k")
  game.press("b ")
  game.wait_until(17)
  expect game.screen.contains("Trace A, since 17 s")
}
