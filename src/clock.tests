// These tests stop and skip the clock, by the keys or by shrinking the window.
import ./testing/game { Game }
import ./testing/seed_three { listening_at }

test "a pause stops the clock, covers the display and takes no names" {
  var game = Game.new(1)
  game.press(" ...")
  before = copy game.state.season
  expect game.screen.contains("kHz")
  game.press(" .{game.right_key(0)}\r")
  game.wait(5)
  expect game.state.season == before and not game.screen.contains("kHz")
}

test "quick pauses don't hold the clock still" {
  var game = Game.new(1)
  start = game.state.season.tonight.now
  for _ in 0..10 {
    game.press(" ")
    game.session.advance(250ms)
    game.press("")
    game.press(" ")
  }

  expect game.state.season.tonight.now == start + 5
}

test "a skip stops at the end of the night" {
  var game = listening_at(87)
  game.press(".")
  expect game.screen.contains("Night 1: 0 of 4 right") and game.shown().second() == 88
}

test "a window that's too small stops the clock" {
  var game = Game.new(1)
  game.press(" ")
  before = copy game.state
  game.session.resize(each((79, 24), (80, 23)))
  game.press("")
  game.wait(5)
  expect game.state == before and game.screen.contains("at least 80 by 24")
}

test "a window that's too small covers the display and takes no names" {
  var game = Game.new(1)
  game.press(" .{game.right_key(0)}")
  before = copy game.state
  game.session.resize(each((79, 24), (80, 23)))
  game.press("\r.")
  expect game.state == before and not game.screen.contains("kHz")
  game.session.resize((80, 24))
  game.press("\r")
  expect game.screen.contains("Score 299")
}
