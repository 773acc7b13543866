// These tests commit names by their keys, and read the verdicts and the score back.
import ./schedule { Prediction }
import ./testing/game { Game, down, left, right, up }
import ./testing/seed_three { listening_at, play_mixed_night }

test "a name scores by when Enter is pressed, and not by when it was picked" {
  var game = Game.new(1)
  game.press(" ")
  game.wait(3)
  expect game.screen.contains("worth 300")
  game.press("{game.right_key(0)}")
  game.wait(10)
  game.press("\r")
  expect game.screen.contains("Score 290")
  game.press("a{game.right_key(0)}\r")
  game.wait(10)
  expect game.screen.contains("Score 290")
}

test "README.md's first trace goes just as it says" {
  expect Game.new(3).screen.contains("2 Thimble   26-50   270-510 6.8-9.2")
  expect listening_at(17).screen.contains("Trace A, since 17 s")
  expect listening_at(55).screen.contains("A Thimble  set without a name")
  var game = listening_at(45)
  game.press("2\r")
  expect game.screen.contains("A Thimble  right, +244") and game.screen.contains("Trace B,")
  expect game.screen.contains("2 Thimble   30-46   320-480 7.2-8.8")
}

test "the player is told at once what a trace was" {
  var game = Game.new(3)
  game.press(" .2\r")
  expect game.screen.contains("A Thimble  right, +299")
  while not game.state.season.tonight.is_open(1) { game.press(".") }
  game.press("b3\r")
  expect game.screen.contains("-300: you said Moth")
  while game.state.phase is :listening { game.press(".") }
  expect game.screen.contains("Night 1: 1 of 4 right, -1 points")
  expect game.screen.count("set without a name") == 2
}

fn Game.ranges(self) -> List<Prediction> {
  shown = @shown()
  List.filled_by(shown.candidates(), craft => shown.prediction(craft))
}

test "a right name, a wrong one, a right one and none add up to the night's points" {
  expect listening_at(27).screen.contains("Trace A, since 17 s, worth 280")
  var game = listening_at(17)
  rough = game.ranges()
  play_mixed_night(edit game, until: 27)
  tightened = game.ranges()
  expect game.screen.contains("Score 280") and tightened[1] != rough[1]

  play_mixed_night(edit game, until: 33)
  expect game.screen.contains("Score -20")
  expect game.screen.contains("B Juniper  -300: you said Ground")
  game.press("b4\r")
  expect game.screen.contains("Score -20") and game.ranges() == tightened

  play_mixed_night(edit game, until: 88)
  expect game.screen.contains("Night 1: 2 of 4 right, 260 points")
  expect game.screen.contains("B Juniper  -300: you said Ground")
  expect game.screen.contains("D Kestrel  set without a name")
  expect game.screen.contains("Moth kept silent")
}

test "whatever is pressed, a name once given stays, and only a new one moves the score" (
  seed: Int,
  choices: List<u8>,
) {
  set_time_limit(120s)
  var game = Game.new(seed)
  game.press(" ....")
  keys = [
    "a",
    "b",
    "c",
    "0",
    "1",
    "2",
    "9",
    "\r",
    "\r",
    "\r",
    " ",
    ".",
    "......",
    up,
    down,
    right,
    left,
  ]
  for choice in choices {
    before = copy game.state.season
    game.press(keys[choice % keys.size])
    after = game.state.season
    same_night = after.past.get(before.past.size) else after.tonight
    var change = 0
    for index, trace in before.tonight.traces {
      if trace.call is not none {
        expect same_night.traces[index] == trace
      } else if same_night.traces[index].call is some(call) {
        expect keys[choice % keys.size] == "\r"
        change += if call.name == trace.source {
          300 - (before.tonight.now - trace.signal.rise)
        } else {
          -300
        }
      }
    }

    expect after.score() == before.score() + change
  }
}
