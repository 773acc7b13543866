import ./schedule
import ./testing/game { Game, down, left, right, up }
import ./testing/nights { nights_so_far }
import ./testing/play
import ./testing/screen { Screen, text_of }
import ./testing/seed_three { listening_at, play_mixed_night }
import ./testing/verdicts { points_of, title_of, verdict_of }

const question = "Press q again to quit"

test "a name scores by when Enter is pressed, and not by when it was picked" {
  var game = Game.new(1)
  game.press(" ")
  game.wait(3)
  expect game.screen.contains("worth 300")
  game.press("{game.right_key(0)}")
  game.wait(10)
  game.press("\r")
  expect game.screen.contains("Score 290")
  game.press("a{game.right_key(0)}\r")
  game.wait(10)
  expect game.screen.contains("Score 290")
}

test "a pause stops the clock, covers the display and takes no names" {
  var game = Game.new(1)
  game.press(" ...")
  before = copy game.state.season
  expect game.screen.contains("kHz")
  game.press(" .{game.right_key(0)}\r")
  game.wait(5)
  expect game.state.season == before and not game.screen.contains("kHz")
}

test "a window that's too small stops the clock, and two q's still quit" {
  var game = Game.new(1)
  game.press(" ")
  before = copy game.state
  game.session.resize(each((79, 24), (80, 23)))
  game.press("")
  game.wait(5)
  expect game.state == before and game.screen.contains("at least 80 by 24")
  game.press("q")
  expect game.screen.contains(question) and not game.session.has_quit()
  game.press("q")
  expect game.session.has_quit()
}

test "the player is told at once what a trace was" {
  var game = Game.new(3)
  game.press(" .2\r")
  expect game.screen.contains("A Thimble  right, +299")
  while not game.state.season.tonight.is_open(1) { game.press(".") }
  game.press("b3\r")
  expect game.screen.contains("-300: you said Moth")
  while game.state.phase is :listening { game.press(".") }
  expect game.screen.contains("Night 1: 1 of 4 right, -1 points")
  expect game.screen.count("set without a name") == 2
}

test "whatever is pressed, a name once given stays, and only a new one moves the score" (
  seed: Int,
  choices: List<u8>,
) {
  set_time_limit(120s)
  var game = Game.new(seed)
  game.press(" ....")
  keys = [
    "a",
    "b",
    "c",
    "0",
    "1",
    "2",
    "9",
    "\r",
    "\r",
    "\r",
    " ",
    ".",
    "......",
    up,
    down,
    right,
    left,
  ]
  for choice in choices {
    before = copy game.state.season
    game.press(keys[choice % keys.size])
    after = game.state.season
    same_night = after.past.get(before.past.size) else after.tonight
    var change = 0
    for index, trace in before.tonight.traces {
      if trace.call is not none {
        expect same_night.traces[index] == trace
      } else if same_night.traces[index].call is some(call) {
        expect keys[choice % keys.size] == "\r"
        change += if call.name == trace.source {
          300 - (before.tonight.now - trace.signal.rise)
        } else {
          -300
        }
      }
    }

    expect after.score() == before.score() + change
  }
}

test "quick pauses don't hold the clock still" {
  var game = Game.new(1)
  start = game.state.season.tonight.now
  for _ in 0..10 {
    game.press(" ")
    game.session.advance(250ms)
    game.press("")
    game.press(" ")
  }

  expect game.state.season.tonight.now == start + 5
}

test "a skip stops at the end of the night" {
  var game = listening_at(87)
  game.press(".")
  expect game.screen.contains("Night 1: 0 of 4 right") and game.shown().second() == 88
}

test "the title bar shows the night, the clock and all the points so far" (seed: Int) {
  for state in play.moments(seed) {
    nights = nights_so_far(state.season)
    score = nights.sum(played => played.traces.sum(points_of))
    second = state.season.tonight.now / 2
    expect Screen.of(state).title_bar()
      == "Name That Passing Satellite Night {nights.size} of 5 {second} s Score {score}"
  }
}

test "the sidebar tells what the latest settled traces were, and only the age of an open one" (
  seed: Int,
) {
  for state in play.listening_moments(seed) {
    tonight = state.season.tonight
    lines = Screen.of(state).below_catalog()
    expect lines[0] == match state.selected() {
      some(index) => {
        rise = tonight.traces[index].signal.rise
        "Trace {waterfall.letter(index)}, since {rise / 2} s, worth {300 + rise - tonight.now}"
      }
      none => "No trace is selected"
    }

    var verdicts = List<Text>()
    for tick in reverse 0..tonight.now + 1 {
      for index, trace in tonight.traces {
        if (trace.call?.at else trace.signal.set) == tick {
          verdicts.push(verdict_of(index, tonight))
        }
      }
    }

    description_lines = match state.picked {
      none => 0
      some(:ground) => 2
      some(:craft(_)) => 3
    }

    expect lines[1 + description_lines..] == verdicts.first_items(4)
  }
}

test "nothing is cut off on the smallest screen, however the season goes" (seed: Int) {
  for state in play.moments(seed) {
    for row in Screen.of(state).rows { expect not text_of(row).contains("…") }
  }
}

test "a window that's too small covers the display and takes no names" {
  var game = Game.new(1)
  game.press(" .{game.right_key(0)}")
  before = copy game.state
  game.session.resize(each((79, 24), (80, 23)))
  game.press("\r.")
  expect game.state == before and not game.screen.contains("kHz")
  game.session.resize((80, 24))
  game.press("\r")
  expect game.screen.contains("Score 299")
}

fn Game.ranges(self) -> List<schedule.Prediction> {
  shown = Screen.of(@state)
  List.filled_by(shown.candidates(), craft => shown.prediction(craft))
}

test "a right name, a wrong one, a right one and none add up to the night's points" {
  expect listening_at(27).screen.contains("Trace A, since 17 s, worth 280")
  var game = listening_at(17)
  rough = game.ranges()
  play_mixed_night(edit game, until: 27)
  tightened = game.ranges()
  expect game.screen.contains("Score 280") and tightened[1] != rough[1]

  play_mixed_night(edit game, until: 33)
  expect game.screen.contains("Score -20")
  expect game.screen.contains("B Juniper  -300: you said Ground")
  game.press("b4\r")
  expect game.screen.contains("Score -20") and game.ranges() == tightened

  play_mixed_night(edit game, until: 88)
  expect game.screen.contains("Night 1: 2 of 4 right, 260 points")
  expect game.screen.contains("B Juniper  -300: you said Ground")
  expect game.screen.contains("D Kestrel  set without a name")
  expect game.screen.contains("Moth kept silent")
}

test "a q that's meant as a pause, just as the last trace sets, doesn't lose the season" {
  var game = Game.new(3)
  game.let_night_run()
  expect game.screen.contains(" 88 s ")
  game.press("q")
  expect not game.session.has_quit() and game.screen.contains("Night 1: 0 of 4 right")
  expect game.screen.contains(question)
  game.press(" ")
  expect game.screen.contains("Night 2: press Space") and not game.screen.contains(question)
  game.press("q")
  expect game.screen.contains(question) and not game.session.has_quit()
  game.press("Q")
  expect game.session.has_quit()
}

test "one q on the last screen leaves the score and the rank in view" {
  var game = Game.new(3)
  game.let_season_run()
  game.press("q")
  expect not game.session.has_quit()
  expect game.screen.contains("The season: 0 of 39 right, 0 points")
  expect game.screen.contains("Your rank: Static Collector")
}

test "while listening, one q pauses and a second quits, in either case" {
  var game = Game.new(1)
  game.press(each(" q", " Q"))
  expect game.state.phase is :paused and not game.session.has_quit()
  game.press(each("q", "Q"))
  expect game.session.has_quit()
}

test "Space withdraws the question and resumes, so the next q asks again" {
  var game = Game.new(3)
  game.press(" q")
  expect game.state.phase is :paused and game.screen.contains(question)
  game.press(" ")
  expect game.state.phase is :listening and not game.screen.contains(question)
  game.press("q")
  expect game.state.phase is :paused and game.screen.contains(question)
  expect not game.session.has_quit()
}

test "in a window that's too small, q pauses the night and asks" {
  var game = Game.new(3)
  game.press(" ")
  game.session.resize(each((60, 20), (24, 2)))
  game.press("q")
  expect game.screen.contains(question) and not game.session.has_quit()
  game.session.resize((80, 24))
  game.wait(5)
  expect game.state.phase is :paused and game.screen.contains(question)
}

test "on the last screen, q asks and a second quits, however small the window" {
  var game = Game.new(3)
  game.let_season_run()
  game.session.resize(each((80, 24), (60, 20)))
  game.press("q")
  expect game.screen.contains(question) and not game.session.has_quit()
  game.press("q")
  expect game.session.has_quit()
}

// Some of these have a job, and some have none. The last ones are Tab, Backspace, Delete, F5,
// the keypad's 5, Ctrl-Q and Alt-Q.
const other_keys: List<Text> = [
  " ",
  "\r",
  ".",
  "a",
  "B",
  "l",
  "n",
  "[",
  "0",
  "1",
  "9",
  "w",
  "é",
  up,
  right,
  "\t",
  "\x7f",
  "\x1b[3~",
  "\x1b[15~",
  "\x1b[E",
  "\x11",
  "\x1bq",
]

type Step = small_q | capital_q | other_key(u8) | wait(u8) | shrink_window | restore_window
type Steps = List<Step> where it.size <= 12

fn Game.perform(edit self, step: Step) {
  match step {
    :small_q => @press("q")
    :capital_q => @press("Q")
    :other_key(choice) => @press(other_keys[choice % other_keys.size])
    :wait(ticks) => @wait(ticks % 8)
    :shrink_window => @session.resize((60, 20))
    :restore_window => @session.resize((80, 24))
  }

  @press("")
}

test "on any screen, the game ends at the second q in a row, and the first only pauses and asks" (
  seed: Int,
  steps: Steps,
) {
  set_time_limit(120s)
  for state in play.moments(seed) + play.logbook_moments(seed).last_items(6) {
    // The twin never gets a q. It's paused instead, and loses any question about a new season, to
    // show what the other keys usually do.
    var game = Game.of(state), twin = Game.of(state), was_q_last = false
    for step in steps {
      game.perform(step)
      if step is :small_q | :capital_q {
        expect game.session.has_quit() == was_q_last
        if was_q_last { break }
        was_q_last = true
        if twin.state.phase is :listening { twin.state.proceed() }
        twin.state.withdraw_question()
        twin.press("")
      } else {
        expect not game.session.has_quit()
        if step is :other_key(_) { was_q_last = false }
        twin.perform(step)
      }

      expect game.screen.contains(question) == was_q_last
      expect game.state.season == twin.state.season and game.state.phase == twin.state.phase
      if not was_q_last { expect game.screen == twin.screen }
    }
  }
}
