import ./estimate
import ./schedule
import ./testing/display { Display }
import ./testing/game { Game, down, left, right, up }
import ./testing/nights { nights_so_far }
import ./testing/play
import ./testing/screen { Screen, text_of }
import ./testing/seed_three { listening_at, play_mixed_night }
import ./testing/verdicts { points_of, title_of, verdict_of }

const question = "Press q again to quit"

test "a name scores by when Enter is pressed, and not by when it was picked" {
  var game = Game.new(1)
  game.press(" ")
  game.wait(3)
  expect game.screen.contains("worth 300")
  game.press("{game.right_key(0)}")
  game.wait(10)
  game.press("\r")
  expect game.screen.contains("Score 290")
  game.press("a{game.right_key(0)}\r")
  game.wait(10)
  expect game.screen.contains("Score 290")
}

test "a pause stops the clock, covers the display and takes no names" {
  var game = Game.new(1)
  game.press(" ...")
  before = copy game.state.season
  expect game.screen.contains("kHz")
  game.press(" .{game.right_key(0)}\r")
  game.wait(5)
  expect game.state.season == before and not game.screen.contains("kHz")
}

test "a pause shows the selected trace's line, and hides the verdicts" {
  var game = just_after_a_sets()
  game.press("b")
  [selection, _] = Screen.of(game.state).below_catalog() else panic("it has a verdict too")
  game.press(" ")
  expect Screen.of(game.state).below_catalog() == [selection] and selection.starts_with("Trace B")
}

test "a window that's too small stops the clock, and two q's still quit" {
  var game = Game.new(1)
  game.press(" ")
  before = copy game.state
  game.session.resize(each((79, 24), (80, 23)))
  game.press("")
  game.wait(5)
  expect game.state == before and game.screen.contains("at least 80 by 24")
  game.press("q")
  expect game.screen.contains(question) and not game.session.has_quit()
  game.press("q")
  expect game.session.has_quit()
}

test "the catalog shows each craft's ranges" {
  line = schedule.Prediction {
    closest: estimate.Range { low: 96, high: 120 },
    height: estimate.Range { low: 1300, high: 1540 },
    tumble: estimate.Range { low: 9, high: 33 },
  }

  expect catalog.features(line) == " 96-120 1300-1540 0.9-3.3"
  game = Game.new(1)
  expect game.screen.contains("2 Thimble {catalog.features(game.state.season.prediction(1))}")
}

test "the player is told at once what a trace was" {
  var game = Game.new(3)
  game.press(" .2\r")
  expect game.screen.contains("A Thimble  right, +299")
  while not game.state.season.tonight.is_open(1) { game.press(".") }
  game.press("b3\r")
  expect game.screen.contains("-300: you said Moth")
  while game.state.phase is :listening { game.press(".") }
  expect game.screen.contains("Night 1: 1 of 4 right, -1 points")
  expect game.screen.count("set without a name") == 2
}

test "a whole season can be played by its keys, and nothing is cut off" {
  var game = Game.new(each(1, 2))
  while game.state.phase is not :season_over {
    if game.state.phase is not :listening {
      game.press(" ")
    } else if game.state.season.tonight.traces.find_where(
      trace => trace.is_open(game.state.season.tonight.now)
    ) is some(trace) {
      game.press("{waterfall.letter(trace)}{game.right_key(trace)}\r")
    } else {
      game.press(".")
    }

    expect not game.screen.contains("…")
  }

  expect game.screen.contains("The season: 39 of 39 right")
  expect game.screen.contains("Keeper of the Catalog") and game.screen.contains("--seed")
}

test "whatever is pressed, a name once given stays, and only a new one moves the score" (
  seed: Int,
  choices: List<u8>,
) {
  set_time_limit(120s)
  var game = Game.new(seed)
  game.press(" ....")
  keys = [
    "a",
    "b",
    "c",
    "0",
    "1",
    "2",
    "9",
    "\r",
    "\r",
    "\r",
    " ",
    ".",
    "......",
    up,
    down,
    right,
    left,
  ]
  for choice in choices {
    before = copy game.state.season
    game.press(keys[choice % keys.size])
    after = game.state.season
    same_night = after.past.get(before.past.size) else after.tonight
    var change = 0
    for index, trace in before.tonight.traces {
      if trace.call is not none {
        expect same_night.traces[index] == trace
      } else if same_night.traces[index].call is some(call) {
        expect keys[choice % keys.size] == "\r"
        change += if call.name == trace.source {
          300 - (before.tonight.now - trace.signal.rise)
        } else {
          -300
        }
      }
    }

    expect after.score() == before.score() + change
  }
}

test "picking a name describes it, sketches it and marks its pass time" {
  var game = Game.new(3)
  game.press(" ..........")
  plain = game.shown().pane()[7].map(cell => cell.char)
  expect not game.screen.contains("▐")
  game.press("0")
  expect game.screen.contains("stays straight") and not game.screen.contains("▐")
  expect game.shown().pane()[7].map(cell => cell.char) != plain
  game.press("2")
  expect game.screen.contains("Thimble should appear at 6-32 s") and game.screen.contains("▐")
  expect game.screen.contains("bends sharply") and game.screen.contains("about every 8.0 s")
}

test "quick pauses don't hold the clock still" {
  var game = Game.new(1)
  start = game.state.season.tonight.now
  for _ in 0..10 {
    game.press(" ")
    game.session.advance(250ms)
    game.press("")
    game.press(" ")
  }

  expect game.state.season.tonight.now == start + 5
}

test "a skip stops at the end of the night" {
  var game = listening_at(87)
  game.press(".")
  expect game.screen.contains("Night 1: 0 of 4 right") and game.shown().second() == 88
}

test "the title bar shows the night, the clock and all the points so far" (seed: Int) {
  for state in play.moments(seed) {
    nights = nights_so_far(state.season)
    score = nights.sum(played => played.traces.sum(points_of))
    second = state.season.tonight.now / 2
    expect Screen.of(state).title_bar()
      == "Name That Passing Satellite Night {nights.size} of 5 {second} s Score {score}"
  }
}

test "the sidebar tells what the latest settled traces were, and only the age of an open one" (
  seed: Int,
) {
  for state in play.listening_moments(seed) {
    tonight = state.season.tonight
    lines = Screen.of(state).below_catalog()
    expect lines[0] == match state.selected() {
      some(index) => {
        rise = tonight.traces[index].signal.rise
        "Trace {waterfall.letter(index)}, since {rise / 2} s, worth {300 + rise - tonight.now}"
      }
      none => "No trace is selected"
    }

    var verdicts = List<Text>()
    for tick in reverse 0..tonight.now + 1 {
      for index, trace in tonight.traces {
        if (trace.call?.at else trace.signal.set) == tick {
          verdicts.push(verdict_of(index, tonight))
        }
      }
    }

    description_lines = match state.picked {
      none => 0
      some(:ground) => 2
      some(:craft(_)) => 3
    }

    expect lines[1 + description_lines..] == verdicts.first_items(4)
  }
}

test "a night's report lists every trace" (seed: Int) {
  for state in play.moments(seed).filter(state => state.season.tonight.is_over()) {
    tonight = state.season.tonight
    lines = Screen.of(state).page()
    named_right = tonight.traces.count(trace => points_of(trace) > 0)
    tally = "{named_right} of {tonight.traces.size} right, {tonight.traces.sum(points_of)} points"
    expect lines[0] == "Night {state.season.past.size + 1}: {tally}"
    for index in 0..tonight.traces.size { expect lines[2 + index] == verdict_of(index, tonight) }
  }
}

test "a night's report says which craft kept silent, and nothing says so sooner" (seed: Int) {
  for state in play.moments(seed) {
    tonight = state.season.tonight
    heard = tonight.traces.map(trace => title_of(trace.source, tonight))
    silent = tonight.schedule.passes.filter(pass => not heard.has(pass.craft.name))
    lines =
      Screen.of(state).rows.map(row => text_of(row)).filter(line => line.contains("kept silent"))
    expect lines.size == if tonight.is_over() { 1 } else { 0 }
    expect lines.all(line => line.contains("│ {silent[0].craft.name} kept silent "))
  }
}

test "the season's report adds up all five nights, and ranks that" (seed: Int) {
  last = play.moments(seed).last() else panic("a season ends")
  nights = nights_so_far(last.season)
  points = nights.flat_map(played => played.traces.map(points_of))
  percent = points.sum() * 100 / (39 * 300)
  ranks = [
    "Static Collector",
    "Backyard Listener",
    "Night Watcher",
    "Doppler Reader",
    "Keeper of the Catalog",
  ]
  lines = Screen.of(last).page()
  expect lines.has(
    "The season: {points.count(each => each > 0)} of 39 right, {points.sum()} points"
  )
  expect lines.has("Your rank: {ranks[[20, 40, 70, 80].count(least => percent >= least)]}")
}

test "nothing is cut off on the smallest screen, however the season goes" (seed: Int) {
  for state in play.moments(seed) {
    for row in Screen.of(state).rows { expect not text_of(row).contains("…") }
  }
}

test "the longest seed is shown in full" {
  last = play.moments(Int.min_value()).last() else panic("a season ends")
  expect Screen.of(last).rows.any(row => text_of(row).contains("-9223372036854775808"))
}

test "a window that's too small covers the display and takes no names" {
  var game = Game.new(1)
  game.press(" .{game.right_key(0)}")
  before = copy game.state
  game.session.resize(each((79, 24), (80, 23)))
  game.press("\r.")
  expect game.state == before and not game.screen.contains("kHz")
  game.session.resize((80, 24))
  game.press("\r")
  expect game.screen.contains("Score 299")
}

test "each key selects or picks what's shown beside it" {
  var game = Game.new(3)
  game.press(" ................")
  expect Display.of(game.shown()).letter_order() == "ADCB"
  for (key, trace) in [("b", 1), (right, 0), ("C", 2), (left, 3)] {
    game.press(key)
    expect game.state.selected() == trace
  }

  for (key, row) in [("3", 2), (up, 1), ("0", 4), (down, 0)] {
    game.press(key)
    expect game.state.picked == game.state.names()[row]
  }

  game.press("e5")
  expect game.state.selected() is none and game.state.picked is none
}

test "each night starts paused, with nothing selected or picked" {
  var game = Game.new(1)
  game.press(" ")
  while game.state.phase is :listening { game.press(".....") }
  game.press("1 ")
  expect game.screen.contains("Night 2: press Space to listen")
  expect game.state.selected() is none and game.state.picked is none
}

// In this season's first night, A sets at 74 s, while B and C are open, and D appears at 75 s.
fn just_after_a_sets() -> Game {
  var game = Game.new(77)
  game.press(" ")
  while not game.screen.contains("set without a name") { game.press(".") }
  expect game.screen.contains(" 74 s ")
  game
}

fn Game.names_given(self) -> Int {
  @state.season.tonight.traces.count(trace => trace.call is not none)
}

test "a late name doesn't go to a trace that has appeared since" {
  var game = just_after_a_sets()
  game.press(each(".1\r", "1.\r"))
  expect game.names_given() == 0 and game.screen.contains("Score 0")
}

test "a name for a trace that has just set doesn't go to the one selected before" {
  var game = just_after_a_sets()
  game.press("ba1\r")
  expect game.names_given() == 0
}

test "a second name for a trace doesn't go to the next one" {
  var game = just_after_a_sets()
  game.press("b1\rb2\r")
  expect game.names_given() == 1
}

test "two traces in one column keep their letters on their own sides" {
  // At 59 s, B is at 28.1 kHz and C is just to its right, at 28.7.
  var game = Game.new(6)
  game.press(" ")
  game.wait(118 - game.state.season.tonight.now)
  expect Display.of(game.shown()).letter_order() == "ABCD"
  game.press("a{right}")
  expect game.screen.contains("Trace B")
}

fn Game.ranges(self) -> List<schedule.Prediction> {
  shown = Screen.of(@state)
  List.filled_by(shown.candidates(), craft => shown.prediction(craft))
}

test "a right name, a wrong one, a right one and none add up to the night's points" {
  expect listening_at(27).screen.contains("Trace A, since 17 s, worth 280")
  var game = listening_at(17)
  rough = game.ranges()
  play_mixed_night(edit game, until: 27)
  tightened = game.ranges()
  expect game.screen.contains("Score 280") and tightened[1] != rough[1]

  play_mixed_night(edit game, until: 33)
  expect game.screen.contains("Score -20")
  expect game.screen.contains("B Juniper  -300: you said Ground")
  game.press("b4\r")
  expect game.screen.contains("Score -20") and game.ranges() == tightened

  play_mixed_night(edit game, until: 88)
  expect game.screen.contains("Night 1: 2 of 4 right, 260 points")
  expect game.screen.contains("B Juniper  -300: you said Ground")
  expect game.screen.contains("D Kestrel  set without a name")
  expect game.screen.contains("Moth kept silent")
}

test "the worst season is shown whole, and each night's first page gave warning" {
  var game = Game.new(3)
  while game.state.phase is not :season_over {
    if game.state.phase is :before_night {
      expect game.screen.contains("A wrong name costs 300 points.")
      expect game.screen.contains("Leaving a trace unnamed is free.")
    }

    if game.state.phase is not :listening {
      game.press(" ")
    } else if game.state.selected() is some(trace) {
      // Kestrel and Thimble are as long as any name.
      game.press(if game.right_key(trace) == '1' { "2\r" } else { "1\r" })
    } else {
      game.press(".")
    }

    expect not game.screen.contains("…")
  }

  expect Screen.of(game.state).title_bar().ends_with("Score -11700")
  expect game.screen.contains("Night 5: 0 of 11 right, -3300 points")
  expect game.screen.contains("The season: 0 of 39 right, -11700 points")
  expect game.screen.contains("Your rank: Static Collector")
}

test "a q that's meant as a pause, just as the last trace sets, doesn't lose the season" {
  var game = Game.new(3)
  game.let_night_run()
  expect game.screen.contains(" 88 s ")
  game.press("q")
  expect not game.session.has_quit() and game.screen.contains("Night 1: 0 of 4 right")
  expect game.screen.contains(question)
  game.press(" ")
  expect game.screen.contains("Night 2: press Space") and not game.screen.contains(question)
  game.press("q")
  expect game.screen.contains(question) and not game.session.has_quit()
  game.press("Q")
  expect game.session.has_quit()
}

test "one q on the last screen leaves the score and the rank in view" {
  var game = Game.new(3)
  game.let_season_run()
  game.press("q")
  expect not game.session.has_quit()
  expect game.screen.contains("The season: 0 of 39 right, 0 points")
  expect game.screen.contains("Your rank: Static Collector")
}

test "while listening, one q pauses and a second quits, in either case" {
  var game = Game.new(1)
  game.press(each(" q", " Q"))
  expect game.state.phase is :paused and not game.session.has_quit()
  game.press(each("q", "Q"))
  expect game.session.has_quit()
}

test "Space withdraws the question and resumes, so the next q asks again" {
  var game = Game.new(3)
  game.press(" q")
  expect game.state.phase is :paused and game.screen.contains(question)
  game.press(" ")
  expect game.state.phase is :listening and not game.screen.contains(question)
  game.press("q")
  expect game.state.phase is :paused and game.screen.contains(question)
  expect not game.session.has_quit()
}

test "in a window that's too small, q pauses the night and asks" {
  var game = Game.new(3)
  game.press(" ")
  game.session.resize(each((60, 20), (24, 2)))
  game.press("q")
  expect game.screen.contains(question) and not game.session.has_quit()
  game.session.resize((80, 24))
  game.wait(5)
  expect game.state.phase is :paused and game.screen.contains(question)
}

test "on the last screen, q asks and a second quits, however small the window" {
  var game = Game.new(3)
  game.let_season_run()
  game.session.resize(each((80, 24), (60, 20)))
  game.press("q")
  expect game.screen.contains(question) and not game.session.has_quit()
  game.press("q")
  expect game.session.has_quit()
}

// Some of these have a job, and some have none. The last ones are Tab, Backspace, Delete, F5,
// the keypad's 5, Ctrl-Q and Alt-Q.
const other_keys: List<Text> = [
  " ",
  "\r",
  ".",
  "a",
  "B",
  "l",
  "n",
  "[",
  "0",
  "1",
  "9",
  "w",
  "é",
  up,
  right,
  "\t",
  "\x7f",
  "\x1b[3~",
  "\x1b[15~",
  "\x1b[E",
  "\x11",
  "\x1bq",
]

type Step = small_q | capital_q | other_key(u8) | wait(u8) | shrink_window | restore_window
type Steps = List<Step> where it.size <= 12

fn Game.perform(edit self, step: Step) {
  match step {
    :small_q => @press("q")
    :capital_q => @press("Q")
    :other_key(choice) => @press(other_keys[choice % other_keys.size])
    :wait(ticks) => @wait(ticks % 8)
    :shrink_window => @session.resize((60, 20))
    :restore_window => @session.resize((80, 24))
  }

  @press("")
}

test "on any screen, the game ends at the second q in a row, and the first only pauses and asks" (
  seed: Int,
  steps: Steps,
) {
  set_time_limit(120s)
  for state in play.moments(seed) + play.logbook_moments(seed).last_items(6) {
    // The twin never gets a q. It's paused instead, and loses any question about a new season, to
    // show what the other keys usually do.
    var game = Game.of(state), twin = Game.of(state), was_q_last = false
    for step in steps {
      game.perform(step)
      if step is :small_q | :capital_q {
        expect game.session.has_quit() == was_q_last
        if was_q_last { break }
        was_q_last = true
        if twin.state.phase is :listening { twin.state.proceed() }
        twin.state.withdraw_question()
        twin.press("")
      } else {
        expect not game.session.has_quit()
        if step is :other_key(_) { was_q_last = false }
        twin.perform(step)
      }

      expect game.screen.contains(question) == was_q_last
      expect game.state.season == twin.state.season and game.state.phase == twin.state.phase
      if not was_q_last { expect game.screen == twin.screen }
    }
  }
}
