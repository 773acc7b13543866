// These tests quit by the q key, and read the screen back. main.tests does so on a fake terminal.
import ./testing/game { Game, right, up }
import ./testing/play

const question = "Press q again to quit"

test "while listening, one q pauses and a second quits, in either case" {
  var game = Game.new(1)
  game.press(each(" q", " Q"))
  expect game.state.phase is :paused and not game.session.has_quit()
  game.press(each("q", "Q"))
  expect game.session.has_quit()
}

test "Space withdraws the question and resumes, so the next q asks again" {
  var game = Game.new(3)
  game.press(" q")
  expect game.state.phase is :paused and game.screen.contains(question)
  game.press(" ")
  expect game.state.phase is :listening and not game.screen.contains(question)
  game.press("q")
  expect game.state.phase is :paused and game.screen.contains(question)
  expect not game.session.has_quit()
}

test "a q that's meant as a pause, just as the last trace sets, doesn't lose the season" {
  var game = Game.new(3)
  game.let_night_run()
  expect game.screen.contains(" 88 s ")
  game.press("q")
  expect not game.session.has_quit() and game.screen.contains("Night 1: 0 of 4 right")
  expect game.screen.contains(question)
  game.press(" ")
  expect game.screen.contains("Night 2: press Space") and not game.screen.contains(question)
  game.press("q")
  expect game.screen.contains(question) and not game.session.has_quit()
  game.press("Q")
  expect game.session.has_quit()
}

test "one q on the last screen leaves the score and the rank in view" {
  var game = Game.new(3)
  game.let_season_run()
  game.press("q")
  expect not game.session.has_quit()
  expect game.screen.contains("The season: 0 of 39 right, 0 points")
  expect game.screen.contains("Your rank: Static Collector")
}

test "in a window that's too small, two q's still quit" {
  var game = Game.new(1)
  game.press(" ")
  game.session.resize(each((79, 24), (80, 23)))
  game.press("")
  game.wait(5)
  game.press("q")
  expect game.screen.contains(question) and not game.session.has_quit()
  game.press("q")
  expect game.session.has_quit()
}

test "in a window that's too small, q pauses the night and asks" {
  var game = Game.new(3)
  game.press(" ")
  game.session.resize(each((60, 20), (24, 2)))
  game.press("q")
  expect game.screen.contains(question) and not game.session.has_quit()
  game.session.resize((80, 24))
  game.wait(5)
  expect game.state.phase is :paused and game.screen.contains(question)
}

test "on the last screen, q asks and a second quits, however small the window" {
  var game = Game.new(3)
  game.let_season_run()
  game.session.resize(each((80, 24), (60, 20)))
  game.press("q")
  expect game.screen.contains(question) and not game.session.has_quit()
  game.press("q")
  expect game.session.has_quit()
}

// Some of these have a job, and some have none. The last ones are Tab, Backspace, Delete, F5,
// the keypad's 5, Ctrl-Q and Alt-Q.
const other_keys: List<Text> = [
  " ",
  "\r",
  ".",
  "a",
  "B",
  "l",
  "n",
  "[",
  "0",
  "1",
  "9",
  "w",
  "é",
  up,
  right,
  "\t",
  "\x7f",
  "\x1b[3~",
  "\x1b[15~",
  "\x1b[E",
  "\x11",
  "\x1bq",
]

type Step = small_q | capital_q | other_key(u8) | wait(u8) | shrink_window | restore_window
type Steps = List<Step> where it.size <= 12

fn Game.perform(edit self, step: Step) {
  match step {
    :small_q => @press("q")
    :capital_q => @press("Q")
    :other_key(choice) => @press(other_keys[choice % other_keys.size])
    :wait(ticks) => @wait(ticks % 8)
    :shrink_window => @session.resize((60, 20))
    :restore_window => @session.resize((80, 24))
  }

  @press("")
}

test "on any screen, the game ends at the second q in a row, and the first only pauses and asks" (
  seed: Int,
  steps: Steps,
) {
  set_time_limit(120s)
  for state in play.moments(seed) + play.logbook_moments(seed).last_items(6) {
    // The twin never gets a q. It's paused instead, and loses any question about a new season, to
    // show what the other keys usually do.
    var game = Game.of(state), twin = Game.of(state), was_q_last = false
    for step in steps {
      game.perform(step)
      if step is :small_q | :capital_q {
        expect game.session.has_quit() == was_q_last
        if was_q_last { break }
        was_q_last = true
        if twin.state.phase is :listening { twin.state.proceed() }
        twin.state.withdraw_question()
        twin.press("")
      } else {
        expect not game.session.has_quit()
        if step is :other_key(_) { was_q_last = false }
        twin.perform(step)
      }

      expect game.screen.contains(question) == was_q_last
      expect game.state.season == twin.state.season and game.state.phase == twin.state.phase
      if not was_q_last { expect game.screen == twin.screen }
    }
  }
}
