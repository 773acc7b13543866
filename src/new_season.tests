// These tests start new seasons by the n key, and read the screen back.
import ./testing/game { Game }
import ./testing/play
import ./testing/screen { text_of }

const question = "Press n again for a new season"

fn Game.is_as_opened_with(self, seed: Int) -> Bool {
  opened = Game.new(seed)
  @state == opened.state and @screen == opened.screen
}

fn Game.catalog_line(self, craft: Size) -> Text {
  text_of(@shown().catalog_row(craft)).words().list().join(" ")
}

// Seed 3's last screen, with one right name behind it and Wren picked.
fn after_a_season() -> Game {
  var game = Game.new(3)
  game.press(" .2\r ")
  expect game.screen.contains("Score 299")
  game.let_season_run()
  game.press("9")
  expect game.screen.contains("Your rank") and game.screen.contains("Wren should appear")
  game
}

test "a second n on the last screen opens the next seed's season, with nothing left of the old one" {
  var game = after_a_season()
  expect game.keys_listed() == "l logbook   n new season   q quit"
  game.press(each("n", "N"))
  expect game.keys_listed() == question and game.screen.contains("Your rank")
  game.press(each("n", "N"))
  expect game.screen.contains("Night 1: press Space to listen")
  expect game.shown().title_bar() == "Name That Passing Satellite Night 1 of 5 20 s Score 0"
  expect game.state.picked is none and game.shown().candidates() == 4
  expect game.catalog_line(1) == "2 Thimble 26-50 1520-1760 steady"
  expect game.is_as_opened_with(4) and game.ignores("l")
}

test "the new season has its own score, logbook and seed, and leads on to the next" {
  var game = after_a_season()
  game.press("nn ")
  game.wait_until(37)
  game.press("b3\r")
  expect game.shown().title_bar().ends_with("37 s Score 290")
  while game.state.phase is :listening { game.press(".") }
  expect game.screen.contains("Thimble kept silent")

  game.press("l")
  expect game.screen.contains("Night 1 of 5") and game.screen.contains("A Ground")
  expect game.ignores("[") and game.ignores("]")
  game.press("b")
  expect game.screen.contains("B Moth     right, +290") and not game.screen.contains("Truth")

  game.press("l ")
  game.let_season_run()
  expect game.screen.contains("To hear it again, use --seed 4")
  game.press("NN")
  expect game.shown().second() == 12 and game.catalog_line(0) == "1 Kestrel 57-81 410-650 1.5-3.9"
  expect game.is_as_opened_with(5)
}

test "each n on the very first screen goes on by one seed" {
  var game = Game.new(3)
  game.press("n")
  expect game.is_as_opened_with(4)
  game.press("n")
  expect game.is_as_opened_with(5)
}

test "n does nothing while I'm listening, or in the logbook" {
  var game = Game.new(3), twin = Game.new(3)
  game.press(" nN")
  twin.press(" ")
  game.wait_until(88)
  twin.wait_until(88)
  expect game.state == twin.state and game.screen == twin.screen
  game.press("l")
  expect game.screen.contains("Logbook") and game.ignores("n") and game.ignores("nN")
}

test "n does nothing in a window that's too small" {
  var game = Game.new(3)
  game.session.resize(each((60, 20), (79, 24), (80, 23)))
  game.press("n")
  game.session.resize((80, 24))
  game.press("")
  expect game.is_as_opened_with(3) and game.catalog_line(0) == "1 Kestrel 53-77 1130-1370 steady"
}

test "after the largest seed comes 0" {
  var game = Game.new(9223372036854775807)
  game.press("n")
  expect game.is_as_opened_with(0)
  expect game.shown().second() == 9 and game.catalog_line(0) == "1 Kestrel 34-58 880-1120 7.5-9.9"
}

test "any other seed is followed by one more, even below zero" {
  seed = each(Int.min_value(), -2, -1, 999_999, Int.max_value() - 1)
  var game = Game.new(seed)
  game.press("n")
  expect game.is_as_opened_with(seed + 1)
}

// Seed 3, stopped at one of the places where there's a season to lose.
fn stopped_with_a_season() -> Game {
  var game = Game.new(3)
  game.press(
    each(
      "  ",                             // a pause before the clock has moved
      " .2\r.1 ",                       // a pause after a right name
      " .2\r{".".repeat(40)}",          // the first report
      " .2\r{".".repeat(40)} 5",        // the page before night 2
      " {".".repeat(120)} ".repeat(5),  // the last screen
    )
  )
  game
}

test "once a season has begun, one n only asks, and a second starts the new one" {
  var game = stopped_with_a_season()
  before = copy game.screen
  game.press(each("n", "N"))
  expect game.keys_listed() == question and game.screen.lines()[..23] == before.lines()[..23]
  game.wait(20)
  expect game.keys_listed() == question
  game.press(each("n", "N"))
  expect game.is_as_opened_with(4)
}

// These are Esc, Ctrl-N, Alt-N, the keypad's 5 and a pasted n.
test "any other key withdraws that question, so the next n asks again" {
  var game = stopped_with_a_season()
  before = copy game.state
  game.press("n")
  game.press(each("w", "\x1b", "\x0e", "\x1bn", "\x1b[E", "\x1b[200~n\x1b[201~"))
  expect game.state == before
  game.press("n")
  expect game.keys_listed() == question and game.state.season == before.season
}

test "n for no, at the question of quitting, doesn't lose the season, and nor does q after n" {
  var game = Game.new(3)
  game.press(" .2\rqn")
  expect game.keys_listed() == question and game.screen.contains("Score 299")
  game.press("q")
  expect game.keys_listed() == "Press q again to quit" and not game.session.has_quit()
  game.press("n")
  expect game.keys_listed() == question and game.screen.contains("Score 299")
}

test "n for no on the last screen keeps my rank and logbook, and it takes two more to lose them" {
  var game = Game.new(3)
  game.let_season_run()
  game.press("qn")
  expect game.screen.contains("Your rank: Static Collector") and game.keys_listed() == question
  game.press("l")
  expect game.screen.contains("Truth") and not game.screen.contains(question)
  game.press("ln")
  expect game.screen.contains("use --seed 3") and game.keys_listed() == question
  game.press("N")
  expect game.is_as_opened_with(4)
  game.press("n")
  expect game.is_as_opened_with(5)
}

test "a window that's too small hides that question, and takes no answer to it" {
  var game = stopped_with_a_season()
  game.press("n")
  before = copy game.state
  game.session.resize((60, 20))
  game.press("nN")
  expect game.state == before and not game.screen.contains(question)
  game.session.resize((80, 24))
  game.press("")
  expect game.keys_listed() == question
}

test "n is offered just where it works, and one press never ends a season that has begun" (
  seed: Int,
) {
  set_time_limit(120s)
  moments = play.moments(seed)
  next_seed = if seed == 9223372036854775807 { 0 } else { seed + 1 }
  for index, state in moments {
    var game = Game.of(state)
    if state.phase is :listening {
      expect not game.screen.contains("new season") and game.ignores("nN")
      game.press(" ")
    }

    expect game.keys_listed().ends_with("   n new season   q quit")
    if index > 0 {
      game.press("n")
      expect game.state.season == state.season and game.keys_listed() == question
    }

    game.press("n")
    expect game.is_as_opened_with(next_seed)
  }

  for state in play.logbook_moments(seed) {
    game = Game.of(state)
    expect not game.screen.contains("new season") and game.ignores("nN")
  }
}

// Any ASCII key but Ctrl-C, which is allowed to quit at once.
type Key = u8 where it < 128 and it != 3

test "from the first Space on, no one key takes away the season, even at another key's question" (
  seed: Int,
  key: Key,
) {
  set_time_limit(120s)
  moments = play.moments(seed)
  for state in moments[1..] + play.logbook_moments(seed).last_items(3) {
    for pressed in Set.of([Char(key), 'n', 'N', 'q', 'Q']) {
      var game = Game.of(state)
      game.press(if pressed.lower_ascii() == 'q' { "n" } else { "q" })
      game.press("{pressed}")
      expect not game.session.has_quit() and game.state.season.seed == seed
      expect game.state.season.finished_nights().starts_with(state.season.finished_nights())
    }
  }
}

test "the new season's clock keeps its own beat, whenever n was pressed" {
  var game = Game.new(3), opened = Game.new(4)
  game.session.advance(each(0ms, 100ms, 400ms, 1250ms))
  game.press("")
  game.press("n ")
  opened.press(" ")
  for _ in 0..24 {
    game.session.advance(50ms)
    game.press("")
    opened.session.advance(50ms)
    opened.press("")
    expect game.state == opened.state
  }

  expect game.shown().second() == 21
}
