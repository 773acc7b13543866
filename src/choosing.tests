// These tests choose a trace and a name by their keys, and read the screen back.
import ./app { App }
import ./testing/display { Display }
import ./testing/game { Game, down, left, right, up }
import ./testing/play
import ./testing/screen { text_of }
import ./testing/seed_three { listening_at }

test "a pause takes my letter as well as my digit, and still takes no name" {
  var game = listening_at(32)
  game.press(" b4")
  expect game.screen.contains("Trace B, since 30 s, worth 296") and not game.screen.contains("kHz")
  expect game.keys_listed() == "Space listen   a-k ←→ trace   0-9 ↑↓ name   n new season   q quit"
  expect game.ignores("\r") and game.screen.contains("Score 0")
  game.press(" \r")
  expect game.screen.contains("B Juniper  right, +296") and game.state.season.tonight.is_open(0)
}

test "in a pause, an arrow selects the trace that it would have without one" {
  (arrow, letter) = each((left, "C"), (right, "B"))  // They are in the order C, A, B.
  var game = listening_at(33)
  game.press("{each("", " ")}{arrow}")
  expect game.screen.contains("Trace {letter},")
}

test "a letter withdraws the question of quitting, and selects" {
  var game = listening_at(33)
  game.press("qc")
  expect game.screen.contains("Trace C,") and not game.screen.contains("Press q again")
  expect game.state.phase is :paused
}

test "a letter before the night does nothing, and A is selected for me when it appears" {
  var game = Game.new(3)
  expect game.ignores("b") and not game.screen.contains("a-k")
  game.press("b ")
  game.wait_until(17)
  expect game.screen.contains("Trace A, since 17 s")
}

test "a letter that's too early selects nothing until its trace appears, and keeps my pick" {
  var game = listening_at(33)
  game.press("d1\r")
  expect game.screen.contains("No trace is selected") and game.screen.contains("Score 0")
  game.wait_until(36)
  expect game.screen.contains("Trace D, since 36 s") and game.screen.contains("Kestrel should")
  game.wait_until(40)
  game.press("\r")
  expect game.screen.contains("D Kestrel  right, +292")
}

test "a letter that tonight lacks looks just the same, and selects nothing until I choose another" {
  var game = listening_at(33), early = listening_at(33)
  game.press("k1\r")
  early.press("d1\r")
  expect game.shown() == early.shown()
  game.wait_until(36)
  expect game.screen.contains("No trace is selected") and game.screen.contains("Score 0")
  game.press("a")
  expect game.screen.contains("Trace A,")
}

test "a digit that isn't in the catalog leaves nothing picked, so Enter costs nothing" {
  var game = Game.new(3)
  game.press("3 ")
  game.wait_until(24)
  game.press("5")
  expect game.shown().below_catalog() == ["Trace A, since 17 s, worth 286"]
  expect not Display.of(game.shown()).dots().any(dot => dot.ink is :sketched)
  expect game.ignores("\r") and game.screen.contains("Score 0")
  game.wait_until(27)
  game.press("2\r")
  expect game.screen.contains("A Thimble  right, +280")
}

test "a window that's too small takes no letters, digits or arrows, and my choice stands" {
  var game = listening_at(33)
  game.press("2")
  game.session.resize((60, 20))
  game.press("b4{right}{down}")
  game.session.resize((80, 24))
  game.press("")
  expect game.screen.contains("Trace A,") and game.screen.contains("Thimble should appear")
  game.press("\r")
  expect game.screen.contains("A Thimble  right, +268")
}

test "with nothing selected, an arrow starts from its own side of the display" {
  (arrow, letter) = each((right, "C"), (left, "B"))
  var game = listening_at(33)
  expect Display.of(game.shown()).letter_order() == "CAB"
  game.press("k{arrow}")
  expect game.screen.contains("Trace {letter},")
}

test "an arrow gives up waiting for a trace that I asked for early" {
  var game = listening_at(33)
  game.press("d{right}")
  expect game.screen.contains("Trace C,")
  game.wait_until(36)
  expect game.screen.contains("Trace C,") and game.state.season.tonight.is_open(3)
}

test "with nothing picked, an arrow starts from its own end of the catalog" {
  (arrow, description) = each((down, "Kestrel should appear"), (up, "Ground stays straight"))
  var game = listening_at(33)
  game.press("35")
  expect game.state.picked is none
  game.press(arrow)
  expect game.screen.contains(description)
}

test "a letter and a digit before any trace wait for that one, and A is selected after it" {
  var game = Game.new(3)
  game.press(" b4")
  game.wait_until(17)
  expect game.screen.contains("No trace is selected")
  game.wait_until(30)
  expect game.screen.contains("Trace B,")
  game.press("\r")
  expect game.screen.contains("B Juniper  right, +300") and game.screen.contains("Trace A,")
}

test "a letter that one night lacks doesn't keep the next night's A from being selected" {
  var game = listening_at(33)
  game.press("k")
  game.wait_until(88)
  game.press("  ")
  game.wait_until(20)
  expect game.screen.contains("Night 2 of 5") and game.screen.contains("Trace A, since 20 s")
}

const letters = "abcdefghijkABCDEFGHIJK"
const digits = "1234567890"

// Every third one, from all through the season, since each key takes a whole screen to draw.
fn some_moments(seed: Int) -> List<App> {
  play.listening_moments(seed).chunks(3).map(three => three[0])
}

type Choices = List<u8> where it.size <= 12

test "any keys that choose do just the same in a pause, and the sidebar says the same of them" (
  seed: Int,
  choices: Choices,
) {
  set_time_limit(120s)
  keys = [left, right, up, down] + (letters + digits).char_list().map(key => "{key}")
  pause = each(" ", "q")
  for state in some_moments(seed) {
    var listening = Game.of(state), paused = Game.of(state)
    paused.press(pause)
    for choice in choices {
      listening.press(keys[choice % keys.size])
      paused.press(keys[choice % keys.size])
      expect paused.shown().below_catalog().first() == listening.shown().below_catalog().first()
      expect not paused.screen.contains("kHz") and paused.ignores("\r")
    }

    paused.press(" ")
    expect paused.state == listening.state and paused.screen == listening.screen
  }
}

test "before a night and on a report, a letter or a sideways arrow does nothing" (seed: Int) {
  for state in play.moments(seed).filter(state => state.phase is not :listening) {
    game = Game.of(state)
    expect not game.screen.contains("a-k") and not game.screen.contains("is selected")
    expect game.ignores(letters) and game.ignores(left) and game.ignores(right)
  }
}

// These two go by the keys, since a claim on App says nothing of a key that never reaches it.
test "a letter selects its own trace while that's open, and until then tells nothing of it" (
  seed: Int,
  choice: u8,
) {
  set_time_limit(120s)
  (trace, pause) = (Size(choice % 11), each("", " "))
  for state in some_moments(seed) {
    var game = Game.of(state), twin = Game.of(state)
    game.press("{pause}{letters.char_list()[choice % 22]}{pause}")
    twin.press("k")
    rise = state.season.tonight.traces.get(trace)?.signal.rise else Int.max_value()
    for _ in 0..4 {
      tonight = game.state.season.tonight
      expect game.state.selected() == if tonight.is_open(trace) { some(trace) } else { none }
      if tonight.now < rise { expect game.screen == twin.screen }
      if tonight.now < rise or tonight.is_open(trace) { expect game.state.picked == state.picked }
      game.press("...")
      twin.press("...")
    }
  }
}

test "on any screen but the logbook, a digit marks its own line of the catalog, or none" (
  seed: Int,
  choice: u8,
) {
  digit = digits.char_list()[choice % 10]
  for state in play.moments(seed) {
    var game = Game.of(state)
    if state.phase is :listening and choice % 20 < 10 { game.press(" ") }
    game.press("{up}{digit}")
    shown = game.shown()
    for position in 0..=shown.candidates() {
      line = shown.catalog_row(position)
      expect line[0].style.reverse == text_of(line).starts_with("{digit} ")
    }
  }
}

test "each key selects or picks what's shown beside it" {
  var game = Game.new(3)
  game.press(" ................")
  expect Display.of(game.shown()).letter_order() == "ADCB"
  for (key, trace) in [("b", 1), (right, 0), ("C", 2), (left, 3)] {
    game.press(key)
    expect game.state.selected() == trace
  }

  for (key, row) in [("3", 2), (up, 1), ("0", 4), (down, 0)] {
    game.press(key)
    expect game.state.picked == game.state.names()[row]
  }

  game.press("e5")
  expect game.state.selected() is none and game.state.picked is none
}

test "each night starts paused, with nothing selected or picked" {
  var game = Game.new(1)
  game.press(" ")
  while game.state.phase is :listening { game.press(".....") }
  game.press("1 ")
  expect game.screen.contains("Night 2: press Space to listen")
  expect game.state.selected() is none and game.state.picked is none
}

// In this season's first night, A sets at 74 s, while B and C are open, and D appears at 75 s.
fn just_after_a_sets() -> Game {
  var game = Game.new(77)
  game.press(" ")
  while not game.screen.contains("set without a name") { game.press(".") }
  expect game.screen.contains(" 74 s ")
  game
}

fn Game.names_given(self) -> Int {
  @state.season.tonight.traces.count(trace => trace.call is not none)
}

test "a late name doesn't go to a trace that has appeared since" {
  var game = just_after_a_sets()
  game.press(each(".1\r", "1.\r"))
  expect game.names_given() == 0 and game.screen.contains("Score 0")
}

test "a name for a trace that has just set doesn't go to the one selected before" {
  var game = just_after_a_sets()
  game.press("ba1\r")
  expect game.names_given() == 0
}

test "a second name for a trace doesn't go to the next one" {
  var game = just_after_a_sets()
  game.press("b1\rb2\r")
  expect game.names_given() == 1
}

test "a pause shows the selected trace's line, and hides the verdicts" {
  var game = just_after_a_sets()
  game.press("b")
  [selection, _] = game.shown().below_catalog() else panic("it has a verdict too")
  game.press(" ")
  expect game.shown().below_catalog() == [selection] and selection.starts_with("Trace B")
}

test "two traces in one column keep their letters on their own sides" {
  // At 59 s, B is at 28.1 kHz and C is just to its right, at 28.7.
  var game = Game.new(6)
  game.press(" ")
  game.wait(118 - game.state.season.tonight.now)
  expect Display.of(game.shown()).letter_order() == "ABCD"
  game.press("a{right}")
  expect game.screen.contains("Trace B")
}
