// These tests use the logbook by its keys, and read the screen back.
import ./testing/display { Display, Dot, Ink }
import ./testing/game { Game, down, escape, left, right, up }
import ./testing/nights { nights_so_far }
import ./testing/orbit { Orbit }
import ./testing/play
import ./testing/screen { Screen, text_of }
import ./testing/seed_three { after_a_mixed_night, listening_at }
import ./testing/verdicts { points_of, title_of, verdict_of }

// The highlighted letter and the highlighted line of the catalog, as in "B Juniper".
fn Game.choice(self) -> Text {
  shown = @shown()
  letter = text_of(Display.of(shown).letters().filter(cell => cell.style.reverse))
  picked = shown.sidebar().flat_map(row => row.filter(cell => cell.style.reverse))
  "{letter} {text_of(picked[2..9])}"
}

fn Game.name_each_trace_as_it_appears(edit self) {
  @press(" ")
  while @state.phase is :listening {
    if @state.selected() is some(trace) { @press("{@right_key(trace)}\r") } else { @wait(1) }
  }
}

test "l does nothing before the first night, or from starting a night until it's over" {
  var game = Game.new(3)
  l = each("l", "L")
  expect game.ignores(l) and not game.screen.contains("logbook")
  while game.state.phase is not :season_over {
    // The first pause comes before the clock has moved.
    for keys in [" ", " ", " .....", " ", " q", "w"] {
      game.press(keys)
      expect not game.screen.contains("logbook")
      if keys != " q" { expect game.ignores(l) }
    }

    game.let_night_run()
    expect game.keys_listed().contains("l logbook") and not game.ignores(l)
    game.press(" ")
    expect game.keys_listed().contains("l logbook") and not game.ignores(l)
  }
}

test "it opens at the last moment of the first trace that wasn't named right, and stands still" {
  var game = after_a_mixed_night()
  expect game.screen.contains("Night 1: 2 of 4 right, 260 points")
  game.press(each("l", "L"))
  expect game.shown().title_bar() == "Logbook Night 1 of 5 67 s Score 260"
  expect game.choice() == "B Juniper"
  expect Display.of(game.shown()).dots().any(dot => dot.ink is :sketched)
  expect game.screen.contains("2 Thimble   26-50   270-510 6.8-9.2")
  before = copy game
  game.wait(10)
  expect game.state == before.state and game.screen == before.screen
}

test "after a night with every name right, it opens at A" {
  var game = Game.new(3)
  game.name_each_trace_as_it_appears()
  expect game.shown().second() == 36
  game.press("l")
  expect game.shown().title_bar() == "Logbook Night 1 of 5 54 s Score 1200"
  expect game.choice() == "A Thimble"
}

test "before the next night it shows the last one, and closing it leaves my pick as it was" {
  var game = after_a_mixed_night()
  game.press("l ")
  expect game.screen.contains("Night 1: 2 of 4 right")
  game.press(" 5L")
  expect game.shown().title_bar() == "Logbook Night 1 of 5 67 s Score 260"
  expect not game.screen.contains("Tin Owl") and game.ignores("]")
  game.press("q")
  expect game.keys_listed() == "Press q again to quit" and game.screen.contains("Logbook")
  game.press(escape)
  expect game.screen.contains("Night 2: press Space to listen")
    and game.state.phase is :before_night
  expect game.keys_listed()
    == "Space listen   0-9 ↑↓ look up a name   l logbook   n new season   q quit"
  expect game.screen.contains("Tin Owl should appear")
  expect game.screen.contains("2 Thimble   28-44   320-480 7.2-8.8")
}

test "each of its four closing keys does nothing more" (seed: Int) {
  for state in play.moments(seed).filter(state => state.can_open_logbook()) {
    var game = Game.of(state)
    for key in ["l", "L", escape, " "] {
      game.press("l")
      expect game.screen.contains("Logbook")
      game.press(key)
      expect game.state == state
    }
  }
}

test "a window that's too small covers the logbook and takes none of its keys" {
  var game = after_a_mixed_night()
  game.press("l")
  before = copy game
  game.session.resize(each((79, 24), (80, 23)))
  game.press("a,1 ")
  expect game.screen.contains("at least 80 by 24") and not game.screen.contains("Logbook")
  game.session.resize((80, 24))
  game.press("")
  expect game.state == before.state and game.screen == before.screen
}

fn Game.selected_dots(self) -> List<Dot> {
  Display.of(@shown()).dots().filter(dot => dot.ink is :selected)
}

test "Enter winds to my name and picks it, and a comma winds back as far as the trace goes" {
  var heard = listening_at(33)
  heard.press("b")

  var game = after_a_mixed_night()
  game.press("l\r")
  expect game.shown().second() == 33 and game.choice() == "B Ground"
  expect game.selected_dots() == heard.selected_dots() and not heard.selected_dots().is_empty()
  for second in [31, 30, 30] {
    game.press(",")
    expect game.shown().second() == second and game.choice() == "B Ground"
  }

  game.press("4")
  expect game.shown().second() == 30 and game.choice() == "B Juniper"
  game.press("\r")
  expect game.shown().title_bar() == "Logbook Night 1 of 5 33 s Score 260"
  expect game.choice() == "B Ground"
}

test "each key selects, picks or winds as the line of keys says" {
  var game = after_a_mixed_night()
  game.press("l")
  expect game.keys_listed()
    == "a-k ←→ trace  0-9 ↑↓ name  , . wind  Enter as named  [ ] night  l close  q quit"
  for (keys, choice, second) in [
    (left, "A Thimble", 54),
    (left, "D Kestrel", 87),
    (right, "A Thimble", 54),
    (right, "B Juniper", 67),
    ("C", "C Ground", 79),
    (",,", "C Ground", 75),
    (down, "C Kestrel", 75),
    (up, "C Ground", 75),
    (up, "C Juniper", 75),
    ("3", "C Moth", 75),
    (".", "C Moth", 77),
    ("\r", "C Ground", 42),
    ("1.", "C Kestrel", 44),
    ("c", "C Ground", 79),
  ] {
    game.press(keys)
    expect game.choice() == choice and game.shown().second() == second
  }
}

test "a key that has nowhere to go does nothing" {
  var game = after_a_mixed_night()
  game.press("l{left}{left}{each("", "3")}")
  expect game.shown().second() == 87
  for key in ["\r", ".", "e", "5", "[", "]"] { expect game.ignores(key) }
}

test "a trace goes on past the end of a night that ended early" {
  var idle = listening_at(87)
  idle.wait(1)
  idle.press("d")

  var game = Game.new(3)
  game.name_each_trace_as_it_appears()
  game.press("ld")
  expect game.shown().second() == 87
  expect game.selected_dots() == idle.selected_dots() and not idle.selected_dots().is_empty()
}

fn after_four_idle_nights_more() -> Game {
  var game = after_a_mixed_night()
  game.press(" ")
  game.let_season_run()
  game
}

test "the last screen keeps all that it had, and the brackets go through all five nights" {
  var game = after_four_idle_nights_more()
  expect game.screen.contains("Wren kept silent") and game.screen.count("set without a name") == 11
  expect game.screen.contains("The season: 2 of 39 right, 260 points")
  expect game.screen.contains("Your rank: Static Collector") and game.screen.contains("--seed 3")
  game.press("l")
  expect game.screen.contains("Night 5 of 5") and game.choice() == "A Halcyon"
  expect game.ignores("]")
  latest = copy game.screen
  game.press("[[[[")
  expect game.shown().title_bar() == "Logbook Night 1 of 5 67 s Score 260"
  expect game.choice() == "B Juniper" and game.ignores("[")
  game.press("]]]]")
  expect game.screen == latest
}

// The sidebar's lines below the catalog, with one space between words.
fn notes(shown: Screen) -> List<Text> {
  shown.below_catalog().map(line => line.words().list().join(" "))
}

test "the sidebar tells the selected trace's story, and which craft kept silent" {
  var game = after_a_mixed_night()
  game.press("l")
  expect notes(game.shown()).first_items(2)
    == ["B Juniper -300: you said Ground", "Appeared at 30 s, named at 33 s"]
  game.press(left)
  expect notes(game.shown()) == [
    "A Thimble right, +280",
    "Appeared at 17 s, named at 27 s",
    "Tightened 30-46 320-480 7.2-8.8",
    "Thimble should appear at 6-32 s",
    "Low: runs straight, bends sharply",
    "Fades about every 8.0 s",
    "Moth kept silent",
  ]
  game.press(left)
  expect notes(game.shown()).first_items(2) == ["D Kestrel set without a name", "Appeared at 36 s"]
}

test "each night has the ranges that it began with, and those that its name left" {
  var game = Game.new(3)
  game.name_each_trace_as_it_appears()
  game.press(" ")
  game.name_each_trace_as_it_appears()
  game.press("l")
  expect game.screen.contains("Night 2 of 5") and game.choice() == "A Thimble"
  expect game.screen.contains("2 Thimble   28-44   320-480 7.2-8.8")
  expect game.screen.contains("Tightened   32-42   350-450 7.5-8.5")
  game.press("[")
  expect game.screen.contains("2 Thimble   26-50   270-510 6.8-9.2")
  expect game.screen.contains("Tightened   30-46   320-480 7.2-8.8")
}

test "once the season is over, it gives the selected craft's truth, whatever is picked" {
  var game = after_four_idle_nights_more()
  game.press("l[[[[{each("", "1", "0")}")
  expect notes(game.shown()).has("Truth 49 s 450 km steady")
  game.press("a")
  expect notes(game.shown()).has("Truth 36 s 400 km 8.0 s")
  game.press("c2")
  expect not game.screen.contains("Truth")
}

// Finds that moment of a trace by the keys, which reach two ticks in every four.
fn Game.look_up(edit self, page: Size, trace: Size, tick: Int) -> Bool {
  for first_keys in ["", ",".repeat(30)] {
    @press("{"[".repeat(4)}{"]".repeat(page)}{waterfall.letter(trace)}{first_keys}")
    distance = tick - (@state.logbook?.moment else panic("the logbook is open"))
    if distance % 4 == 0 {
      @press((if distance < 0 { "," } else { "." }).repeat(distance.abs() / 4))
      return true
    }
  }

  false
}

test "the whole display has the dots that it had in play, with that trace and its name chosen" (
  seed: Int,
) {
  set_time_limit(120s)
  size = each((80, 24), (131, 41))
  moments = play.moments(seed)
  var game = Game.of(moments[moments.size - 1])
  game.press("l")
  for state in moments.filter(state => state.phase is :listening) {
    trace = state.selected() else continue
    if not game.look_up(state.season.past.size, trace, state.season.tonight.now) { continue }
    var heard = Game.of(state)
    heard.press("{heard.right_key(trace)}")
    (then, now) =
      (Display.of(Screen.of(heard.state, size)), Display.of(Screen.of(game.state, size)))
    expect now.dots().map(dot => (dot.age, dot.x)) == then.dots().map(dot => (dot.age, dot.x))
    expect now.time_scale() == then.time_scale() and now.pass_bar() == then.pass_bar()
  }
}

test "a night's catalog is the one that was shown before it, and its fixes the ones shown after" (
  seed: Int,
) {
  moments = play.moments(seed)
  openings = moments.filter(state => state.phase is :before_night).map(state => Screen.of(state))
  closings = moments.filter(state => state.season.tonight.is_over()).map(state => Screen.of(state))
  for state in play.logbook_moments(seed) {
    book = state.logbook else panic("the logbook is open")
    shown = Screen.of(state)
    for position, name in book.night().names() {
      row = shown.catalog_row(position)
      expect text_of(row) == text_of(openings[book.page].catalog_row(position))
      expect row.all(
        cell => cell.char == ' ' or cell.style == Style { reverse: book.picked == name }
      )
    }

    tightened = notes(shown).first_where(line => line.starts_with("Tightened "))
    expect tightened.map(line => screen.parse_prediction(line)) == match book.trace().source {
      :craft(craft) if points_of(book.trace()) > 0 => some(closings[book.page].prediction(craft))
      else => none
    }

    // The page before the night describes a pick from the ranges of that time.
    var opening = Game.of(moments.filter(each => each.phase is :before_night)[book.page])
    opening.press("{catalog.key_of(book.picked)}")
    expect notes(shown).join("\n").contains(notes(opening.shown()).join("\n"))
  }
}

fn truth_of(orbit: Orbit) -> Text {
  fade = orbit.tumble.map(tenths => "{(F64(tenths) / 10.0).to_fixed(1)} s") else "steady"
  "Truth {orbit.closest} s {orbit.height} km {fade}"
}

test "every page tells of a finished night, in full, and keeps the truth until the end" (
  seed: Int,
) {
  for state in play.logbook_moments(seed) {
    book = state.logbook else panic("the logbook is open")
    nights = nights_so_far(state.season)
    logged = nights[book.page]
    trace = logged.traces[book.selected]
    shown = Screen.of(state)
    lines = notes(shown)
    score = nights.sum(played => played.traces.sum(points_of))
    expect logged.is_over() and shown.rows.all(row => not text_of(row).contains("…"))
    expect shown.title_bar()
      == "Logbook Night {book.page + 1} of 5 {book.moment / 2} s Score {score}"
    expect shown.below_catalog()[0] == verdict_of(book.selected, logged)
    named = trace.call.map(call => ", named at {call.at / 2} s") else ""
    expect lines[1] == "Appeared at {trace.signal.rise / 2} s{named}"

    heard = logged.traces.map(other => title_of(other.source, logged))
    silent = logged.schedule.passes.filter(pass => not heard.has(pass.craft.name))
    expect lines.last() == "{silent[0].craft.name} kept silent"

    expect lines.first_where(line => line.starts_with("Truth")) == match trace.source {
      :craft(craft) if state.phase is :season_over =>
        some(truth_of(Orbit.of(logged.schedule.passes[craft])))
      else => none
    }
  }
}

type Choices = List<u8> where it.size <= 30

test "whatever is pressed in the logbook, and however long it's open, the game stays as it was" (
  seed: Int,
  choices: Choices,
) {
  set_time_limit(120s)
  keys = ["a", "D", "k", "0", "2", "9", "\r", ",", ".", "[", "]", up, down, left, right, "qw"]
  for state in play.moments(seed).filter(state => state.can_open_logbook()) {
    var game = Game.of(state)
    game.press("l")
    for choice in choices {
      game.press(keys[choice % keys.size])
      game.wait(choice % 2)
    }

    game.press(" ")
    expect game.state == state
  }
}
