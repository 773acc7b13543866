// These tests read the dots back from what's drawn.
import ./app { App }
import ./logbook { Logbook }
import ./night { Name }
import ./schedule { Pass }
import ./testing/display { Display, Dot, Ink }
import ./testing/nights { nights_of }
import ./testing/orbit { Orbit }
import ./testing/play
import ./testing/screen { Screen, text_of }

// The narrowest window, but tall enough to show the whole of the longest trace.
const tall_window = (80, 34)

fn tall_display(tonight: Night, selected: Size?) -> Display {
  Display.drawn(tonight, screen.pane_size(tall_window), selected)
}

// That trace's dots, as (tick, x), from the oldest.
fn dots_drawn(tonight: Night, index: Size) -> List<(Int, Int)> {
  dots = tall_display(tonight, index).dots().filter(dot => dot.ink is :selected)
  dots.map(dot => (tonight.now - dot.age, dot.x)).sorted()
}

fn after_it_sets(take tonight: Night, index: Size) -> Night {
  var later = tonight
  while later.now < later.traces[index].signal.set { later.tick() }
  later
}

// What a careful player could measure, in dots: how far the trace slides, the line on which it's
// halfway, the lines that the middle 70% of the slide takes, and the lines from fade to fade.
data Reading { slide: Int, halfway: F64, bend: F64, rhythm: Int? }

// The tick at which the trace has got that far through its slide, bridging any fade.
fn crossing(dots: [(Int, Int)], share: F64) -> F64 {
  x = F64(dots[0].1) - share * F64(dots[0].1 - dots[dots.size - 1].1)
  before = dots.last_where(dot => F64(dot.1) > x) else dots[0]
  after = dots.first_where(dot => F64(dot.1) <= x) else dots[0]
  F64(before.0 + after.0) / 2.0
}

fn read_trace(tonight: Night, index: Size) -> Reading {
  dots = dots_drawn(after_it_sets(tonight, index), index)
  var returns = List<Int>()
  for at in 1..dots.size {
    if dots[at].0 - dots[at - 1].0 > 1 { returns.push(dots[at].0) }
  }

  Reading {
    slide: dots[0].1 - dots[dots.size - 1].1,
    halfway: crossing(dots, 0.5),
    bend: crossing(dots, 0.85) - crossing(dots, 0.15),
    rhythm: if returns.size >= 2 { returns[1] - returns[0] } else { none },
  }
}

fn looks_different(a: Reading, b: Reading) -> Bool {
  (a.halfway - b.halfway).abs() >= 12.0
    or (a.bend - b.bend).abs() >= 5.0
    or match (a.rhythm, b.rhythm) {
      (some(x), some(y)) => (x - y).abs() >= 5
      (none, none) => false
      else => true
    }
}

// Where a pass is across that display, in dots.
fn true_x(shown: Display, pass: Pass, heard: Signal, tick: F64) -> F64 {
  shown.x_of(F64(heard.start_hz) / 1000.0 - Orbit.of(pass).slide_since(heard.rise, tick))
}

test "each drawn trace shows its own craft's pass time, height and tumble" (seed: Int) {
  tonight = nights_of(seed)[4]
  shown = tall_display(tonight, none)
  for index, trace in tonight.traces {
    reading = read_trace(tonight, index)
    match trace.source {
      :ground => { expect reading.slide == 0 and reading.rhythm is none }
      :craft(craft) => {
        pass = tonight.schedule.passes[craft]
        expect reading.slide >= 18
        for (tick, x) in dots_drawn(after_it_sets(tonight, index), index) {
          // The craft is at this dot at some time in this tick.
          expect true_x(shown, pass, trace.signal, F64(tick) + 0.5) < F64(x + 1)
          expect true_x(shown, pass, trace.signal, F64(tick) - 0.5) >= F64(x)
        }

        expect reading.rhythm == pass.craft.tumble.map(tumble => tumble.actual / 5)
      }
    }
  }
}

test "any two craft in a night are drawn many dots apart in some feature" (seed: Int) {
  tonight = nights_of(seed)[4]
  var readings = List<Reading>()
  for index, trace in tonight.traces {
    if trace.source is :ground { continue }
    reading = read_trace(tonight, index)
    expect readings.all(other => looks_different(reading, other))
    readings.push(reading)
  }
}

test "a trace creeps down without changing" {
  var tonight = copy nights_of(1)[0]
  for _ in 0..30 { tonight.tick() }
  before = dots_drawn(tonight, 0)
  tonight.tick()
  expect before.size > 10 and dots_drawn(tonight, 0).filter(dot => dot.0 < tonight.now) == before
}

test "every open trace has its letter on top, even where two cross" {
  var tonight = copy nights_of(each(0..3))[4]
  while not tonight.is_over() {
    top = Display.drawn(tonight, screen.pane_size((80, 8))).letter_order()
    for index in 0..tonight.traces.size {
      expect top.contains("{letter(index)}") == tonight.is_open(index)
    }

    tonight.tick()
  }
}

test "it draws on a frame of any size" (columns: u8, rows: u8) {
  _ = Display.drawn(after_it_sets(nights_of(1)[4], 0), (Int(columns), Int(rows)), 1)
}

// The next tests look at the display on the game's own screen, in the middle of play.
table Window | size: (Int, Int) {
  smallest   | (80, 24)
  large      | (131, 41)
}

fn dot_at(shown: Display, khz: F64) -> Int {
  shown.x_of(khz).floor().to_int() else panic("a frequency is finite")
}

// The dots that an orbit should leave while that trace is on the air. With none, they're straight.
fn model_dots(shown: Display, now: Int, heard: Signal, orbit: Orbit?, ink: Ink) -> List<Dot> {
  start = F64(if ink is :sketched { heard.start_hz - 2000 } else { heard.start_hz }) / 1000.0
  var dots = List<Dot>()
  for age in 0..shown.ticks_shown() {
    tick = now - age
    if not heard.rise <= tick < heard.set or orbit?.is_faded(tick) == true { continue }

    // On its first line, anything is drawn as interference is.
    sliding = if tick == heard.rise { none } else { orbit }
    left = dot_at(shown, start - (sliding?.slide_since(heard.rise, F64(tick) + 0.5) else 0.0))
    right = dot_at(shown, start - (sliding?.slide_since(heard.rise, F64(tick) - 0.5) else 0.0))
    for x in left..max(right, left + 1) { dots.push(Dot { age, x, ink }) }
  }

  dots
}

fn model_ink(state: App, index: Size) -> Ink {
  trace = state.season.tonight.traces[index]
  match trace.call {
    some(call) => if call.name == trace.source { :right } else { :wrong }
    none if trace.signal.set <= state.season.tonight.now => :missed
    none => if state.selected() == index { :selected } else { :open }
  }
}

// The middle of the picked craft's ranges, as the catalog shows them on the same screen.
fn sketched_orbit(picked: Name?, whole: Screen) -> Orbit? {
  some(:craft(craft)) = picked else return none
  line = whole.prediction(craft)
  Orbit {
    closest: (line.closest.low + line.closest.high) / 2,
    height: (line.height.low + line.height.high) / 2,
    tumble: line.tumble.map(range => (range.low + range.high) / 2),
  }
}

fn true_orbit(trace: Trace, night: Night) -> Orbit? {
  if trace.source is :craft(craft) { Orbit.of(night.schedule.passes[craft]) } else { none }
}

fn model_picture(state: App, whole: Screen) -> List<Dot> {
  (shown, tonight) = (Display.of(whole), state.season.tonight)
  var dots = List<Dot>()
  for index, trace in tonight.traces {
    orbit = true_orbit(trace, tonight)
    dots += model_dots(shown, tonight.now, trace.signal, orbit, model_ink(state, index))
    if state.selected() == index and state.picked is not none {
      dots += model_dots(
        shown,
        tonight.now,
        trace.signal,
        sketched_orbit(state.picked, whole),
        :sketched,
      )
    }
  }

  var top_ink = Map<(Int, Int), Ink>()
  for dot in dots.sorted_by(dot => Int(dot.ink)) { top_ink[(dot.age / 4, dot.x / 2)] = dot.ink }
  dots.retain(dot => top_ink.get((dot.age / 4, dot.x / 2)) == dot.ink)
  dots.sort_by(dot => (dot.age, dot.x))
  dots.dedup()
  dots
}

test "every trace and the sketch are drawn, dot for dot and in their colors" (
  seed: Int,
  window: Window,
) {
  for state in play.listening_moments(seed) {
    whole = Screen.of(state, window.size)
    drawn = Display.of(whole).dots().filter(dot => dot.ink is not :noise)
    expect drawn == model_picture(state, whole)
  }
}

test "the scales are in the catalog's seconds and in kHz" (seed: Int, window: Window) {
  for state in play.listening_moments(seed) {
    shown = Display.of(Screen.of(state, window.size))
    var times = List<Int?>.filled(shown.ticks_shown() / 4, none)
    for second in 0..=state.season.tonight.now / 2 by 10 {
      age = state.season.tonight.now - second * 2
      if age < shown.ticks_shown() { times[age / 4] = second }
    }

    expect shown.ticks_shown() == (window.size.1 - 4) * 4 and shown.time_scale() == times
    for khz in [0, 10, 20, 30] {
      column = dot_at(shown, F64(khz)) / 2
      expect text_of(shown.frequency_scale()[column..]).starts_with("┴{khz}─")
    }
  }
}

test "the bar marks the pass time that the catalog shows for the pick" (seed: Int, window: Window) {
  for state in play.listening_moments(seed) {
    whole = Screen.of(state, window.size)
    shown = Display.of(whole)
    var bar = List.filled(shown.ticks_shown() / 4, false)
    if state.selected() is not none and state.picked is some(:craft(craft)) {
      due = whole.prediction(craft).closest
      for tick in due.low * 2..=due.high * 2 {
        age = state.season.tonight.now - tick
        if 0 <= age < shown.ticks_shown() { bar[age / 4] = true }
      }
    }

    expect shown.pass_bar() == bar
  }
}

test "each letter is as near its trace as it can be, and only the selected one stands out" (
  seed: Int,
  window: Window,
) {
  for state in play.listening_moments(seed) {
    (shown, tonight) = (Display.of(Screen.of(state, window.size)), state.season.tonight)
    letters = shown.letters()
    for index, trace in tonight.traces {
      found = letters.find_where(cell => cell.char == "ABCDEFGHIJK".char_list()[index])
      expect (found is not none) == tonight.is_open(index)
      column = found else continue
      above = dot_at(shown, trace.signal.khz_at(F64(tonight.now))) / 2
      expect letters[min(column, above)..=max(column, above)].all(cell => cell.char != ' ')
      reverse = state.selected() == index
      expect letters[column].style == Style {
        ..backdrop,
        color: :numbered(if reverse { 229 } else { 87 }),
        bold: true,
        reverse,
      }
    }
  }
}

test "the noise is too sparse to hide a trace or pass for one" (seed: Int, window: Window) {
  for state in play.listening_moments(seed) {
    noise = Display.of(Screen.of(state, window.size)).dots().filter(dot => dot.ink is :noise)
    expect noise.chunks_by(dot => dot.age).all(line => line.size <= 2)
  }
}

fn all_dots(tonight: Night) -> List<Dot> {
  Display.drawn(tonight, screen.pane_size(Window.smallest.size)).dots()
}

test "the noise creeps down, and doesn't flicker" {
  var empty = Night.new(nights_of(1)[4].schedule)
  for _ in 0..20 {
    staying = all_dots(empty).filter(dot => dot.age < 79)
    empty.tick()
    expect not staying.is_empty()
    expect all_dots(empty).filter(dot => dot.age > 0)
      == staying.map(dot => Dot { ..dot, age: dot.age + 1 })
  }
}

// On a display that's one column wide, a trace's slide doesn't change which cells it's in.
fn styles_drawn(tonight: Night, selected: Size?) -> List<Style> {
  Display.drawn(tonight, (display.gutter + 1, 30), selected).rows
    .map(row => row[display.gutter].style)
}

test "but for its slide, a steady craft looks just like interference until it's settled" {
  passes = nights_of(1)[4].schedule
  craft = passes.passes.find_where(pass => pass.craft.tumble is none) else panic("three are steady")
  var passing = Night.new(passes), ground = Night.new(passes)
  passing.add_craft(craft, 30_000)
  ground.add_interference(passing.traces[0].signal.rise, passing.traces[0].signal.set, 30_000)
  selected: Size? = each(none, 0)
  while not passing.is_over() {
    expect styles_drawn(passing, selected) == styles_drawn(ground, selected)
    passing.tick()
    ground.tick()
  }
}

test "the letters are in the order of their traces, and the arrows follow them" (
  seed: Int,
  window: Window,
) {
  for state in play.listening_moments(seed) {
    tonight = state.season.tonight
    letters = Display.of(Screen.of(state, window.size)).letters().filter(cell => cell.char != ' ')
    across = letters.map(cell => Size(Int(cell.char) - 'A'))
    for at, left in across {
      right = across[(at + 1) % across.size]
      expect at == across.size - 1
        or tonight.traces[left].signal.khz_at(F64(tonight.now))
          <= tonight.traces[right].signal.khz_at(F64(tonight.now))

      var moved = copy state
      moved.select(left)
      moved.move_selection(:forward)
      expect moved.selected() == right
      moved.move_selection(:back)
      expect moved.selected() == left
    }
  }
}

fn logged_ink(book: Logbook, index: Size) -> Ink {
  if index == book.selected { return :selected }
  trace = book.night().traces[index]
  call = trace.call else return :missed
  if call.name == trace.source { :right } else { :wrong }
}

// Each dot comes with the ink that it had in play, which decides what it hides.
fn logged_dots(book: Logbook, whole: Screen) -> List<(Dot, Ink)> {
  shown = Display.of(whole)
  sketched = sketched_orbit(book.picked, whole)
  var dots = model_dots(shown, book.moment, book.trace().signal, sketched, :sketched)
    .map(dot => (dot, dot.ink))
  for index, trace in book.night().traces {
    ink = logged_ink(book, index)
    was_open = index != book.selected and book.moment < (trace.call?.at else trace.signal.set)
    for dot in model_dots(shown, book.moment, trace.signal, true_orbit(trace, book.night()), ink) {
      dots.push((dot, if was_open { Ink.open } else { ink }))
    }
  }

  dots
}

test "the logbook draws every trace and the sketch, dot for dot and in the verdicts' colors" (
  seed: Int,
  window: Window,
) {
  for state in play.logbook_moments(seed) {
    whole = Screen.of(state, window.size)
    book = state.logbook else panic("the logbook is open")
    var expected = List<Dot>()
    for _, cell in logged_dots(book, whole).group_by(((dot, _)) => (dot.age / 4, dot.x / 2)) {
      top = cell.map(((_, then)) => Int(then)).max()
      seen = cell.filter(((_, then)) => Int(then) == top).map(((dot, _)) => dot)
      ink = seen.max_by(dot => Int(dot.ink))?.ink else panic("a cell has a dot")
      expected += seen.map(dot => Dot { ..dot, ink })
    }

    expected.sort_by(dot => (dot.age, dot.x))
    expected.dedup()
    expect Display.of(whole).dots().filter(dot => dot.ink is not :noise) == expected
    expect Display.of(whole).ticks_shown() == (window.size.1 - 4) * 4
  }
}

test "in the logbook, every trace that's on the air has its letter above it, in its color" (
  seed: Int,
  window: Window,
) {
  for state in play.logbook_moments(seed) {
    shown = Display.of(Screen.of(state, window.size))
    book = state.logbook else panic("the logbook is open")
    letters = shown.letters()
    for index, trace in book.night().traces {
      found = letters.find_where(cell => cell.char == "ABCDEFGHIJK".char_list()[index])
      expect (found is not none) == (trace.signal.rise <= book.moment < trace.signal.set)
      column = found else continue
      above = dot_at(shown, trace.signal.khz_at(F64(book.moment))) / 2
      expect letters[min(column, above)..=max(column, above)].all(cell => cell.char != ' ')
      expect letters[column].style.color == :numbered(logged_ink(book, index).colors[2])
      expect letters[column].style.reverse == (index == book.selected)
    }
  }
}
