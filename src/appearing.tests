// These tests look at where traces appear across the display, which mustn't tell what they are.
import ./night { Night, Trace }
import ./sketch
import ./testing/display { Display, Ink }
import ./testing/nights { nights_of }

// Visits each trace of the first thousand seeds, at that many ticks after it appears.
fn for_each_trace(age: Int, visit: fn(Night, Size)) {
  for seed in 0..1000 {
    var nights = nights_of(seed)
    for edit tonight in nights {
      for index in 0..tonight.traces.size {
        while tonight.now < tonight.traces[index].signal.rise + age { tonight.tick() }
        visit(tonight, index)
      }
    }
  }
}

// Something that was measured of each trace, kept apart by what the trace was.
data Tally { ground: List<Int> = [], craft: List<Int> = [] }

fn Tally.add(edit self, trace: Trace, value: Int) {
  if trace.source is :ground { @ground.push(value) } else { @craft.push(value) }
}

fn percent(values: [Int], value: Int) -> F64 {
  100.0 * F64(values.count(each => each == value)) / F64(values.size)
}

// The most that any value is commoner for one kind of trace than for the other, in percent.
fn Tally.widest_gap(self) -> F64 {
  var widest = 0.0
  for value in Set.of(@ground + @craft) {
    widest = max(widest, (percent(@ground, value) - percent(@craft, value)).abs())
  }

  widest
}

test "interference is in an even column as often as a craft, at first and a second later" {
  set_time_limit(120s)
  var parities = Tally {}
  for_each_trace(each(0, 2), (tonight, index) => {
    parities.add(tonight.traces[index], Display.top_of(tonight, index, 80).selected_column() % 2)
  })

  expect parities.ground.size == 11_000 and parities.craft.size == 28_000
  expect parities.widest_gap() <= 5.0
}

test "Ground's sketch starts as far from interference as from a craft" {
  set_time_limit(120s)
  columns = each(80, 97, 120)
  var distances = Tally {}
  for_each_trace(0, (tonight, index) => {
    trace = tonight.traces[index]
    shown = Display.top_of(tonight, index, columns, sketch.beside(trace.signal, none))
    heard = shown.dots().first_where(dot => dot.ink is :selected) else return
    sketched = shown.dots().first_where(dot => dot.ink is :sketched) else panic("it never fades")
    distances.add(trace, heard.x - sketched.x)
  })

  expect distances.ground.size == 11_000 and distances.craft.size == 18_804
  expect distances.widest_gap() <= 5.0
}

// From the narrowest window to one with more than ten columns for each kHz.
type Columns = Int where 80 <= it <= 500

// The same night, with nothing on the air but interference in that trace's place.
fn with_interference_for(trace: Trace, tonight: Night) -> Night {
  var twin = Night.new(tonight.schedule)
  twin.add_interference(trace.signal.rise, trace.signal.set, trace.signal.start_hz)
  while twin.now < tonight.now { twin.tick() }
  twin
}

fn places(shown: Display, ink: Ink) -> List<Int> {
  shown.dots().filter(dot => dot.ink == ink).map(dot => dot.x)
}

test "at any width, a trace and each sketch of it appear just where they would for interference" (
  seed: Int,
  columns: Columns,
) {
  var nights = nights_of(seed)
  for edit tonight in nights {
    lines = tonight.schedule.passes.map(pass => some(pass.prediction(0))) + [none]
    for index, trace in copy tonight.traces {
      while tonight.now < trace.signal.rise { tonight.tick() }
      twin = with_interference_for(trace, tonight)
      straight = Display.top_of(twin, 0, columns, sketch.beside(twin.traces[0].signal, none))
      for line in lines {
        beside = sketch.beside(trace.signal, line)
        shown = Display.top_of(tonight, index, columns, beside)
        expect shown.selected_column() == straight.selected_column()
        for (drawn, ink) in [(trace.signal, Ink.selected), (beside.signal, Ink.sketched)] {
          is_in_a_fade = drawn.strength_at(tonight.now) is none
          expect places(shown, ink) == if is_in_a_fade { [] } else { places(straight, ink) }
        }
      }
    }
  }
}

// The test above takes the frequencies as they're dealt, and this one looks at the dealing too.
test "no column gets more than its share of interference, or of craft" {
  set_time_limit(120s)
  columns = each(80, 81, 97, 120, 200)
  var appeared = Tally {}
  for_each_trace(0, (tonight, index) => {
    appeared.add(tonight.traces[index], Display.top_of(tonight, index, columns).selected_column())
  })

  // Of a season's 39 traces, 11 are interference. Chance is allowed four standard deviations.
  share = 11.0 / 39.0
  for column in Set.of(appeared.ground + appeared.craft) {
    ground = F64(appeared.ground.count(each => each == column))
    total = ground + F64(appeared.craft.count(each => each == column))
    expect (ground - total * share).abs() <= 4.0 * (total * share * (1.0 - share)).sqrt()
  }
}
