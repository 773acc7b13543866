// These tests read the dots back from the drawn frame, at the width of the smallest screen.
import ./schedule { Pass }
import ./season { Season }

// The selected trace's dots, as (tick, x), from the oldest. Its cells are the only bold ones.
fn dots_drawn(tonight: Night, index: Size) -> List<(Int, Int)> {
  var frame = Frame.new((43, 32)), dots = List<(Int, Int)>()
  draw(edit frame, tonight, index)
  for row, runs in frame.runs() {
    var column = -4
    for run in runs {
      for char in run.text.chars {
        bits = Int(char) - 0x2800
        if run.style.bold and 0 < bits < 256 {
          // Unicode numbers the dots down the left, down the right, and then along the bottom.
          for bit, (x, y) in [(0, 0), (0, 1), (0, 2), (1, 0), (1, 1), (1, 2), (0, 3), (1, 3)] {
            if (bits >> bit) & 1 == 1 {
              dots.push((tonight.now - (row - 1) * 4 - y, column * 2 + x))
            }
          }
        }

        column += 1
      }
    }
  }

  dots.sorted()
}

fn after_it_sets(take tonight: Night, index: Size) -> Night {
  var later = tonight
  while later.now < later.traces[index].signal.set { later.tick() }
  later
}

// What a careful player could measure, in dots: how far the trace slides, the line on which it's
// halfway, the lines that the middle 70% of the slide takes, and the lines from fade to fade.
data Reading { slide: Int, halfway: F64, bend: F64, rhythm: Int? }

// The tick at which the trace has got that far through its slide, bridging any fade.
fn crossing(dots: [(Int, Int)], share: F64) -> F64 {
  x = F64(dots[0].1) - share * F64(dots[0].1 - dots[dots.size - 1].1)
  before = dots.last_where(dot => F64(dot.1) > x) else dots[0]
  after = dots.first_where(dot => F64(dot.1) <= x) else dots[0]
  F64(before.0 + after.0) / 2.0
}

fn read_trace(tonight: Night, index: Size) -> Reading {
  dots = dots_drawn(after_it_sets(tonight, index), index)
  var returns = List<Int>()
  for at in 1..dots.size {
    if dots[at].0 - dots[at - 1].0 > 1 { returns.push(dots[at].0) }
  }

  Reading {
    slide: dots[0].1 - dots[dots.size - 1].1,
    halfway: crossing(dots, 0.5),
    bend: crossing(dots, 0.85) - crossing(dots, 0.15),
    rhythm: if returns.size >= 2 { returns[1] - returns[0] } else { none },
  }
}

fn looks_different(a: Reading, b: Reading) -> Bool {
  (a.halfway - b.halfway).abs() >= 12.0
    or (a.bend - b.bend).abs() >= 5.0
    or match (a.rhythm, b.rhythm) {
      (some(x), some(y)) => (x - y).abs() >= 5
      (none, none) => false
      else => true
    }
}

fn last_night(seed: Int) -> Night { Season.new(seed).to_come[3] }

// Where a pass is across the 78 dots, from the angle at which the station sees it.
fn true_x(pass: Pass, lane: Int, tick: F64) -> F64 {
  height = F64(pass.craft.height.actual)
  speed = (398_600.0 / (6371.0 + height)).sqrt()
  angle = (speed * 7.0 * (tick - F64(pass.closest.actual * 2)) / height).atan()
  (F64(lane) - 0.9 * speed * (1.0 + angle.sin())) * 78.0 / 40.0
}

test "each drawn trace shows its own craft's pass time, height and tumble" (seed: Int) {
  tonight = last_night(seed)
  for index, trace in tonight.traces {
    reading = read_trace(tonight, index)
    match trace.source {
      :ground => { expect reading.slide == 0 and reading.rhythm is none }
      :craft(craft) => {
        pass = tonight.schedule.passes[craft]
        expect reading.slide >= 18
        for (tick, x) in dots_drawn(after_it_sets(tonight, index), index) {
          // The craft is at this dot at some time in this tick.
          expect true_x(pass, trace.signal.lane, F64(tick) + 0.5) < F64(x + 1)
          expect true_x(pass, trace.signal.lane, F64(tick) - 0.5) >= F64(x)
        }

        expect reading.rhythm == pass.craft.tumble.map(tumble => tumble.actual / 5)
      }
    }
  }
}

test "any two craft in a night are drawn many dots apart in some feature" (seed: Int) {
  tonight = last_night(seed)
  var readings = List<Reading>()
  for index, trace in tonight.traces {
    if trace.source is :ground { continue }
    reading = read_trace(tonight, index)
    expect readings.all(other => looks_different(reading, other))
    readings.push(reading)
  }
}

test "a trace creeps down without changing" {
  var tonight = Season.new(1).tonight
  for _ in 0..30 { tonight.tick() }
  before = dots_drawn(tonight, 0)
  tonight.tick()
  expect before.size > 10 and dots_drawn(tonight, 0).filter(dot => dot.0 < tonight.now) == before
}

test "every open trace has its letter on top, even where two cross" {
  var tonight = last_night(each(0..3))
  while not tonight.is_over() {
    var frame = Frame.new((43, 6))
    draw(edit frame, tonight, none)
    top = copy frame.text().lines()[0]
    for index in 0..tonight.traces.size {
      expect top.contains("{letter(index)}") == tonight.is_open(index)
    }

    tonight.tick()
  }
}

test "it draws on a frame of any size" (columns: u8, rows: u8) {
  var frame = Frame.new((Int(columns), Int(rows)))
  draw(edit frame, after_it_sets(last_night(1), 0), 1)
}
