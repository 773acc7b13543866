import random

// A game in which the first two traces are both open.
fn with_two_open() -> App {
  var app = App.new(1)
  app.proceed()
  while app.open_traces().size < 2 { app.tick() }
  app
}

test "the clock waits until the night is started, and stops in a pause" {
  var app = App.new(1)
  start = app.season.tonight.now
  app.tick()
  app.proceed()
  app.tick()
  app.proceed()
  app.tick()
  expect app.season.tonight.now == start + 1
}

test "the first trace is selected, and a new one doesn't steal the selection" {
  expect with_two_open().selected() == 0
}

test "a commit takes the last pick, and moves on to the next trace with none" {
  var app = with_two_open()
  app.pick(:craft(0))
  app.pick(:ground)
  app.commit()
  app.commit()
  expect app.season.tonight.traces[0].call
    == night.Call { name: :ground, at: app.season.tonight.now }
  expect app.selected() == 1 and app.picked is none and app.season.tonight.is_open(1)
}

test "a name that comes just too late doesn't go to another trace" {
  var app = with_two_open()
  while app.season.tonight.is_open(0) { app.tick() }
  app.pick(:ground)
  app.commit()
  expect not app.open_traces().is_empty()
  expect app.season.tonight.traces.all(trace => trace.call is none)
}

test "only tonight's candidates and open traces can be chosen" {
  var app = with_two_open()
  app.pick(:ground)
  app.pick(:craft(4))
  app.select(3)
  expect app.picked is none and app.selected() is none
}

test "the pick and the selection go round" {
  var app = with_two_open()
  app.move_pick(:back)
  expect app.picked == Name.ground
  app.move_pick(:forward)
  expect app.picked == Name.craft(0)
  app.move_selection(:forward)
  expect app.selected() == 1
  app.move_selection(:forward)
  expect app.selected() == 0
}

// The traces that would get a name if the player gave one now.
fn would_name(app: App) -> List<Size> {
  var after = copy app
  after.pick(:ground)
  after.commit()
  app.open_traces().filter(index => not after.season.tonight.is_open(index))
}

test "however early or late a name comes, it goes to the trace that the player has in mind, or to none" (
  seed: Int,
) {
  var app = App.new(seed), rng = random.new(seed), in_mind: Size? = none
  while app.phase is not :season_over {
    if app.phase is :night_over { in_mind = none }
    while app.phase is not :listening { app.proceed() }
    open = app.open_traces()
    expect would_name(app) == open.filter(index => in_mind == index)

    match rng.below(100) {
      0 | 1 => {
        letter = rng.below(11)
        app.select(letter)
        in_mind = letter
      }
      2 => {
        app.move_selection(:forward)
        if not open.is_empty() { in_mind = would_name(app)[0] }
      }
      3 | 4 => {
        app.pick(:ground)
        app.commit()
        if app.open_traces() != open { in_mind = app.open_traces().first() }
      }
      5 => app.proceed()
      else => {
        app.tick()
        if in_mind is none { in_mind = app.open_traces().first() }
      }
    }
  }
}
