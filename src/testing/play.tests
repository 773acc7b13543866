// Plays a season carelessly, to give the tests of the screen every kind of state to look at.
import random { Rng }
import ../app { App }
import ../logbook { Action }
import ../stepping { Direction }

// Now and then names a trace, more often right than wrong. Some traces set without a name.
fn act(edit state: App, edit rng: Rng) {
  match rng.below(40) {
    0..=3 => state.move_selection(:forward)
    4..=7 => state.pick(state.names()[rng.below(state.names().size)])
    8 | 9 => if state.selected() is some(index) {
      if rng.below(3) > 0 { state.pick(state.season.tonight.traces[index].source) }
      state.commit()
    }
    else => {}
  }
}

// Each night's briefing and report, and a few moments of listening in between.
pub fn moments(seed: Int) -> List<App> {
  var state = App.new(seed), rng = random.new(seed), found = List<App>()
  loop {
    if state.phase is not :listening or rng.below(60) == 0 { found.push(state) }
    match state.phase {
      :before_night | :paused | :night_over => state.proceed()
      :listening => {
        state.tick()
        act(edit state, edit rng)
      }
      :season_over => return found
    }
  }
}

pub fn listening_moments(seed: Int) -> List<App> {
  moments(seed).filter(state => state.phase is :listening)
}

fn random_action(edit rng: Rng) -> Action {
  direction = Direction.all[rng.below(2)]
  match rng.below(12) {
    0 => :choose(:select(rng.below(11)))
    1 => :choose(:move_selection(direction))
    2 => :choose(:pick(:craft(rng.below(9))))
    3 => :choose(:move_pick(direction))
    4 => :wind_to_call
    5 => :turn_page(direction)
    else => :wind(direction)
  }
}

// A few looks in the logbook, from each screen that offers it.
pub fn logbook_moments(seed: Int) -> List<App> {
  var rng = random.new(seed), found = List<App>()
  for state in moments(seed).filter(state => state.can_open_logbook()) {
    var reading = copy state
    reading.open_logbook()
    for _ in 0..3 {
      found.push(reading)
      for _ in 0..8 { reading.browse(random_action(edit rng)) }
    }
  }

  found
}

// Without these states, the tests that use them would pass and show nothing.
test "careless play reaches every kind of trace, and picks craft that have fixes" {
  var seen = Set<Text>()
  for state in [0, 1, 2, 3].flat_map(seed => listening_moments(seed)) {
    tonight = state.season.tonight
    if state.picked is some(:craft(craft)) and state.season.fixes[craft] > 0 {
      if state.selected() is not none { seen.add("a tightened sketch") }
    }

    for index, trace in tonight.traces {
      if trace.call is not none {
        seen.add(if trace.is_named_right() { "right" } else { "wrong" })
      } else if trace.signal.set <= tonight.now {
        seen.add("missed")
      } else if tonight.is_open(index) and state.selected() != index {
        seen.add(if trace.source is :ground { "open interference" } else { "open craft" })
      }
    }
  }

  expect seen.keys().sorted()
    == ["a tightened sketch", "missed", "open craft", "open interference", "right", "wrong"]
}
