import ./app { App }
import ./night { Night }
import ./testing/display { Display }
import ./testing/listener { Sighting }
import ./testing/screen { Screen }

fn pass_at(second: Int, height: Int, tumble: Int? = none, lean: Int = 50) -> Pass {
  Pass {
    craft: Craft {
      name: "Test",
      height: Estimate { actual: height, lean, step: 10 },
      tumble: tumble.map(actual => Estimate { actual, lean }),
    },
    closest: Estimate { actual: second, lean },
  }
}

fn times_given(wanted: [Pass]) -> List<Int> {
  var schedule = Schedule.new()
  for pass in wanted { schedule.add(pass) }
  schedule.passes.map(pass => Int(pass.closest.actual))
}

test "craft that differ in height or tumble may pass together" {
  expect times_given([pass_at(40, 400), pass_at(40, 1000)]) == [40, 40]
  expect times_given([pass_at(40, 400), pass_at(40, 400, 30)]) == [40, 40]
  expect times_given([pass_at(40, 400, 80), pass_at(40, 400, 30)]) == [40, 40]
}

test "look-alikes are put off until their pass times' ranges are four seconds apart" {
  expect times_given([pass_at(40, 400), pass_at(40, 400), pass_at(40, 400)]) == [40, 68, 96]
  expect times_given([pass_at(40, 400, 30), pass_at(45, 520, 35)]) == [40, 68]
}

test "ranges that only just miss each other don't count as a difference" {
  expect times_given([pass_at(40, 1300), pass_at(40, 1600)]) == [40, 68]
  expect times_given([pass_at(40, 400, 55), pass_at(40, 400, 80)]) == [40, 68]
}

test "a look-alike may pass well before one that was added earlier" {
  expect times_given([pass_at(100, 400), pass_at(40, 400)]) == [100, 40]
}

// A player needs time to pick a name and commit it, so these tests look 4 s before a trace sets.
const ticks_to_spare = 8

test "on the smallest screen, a trace on the air can only be its own name" (seed: Int) {
  set_time_limit(120s)

  // Nothing is named, so the catalog stays at its roughest on all five nights.
  var state = App.new(seed), judged = 0
  while state.phase is not :season_over {
    if state.phase is :listening { state.tick() } else { state.proceed() }
    for index, trace in copy state.season.tonight.traces {
      if state.season.tonight.now != trace.signal.set - ticks_to_spare { continue }
      state.select(index)
      expect listener.possible_names(Screen.of(state)) == [trace.source]
      judged += 1
    }
  }

  expect judged == 39
}

fn sighting_of(pass: Pass, start_hz: Int) -> Sighting {
  var alone = Schedule.new()
  alone.add(pass)
  var tonight = Night.new(alone)
  tonight.add_craft(0, start_hz)
  while tonight.now < tonight.traces[0].signal.set - ticks_to_spare { tonight.tick() }
  Sighting.of(Display.drawn(tonight, screen.pane_size((80, 24)), 0), tonight.now)
}

fn exactly(value: Int) -> Range { Range { low: value, high: value } }

// Seeds seldom deal the closest pair that a schedule allows, so this tries every rival. They come
// nearest when the craft's own ranges lean as far away from them as they can.
test "no craft looks like any that may share its night, or like interference" {
  set_time_limit(120s)
  (height, tumble, lean) = (each(fleet.heights), each(fleet.tumbles), each(20, 80))
  pass = pass_at(60, height, tumble, lean)
  start_hz = 30_000 + 25 * each(0..20)  // anywhere across one dot
  (own, seen) = (pass.prediction(0), sighting_of(pass, start_hz))
  expect seen.could_be(pass.prediction(5)) and not seen.is_straight()
  for second in 30..=90 {
    for km in 200..=1800 by 10 {
      rival = Prediction { ..own, closest: exactly(second), height: exactly(km) }
      if differ_visibly(own, rival) { expect not seen.could_be(rival) }
    }
  }

  for tumbling in List<Range?>.filled_by(101, tenths => exactly(tenths)) + [none] {
    rival = Prediction { ..own, tumble: tumbling }
    if differ_visibly(own, rival) { expect not seen.could_be(rival) }
  }
}
