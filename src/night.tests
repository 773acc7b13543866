import ./estimate { Estimate }
import ./fleet { Craft }

// Interference is on the air for ticks 10 to 99, and then craft 0 for ticks 22 to 97.
fn night_at(tick: Int) -> Night {
  craft = Craft { name: "Test", height: Estimate { actual: 400, lean: 50, step: 10 }, tumble: none }
  var passes = Schedule.new()
  passes.add(Pass { craft, closest: Estimate { actual: 30, lean: 50 } })
  var night = Night.new(passes)
  night.add_craft(0, 30_000)
  night.add_interference(10, 100, 20_000)
  for _ in 0..tick { night.tick() }
  night
}

test "traces are in the order that they appear" {
  expect night_at(0).traces.map(trace => (trace.source, trace.signal.rise, trace.signal.set))
    == [(Name.ground, 10, 100), (Name.craft(0), 22, 98)]
}

test "a right name earns 300, less a point for each tick since the trace appeared" {
  (tick, points) = each((21, 0), (22, 300), (23, 299), (97, 225), (98, 0))
  var night = night_at(tick)
  expect night.commit(1, :craft(0)) == (points > 0)
  expect night.score() == points
}

test "a wrong name costs 300, whenever it's given and whatever the trace, and can't be put right" {
  (trace, wrong, right) = each((0, Name.craft(0), Name.ground), (1, Name.ground, Name.craft(0)))
  var night = night_at(each(22, 30, 97))
  expect night.commit(trace, wrong)
  expect not night.commit(trace, right) and not night.commit(trace, wrong)
  expect night.score() == -300
}

test "a trace that sets without a name costs nothing, and nor does a wrong name that's too late" {
  var night = night_at(100)
  expect night.is_over() and not night.commit(1, :ground)
  expect night.score() == 0
}

test "a score stays as it was committed" {
  var night = night_at(30)
  expect night.commit(0, :ground) and night.commit(1, :craft(0))
  for _ in 0..100 {
    night.tick()
    expect not night.commit(0, :ground) and not night.commit(1, :ground)
    expect night.score() == 280 + 292
  }
}

test "a trace that doesn't exist can't be named" {
  var night = night_at(30)
  expect not night.commit(2, :ground)
}
