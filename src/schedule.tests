fn pass_at(second: Int, height: Int, tumble: Int? = none) -> Pass {
  Pass {
    craft: Craft {
      name: "Test",
      height: Estimate { actual: height, lean: 50, step: 10 },
      tumble: tumble.map(actual => Estimate { actual, lean: 50 }),
    },
    closest: Estimate { actual: second, lean: 50 },
  }
}

fn times_given(wanted: [Pass]) -> List<Int> {
  var schedule = Schedule.new()
  for pass in wanted { schedule.add(pass) }
  schedule.passes.map(pass => Int(pass.closest.actual))
}

test "craft that differ in height or tumble may pass together" {
  expect times_given([pass_at(40, 400), pass_at(40, 1000)]) == [40, 40]
  expect times_given([pass_at(40, 400), pass_at(40, 400, 30)]) == [40, 40]
  expect times_given([pass_at(40, 400, 80), pass_at(40, 400, 30)]) == [40, 40]
}

test "look-alikes are put off until their windows are four seconds apart" {
  expect times_given([pass_at(40, 400), pass_at(40, 400), pass_at(40, 400)]) == [40, 68, 96]
  expect times_given([pass_at(40, 400, 30), pass_at(45, 520, 35)]) == [40, 68]
}

test "ranges that only just miss each other don't count as a difference" {
  expect times_given([pass_at(40, 1300), pass_at(40, 1600)]) == [40, 68]
  expect times_given([pass_at(40, 400, 55), pass_at(40, 400, 80)]) == [40, 68]
}

test "a look-alike may pass well before one that was added earlier" {
  expect times_given([pass_at(100, 400), pass_at(40, 400)]) == [100, 40]
}
