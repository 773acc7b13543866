import ./fleet

fn passing(height: Int, tumble: Int? = none) -> Signal {
  Signal.of_craft(Motion { closest: 50, height, tumble }, 30_000)
}

// A model that only knows where the craft is: its distance in km, at a real second after closest.
fn distance(height: F64, second: F64) -> F64 {
  radius = 6371.0 + height
  period = 2.0 * pi * (radius.powi(3) / 398_600.0).sqrt()
  flown = 2.0 * pi * radius * second / period
  (height * height + flown * flown).sqrt()
}

fn km_per_second(height: F64, second: F64) -> F64 {
  (distance(height, second + 0.01) - distance(height, second - 0.01)) / 0.02
}

test "the frequency follows the rate at which the craft's distance changes" {
  height = each(fleet.heights)
  signal = passing(height)
  at_rise = km_per_second(F64(height), F64(signal.rise - 100) * 7.0)
  for tick in signal.rise..signal.set {
    rate = km_per_second(F64(height), F64(tick - 100) * 7.0)
    expect (signal.khz_at(F64(tick)) - (30.0 - 0.9 * (rate - at_rise))).abs() < 0.001
  }
}

fn drop_at(signal: Signal, tick: Int) -> F64 {
  signal.khz_at(F64(tick) - 0.5) - signal.khz_at(F64(tick) + 0.5)
}

test "a pass always slides down, and fastest when it's closest" {
  signal = passing(each(fleet.heights))
  for tick in signal.rise..signal.set { expect 0.0 < drop_at(signal, tick) <= drop_at(signal, 100) }
}

test "a closer pass bends more sharply" {
  index = each(1..fleet.heights.size)
  expect drop_at(passing(fleet.heights[index - 1]), 100)
    > drop_at(passing(fleet.heights[index]), 100)
}

test "a tumbler fades once in each period, for about a third of it" {
  tenths = each(fleet.tumbles.filter_map(tumble => tumble))
  signal = passing(each(fleet.heights), tenths)
  period = tenths / 5
  for start in signal.rise..signal.set - period {
    expect (signal.strength_at(start) is none) == (signal.strength_at(start + period) is none)
  }

  var quiet = 0, fades = 0
  for tick in 100..100 + period {
    if signal.strength_at(tick) is none {
      quiet += 1
      if signal.strength_at(tick - 1) is not none { fades += 1 }
    }
  }

  expect fades == 1 and quiet >= 2 and (quiet * 3 - period).abs() <= 3
}

test "a steady craft is heard from its rise to its set, and at no other time" {
  signal = passing(1000)
  for tick in 0..200 {
    expect (signal.strength_at(tick) is not none) == (52 <= tick < 148)
  }
}

test "interference stays straight and unbroken" {
  signal = Signal { start_hz: 22_000, rise: 10, set: 100, motion: none }
  for tick in 10..100 {
    expect signal.khz_at(F64(tick)) == 22.0 and signal.strength_at(tick) is not none
  }
}

test "a pass swells until it's closest, and then dies away" {
  signal = passing(each(fleet.heights))
  for tick in signal.rise + 1..signal.set {
    (some(was), some(now)) =
      (signal.strength_at(tick - 1), signal.strength_at(tick)) else panic("it's steady")
    expect if tick <= 100 { now > was } else { now < was }
  }
}
