// Two ways to play a season, to check that the scoring favors the one who looks at the traces.
import ../night { Name, Trace }
import ../season { Season }
import ../signal { seconds_in_view, ticks_per_second }

// Plays every night, and gives each trace its name at the tick that `moment` chooses for it.
fn score_of(seed: Int, moment: fn(Trace) -> Int, name_for: fn(Season, Trace) -> Name) -> Int {
  var season = Season.new(seed)
  loop {
    while not season.tonight.is_over() {
      season.tick()
      for index in season.tonight.traces_where(trace => moment(trace) == season.tonight.now) {
        season.commit(index, name_for(season, season.tonight.traces[index]))
      }
    }

    if season.to_come.is_empty() { return season.score() }
    season.begin_next_night()
  }
}

// Is never wrong, but watches each trace until 5 s after its middle, which is a craft's pass.
fn reader(seed: Int) -> Int {
  score_of(
    seed,
    trace => (trace.signal.rise + trace.signal.set) / 2 + 5 * ticks_per_second,
    (_, trace) => trace.source,
  )
}

// The unheard craft that's due nearest to that second, or the ground if none is due about then.
fn guess(season: Season, second: Int) -> Name {
  tonight = season.tonight
  var best = Name.ground, least_error = Int.max_value()
  for craft in 0..tonight.schedule.passes.size {
    if tonight.traces.any(trace => trace.source == :craft(craft) and trace.call is not none) {
      continue
    }

    line = season.prediction(craft)
    error = (line.closest.middle() - seconds_in_view(line.height.middle()) - second).abs()
    if error < least_error and error <= (line.closest.high - line.closest.low) * 3 / 10 + 1 {
      (best, least_error) = (:craft(craft), error)
    }
  }

  best
}

// Names each trace after one second, from the catalog's times alone.
fn guesser(seed: Int) -> Int {
  score_of(
    seed,
    trace => trace.signal.rise + ticks_per_second,
    (season, trace) => guess(season, trace.signal.rise / ticks_per_second),
  )
}

test "reading beats guessing in at least three seasons of four" {
  seeds = List.filled_by(48, seed => seed)
  expect seeds.count(seed => reader(seed) > guesser(seed)) >= 36
}
