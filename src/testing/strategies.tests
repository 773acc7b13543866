// Ways to play a season, to check that the scoring favors the one who watches the traces.
import ../night { Name, Trace }
import ../schedule { Prediction }
import ../season { Season }
import ../signal { seconds_in_view, ticks_per_second }
import ./display { Display }

// Plays every night, and gives each trace its name at the tick that `moment` chooses for it.
fn score_of(seed: Int, moment: fn(Trace) -> Int, name_for: fn(Season, Trace) -> Name) -> Int {
  var season = Season.new(seed)
  loop {
    while not season.tonight.is_over() {
      season.tick()
      for index in season.tonight.traces_where(trace => moment(trace) == season.tonight.now) {
        season.commit(index, name_for(season, season.tonight.traces[index]))
      }
    }

    if season.to_come.is_empty() { return season.score() }
    season.begin_next_night()
  }
}

// Is never wrong, but watches each trace until 5 s after its middle, which is a craft's pass.
fn reader(seed: Int) -> Int {
  score_of(
    seed,
    trace => (trace.signal.rise + trace.signal.set) / 2 + 5 * ticks_per_second,
    (_, trace) => trace.source,
  )
}

// The second at which a craft should appear, by the middles of its ranges.
fn due_second(line: Prediction) -> Int {
  line.closest.middle() - seconds_in_view(line.height.middle())
}

// The unheard craft that's due nearest to that second, or the ground if none is due about then.
fn guess(season: Season, second: Int) -> Name {
  tonight = season.tonight
  var best = Name.ground, least_error = Int.max_value()
  for craft in 0..tonight.schedule.passes.size {
    if tonight.traces.any(trace => trace.source == :craft(craft) and trace.call is not none) {
      continue
    }

    line = season.prediction(craft)
    error = (due_second(line) - second).abs()
    if error < least_error and error <= (line.closest.high - line.closest.low) * 3 / 10 + 1 {
      (best, least_error) = (:craft(craft), error)
    }
  }

  best
}

// Names each trace after one second, from the catalog's times alone.
fn guesser(seed: Int) -> Int {
  score_of(
    seed,
    trace => trace.signal.rise + ticks_per_second,
    (season, trace) => guess(season, trace.signal.rise / ticks_per_second),
  )
}

test "reading beats guessing in at least three seasons of four" {
  seeds = List.filled_by(48, seed => seed)
  expect seeds.count(seed => reader(seed) > guesser(seed)) >= 36
}

// The craft that's due nearest to now, of those that the catalog hasn't dimmed.
fn due_nearest(season: Season) -> Name {
  tonight = season.tonight
  undimmed = List.filled_by(tonight.schedule.passes.size, craft => craft).filter(craft => {
    not tonight.traces.any(trace => trace.source == :craft(craft) and trace.is_settled(tonight.now))
  })

  nearest = undimmed.min_by(craft => {
    (due_second(season.prediction(craft)) * ticks_per_second - tonight.now).abs()
  })

  :craft(nearest else panic("the silent craft is never dimmed"))
}

// Names each trace at once: the ground in an even column, and else a craft by the catalog's times.
fn column_counter(seed: Int) -> Int {
  score_of(
    seed,
    trace => trace.signal.rise,
    (season, trace) => {
      index = season.tonight.traces.find(trace) else panic("it's one of tonight's")
      is_even = Display.top_of(season.tonight, index, 80).selected_column() % 2 == 0
      if is_even { :ground } else { due_nearest(season) }
    },
  )
}

test "reading beats counting columns in at least three seasons of four" {
  seeds = List.filled_by(48, index => index + 1)
  expect seeds.count(seed => reader(seed) > column_counter(seed)) >= 36
}
