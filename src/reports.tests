import ./testing/game { Game }
import ./testing/nights { nights_so_far }
import ./testing/play
import ./testing/screen { Screen, text_of }
import ./testing/verdicts { points_of, title_of, verdict_of }

test "each rank begins exactly at its share of the 11,700 points in a season" {
  (lowest, highest, title) = each(
    (9360, 11_700, "Keeper of the Catalog"),
    (8190, 9359, "Doppler Reader"),
    (4680, 8189, "Night Watcher"),
    (2340, 4679, "Backyard Listener"),
    (-11_700, 2339, "Static Collector"),
  )
  for score in lowest..=highest { expect rank(score, 39) == title }
}

test "a night's report lists every trace" (seed: Int) {
  for state in play.moments(seed).filter(state => state.season.tonight.is_over()) {
    tonight = state.season.tonight
    lines = Screen.of(state).page()
    named_right = tonight.traces.count(trace => points_of(trace) > 0)
    tally = "{named_right} of {tonight.traces.size} right, {tonight.traces.sum(points_of)} points"
    expect lines[0] == "Night {state.season.past.size + 1}: {tally}"
    for index in 0..tonight.traces.size { expect lines[2 + index] == verdict_of(index, tonight) }
  }
}

test "a night's report says which craft kept silent, and nothing says so sooner" (seed: Int) {
  for state in play.moments(seed) {
    tonight = state.season.tonight
    heard = tonight.traces.map(trace => title_of(trace.source, tonight))
    silent = tonight.schedule.passes.filter(pass => not heard.has(pass.craft.name))
    lines =
      Screen.of(state).rows.map(row => text_of(row)).filter(line => line.contains("kept silent"))
    expect lines.size == if tonight.is_over() { 1 } else { 0 }
    expect lines.all(line => line.contains("│ {silent[0].craft.name} kept silent "))
  }
}

test "the season's report adds up all five nights, and ranks that" (seed: Int) {
  last = play.moments(seed).last() else panic("a season ends")
  nights = nights_so_far(last.season)
  points = nights.flat_map(played => played.traces.map(points_of))
  percent = points.sum() * 100 / (39 * 300)
  ranks = [
    "Static Collector",
    "Backyard Listener",
    "Night Watcher",
    "Doppler Reader",
    "Keeper of the Catalog",
  ]
  lines = Screen.of(last).page()
  expect lines.has(
    "The season: {points.count(each => each > 0)} of 39 right, {points.sum()} points"
  )
  expect lines.has("Your rank: {ranks[[20, 40, 70, 80].count(least => percent >= least)]}")
}

test "the longest seed is shown in full" {
  last = play.moments(Int.min_value()).last() else panic("a season ends")
  expect Screen.of(last).rows.any(row => text_of(row).contains("-9223372036854775808"))
}

test "a whole season can be played by its keys, and nothing is cut off" {
  var game = Game.new(each(1, 2))
  while game.state.phase is not :season_over {
    if game.state.phase is not :listening {
      game.press(" ")
    } else if game.state.season.tonight.traces.find_where(
      trace => trace.is_open(game.state.season.tonight.now)
    ) is some(trace) {
      game.press("{waterfall.letter(trace)}{game.right_key(trace)}\r")
    } else {
      game.press(".")
    }

    expect not game.screen.contains("…")
  }

  expect game.screen.contains("The season: 39 of 39 right")
  expect game.screen.contains("Keeper of the Catalog") and game.screen.contains("--seed")
}

test "the worst season is shown whole, and each night's first page gave warning" {
  var game = Game.new(3)
  while game.state.phase is not :season_over {
    if game.state.phase is :before_night {
      expect game.screen.contains("A wrong name costs 300 points.")
      expect game.screen.contains("Leaving a trace unnamed is free.")
    }

    if game.state.phase is not :listening {
      game.press(" ")
    } else if game.state.selected() is some(trace) {
      // Kestrel and Thimble are as long as any name.
      game.press(if game.right_key(trace) == '1' { "2\r" } else { "1\r" })
    } else {
      game.press(".")
    }

    expect not game.screen.contains("…")
  }

  expect Screen.of(game.state).title_bar().ends_with("Score -11700")
  expect game.screen.contains("Night 5: 0 of 11 right, -3300 points")
  expect game.screen.contains("The season: 0 of 39 right, -11700 points")
  expect game.screen.contains("Your rank: Static Collector")
}
