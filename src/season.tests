import fnv
import ./estimate { Range }
import ./testing/nights { nights_of }

fn width(range: Range) -> Int { range.high - range.low }

fn wait_for_first_trace(edit season: Season) {
  while not season.tonight.is_open(0) { season.tick() }
}

test "a perfect season scores every trace, and each name tightens its craft" (seed: Int) {
  var season = Season.new(seed)
  loop {
    for index in 0..season.tonight.traces.size {
      while not season.tonight.is_open(index) { season.tick() }
      source = season.tonight.traces[index].source
      before = copy season
      season.commit(index, source)
      for craft in 0..season.tonight.schedule.passes.size {
        (was, now) = (before.prediction(craft), season.prediction(craft))
        if source == :craft(craft) {
          expect width(now.closest) < width(was.closest) and width(now.height) < width(was.height)
          if (now.tumble, was.tumble) is (some(a), some(b)) { expect width(a) < width(b) }
        } else {
          expect now == was
        }
      }
    }

    if season.to_come.is_empty() { break }
    season.begin_next_night()
  }

  expect season.night_number() == 5 and season.score() == 300 * (4 + 6 + 8 + 10 + 11)
}

test "a wrong name tightens nothing, and nor does a second try" {
  var season = Season.new(1)
  wait_for_first_trace(edit season)
  source = season.tonight.traces[0].source
  season.commit(0, if source == :craft(0) { :craft(1) } else { :craft(0) })
  season.commit(0, source)
  expect season.fixes.sum() == 0 and season.score() == -300
}

test "a night with no names ends when its last trace sets" {
  var season = Season.new(1)
  while not season.tonight.is_over() { season.tick() }
  expect season.tonight.traces.map(trace => trace.signal.set).max() == season.tonight.now
}

test "a craft is the same on every night, so its fixes stay true" (seed: Int) {
  nights = nights_of(seed)
  all = nights[4].schedule.passes.map(pass => pass.craft)
  expect Set.of(all.map(craft => craft.name)).size == 9
  for played in nights {
    for index, pass in played.schedule.passes { expect pass.craft == all[index] }
  }
}

test "a seed always gives the same season" (seed: Int) {
  expect Season.new(seed) == Season.new(seed)
}

// A player can ask for a season again by its seed, so a change to the dealing has to keep these.
test "each seed keeps its catalog, times, letters and right names" {
  var dealt = ""
  for seed in -100..1000 {
    for tonight in nights_of(seed) {
      dealt.add("{tonight.now} {tonight.schedule.passes}")
      for trace in tonight.traces {
        dealt.add("{trace.source} {trace.signal.rise} {trace.signal.set}\n")
      }
    }
  }

  expect fnv.hash_32(dealt) == 3_564_039_427
}

test "a craft has the earlier letter when interference appears in the same second" {
  second_night = nights_of(7)[1]
  expect second_night.traces[..2].map(trace => (trace.source, trace.signal.rise / 2))
    == [(Name.craft(1), 11), (Name.ground, 11)]
  expect second_night.schedule.passes[1].craft.name == "Thimble"
}

expect sky.nights.size <= estimate.max_fixes
