import ./testing/nights { nights_of }

test "every candidate but one is heard once, among the interference" (seed: Int) {
  for index, made in nights_of(seed) {
    crowding = nights[index]
    heard = made.traces.map(trace => trace.source).filter(source => source is not :ground)
    expect made.schedule.passes.size == crowding.candidates
    expect heard.size == crowding.candidates - 1 and Set.of(heard).size == heard.size
    expect made.traces.size == heard.size + crowding.interferers
  }
}

test "traces appear in order, soon after the start, each at its own frequency" (seed: Int) {
  for made in nights_of(seed) {
    expect made.traces.map(trace => trace.signal.rise).is_sorted()
    expect made.traces[0].signal.rise - made.now == 3

    // A column of the smallest screen is 1 kHz wide, so no two start in the same one.
    starts = made.traces.map(trace => trace.signal.start_hz).sorted()
    for at in 1..starts.size { expect starts[at] - starts[at - 1] > 1000 }
  }
}

test "no trace leaves the band" (seed: Int) {
  for trace in nights_of(seed)[4].traces {
    for tick in trace.signal.rise..trace.signal.set {
      expect 1.0 < trace.signal.khz_at(F64(tick)) < signal.band_khz - 1.0
    }
  }
}

fn most_at_once(made: Night) -> Int {
  counts = made.traces.map(latest => {
    made.traces.count(trace => trace.signal.is_on_air(latest.signal.rise))
  })

  counts.max() else panic("a night has traces")
}

test "each night is more crowded than the last, on the whole" {
  seasons = List.filled_by(50, seed => nights_of(seed))
  var previous = 0
  for index in 0..nights.size {
    total = seasons.sum(dealt => most_at_once(dealt[index]))
    expect total > previous
    previous = total
  }
}

test "any candidate may be the silent one, or the first to pass" {
  seasons = List.filled_by(200, seed => nights_of(seed))
  for index, crowding in nights {
    var silent = Set<Int>(), first = Set<Int?>()
    for dealt in seasons {
      made = dealt[index]
      first.add(made.schedule.passes.find_min_by(pass => pass.closest.actual))
      for craft in 0..crowding.candidates {
        if made.traces.all(trace => trace.source != :craft(craft)) { silent.add(craft) }
      }
    }

    expect silent.size == crowding.candidates and first.size == crowding.candidates
  }
}

test "interference lasts as long as a pass might" (seed: Int) {
  for made in nights_of(seed) {
    for trace in made.traces {
      expect 38 <= (trace.signal.set - trace.signal.rise) / 2 <= 56
    }
  }
}
