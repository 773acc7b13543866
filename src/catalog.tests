import ./season { Season }

test "every craft appears when the catalog says that it should" (seed: Int) {
  game = Season.new(seed)
  for tonight in [game.tonight] + game.to_come {
    for trace in tonight.traces {
      :craft(craft) = trace.source else continue
      for fixes in 0..=5 {
        window = rise_window(tonight.schedule.passes[craft].prediction(fixes))
        expect window.low * 2 <= trace.signal.rise <= window.high * 2
      }
    }
  }
}
