import ./estimate { Estimate }
import ./fleet
import ./season { Season }
import ./testing/game { Game }
import ./testing/nights { nights_of, nights_so_far }
import ./testing/play
import ./testing/screen { Screen, text_of }

test "every craft appears when the catalog says that it should" (seed: Int) {
  for tonight in nights_of(seed) {
    for trace in tonight.traces {
      :craft(craft) = trace.source else continue
      for fixes in 0..=5 {
        seconds = rise_time(tonight.schedule.passes[craft].prediction(fixes))
        expect seconds.low * 2 <= trace.signal.rise <= seconds.high * 2
      }
    }
  }
}

// Counted from the names that were given, and not from the season's own count of fixes.
fn right_names(season: Season, craft: Size) -> Int {
  nights_so_far(season).sum(played => {
    played.traces.count(trace => trace.source == :craft(craft) and trace.call?.name == trace.source)
  })
}

fn surrounds(range: Range, actual: Int, width: Int) -> Bool {
  range.low <= actual <= range.high and range.high - range.low == width
}

test "each range on the screen holds the truth, and narrows with each right name" (seed: Int) {
  for state in play.moments(seed) {
    shown = Screen.of(state)
    passes = state.season.tonight.schedule.passes
    expect shown.candidates() == passes.size
    for craft, pass in passes {
      line = shown.prediction(craft)
      width = [24, 16, 10, 6, 4, 2][right_names(state.season, craft)]
      expect text_of(shown.catalog_row(craft)).starts_with("{craft + 1} {pass.craft.name} ")
      expect line == state.season.prediction(craft)
      expect surrounds(line.closest, pass.closest.actual, width)
      expect surrounds(line.height, pass.craft.height.actual, width * 10)
      expect match pass.craft.tumble {
        some(tumble) => line.tumble is some(range) and surrounds(range, tumble.actual, width)
        none => line.tumble is none
      }
    }
  }
}

test "a line is marked only if it's picked, or its trace has been named or has set" (seed: Int) {
  for state in play.moments(seed) {
    shown = Screen.of(state)
    tonight = state.season.tonight
    told = tonight.traces.filter(trace => trace.call is not none or trace.signal.set <= tonight.now)
    for position, name in state.names() {
      dim = name is not :ground and told.any(trace => trace.source == name)
      style = Style { dim, reverse: state.picked == name }
      expect shown.catalog_row(position).all(cell => cell.char == ' ' or cell.style == style)
    }
  }
}

test "the picked craft is described from the line that the catalog shows now" (seed: Int) {
  for state in play.moments(seed) {
    some(:craft(craft)) = state.picked else continue
    shown = Screen.of(state)
    line = shown.prediction(craft)
    picked = state.season.tonight.schedule.passes[craft].craft
    earliest = max(line.closest.low - 16 - line.height.high / 125, 0)
    latest = line.closest.high - 16 - line.height.low / 125
    fades = match line.tumble {
      some(range) => "Fades about every {(F64(range.low + range.high) / 20.0).to_fixed(1)} s"
      none => "Never fades"
    }

    appears = "{picked.name} should appear at {earliest}-{latest} s"
    bend = bend_in_words(picked.height.actual)
    expect shown.below_catalog().join("\n").contains("{appears}\n{bend}\n{fades}")
  }
}

test "however rough a height's range is, its words fit the true height" {
  for index, actual in fleet.heights {
    for lean in 20..=80 {
      for fixes in 0..=5 {
        words = bend_in_words(Estimate { actual, lean, step: 10 }.range(fixes).middle())
        expect words.starts_with(["Low", "Middling", "High"][index / 3])
      }
    }
  }
}

test "a tumble's range that ends at ten seconds isn't cut off" {
  lines = play.moments(-6).flat_map(state => {
    shown = Screen.of(state)
    List.filled_by(shown.candidates(), craft => text_of(shown.catalog_row(craft)))
  })

  expect lines.any(line => line.ends_with(" 7.6-10"))
}

test "every range that can be dealt fits its column, and reads back the same" {
  (height, tumble) = (each(fleet.heights), each(fleet.tumbles))
  for lean in 20..=80 {
    for fixes in 0..=5 {
      line = Prediction {
        closest: Estimate { actual: 300, lean }.range(fixes),
        height: Estimate { actual: height, lean, step: 10 }.range(fixes),
        tumble: tumble.map(actual => Estimate { actual, lean }.range(fixes)),
      }

      expect features(line).size == 25 and screen.parse_prediction(features(line)) == line
    }
  }
}

test "the catalog shows each craft's ranges" {
  line = Prediction {
    closest: Range { low: 96, high: 120 },
    height: Range { low: 1300, high: 1540 },
    tumble: Range { low: 9, high: 33 },
  }

  expect features(line) == " 96-120 1300-1540 0.9-3.3"
  game = Game.new(1)
  expect game.screen.contains("2 Thimble {features(game.state.season.prediction(1))}")
}

test "picking a name describes it, sketches it and marks its pass time" {
  var game = Game.new(3)
  game.press(" ..........")
  plain = game.shown().pane()[7].map(cell => cell.char)
  expect not game.screen.contains("▐")
  game.press("0")
  expect game.screen.contains("stays straight") and not game.screen.contains("▐")
  expect game.shown().pane()[7].map(cell => cell.char) != plain
  game.press("2")
  expect game.screen.contains("Thimble should appear at 6-32 s") and game.screen.contains("▐")
  expect game.screen.contains("bends sharply") and game.screen.contains("about every 8.0 s")
}
