// These tests read back what view.stet draws itself: the title bar, the sidebar and the layout.
import ./testing/nights { nights_so_far }
import ./testing/play
import ./testing/screen { Screen, text_of }
import ./testing/verdicts { points_of, verdict_of }

test "the title bar shows the night, the clock and all the points so far" (seed: Int) {
  for state in play.moments(seed) {
    nights = nights_so_far(state.season)
    score = nights.sum(played => played.traces.sum(points_of))
    second = state.season.tonight.now / 2
    expect Screen.of(state).title_bar()
      == "Name That Passing Satellite Night {nights.size} of 5 {second} s Score {score}"
  }
}

test "the sidebar tells what the latest settled traces were, and only the age of an open one" (
  seed: Int,
) {
  for state in play.listening_moments(seed) {
    tonight = state.season.tonight
    lines = Screen.of(state).below_catalog()
    expect lines[0] == match state.selected() {
      some(index) => {
        rise = tonight.traces[index].signal.rise
        "Trace {waterfall.letter(index)}, since {rise / 2} s, worth {300 + rise - tonight.now}"
      }
      none => "No trace is selected"
    }

    var verdicts = List<Text>()
    for tick in reverse 0..tonight.now + 1 {
      for index, trace in tonight.traces {
        if (trace.call?.at else trace.signal.set) == tick {
          verdicts.push(verdict_of(index, tonight))
        }
      }
    }

    description_lines = match state.picked {
      none => 0
      some(:ground) => 2
      some(:craft(_)) => 3
    }

    expect lines[1 + description_lines..] == verdicts.first_items(4)
  }
}

test "nothing is cut off on the smallest screen, however the season goes" (seed: Int) {
  for state in play.moments(seed) {
    for row in Screen.of(state).rows { expect not text_of(row).contains("…") }
  }
}
