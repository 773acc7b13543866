// A picked name's likeness, to lay beside a trace: what the catalog says that it should look like.
import ./estimate { Range }
import ./schedule { Prediction }
import ./signal { Motion, Signal }

// `window` is the predicted pass time, in seconds.
pub data Sketch { signal: Signal, window: Range? }

const offset_khz = 2

// Draws from the middle of each range, so it gets closer with each fix. Interference has no
// prediction, and is sketched straight.
pub fn beside(heard: Signal, predicted: Prediction?) -> Sketch {
  motion = predicted.map(line => Motion {
    closest: line.closest.middle(),
    height: line.height.middle(),
    tumble: line.tumble.map(range => range.middle()),
  })

  Sketch {
    signal: Signal { ..heard, lane: heard.lane - offset_khz, motion },
    window: predicted?.closest,
  }
}

// A sketch doesn't give the answer away: it's the same however the trace really moves.
pub proof fn hides_the_truth(heard: Signal, other: Motion?, predicted: Prediction?) {
  claim beside(heard, predicted) == beside(Signal { ..heard, motion: other }, predicted)
}

test "a sketch is of the middle of the catalog's ranges" {
  heard = Signal { lane: 30, rise: 10, set: 90, motion: none }
  line = Prediction {
    closest: Range { low: 20, high: 44 },
    height: Range { low: 300, high: 540 },
    tumble: Range { low: 20, high: 44 },
  }

  expect beside(heard, line).signal == Signal {
    lane: 28,
    rise: 10,
    set: 90,
    motion: Motion { closest: 32, height: 420, tumble: 32 },
  }

  expect beside(heard, none) == Sketch { signal: Signal { ..heard, lane: 28 }, window: none }
}
