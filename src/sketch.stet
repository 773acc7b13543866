// A sketch of a picked name, to lay beside a trace: what the catalog says that it should look like.
import ./estimate { Range }
import ./schedule { Prediction }
import ./signal { Motion, Signal }

// `pass_time` is the seconds between which the craft is due to be closest.
pub data Sketch { signal: Signal, pass_time: Range? }

const offset_hz = 2000

spec fn is_middle_of(value: Int, range: Range) -> Bool {
  -1 <= (value - range.low) - (range.high - value) <= 1
}

spec fn is_midway(motion: Motion, line: Prediction) -> Bool {
  is_middle_of(motion.closest, line.closest)
    and is_middle_of(motion.height, line.height)
    and match line.tumble {
      some(range) => motion.tumble is some(tenths) and is_middle_of(tenths, range)
      none => motion.tumble is none
    }
}

// Draws from the middle of each range, so it gets closer with each fix. Interference has no
// prediction, and is sketched straight.
pub fn beside(heard: Signal, predicted: Prediction?) -> Sketch {
  // The trace's time on the air would give away its pass time and height, so the sketch's motion
  // has to come from the catalog alone.
  claim result.pass_time == predicted?.closest
  claim match predicted {
    some(line) => result.signal.motion is some(drawn) and is_midway(drawn, line)
    none => result.signal.motion is none
  }

  motion = predicted.map(line => Motion {
    closest: line.closest.middle(),
    height: line.height.middle(),
    tumble: line.tumble.map(range => range.middle()),
  })

  Sketch {
    signal: Signal { ..heard, start_hz: heard.start_hz - offset_hz, motion },
    pass_time: predicted?.closest,
  }
}

// A sketch doesn't give the answer away: it's the same however the trace really moves.
pub proof fn hides_the_truth(heard: Signal, other: Motion?, predicted: Prediction?) {
  claim beside(heard, predicted) == beside(Signal { ..heard, motion: other }, predicted)
}

test "a sketch is of the middle of the catalog's ranges" {
  heard = Signal { start_hz: 30_000, rise: 10, set: 90, motion: none }
  line = Prediction {
    closest: Range { low: 20, high: 44 },
    height: Range { low: 300, high: 540 },
    tumble: Range { low: 20, high: 44 },
  }

  expect beside(heard, line).signal == Signal {
    start_hz: 28_000,
    rise: 10,
    set: 90,
    motion: Motion { closest: 32, height: 420, tumble: 32 },
  }

  expect beside(heard, none)
    == Sketch { signal: Signal { ..heard, start_hz: 28_000 }, pass_time: none }
}
