// Makes up each night's passes and interference. They depend on the seed alone, and not on the
// play.
import random { Rng }
import ./estimate { Estimate }
import ./fleet { Craft }
import ./night { Night }
import ./schedule { Pass, Schedule }
import ./signal { ticks_per_second }

// `spacing` is the seconds from one pass to the next, before look-alikes are moved apart.
pub data Crowding { candidates: Size, interferers: Size, spacing: Int }

pub const nights = [
  Crowding { candidates: 4, interferers: 1, spacing: 14 },
  Crowding { candidates: 5, interferers: 2, spacing: 12 },
  Crowding { candidates: 7, interferers: 2, spacing: 10 },
  Crowding { candidates: 8, interferers: 3, spacing: 8 },
  Crowding { candidates: 9, interferers: 3, spacing: 6 },
]

// Late enough that even the highest craft rises after the night has begun.
const first_pass_second = 30

// Each trace has a lane of its own to start in, with room below it to slide. These are their
// middles, in kHz.
const lanes: List<Int> = [18, 20, 22, 24, 26, 28, 30, 32, 34, 36, 38]

// A trace starts anywhere within this of its lane's middle. If that were always at a column's edge,
// every craft would cross into the next column at once, and interference wouldn't.
const lane_reach_hz = 500

// The ticks of quiet before the first trace.
const lead_in = 3

fn make_schedule(craft: [Craft], spacing: Int, edit rng: Rng) -> Schedule {
  claim result.passes.size == craft.size
  claim every index, pass in result.passes { pass.craft == craft[index] }

  var slots = List.filled_by(craft.size, slot => first_pass_second + slot * spacing)
  rng.shuffle(edit slots)
  var planned = Schedule.new()
  for index, slot in slots {
    closest = Estimate { actual: slot + rng.below(spacing), lean: fleet.random_lean(edit rng) }
    planned.add(Pass { craft: craft[index], closest })
  }

  planned
}

// `tuning` only places each trace within its lane, and all else comes from `rng`. One generator
// won't do, since players already had seeds when that placing was added. Drawing it from `rng`
// would shift every later draw, and give each seed other times, letters and right names.
pub fn make_night(craft: [Craft], crowding: Crowding, edit rng: Rng, edit tuning: Rng) -> Night {
  claim result.is_unplayed() and not result.is_over()

  // Fixes are kept by position, so a craft has the same one every night.
  claim result.schedule.passes.size == crowding.candidates
  claim every index, pass in result.schedule.passes { pass.craft == craft[index] }

  var made = Night.new(make_schedule(craft[..crowding.candidates], crowding.spacing, edit rng))
  var free_starts = rng.sample(lanes, lanes.size)
    .map(khz => khz * 1000 + tuning.between(-lane_reach_hz, lane_reach_hz - 1))

  // One candidate keeps silent, so that the last trace can't be named by elimination.
  silent = rng.below(crowding.candidates)
  for index in 0..crowding.candidates {
    invariant every trace in made.traces { trace.source is :craft(heard) and heard < index }

    if index != silent { made.add_craft(index, free_starts.remove(0)) }
  }

  // Interference comes among the passes, and lasts as long as one might.
  earliest = made.traces[0].signal.rise / ticks_per_second
  latest = made.traces[made.traces.size - 1].signal.rise / ticks_per_second
  for _ in 0..crowding.interferers {
    rise = rng.between(max(earliest - crowding.spacing, 2), latest + crowding.spacing)
    set = rise + 2 * signal.seconds_in_view(fleet.heights[rng.below(fleet.heights.size)])
    made.add_interference(rise * ticks_per_second, set * ticks_per_second, free_starts.remove(0))
  }

  while made.now < made.traces[0].signal.rise - lead_in { made.tick() }
  made
}
