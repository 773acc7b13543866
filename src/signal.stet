// The physics: where a signal is in the band at each moment, and how strong.
import math { pi }

// The game's clock counts ticks, and the display gains a line of dots at each one.
pub const ticks_per_second = 2

pub const band_khz = 40.0

// A craft flies a straight line past the station. `closest` is in seconds, `height` in km, and
// `tumble` in tenths of a second from fade to fade.
pub data Motion { closest: Int, height: Int, tumble: Int? }

// It appears at the tick `rise`, at the frequency `start_hz` whatever its motion, and is on the air
// until just before `set`. Interference has no motion.
pub data Signal { start_hz: Int, rise: Int, set: Int, motion: Motion? }

// Orbits run this much faster than real ones, so that a pass takes under a minute.
const time_scale = 14.0
const earth_radius_km = 6371.0
const earth_gravity = 398_600.0  // km³/s²
const shift_khz_per_km_per_second = 0.9

// A higher craft is over the horizon for longer. These are the seconds on each side of its closest.
pub fn seconds_in_view(height: Int) -> Int { 16 + height / 125 }

pub fn Signal.of_craft(motion: Motion, start_hz: Int) -> Signal {
  half = seconds_in_view(motion.height)
  Signal {
    start_hz,
    rise: (motion.closest - half) * ticks_per_second,
    set: (motion.closest + half) * ticks_per_second,
    motion,
  }
}

pub fn Signal.is_on_air(self, tick: Int) -> Bool { @rise <= tick < @set }

fn Motion.seconds_past_closest(self, tick: F64) -> F64 {
  tick / F64(ticks_per_second) - F64(@closest)
}

// The Doppler shift follows the part of the craft's speed that's along the line of sight.
fn Motion.shift_khz_at(self, tick: F64) -> F64 {
  height = F64(@height)
  speed = (earth_gravity / (earth_radius_km + height)).sqrt()
  along_track = speed * time_scale * @seconds_past_closest(tick)
  receding = speed * along_track / along_track.hypot(height)
  -shift_khz_per_km_per_second * receding
}

pub fn Signal.khz_at(self, tick: F64) -> F64 {
  start_khz = F64(@start_hz) / 1000.0
  motion = @motion else return start_khz
  start_khz + (motion.shift_khz_at(tick) - motion.shift_khz_at(F64(@rise)))
}

// From 0 to 1. A tumbler's antenna points at the station, and goes quiet, once in each period.
fn Signal.antenna_gain(self, tick: Int) -> F64 {
  motion = @motion else return 1.0
  tenths = motion.tumble else return 1.0
  (pi * motion.seconds_past_closest(F64(tick)) * 10.0 / F64(tenths)).cos().abs()
}

// Below this gain, a signal is lost in the noise. That's for about a third of each tumble. It's
// just over a half, or the fastest tumbler's fades would be a single dot long.
const min_gain = 0.51

// From 0 to 1, or none if it can't be heard. Interference swells and dies away just as a pass does,
// so that its brightness doesn't give it away.
pub fn Signal.strength_at(self, tick: Int) -> F64? {
  gain = @antenna_gain(tick)
  if not @is_on_air(tick) or gain < min_gain { return none }
  gain * (0.4 + 0.6 * (pi * F64(tick - @rise) / F64(@set - @rise)).sin())
}
