// A model of what a craft leaves on the display. It shares no code with the game's physics.
import ../schedule { Pass }

// In seconds, km, and tenths of a second from fade to fade.
pub data Orbit { closest: Int, height: Int, tumble: Int? = none }

pub fn Orbit.of(pass: Pass) -> Orbit {
  Orbit {
    closest: pass.closest.actual,
    height: pass.craft.height.actual,
    tumble: pass.craft.tumble?.actual,
  }
}

// How far it has slid, in kHz, from the angle at which the station sees it.
pub fn Orbit.slide_at(self, tick: F64) -> F64 {
  speed = (398_600.0 / F64(6371 + @height)).sqrt()
  angle = (speed * 7.0 * (tick - F64(@closest * 2)) / F64(@height)).atan()
  0.9 * speed * (1.0 + angle.sin())
}

pub fn Orbit.slide_since(self, rise: Int, tick: F64) -> F64 {
  @slide_at(tick) - @slide_at(F64(rise))
}

// A tumbler is lost for the middle third of each turn, counted from its pass time.
pub fn Orbit.is_faded(self, tick: Int) -> Bool {
  period = @tumble else return false
  period <= 3 * (tick * 5 - @closest * 10).floor_mod(period) <= 2 * period
}
