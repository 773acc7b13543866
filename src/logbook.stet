// A look back over the finished nights. It holds its own copy of them, so it can neither change the
// season nor see a night that isn't over.
import ./night { Name, Night, Trace }
import ./schedule { Prediction }
import ./season { Season }
import ./sketch { Sketch }

// `page` is the position of the night that's shown, and `moment` is a tick of that night.
pub type Logbook {
  pub readonly nights: List<Night>,
  pub readonly page: Size,
  pub readonly selected: Size,
  pub readonly moment: Int,
  pub readonly picked: Name,
}

// The trace that there's most to learn from.
fn first_to_study(logged: Night) -> Size {
  logged.traces.find_where(trace => not trace.is_named_right()) else 0
}

fn last_moment(trace: Trace) -> Int { trace.signal.set - 1 }

// Opens on the latest finished night.
pub fn Logbook.of(game: Season) -> Logbook {
  nights = game.finished_nights()
  page = nights.size - 1
  selected = first_to_study(nights[page])
  trace = nights[page].traces[selected]
  Logbook { nights, page, selected, moment: last_moment(trace), picked: trace.source }
}

pub fn Logbook.night(self) -> read Night { @nights[@page] }

pub fn Logbook.trace(self) -> Trace { @night().traces[@selected] }

// The fixes that a craft had when this night began.
fn Logbook.fixes(self, craft: Size) -> Size {
  @nights[..@page].count(earlier => earlier.is_named_right(craft))
}

// What the catalog said of a candidate when this night began.
pub fn Logbook.prediction(self, craft: Size) -> Prediction {
  @night().schedule.passes[craft].prediction(@fixes(craft))
}

pub fn Logbook.picked_prediction(self) -> Prediction? {
  if @picked is :craft(craft) { @prediction(craft) } else { none }
}

pub fn Logbook.likeness(self) -> Sketch { sketch.beside(@trace().signal, @picked_prediction()) }
