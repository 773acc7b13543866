// A look back over the finished nights. It holds its own copy of them, so it can neither change the
// season nor see a night that isn't over.
import ./night { Name, Night, Trace }
import ./schedule { Prediction }
import ./season { Season }
import ./signal { Motion, ticks_per_second }
import ./sketch { Sketch }
import ./stepping { Direction, neighbor }

const ticks_to_wind = 2 * ticks_per_second

// `page` is the position of the night that's shown, and `moment` is a tick of that night.
pub type Logbook {
  pub readonly nights: List<Night>,
  pub readonly is_season_over: Bool,
  pub readonly page: Size,
  pub readonly selected: Size,
  pub readonly moment: Int,
  pub readonly picked: Name,
}

pub type Action =
  | select(Size)
  | move_selection(Direction)
  | pick(Name)
  | move_pick(Direction)
  | wind(Direction)
  | wind_to_call
  | turn_page(Direction)

// The trace that there's most to learn from.
fn first_to_study(logged: Night) -> Size {
  logged.traces.find_where(trace => not trace.is_named_right()) else 0
}

fn last_moment(trace: Trace) -> Int { trace.signal.set - 1 }

// Opens on the latest finished night.
pub fn Logbook.of(game: Season) -> Logbook {
  nights = game.finished_nights()
  page = nights.size - 1
  selected = first_to_study(nights[page])
  trace = nights[page].traces[selected]
  Logbook {
    nights,
    is_season_over: game.is_over(),
    page,
    selected,
    moment: last_moment(trace),
    picked: trace.source,
  }
}

pub fn Logbook.night(self) -> read Night { @nights[@page] }

pub fn Logbook.trace(self) -> Trace { @night().traces[@selected] }

fn Logbook.select(edit self, index: Size) {
  trace = @night().traces.get(index) else return
  (@selected, @moment, @picked) = (index, last_moment(trace), trace.source)
}

fn Logbook.turn_to(edit self, page: Int) {
  selected = first_to_study(@nights.get(page) else return)
  @page = page
  @select(selected)
}

pub fn Logbook.apply(edit self, action: Action) {
  match action {
    :select(index) => @select(index)
    :move_selection(direction) =>
      @select((@selected + direction.step).floor_mod(@night().traces.size))
    :pick(name) => if @night().names().has(name) { @picked = name }
    :move_pick(direction) => @picked = neighbor(@night().names(), @picked, direction) else @picked
    :wind(direction) => {
      wanted = @moment + direction.step * ticks_to_wind
      @moment = wanted.clamp(@trace().signal.rise, last_moment(@trace()))
    }
    :wind_to_call => if @trace().call is some(call) { (@moment, @picked) = (call.at, call.name) }
    :turn_page(direction) => @turn_to(@page + direction.step)
  }
}

// The fixes that a craft had when this night began.
fn Logbook.fixes(self, craft: Size) -> Size {
  @nights[..@page].count(earlier => earlier.is_named_right(craft))
}

// What the catalog said of a candidate when this night began.
pub fn Logbook.prediction(self, craft: Size) -> Prediction {
  @night().schedule.passes[craft].prediction(@fixes(craft))
}

pub fn Logbook.picked_prediction(self) -> Prediction? {
  if @picked is :craft(craft) { @prediction(craft) } else { none }
}

pub fn Logbook.likeness(self) -> Sketch { sketch.beside(@trace().signal, @picked_prediction()) }

// The ranges that the selected trace's name left its craft with, if that was right.
pub fn Logbook.tightened(self) -> Prediction? {
  :craft(craft) = @trace().source else return none
  if not @trace().is_named_right() { return none }
  @night().schedule.passes[craft].prediction(@fixes(craft) + 1)
}

// The selected craft's real motion. A craft keeps its height and tumble all season, so fixes would
// be worthless if this were told sooner.
pub fn Logbook.truth(self) -> Motion? {
  if @is_season_over { @trace().signal.motion } else { none }
}
