// A look back over the finished nights. It holds its own copy of them, so it can neither change the
// season nor see a night that isn't over.
import ./choice { Choice }
import ./night { Name, Night, Trace }
import ./schedule { Prediction }
import ./season { Season }
import ./signal { Motion, Signal, ticks_per_second }
import ./sketch { Sketch }
import ./stepping { Direction, neighbor }

const ticks_to_wind = 2 * ticks_per_second

// `page` is the position of the night that's shown, and `moment` is a tick of that night.
pub type Logbook {
  pub readonly nights: List<Night>,
  pub readonly is_season_over: Bool,
  pub readonly page: Size,
  pub readonly selected: Size,
  pub readonly moment: Int,
  pub readonly picked: Name,
}
  claim every logged in @nights { logged.is_over() }
  // The selected trace is on the air at the moment that's shown.
  claim @page < @nights.size
    and @selected < @nights[@page].traces.size
    and @nights[@page].traces[@selected].signal.is_on_air(@moment)
  claim every method {
    @nights == old @nights and @is_season_over == old @is_season_over
  }

pub type Action = choose(Choice) | wind(Direction) | wind_to_call | turn_page(Direction)

// The trace that there's most to learn from.
fn first_to_study(logged: Night) -> Size {
  logged.traces.find_where(trace => not trace.is_named_right()) else 0
}

fn last_moment(trace: Trace) -> Int { trace.signal.set - 1 }

// The selected trace is about to set, and has its right name picked.
spec fn Logbook.is_fresh(self) -> Bool {
  @moment == @trace().signal.set - 1 and @picked == @trace().source
}

// As well as that, it's the first that wasn't named right, or else the first of all.
spec fn Logbook.is_at_first_miss(self) -> Bool {
  traces = @nights[@page].traces
  @is_fresh()
    and (every i in 0..@selected { traces[i].is_named_right() })
    and if @trace().is_named_right() {
      @selected == 0 and every trace in traces { trace.is_named_right() }
    }
}

// Opens on the latest finished night.
pub fn Logbook.of(season: Season) -> Logbook {
  claim result.nights == season.finished_nights() and result.is_season_over == season.is_over()
  claim result.page == result.nights.size - 1 and result.is_at_first_miss()

  nights = season.finished_nights()
  page = nights.size - 1
  selected = first_to_study(nights[page])
  trace = nights[page].traces[selected]
  Logbook {
    nights,
    is_season_over: season.is_over(),
    page,
    selected,
    moment: last_moment(trace),
    picked: trace.source,
  }
}

pub fn Logbook.night(self) -> read Night { @nights[@page] }

pub fn Logbook.trace(self) -> Trace { @night().traces[@selected] }

fn Logbook.select(edit self, page: Size, index: Size) {
  trace = @nights[page].traces[index]
  (@page, @selected, @moment, @picked) = (page, index, last_moment(trace), trace.source)
}

pub fn Logbook.apply(edit self, action: Action) {
  spec before = old self
  claim match action {
    :choose(:select(index)) if index < before.night().traces.size =>
      @page == before.page and @selected == index and @is_fresh()
    :choose(:move_selection(_)) => @page == before.page and @is_fresh()
    :choose(:pick(_) | :move_pick(_)) => self == Logbook { ..before, picked: @picked }
    :wind(_) => self == Logbook { ..before, moment: @moment }
    :wind_to_call if before.trace().call is some(call) => self
      == Logbook { ..before, moment: call.at, picked: call.name }
    :turn_page(direction) if 0 <= before.page + direction.step < @nights.size =>
      @page == before.page + direction.step and @is_at_first_miss()
    else => self == before
  }

  match action {
    :choose(:select(index)) => if index < @night().traces.size { @select(@page, index) }
    :choose(:move_selection(direction)) =>
      @select(@page, (@selected + direction.step).floor_mod(@night().traces.size))
    :choose(:pick(name)) => if @night().names().has(name) { @picked = name }
    :choose(:move_pick(direction)) =>
      @picked = neighbor(@night().names(), @picked, direction) else @picked
    :wind(direction) => {
      wanted = @moment + direction.step * ticks_to_wind
      @moment = wanted.clamp(@trace().signal.rise, last_moment(@trace()))
    }
    :wind_to_call => if @trace().call is some(call) { (@moment, @picked) = (call.at, call.name) }
    :turn_page(direction) => {
      page = @page + direction.step
      logged = @nights.get(page) else return
      @select(page, first_to_study(logged))
    }
  }
}

// The fixes that a craft had when this night began.
fn Logbook.fixes(self, craft: Size) -> Size {
  @nights[..@page].count(earlier => earlier.is_named_right(craft))
}

// What the catalog said of a candidate when this night began.
pub fn Logbook.prediction(self, craft: Size) -> Prediction {
  @night().schedule.passes[craft].prediction(@fixes(craft))
}

pub fn Logbook.picked_prediction(self) -> Prediction? {
  if @picked is :craft(craft) { @prediction(craft) } else { none }
}

pub fn Logbook.sketch(self) -> Sketch {
  // It's sketched from that night's line of the catalog, and not from the trace's real motion.
  claim if @picked is :craft(craft) {
    result == sketch.beside(Signal { ..@trace().signal, motion: none }, @prediction(craft))
  }

  sketch.beside(@trace().signal, @picked_prediction())
}

// The ranges that the selected trace's name left its craft with, if that was right.
pub fn Logbook.tightened(self) -> Prediction? {
  :craft(craft) = @trace().source else return none
  if not @trace().is_named_right() { return none }
  @night().schedule.passes[craft].prediction(@fixes(craft) + 1)
}

// The selected craft's real motion. A craft keeps its height and tumble all season, so fixes would
// be worthless if this were told sooner.
pub fn Logbook.truth(self) -> Motion? {
  if @is_season_over { @trace().signal.motion } else { none }
}

// A night's catalog is the one that the season gave before any of that night's names.
pub proof fn catalog_is_as_it_began(book: Logbook, then: Season, craft: Size) {
  require then.past == book.nights[..book.page] and then.tonight.is_unplayed()
  require book.night().follows(then.tonight)
  require craft < min(then.fixes.size, then.tonight.schedule.passes.size)

  claim book.prediction(craft) == then.prediction(craft)
}

// A right name's ranges are those that the season gave at the end of that night.
pub proof fn tightened_is_as_it_ended(book: Logbook, then: Season, craft: Size) {
  require then.past == book.nights[..book.page] and then.tonight == book.night()
  require book.trace().source == :craft(craft) and craft < then.fixes.size

  claim book.tightened()
    == if book.trace().is_named_right() { some(then.prediction(craft)) } else { none }
}
