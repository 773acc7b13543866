// What the player can do: select a trace, pick a name for it, commit that, and look back afterward.
import ./logbook { Logbook }
import ./night { Call, Name }
import ./schedule { Prediction }
import ./season { Season }
import ./signal { Signal }
import ./sketch { Sketch }
import ./stepping { Direction, neighbor }

// What a first press of a key has asked for, and a second would do.
pub type Question = quit | new_season

// Each night waits for Space, so that there's time to read the catalog.
pub type Phase = before_night | listening | paused | night_over | season_over

// The trace that the next name is meant for.
pub type Target =
  // The player hasn't asked for one, so the next that appears is selected for them.
  | next_to_appear
  // This one and no other. If it has set, is yet to appear or isn't tonight's at all, nothing is
  // selected, so that a name that's late, early or mistyped can't go to another.
  | trace(Size)

// `logbook` is there while it's open.
pub type App {
  pub readonly season: Season,
  pub readonly phase: Phase = :before_night,
  pub readonly target: Target = :next_to_appear,
  pub readonly picked: Name? = none,
  pub readonly question: Question? = none,
  pub readonly logbook: Logbook? = none,
}
  claim every method { @season.follows(old @season) }
  // A report is shown just when the night is over, and the last one just when the season is.
  claim (@phase is :night_over | :season_over) == @season.tonight.is_over()
  claim (@phase is :season_over) == @season.is_over()
  // Only Space starts a night, and until then no name is given.
  claim every method except [proceed] { (@phase is :before_night) == (old @phase is :before_night) }
  claim if @phase is :before_night { @season.tonight.is_unplayed() }
  // The logbook is never open during a night, and holds just the nights that are over.
  claim if @logbook is some(book) {
    (@season.tonight.is_over() or @phase is :before_night)
      and book.nights == @season.finished_nights()
      and book.is_season_over == @season.is_over()
  }
  // Points and fixes come only from committing a name.
  claim every method except [commit] {
    @season.earned() == (old @season).earned() and @season.fixes == old @season.fixes
  }
  // Looking at a trace or trying a name takes no time, and earns nothing.
  claim every method except [proceed, tick, commit] { @season == old @season }
  // Neither waiting nor picking a name turns the player to another trace.
  claim every method except [proceed, select, move_selection, commit] {
    if old @target is :trace(_) { @target == old @target }
  }
  // Nothing else raises a question, or withdraws it.
  claim every method except [ask, withdraw_question] { @question == old @question }

pub fn App.new(seed: Int) -> App { App { season: Season.new(seed) } }

// The season with the next seed. It's made just as main makes the first, so nothing carries over.
pub fn App.next_season(self) -> App { App.new(@season.seed.checked_add(1) else 0) }

// A season is at stake once a night has been started, and its results still are when it's over.
pub spec fn App.has_season_to_lose(self) -> Bool {
  @phase is not :before_night or @season.past.size > 0
}

// From the season's first Space on.
pub fn App.has_season_begun(self) -> Bool {
  claim result == @has_season_to_lose()

  @phase is not :before_night or not @season.past.is_empty()
}

// Starts, pauses or resumes the night, or moves on to the next one.
pub fn App.proceed(edit self) {
  proved require @logbook is none

  claim if not (old @season.tonight).is_over() {
    self == App { ..old self, phase: if old @phase is :listening { :paused } else { :listening } }
  }

  match @phase {
    :before_night | :paused => @phase = :listening
    :listening => @phase = :paused
    :night_over => {
      @season.begin_next_night()
      (@phase, @target, @picked) = (:before_night, :next_to_appear, none)
    }
    :season_over => {}
  }
}

// q and n are next to the traces' letters, so the first press only pauses and asks, and a slip
// doesn't end the season.
pub fn App.ask(edit self, question: Question) {
  claim @question == question and @phase is not :listening

  if @phase is :listening { @phase = :paused }
  @question = question
}

pub fn App.withdraw_question(edit self) { @question = none }

// The logbook is shut from the start of a night until it's over, pauses included.
pub fn App.can_open_logbook(self) -> Bool {
  match @phase {
    :before_night => not @season.past.is_empty()
    :listening | :paused => false
    :night_over | :season_over => true
  }
}

pub fn App.open_logbook(edit self) {
  if @can_open_logbook() { @logbook = Logbook.of(@season) }
}

pub fn App.browse(edit self, action: logbook.Action) {
  if edit @logbook is some(book) { book.apply(action) }
}

pub fn App.close_logbook(edit self) { @logbook = none }

// The trace that Enter would name.
pub fn App.selected(self) -> Size? {
  if @target is :trace(index) and @season.tonight.is_open(index) { index } else { none }
}

fn App.open_traces(self) -> List<Size> {
  @season.tonight.traces_where(trace => trace.is_open(@season.tonight.now))
}

// A tick or a name can end the night.
fn phase_after_listening(season: Season) -> Phase {
  if season.is_over() {
    :season_over
  } else if season.tonight.is_over() {
    :night_over
  } else {
    :listening
  }
}

pub fn App.tick(edit self) {
  // The clock moves just while the player is listening, and it names nothing.
  spec before = old @season.tonight
  claim @season.tonight.now == before.now + if old @phase is :listening { 1 } else { 0 }
  claim @season.tonight.traces == before.traces

  // If the selected trace sets, Enter has nothing to commit.
  claim if (old self).selected() is some(index) {
    if @season.tonight.is_open(index) {
      @selected() == index
    } else {
      @selected() is none and @picked is none
    }
  }

  // A trace that was asked for early is selected when it appears, and the pick waits with it.
  claim if old @target is :trace(index) and @season.tonight.is_open(index) { @selected() == index }
  claim if (old self).selected() is none { @picked == old @picked }

  if @phase is not :listening { return }

  was_selected = @selected()
  @season.tick()
  @phase = phase_after_listening(@season)
  tonight = @season.tonight
  if @target is :next_to_appear {
    appearing = tonight.traces.find_where(trace => trace.signal.rise == tonight.now)
    if appearing is some(index) { @target = :trace(index) }
  } else if was_selected is not none and @selected() is none {
    @picked = none
  }
}

pub fn App.select(edit self, trace: Size) {
  // Whatever trace the player asks for, no other is left selected, and the pick stays.
  claim @selected() == if @season.tonight.is_open(trace) { some(trace) } else { none }
  claim @target == :trace(trace) and @picked == old @picked

  @target = :trace(trace)
}

// Selects the next open trace across the display.
pub fn App.move_selection(edit self, direction: Direction) {
  next = neighbor(@season.tonight.open_by_frequency(), @selected(), direction) else return
  @target = :trace(next)
}

pub fn App.names(self) -> List<Name> { @season.tonight.names() }

pub fn App.pick(edit self, name: Name) {
  // Any of tonight's names can be picked. Asking for any other leaves none picked.
  claim @picked == match name {
    :craft(craft) if craft >= @season.tonight.schedule.passes.size => none
    else => some(name)
  }

  names = @names()
  prove if name is :craft(craft) and craft < names.size - 1 { names[craft] == name }
  @picked = if names.has(name) { name } else { none }
}

pub fn App.move_pick(edit self, direction: Direction) {
  @picked = neighbor(@names(), @picked, direction)
}

// What the catalog says of the picked name, if that's a craft.
pub fn App.picked_prediction(self) -> Prediction? {
  if @picked is some(:craft(craft)) { @season.prediction(craft) } else { none }
}

pub fn App.sketch(self) -> Sketch? {
  // It's sketched from the catalog's line as it is now, and not from the trace's real motion.
  claim if @selected() is some(index) and @picked is some(:craft(craft)) {
    result == sketch.beside(
      Signal { ..@season.tonight.traces[index].signal, motion: none },
      @season.prediction(craft),
    )
  }

  if @picked is none { return none }
  sketch.beside(@season.tonight.traces[try @selected()].signal, @picked_prediction())
}

pub fn App.commit(edit self) {
  // The clock is stopped in a pause, so no name can be given then.
  claim if old @phase is not :listening { @season == old @season }

  // With nothing selected or nothing picked, even a choice that's waiting for its trace is kept.
  claim if (old self).selected() is none or old @picked is none { self == old self }

  // Otherwise the selected trace, if it's open, gets the picked name. No other trace gets one.
  spec before = old @season.tonight
  claim @season.tonight.now == before.now and @season.tonight.traces.size == before.traces.size
  claim every i, trace in before.traces {
    @season.tonight.traces[i].call == match old @picked {
      some(name)
        if old @target == :trace(i) and trace.is_open(before.now) and old @phase is :listening =>
          some(Call { name, at: before.now })
      else => trace.call
    }
  }

  // The score rises by that trace's worth at this moment if the name is right, and falls by 300 if
  // it's wrong. A name that goes nowhere costs nothing.
  claim @season.earned() - (old @season).earned() == match (old @target, old @picked) {
    (:trace(i), some(name)) if before.is_open(i) and old @phase is :listening => {
      trace = before.traces[i]
      if name == trace.source { 300 - (before.now - trace.signal.rise) } else { -300 }
    }
    else => 0
  }

  if @phase is not :listening { return }
  (some(trace), some(name)) = (@selected(), @picked) else return
  @season.commit(trace, name)
  @phase = phase_after_listening(@season)
  @target = if @open_traces().first() is some(oldest) { :trace(oldest) } else { :next_to_appear }
  @picked = none
}

// The harm to rule out: the logbook tells a craft's real numbers while a trace is yet to be named.
pub proof fn truth_waits_for_the_end(state: App, book: Logbook) {
  require state.logbook == book and book.truth() is not none

  claim state.season.to_come.is_empty()
  claim every trace in state.season.tonight.traces { trace.is_settled(state.season.tonight.now) }
}
