// One round: its candidates, the traces that are heard, the clock, and the names given.
import ./schedule { Pass, Schedule }
import ./signal { Motion, Signal, seconds_in_view, ticks_per_second }

// A craft is known by its position, which is the same in the fleet and in each night's schedule.
pub type Name = craft(Size) | ground

// A name that the player committed, and the tick at which they did.
pub data Call { name: Name, at: Int }

pub data Trace { source: Name, signal: Signal, call: Call? = none }

pub const best_points = 300
pub const wrong_name_cost = 300

// What a right name earns at that tick. It's the same for every kind of trace of the same age.
pub fn Trace.worth_at(self, tick: Int) -> Int { best_points - (tick - @signal.rise) }

pub fn Trace.is_named_right(self) -> Bool { @call is some(call) and call.name == @source }

pub fn Trace.is_open(self, now: Int) -> Bool { @call is none and @signal.is_on_air(now) }

// Whether it has been named, or has set without a name.
pub fn Trace.is_settled(self, now: Int) -> Bool { @call is not none or @signal.set <= now }

// Whether it could still be named at that tick, even if it has been since.
pub fn Trace.was_open_at(self, tick: Int) -> Bool {
  @signal.is_on_air(tick) and not (@call is some(call) and call.at <= tick)
}

pub spec fn Trace.earned(self) -> Int {
  match @call {
    some(call) if call.name == @source => 300 - (call.at - @signal.rise)
    some(_) => -300
    none => 0
  }
}

pub fn Trace.points(self) -> Int {
  claim result == @earned()

  call = @call else return 0
  if @is_named_right() { @worth_at(call.at) } else { -wrong_name_cost }
}

// Every signal has set before its worth runs out.
fn is_short_enough(signal: Signal) -> Bool { signal.set - signal.rise <= best_points }

// A craft's time on the air is centered on its pass time, and is as long as its height allows.
spec fn is_honest(trace: Trace, passes: [Pass]) -> Bool {
  match trace.source {
    :ground => trace.signal.motion is none
    :craft(index) => index < passes.size
      and trace.signal.motion is some(motion)
      and motion.closest == passes[index].closest.actual
      and trace.signal.rise + trace.signal.set == 2 * motion.closest * ticks_per_second
      and trace.signal.set - trace.signal.rise
        == 2 * seconds_in_view(motion.height) * ticks_per_second
      and motion.height == passes[index].craft.height.actual
      and match passes[index].craft.tumble {
        some(tumble) => motion.tumble is some(tenths) and tenths == tumble.actual
        none => motion.tumble is none
      }
  }
}

// The traces are in the order that they appear.
pub type Night {
  pub readonly schedule: Schedule,
  pub readonly traces: List<Trace> = [],
  pub readonly now: Int = 0,
}
  // A trace moves and spins as the craft that's its right name does, and interference doesn't move.
  claim every trace in @traces { is_honest(trace, @schedule.passes) }
  claim every trace in @traces { trace.signal.rise < trace.signal.set }
  // No craft is heard twice.
  claim every craft: Size { @traces.count(trace => trace.source == :craft(craft)) <= 1 }
  // A name is given while its trace is on the air, and a right one always earns something.
  claim every trace in @traces {
    trace.signal.set - trace.signal.rise <= best_points
      and if trace.call is some(call) { trace.signal.rise <= call.at < trace.signal.set }
  }

pub fn Night.new(take schedule: Schedule) -> Night { Night { schedule } }

fn insert_by_rise(edit traces: List<Trace>, trace: Trace) {
  require is_short_enough(trace.signal)

  traces.insert(traces.count(other => other.signal.rise <= trace.signal.rise), trace)
}

// Makes that candidate transmit as it passes.
pub fn Night.add_craft(edit self, index: Size, start_hz: Int) {
  proved require not @traces.any(trace => trace.source == :craft(index))

  pass = @schedule.passes[index]
  motion = Motion {
    closest: pass.closest.actual,
    height: pass.craft.height.actual,
    tumble: pass.craft.tumble?.actual,
  }

  insert_by_rise(edit @traces, Trace {
    source: :craft(index),
    signal: Signal.of_craft(motion, start_hz),
  })
}

pub fn Night.add_interference(edit self, rise: Int, set: Int, start_hz: Int) {
  proved require rise < set

  insert_by_rise(edit @traces, Trace {
    source: :ground,
    signal: Signal { start_hz, rise, set, motion: none },
  })
}

pub fn Night.tick(edit self) {
  // Time alone changes no name and no score.
  claim @traces == old @traces and @now == old @now + 1

  @now += 1
}

// Whether that trace can be named now.
pub fn Night.is_open(self, index: Size) -> Bool {
  @traces.get(index) is some(trace) and trace.is_open(@now)
}

// Gives a trace its name for good. Returns false, and changes nothing, if it isn't open.
pub fn Night.commit(edit self, index: Size, name: Name) -> Bool {
  claim result
    == ((old @traces).get(index) is some(trace)
      and trace.call is none
      and trace.signal.rise <= @now < trace.signal.set)
  claim @now == old @now and @traces.size == (old @traces).size
  claim every i in 0..@traces.size {
    @traces[i]
      == if result and i == index {
        Trace { ..(old @traces)[i], call: Call { name, at: @now } }
      } else {
        (old @traces)[i]
      }
  }

  // The harm to rule out: a trace scores again, or loses what it has scored.
  claim every i in 0..@traces.size {
    if (old @traces)[i].call is not none { @traces[i] == (old @traces)[i] }
  }

  if not @is_open(index) { return false }
  @traces[index].call = Call { name, at: @now }
  true
}

// The positions of the traces that pass the test.
pub fn Night.traces_where(self, is_wanted: fn(Trace) -> Bool) -> List<Size> {
  var found = List<Size>()
  for index, trace in @traces {
    if is_wanted(trace) { found.push(index) }
  }

  found
}

// The traces that pass the test, in their order across the display at that tick.
pub fn Night.by_frequency(self, tick: Int, is_wanted: fn(Trace) -> Bool) -> List<Size> {
  @traces_where(is_wanted).sorted_by(index => @traces[index].signal.khz_at(F64(tick)))
}

pub fn Night.open_by_frequency(self) -> List<Size> {
  @by_frequency(@now, trace => trace.is_open(@now))
}

// The names in its catalog, from the top.
pub fn Night.names(self) -> List<Name> {
  List.filled_by(@schedule.passes.size, craft => Name.craft(craft)) + [Name.ground]
}

// The candidate that leaves no trace.
pub fn Night.silent_craft(self) -> Size? {
  claim if result is some(craft) {
    craft < @schedule.passes.size and every trace in @traces { trace.source != :craft(craft) }
  }

  for craft in 0..@schedule.passes.size {
    if not @traces.any(trace => trace.source == :craft(craft)) { return craft }
  }

  none
}

pub fn Night.is_over(self) -> Bool {
  claim result == every trace in @traces { trace.call is not none or trace.signal.set <= @now }

  @traces.all(trace => trace.is_settled(@now))
}

pub spec fn Night.is_unplayed(self) -> Bool {
  every trace in @traces { trace.call is none }
}

pub spec fn Night.has_fix_for(self, craft: Size) -> Bool {
  any trace in @traces {
    trace.source == :craft(craft) and trace.call?.name == trace.source
  }
}

// Whether that craft was heard, and named right.
pub fn Night.is_named_right(self, craft: Size) -> Bool {
  claim result == @has_fix_for(craft)

  @traces.any(trace => trace.source == :craft(craft) and trace.is_named_right())
}

pub spec fn Night.earned(self) -> Int { @traces.sum(trace => trace.earned()) }

pub fn Night.score(self) -> Int {
  claim result == @earned()

  @traces.sum(trace => trace.points())
}

// All that play may do to a night: time goes forward, and traces that had no name get one, which is
// dated within that time.
pub spec fn Night.follows(self, before: Night) -> Bool {
  @schedule == before.schedule
    and @now >= before.now
    and @traces.size == before.traces.size
    and every i in 0..@traces.size {
      @traces[i].source == before.traces[i].source
        and @traces[i].signal == before.traces[i].signal
        and if before.traces[i].call is none {
          if @traces[i].call is some(call) { before.now <= call.at <= @now }
        } else {
          @traces[i].call == before.traces[i].call
        }
    }
}

// Of two right names for one trace, the earlier earns more.
pub proof fn earlier_earns_more(trace: Trace, early: Int, late: Int) {
  require early < late

  claim Trace { ..trace, call: Call { name: trace.source, at: early } }.points()
    > Trace { ..trace, call: Call { name: trace.source, at: late } }.points()
}

// However late it comes, a right name beats leaving the trace unnamed.
pub proof fn right_names_pay(night: Night, index: Size) {
  require index < night.traces.size and night.traces[index].is_named_right()

  claim 0 < night.traces[index].points() <= 300
}
