// A whole game: its nights, and the fixes that carry over from one to the next.
import random
import ./estimate { max_fixes }
import ./fleet
import ./night { Name, Night }
import ./schedule { Prediction }
import ./sky

// `fixes` counts each craft's right names.
pub type Season {
  pub readonly seed: Int,
  pub readonly past: List<Night>,
  pub readonly tonight: Night,
  pub readonly to_come: List<Night>,
  pub readonly fixes: List<Size>,
}
  claim every earlier in @past { earlier.is_over() }
  claim every later in @to_come { later.is_unplayed() and not later.is_over() }
  // A craft has one fix for each night on which it was named right.
  claim every craft, count in @fixes {
    count
      == @past.count(night => night.has_fix_for(craft))
        + if @tonight.has_fix_for(craft) { 1 } else { 0 }
  }
  claim @past.size + 1 + @to_come.size <= max_fixes
  claim every method { @follows(old self) }

spec fn Season.night_count(self) -> Int { @past.size + 1 + @to_come.size }

// A night keeps its position as it goes from `to_come` to `past`.
spec fn Season.night_at(self, index: Int) -> Night {
  @past.get(index) else @to_come.get(index - @past.size - 1) else @tonight
}

// No name is changed, lost or backdated on any night, and the sky stays as it was dealt.
pub spec fn Season.follows(self, before: Season) -> Bool {
  @night_count() == before.night_count()
    and every index in 0..@night_count() { @night_at(index).follows(before.night_at(index)) }
}

pub fn Season.new(seed: Int) -> Season {
  claim result.earned() == 0 and result.tonight.is_unplayed() and not result.tonight.is_over()

  var rng = random.new(seed), tuning = random.stream(seed, 1)
  craft = fleet.deal(edit rng)
  var to_come = List<Night>()
  for crowding in sky.nights {
    to_come.push(sky.make_night(craft, crowding, edit rng, edit tuning))
  }

  tonight = to_come.remove(0)
  Season { seed, past: [], tonight, to_come, fixes: List.filled(craft.size, 0) }
}

// What the catalog says of one of tonight's candidates.
pub fn Season.prediction(self, craft: Size) -> Prediction {
  claim schedule.fits(@tonight.schedule.passes[craft], result)

  @tonight.schedule.passes[craft].prediction(@fixes[craft])
}

pub fn Season.tick(edit self) {
  // Only the clock moves.
  claim self == Season { ..old self, tonight: @tonight }
  claim @tonight.traces == old @tonight.traces and @tonight.now == old @tonight.now + 1

  @tonight.tick()
}

// Names one of tonight's traces, if it's open.
pub fn Season.commit(edit self, trace: Size, name: Name) {
  // A right name gives that craft one more fix. Nothing else gives or takes one.
  claim @fixes.size == (old @fixes).size
  claim every craft in 0..@fixes.size {
    @fixes[craft]
      == (old @fixes)[craft]
        + if (old @tonight).is_open(trace)
            and (old @tonight).traces[trace].source == name
            and name == :craft(craft) {
              1
            } else {
              0
            }
  }

  claim @past == old @past

  // The harm to rule out: a right name leaves one of its craft's ranges as it was, or any name
  // changes another craft's.
  claim every craft in 0..min(@fixes.size, @tonight.schedule.passes.size) {
    if @tonight.has_fix_for(craft) and not (old @tonight).has_fix_for(craft) {
      @prediction(craft).is_tighter_than((old self).prediction(craft))
    } else {
      @prediction(craft) == (old self).prediction(craft)
    }
  }

  if @tonight.commit(trace, name) and @tonight.traces[trace].is_named_right() {
    if name is :craft(craft) { @fixes[craft] += 1 }
  }
}

pub fn Season.begin_next_night(edit self) {
  proved require @tonight.is_over() and not @to_come.is_empty()

  // The night's scores are put away as they stand, and its fixes are kept.
  claim @past == old @past + [old @tonight] and @fixes == old @fixes

  @past.push(replace(edit @tonight, @to_come.remove(0)))
}

pub fn Season.is_over(self) -> Bool { @tonight.is_over() and @to_come.is_empty() }

pub fn Season.finished_nights(self) -> List<Night> {
  // None is left out, and each keeps its position.
  claim result.size == @past.size + if @tonight.is_over() { 1 } else { 0 }
  claim every index, finished in result { finished == @night_at(index) }

  if @tonight.is_over() { @past + [@tonight] } else { @past }
}

pub fn Season.night_number(self) -> Int { @past.size + 1 }

pub spec fn Season.earned(self) -> Int { @past.sum(night => night.earned()) + @tonight.earned() }

pub fn Season.score(self) -> Int {
  claim result == @earned()

  @past.sum(night => night.score()) + @tonight.score()
}

// Any two lines of tonight's catalog differ visibly, at every point in a season.
pub proof fn candidates_differ(season: Season, a: Size, b: Size) {
  require a < b < min(season.tonight.schedule.passes.size, season.fixes.size)

  claim schedule.are_far_apart(season.prediction(a), season.prediction(b))

  passes = season.tonight.schedule.passes
  schedule.fixes_keep_them_apart(passes[a], passes[b], season.fixes[a], season.fixes[b])
}
