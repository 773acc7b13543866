// A night's candidates and their pass times, kept so that no two of them look alike.
import ./estimate { Estimate, Range }
import ./fleet { Craft }

// `closest` is the second of the night at which the craft is nearest.
pub data Pass { craft: Craft, closest: Estimate }

// One line of the catalog. This is all that the player is told about a pass.
pub data Prediction { closest: Range, height: Range, tumble: Range? }

pub fn Pass.prediction(self, fixes: Size) -> Prediction {
  // The catalog never lies.
  claim result.closest.low <= @closest.actual <= result.closest.high
  claim result.height.low <= @craft.height.actual <= result.height.high
  claim match @craft.tumble {
    some(tumble) => result.tumble is some(range) and range.low <= tumble.actual <= range.high
    none => result.tumble is none
  }

  Prediction {
    closest: @closest.range(fixes),
    height: @craft.height.range(fixes),
    tumble: @craft.tumble.map(tumble => tumble.range(fixes)),
  }
}

pub spec fn Prediction.is_tighter_than(self, before: Prediction) -> Bool {
  @closest.is_tighter_than(before.closest)
    and @height.is_tighter_than(before.height)
    and match before.tumble {
      some(was) => @tumble is some(range) and range.is_tighter_than(was)
      none => @tumble is none
    }
}

// Pass times show as a distance down the screen, so they're compared by their difference.
fn is_seconds_before(a: Range, b: Range) -> Bool { a.high + 4 <= b.low }

// The eye judges bends and rhythms in proportion, so they're compared by their ratio.
fn is_well_below(a: Range, b: Range) -> Bool { a.high * 5 <= b.low * 4 }

fn tumbles_differ(a: Range?, b: Range?) -> Bool {
  match (a, b) {
    (some(x), some(y)) => is_well_below(x, y) or is_well_below(y, x)
    (none, none) => false
    else => true
  }
}

// Whether some feature's two ranges have a gap between them that's wide enough to see.
fn differ_visibly(a: Prediction, b: Prediction) -> Bool {
  claim result == are_far_apart(a, b)

  is_seconds_before(a.closest, b.closest)
    or is_seconds_before(b.closest, a.closest)
    or is_well_below(a.height, b.height)
    or is_well_below(b.height, a.height)
    or tumbles_differ(a.tumble, b.tumble)
}

fn can_tell_apart(a: Pass, b: Pass) -> Bool { differ_visibly(a.prediction(0), b.prediction(0)) }

pub type Schedule { pub readonly passes: List<Pass> = [] }
  // Any two candidates differ visibly, even at their roughest.
  claim every j in 0..@passes.size {
    every i in 0..j { can_tell_apart(@passes[i], @passes[j]) }
  }

pub fn Schedule.new() -> Schedule { Schedule {} }

// Adds the pass at the first second, from the one wanted, at which it looks like no other.
pub fn Schedule.add(edit self, take wanted: Pass) {
  claim @passes.last() is some(added)
    and @passes == old @passes + [added]
    and added.craft == wanted.craft

  var pass = wanted
  while not @passes.all(other => can_tell_apart(other, pass)) { pass.closest.actual += 1 }
  @passes.push(pass)
}

proof fn fixes_stay_inside(pass: Pass, fixes: Size) {
  claim fixes == 0 or pass.prediction(fixes).is_tighter_than(pass.prediction(0))
}

// The difference holds however many fixes each craft has.
pub proof fn fixes_keep_them_apart(a: Pass, b: Pass, a_fixes: Size, b_fixes: Size) {
  require can_tell_apart(a, b)

  claim differ_visibly(a.prediction(a_fixes), b.prediction(b_fixes))

  fixes_stay_inside(a, a_fixes)
  fixes_stay_inside(b, b_fixes)
}

// "Visibly", as NOTES.md has it. This is kept apart from the code's test, so that a slip in that
// can't change it.
spec fn stands_out_from(a: Prediction, b: Prediction) -> Bool {
  a.closest.low - b.closest.high >= 4
    or a.height.low * 100 >= b.height.high * 125
    or a.tumble is some(range)
      and if b.tumble is some(other) { range.low * 100 >= other.high * 125 }
}

pub spec fn are_far_apart(a: Prediction, b: Prediction) -> Bool {
  stands_out_from(a, b) or stands_out_from(b, a)
}

spec fn holds(range: Range, value: Int) -> Bool { range.low <= value <= range.high }

pub spec fn fits(pass: Pass, line: Prediction) -> Bool {
  holds(line.closest, pass.closest.actual)
    and holds(line.height, pass.craft.height.actual)
    and match pass.craft.tumble {
      some(tumble) => line.tumble is some(range) and holds(range, tumble.actual)
      none => line.tumble is none
    }
}

// The harm to rule out: a player reads a trace perfectly, and it fits another craft's line too.
pub proof fn no_pass_fits_another_line(schedule: Schedule, heard: Size, other: Size, fixes: Size) {
  require heard < schedule.passes.size and other < schedule.passes.size and heard != other

  claim not fits(schedule.passes[heard], schedule.passes[other].prediction(fixes))
}
