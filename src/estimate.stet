// What the catalog knows of one number: a range around the truth, which narrows with each fix. A
// fix is a correct name for the craft.

pub data Range { low: Int, high: Int }

pub fn Range.middle(self) -> Int { (@low + @high) / 2 }

pub type Value = Int where 0 <= it <= 1_000_000

// The percentage of a range that lies below the truth, so that its middle doesn't give that away.
pub type Lean = Int where 20 <= it <= 80

// A range's ends are whole steps from the truth, which keeps heights to round numbers.
pub type Step = Int where 1 <= it <= 10

pub data Estimate { actual: Value, lean: Lean, step: Step = 1 }

// A craft can be named once a night, so no season has more fixes for it than this.
pub const max_fixes = 5

table width_in_steps(fixes: Size) -> Int {
  0    => 24
  1    => 16
  2    => 10
  3    => 6
  4    => 4
  else => 2
}

pub fn Estimate.range(self, fixes: Size) -> Range {
  // The catalog never lies.
  claim result.low <= @actual <= result.high

  width = width_in_steps(fixes)
  below = width * @lean / 100
  Range { low: @actual - below * @step, high: @actual + (width - below) * @step }
}

pub spec fn Range.is_tighter_than(self, outer: Range) -> Bool {
  outer.low <= @low and @high <= outer.high and self != outer
}

// Each fix gives a narrower range, inside the one before it.
pub proof fn each_fix_tightens(estimate: Estimate, fixes: Size) {
  require fixes < max_fixes

  claim estimate.range(fixes + 1).is_tighter_than(estimate.range(fixes))
}

expect Estimate { actual: 60, lean: 25 }.range(0) == Range { low: 54, high: 78 }
expect Estimate { actual: 400, lean: 80, step: 10 }.range(0) == Range { low: 210, high: 450 }
expect Estimate { actual: 400, lean: 80, step: 10 }.range(5) == Range { low: 390, high: 410 }
