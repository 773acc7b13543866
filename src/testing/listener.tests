// A careful player, who knows only what's on the screen, and can't see small differences.
import ../estimate { Range }
import ../night { Name }
import ../schedule { Prediction }
import ./display { Display }
import ./orbit { Orbit }
import ./screen { Screen }

// The smallest differences that it can see, between two curves and between two rhythms.
const visible_dots = 3.0
const visible_tenths = 10

data Point { tick: Int, x: F64 }

// What can be measured of the selected trace, once it has been on the air for over 28 s. `rhythm`
// is the tenths of a second between fades.
pub type Sighting { now: Int, points: List<Point>, rhythm: Int?, dots_per_khz: F64 }

pub fn Sighting.of(shown: Display, now: Int) -> Sighting {
  dots = shown.dots().filter(dot => dot.ink is :selected).reversed()
  points = dots
    .chunks_by(dot => dot.age)
    .map(line => Point { tick: now - line[0].age, x: F64(line.sum(dot => dot.x)) / F64(line.size) })

  var returns = List<Int>()
  for at in 1..points.size {
    if points[at].tick - points[at - 1].tick > 1 { returns.push(points[at].tick) }
  }

  Sighting {
    now,
    points,
    rhythm: if returns.size >= 2 { (returns[1] - returns[0]) * 5 } else { none },
    dots_per_khz: shown.x_of(1.0),
  }
}

// Whether the trace keeps the same distance from that curve, all the way down.
fn Sighting.follows(self, slide_at: fn(F64) -> F64) -> Bool {
  var nearest = F64.infinity(), farthest = -F64.infinity()
  for point in @points {
    distance = point.x + slide_at(F64(point.tick)) * @dots_per_khz
    (nearest, farthest) = (min(nearest, distance), max(farthest, distance))
    if farthest - nearest >= visible_dots { return false }
  }

  true
}

pub fn Sighting.is_straight(self) -> Bool { @follows(_ => 0.0) }

fn Sighting.fades_like(self, tumble: Range?) -> Bool {
  match (@rhythm, tumble) {
    (some(tenths), some(range)) => range.low - visible_tenths < tenths < range.high + visible_tenths
    (none, none) => true
    else => false
  }
}

// Whether it looks like any craft whose numbers are within that line of the catalog.
pub fn Sighting.could_be(self, line: Prediction) -> Bool {
  if not @fades_like(line.tumble) { return false }
  for closest in line.closest.low..=line.closest.high {
    // Far from its pass any craft would run straight, like interference. But it's only heard within
    // 28 s of its pass, so by now that has to be on the display.
    if not @points[0].tick <= closest * 2 <= @now { continue }
    for height in line.height.low..=line.height.high by 10 {
      if @follows(tick => Orbit { closest, height }.slide_at(tick)) { return true }
    }
  }

  false
}

// The names that it can't rule out for the selected trace.
pub fn possible_names(whole: Screen) -> List<Name> {
  seen = Sighting.of(Display.of(whole), whole.second() * 2)
  var names = List<Name>()
  for craft in 0..whole.candidates() {
    if seen.could_be(whole.prediction(craft)) { names.push(:craft(craft)) }
  }

  if seen.is_straight() { names.push(:ground) }
  names
}
