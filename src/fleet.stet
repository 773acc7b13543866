// The invented craft. Their heights and tumbles are dealt afresh for each season, so that the
// catalog can't be learned by heart.
import random { Rng }
import ./estimate { Estimate, Lean }

// `height` is in km. `tumble` is the tenths of a second from one fade to the next, or none for a
// craft that's steady.
pub data Craft { name: Text, height: Estimate, tumble: Estimate? }

const names: List<Text> = [
  "Kestrel", "Thimble", "Moth", "Juniper", "Tin Owl", "Halcyon", "Pepper", "Vesper", "Wren",
]

pub const heights: List<Int> = [400, 450, 520, 700, 850, 1000, 1300, 1450, 1600]
pub const tumbles: List<Int?> = [none, none, none, 30, 35, 50, 55, 75, 80]

pub fn random_lean(edit rng: Rng) -> Lean { rng.between(20, 80) }

pub fn deal(edit rng: Rng) -> List<Craft> {
  dealt_heights = rng.sample(heights, names.size)
  dealt_tumbles = rng.sample(tumbles, names.size)
  var fleet = List<Craft>()
  for index, name in names {
    height = Estimate { actual: dealt_heights[index], lean: random_lean(edit rng), step: 10 }
    lean = random_lean(edit rng)
    tumble = dealt_tumbles[index].map(actual => Estimate { actual, lean })
    fleet.push(Craft { name, height, tumble })
  }

  fleet
}

test "every height and tumble is dealt, and no range reaches zero" (seed: Int) {
  var rng = random.new(seed)
  fleet = deal(edit rng)
  expect fleet.map(craft => Int(craft.height.actual)).sorted() == heights
  expect fleet.count(craft => craft.tumble is none) == 3
  for craft in fleet {
    expect craft.height.range(0).low > 0
    if craft.tumble is some(tumble) { expect tumble.range(0).low > 0 }
  }
}

test "seasons have different fleets" {
  var first = random.new(1), second = random.new(2)
  expect deal(edit first).map(craft => craft.height.actual)
    != deal(edit second).map(craft => craft.height.actual)
}
