// The first night of seed 3, which many tests play. A is Thimble and appears at 17 s, B is Juniper
// at 30 s, C is Ground at 32 s, and D is Kestrel at 36 s. Moth keeps silent, and D sets at 88 s.
import ./game { Game }

pub fn listening_at(second: Int) -> Game {
  var game = Game.new(3)
  game.press(" ")
  game.wait_until(second)
  game
}

// The mixed night names A right at 27 s, B wrong at 33 s and C right at 42 s, and lets D set.
const mixed_names = [(27, "2\r"), (33, "b0\r"), (42, "c0\r")]

// Plays on from the present second, and gives the names that are due up to and at that one.
pub fn play_mixed_night(edit game: Game, until: Int) {
  for (second, keys) in mixed_names {
    if game.shown().second() < second <= until {
      game.wait_until(second)
      game.press(keys)
    }
  }

  game.wait_until(until)
}

pub fn after_a_mixed_night() -> Game {
  var game = listening_at(17)
  play_mixed_night(edit game, until: 88)
  game
}
