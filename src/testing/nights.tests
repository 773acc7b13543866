// A season's nights as one list, from the first.
import ../night { Night }
import ../season { Season }

// All five, as they're dealt.
pub fn nights_of(seed: Int) -> List<Night> {
  dealt = Season.new(seed)
  [dealt.tonight] + dealt.to_come
}

// Those that have been played, and tonight.
pub fn nights_so_far(season: Season) -> List<Night> { season.past + [season.tonight] }
