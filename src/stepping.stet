// Stepping through a list with a pair of keys.

pub table Direction | step: Int {
  back              | -1
  forward           | 1
}

// The item next to `current`, going round at the ends.
pub fn neighbor<T: Equal + Copy>(items: [T], current: T?, direction: Direction) -> T? {
  at = items.find_where(item => current == some(item))
  match (at, direction) {
    (some(index), :forward) => items[(index + 1) % items.size]
    (some(index), :back) => items[(index + items.size - 1) % items.size]
    (none, :forward) => items.first()
    (none, :back) => items.last()
  }
}
