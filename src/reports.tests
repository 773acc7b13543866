test "each rank begins exactly at its share of the 11,700 points in a season" {
  (lowest, highest, title) = each(
    (9360, 11_700, "Keeper of the Catalog"),
    (8190, 9359, "Doppler Reader"),
    (4680, 8189, "Night Watcher"),
    (2340, 4679, "Backyard Listener"),
    (-11_700, 2339, "Static Collector"),
  )
  for score in lowest..=highest { expect rank(score, 39) == title }
}
