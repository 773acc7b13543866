// What the logbook shows.
import extra/term_ui as ui
import extra/tui { Style }
import ./catalog
import ./logbook { Logbook }
import ./waterfall

pub fn display(book: Logbook) {
  ui.canvas((edit frame) => {
    waterfall.draw_past(edit frame, book.night(), book.moment, book.selected, book.likeness())
  })
}

pub fn sidebar(book: Logbook) {
  catalog.list(
    book.night(),
    craft => book.prediction(craft),
    name => Style { reverse: book.picked == name },
  )
  ui.label("")
  catalog.describe(book.picked, book.night(), book.picked_prediction())
}
