// What the logbook shows.
import extra/term_ui as ui
import extra/tui { Style }
import ./catalog
import ./logbook { Logbook }
import ./night { Trace }
import ./reports
import ./signal { ticks_per_second }
import ./waterfall

pub fn display(book: Logbook) {
  ui.canvas((edit frame) => {
    waterfall.draw_past(edit frame, book.night(), book.moment, book.selected, book.sketch())
  })
}

fn times(trace: Trace) -> Text {
  appeared = "Appeared at {trace.signal.rise / ticks_per_second} s"
  call = trace.call else return appeared
  "{appeared}, named at {call.at / ticks_per_second} s"
}

pub fn sidebar(book: Logbook) {
  catalog.list(
    book.night(),
    craft => book.prediction(craft),
    name => Style { reverse: book.picked == name },
  )
  ui.label("")
  reports.verdict(book.selected, book.night())
  ui.label(times(book.trace()))

  // These two keep to the catalog's columns.
  if book.tightened() is some(line) { ui.label("Tightened {catalog.features(line)}") }
  if book.truth() is some(motion) { ui.label("Truth     {catalog.true_features(motion)}") }

  ui.label("")
  catalog.describe(book.picked, book.night(), book.picked_prediction())
  ui.spacer()
  reports.silence(book.night())
}
