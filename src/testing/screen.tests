// Reads the real screen back, so that a test can look at just what the player sees.
import extra/term_ui as ui
import extra/tui { Frame, Style }
import ../app { App }
import ../estimate { Range }
import ../schedule { Prediction }
import ../view

pub data Cell { char: Char, style: Style }
pub data Screen { rows: List<List<Cell>> }

const sidebar_columns = 35
const first_catalog_row = 2

pub fn cells_of(frame: Frame) -> List<List<Cell>> {
  frame.runs().map(runs => {
    var row =
      runs.flat_map(run => run.text.char_list().map(char => Cell { char, style: run.style }))
    row.grow_to(frame.columns, Cell { char: ' ', style: Style {} })
    row
  })
}

pub fn text_of(cells: [Cell]) -> Text {
  var text = ""
  for cell in cells { text.push_char(cell.char) }
  text.trim()
}

pub fn Screen.of(take state: App, size: (Int, Int) = (80, 24)) -> Screen {
  var shown = state, session = ui.Session.new(size)
  frame = session.render((edit provider) => with ui.View = edit provider { view.show(edit shown) })
  Screen { rows: cells_of(frame) }
}

pub fn Screen.title_bar(self) -> Text { text_of(@rows[0]).words().list().join(" ") }

// The clock, from a title bar that ends like "47 s Score 149".
pub fn Screen.second(self) -> Int {
  title = @title_bar()
  title.words().list().last_items(4)[0].to_int() else panic("{title} has no clock")
}

// What a window of that size has left for the display, or for a page in its place. The title bar
// and the line of keys take a row each, and there's a blank column before the sidebar.
pub fn pane_size(window: (Int, Int)) -> (Int, Int) {
  (window.0 - 1 - sidebar_columns, window.1 - 2)
}

pub fn Screen.pane(self) -> List<List<Cell>> {
  (columns, rows) = pane_size((@rows[0].size, @rows.size))
  @rows[1..=rows].map(row => copy row[..columns])
}

// The lines of a briefing or a report, inside its border.
pub fn Screen.page(self) -> List<Text> {
  pane = @pane()
  pane[1..pane.size - 1].map(row => text_of(row[1..row.size - 1]))
}

pub fn Screen.sidebar(self) -> List<List<Cell>> {
  @rows.map(row => copy row.last_items(sidebar_columns))
}

pub fn Screen.catalog_row(self, position: Size) -> [Cell] {
  @rows[first_catalog_row + position].last_items(sidebar_columns)
}

// The number of craft that are listed above the ground.
pub fn Screen.candidates(self) -> Size {
  var count: Size = 0
  while @catalog_row(count)[0].char != '0' { count += 1 }
  count
}

// The sidebar's lines between the catalog and the key help, without the blank ones.
pub fn Screen.below_catalog(self) -> List<Text> {
  rows = copy @sidebar()[first_catalog_row + @candidates() + 1..@rows.size - 1]
  rows.map(row => text_of(row)).filter(line => not line.is_empty())
}

fn parse_range(text: Str, scale: F64 = 1.0) -> Range {
  ends = text.split('-').filter_map(end => (try end.to_float() * scale).round().to_int())
  [low, high] = ends else panic("{text} isn't a range")
  Range { low, high }
}

pub fn parse_prediction(line: Str) -> Prediction {
  words = line.words().list()
  [closest, height, tumble] = words.last_items(3) else panic("{line} lacks a feature")
  Prediction {
    closest: parse_range(closest),
    height: parse_range(height),
    tumble: if tumble == "steady" { none } else { parse_range(tumble, scale: 10.0) },
  }
}

pub fn Screen.prediction(self, craft: Size) -> Prediction {
  parse_prediction(text_of(@catalog_row(craft)))
}
