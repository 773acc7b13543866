// Reads the radio display's part of the screen: its dots, letters and scales.
import extra/tui { Frame, Style }
import ../night { Night }
import ../sketch { Sketch }
import ../waterfall
import ./screen { Cell, Screen, text_of }

// The colors that a dot can have. Where two meet in a cell, the later one shows.
pub table Ink | colors: [u8; 3] | is_dim: Bool {
  noise       | [236, 238, 240] | true
  missed      | [242, 245, 248] | true
  wrong       | [52, 88, 124]   | true
  right       | [22, 28, 34]    | true
  sketched    | [133, 170, 213] | true
  open        | [31, 38, 87]    | false
  selected    | [178, 220, 229] | false
}

fn Ink.of(style: Style) -> Ink {
  found = Ink.all.first_where(ink => {
    ink.colors.any(color => style.color == :numbered(color))
      and style.dim == ink.is_dim
      and style.bold == (ink is :selected)
  })

  found else panic("no ink looks like {style}")
}

// `age` counts the lines of dots from the top, of which there's one for each tick.
pub data Dot { age: Int, x: Int, ink: Ink }

// The first row has the letters, the last has the frequencies, and the gutter has the times.
pub data Display { rows: List<List<Cell>> }

pub const gutter = 4

// Unicode numbers the dots down the left, down the right, and then along the bottom.
const braille = [(0, 0), (0, 1), (0, 2), (1, 0), (1, 1), (1, 2), (0, 3), (1, 3)]

pub fn Display.of(shown: Screen) -> Display { Display { rows: shown.pane() } }

// The display by itself, with no game around it. `screen.pane_size` gives the size for a window.
pub fn Display.drawn(
  tonight: Night,
  size: (Int, Int),
  selected: Size? = none,
  sketch: Sketch? = none,
) -> Display {
  var frame = Frame.new(size)
  waterfall.draw(edit frame, tonight, selected, sketch)
  Display { rows: screen.cells_of(frame) }
}

// The letters and the newest row of dots, in a window of that width, with that trace selected. The
// others are named first, so that they can't move its letter aside or hide its sketch.
pub fn Display.top_of(
  tonight: Night,
  trace: Size,
  columns: Int,
  sketch: Sketch? = none,
) -> Display {
  var named = copy tonight
  for other in 0..tonight.traces.size {
    if other != trace { _ = named.commit(other, :ground) }
  }

  Display.drawn(named, screen.pane_size((columns, 5)), trace, sketch)
}

fn Display.plot(self) -> [List<Cell>] { @rows[1..@rows.size - 1] }

pub fn Display.ticks_shown(self) -> Int { @plot().size * 4 }

// A frequency's place across the display, in dots.
pub fn Display.x_of(self, khz: F64) -> F64 { khz / 40.0 * F64((@rows[0].size - gutter) * 2) }

pub fn Display.dots(self) -> List<Dot> {
  var dots = List<Dot>()
  for row, cells in @plot() {
    for column, cell in cells[gutter..] {
      if cell.char == ' ' { continue }
      ink = Ink.of(cell.style)
      for bit, (x, y) in braille {
        if ((Int(cell.char) - 0x2800) >> bit) & 1 == 1 {
          dots.push(Dot { age: row * 4 + y, x: column * 2 + x, ink })
        }
      }
    }
  }

  dots.sorted_by(dot => (dot.age, dot.x))
}

pub fn Display.letters(self) -> [Cell] { @rows[0][gutter..] }

// The letters from the left, as in "CAB".
pub fn Display.letter_order(self) -> Text { text_of(@letters()).replace(" ", "") }

// How many columns the selected trace's letter is from the 0 kHz mark.
pub fn Display.selected_column(self) -> Int {
  @letters().find_where(cell => cell.style.reverse) else panic("no trace is selected")
}

pub fn Display.frequency_scale(self) -> [Cell] { @rows[@rows.size - 1][gutter..] }

// For each row of dots, the second that's written beside it.
pub fn Display.time_scale(self) -> List<Int?> {
  @plot().map(row => text_of(row[..gutter - 1]).to_int())
}

// For each row of dots, whether it has the bar that marks a pass time.
pub fn Display.pass_bar(self) -> List<Bool> { @plot().map(row => row[gutter - 1].char == '▐') }
