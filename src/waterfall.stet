// The radio display. Frequency runs across, the present is at the top, and the past creeps down.
// It's drawn in Braille, which has two dots across and four down in each cell.
import random
import extra/tui { Frame, Style }
import ./estimate { Range }
import ./night { Night, Trace }
import ./signal { Signal, band_khz, ticks_per_second }
import ./sketch { Sketch }

const dots_across = 2
const dots_down = 4
const dot_bits: [[u32; 2]; 4] = [[0x01, 0x08], [0x02, 0x10], [0x04, 0x20], [0x40, 0x80]]
const blank_braille: u32 = 0x2800

const gutter_columns = 4
const backdrop = Style { background: :numbered(16) }
const scale_style = Style { ..backdrop, color: :numbered(244) }

// A dot's color. Shades run from weak to strong, and `is_dim` keeps the inks apart on a terminal
// without color. Where two meet, the later one is on top.
table Ink  | shades: [u8; 3] | is_dim: Bool {
  noise    | [236, 238, 240] | true
  missed   | [242, 245, 248] | true
  wrong    | [52, 88, 124]   | true
  right    | [22, 28, 34]    | true
  sketched | [133, 170, 213] | true
  open     | [31, 38, 87]    | false
  selected | [178, 220, 229] | false
}

// What a signal is drawn with. The logbook gives a trace its verdict's ink even at a moment when it
// was still open, and `lies_as_open` then has it hide just what it hid in play.
data Pen { ink: Ink, lies_as_open: Bool = false }

// A cell has one color, so it shows only the dots of its highest layer. That also keeps the
// selected trace's fades clear where another crosses it.
fn Pen.layer(self) -> Int {
  Int(if @lies_as_open { Ink.open } else { @ink })
}

data Cell { dots: u32 = 0, pen: Pen = Pen { ink: :noise }, strength: F64 = 0.0 }

type Plot { columns: Size, rows: Size, now: Int, cells: List<Cell> }

fn Plot.new(columns: Size, rows: Size, now: Int) -> Plot {
  Plot { columns, rows, now, cells: List.filled(columns * rows, Cell {}) }
}

fn Plot.oldest(self) -> Int { @now - @rows * dots_down + 1 }

// The frame's row for a tick. Row 0 has the letters.
fn Plot.row_of(self, tick: Int) -> Int { 1 + (@now - tick) / dots_down }

fn Plot.dot_at(self, khz: F64) -> Int {
  width = @columns * dots_across
  (khz / band_khz * F64(width)).floor().to_int_clamped(0, width - 1)
}

fn Plot.mark(edit self, x: Int, tick: Int, pen: Pen, strength: F64) {
  y = @now - tick
  edit cell = @cells[y / dots_down * @columns + x / dots_across]
  if pen.layer() < cell.pen.layer() { return }
  if pen.layer() > cell.pen.layer() { cell = Cell { pen } }
  if Int(pen.ink) > Int(cell.pen.ink) { cell.pen = pen }
  cell.dots |= dot_bits[y % dots_down][x % dots_across]
  cell.strength = max(cell.strength, strength)
}

// A line's noise depends only on its tick, so it creeps down with the traces.
fn Plot.add_noise(edit self) {
  for tick in @oldest()..=@now {
    var rng = random.new(tick)
    for _ in 0..rng.below(3) {
      @mark(@dot_at(rng.float() * band_khz), tick, Pen { ink: :noise }, rng.float())
    }
  }
}

fn Plot.add_signal(edit self, heard: Signal, pen: Pen) {
  for tick in @oldest()..=@now {
    strength = heard.strength_at(tick) else continue

    // A fast slide crosses several dots in one tick. The first line shows none of it, so that a
    // craft appears on the same dot as interference would.
    reach = if tick == heard.rise { 0.0 } else { 0.5 }
    from = @dot_at(heard.khz_at(F64(tick) + reach))
    to = @dot_at(heard.khz_at(F64(tick) - reach))
    for x in from..max(to, from + 1) { @mark(x, tick, pen, strength) }
  }
}

fn Cell.style(self) -> Style {
  ink = @pen.ink
  shade = ink.shades[(@strength * 3.0).floor().to_int_clamped(0, 2)]
  Style { ..backdrop, color: :numbered(shade), dim: ink.is_dim, bold: ink is :selected }
}

fn Cell.glyph(self) -> Char {
  Char.of(blank_braille + @dots) else panic("every Braille pattern is a character")
}

fn ink_of(trace: Trace, now: Int, is_selected: Bool) -> Ink {
  // Nothing about an open trace's color depends on what it really is.
  claim if trace.call is none and now < trace.signal.set {
    result == if is_selected { Ink.selected } else { Ink.open }
  }

  if is_selected {
    :selected
  } else if trace.call is none {
    if trace.is_settled(now) { :missed } else { :open }
  } else if trace.is_named_right() {
    :right
  } else {
    :wrong
  }
}

pub fn letter(trace: Size) -> Char { Char(u8('A' + trace)) }

// A column for each letter, from the left, as near to those wanted as the others allow. There are
// fewer if the display is too narrow for them all.
fn spread_out(wanted: [Int], columns: Size) -> List<Int> {
  var free = List<Int>.filled_by(columns, column => column), taken = List<Int>()
  for best in wanted {
    nearest = free.find_min_by(column => (column - best).abs()) else break
    taken.push(free.remove(nearest))
  }

  taken.sorted()
}

// Puts those traces' letters above them. Letters that crowd each other keep their traces' order.
fn draw_letters(edit frame: Frame, plot: Plot, night: Night, across: [Size], selected: Size?) {
  wanted =
    across.map(index => plot.dot_at(night.traces[index].signal.khz_at(F64(plot.now))) / dots_across)
  for at, column in spread_out(wanted, plot.columns) {
    index = across[at]
    is_selected = selected == index
    shade = ink_of(night.traces[index], night.now, is_selected).shades[2]
    style = Style { ..backdrop, color: :numbered(shade), bold: true, reverse: is_selected }
    frame.put(gutter_columns + column, 0, "{letter(index)}", style)
  }
}

fn draw_scales(edit frame: Frame, plot: Plot) {
  for tick in max(plot.oldest(), 0)..=plot.now {
    if tick % (10 * ticks_per_second) == 0 {
      frame.put(
        0,
        plot.row_of(tick),
        "{tick / ticks_per_second}".pad_start(gutter_columns - 1),
        scale_style,
      )
    }
  }

  bottom = frame.rows - 1
  frame.put(0, 0, "sec", scale_style)
  frame.put(0, bottom, "kHz " + "─".repeat(plot.columns), scale_style)
  for khz in [0, 10, 20, 30] {
    frame.put(gutter_columns + plot.dot_at(F64(khz)) / dots_across, bottom, "┴{khz}", scale_style)
  }
}

// Marks the rows in which the picked craft is due to be closest.
fn draw_pass_bar(edit frame: Frame, plot: Plot, seconds: Range) {
  style = Style { ..backdrop, color: :numbered(Ink.sketched.shades[2]) }
  for tick in plot.oldest()..=plot.now {
    if seconds.low * ticks_per_second <= tick <= seconds.high * ticks_per_second {
      frame.put(gutter_columns - 1, plot.row_of(tick), "▐", style)
    }
  }
}

// The display in play, where just the open traces have letters.
pub fn draw(edit frame: Frame, tonight: Night, selected: Size?, sketch: Sketch? = none) {
  draw_at(edit frame, tonight, tonight.now, tonight.open_by_frequency(), selected, sketch)
}

// A finished night's display at any moment, even one that its clock never reached.
pub fn draw_past(edit frame: Frame, logged: Night, moment: Int, selected: Size, sketch: Sketch) {
  on_air = logged.by_frequency(moment, trace => trace.signal.is_on_air(moment))
  draw_at(edit frame, logged, moment, on_air, selected, sketch)
}

// The dots, and which of them hide others, are as they were at that moment. Only the colors go by
// the night's own clock. `lettered` is in the order across the display.
fn draw_at(
  edit frame: Frame,
  night: Night,
  moment: Int,
  lettered: [Size],
  selected: Size?,
  sketch: Sketch?,
) {
  if frame.columns <= gutter_columns or frame.rows <= 2 { return }

  var plot = Plot.new(frame.columns - gutter_columns, frame.rows - 2, moment)
  plot.add_noise()
  for index, trace in night.traces {
    is_selected = selected == index
    plot.add_signal(trace.signal, Pen {
      ink: ink_of(trace, night.now, is_selected),
      lies_as_open: not is_selected and trace.was_open_at(moment),
    })
  }

  if sketch is some(shown) { plot.add_signal(shown.signal, Pen { ink: :sketched }) }

  for row in 0..frame.rows { frame.put(0, row, " ".repeat(frame.columns), backdrop) }
  for at, cell in plot.cells {
    if cell.dots != 0 {
      frame.put(
        gutter_columns + at % plot.columns,
        1 + at / plot.columns,
        "{cell.glyph()}",
        cell.style(),
      )
    }
  }

  draw_scales(edit frame, plot)
  if sketch?.pass_time is some(seconds) { draw_pass_bar(edit frame, plot, seconds) }
  draw_letters(edit frame, plot, night, lettered, selected)
}
