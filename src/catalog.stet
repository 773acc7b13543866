// The list of names that the player can give, with what's predicted of each craft.
import extra/term_ui as ui
import extra/tui { Style }
import ./app { App }
import ./estimate { Range }
import ./night { Name, Night }
import ./schedule { Prediction }
import ./signal { Motion }

// Every name that has a digit, whether or not it's in tonight's catalog.
pub const keyed_names = List.filled_by(9, craft => Name.craft(craft)) + [Name.ground]

pub fn key_of(name: Name) -> Char {
  match name {
    :craft(craft) => Char(u8('1' + craft))
    :ground => '0'
  }
}

pub fn title_of(name: Name, night: Night) -> Text {
  match name {
    :craft(craft) => night.schedule.passes[craft].craft.name
    :ground => "Ground"
  }
}

fn span(range: Range) -> Text { "{range.low}-{range.high}" }

// The slowest tumbler's range can end at 10.0, which would be too wide for its column.
fn tenths(value: Int) -> Text {
  if value == 100 { "10" } else { "{value / 10}.{value % 10}" }
}

fn columns(closest: Str, height: Str, tumble: Str) -> Text {
  "{closest.pad_start(7)} {height.pad_start(9)} {tumble.pad_start(7)}"
}

pub fn features(line: Prediction) -> Text {
  tumble = if line.tumble is some(range) {
    "{tenths(range.low)}-{tenths(range.high)}"
  } else {
    "steady"
  }

  columns(span(line.closest), span(line.height), tumble)
}

pub fn true_features(motion: Motion) -> Text {
  tumble = if motion.tumble is some(period) { "{tenths(period)} s" } else { "steady" }
  columns("{motion.closest} s", "{motion.height} km", tumble)
}

// A craft is dimmed once its trace has been named or has set, since the player is told it then.
fn is_accounted_for(name: Name, tonight: Night) -> Bool {
  // The harm to rule out: the dimming gives away a trace that can still be named.
  claim every trace in tonight.traces {
    if trace.source == name and trace.call is none and tonight.now < trace.signal.set { not result }
  }

  name is not :ground
    and tonight.traces.any(trace => trace.source == name and trace.is_settled(tonight.now))
}

pub fn list(night: Night, prediction: fn(Size) -> Prediction, style_of: fn(Name) -> Style) {
  ui.label("  Craft    Pass s Height km  Fade s", style: Style { underline: true })
  for name in night.names() {
    details = match name {
      :craft(craft) => features(prediction(craft))
      :ground => "interference, straight"
    }

    ui.label("{key_of(name)} {title_of(name, night).pad_end(7)} {details}", style: style_of(name))
  }
}

// Tonight's catalog, as it stands.
pub fn show(state: App) {
  tonight = state.season.tonight
  list(
    tonight,
    craft => state.season.prediction(craft),
    name => Style { reverse: state.picked == name, dim: is_accounted_for(name, tonight) },
  )
}

table bend_in_words(height: Int) -> Str {
  ..=619     => "Low: runs straight, bends sharply"
  620..=1149 => "Middling: bends in a smooth S"
  else       => "High: leans in a long, slow slide"
}

fn tumble_in_words(tumble: Range?) -> Text {
  if tumble is some(range) { "Fades about every {tenths(range.middle())} s" } else { "Never fades" }
}

// The seconds between which the craft's trace should appear.
fn rise_time(line: Prediction) -> Range {
  Range {
    low: max(line.closest.low - signal.seconds_in_view(line.height.high), 0),
    high: line.closest.high - signal.seconds_in_view(line.height.low),
  }
}

// The catalog never lies about when a craft appears, unless that's before the clock starts.
pub proof fn appears_when_predicted(tonight: Night, index: Size, craft: Size, fixes: Size) {
  require index < tonight.traces.size and tonight.traces[index].source == :craft(craft)
  require tonight.traces[index].signal.rise >= 0

  spec seconds = rise_time(tonight.schedule.passes[craft].prediction(fixes))
  claim seconds.low * 2 <= tonight.traces[index].signal.rise <= seconds.high * 2
}

// Says what to look for, in the color of the sketch.
pub fn describe(name: Name, night: Night, predicted: Prediction?) {
  title = title_of(name, night)
  style = Style { color: :magenta }
  line = predicted else return ui.text(
    "{title} stays straight and never fades. It may come at any time.",
    style: style,
  )
  ui.label("{title} should appear at {span(rise_time(line))} s", style: style)
  ui.label(bend_in_words(line.height.middle()), style: style)
  ui.label(tumble_in_words(line.tumble), style: style)
}

pub fn describe_pick(state: App) {
  describe(state.picked else return, state.season.tonight, state.picked_prediction())
}
