// The list of names that the player can give, with what's predicted of each craft.
import extra/term_ui as ui
import extra/tui { Style }
import ./app { App }
import ./estimate { Range }
import ./night { Name, Night }
import ./schedule { Prediction }

pub fn key_of(name: Name) -> Char {
  match name {
    :craft(craft) => Char(u8('1' + craft))
    :ground => '0'
  }
}

pub fn title_of(name: Name, tonight: Night) -> Text {
  match name {
    :craft(craft) => tonight.schedule.passes[craft].craft.name
    :ground => "Ground"
  }
}

fn span(range: Range) -> Text { "{range.low}-{range.high}" }

fn tenths(value: Int) -> Text { "{value / 10}.{value % 10}" }

pub fn features(line: Prediction) -> Text {
  tumble = if line.tumble is some(range) {
    "{tenths(range.low)}-{tenths(range.high)}"
  } else {
    "steady"
  }

  "{span(line.closest).pad_start(7)} {span(line.height).pad_start(9)} {tumble.pad_start(7)}"
}

// A craft is dimmed once its trace has been named or has set, since the player is told it then.
fn is_accounted_for(name: Name, tonight: Night) -> Bool {
  name is not :ground
    and tonight.traces.any(trace => trace.source == name and trace.is_settled(tonight.now))
}

pub fn show(state: App) {
  tonight = state.season.tonight
  ui.label("  Craft    Pass s Height km  Fade s", style: Style { underline: true })
  for name in state.names() {
    details = match name {
      :craft(craft) => features(state.season.prediction(craft))
      :ground => "interference, straight"
    }

    style = Style { reverse: state.picked == name, dim: is_accounted_for(name, tonight) }
    ui.label("{key_of(name)} {title_of(name, tonight).pad_end(7)} {details}", style: style)
  }
}
