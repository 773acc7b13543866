// What the player should be told of a trace, worked out apart from the game's own reports.
import ../night { Name, Night, Trace }
import ../waterfall

pub fn points_of(trace: Trace) -> Int {
  call = trace.call else return 0
  if call.name == trace.source { 300 + trace.signal.rise - call.at } else { -300 }
}

pub fn title_of(name: Name, night: Night) -> Text {
  if name is :craft(craft) { night.schedule.passes[craft].craft.name } else { "Ground" }
}

pub fn verdict_of(index: Size, night: Night) -> Text {
  trace = night.traces[index]
  outcome = match trace.call {
    none => "set without a name"
    some(call) if call.name == trace.source => "right, +{points_of(trace)}"
    some(call) => "-300: you said {title_of(call.name, night)}"
  }

  "{waterfall.letter(index)} {title_of(trace.source, night).pad_end(8)} {outcome}"
}
