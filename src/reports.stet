// What takes the display's place before a night, in a pause, and afterward.
import extra/term_ui as ui
import extra/tui { Style }
import ./catalog
import ./night { Night, Trace }
import ./season { Season }
import ./waterfall

const heading = Style { bold: true }
const example = Style { color: :cyan }

const examples: List<Text> = [
  " ⡇         ⠘⡄        ⠣            ⡇",
  " ⢣          ⠘⡄        ⢠           ⡇",
  "  ⠉⠒⠒⠤⢄⡀     ⠈⢢        ⠁          ⡇",
  "       ⠈⢆      ⠱⡀       ⠈⠆        ⡇",
  "        ⢸       ⠱⡀        ⢄       ⡇",
]

pub fn briefing(season: Season) {
  ui.label("Night {season.night_number()}: press Space to listen", style: heading)
  ui.label("")
  ui.text(
    "Traces creep down from the top. A craft slides left as it passes, fastest at its pass time. It appears 19 to 28 s before."
  )
  ui.label("")
  for line in examples { ui.label(line, style: example) }
  ui.label("    low     high    tumbling   ground")
  ui.label("")
  ui.text(
    "Select a trace, pick a name to see it sketched, and press Enter. You get one try. A right name tightens that craft's predictions, and sooner earns more."
  )
  ui.label("A wrong name costs {night.wrong_name_cost} points.")
  ui.label("Leaving a trace unnamed is free.")
  ui.label("One craft in the catalog keeps silent.")
}

// One line on what a settled trace was, and what the player made of it.
pub fn verdict(index: Size, night: Night) {
  trace = night.traces[index]
  start = "{waterfall.letter(index)} {catalog.title_of(trace.source, night).pad_end(8)}"
  match trace.call {
    none => ui.label("{start} set without a name", style: Style { dim: true })
    some(_) if trace.is_named_right() =>
      ui.label("{start} right, +{trace.points()}", style: Style { color: :green })
    some(call) => ui.label(
      "{start} {trace.points()}: you said {catalog.title_of(call.name, night)}",
      style: Style { color: :red },
    )
  }
}

pub fn silence(night: Night) {
  craft = night.silent_craft() else panic("one candidate keeps silent each night")
  ui.label("{catalog.title_of(:craft(craft), night)} kept silent")
}

fn count_right(traces: [Trace]) -> Int { traces.count(trace => trace.is_named_right()) }

fn tally(traces: [Trace]) -> Text { "{count_right(traces)} of {traces.size} right" }

pub fn night_over(season: Season) {
  tonight = season.tonight
  ui.label(
    "Night {season.night_number()}: {tally(tonight.traces)}, {tonight.score()} points",
    style: heading,
  )
  ui.label("")
  for index in 0..tonight.traces.size { verdict(index, tonight) }
  silence(tonight)
  ui.label("")
}

table rank_at(percent_of_best: Int) -> Str {
  ..=19   => "Static Collector"
  20..=39 => "Backyard Listener"
  40..=69 => "Night Watcher"
  70..=79 => "Doppler Reader"
  else    => "Keeper of the Catalog"
}

fn rank(score: Int, trace_count: Size) -> Str {
  rank_at(score * 100 / (trace_count * night.best_points))
}

pub fn season_over(season: Season) {
  traces = season.past.flat_map(past => copy past.traces) + season.tonight.traces
  ui.label("The season: {tally(traces)}, {season.score()} points", style: heading)
  ui.label("Your rank: {rank(season.score(), traces.size)}", style: Style {
    bold: true,
    color: :yellow,
  })

  ui.label("")
  ui.text("To hear it again, use --seed {season.seed}")
}
