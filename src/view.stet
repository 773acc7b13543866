// The screen's layout. It also passes each key to keys.stet, and each beat to the clock.
import extra/term_ui as ui
import extra/tui { Style }
import ./app { App }
import ./catalog
import ./keys
import ./logbook { Logbook }
import ./logbook_view
import ./night { Night }
import ./reports
import ./signal { ticks_per_second }
import ./sky
import ./waterfall

const min_columns = 80
const min_rows = 24
const sidebar_columns = 35
const verdicts_shown = 4
const question_style = Style { bold: true, color: :yellow }

spec fn is_same_game(a: App, b: App) -> Bool {
  a.season == b.season and a.phase == b.phase and a.target == b.target and a.picked == b.picked
}

// This runs again after every key or timer, so the state only changes inside a handler.
pub fn show(edit state: App) {
  // No key, timer or resize changes a name that has been given, or backdates a new one, unless it
  // starts a new season. That takes an n while the player isn't listening, and keeps nothing.
  claim state.season.follows(old state.season)
    or (keys.press_n called
      and (old state).phase is not :listening
      and keys.is_next_season(state, old state))

  // The harm to rule out: one key ends the game, by quitting or by replacing its season.
  claim before ui.quit() { old state.question is some(:quit) }
  claim if (old state).has_season_to_lose() and old state.question is not some(:new_season) {
    state.season.follows(old state.season)
  }

  // The harm to rule out: a key or a tick in the logbook changes the game behind it.
  claim if old state.logbook is not none { is_same_game(state, old state) }

  ui.with_size((columns, rows) => {
    has_room = columns >= min_columns and rows >= min_rows

    // Unlike `intercept_keys`, this also gets keys that have no name. Each is passed on, so that
    // term_ui still sees Ctrl-C, Ctrl-L and Ctrl-Z.
    ui.on_event(event => {
      keys.handle(edit state, event, has_room)
      false
    })

    if not has_room { return too_small(state) }
    if state.logbook is some(book) { logbook_layout(state, book) } else { layout(state) }

    // The beat goes on through a pause, so that resuming doesn't put off the next tick. It's named
    // by the seed, so that a new season starts a beat of its own.
    if ui.every("clock {state.season.seed}", 1s / ticks_per_second) { state.tick() }
  })
}

table wording(question: app.Question) -> Str {
  :quit       => "Press q again to quit"
  :new_season => "Press n again for a new season"
}

// The question of quitting comes first, since the window may have room for nothing else. The other
// isn't shown, since n does nothing here.
fn too_small(state: App) {
  is_asking_to_quit = state.question is some(:quit)
  if is_asking_to_quit { ui.text(wording(:quit), style: question_style) }
  ui.text("Make the window at least {min_columns} by {min_rows}. The clock is stopped.")
  if not is_asking_to_quit { ui.text("Press q twice to quit.") }
}

fn layout(state: App) {
  season = state.season
  title_bar(
    "Name That Passing Satellite",
    season.night_number(),
    season.tonight.now,
    season.score(),
  )
  panes(
    () => main_pane(state),
    () => {
      catalog.show(state)
      ui.label("")
      if state.phase is :listening | :paused { selection(state) }
      catalog.describe_pick(state)
      if state.phase is :listening {
        ui.spacer()
        latest_verdicts(season.tonight)
      }
    },
  )

  line_of_keys(state, keys.help(state.phase, state.can_open_logbook()))
}

// The display has the same size as in play, or a trace would have other dots.
fn logbook_layout(state: App, book: Logbook) {
  title_bar("Logbook", book.page + 1, book.moment, state.season.score())
  panes(() => logbook_view.display(book), () => logbook_view.sidebar(book))
  line_of_keys(state, keys.logbook_help)
}

fn title_bar(title: Str, night_number: Int, tick: Int, score: Int) {
  ui.row(() => {
    ui.label(" {title}", style: Style { bold: true, color: :cyan })
    ui.spacer()
    ui.label("Night {night_number} of {sky.nights.size}   ")
    ui.label("{tick / ticks_per_second} s   ".pad_start(8))
    ui.label("Score {score}".pad_end(13), style: Style { bold: true })
  })
}

fn panes(left: fn(), sidebar: fn()) {
  ui.row(height: :fill, gap: 1, () => {
    ui.column(width: :fill, left)
    ui.column(width: :fixed(sidebar_columns), sidebar)
  })
}

fn line_of_keys(state: App, help: Str) {
  if state.question is some(question) {
    ui.label(" {wording(question)}", style: question_style)
  } else {
    ui.label(" {help}", style: Style { dim: true })
  }
}

// The display is covered in a pause, or a trace could be studied for free.
fn main_pane(state: App) {
  season = state.season
  match state.phase {
    :listening => ui.canvas(
      (edit frame) => waterfall.draw(edit frame, season.tonight, state.selected(), state.sketch())
    )
    :before_night | :paused => page(() => reports.briefing(season))
    :night_over => page(() => reports.night_over(season))
    :season_over => page(() => {
      reports.night_over(season)
      reports.season_over(season)
    })
  }
}

fn page(contents: fn()) {
  ui.panel("", height: :fill, padding: (1, 0), border_style: Style { dim: true }, contents)
}

fn selection(state: App) {
  tonight = state.season.tonight
  index = state.selected() else return ui.label("No trace is selected", style: Style { dim: true })
  trace = tonight.traces[index]
  ui.label(
    "Trace {waterfall.letter(index)}, since {trace.signal.rise / ticks_per_second} s, worth {trace.worth_at(tonight.now)}",
    style: Style { bold: true, color: :yellow },
  )
}

// The traces that were settled most recently, from the latest.
fn latest_verdicts(tonight: Night) {
  settled = tonight.traces_where(trace => trace.is_settled(tonight.now))
  latest = settled.sorted_by(
    index => -(tonight.traces[index].call?.at else tonight.traces[index].signal.set)
  )
  for index in latest.first_items(verdicts_shown) { reports.verdict(index, tonight) }
}
