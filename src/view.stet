// The screen's layout, and what each key does.
import extra/term_ui as ui
import extra/tui { Style }
import ./app { App }
import ./catalog
import ./logbook { Logbook }
import ./logbook_view
import ./night { Night }
import ./reports
import ./signal { ticks_per_second }
import ./sky
import ./waterfall

const min_columns = 80
const min_rows = 24
const sidebar_columns = 35
const verdicts_shown = 4
const ticks_to_skip = 4
const trace_keys = 11  // a to k, however few traces tonight has
const question_style = Style { bold: true, color: :yellow }

spec fn is_same_game(a: App, b: App) -> Bool {
  a.season == b.season
    and a.has_started == b.has_started
    and a.is_paused == b.is_paused
    and a.chosen == b.chosen
    and a.picked == b.picked
}

// It's just what main would start with, given the next seed.
spec fn is_next_season(now: App, before: App) -> Bool {
  now == App.new(if before.season.seed == Int.max_value() { 0 } else { before.season.seed + 1 })
}

// This runs again after every key or timer, so the state only changes inside a handler.
pub fn show(edit state: App) {
  // No key, timer or resize changes a name that has been given, or backdates a new one, unless it
  // starts a new season. That takes an n while the player isn't listening, and keeps nothing.
  claim state.season.follows(old state.season)
    or (is_letter_pressed('N') returned true
      and (old state).phase() is not :listening
      and is_next_season(state, old state))

  // The harm to rule out: one key ends the game, by quitting or by replacing its season.
  claim before ui.quit() { old state.question is some(:quit) }
  claim if (old state).has_season_to_lose() and old state.question is not some(:new_season) {
    state.season.follows(old state.season)
  }

  // The harm to rule out: a key or a tick in the logbook changes the game behind it.
  claim if old state.logbook is not none { is_same_game(state, old state) }

  // This comes before any shortcut. Unlike `intercept_keys`, it also gets keys that have no name.
  ui.on_event(event => handle_questions(edit state, event))
  ui.with_size((columns, rows) => {
    if columns < min_columns or rows < min_rows {
      too_small(state)
    } else {
      if state.logbook is some(book) { logbook_layout(state, book) } else { layout(state) }
      handle_input(edit state)
    }
  })
}

// Returns false for a key that goes on to its usual job.
fn handle_questions(edit state: App, event: tui.Event) -> Bool {
  // It quits just at a q that answers the question, and only a q leaves that question standing.
  spec was_q = event == :key(:char('q'), :plain) or event == :key(:char('Q'), :plain)
  spec was_asking_to_quit = old state.question is some(:quit)
  claim (ui.quit called) == (was_q and was_asking_to_quit)
  claim if event is :key(..) { (state.question is some(:quit)) == was_q and result == was_q }
  claim if was_q and not was_asking_to_quit { state.phase() is not :listening }

  // Only an n leaves the question of a new season standing.
  spec was_n = event == :key(:char('n'), :plain) or event == :key(:char('N'), :plain)
  claim if event is :key(..) {
    (state.question is some(:new_season)) == (was_n and old state.question is some(:new_season))
  }

  match event {
    :key(:char('q' | 'Q'), :plain) => {
      if state.question is some(:quit) { ui.quit() } else { state.ask(:quit) }
      return true
    }
    :key(:char('n' | 'N'), :plain) if state.question is some(:new_season) => {}
    :key(..) | :unknown(_) | :paste(_) => state.withdraw_question()
    else => {}
  }

  false
}

fn handle_input(edit state: App) {
  claim if (old state).has_season_to_lose() and old state.question is not some(:new_season) {
    state.season.follows(old state.season)
  }

  if state.logbook is none and state.phase() is not :listening and is_letter_pressed('N') {
    if state.has_season_begun() and state.question is not some(:new_season) {
      state.ask(:new_season)
    } else {
      state = state.next_season()
    }

    return
  }

  // The beat goes on through a pause, so that resuming doesn't put off the next tick. It's named
  // by the seed, so that a new season starts a beat of its own.
  if ui.every("clock {state.season.seed}", 1s / ticks_per_second) { state.tick() }

  if state.logbook is none { handle_game_keys(edit state) } else { handle_logbook_keys(edit state) }
}

fn is_letter_pressed(capital: Char) -> Bool {
  ui.is_pressed(:char(capital.lower_ascii())) or ui.is_pressed(:char(capital))
}

fn pressed_action(book: Logbook) -> logbook.Action? {
  for trace in 0..book.night().traces.size {
    if is_letter_pressed(waterfall.letter(trace)) { return :select(trace) }
  }

  for name in book.night().names() {
    if ui.is_pressed(:char(catalog.key_of(name))) { return :pick(name) }
  }

  if ui.is_pressed(:left) { return :move_selection(:back) }
  if ui.is_pressed(:right) { return :move_selection(:forward) }
  if ui.is_pressed(:up) { return :move_pick(:back) }
  if ui.is_pressed(:down) { return :move_pick(:forward) }
  if ui.is_pressed(:char(',')) { return :wind(:back) }
  if ui.is_pressed(:char('.')) { return :wind(:forward) }
  if ui.is_pressed(:enter) { return :wind_to_call }
  if ui.is_pressed(:char('[')) { return :turn_page(:back) }
  if ui.is_pressed(:char(']')) { return :turn_page(:forward) }
  none
}

fn handle_logbook_keys(edit state: App) {
  if is_letter_pressed('L') or ui.is_pressed(:escape) or ui.is_pressed(:char(' ')) {
    state.close_logbook()
  } else if pressed_action(state.logbook else return) is some(action) {
    state.browse(action)
  }
}

fn handle_game_keys(edit state: App) {
  proved require state.logbook is none

  claim state.season.follows(old state.season)

  if state.phase() is :listening {
    if ui.is_pressed(:char('.')) {
      for _ in 0..ticks_to_skip { state.tick() }
    }

    if ui.is_pressed(:enter) { state.commit() }
  }

  if state.phase() is :listening | :paused {
    for trace in 0..trace_keys {
      if is_letter_pressed(waterfall.letter(trace)) { state.select(trace) }
    }

    if ui.is_pressed(:left) { state.move_selection(:back) }
    if ui.is_pressed(:right) { state.move_selection(:forward) }
  }

  for name in catalog.keyed_names {
    if ui.is_pressed(:char(catalog.key_of(name))) { state.pick(name) }
  }

  if ui.is_pressed(:up) { state.move_pick(:back) }
  if ui.is_pressed(:down) { state.move_pick(:forward) }
  if ui.is_pressed(:char(' ')) { state.proceed() }
  if is_letter_pressed('L') { state.open_logbook() }
}

table key_help(phase: app.Phase, can_open_logbook: Bool) -> Str {
  :before_night | false => "Space listen   0-9 ↑↓ look up a name   n new season   q quit"
  :before_night | true  => "Space listen   0-9 ↑↓ look up a name   l logbook   n new season   q quit"
  :listening    | _     => "a-k ←→ trace   0-9 ↑↓ name   Enter commit   . skip 2 s   Space pause"
  :paused       | _     => "Space listen   a-k ←→ trace   0-9 ↑↓ name   n new season   q quit"
  :night_over   | _     => "Space next night   l logbook   n new season   q quit"
  :season_over  | _     => "l logbook   n new season   q quit"
}

const logbook_key_help =
  "a-k ←→ trace  0-9 ↑↓ name  , . wind  Enter as named  [ ] night  l close  q quit"

table wording(question: app.Question) -> Str {
  :quit       => "Press q again to quit"
  :new_season => "Press n again for a new season"
}

// The question of quitting comes first, since the window may have room for nothing else. The other
// isn't shown, since n does nothing here.
fn too_small(state: App) {
  is_asking_to_quit = state.question is some(:quit)
  if is_asking_to_quit { ui.text(wording(:quit), style: question_style) }
  ui.text("Make the window at least {min_columns} by {min_rows}. The clock is stopped.")
  if not is_asking_to_quit { ui.text("Press q twice to quit.") }
}

fn layout(state: App) {
  season = state.season
  title_bar(
    "Name That Passing Satellite",
    season.night_number(),
    season.tonight.now,
    season.score(),
  )
  panes(
    () => main_pane(state),
    () => {
      catalog.show(state)
      ui.label("")
      if state.phase() is :listening | :paused { selection(state) }
      catalog.describe_pick(state)
      if state.phase() is :listening {
        ui.spacer()
        latest_verdicts(season.tonight)
      }
    },
  )

  line_of_keys(state, key_help(state.phase(), state.can_open_logbook()))
}

// The display has the same size as in play, or a trace would have other dots.
fn logbook_layout(state: App, book: Logbook) {
  title_bar("Logbook", book.page + 1, book.moment, state.season.score())
  panes(() => logbook_view.display(book), () => logbook_view.sidebar(book))
  line_of_keys(state, logbook_key_help)
}

fn title_bar(title: Str, night_number: Int, tick: Int, score: Int) {
  ui.row(() => {
    ui.label(" {title}", style: Style { bold: true, color: :cyan })
    ui.spacer()
    ui.label("Night {night_number} of {sky.nights.size}   ")
    ui.label("{tick / ticks_per_second} s   ".pad_start(8))
    ui.label("Score {score}".pad_end(13), style: Style { bold: true })
  })
}

fn panes(left: fn(), sidebar: fn()) {
  ui.row(height: :fill, gap: 1, () => {
    ui.column(width: :fill, left)
    ui.column(width: :fixed(sidebar_columns), sidebar)
  })
}

fn line_of_keys(state: App, help: Str) {
  if state.question is some(question) {
    ui.label(" {wording(question)}", style: question_style)
  } else {
    ui.label(" {help}", style: Style { dim: true })
  }
}

// The display is covered in a pause, or a trace could be studied for free.
fn main_pane(state: App) {
  season = state.season
  match state.phase() {
    :listening => ui.canvas(
      (edit frame) => waterfall.draw(edit frame, season.tonight, state.selected(), state.likeness())
    )
    :before_night | :paused => page(() => reports.briefing(season))
    :night_over => page(() => reports.night_over(season))
    :season_over => page(() => {
      reports.night_over(season)
      reports.season_over(season)
    })
  }
}

fn page(contents: fn()) {
  ui.panel("", height: :fill, padding: (1, 0), border_style: Style { dim: true }, contents)
}

fn selection(state: App) {
  tonight = state.season.tonight
  index = state.selected() else return ui.label("No trace is selected", style: Style { dim: true })
  trace = tonight.traces[index]
  ui.label(
    "Trace {waterfall.letter(index)}, since {trace.signal.rise / ticks_per_second} s, worth {trace.worth_at(tonight.now)}",
    style: Style { bold: true, color: :yellow },
  )
}

// The traces that were settled most recently, from the latest.
fn latest_verdicts(tonight: Night) {
  settled = tonight.traces_where(trace => trace.is_settled(tonight.now))
  latest = settled.sorted_by(
    index => -(tonight.traces[index].call?.at else tonight.traces[index].signal.set)
  )
  for index in latest.first_items(verdicts_shown) { reports.verdict(index, tonight) }
}
