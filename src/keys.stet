// What each key does, and the line of keys that tells the player so.
import extra/term_ui as ui
import extra/tui
import ./app { App }
import ./catalog
import ./choice { Choice }
import ./waterfall

const ticks_to_skip = 4
const trace_keys = 11  // a to k, however few traces tonight has

// It's just what main would start with, given the next seed.
pub spec fn is_next_season(now: App, before: App) -> Bool {
  now == App.new(if before.season.seed == Int.max_value() { 0 } else { before.season.seed + 1 })
}

// Every key and paste comes here, once. `has_room` is false in a window that's too small, where
// only q has a job.
pub fn handle(edit state: App, event: tui.Event, has_room: Bool) {
  // It quits just at a q that answers the question, and only a q leaves that question standing.
  spec was_q = event == :key(:char('q'), :plain) or event == :key(:char('Q'), :plain)
  spec was_asking_to_quit = old state.question is some(:quit)
  claim (ui.quit called) == (was_q and was_asking_to_quit)
  claim if event is :key(..) { (state.question is some(:quit)) == was_q }
  claim if was_q and not was_asking_to_quit { state.phase is not :listening }

  // Only an n starts a new season, or leaves the question of one standing.
  spec was_n = event == :key(:char('n'), :plain) or event == :key(:char('N'), :plain)
  claim (press_n called) == was_n
  claim if not was_n { state.season.follows(old state.season) }
  claim if event is :key(..) and not was_n { state.question is not some(:new_season) }

  match event {
    :key(:char('q' | 'Q'), :plain) => press_q(edit state)
    :key(:char('n' | 'N'), :plain) => press_n(edit state, has_room)
    :key(key, :plain) if has_room => {
      state.withdraw_question()
      if state.logbook is none {
        press_in_game(edit state, key)
      } else {
        press_in_logbook(edit state, key)
      }
    }
    :key(..) | :unknown(_) | :paste(_) => state.withdraw_question()
    else => {}
  }
}

fn press_q(edit state: App) {
  if state.question is some(:quit) { ui.quit() } else { state.ask(:quit) }
}

fn press_n(edit state: App, has_room: Bool) {
  // It keeps the season, or else starts the next one afresh while the player isn't listening.
  claim state.season == old state.season
    or (old state.phase is not :listening and is_next_season(state, old state))

  // The harm to rule out: one n takes away a season that has begun.
  claim if (old state).has_season_to_lose() and old state.question is not some(:new_season) {
    state.season == old state.season
  }

  // Its own question stands until an n answers it.
  claim if old state.question is some(:new_season) {
    state == old state or is_next_season(state, old state)
  }

  is_answer = state.question is some(:new_season)
  if not has_room or state.logbook is not none or state.phase is :listening {
    // It has no job here, so like any other key it only withdraws the question of quitting.
    if state.question is some(:quit) { state.withdraw_question() }
  } else if is_answer or not state.has_season_begun() {
    state = state.next_season()
  } else {
    state.ask(:new_season)
  }
}

fn press_in_game(edit state: App, key: tui.Key) {
  proved require state.logbook is none

  claim state.season.follows(old state.season)

  match key {
    :char(' ') => state.proceed()
    :char('l' | 'L') => state.open_logbook()
    :char('.') => for _ in 0..ticks_to_skip { state.tick() }
    :enter => state.commit()
    else => if choice_of(key) is some(choice) { choose(edit state, choice) }
  }
}

// A name can be looked up on any screen, but a trace can only be selected during its night.
fn choose(edit state: App, choice: Choice) {
  is_during_night = state.phase is :listening | :paused
  match choice {
    :select(trace) => if is_during_night { state.select(trace) }
    :move_selection(direction) => if is_during_night { state.move_selection(direction) }
    :pick(name) => state.pick(name)
    :move_pick(direction) => state.move_pick(direction)
  }
}

fn press_in_logbook(edit state: App, key: tui.Key) {
  match key {
    :char(' ' | 'l' | 'L') | :escape => state.close_logbook()
    :char(',') => state.browse(:wind(:back))
    :char('.') => state.browse(:wind(:forward))
    :enter => state.browse(:wind_to_call)
    :char('[') => state.browse(:turn_page(:back))
    :char(']') => state.browse(:turn_page(:forward))
    else => if choice_of(key) is some(choice) { state.browse(:choose(choice)) }
  }
}

fn choice_of(key: tui.Key) -> Choice? {
  match key {
    :left => :move_selection(:back)
    :right => :move_selection(:forward)
    :up => :move_pick(:back)
    :down => :move_pick(:forward)
    :char(typed) => {
      for trace in 0..trace_keys {
        if waterfall.letter(trace) == typed.upper_ascii() { return :select(trace) }
      }

      :pick(try catalog.keyed_names.first_where(name => catalog.key_of(name) == typed))
    }
    else => none
  }
}

pub table help(phase: app.Phase, can_open_logbook: Bool) -> Str {
  :before_night | false => "Space listen   0-9 ↑↓ look up a name   n new season   q quit"
  :before_night | true  => "Space listen   0-9 ↑↓ look up a name   l logbook   n new season   q quit"
  :listening    | _     => "a-k ←→ trace   0-9 ↑↓ name   Enter commit   . skip 2 s   Space pause"
  :paused       | _     => "Space listen   a-k ←→ trace   0-9 ↑↓ name   n new season   q quit"
  :night_over   | _     => "Space next night   l logbook   n new season   q quit"
  :season_over  | _     => "l logbook   n new season   q quit"
}

pub const logbook_help =
  "a-k ←→ trace  0-9 ↑↓ name  , . wind  Enter as named  [ ] night  l close  q quit"
