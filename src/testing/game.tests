// Plays the game by its keys. A Session runs the view with no terminal.
import extra/term_ui as ui
import ../app { App }
import ../catalog
import ../view
import ./screen { Screen, text_of }

// What a terminal sends for these keys.
pub const escape = "\x1b"
pub const up = "\x1b[A"
pub const down = "\x1b[B"
pub const right = "\x1b[C"
pub const left = "\x1b[D"

pub data Game { state: App, session: ui.Session, screen: Text = "" }

pub fn Game.of(take state: App) -> Game {
  var game = Game { state, session: ui.Session.new((80, 24)) }
  game.press("")
  game
}

pub fn Game.new(seed: Int) -> Game { Game.of(App.new(seed)) }

pub fn Game.press(edit self, keys: Str) {
  @session.send_keys(keys)
  frame =
    @session.render((edit provider) => with ui.View = edit provider { view.show(edit @state) })
  @screen = frame.text()
}

pub fn Game.wait(edit self, ticks: Int) {
  for _ in 0..ticks {
    @session.advance(500ms)
    @press("")
  }
}

pub fn Game.right_key(self, trace: Size) -> Char {
  catalog.key_of(@state.season.tonight.traces[trace].source)
}

pub fn Game.wait_until(edit self, second: Int) { @wait(second * 2 - @state.season.tonight.now) }

pub fn Game.let_night_run(edit self) {
  @press(" ")
  while @state.phase is :listening { @press(".") }
}

pub fn Game.let_season_run(edit self) {
  @let_night_run()
  while @state.phase is :night_over {
    @press(" ")
    @let_night_run()
  }
}

pub fn Game.shown(self) -> Screen { Screen.of(@state) }

pub fn Game.keys_listed(self) -> Text { text_of(@shown().rows[23]) }

pub fn Game.ignores(self, keys: Str) -> Bool {
  var after = Game.of(@state)
  after.press(keys)
  after.state == @state and after.screen == @screen
}
