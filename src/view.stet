// What each key does, and the beat that moves the game along.
import extra/term_ui as ui
import extra/tui { Key }
import ./app { App }
import ./chase { Command, tick_time }
import ./play_screen { draw_play }

const ticks_per_frame = 3

table command_for(key: Key) -> Command? {
  :char('a') => :throw_or_let_go(:left)
  :char('d') => :throw_or_let_go(:right)
  :char('w') => :reel_in
  :char('s') => :pay_out
  :char(' ') => :hop
  :left      => :lean(:backward)
  :right     => :lean(:forward)
  :up        => :aim_farther
  :down      => :aim_nearer
  else       => none
}

fn press(edit app: App, key: Key) {
  match key {
    :char('q') => ui.quit()
    :char('r') => app.restart()
    :char('p') => app.toggle_pause()
    :enter => if app.chase.is_over() { app.restart() }
    else => if command_for(key) is some(command) { app.obey(command) }
  }
}

pub fn show(edit app: App) {
  ui.intercept_keys(event => {
    :key(key, :plain) = event else return false

    // The keys still work with Caps Lock on.
    press(edit app, if key is :char(letter) { :char(letter.lower_ascii()) } else { key })
    true
  })

  if app.is_moving() and ui.every("frame", tick_time * ticks_per_frame) {
    for _ in 0..ticks_per_frame { app.tick() }
  }

  ui.canvas((edit frame) => draw_play(edit frame, app))
}
