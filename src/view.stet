// What each key does, and the beat that moves the game along.
import colors { ColorSupport }
import extra/term_ui as ui
import extra/tui { Key }
import ./app { App }
import ./chase { Command, tick_time }
import ./menu_screen { draw_menu }
import ./play_screen { draw_play }
import ./records { is_no_worse }

const ticks_per_frame = 3

table command_for(key: Key) -> Command? {
  :char('a') => :throw_or_let_go(:left)
  :char('d') => :throw_or_let_go(:right)
  :char('w') => :reel_in
  :char('s') => :pay_out
  :char(' ') => :hop
  :left      => :lean(:backward)
  :right     => :lean(:forward)
  :up        => :aim_farther
  :down      => :aim_nearer
  else       => none
}

fn press_in_menu(edit app: App, key: Key) {
  match key {
    :up | :char('w') => app.select(-1)
    :down | :char('s') => app.select(1)
    :enter | :char(' ') => app.start(:real)
    :char('t') => app.start(:practice)
    else => {}
  }
}

fn press_in_room(edit app: App, key: Key) {
  match key {
    :escape => app.show_menu()
    :char('r') => app.retry()
    :char('p') => app.toggle_pause()
    :enter => app.carry_on()
    else => if command_for(key) is some(command) { app.obey(command) }
  }
}

// Q is next to A and W, so a slip of the finger in a room only pauses.
fn press(edit app: App, key: Key) {
  // No key changes the records.
  claim identical(app.records, old app.records)

  // In the menu, T only starts a practice, and Enter and Space only a real chase. From then on, no
  // key turns one into the other, and T does nothing.
  claim if app.attempt is some(now) {
    match old app.attempt {
      none => now.chase.mode() == if key is :char('t') { :practice } else { :real }
      some(was) => now.chase.mode() == was.chase.mode()
    }
  }

  claim if old app.attempt is not none and key is :char('t') { identical(app, old app) }

  if key is :char('q') {
    if app.is_moving() { app.toggle_pause() } else { ui.quit() }
  } else if app.attempt is none {
    press_in_menu(edit app, key)
  } else {
    press_in_room(edit app, key)
  }
}

// `is_stalled` means that the terminal hasn't yet taken the last frame, and `save_error` says why
// the records aren't saved.
pub fn show(
  edit app: App,
  palette: ColorSupport = :true_color,
  is_stalled: Bool = false,
  save_error: Str? = none,
) {
  claim is_no_worse(old app.records, app.records)

  // The game waits for the terminal, and never makes up the time.
  claim if is_stalled { App.tick never called }

  ui.intercept_keys(event => {
    :key(key, :plain) = event else return false

    // The keys still work with Caps Lock on.
    press(edit app, if key is :char(letter) { :char(letter.lower_ascii()) } else { key })
    true
  })

  if app.is_moving() and ui.every("frame", tick_time * ticks_per_frame) and not is_stalled {
    for _ in 0..ticks_per_frame { app.tick() }
  }

  ui.canvas((edit frame) => match app.attempt {
    some(attempt) =>
      draw_play(edit frame, attempt, app.selected, app.next_room(), palette, save_error)
    none => draw_menu(edit frame, app, save_error)
  })
}
