// Plays the game by its keys and reads its screen. A Session runs the view with no terminal.
import extra/term_ui as ui
import extra/tui { Frame }
import ../app { App }
import ../chase { Chase, Command }
import ../geometry { pixel }
import ../house
import ../records { Records }
import ../view
import ./rooms { number_of }
import ./routes { down, keys_of, left, right, up }
import ./steady_player

// The keys, as README.md gives them.
pub table keys_for(command: Command) -> Str {
  :throw_or_let_go(:left)  => "a"
  :throw_or_let_go(:right) => "d"
  :reel_in                 => "w"
  :pay_out                 => "s"
  :lean(:backward)         => left
  :lean(:forward)          => right
  :lean(:upright)          => ""
  :aim_farther             => up
  :aim_nearer              => down
  :hop                     => " "
}

pub data Player {
  app: App = App.new(Records.new()),
  session: ui.Session = ui.Session.new((80, 24)),
  save_error: Text? = none,
}

fn Player.frame(edit self) -> Frame {
  @session.render((edit provider) => with ui.View = edit provider {
    view.show(edit @app, save_error: @save_error)
  })
}

pub fn Player.screen(edit self) -> Text { @frame().text() }

pub fn Player.highlighted(edit self) -> Text { ui.highlighted_text(@frame()) }

pub fn Player.chase(self) -> Chase { @app.attempt?.chase else panic("no room is showing") }

// Lets some frames of 0.03 s go by. This and the methods below return the screen.
pub fn Player.wait(edit self, frames: Int) -> Text {
  for _ in 0..frames {
    _ = @frame()
    @session.advance(30ms)
  }

  @screen()
}

// Types the keys all at once, and then waits.
pub fn Player.press(edit self, keys: Str, frames: Int = 0) -> Text {
  @session.send_keys(keys)
  @wait(frames)
}

// Moves the menu's selection down to this room, and presses a key there.
fn Player.choose(edit self, room: Str, key: Str) -> Text {
  steps = (number_of(room) - @app.selected).floor_mod(house.rooms.size)
  @press(down.repeat(steps) + key)
}

pub fn Player.start(edit self, room: Str) -> Text { @choose(room, "\r") }

pub fn Player.practice(edit self, room: Str) -> Text { @choose(room, "t") }

// Types one of the route's keys every 0.3 s.
pub fn Player.follow(edit self, route: Str) -> Text {
  for key in keys_of(route) { _ = @press(key, frames: 10) }
  @screen()
}

// Types the steady player's keys until the chase is over, and checks the gauge after each.
pub fn Player.finish_steadily(edit self, frames_per_key: Int = 10) -> Text {
  while not @chase().is_over() {
    screen = @press(keys_for(steady_player.next_command(@chase())), frames_per_key)
    expect_true_gauge(screen, @chase())
  }

  @screen()
}

pub fn status_of(screen: Str) -> Text { copy screen.lines()[0].trim() }

pub fn bottom_line(screen: Str) -> Text { copy screen.lines().last()?.trim() else "" }

// What the menu says beside a room's name.
pub fn row_of(screen: Str, room: Str) -> Text {
  line = screen.lines().first_where(line => line.contains(room)) else panic("{room} isn't listed")
  line.trim().trim_prefix(room).words().list().join(" ")
}

// The gauge has a cell for each pixel of the lace, and marks those that are wrapped.
pub fn expect_true_gauge(screen: Str, chase: Chase) {
  gauge = screen.lines().first_where(line => line.contains("━")) else panic("there's no gauge")
  (left_cells, some(right_cells)) = gauge.cut_text("●") else panic("the shoe isn't on it")
  lace = chase.shoe.lace
  expect gauge.count("━") + gauge.count("§") == 56
  expect left_cells.count("§") == lace.left.wraps.sum(wrap => wrap.length) / pixel
  expect right_cells.count("§") == lace.right.wraps.sum(wrap => wrap.length) / pixel
}
