// Tells the game when the terminal hasn't yet taken what was drawn. term_ui's own timers only wait
// half a second for that.
import screen_io { ScreenIo }

pub type Draws { pending: Size = 0 }

pub shared port Backlog = Draws { begin, end, is_empty }

pub fn Draws.new() -> Draws { Draws {} }
pub fn Draws.begin(edit self) { @pending += 1 }
pub fn Draws.end(edit self) { @pending -= 1 }
pub fn Draws.is_empty(self) -> Bool { @pending == 0 }

// Wraps the screen, and keeps each draw in the Backlog until the terminal has taken it.
pub data WatchedScreen {}

pub WatchedScreen is ScreenIo {
  forward size, palette, is_full_screen, hold, release, write, read, wait_for_resize, suspend

  fn draw(self, text: Str) -> ScreenIo.draw {
    Backlog.begin()
    outcome = ScreenIo.draw(text)
    Backlog.end()
    outcome
  }
}
