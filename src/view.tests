// A Session runs the view with no terminal.

const right = "\x1b[C"

type Player { app: App = App.new(), session: ui.Session = ui.Session.new((80, 24)) }

fn Player.screen(edit self) -> Text {
  @session.render((edit provider) => with ui.View = edit provider { show(edit @app) }).text()
}

// Types the keys, lets some frames go by, and returns the screen.
fn Player.play(edit self, keys: Str, frames: Int = 0) -> Text {
  @session.send_keys(keys)
  for _ in 0..frames {
    _ = @screen()
    @session.advance(30ms)
  }

  @screen()
}

test "the clock starts at the first move, and stops for a pause" {
  var player = Player {}
  expect player.play("", frames: 10).contains("0.00s  0 throws")
  expect player.play("d", frames: 10).contains("0.30s  1 throw")

  paused = player.play("pa", frames: 10)
  expect paused.contains("0.30s  1 throw") and paused.contains("Paused")
  expect player.play("p", frames: 10).contains("0.60s")
  expect player.play("r", frames: 10).contains("0.00s  0 throws")
}

test "the gauge shows one end growing as the other is reeled in" {
  var player = Player {}
  expect player.play("D").contains("A loose {"━".repeat(28)}●{"━".repeat(28)} reels D")
  expect player.play("w", frames: 10).contains("A loose {"━".repeat(33)}●{"━".repeat(23)} reels D")
}

test "running off the bed ends in the puddle, and Enter starts again" {
  var player = Player {}
  expect player.play(right, frames: 60).contains("SPLOSH")
  expect not player.play("\r").contains("SPLOSH") and player.app.chase.status is :ready
}

test "staying on the bed ends in gym class" {
  var player = Player {}
  expect player.play(" ", frames: 250).contains("GOTCHA")
}

test "a screen of any size can be drawn" (columns: u8, rows: u8) {
  var player = Player { session: ui.Session.new((Int(columns), Int(rows))) }
  _ = player.play("dp")
}
