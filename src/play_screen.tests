// The gauge and the edge arrows, as they're seen in play.
import ./testing/player { Player, expect_true_gauge }
import ./testing/routes { right, up }

test "the gauge shows one end growing as the other is reeled in" {
  var player = Player {}
  expect player.press("\rD").contains("A loose {"━".repeat(28)}●{"━".repeat(28)} reels D")
  expect player.press("w", frames: 10).contains("A loose {"━".repeat(33)}●{"━".repeat(23)} reels D")
}

test "the gauge says which end reels, which only holds and which is loose" {
  cells = "{"━".repeat(38)}●{"━".repeat(18)}"
  var player = Player {}
  _ = player.practice("Bedroom")
  expect player.follow("dwwa").contains("A reels {cells} holds D")

  let_go = player.follow("a")
  expect let_go.contains("A loose {cells} reels D") and let_go.contains("2 throws")
}

test "the gauge shows the wraps of either end" {
  var player = Player {}, has_wrapped = false
  _ = player.start("Landing")
  _ = player.press(each("a", "d"))
  for _ in 0..8 {
    screen = player.press(right, frames: 8)
    expect_true_gauge(screen, player.chase())
    has_wrapped = has_wrapped or screen.contains("§")
  }

  expect has_wrapped
}

test "a target that's off the screen is marked at the edge, even in a pause" {
  var player = Player {}
  expect not player.press("\r{up}").contains("►")
  expect player.press(up).lines()[3].ends_with("►")
  expect player.press("dp").lines()[3].ends_with("►")
}
