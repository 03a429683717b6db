// What the menu lists, and how a room is chosen. Its notices are in notices.tests.
import extra/term_ui as ui
import ./records { Score }
import ./testing/player { Player, row_of }
import ./testing/rooms { number_of }
import ./testing/routes { down, up }

test "the menu lists the records, and starts at the first room that has none" {
  var records = Records.new()
  records.add("Bedroom", Score { milliseconds: 7050, throws: 3 })
  var player = Player { app: App.new(records) }
  expect row_of(player.screen(), "Bedroom") == "7.05s 3 0 -"
  expect row_of(player.screen(), "Landing") == "- - - -"
  expect player.app.selected == number_of("Landing")
  expect player.press("{up}{up}{up}\r").contains("Porch  ")
}

test "any room of the house can be chosen from the start" {
  number = each(0..house.garden_number)
  var player = Player {}
  expect player.press("{each(down, "s").repeat(number)}\r").contains("{house.rooms[number].name}  ")
  expect player.app.attempt?.chase.room == house.rooms[number]
}

test "the menu gives up its title below 21 rows, and keeps all the rest" {
  rows = each(20, 21)
  var player = Player { session: ui.Session.new((80, rows)) }
  screen = player.screen()
  expect screen.contains("THE RUNAWAY SHOE") == (rows == 21)
  expect screen.lines()[0].contains("Fastest escape") == (rows == 20)
  expect screen.contains("corner or hook to pick it") and not screen.contains("Too ")
}
