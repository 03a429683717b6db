// When the Garden opens, and how it's reached. Its layout is tested in house.tests.
import ./app { App }
import ./house
import ./records { Score, SockCount }
import ./testing/player { Player, row_of }
import ./testing/rooms { number_of, with_socks }
import ./testing/routes { porch_route, up }

test "a shut Garden says what it needs, isn't selected at first and can't be started" {
  var player = Player { app: App.new(with_socks([2, 2, 2, 1, 1, 1])) }
  expect player.app.selected == number_of("Bedroom")
  expect row_of(player.press(up), "Garden") == "needs 1 more sock from the house"
  expect player.press(each("\r", " ", "r", "t")).contains("Fastest escape")
  expect player.app.attempt is none
}

test "the Garden opens at ten socks, of which none may be its own or an unknown room's" (
  counts: [SockCount; 7],
) {
  var records = with_socks(counts)
  records.add("Attic", Score { milliseconds: 5000, throws: 5, socks: 3 })
  var player = Player { app: App.new(records) }
  needed = 10 - counts[..6].sum(socks => Int(socks))
  expect row_of(player.screen(), "Garden").starts_with("needs {needed} more") == (needed > 0)
  _ = player.press("{up}{each("\r", " ", "t")}")
  expect (player.app.attempt?.chase.room.name == "Garden") == (needed <= 0)
}

test "an open Garden that hasn't been escaped is selected after the house" {
  expect App.new(with_socks([2, 2, 2, 1, 1, 2])).selected == house.garden_number
  expect App.new(with_socks([3, 3, 3, 1])).selected == number_of("Kitchen")
}

test "the Porch leads to the Garden only if that's open, counting the escape itself" {
  var player = Player { app: App.new(with_socks([2, 2, 2, 1, 1, 1])) }
  _ = player.start("Porch")
  shut = player.finish_steadily(frames_per_key: 11)
  expect shut.contains("and 1 sock") and shut.contains("Enter for the menu")
  expect player.press("\r").contains("needs 1 more sock")

  _ = player.press("\r")
  open = player.follow(porch_route)
  expect open.contains("FREE!") and open.contains("and 2 socks")
  expect open.contains("Enter for the Garden")
  expect player.press("\r").contains("Garden  ") and player.app.attempt?.chase.status == :ready

  last = player.finish_steadily()
  expect last.contains("FREE!") and last.contains("Enter for the menu")
  expect player.press("\r").contains("Fastest escape") and player.app.records.rooms.has("Garden")
}
