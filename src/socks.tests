// Where socks hang, and what picks one. How they're drawn is tested in scene.tests.
import ./chase { Chase, Command }
import ./geometry { point }
import ./house
import ./lace { Side }
import ./records { Best, Records }
import ./room { Room }
import ./testing/chases { play_out_commands, play_out_steadily, run_forward }
import ./testing/player { Player, row_of }
import ./testing/rooms { bedroom, dry, landing }
import ./testing/routes { all_socks_route, bedroom_route }

test "each room has three socks, each on its own corner or hook" {
  room = house.rooms[each(0..house.rooms.size)]
  expect room.socks.size == 3 and Set.of(room.socks).size == 3
  expect room.socks.all(at => room.snags().any(snag => snag.at == at))
}

test "a sock is picked as either end wraps it, is kept when that's undone, and counts once" {
  side = each(Side.all)
  var changes = List<Int>(), was_wrapped = false
  ended = play_out_commands(landing, [:throw_or_let_go(side), :reel_in, :reel_in], chase => {
    expect chase.socks() == if chase.ticks < 138 { 0 } else { 1 }
    is_wrapped = chase.shoe.lace.end(side).wraps.any(wrap => wrap.at == point(50, 12))
    if is_wrapped != was_wrapped { changes.push(chase.ticks) }
    was_wrapped = is_wrapped
  })

  expect changes[..3] == [138, 217, 433] and ended is Chase { status: :grabbed, ticks: 548, .. }
}

test "a sock is kept after letting go" {
  throw: Command = :throw_or_let_go(:right)
  ended = play_out_commands(landing, [throw, :reel_in, :reel_in, :aim_nearer, :hop, throw])
  expect not ended.shoe.is_hooked(:right) and ended.socks() == 1
}

test "a wrap that's made and undone within one tick picks its sock" {
  (left, right): (Command, Command) = (:throw_or_let_go(:left), :throw_or_let_go(:right))
  commands = [right, :reel_in, :reel_in, :lean(:forward), left, :pay_out, :pay_out]

  // Reeling pulls the left end onto the bookshelf's far corner, and it drops off again at once.
  _ = play_out_commands(landing, commands, chase => {
    if chase.ticks <= 195 { expect chase.shoe.lace.left.wraps.is_empty() }
    expect chase.has_sock(point(60, 12)) == (chase.ticks >= 195)
  })
}

test "a swing that never wraps picks no sock" {
  ended = play_out_commands(
    landing,
    [:throw_or_let_go(:right), :reel_in, :reel_in, :reel_in],
    chase => {
      expect chase.shoe.lace.right.wraps.is_empty() and chase.socks() == 0
    },
  )

  expect ended is Chase { status: :grabbed, ticks: 629, .. }
}

test "catching a sock's hook, or running through it, neither picks it nor stops the shoe" {
  room = Room { ..dry, hooks: [point(40, 37)], socks: [point(40, 37)] }
  expect run_forward(room) is Chase { status: :escaped, ticks: 382, .. }
  expect run_forward(room).socks() == 0

  ended = play_out_commands(room, [:throw_or_let_go(:left), :reel_in, :reel_in, :reel_in])
  expect ended.shoe.lace.left.hook == point(40, 37) and ended.socks() == 0
}

test "catching the knob where a sock hangs doesn't pick it" {
  var player = Player {}
  _ = player.start("Bedroom")
  _ = player.follow(bedroom_route[..14])
  expect player.app.attempt?.chase.last_throw is some(throw)
    and throw.tick == 390
    and throw.caught == point(129, 15)
  expect bedroom.socks.has(point(129, 15))

  expect player.follow(bedroom_route[14..]).contains("6.10s, 5 throws and 0 socks")
  expect row_of(player.press("\x1b"), "Bedroom") == "6.10s 5 0 -"
}

test "lace that passes a sock's hook right by the shoe doesn't pick it" {
  var player = Player {}
  _ = player.practice("Kitchen")
  _ = player.follow("dwa>>>ss")
  soaked = player.wait(frames: 40)
  expect soaked.contains("SPLOSH") and soaked.contains("3.25s  2 throws   0/3 socks")
}

test "the status line counts a sock, which a chase that fails doesn't keep" {
  var player = Player {}
  at_start = player.start("Landing")
  _ = player.follow("dww")
  expect player.wait(frames: 15).contains("1.35s  1 throw    0/3 socks")
  expect player.wait(frames: 1).contains("1.38s  1 throw    1/3 socks")

  grabbed = player.wait(frames: 140)
  expect grabbed.contains("GOTCHA") and grabbed.contains("5.48s  1 throw    1/3 socks")
  expect player.app.records == Records.new()
  expect player.press(each("\r", "r")) == at_start and at_start.contains("0/3 socks")
}

test "plain hand-over-hand play picks at most one sock a room" {
  room = house.rooms[each(0..house.rooms.size)]
  for pace in 20..=60 { expect play_out_steadily(room, pace).socks() <= 1 }
}

test "every room can be escaped with all three socks, at one key every 0.3 s" {
  set_time_limit(120s)
  var player = Player {}
  _ = player.press("\r")
  for room in house.rooms {
    screen = player.follow(all_socks_route(room.name))
    chase = player.chase()
    expect chase.room == room and chase.status is :escaped and screen.contains("and 3 socks")

    time = Size(10 * chase.ticks)
    expect player.app.records.rooms.get(room.name)
      == Best { milliseconds: time, throws: chase.throws, socks: 3, all_socks_milliseconds: time }
    _ = player.press("\r")
  }

  expect row_of(player.screen(), "Landing") == "9.10s 6 3 9.10s"
}
