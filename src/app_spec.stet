// The terms that app.stet's claims are written in. The game never runs any of this.
part of app

spec fn socks_in(records: Records, room: Str) -> Int { records.rooms.get(room)?.socks else 0 }

spec fn house_socks(records: Records) -> Int {
  socks_in(records, "Bedroom")
    + socks_in(records, "Landing")
    + socks_in(records, "Bathroom")
    + socks_in(records, "Dining room")
    + socks_in(records, "Kitchen")
    + socks_in(records, "Porch")
}

spec fn is_open(records: Records, number: RoomNumber) -> Bool {
  house.rooms[number].name != "Garden" or house_socks(records) >= 10
}

// If a real chase that was running has now escaped, its own time, throws and socks have gone to its
// own room. Otherwise the records are as they were.
spec fn is_fairly_recorded(before: App, after: App) -> Bool {
  if before.attempt is some(was)
      and was.chase.mode() is :real
      and was.chase.status is :running
      and after.attempt is some(now)
      and now.chase.status is :escaped {
    has_added(
      before.records,
      after.records,
      was.chase.room.name,
      10 * now.chase.ticks,
      now.chase.throws,
      now.chase.socks(),
    )
  } else {
    identical(after.records, before.records)
  }
}

// The chase as it is after a command, or after a tick.
spec fn after_command(chase: Chase, command: Command) -> Chase {
  var next = chase
  next.obey(command)
  next
}

spec fn after_tick(chase: Chase) -> Chase {
  var next = chase
  next.tick()
  next
}
