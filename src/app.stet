// The state of the whole program. This module knows nothing about the terminal.
part app_spec

import ./chase { Chase, Command, Mode }
import ./house
import ./records { Best, Records, has_added }

pub type RoomNumber = Int where 0 <= it < house.rooms.size

const socks_to_open_garden = 10

// `to_beat` is the room's records as they were when the attempt began. A practice has none to beat.
pub data Attempt { chase: Chase, to_beat: Best?, is_paused: Bool = false }

// The menu is showing whenever there's no attempt. An attempt is at the room that's selected.
pub type App {
  pub readonly records: Records,
  pub readonly selected: RoomNumber,
  pub readonly attempt: Attempt? = none,
}
  // The records change only at the moment of a real escape, and every real escape is recorded.
  claim every method { is_fairly_recorded(old self, self) }

  // A practice never changes a record, as it begins, as it goes on or as it ends.
  claim every method {
    if (old @attempt)?.chase.mode() == :practice or @attempt?.chase.mode() == :practice {
      identical(@records, old @records)
    }
  }

  // A chase is only ever replaced by a fresh one, in the room that's selected.
  claim every method except [obey, tick] {
    if @attempt is some(now) {
      (old @attempt is some(was) and identical(now.chase, was.chase))
        or (now.chase.is_fresh() and identical(now.chase.room, house.rooms[@selected]))
    }
  }

  // Nobody is ever in the Garden without ten socks from the house, and it never shuts again.
  claim if @attempt is some(now) and now.chase.room.name == "Garden" { house_socks(@records) >= 10 }
  claim every method { house_socks(@records) >= house_socks(old @records) }

// How many more socks the house's records need before this room opens.
pub fn socks_needed(records: Records, number: RoomNumber) -> Size {
  claim result == if is_open(records, number) { 0 } else { 10 - house_socks(records) }

  if number != house.garden_number { return 0 }
  house_rooms = house.rooms[..house.garden_number]
  socks = house_rooms.sum(room => Int(records.rooms.get(room.name)?.socks else 0))
  Size(max(socks_to_open_garden - socks, 0))
}

// Selects the first room that's open and hasn't been escaped yet.
pub fn App.new(take records: Records) -> App {
  claim identical(result.records, records) and result.attempt is none
  claim is_open(records, result.selected)

  first = house.rooms.find_where(room => not records.rooms.has(room.name)) else 0
  App { records, selected: if socks_needed(records, first) == 0 { first } else { 0 } }
}

pub fn App.select(edit self, step: Int) {
  @selected = (@selected + step).floor_mod(house.rooms.size)
}

pub fn App.start(edit self, mode: Mode) {
  // An open room always starts, and a shut one never does, even for a practice.
  claim if is_open(old @records, old @selected) {
    @attempt is some(now)
      and now.chase.is_fresh()
      and now.chase.mode() == mode
      and identical(now.chase.room, house.rooms[old @selected])
  } else {
    identical(self, old self)
  }

  if socks_needed(@records, @selected) > 0 { return }
  room = house.rooms[@selected]
  to_beat = if mode is :real { @records.rooms.get(room.name) } else { none }
  @attempt = Attempt { chase: Chase.new(room, mode), to_beat }
}

// Starts the room afresh, and a practice stays a practice.
pub fn App.retry(edit self) {
  if @attempt?.chase.mode() is some(mode) { @start(mode) }
}

pub fn App.show_menu(edit self) { @attempt = none }

// The room that an escape leads to, or none if it leads to the menu.
pub fn App.next_room(self) -> RoomNumber? {
  next = try RoomNumber.of(@selected + 1)
  if socks_needed(@records, next) == 0 { next } else { none }
}

// Once an attempt is over, goes on to the next room or tries this one again.
pub fn App.carry_on(edit self) {
  attempt = @attempt else return
  mode = attempt.chase.mode()
  match attempt.chase.status {
    :ready | :running => {}
    :soaked | :grabbed => @start(mode)
    :escaped => {
      @selected = @next_room() else return @show_menu()
      @start(mode)
    }
  }
}

pub fn App.is_moving(self) -> Bool {
  @attempt is some(attempt) and attempt.chase.status is :running and not attempt.is_paused
}

pub fn App.toggle_pause(edit self) {
  was_moving = @is_moving()
  if edit @attempt is some(attempt) { attempt.is_paused = was_moving }
}

pub fn App.obey(edit self, command: Command) {
  // Commands reach the chase, unless it's paused.
  claim match old @attempt {
    some(was) if not was.is_paused =>
      @attempt is some(now) and identical(now.chase, after_command(was.chase, command))
    else => identical(self, old self)
  }

  if edit @attempt is some(attempt) and not attempt.is_paused { attempt.chase.obey(command) }
}

pub fn App.tick(edit self) {
  // The chase moves on by one tick, unless it's paused.
  claim match old @attempt {
    some(was) if not was.is_paused =>
      @attempt is some(now) and identical(now.chase, after_tick(was.chase))
    else => identical(self, old self)
  }

  if not @is_moving() { return }
  edit attempt = @attempt else panic("something is moving")
  attempt.chase.tick()
  if attempt.chase.status is :escaped and attempt.chase.mode() is :real {
    @records.add(attempt.chase.room.name, attempt.chase.score())
  }
}
