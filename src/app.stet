// The state of the whole program. This module knows nothing about the terminal.
import ./chase { Chase, Command }
import ./house
import ./records { Records, Score }

pub type RoomNumber = Int where 0 <= it < house.rooms.size

// `to_beat` is the room's record as it was when the attempt began.
pub data Attempt { chase: Chase, to_beat: Score?, is_paused: Bool = false }

// The menu is showing whenever there's no attempt.
pub type App {
  pub readonly records: Records,
  pub readonly selected: RoomNumber,
  pub readonly attempt: Attempt? = none,
}

// Selects the first room that hasn't been escaped yet.
pub fn App.new(take records: Records) -> App {
  selected = house.rooms.find_where(room => not records.rooms.has(room.name)) else 0
  App { records, selected }
}

pub fn App.select(edit self, step: Int) {
  @selected = (@selected + step).floor_mod(house.rooms.size)
}

pub fn App.start(edit self) {
  room = house.rooms[@selected]
  @attempt = Attempt { chase: Chase.new(room), to_beat: @records.rooms.get(room.name) }
}

pub fn App.show_menu(edit self) { @attempt = none }

pub fn App.is_in_last_room(self) -> Bool { @selected == house.rooms.size - 1 }

// Once an attempt is over, goes on to the next room or tries this one again.
pub fn App.carry_on(edit self) {
  match @attempt?.chase.status else return {
    :ready | :running => {}
    :soaked | :grabbed => @start()
    :escaped if @is_in_last_room() => @show_menu()
    :escaped => {
      @select(1)
      @start()
    }
  }
}

pub fn App.is_moving(self) -> Bool {
  @attempt is some(attempt) and attempt.chase.status is :running and not attempt.is_paused
}

pub fn App.toggle_pause(edit self) {
  was_moving = @is_moving()
  if edit @attempt is some(attempt) { attempt.is_paused = was_moving }
}

pub fn App.obey(edit self, command: Command) {
  if edit @attempt is some(attempt) and not attempt.is_paused { attempt.chase.obey(command) }
}

pub fn App.tick(edit self) {
  // Only an escape changes the records.
  claim @attempt?.chase.status == :escaped or identical(@records, old @records)

  if not @is_moving() { return }
  edit attempt = @attempt else panic("something is moving")
  attempt.chase.tick()
  if attempt.chase.status is :escaped {
    @records.add(attempt.chase.room.name, attempt.chase.score())
  }
}
