// The state of the whole program. This module knows nothing about the terminal.
import ./chase { Chase, Command }
import ./house

pub type App { pub readonly chase: Chase, pub readonly is_paused: Bool = false }

pub fn App.new() -> App { App { chase: Chase.new(house.rooms[0]) } }

pub fn App.is_moving(self) -> Bool { @chase.status is :running and not @is_paused }

pub fn App.restart(edit self) { (@chase, @is_paused) = (Chase.new(house.rooms[0]), false) }

pub fn App.toggle_pause(edit self) { @is_paused = @is_moving() }

pub fn App.obey(edit self, command: Command) {
  if not @is_paused { @chase.obey(command) }
}

pub fn App.tick(edit self) {
  if @is_moving() { @chase.tick() }
}
