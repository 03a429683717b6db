// Plays a chase by its commands, with no keyboard and no screen.
import ../chase { Chase, Command }
import ../room { Room }
import ./steady_player

pub fn ignore(_chase: Chase) {}

// Here and below, `look` is called after each tick.
pub fn wait(edit chase: Chase, ticks: Int, look: fn(Chase) = ignore) {
  for _ in 0..ticks {
    chase.tick()
    look(chase)
  }
}

// Gives the command, if there is one, and then lets some ticks go by.
pub fn take_turn(edit chase: Chase, command: Command?, ticks: Int, look: fn(Chase) = ignore) {
  if command is some(given) { chase.obey(given) }
  wait(edit chase, ticks, look)
}

// Plays a real chase to its end, with a turn every `pace` ticks.
pub fn play_out(
  room: Room,
  pace: Int,
  choose: fn(Chase) -> Command?,
  look: fn(Chase) = ignore,
) -> Chase {
  var chase = Chase.new(room)
  while not chase.is_over() { take_turn(edit chase, choose(chase), pace, look) }
  chase
}

// Gives one of the commands every 0.3 s, and then waits for the chase to end.
pub fn play_out_commands(room: Room, commands: [Command], look: fn(Chase) = ignore) -> Chase {
  pace = 30
  play_out(room, pace, chase => commands.get(chase.ticks / pace), look)
}

pub fn run_forward(room: Room) -> Chase { play_out(room, 1, _ => :lean(:forward)) }

pub fn play_out_steadily(room: Room, pace: Int) -> Chase {
  play_out(room, pace, chase => steady_player.next_command(chase))
}

// A real chase in which the steady player has taken this many turns, at three a second.
pub fn after_steady_turns(room: Room, turns: Int) -> Chase {
  var chase = Chase.new(room)
  for _ in 0..turns { take_turn(edit chase, steady_player.next_command(chase), 33) }
  chase
}
