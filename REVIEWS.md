# Reviews

## 2027-01-07, after practice was added
One small bug, on very short terminals. I found none in the lace, the socks, practice or the records.

### What I tried
- 800,000 practices of steady and random keys, over all seven rooms, with their puddles. No lace went
  through furniture, missed a hook or kept a wrap too long, no shoe froze, and nothing panicked.
- The built game: real escapes, a practice's escape (which wrote no file), Ctrl-Z and `fg` in
  mid-swing, and 9,000 random keys while the terminal was resized between 1 by 1 and 400 by 120.
- The records file: from before socks, empty, cut short, from a newer version, and behind links; deleted,
  replaced or damaged during a game; two games escaping together; and a hangup with a record unsaved.

### Bugs
1. **A menu of eight rows or fewer doesn't say that its table is cut off.** This is minor.
   - Input: start the game at 60 columns by 8 rows. Or start it at 80 by 6, and press ↑.
   - Right answer: a notice, since NOTES.md says "The menu says so if its table doesn't fit."
   - What it did: it showed no notice. At 60 by 8, the last column is cut off. At 80 by 6, the Porch and
     the Garden are missing, and ↑ selects the Garden out of sight.

### For the owner to decide
- **Should the warning about saving hide the puddles?** At 80 by 24, start with no records, write `x`
  into records.json, escape the Bedroom and press Enter. "Records not saved" takes a row from the room,
  so the Landing is drawn without its floor or puddles while the shoe is high up. A terminal shorter
  than 24 rows loses them too, with no notice.
- **Should new records be kept somewhere if the file is damaged during a game?** In that same game, Q
  exits with 1 and says why, as NOTES.md has it. The escape is lost, and the game won't start again
  until the file is mended or removed.
- **Should lace that sweeps over a sock's hook, close to the shoe, pick the sock?** In a practice of the
  Kitchen, press D W A → → → S S, one key every 0.3 s. At 2.23 s the lace passes through the first
  sock's hook, 3.5 pixels from the shoe, and the count stays at 0/3. NOTES.md allows that within four
  pixels, but neither the game nor README.md's advice on socks tells the player.

## 2027-01-07, a second look, at terminals, keys and the screen
Two bugs, each of which depends on the terminal. I found none in the rules or the records.

### What I tried
- Every room in true color, 256 colors, 16 colors and none. Terminals that are slow, or that stall.
- Held keys, pastes, function keys, other terminals' arrows, bad UTF-8, keys straight after Esc, and
  SIGINT, SIGQUIT and SIGTERM in mid-chase.
- An escape, a quit and a restart with 15 settings of the records folder: each of the three variables,
  and empty, relative, odd and linked paths. Only a link to a missing folder failed, and the game said so.
- The built game, from no records through all seven rooms with every sock, and then a restart.
- 1.3 million screens at 80 by 24, from 21,000 generated chases and practices. None panicked or was too
  narrow, the gauge always showed the whole lace, and a throw at green brackets never missed. Reeling
  never jammed in the open.

### Bugs
1. **The clock and the hand go on while the terminal is stalled.**
   - Input: at 80 by 24 in true color, start the Bedroom with Enter, and press D W W A, one key every
     0.3 s. At 1.2 s, have the terminal take no output for 3 s, as a bad connection might. I sent SIGSTOP
     and then SIGCONT to a tmux server of my own. Do it again with 10 s.
   - Right answer: the game waits, as it does in a stall of 0.4 s. NOTES.md says "The clock counts the
     game's own time, so a slow terminal doesn't cost a record."
   - What it did: after 3 s, the clock had gone from 1.17 s to 3.78 s. After 10 s, the screen came back
     with GOTCHA at 6.01 s. A terminal that took a steady 10 kB a second also lost up to 2 s of play
     between frames. At 100 kB a second, the game just slowed down. It writes about 300 kB a second.
2. **In 16 colors, some solid furniture is invisible.**
   - Input: run `env -u COLORTERM -u TMUX TERM=xterm tmp/main`, and play the Bathroom or the Kitchen. A
     TERM of `linux`, `screen` or `screen-256color` gets the same colors.
   - Right answer: whatever stops the shoe or the lace can be seen, as it can in 256 colors and with
     NO_COLOR. README.md calls true color best, but doesn't require it.
   - What it did: both of the Bathroom's cupboards are the wall's own cyan, apart from their handles, so
     the shoe stands on nothing, and a sock hangs on a corner that can't be seen. The seat and back of
     the Kitchen's chair, the Bedroom's mattress and the Dining room's cupboard vanish in the same way.

### For the owner to decide
- **Should Alt and a letter give up the chase?** In a room, even in a pause, Alt-D goes straight to the
  menu, as Esc does. So does an arrow whose bytes arrive 0.07 s apart. Alt is beside Space, and the game
  forgives a slip onto Q.
- **Should the shoe and the hand hide the aim's brackets?** In a practice of the Kitchen, press
  D W W D D W W A D, one key every 0.3 s. At 2.43 s the only brackets in sight are gray, but D catches
  the hook behind the shoe. In a real chase, the hand can hide a target that's behind the shoe, and then
  nothing shows where the aim is.
