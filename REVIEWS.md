# Reviews

## 2027-01-07, after practice was added
One small bug, on very short terminals. I found none in the lace, the socks, practice or the records.

### What I tried
- 800,000 practices of steady and random keys, over all seven rooms, with their puddles. No lace went
  through furniture, missed a hook or kept a wrap too long, no shoe froze, and nothing panicked.
- The built game: real escapes, a practice's escape (which wrote no file), Ctrl-Z and `fg` in
  mid-swing, and 9,000 random keys while the terminal was resized between 1 by 1 and 400 by 120.
- The records file: from before socks, empty, cut short, from a newer version, and behind links; deleted,
  replaced or damaged during a game; two games escaping together; and a hangup with a record unsaved.

### Bugs
1. **A menu of eight rows or fewer doesn't say that its table is cut off.** This is minor.
   - Input: start the game at 60 columns by 8 rows. Or start it at 80 by 6, and press ↑.
   - Right answer: a notice, since NOTES.md says "The menu says so if its table doesn't fit."
   - What it did: it showed no notice. At 60 by 8, the last column is cut off. At 80 by 6, the Porch and
     the Garden are missing, and ↑ selects the Garden out of sight.

### For the owner to decide
- **Should the warning about saving hide the puddles?** At 80 by 24, start with no records, write `x`
  into records.json, escape the Bedroom and press Enter. "Records not saved" takes a row from the room,
  so the Landing is drawn without its floor or puddles while the shoe is high up. A terminal shorter
  than 24 rows loses them too, with no notice.
- **Should new records be kept somewhere if the file is damaged during a game?** In that same game, Q
  exits with 1 and says why, as NOTES.md has it. The escape is lost, and the game won't start again
  until the file is mended or removed.
- **Should lace that sweeps over a sock's hook, close to the shoe, pick the sock?** In a practice of the
  Kitchen, press D W A → → → S S, one key every 0.3 s. At 2.23 s the lace passes through the first
  sock's hook, 3.5 pixels from the shoe, and the count stays at 0/3. NOTES.md allows that within four
  pixels, but neither the game nor README.md's advice on socks tells the player.
