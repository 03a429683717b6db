# Notes

## Open questions about the spec
None.

## Rules that must always hold
1. The lace never grows or shrinks: the two free ends and the wrapped parts add up to one length.
2. Whatever I pay out on one side is reeled in on the other.
3. My throw catches the first hook along its path, which is the nearest one on it.
4. On each end separately, wraps come undone in exactly the reverse of the order they were made.
5. The lace holds me until I let go. It doesn't stretch, and neither it nor the shoe goes through
   furniture.
6. Every room can be escaped with all three of its socks, at four keys a second or fewer.
7. All four records only ever get better, and only by a real escape from that room.
8. A sock is mine exactly when my lace has wrapped its place in this attempt, and it counts once.
9. The Garden can be played exactly when my sock records for the six house rooms total ten or more.
10. A practice never changes a record, in the game or in the file, and every real escape is recorded.
11. The same keys at the same moments do the same in a practice as in a real chase, for as long as the
    hand wouldn't have grabbed me.
12. A stalled or slow terminal never costs me time or a chase, within the limit that README.md gives.
13. In any colors, I can see whatever stops, catches or soaks me, or I'm told that the terminal is too
    small.

## Other rules
- A throw lands at once. It catches a hook within two pixels of its line, unless furniture is in the
  way, and it can catch the hook that the other end holds. A pixel is a column wide.
- A throw can use all of the other end's slack. It's pulled taut when it catches, and the other end
  gets what's left. Reeling and throwing leave at least four pixels on an end.
- A miss counts as a throw. Letting go doesn't, and it undoes that end's wraps at once.
- A miss is drawn shooting toward its target, but never past its reach or into furniture.
- Only a hooked end wraps. It wraps around corners of furniture and around other hooks, even for
  several laps, but brushes past a hook within four pixels of the shoe. Legs are scenery, apart from
  their knobs, and the two ends don't tangle with each other.
- Slack lace wraps as if it were pulled straight, though it's drawn drooping. Trailing or drooping
  lace may be drawn behind furniture.
- Each room has three socks, each on its own corner, hook or knob. They block nothing, can't be aimed
  at, and hide no hook or brackets. Plain hand-over-hand play picks at most one a room.
- Touching a sock or catching its hook doesn't pick it. Even the briefest wrap does, and it stays
  mine when that wrap comes undone.
- The aim moves on when its hook is caught, or is left six pixels behind.
- A press of an arrow lasts 0.4 s, and one of W or S lasts 0.18 s. Reeling stops if the shoe jams.
- The clock, and any hand, start at the first key that isn't aiming. The clock counts the game's own
  time. It waits, with the shoe and the hand, until the terminal has taken the last frame, and never
  catches up. A key that's pressed meanwhile counts at the time that the clock is waiting at.
- The hand grabs the shoe when it draws level, at any height. It hurries when it's far behind, and is
  then drawn at the edge of the screen. The door counts at any height too.
- Every house room can be played from the start. The game begins at the first room that's open and
  hasn't been escaped, or else at the Bedroom.
- The Garden is at least as long as the Porch. While it's shut, it can be selected but not started
  or practiced, and the menu shows how many more socks it needs.
- After a Porch escape, Enter goes to the Garden if it's open, counting that escape if it was real,
  and otherwise to the menu. After a Garden escape, it goes to the menu. The banner says FREE! after
  both.
- The four records may come from different escapes, and socks from different escapes don't add up.
  Records from before socks load with no socks.
- A real escape's banner gives the socks, and names each record beaten. A room's first escape beats
  none. After that, a first time with all three socks counts as beating that record.
- In the menu, T starts a practice of the selected room, escaped or not. It does nothing anywhere else.
- A practice has no hand, in the room or on the track, and its status line says "practice" in place of
  my best. At the door, its banner has the usual headline and score, says that it was a practice, and
  names no record.
- I stay in practice until I'm back at the menu. R and Enter lead to the same rooms as in a real
  chase, but a practice's socks never count toward opening the Garden.
- Everything fits 80 by 24. If the status line, the gauge or the help doesn't fit, or there are fewer
  than 24 rows, a room's bottom line says so in place of the help, and the game goes on.
- A pause and the warning that records aren't saved go on that line too, and take nothing from the
  room. Several notices each get a few words, with a pause first. All four fit in 32 columns.
- With two rows or more, the menu always shows the selected room, and says if its table is cut off,
  across or down. A notice needs a row of its own, so it can itself make eight rows too short.
- In 16 colors, furniture, puddles, hooks, brackets, socks, the lace, the shoe and the hand differ from
  the wall by more than a brighter shade, and the lace's two ends differ from each other.
- When the target is off the screen, an arrow marks the edge that it's beyond. The shoe and the hand
  can hide the aim's brackets.
- Alt with a letter, Space or Enter does nothing, in a room or in the menu.
- Q pauses a chase that's under way, and quits at any other time.
- If the records can't be read, the game exits with 1 and leaves the file alone. If they can't be
  saved, it warns, in a room and in the menu, and keeps trying until a save works. It exits with 1 if
  that still fails at the end.
- The file keeps the better of each record from games that are open together. A running game needn't
  show what another has saved since it started.
- The records file may not be a link out of its folder, though that whole folder can be a link.
