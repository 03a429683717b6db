# Notes

## Open questions about the spec
None.

## Rules that must always hold
1. The lace never grows or shrinks: the two free ends and the wrapped parts add up to one length, so
   whatever I pay out on one side is reeled in on the other.
2. My throw catches the first hook along its path, which is the nearest one on it.
3. On each end separately, wraps come undone in exactly the reverse of the order they were made.
4. The lace holds me until I let go. It doesn't stretch, and neither it nor the shoe goes through
   furniture.
5. Every room can be escaped with all three of its socks, at four keys a second or fewer.
6. A sock is mine exactly when my lace has wrapped its place in this attempt, however briefly, and it
   counts once.
7. Every real escape is recorded. A room's four records only ever get better, in the game and in the
   file, and only by a real escape from that room, never by a practice.
8. The Garden can be played exactly when my sock records for the six house rooms total ten or more.
9. The same keys at the same moments do the same in a practice as in a real chase, for as long as the
   hand wouldn't have grabbed me.
10. A stalled or slow terminal never costs me time or a chase, within the limit that README.md gives.
11. In any colors, I can see whatever stops, catches or soaks me, or I'm told that the terminal is too
    small.

## Other rules
- A throw lands at once, and can catch the hook that the other end holds. A miss is drawn shooting
  toward its target. The aim moves on when its hook is caught, or is left six pixels behind.
- Only a hooked end wraps, even for several laps, and letting go undoes its wraps at once. Slack lace
  wraps as if it were pulled straight. Legs are scenery, apart from their knobs, and the two ends don't
  tangle with each other.
- A press of an arrow lasts 0.4 s, and one of W or S lasts 0.18 s. Reeling stops if the shoe jams.
- Socks block nothing and can't be aimed at.
- The clock, and any hand, start at the first key that isn't aiming, and I can't pause before then. A
  key that's pressed during a stall counts at the time that the clock is waiting at.
- The hand grabs the shoe when it draws level, at any height. It hurries when it's far behind, and is
  then drawn at the edge of the screen. The door counts at any height too.
- The game begins at the first room that's open and hasn't been escaped, or else at the Bedroom.
- The Garden is at least as long as the Porch. While it's shut, it can be selected, and the menu shows
  how many more socks it needs.
- After a Porch escape, Enter goes to the Garden if it's open, counting that escape if it was real,
  and otherwise to the menu. After a Garden escape, it goes to the menu. The banner says FREE! after
  both.
- A real escape's banner gives the socks, and names each record beaten. A room's first escape beats
  none. After that, a first time with all three socks counts as beating that record.
- A practice's status line says "practice" in place of my best. At the door, its banner has the usual
  headline and score, and says that it was a practice.
- Everything fits 80 by 24. A room is too short below 24 rows, and too narrow if the status line, the
  gauge or the help doesn't fit. Those notices, a pause and the warning about saving take the help's
  line, and nothing from the room. Several each get a few words, with a pause first. In the menu, a
  notice needs a row of its own, so it can itself make eight rows too short.
- In 16 colors, furniture, puddles, hooks, brackets, socks, the lace, the shoe and the hand differ from
  the wall by more than a brighter shade, and the lace's two ends differ from each other.
- If the records can't be read, or there's nowhere to keep them, the game exits with 1. If they can't
  be saved, it warns, in a room and in the menu, until a save works. It exits with 1 if saving still
  fails at the end.
- A running game needn't show what another has saved since it started. Records of a room that the game
  doesn't know stay in the file, but aren't listed.
- The records file may not be a link out of its folder, though that whole folder can be a link.
