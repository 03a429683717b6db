# Notes

## Open questions about the spec
- "Wraps come undone in exactly the reverse of the order they were made" is read as a rule for each
  end. The two ends swing separately, so the left one may unwind while a newer wrap holds the right.
  One order for both ends would keep a wrap on a corner that its lace had already swung clear of.
- "Wrap around whatever they meet" is read as a rule for an end that has caught something. A loose
  end just trails behind the shoe, and the two ends don't tangle with each other.
- Should it also cover a hook within four pixels of the shoe? The lace passes through such a hook,
  since winding around it would stop the swing dead.
- Should a trailing end, or the droop of a slack one, be drawn resting on furniture? Each is drawn
  passing behind it, which doesn't affect play.
- "The first hook along its path" is read as the one that's nearest to the shoe. The rooms' hooks are
  too far apart for that to differ from the first that the tip passes.
- Should a game show records that another copy has set since it started? The file keeps the better
  ones, but the game shows its own, and may call a slower escape "your fastest yet".
- Should records.json be allowed to be a link to a file in another folder? The game refuses to start,
  since it may only reach its own folder. That whole folder can be a link.

## Rules that must always hold
1. The lace never grows or shrinks: the two free ends and the wrapped parts add up to one length.
2. Whatever I pay out on one side is reeled in on the other.
3. My throw catches the first hook along its path.
4. Wraps come undone in exactly the reverse of the order they were made.
5. The lace holds me until I let go. It doesn't stretch, and neither it nor the shoe goes through
   furniture.
6. Every room can be escaped, at a speed that a person can type.
7. A record only ever gets better, and only by the time and throws of an escape from that room.

## Other rules
- A throw lands at once. It catches a hook within two pixels of its line, unless furniture is in the
  way, and it can catch the hook that the other end holds. A pixel is a column wide.
- A throw can use all of the other end's slack. It's pulled taut when it catches, and the other end
  gets what's left. Reeling and throwing leave at least four pixels on an end.
- A miss counts as a throw. Letting go doesn't, and it undoes that end's wraps at once.
- A miss is drawn shooting toward its target, but never past its reach or into furniture.
- A hooked end wraps around corners of furniture and around other hooks, even for several laps. A
  hook within four pixels of the shoe is brushed aside. Legs are scenery, apart from their knobs.
- Slack lace wraps as if it were pulled straight, though it's drawn drooping.
- The aim moves on when its hook is caught, or is left six pixels behind.
- A press of an arrow lasts 0.4 s, and one of W or S lasts 0.18 s. Reeling stops if the shoe jams.
- The clock and the hand start at the first key that isn't aiming. The clock counts the game's own
  time, so a slow terminal doesn't cost a record.
- The hand grabs the shoe when it draws level, at any height. It hurries when it's far behind, and is
  then drawn at the edge of the screen. The door counts at any height too.
- Every room can be chosen from the start. The two records may come from different escapes.
- Q pauses a chase that's under way, and quits at any other time.
- If the records can't be read, the game exits with 1 and leaves the file alone. If they can't be
  saved, it warns and keeps trying, and exits with 1 if that still fails at the end.
