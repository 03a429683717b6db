# Notes

## Open questions about the spec
- "Wraps come undone in exactly the reverse of the order they were made" is read as a rule for each
  end. The two ends swing separately, so the left one may unwind while a newer wrap holds the right.
- "Wrap around whatever they meet" is read as a rule for an end that has caught something. A loose
  end just trails behind the shoe, and the two ends don't tangle with each other.

## Rules that must always hold
1. The lace never grows or shrinks: the two free ends and the wrapped parts add up to one length.
2. Whatever I pay out on one side is reeled in on the other.
3. My throw catches the first hook along its path.
4. Wraps come undone in exactly the reverse of the order they were made.
5. The lace holds me. It doesn't stretch, and neither it nor the shoe goes through furniture.
6. Every room can be escaped, at a speed that a person can type.
7. A record only ever gets better, and only by an escape.
