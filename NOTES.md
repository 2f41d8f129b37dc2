# Notes

## Open questions about the spec
- **Does a point fall with its reasons?** The spec doesn't say. Here a point that was given no
  reasons stands by itself, and one that was given some needs at least one of them to hold.
  Otherwise an objection to a reason, or to its connection, could never change a proposal. The cost
  is that giving a bare point one bad reason can sink it.
- **What falls when "joint reasons fail together"?** Here it's their bracket: none of them counts
  for its target any more. The other members keep their own status, since they may still be true,
  and may support something else.
- **Do competing proposals rule each other out?** Here they don't, unless one is written as a
  challenge to another. So several can stand at once.

## Rules that must always hold
1. An objection counts against a point only while the objection itself stands.
2. Joint reasons fail together if any one falls.
3. A circular dispute that nothing settles stays unresolved.
4. The order of posting never changes a point's status.
5. Every point appears once, and no card or line hides it.
6. An objection to a connection ends on that connection's line, and joint reasons share one bracket.
7. Proposals are side by side, and a reason that they share is between them.
