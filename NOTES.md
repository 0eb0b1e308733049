# Notes

## Open questions
- SPEC.md says that the host sets the priorities, but not what they're of. Here the host ranks the
  kinds of train, so that a host who also plays can't favor one owner by name.
- SPEC.md gives no prices, fares or end to a game. Those in README.md are our own.

## What must always hold
1. Two trains are never on the same stretch of single track.
2. A train is released only when it has a place to wait that fits its length.
3. The line never locks up: every train that sets out gets to the other end.
4. Every minute of delay has exactly one recorded cause.
5. Nobody else spends my money, and pooled money either builds the siding or can be taken back.
6. Each day is dispatched and paid exactly once, and its report never changes.
7. Only a game's owners can see it, and only its host sets its priorities and breakdowns.
