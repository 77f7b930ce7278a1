# Notes

## Open questions
- SPEC.md names no hub, so the rules and the log are in plain formats of our own. Should a real
  hub's export be read as well?
- "Its conditions held at that time" is taken to mean the time of the trigger, and not the end of
  a wait that follows it. Do the owner's hubs test conditions again after a wait?

## Rules that must always hold
1. A rule is blamed for a change only if its trigger came first, and its conditions held then.
2. When several causes fit a change, I'm shown all of them.
3. Every change is in exactly one group. Those that nothing explains share a group.
4. Incidents fold together when their chains are the same, and only then.
5. When I'm told that a condition stopped a rule, that condition really didn't hold.
6. A device's state at any moment is the last thing that the log said about it, never a later one.
7. Narrowing by room and hour hides just the changes outside them, and never alters a chain.
