# Notes

## Open questions
None.

## Rules that must always hold
1. A rule is blamed for a change only if its trigger came first, its conditions held then, and it
   sets that value. A level within the light's rounding counts, as does a step of a fade that hasn't
   ended.
2. When several causes fit a change, I'm shown all of them.
3. Every change is in exactly one group. Those that nothing explains share one, and the others fold
   together just when their chains are the same.
4. When I'm told that a rule was stopped, I'm shown every condition that stopped it, and those
   really didn't hold. A rule that fired in time for a change is never shown as stopped among the
   rules that didn't cause it.
5. A device's state at any moment is the last thing that the log said about it, never a later one.
   No condition is judged by a `start` value for a trigger more than the tolerance before the log
   begins, though a step of a fade may start from one.
6. Narrowing by room and hour hides just the changes outside them, and never alters a chain.
7. A log that mostly runs oldest first gives me the same chains and states when its lines are
   reversed.
8. I'm told that a light came back lit just when it was off, dropped out, and returned lit.
9. Changes are counted as one incident only if fades link them: one and the same firing of an action
   with a fade is blamed both for a light's change and for its previous one. Each of them still has
   its own row in the list by time, and its own page.
10. Two codes that differ in more than capitals are never taken for one.

## Other rules that a user would notice
These are the ones that neither SPEC.md nor README.md gives.

### Reading the files
- It exits with 1 if a file can't be read or has a mistake, or if there's no terminal.
- Capitals don't count in a value. They do in the name of a device, a room, a scene or a rule.
- A whole number of 16 digits or more is a code even with a sign, and its leading zeros count among
  its digits. With a decimal point or a `%`, it's a number. So is `-1e3`.
- A report that repeats a device's value, even its `start` value, isn't a change, except from a
  button. Any other is a change and can trigger rules, even if it's the device's first.
- Lines with the same time keep the order that they're read in, so a trigger has to be above the
  change that it causes, or below it if the newest line is first. A timer goes off before any change
  that's logged at its own instant.
- When the clocks go back, a time with no offset is taken as the earlier one, unless that would put
  it over a minute before the line that's read before it, and the later one wouldn't. A daily timer
  in that hour goes off twice. When they go forward, a timer in the skipped hour doesn't go off, and
  a log line in it is refused.

### Causes
- A word other than `on` and `off` is neither above nor below a limit. That goes for `unavailable`,
  and for `+3C` and `.5lx`, which aren't refused since they don't begin with a digit or a minus.
- A device that's logged as `on` is at some level above 0, so a rule that sets any such level fits
  it. A trigger that depends on which level it is doesn't go off until a level passes it.
- A condition on a device that hasn't reported yet is marked `?`. A `?` doesn't hold, so its rule
  isn't blamed. Unless another condition failed, it's shown as one that may have fired.
- Nothing cancels a `wait`, not even another trigger of its rule. `for` is the timer that restarts,
  and each press of a button restarts it.
- `run` waits for its scene to finish before the next action.
- A trigger or an action that a rule repeats exactly is still one cause. So is an action that's
  repeated with the light's own fade written after `over`.
- One firing can be a cause of several changes that fit it, as when a dimmer ramps up.
- A change that a rule made is explained even if that rule's trigger isn't.
- `rounding LIGHT 0` lets levels differ by less than half a thousandth. With no line, they can't
  differ at all.
- A level that's within the rounding, but short of the one being set, is still a step. So it doesn't
  end the fade, though it isn't shown as "(on the way)".
- A change from `off` to a bare `on` isn't a step, since `on` has no level. It still fits
  `set LIGHT on`, but ends its fade if it comes after the tolerance.

### Groups and lists
- A sensor's, a switch's or a button's changes are one group for each device, and aren't
  unexplained.
- A chain's times and exact levels don't count in folding. Its length does, so rules that trigger
  each other in a circle make a group for each turn.
- Of two groups with as many incidents, the one whose first change is earlier comes first, however
  many changes each has.
- A group's `last` is the time of its latest change, even if that's the end of an incident.
- A group's summary goes four rules back, and a list's Cause column names only a change's own
  causes. Either is cut short if it doesn't fit the screen, but the change's page scrolls to every
  cause.
- A row for an incident that's partly outside the chosen hours has the time of the first change
  that's shown, and opens that change.
- In a list where a row has several changes, the Change column is as wide as it needs to be, so long
  as eight columns of the cause stay. In other lists it has three fifths of what Time and Room
  leave, and more if the causes on the screen don't need it.
- A name in a list is shortened as far as three columns. If the values and the count still don't
  fit, the Cause column gives way down to five, and only then are they cut. The Room column never
  gives way, and is cut at twelve.

### A change's page
- The `2 of 3` in its title counts the rows of the list that it was opened from: a group's
  incidents, or the changes in the list by time.
- A chain is drawn six rules back, and opening its last line goes on from there.
- A dropout's length is shown when the light comes back, and not on the page of the dropout itself.
- A rule that didn't cause the change is listed once, for whichever of its triggers and actions came
  closest, with its conditions as they were at that trigger. A firing that was in time is the
  closest, unless a triggering with a `?` condition may have made the change.
- If none of its triggers was in time, the closest is the one that's nearest to any that would have
  been. For an action with a fade, the day that's searched counts back from a whole fade earlier.
- A `for` hold that ends after the log's latest line is shown as "still waiting when the log ends",
  without its conditions, on the page of the change that began it, and on any where it's its rule's
  closest trigger. A daily timer that's due just after that line is shown as triggered, since
  nothing could have kept it from going off.
