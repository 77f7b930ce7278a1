# Reviews

## 2027-01-09, after "Count a fade as one incident"
Times are on 2027-01-09 unless a date is given, and a slash separates lines. All of this was seen in
the built program, in a terminal.

### What I tried
- 400 random homes, with scenes, waits, holds, timers, buttons, fades, rounding and dropouts, and
  logs in either direction, against a separate model written from README.md. The list by time, the
  groups' counts and order, the top group's rows and → to its last incident all agreed.
- By hand: the demo, overlapping and interrupted fades, both clock changes, the years 0 and 9999,
  a leap second, control characters, CRLF and a BOM, empty and swapped files, pipes, a log that's
  cut short or doubled, long names, and terminals down to 1×1. Nothing panicked.
- Logs of up to a million lines, with long names, chatty sensors, long holds, many timers, and
  lights that follow each other. None took over 16 s or 300 MB.

### Bugs
1. **Different codes are taken for one, so the wrong rule is blamed.** This takes a value such as a
   key fob's ID, of 17 digits or more, so few homes will meet it.
   - Rules: `light lamp in Hall` / `button tag in Hall` / `rule mum` /
     `when tag is 36103254567890052` / `set lamp on`.
   - Log: `start lamp off` / `02:00:00 tag 36103254567890051` / `02:00:01 lamp on`.
   - Right: the lamp is unexplained, or the value is refused. That's another fob, so `mum` was never
     triggered, and SPEC.md names a rule only if its trigger came first.
   - Seen: `mum` is the cause, with no warning. The page has `when tag is 36103254567890050` and
     `tag 36103254567890050`, a value that's in neither file.
   - A change can be lost too. With `sensor tag`, the rule `when tag is 89014103211118510721`, and
     `01:00:00 tag 89014103211118510720` above `02:00:00 tag 89014103211118510721`, the second line
     isn't listed, and the lamp that it lit is unexplained.
   - A short code of digits around an `E` can do the same: `when tag is 00E1` is blamed for
     `tag 00E7`, and both are shown as `0`.
2. **At 80 columns, a long name cuts the time and the count out of a list of fades.**
   - Rules, with L for `upstairs_landing_ceiling_light`: `light L in Upstairs landing` /
     `sensor pir in Hall` / `fade L 3s` / `rule walk` / `when pir is on` / `set L 100`.
   - Log: `start L off` / `02:00:00 pir on` / `02:00:01 L 8` / `02:00:02 L 50` / `02:00:03 L 100`.
     Press Enter, at 80×24.
   - Right: the row gives `02:00:01` and `(3 changes)`. README.md says that it has the first change's
     time, and NOTES.md that the Change column is as wide as it needs to be, at Cause's expense.
   - Seen: `Sat 2027-01-09 02:0… Upstairs … upstairs_landing_ceiling_light off → 100 (… …`.
   - In `Living room`, the count is cut for `living_room_ceiling`, and the time too for
     `living_room_floor_lamp`. The list by time keeps its times, and the page is right.

### For the owner to decide
None of these breaks a written rule, and most are deliberate, but each can mislead an installer.

- **One fade can be counted twice** (the first open question in NOTES.md). With `wake` setting
  `lamp 80 over 10m` at 06:45, and `walk` setting `lamp on`, let someone walk past just before one
  step. That morning is `1× lamp → 80` and also `1× lamp → 80 or on`. The first group's row reads
  `off → 80 (3 changes)`, though the fade had four.
- **Narrowing can hide how an incident began** (the second one). A fade from `off` at 05:56 is shown
  in 06:00-07:00 as `06:01:00 lamp 16 → 80 (2 changes)`, with no sign that there's more.
- **A hub that logs `on` before its levels gets no fade.** For `set lamp 80 over 10m` at 06:45, the
  log `06:45:00.300 lamp on` / `06:46:00 lamp 8` / `06:47:00 lamp 16` / `06:55:00 lamp 80` gives
  `3× Unexplained`, since no step starts from `on`. Each level counts as an incident.
- **A log that has some lines twice gets changes that never happened,** as when two exports overlap.
  `02:00:01 lamp 8` / `02:00:01 lamp 17`, given twice, adds an unexplained `17 → 8`, and the one
  fade reads `2×`. A button's presses double too. There's no warning.
- **A log that's cut inside its last value is believed.** `lamp 25` cut to `lamp 2` is unexplained,
  and its rule "fired, but sets it to 25".
- **A reading that isn't quite a number can clear the guilty rule.** I was shown
  `✗ if lux is below 30 (was .5lx)`, `✗ if lux is below 3 (was −5)` with a Unicode minus, and
  `✗ if lamp is on (was 20,5)`. Should these be refused, as `12lx` is?
- **The tolerance doesn't let a timer's effect be early,** though it does after a `wait`. A light
  that's logged 100ms before `when time is 06:45`, or 300ms before `for 2m` is over, is unexplained.
  Its page does name the rule. A hub whose clock is a little off would do that every day.
- **The repeated hour's guess can blame a rule wrongly,** as README.md warns. In London on
  2026-10-25, `01:50:00 house night` and then, 59½ minutes later, `01:49:30 house day` leave the
  house in `night`, and a later rule gets `✓ if house is night`. The program could warn of a guess.
- **"Still waiting when the log ends" isn't on every page,** though NOTES.md can be read that way.
  With `when pir is off for 2m`, and a log that ends `02:00:00 pir off` / `02:01:00 lamp off`, the
  lamp's page says that the rule "wasn't triggered in time".
- **`Flat #2A` and `Flat #2B` become one room,** `Flat`, since the rest is a comment.
- **A million lines can take longer than README.md's "about a second".** It was 11 to 16 s for 20
  lights that fade to a new level every quarter of an hour, from 96 timers, and 10 s for a light
  that follows each of another's 255 steps. One fade of 60,000 steps took 10 s.

## 2027-01-09, a second look at the same code
The review above looked mostly at causes and groups. This one looked at the rest of a change's page,
at the keys, and at odd text in a rule. Inputs are written as above, and all of it was seen in the
built program, in a terminal. The two bugs above haven't been fixed yet.

### What I tried
- About 2,400 random keys and resizes, on 12 drawn homes in four time zones, against a separate
  model. The chart, the selected group or row, and each page's title and log line all agreed.
- 20,000 keys and clicks in bursts on the demo, Ctrl-C, SIGTERM, SIGHUP, closing the terminal, and
  emptying a linked log while it's open. Nothing panicked or hung, and the terminal was put back.
- By hand: rules with several triggers and actions, a chain of nine rules, 30 causes at once, times
  under a millisecond apart, waits of centuries, Latin-1, and the repeated hour with offsets.
- A million lines of lights that mirror each other's fades, of a sensor that triggers a fade every
  second, and of 124 rules that run one scene of 100 lights. The slowest loaded in 9 s, in under
  200 MB, and no key took over 0.3 s.

### Bugs
1. **A rule that fired in time is shown as "stopped by a condition".** This takes a level that the
   rule doesn't quite set, and another triggering of the rule that was stopped. The installer is
   sent away from the guilty rule, and never learns that it needs a `rounding` line.
   - Rules: `light lamp in Hall` / `sensor pir in Hall` / `rule night` / `when pir is on` /
     `if time is 22:00-06:00` / `set lamp 20` / `wait 5m` / `set lamp off over 10m`.
   - Log: `start lamp off` / `21:50:00 pir on` / `21:51:00 pir off` / `22:01:00 pir on` /
     `22:01:00.300 lamp 21`. Press Enter twice.
   - Right: `rule night fired, but sets it to 20`, at 22:01:00, which is what the page says without
     the lines at 21:50 and 21:51. NOTES.md lists a rule for the trigger and action that came
     closest, and this one fired 300ms before the change, as the sensor's own page says.
   - Seen: `rule night was stopped by a condition` and `✗ if time is 22:00-06:00 (was 21:50:00)`.
     That's true of 21:50, but the firing at 22:01 is nowhere on the page.
   - It needs no fade. Add `sensor door in Hall`, and use `rule enter` / `when door is open` /
     `when pir is on` / `if lamp is off` / `set lamp on` / `wait 5m` / `set lamp 20`. Log:
     `start lamp off` / `02:00:00 door open` / `02:00:00.300 lamp on` / `02:00:01 pir on` /
     `02:05:00.300 lamp 21`. The last page says that `enter` was stopped, though the door fired it.
     If the door itself opens again in place of `pir on`, the page is right.

### For the owner to decide
None of these breaks a written rule, but each can mislead an installer.

- **A trigger just over the tolerance after a change isn't mentioned.** For `when time is 06:45`
  and `06:44:57 lamp on`, the page says "was triggered 23h59m57s before the change". A sensor that's
  logged 3s after its light is passed over too, for its triggering an hour earlier.
- **The page doesn't say that a fade was ended early.** In the ticket's case 7, `lamp off → 40` gets
  just "rule wake was triggered 5m before the change", which sounds in time for a fade of 10m.
- **A value in a rule can be any word, so a slip in one clears the rule.** I was shown
  `✗ if lux is <30 (was 12)`, `✗ if house is home,night (was night)` and
  `✗ if house is "night" (was night)`. And `set lamp +10` is read as the level 10. Should these be
  refused?
- **Values that look the same can differ.** With the accent as a separate character in one file, the
  page has `✗ if house is soirée (was soirée)`. A no-break space after `night` does the same.
- **A `start` line holds from the log's beginning, wherever it is.** If two exports are joined, and
  only the second has `start house night`, a rule in the first is blamed with `✓ if house is night`.
- **At 80 columns, a long name hides the values in a list with no fades.** Turning on and turning
  off both read `living_room_floor_lamp …`. This is akin to bug 2 above, but NOTES.md promises the
  Change column's width only where a row has several changes.
- **Some times on the screen can't be told apart.** The two passes of the repeated hour look alike,
  even if the log has offsets. A chain has only weekdays, so both ends of `for 7d` are
  `Sat 02:00:00.000`.
- **Changing the filter in a list goes back to its top.** So pressing `s`, to see the sensors around
  the selected change, loses the place.
- **A log whose lines end in a bare CR is one line.** If it begins with a comment, it opens as
  `0 changes`, with no warning.
