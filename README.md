# Why the Light Came On

This program is for the installer of a smart home, whose customer says that a light turns itself on.
It reads the home's automation rules and its event log, and opens any change in that log into the
chain of sensors, scenes and timers that could have caused it. Changes with the same chain are
folded into one group, so a fault that comes back every night stands out.

It's a full-screen terminal program. It reads a rules file and a log, in the two formats that are
described below, and changes neither. It can't read a hub's own export.

## Finding out why a light came on
Build the program in this folder, and give it the demo's rules and log:

    stet build
    tmp/main demo/home.rules demo/events.log

The demo's customer says that the hall light comes on at night. Press `r` twice to choose the hall,
and `n` to choose the night. The group at the top is now `5× hall_light → 20`. Press Enter to list
its five incidents, and Enter again to open the first. Its chain reads from the light back to the
first cause, which is the cat:

    Mon 02:20:21.566 hall_light off → 20 (light, Hall)
                     └ rule follow_kitchen → wait 2s → scene night_path → set 20
                       │ ✓ if house is night (was night)
    Mon 02:20:19.397   │ when kitchen_light is on
    Mon 02:20:19.397   └ kitchen_light off → on (light, Kitchen)
                         └ rule back_door → set on
                           │ ✓ if time is 22:00-06:00 (was 02:20:19)
    Mon 02:20:19.105       │ when cat_flap is open
    Mon 02:20:19.105       └ cat_flap closed → open (sensor, Kitchen)

Below the chain, the page has any rules that didn't cause the change and why not, any rules that it
triggered, and the state of every device just before it. Press `q` to quit.

## The keys

| Key | What it does |
|-|-|
| ↑ ↓, Page Up, Page Down, Home, End | Move |
| Enter, Esc | Open a group, an incident or the change behind a line, and go back |
| ← → | While an incident is open, the previous or next one. From the list by time, the previous or next change |
| `l` | List the changes by time, and not by group |
| `r` `R` | The next or previous room |
| `h` `H`, `+` `-` | Move the hours later or earlier, and take an hour more or less |
| `n`, `a` | The night (22:00 to 06:00), or all rooms and hours |
| `s` | Show or hide the changes of sensors, switches and buttons |
| `q` | Quit |

At 80 columns or more, a list always shows a row's whole time. Where a row doesn't fit, the device's
name is shortened in the middle, as in `living_…r_lamp`, so that its values, its count and the start
of its cause stay. Those are cut only if they still don't fit.

## The rules file
The rules file declares the home's devices, its scenes and its rules. Here is a small one:

    zone Europe/London          # Optional. Without it, the clocks never change.
    tolerance 2s                # Optional. How far from its due time an effect may be logged.

    light  lamp   in Living room
    mode   house  in Whole house
    sensor motion in Living room
    switch wall   in Living room
    button bell   in Porch

    rounding lamp 0.5           # Optional. How far from a rule's level the light's may be logged.
    fade lamp 3s                # Optional. How long the light takes to reach what it's set to.

    scene glow
      set lamp 20 over 10s

    rule night_walk
      when motion is on         # Any one of the triggers will do.
      when bell is pressed
      if house is not away      # All of the conditions have to hold.
      if time is 22:00-06:00
      run glow
      wait 5m
      set lamp off

    rule wall_on                # A wired switch is written as a rule too.
      when wall is on
      set lamp on

- **Triggers** are written `when DEVICE TEST`, `when DEVICE TEST for 2m`, `when DEVICE changes` or
  `when time is 06:30`. A test triggers when it starts to pass, or for a button, at each press.
- **Conditions** are written `if DEVICE TEST`, `if time is 22:00-06:00` or `if day is sat sun`.
  They're judged when the trigger goes off, and not again after a wait.
- **Tests** are written `is VALUE`, `is not VALUE`, `is above N` or `is below N`. A value is one
  word or a number. Any level above 0 counts as `on`, and 0 as `off`. If the log only says `on`, a
  condition that needs the level is marked `?`.
  - A value in a trigger or a condition can't have any of `<`, `>`, `=`, `!`, `,`, `|` or `"`. So
    `if lux is <30` stops the program, with the line's number and the value. Any other word is taken
    as written, even if it's misspelled. `set` and the log accept those characters.
- **Codes** are IDs, such as a key fob's. Here and in the log, a whole number of 16 digits or more
  is a code. So are digits around an `E` with nothing else, as in `00E1` or `1e3`. A code is a word
  like any other, and isn't a number. But `1e-05` is a number, and `0042` is the number `42`.
- **Actions,** in a rule or a scene, are `set DEVICE VALUE`, `wait TIME` and `run SCENE`. Only
  lights and modes can be set. Declare each device and scene before it's used.
- **Rounding** is given by `rounding LIGHT N`. A logged level then fits a rule's if both are above 0
  and they differ by N or less, to the nearest thousandth. Triggers, conditions and states still go
  by the level as logged. A light may have one such line, anywhere below its declaration.
- **Fades** are given by `fade LIGHT TIME`, which applies to every action on that light, and may be
  given once, anywhere below its declaration. `set LIGHT VALUE over TIME` gives one action its own
  fade instead, and `over 0s` means none. A fade doesn't delay the next action.
  - An action with a fade may be logged as late as its fade plus the tolerance after it's due. It
    also fits its *steps*, which are shown as "(on the way)": the levels strictly between the
    light's level just before and the one being set, or for `on`, every rise. `off` is 0, and no
    step starts from `on`, another word or an unreported light.
  - The fade ends early at the light's first change that isn't a step and comes more than the
    tolerance after the action was due. The action is in time for that change, and no later one.
- **Comments,** here and in the log, start at a word that begins with `#`. But in a room's name, `#`
  followed only by digits is part of the name, as in `light lamp in Bedroom #2`.

## The log
Each line of the log has a time, a device and the value that it reported:

    start house home            # Optional: a value from just before the log began.
    start lamp off
    2027-01-09 02:13:07.120 motion on
    2027-01-09 02:13:07.410 lamp 20%

Times are the home's local time. If the rules give a zone, they may also have a UTC offset, as in
`2027-01-09T02:13:07+00:00`. A line that can't be read, or that names an undeclared device, stops
the program with the line's number.

If a trigger or a condition tests a device with `above` or `below`, the log can't give that device a
value that begins with a digit, or a minus and a digit, but isn't a number. So `12lx`, `12,5`, `-3C`
and the code `1e1` stop the program too, even at `start`, while `12%` and `unavailable` are read.

A `start` value holds from the tolerance before the earliest timed line, even if that line repeats a
value. For a daily timer any earlier, a condition on a device is marked `?`. A step of a fade may
start from a `start` value, however early its trigger was.

The oldest line or the newest may come first. Each timed line is compared with the timed line above
it, by its date and time as written, whatever its offset. If more go back than forward, the log is
read as if its lines were reversed. Line numbers are always the file's.

### Logs that can mislead
The program believes the log, and gives no warning of any of these:

- **Exports that overlap** have some lines twice, and both copies are believed. That can add changes
  that never happened, count one fade twice and double a button's presses. Remove the overlap first.
- **A log that's cut inside its last value** is read as it stands. If `lamp 25` is cut to `lamp 2`,
  the lamp is taken to have gone to 2.
- **A `start` line holds from the log's beginning, wherever it stands.** If you join two exports,
  remove the second one's `start` lines, or a rule in the first may be judged by a later value.
- **When the clocks go back,** the pass of the repeated hour that a line is in is guessed from the
  line before it. Unless the times have offsets, that guess can be wrong, and can leave a device in
  the wrong state.

### What makes a log slow
A million lines load in about a second, and in under 300 MB, if each light is set by only a few
rules. Two things make a log slower:

- **Many rules set the same light.** Each change is checked against every trigger and action that
  can set its device, and an action with a fade takes longer to check. With 96 timers that each fade
  20 lights in 10 steps, a million lines take over 6 seconds.
- **A fade has very many steps.** Each step is compared with the steps before it, so a single fade
  of 20,000 steps takes about as long as a million plain lines.

## Dropouts
A light, and no other device, has three causes that need no rule:

- `dropped out`: it changed to `unavailable`.
- `came back lit`: it changed from `unavailable` to `on` or a level above 0, and was `off` just
  before it dropped out.
- `came back`: any other change from `unavailable`.

Each ends a chain, and is shown after any rules that fit too. If the dropout is in the log, the page
says how long it lasted, as in `came back lit after 20s`, and that line opens it.

## Incidents
A light's change *continues a fade* if one and the same firing of an action with a fade is blamed
both for it and for that light's previous change. It then joins that change's incident. Every other
change starts an incident.

A group's `×` count is its number of incidents, and the group with the most comes first. Its list
has a row for each, such as `lamp off → 25 (3 changes)`, which has the time of the first change and
opens it. To get to the later steps, use the list by time (`l`), which has a row for each change.
Headings and the chart of the day count changes.

Grouping and narrowing go by each change. So if an incident's changes have different chains, it
counts once in each of their groups, and its row has just the changes that are in that group and in
the chosen hours.

## What's proved
The proofs hold for any home and log, but don't rule out a panic. They begin once the two files have
been read, and end before anything is drawn. They take on trust the time zone's own data, and the
jobs that are listed under "What's only tested". `stet prove` checks them.

- **Causes.** A rule is a cause of a change just when its trigger came first, its conditions are
  known to have held at the trigger, and it can set that value at that time. That time is when the
  action is due, give or take the tolerance, or before its fade has ended. Every such rule is found,
  and no change causes itself. A `for` timer that's restarted counts only from its new start.
- **Rounding and fades.** No rule is blamed for a value that it doesn't set, unless that's within
  the light's rounding, or is a step of a fade that hasn't ended. With no rounding and no fade, only
  an action's value and its delay count.
- **Dropouts.** `dropped out`, `came back lit` and `came back` are given just as described above. So
  a light came back lit just when it was off, dropped out, and returned lit. No other device has
  these causes, nor does a light that's never unavailable.
- **Local time.** A daily timer goes off at just the instants when the home's clock shows its time.
  `if time is` and `if day is` go by that clock too.
- **Chains.** A change's chain has a link for each of its causes, and no others. A light's or a
  mode's change is unexplained just when no rule or dropout fits it.
- **Groups.** Each change that passes the filter is in exactly one group. Two are in the same group
  just when both are unexplained, or they're of one device and have the same causes all the way
  back, in whatever order those were triggered.
- **Incidents.** Two changes are one incident just when they're of one light, and fades link each of
  its changes to the next, from the one to the other. So an unexplained change is an incident by
  itself, as is every change in a home with no fade.
- **Counts and rows.** A group's list has one row for each incident that has a change in the group,
  and its count is that number of rows. The list by time has a row for each change. Groups are
  sorted with the highest count first.
- **Narrowing.** The filter passes just the changes in its room and hours, leaving out sensors,
  switches and buttons while they're hidden. It alters no chain. The groups and the open list always
  match it, and a group's list has each of its changes once, in order.
- **Every cause is shown.** The page of a light's or a mode's change has the rule and the trigger of
  each of its own causes, and its dropout. A group's summary has a line for each different cause.
- **Other rules.** A rule that sets the device but isn't a cause is always found, if it can set that
  value or was triggered in time. It's given one reason, which is true, and it isn't called stopped
  if it may have made the change, or fired in time by any of its triggers and actions. If it fired
  in time, its reason is a firing, or else a triggering that may have made the change. If its reason
  is that it was stopped, or may have fired, the page says so and lists all of its conditions.
- **Triggers that weren't in time.** A rule that can set the value is called untriggered only if it
  had no trigger from a day before one was needed until a minute after the change, or the tolerance
  if that's longer.
- **Rules that a change triggered.** Each is on the change's page, with what came of it and all of
  its conditions. Here and among the other rules, one that's "still waiting when the log ends" gets
  just those words.
- **Conditions.** A condition is marked ✓ just when it held at the trigger that's shown, and ✗ just
  when it's known to have failed then. A device's "(was …)" is the value that it was judged by. A
  rule is called stopped only if one of its conditions is known to have failed.
- **States.** A device's state at a point in the log is its last change before that point, or else
  its `start` value. No condition is judged by a `start` value for a trigger more than the tolerance
  before the log begins.

## What's only tested
Nothing in this list is proved. `stet test --scripts` runs its tests.

- **Reading the log.** That covers its direction, its order, its repeats, its local times, the
  readings that it refuses, and when it begins and ends. Its order is compared with a plain model,
  and drawn logs are compared with their reverses.
- **Reading the rules.** That covers their triggers, scenes, waits, fades and rounding, and the
  values that they refuse. The scenes are compared with a plain model.
- **Comparing values.** The tests check that a level of 20 counts as `on`, for instance, and that
  `on` doesn't say whether a light is below 50. They also check whether a value is off, lit or
  unavailable, within a rounding of another or between two others, and that codes are told from
  numbers and from each other.
- **The rest of a chain on the page.** That covers its times, that it lists each cause's conditions,
  how it goes further back, and that it names no other cause. It also covers marking a step as
  "(on the way)", the length of a dropout, and which change a dropout's line opens.
- **The rest of what a page says of other rules.** The tests check their order, that the closest of
  a rule's triggers is the one that's shown, and which rules are still waiting. They check that
  reasons other than "stopped" and "may have fired" reach the page, and that it lists no rule as
  triggered that wasn't.
- **The table of states.** The tests check that a page's table has the right state for each device.
- **Groups and rows on the screen.** That covers the order in which groups reach the screen, and the
  order of those with the same count. It also covers gathering a row's changes, its words, such as
  `off → 25 (3 changes)`, and which change it opens.
- **The words and the screen.** That covers the words for rules, times and summaries, the chart of
  the day, the keys, and all that's drawn, such as fitting a list's rows to its width.

The tests also compare the causes with those of a simulated hub, with and without fades, the groups
with chains that are spelled out in full, and the incidents with that hub's and with a plain search.
