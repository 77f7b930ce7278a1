# Why the Light Came On

Opens any change in a home's lighting log into the chain of sensors, scenes and timers that could
have caused it. It's a full-screen terminal program, which only reads its two files.

    stet build
    tmp/main demo/home.rules demo/events.log

The demo's customer says that the hall light comes on at night. Press `r` twice for the hall, `n`
for the night, and Enter twice to open the first incident of the largest group. It's the cat:

    Mon 02:20:21.566 hall_light off → 20 (light, Hall)
                     └ rule follow_kitchen → wait 2s → scene night_path → set 20
                       │ ✓ if house is night (was night)
    Mon 02:20:19.397   │ when kitchen_light is on
    Mon 02:20:19.397   └ kitchen_light off → on (light, Kitchen)
                         └ rule back_door → set on
                           │ ✓ if time is 22:00-06:00 (was 02:20:19)
    Mon 02:20:19.105       │ when cat_flap is open
    Mon 02:20:19.105       └ cat_flap closed → open (sensor, Kitchen)

Below the chain are the rules that didn't cause the change and what stopped them, the rules that it
triggered, and the state of every device just before it.

| Key | What it does |
|-|-|
| ↑ ↓, Page Up, Page Down, Home, End | Move |
| Enter, Esc | Open a group, an incident or the change behind a line, and go back |
| ← → | The previous or next incident, while one is open |
| `l` | List the changes by time, and not by group |
| `r` `R` | The next or previous room |
| `h` `H`, `+` `-` | Move the hours later or earlier, and take an hour more or less |
| `n`, `a` | The night (22:00 to 06:00), or all rooms and hours |
| `s` | Show or hide the changes of sensors, switches and buttons |
| `q` | Quit |

## The rules file

    zone Europe/London          # Optional. Without it, the clocks never change.
    tolerance 2s                # Optional. How far from its due time an effect may be logged.

    light  lamp   in Living room
    mode   house  in Whole house
    sensor motion in Living room
    switch wall   in Living room
    button bell   in Porch

    scene glow
      set lamp 20

    rule night_walk
      when motion is on         # Any one of the triggers will do.
      when bell is pressed
      if house is not away      # All of the conditions have to hold.
      if time is 22:00-06:00
      run glow
      wait 5m
      set lamp off

    rule wall_on                # A wired switch is written as a rule too.
      when wall is on
      set lamp on

- **Triggers:** `when DEVICE TEST`, `when DEVICE TEST for 2m`, `when DEVICE changes` and
  `when time is 06:30`. A test triggers when it starts to pass, or for a button, at each press.
- **Conditions:** `if DEVICE TEST`, `if time is 22:00-06:00` and `if day is sat sun`.
- **Tests:** `is VALUE`, `is not VALUE`, `is above N` and `is below N`. A value is one word or a
  number. Any level above 0 counts as `on`, and 0 as `off`.
- **Actions,** in a rule or a scene: `set DEVICE VALUE`, `wait TIME` and `run SCENE`. Only lights
  and modes can be set. Declare each device and scene before it's used.

## The log

    start house home            # Optional: a value from before the log began.
    start lamp off
    2027-01-09 02:13:07.120 motion on
    2027-01-09 02:13:07.410 lamp 20%

Times are the home's local time. If the rules give a zone, they may also have a UTC offset, as in
`2027-01-09T02:13:07+00:00`. A line that can't be read, or that names an undeclared device, stops
the program with the line's number. A million lines load in about a second, in under 300 MB.

## What's proved
- A rule is found to be a cause only if its trigger came first, its conditions held at the trigger's
  time, and it sets that value at that delay, give or take the tolerance. No change causes itself.
- Every cause that fits and that a device triggered is found. Daily timers are only tested, both
  for being found and for going off at the right time.
- Each change that passes the filter is in exactly one group. A group has all of those changes that
  were given its chain, or that were marked as unexplained, and no others.
- A device's state at a point in the log is its last change before that point, or else its starting
  value.
- A rule counts as stopped only if one of its conditions is known to have failed.

These rest on parts that are only tested: reading the two files, unfolding scenes, comparing a value
with a test, local time, and which room and hour a change is in. Giving each change its chain or
marking it as unexplained, choosing which other rules to mention and all that's drawn on the screen
are only tested too. The tests also compare the causes with those of a simulated hub, and the groups
with chains that are spelled out in full.
