# The customer says that the hall light turns itself on at night.
zone Europe/London

mode   house          in Whole house
light  hall_light     in Hall
sensor hall_motion    in Hall
sensor hall_lux       in Hall
button hall_switch    in Hall
light  kitchen_light  in Kitchen
sensor cat_flap       in Kitchen
switch kitchen_switch in Kitchen
light  porch_light    in Porch
light  bedside_lamp   in Bedroom
button bedside_keypad in Bedroom

scene night_path
  set hall_light 20

scene all_off
  set hall_light off
  set porch_light off
  wait 30s
  set bedside_lamp off

scene sunrise
  set bedside_lamp 10
  wait 10m
  set bedside_lamp 80

rule goodnight
  when bedside_keypad is goodnight
  set house night

rule lights_out
  when house is night
  run all_off

rule wake_up
  when time is 06:45
  if house is night
  set house day
  run sunrise

rule dusk
  when time is 16:30
  set porch_light on

rule hall_walk
  when hall_motion is on
  if house is day
  if hall_lux is below 30
  set hall_light 100

rule hall_night_walk
  when hall_motion is on
  if house is night
  run night_path

rule hall_empty
  when hall_motion is off for 2m
  set hall_light off

rule hall_button
  when hall_switch is pressed
  if hall_light is off
  set hall_light 100

rule kitchen_on
  when kitchen_switch is on
  set kitchen_light on

rule kitchen_off
  when kitchen_switch is off
  set kitchen_light off

rule back_door
  when cat_flap is open
  if time is 22:00-06:00
  set kitchen_light on
  wait 3m
  set kitchen_light off

rule follow_kitchen
  when kitchen_light is on
  if house is night
  wait 2s
  run night_path
  wait 5m
  set hall_light off
