start house night
start hall_light off
start hall_motion off
start hall_lux 3
start kitchen_light off
start cat_flap closed
start kitchen_switch off
start porch_light off
start bedside_lamp off
2027-01-04 01:17:04.020 hall_motion on
2027-01-04 01:17:04.391 hall_light 20
2027-01-04 01:17:31.020 hall_motion off
2027-01-04 01:19:31.258 hall_light off
2027-01-04 02:20:19.105 cat_flap open
2027-01-04 02:20:19.397 kitchen_light on
2027-01-04 02:20:21.566 hall_light 20
2027-01-04 02:20:23.105 cat_flap closed
2027-01-04 02:23:19.440 kitchen_light off
2027-01-04 02:25:21.533 hall_light off
2027-01-04 06:45:00.120 house day
2027-01-04 06:45:00.603 bedside_lamp 10
2027-01-04 06:55:00.356 bedside_lamp 80
2027-01-04 07:16:17.798 hall_motion on
2027-01-04 07:16:17.942 hall_light 100
2027-01-04 07:16:37.798 hall_motion off
2027-01-04 07:18:38.022 hall_light off
2027-01-04 08:30:13.965 hall_lux 139
2027-01-04 16:05:01.848 hall_lux 14
2027-01-04 16:30:00.223 porch_light on
2027-01-04 18:10:51.278 kitchen_switch on
2027-01-04 18:10:51.467 kitchen_light on
2027-01-04 19:25:10.317 kitchen_switch off
2027-01-04 19:25:10.555 kitchen_light off
2027-01-04 22:50:55.749 bedside_keypad goodnight
2027-01-04 22:50:56.029 house night
2027-01-04 22:50:56.163 porch_light off
2027-01-04 22:51:26.291 bedside_lamp off
2027-01-05 02:47:24.518 cat_flap open
2027-01-05 02:47:24.735 kitchen_light on
2027-01-05 02:47:26.951 hall_light 20
2027-01-05 02:47:28.518 cat_flap closed
2027-01-05 02:50:24.699 kitchen_light off
2027-01-05 02:52:27.067 hall_light off
2027-01-05 04:12:17.091 cat_flap open
2027-01-05 04:12:17.461 kitchen_light on
2027-01-05 04:12:19.554 hall_light 20
2027-01-05 04:12:21.091 cat_flap closed
2027-01-05 04:15:17.334 kitchen_light off
2027-01-05 04:17:19.700 hall_light off
2027-01-05 06:45:00.249 house day
2027-01-05 06:45:00.750 bedside_lamp 10
2027-01-05 06:55:00.189 bedside_lamp 80
2027-01-05 07:18:27.613 hall_motion on
2027-01-05 07:18:27.923 hall_light 100
2027-01-05 07:18:51.613 hall_motion off
2027-01-05 07:20:51.934 hall_light off
2027-01-05 08:30:10.238 hall_lux 99
2027-01-05 12:40:16.832 hall_motion on
2027-01-05 12:40:56.832 hall_motion off
2027-01-05 13:05:02.083 cat_flap open
2027-01-05 13:05:06.083 cat_flap closed
2027-01-05 16:05:02.473 hall_lux 14
2027-01-05 16:30:00.233 porch_light on
2027-01-05 22:46:34.663 bedside_keypad goodnight
2027-01-05 22:46:34.994 house night
2027-01-05 22:46:35.259 porch_light off
2027-01-05 22:47:05.158 bedside_lamp off
2027-01-06 02:48:12.068 cat_flap open
2027-01-06 02:48:12.369 kitchen_light on
2027-01-06 02:48:14.684 hall_light 20
2027-01-06 02:48:16.068 cat_flap closed
2027-01-06 02:51:12.261 kitchen_light off
2027-01-06 02:53:14.600 hall_light off
2027-01-06 03:41:11.364 cat_flap open
2027-01-06 03:41:11.677 kitchen_light on
2027-01-06 03:41:13.377 hall_motion on
2027-01-06 03:41:14.052 hall_light 20
2027-01-06 03:41:15.364 cat_flap closed
2027-01-06 03:41:33.377 hall_motion off
2027-01-06 03:43:33.568 hall_light off
2027-01-06 03:44:11.618 kitchen_light off
2027-01-06 06:45:00.255 house day
2027-01-06 06:45:00.541 bedside_lamp 10
2027-01-06 06:55:00.121 bedside_lamp 80
2027-01-06 07:12:17.783 hall_motion on
2027-01-06 07:12:17.994 hall_light 100
2027-01-06 07:12:50.783 hall_motion off
2027-01-06 07:14:50.935 hall_light off
2027-01-06 08:30:21.957 hall_lux 91
2027-01-06 16:05:18.470 hall_lux 4
2027-01-06 16:30:00.111 porch_light on
2027-01-06 18:10:22.714 kitchen_switch on
2027-01-06 18:10:22.846 kitchen_light on
2027-01-06 19:25:57.987 kitchen_switch off
2027-01-06 19:25:58.223 kitchen_light off
2027-01-06 21:15:47.691 hall_switch pressed
2027-01-06 21:15:47.948 hall_light 100
2027-01-06 22:30:20.295 bedside_keypad goodnight
2027-01-06 22:30:20.549 house night
2027-01-06 22:30:20.678 hall_light off
2027-01-06 22:30:20.717 porch_light off
2027-01-06 22:30:50.849 bedside_lamp off
2027-01-07 02:23:39.196 cat_flap open
2027-01-07 02:23:39.513 kitchen_light on
2027-01-07 02:23:41.672 hall_light 20
2027-01-07 02:23:43.196 cat_flap closed
2027-01-07 02:26:39.435 kitchen_light off
2027-01-07 02:28:41.731 hall_light off
2027-01-07 04:31:24.613 hall_light 100
2027-01-07 04:32:59.613 hall_light off
2027-01-07 06:45:00.171 house day
2027-01-07 06:45:00.659 bedside_lamp 10
2027-01-07 06:55:00.094 bedside_lamp 80
2027-01-07 07:16:02.465 hall_motion on
2027-01-07 07:16:02.741 hall_light 100
2027-01-07 07:16:22.465 hall_motion off
2027-01-07 07:18:22.740 hall_light off
2027-01-07 08:30:18.585 hall_lux 86
2027-01-07 16:05:28.212 hall_lux 10
2027-01-07 16:30:00.196 porch_light on
2027-01-07 22:33:03.063 bedside_keypad goodnight
2027-01-07 22:33:03.181 house night
2027-01-07 22:33:03.357 porch_light off
2027-01-07 22:33:33.347 bedside_lamp off
