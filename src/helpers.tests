// Small homes and logs for the tests.
import time
import ./analysis { Analysis }
import ./home { DeviceId, Home }
import ./log_file
import ./rules_file
import ./timeline { Timeline }

const usual_devices = """
  light lamp in Hall
  light spot in Kitchen
  mode house in House
  sensor pir in Hall
  sensor lux in Hall
  button bell in Porch
  """

pub const hall_devices = """
  light lamp in Hall
  light spot in Hall
  sensor pir in Hall
  mode house in Hall
  """

// A line of the log that begins with a time of day is on Saturday, 9 January 2027.
fn dated(events: Str) -> Text {
  events.lines().map(line => if line.get(2) == ':' { "2027-01-09 {line}" } else { line }).join("\n")
}

// Reads these rules, after the lines that declare the devices.
pub fn load_home(rules: Str, devices: Str = usual_devices) -> Home {
  rules_file.parse("{devices}\n{rules}") catch e { panic("rules: {e.message}") }
}

pub fn load(rules: Str, events: Str, devices: Str = usual_devices) -> (Home, Timeline) {
  known = load_home(rules, devices)
  log = log_file.parse(known, dated(events)) catch e { panic("log: {e.message}") }
  (known, log)
}

pub fn analyze(rules: Str, events: Str, devices: Str = usual_devices) -> Analysis {
  (known, log) = load(rules, events, devices)
  Analysis.new(known, log)
}

pub fn device_id(known: Home, name: Str) -> DeviceId {
  known.find_device(name) else panic("the test's home has no {name}")
}

pub fn saturday(time_of_day: Str) -> Moment {
  time.parse("2027-01-09T{time_of_day}Z") else panic("that's a time")
}

// Rules r0, r1 and so on each turn the spot on when the bell rings, and the lamp follows the spot.
pub fn rivals(count: Size) -> Text {
  rules = List.filled_by(count, number => "rule r{number}\nwhen bell is pressed\nset spot on\n")
  "{rules.join("")}rule follow\nwhen spot is on\nset lamp on"
}

// The lamp drops out twice. It was off before the first time, and lit before the second.
pub const two_dropouts = """
  start lamp off
  02:00:00 lamp unavailable
  02:00:20 lamp 100
  02:10:00 lamp unavailable
  02:10:05 lamp 100
  02:20:00 lamp off
  02:30:00 house unavailable
  """

// Each of these is called `walk`, and lights the lamp when the sensor comes on.
pub const walk_to_on = "rule walk\nwhen pir is on\nset lamp on"
pub const walk_to_25 = "rule walk\nwhen pir is on\nset lamp 25"
pub const fading_walk = "fade lamp 3s\n{walk_to_25}"

// The sensor comes on, and the lamp takes as long to reach 25 as `fading_walk` allows.
pub const one_fade = "02:00:00 pir on\n02:00:01 lamp 8\n02:00:03 lamp 17\n02:00:05 lamp 25"

// The sensor fades the lamp to 25, and by day to 100 as well.
pub const walk_and_bright =
  "fade lamp 1s\n{walk_to_25}\nrule bright\nwhen pir is on\nif house is day\nset lamp 100"

// The lamp rises to 25 and past it, within a second of the sensor.
pub const quick_ramp = """
  start lamp off
  02:00:00 pir on
  02:00:00.300 lamp 8
  02:00:00.600 lamp 25
  02:00:00.900 lamp 60
  """

pub const walk_and_follow = "{walk_to_25}\nrule follow\nwhen lamp is on\nset spot on"

// The lamp comes back lit, just after this line of the log, and the spot follows it.
pub fn lit_after(line: Str) -> Text {
  "start lamp off\n02:00:00 lamp unavailable\n{line}\n02:00:20 lamp 25\n02:00:21 spot on"
}

// The sensor or a timer turns the spot on, and the lamp follows it.
pub const spot_rules = """
  scene glow
    set lamp 20
  rule walk
    when pir is on
    if house is away
    if time is 22:00-06:00
    set spot on
  rule alarm
    when time is 01:00
    if day is sat sun
    set spot on
  rule follow
    when spot is on
    wait 2s
    run glow
  """
