// A home's devices and automation rules, as its rules file gives them.
import time
import zone { Zone }
import ./clock
import ./value { Test, Value }

pub type DeviceId = index of Home.devices
pub type RuleId = index of Home.rules

pub type Span = Duration where it >= 0s

// Rules can't set an input, so a chain of causes ends there.
pub table Kind | is_input: Bool {
  light        | false
  mode         | false
  sensor       | true
  switch       | true
  button       | true
}

pub data Device {
  name: Text,
  kind: Kind,
  room: Text,
  // How far a light's logged level may be from the one that it was set to.
  rounding: F64? = none,
  effects: List<Effect> = [],
}

// One way for a rule to set a device: one of its triggers, followed by one of its actions. Scenes
// are unfolded as the rules are read, so `route` has the scenes and waits that lead from the rule
// to the device, and `delay` is the sum of its waits. `fade` is how long the device then takes to
// reach the value.
pub data Effect {
  rule: RuleId,
  trigger: Trigger,
  route: List<Step>,
  delay: Span,
  value: Value,
  fade: Span,
}

pub type Step = scene(Text) | wait(Span)

// A rule as it's written. It fires when any of its triggers goes off, if all of its conditions
// hold. Its actions are kept as effects, with the devices that they set.
pub data Rule { name: Text, triggers: List<Trigger>, conditions: List<Condition> }

pub type Trigger = watch(Watch) | timer(time.TimeOfDay)

// Goes off once the device has started to pass the test and has kept passing it for `hold`. With
// no test, it goes off at any change.
pub data Watch { device: DeviceId, test: Test?, hold: Span = 0s }

pub type Condition = state(DeviceId, Test) | window(clock.Window) | days(List<clock.Weekday>)

pub data Home {
  devices: List<Device> = [],
  rules: List<Rule> = [],
  // How far from the time that it's due a rule's effect may be logged.
  tolerance: Span = 2s,
  // With no zone, the home's clocks never change.
  zone_name: Text? = none,
  zone: Zone = Zone.new_utc(),
}

pub fn Home.find_device(self, name: Str) -> DeviceId? {
  DeviceId.at(@devices, try @devices.find_where(device => device.name == name))
}

// Returns the devices that a trigger or a condition tests with `above` or `below`.
pub fn Home.devices_with_limits(self) -> Set<DeviceId> {
  var found = Set<DeviceId>()
  for rule in @rules {
    for trigger in rule.triggers {
      if trigger is :watch(watch) and watch.test is some(:above(_) | :below(_)) {
        found.add(watch.device)
      }
    }

    for condition in rule.conditions {
      if condition is :state(device, :above(_) | :below(_)) { found.add(device) }
    }
  }

  found
}
