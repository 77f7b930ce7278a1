// The log's changes in order, and the state of any device at any point among them.
import ./home { DeviceId }
import ./value { Value }

// `line` is where the log has it.
pub data Change { at: Moment, device: DeviceId, value: Value, line: Int }

// A point in the timeline is a count of the changes that have been `seen`. That tells apart
// changes that were logged with the same time.
pub type Timeline {
  // The values that devices had before the log began, for those where that's known.
  pub readonly starts: Map<DeviceId, Value>,
  pub readonly changes: List<Change> = [],
  // The times of the log's first and last reports, which may not be changes.
  pub readonly beginning: Moment? = none,
  pub readonly end: Moment? = none,
  // The positions of each device's changes.
  histories: Map<DeviceId, List<Size>> = Map(),
}
  claim every j in 0..@changes.size {
    every i in 0..j { @changes[i].at <= @changes[j].at }
  }
  claim every device, history in @histories { is_history(@changes, device, history) }
  claim every change in @changes { @histories.has(change.device) }

pub spec fn is_history(changes: [Change], device: DeviceId, history: [Size]) -> Bool {
  (every j in 0..history.size {
    every i in 0..j { history[i] < history[j] }
  })
    and (every index in history { index < changes.size and changes[index].device == device })
    and (every index, change in changes {
      if change.device == device { history.has(index) }
    })
}

pub fn Timeline.new(take starts: Map<DeviceId, Value>) -> Timeline { Timeline { starts } }

pub fn Timeline.add(edit self, change: Change) {
  require @changes.last() is none or @changes[@changes.size - 1].at <= change.at
  claim identical(@changes, old @changes + [change])

  @histories.get_or_insert(change.device, []).push(@changes.size)
  @changes.push(change)
  @extend_to(change.at)
}

// Even a report that isn't a change shows that the log was being kept then.
pub fn Timeline.extend_to(edit self, at: Moment) { (@beginning, @end) = (@beginning else at, at) }

// Returns the positions of the device's changes, the earliest first.
pub fn Timeline.history(self, device: DeviceId) -> [Size] {
  claim is_history(@changes, device, result)

  @histories.get(device) else []
}

// Returns the position of the device's last change among the first `seen`.
pub fn Timeline.last_change(self, device: DeviceId, seen: Size) -> Size? {
  claim if result is some(last) {
    last < seen and last < @changes.size and @changes[last].device == device
  }

  claim every index, change in @changes {
    if index < seen and change.device == device { result is some(last) and index <= last }
  }

  history = try @histories.get(device)
  count = history.partition_point(index => index < seen)
  if count == 0 { none } else { history[count - 1] }
}

// Returns the device's value after the first `seen` changes, or none if the log hasn't said.
pub fn Timeline.state(self, device: DeviceId, seen: Size) -> read Value? {
  claim match @last_change(device, seen) {
    some(last) => result is some(found) and identical(found, @changes[last].value)
    none => identical(result, @starts.get(device))
  }

  last = @last_change(device, seen) else return @starts.get(device)
  @changes[last].value
}

// Returns how many changes came before this instant.
pub fn Timeline.count_before(self, at: Moment) -> Size {
  claim result <= @changes.size
  claim every index, change in @changes { (index < result) == (change.at < at) }

  @changes.partition_point(change => change.at < at)
}
