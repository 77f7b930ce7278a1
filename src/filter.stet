// Narrows the log by room and hour. It only picks among changes whose chains are already known, so
// a cause in another room or hour is never lost.
import time { Hour }
import ./analysis { Analysis }

pub type HourCount = Int where 1 <= it <= 24

// A run of hours on the home's clock, which may go past midnight.
pub data Hours { from: Hour = 0, count: HourCount = 24 }

pub const night = Hours { from: 22, count: 8 }

// With no room, it shows every room. Inputs are sensors, switches and buttons.
pub data Filter { room: Text? = none, hours: Hours = Hours {}, shows_inputs: Bool = false }

pub fn Hours.has(self, hour: Hour) -> Bool {
  claim result == (@from <= hour < @from + @count or @from <= hour + 24 < @from + @count)

  (hour - @from).floor_mod(24) < @count
}

// Moves the run by an hour, later for 1 and earlier for -1. The whole day becomes its first or its
// last hour.
pub fn Hours.moved(self, step: Int) -> Hours {
  if @count == 24 {
    return Hours { from: if step > 0 { 0 } else { 23 }, count: 1 }
  }

  Hours { ..self, from: (@from + step).floor_mod(24) }
}

// Moves the end of the run, unless that would leave under an hour or over a day.
pub fn Hours.stretched(self, step: Int) -> Hours {
  Hours { ..self, count: HourCount.of(@count + step) else @count }
}

pub fn Hours.label(self) -> Text {
  if @count == 24 { return "all day" }
  "{@from.zero_pad(2)}:00-{((@from + @count) % 24).zero_pad(2)}:00"
}

fn Filter.shows_device(self, study: Analysis, index: Size) -> Bool {
  device = study.home.devices[study.log.changes[index].device]
  (@room is none or @room == device.room) and (@shows_inputs or not device.kind.is_input)
}

fn hour_of(study: Analysis, index: Size) -> Hour {
  study.home.zone.to_local(study.log.changes[index].at).time.hour
}

// The change is in the room, at one of the hours on the home's clock, and isn't a hidden input's.
pub spec fn Filter.passes(self, study: Analysis, index: Size) -> Bool {
  change = study.log.changes.get(index) else return false
  device = study.home.devices.get(Int(change.device)) else return false
  (if @room is some(room) { device.room == room })
    and (@shows_inputs or device.kind is :light | :mode)
    and @hours.has(study.home.zone.to_local(change.at).time.hour)
}

// Returns the positions of the changes that pass, in order.
pub fn Filter.apply(self, study: Analysis) -> List<Size> {
  claim every index in result { index < study.log.changes.size }
  claim every index in 0..study.log.changes.size { result.has(index) == @passes(study, index) }

  claim every j in 0..result.size {
    every i in 0..j { result[i] < result[j] }
  }

  List
    .filled_by(study.log.changes.size, index => Size(index))
    .filter(index => @shows_device(study, index) and @hours.has(hour_of(study, index)))
}

// Counts the changes in every hour of the day, even those that are filtered out, to show where to
// look.
pub fn Filter.count_by_hour(self, study: Analysis) -> [Int; 24] {
  var counts = [0; 24]
  for index in 0..study.log.changes.size {
    if @shows_device(study, index) { counts[hour_of(study, index)] += 1 }
  }

  counts
}

// Returns the next room for 1, or the one before for -1. Every room at once comes between the last
// and the first.
pub fn Filter.next_room(self, study: Analysis, step: Int) -> Text? {
  var choices: List<Text?> = [none]
  for device in study.home.devices { choices.push_unique(device.room) }
  current = choices.find(@room) else panic("a filter's room is one of the home's")
  choices[(current + step).floor_mod(choices.size)]
}
