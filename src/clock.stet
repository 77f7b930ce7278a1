// The home's wall clock. Rules and people speak in local time, while the log is kept in instants.
import time
import zone { Zone }

// A stretch of each day, which includes `from` and leaves out `until`. It may run past midnight.
pub data Window { from: time.TimeOfDay, until: time.TimeOfDay } where from != until

pub type Weekday = mon | tue | wed | thu | fri | sat | sun

// Reads a window such as "22:00-06:00". Ends that are equal could mean always or never, so they're
// refused.
pub fn Window.parse(text: Str) -> Window? {
  (first, second) = text.cut('-')
  from = try time.TimeOfDay.parse(first)
  until = try time.TimeOfDay.parse(try second)
  if from == until { none } else { Window { from, until } }
}

// How long it is from `from` until a clock next shows `until`.
spec fn ms_until(from: time.TimeOfDay, until: time.TimeOfDay) -> Int {
  (until.ms_since_midnight() - from.ms_since_midnight()).floor_mod(86_400_000)
}

pub fn Window.has(self, now: time.TimeOfDay) -> Bool {
  claim result == (ms_until(@from, now) < ms_until(@from, @until))

  if @from < @until { @from <= now < @until } else { now >= @from or now < @until }
}

pub fn Window.label(self) -> Text { "{time_label(@from)}-{time_label(@until)}" }

// Leaves out seconds and milliseconds that are 0.
pub fn time_label(now: time.TimeOfDay) -> Text {
  var label = "{now.hour.zero_pad(2)}:{now.minute.zero_pad(2)}"
  if now.second != 0 or now.ms != 0 { label.add(":{now.second.zero_pad(2)}") }
  if now.ms != 0 { label.add(".{now.ms.zero_pad(3)}") }
  label
}

pub fn weekday(local: Zone, at: Moment) -> Weekday {
  Weekday.all[local.to_local(at).date.weekday() - 1]
}

// The home's clocks show exactly this time at this instant. When they change, a time that they show
// twice goes off twice, and one that they skip doesn't.
pub spec fn is_strike(local: Zone, alarm: time.TimeOfDay, at: Moment) -> Bool {
  shown = at.micros() + 1_000_000 * local.offset_at(at).seconds
  shown.floor_mod(86_400_000_000) == 1000 * alarm.ms_since_midnight()
}

// Returns the instants in `from..=to` at which a daily timer for this time goes off, the earliest
// first. It can't go a date at a time, since clocks have been put back across midnight.
pub fn strikes(local: Zone, alarm: time.TimeOfDay, from: Moment, to: Moment) -> List<Moment> {
  claim every at: Moment {
    result.has(at) == (from <= at <= to and is_strike(local, alarm, at))
  }

  claim every j in 0..result.size {
    every i in 0..j { result[i] < result[j] }
  }

  var found = List<Moment>(), cursor = from.micros()
  while Moment.checked_from_micros(cursor) is some(now) and now <= to {
    invariant from.micros() <= cursor
    invariant every at: Moment {
      found.has(at) == (from <= at <= to and at.micros() < cursor and is_strike(local, alarm, at))
    }

    shown = cursor + 1_000_000 * local.offset_at(now).seconds
    due = cursor + (1000 * alarm.ms_since_midnight() - shown).floor_mod(24h.micros())
    if local.next_change(now) is some(change) and change.micros() <= due {
      cursor = change.micros()
    } else {
      if Moment.checked_from_micros(due) is some(at) and at <= to { found.push(at) }
      cursor = due + 1
    }
  }

  found
}
