// What a device can report, and the tests that a rule can put to it.
import unicode

// A word such as "on", "away" or a key fob's code, or a number such as a brightness or a reading.
pub type Value = word(Text) | number(F64)

pub type Test = equals(Value) | differs(Value) | above(F64) | below(F64)

// An F64 can tell apart all whole numbers that have fewer digits than this.
const code_digits = 16

fn is_digits(text: Str) -> Bool { not text.is_empty() and text.bytes.all(b => b.is_digit()) }

// Returns whether the text is an ID that only looks like a number, such as "36103254567890051" or
// "00E1".
fn is_code(text: Str) -> Bool {
  if text.bytes.find_where(b => b is 'e' | 'E') is some(at) {
    return is_digits(text[..at]) and is_digits(text[at + 1..])
  }

  unsigned = text.strip_prefix("+") else text.trim_prefix("-")
  unsigned.size >= code_digits and is_digits(unsigned)
}

// Reads a number such as "20", "-3.5" or "20%". A code isn't one.
pub fn parse_number(text: Str) -> F64? {
  if is_code(text) { return none }
  number = try text.trim_suffix("%").to_float()
  if number.is_finite() { number + 0.0 } else { none }  // Adding 0 turns -0 into 0.
}

// Returns whether the text begins as a number does but isn't one, like "12lx", "12,5" or "-3C".
pub fn is_malformed_number(text: Str) -> Bool {
  text.trim_prefix("-").get(0) is some(first) and first.is_digit() and parse_number(text) is none
}

pub fn Value.parse(text: Str) -> Value {
  if parse_number(text) is some(number) { :number(number) } else { :word(unicode.lower(text)) }
}

pub fn Value.label(self) -> Text {
  match self {
    :word(word) => word
    :number(number) => "{number}"
  }
}

// "on" has no level, since it doesn't say how bright.
fn Value.level(self) -> F64? {
  match self {
    :word(word) => if word == "off" { 0.0 } else { none }
    :number(number) => number
  }
}

fn Value.is_on(self) -> Bool { self is :word(word) and word == "on" }

pub fn Value.is_off(self) -> Bool { @level() == 0.0 }

pub fn Value.is_lit(self) -> Bool { @is_on() or (@level() is some(level) and level > 0.0) }

pub fn Value.is_unavailable(self) -> Bool { self is :word(word) and word == "unavailable" }

// Returns whether a device with this value is what a rule calls `wanted`, or none if that depends
// on how bright "on" is. A dimmer at any level above 0 is "on", and "off" is the same as 0.
fn Value.counts_as(self, wanted: Value) -> Bool? {
  if @is_on() and wanted.level() is some(level) and level > 0.0 { return none }
  level = @level() else return self == wanted
  if wanted.is_on() { level > 0.0 } else { wanted.level() == level }
}

// Returns whether a device that was set to `wanted` could report this value.
pub fn Value.may_be(self, wanted: Value) -> Bool { @counts_as(wanted) != false }

// Returns whether both are levels above 0, and differ by `rounding` or less, to the nearest
// thousandth.
pub fn Value.is_near(self, wanted: Value, rounding: F64) -> Bool {
  (some(level), some(target)) = (@level(), wanted.level()) else return false
  level > 0.0 and target > 0.0 and ((level - target).abs() * 1000.0).round() / 1000.0 <= rounding
}

// Returns whether this level is strictly between `before` and `wanted`. Any rise leads to "on".
pub fn Value.is_between(self, before: Value, wanted: Value) -> Bool {
  (some(level), some(start)) = (@level(), before.level()) else return false
  if wanted.is_on() { return level > start }
  target = wanted.level() else return false
  start < level < target or target < level < start
}

// Returns whether the value passes, or none if that depends on how bright "on" is.
pub fn Test.judge(self, value: Value) -> Bool? {
  match self {
    :equals(wanted) => value.counts_as(wanted)
    :differs(unwanted) => value.counts_as(unwanted).map(is_same => not is_same)
    :above(limit) | :below(limit) if value.is_on() => if limit > 0.0 {
      none
    } else {
      self is :above(_)
    }
    :above(limit) => value.level() is some(level) and level > limit
    :below(limit) => value.level() is some(level) and level < limit
  }
}

// Returns whether the value is known to pass.
pub fn Test.accepts(self, value: Value) -> Bool { @judge(value) == true }

// Returns the test as it's written in a rule, after the device's name.
pub fn Test.label(self) -> Text {
  match self {
    :equals(wanted) => "is {wanted.label()}"
    :differs(unwanted) => "is not {unwanted.label()}"
    :above(limit) => "is above {limit}"
    :below(limit) => "is below {limit}"
  }
}
