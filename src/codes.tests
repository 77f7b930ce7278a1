// Codes, such as a key fob's ID, and how they're told from numbers, from the files to the page.
import ./helpers { analyze }
import ./page_helpers { chain, no_rule, states }

fn fob_rule(kind: Str, code: Str) -> Text {
  "{kind} tag in Hall\nrule mum\nwhen tag is {code}\nset lamp on"
}

fn fob_used(code: Str) -> Text { "start lamp off\n02:00:00 tag {code}\n02:00:01 lamp on" }

test "another key fob doesn't get a rule blamed, and is shown as it was logged" {
  (wanted, used, shown) =
    each(("36103254567890052", "36103254567890051", "36103254567890051"), ("00E1", "00E7", "00e7"))
  rules = fob_rule("button", wanted)
  expect chain(rules, fob_used(used)).ends_with(no_rule)
  expect states(rules, fob_used(used)).contains("tag    {shown} ")
}

test "a rule's own key fob gets it blamed, as does a short number without its zeros" {
  (wanted, used) =
    each(("36103254567890052", "36103254567890052"), ("00E1", "00e1"), ("0042", "42"))
  expect chain(fob_rule("button", wanted), fob_used(used)).contains("└ rule mum → set on")
}

test "a reading with a long fraction or a signed exponent is a number" {
  rules = "rule walk\nwhen pir is on\nif lux is below 30\nset lamp on"
  events = "start lux {each("23.400000000000002", "1e-05")}\n02:00:00 pir on\n02:00:01 lamp on"
  expect chain(rules, events).contains("└ rule walk → set on")
}

table Sign | written: Str {
  bare     | ""
  minus    | "-"
  plus     | "+"
}

type Digit = Int where 0 <= it <= 9
type Exponent = List<Digit> where 1 <= it.size <= 3
type StemSize = Int where 0 <= it <= 23

// Two IDs of 1 to 24 digits, which are alike but for their last digit and an extra 0 in front.
data Twins { stem: [Digit; 23], stem_size: StemSize, last: (Digit, Digit), is_padded: Bool }

fn Twins.written(self) -> (Text, Text) {
  stem = @stem[..@stem_size].map(digit => "{digit}").join("")
  ("{stem}{@last.0}", "{if @is_padded { "0" } else { "" }}{stem}{@last.1}")
}

// Every use of a value has to agree on whether these two are one: a trigger, a condition, an action
// and the log's repeats.
fn expect_one_just_when(are_one: Bool, first: Str, second: Str) {
  expect chain(fob_rule("button", first), fob_used(second)).contains("rule mum") == are_one
  guarded = "rule r\nwhen pir is on\nif house is {first}\nset lamp on"
  expect chain(guarded, "start house {second}\n02:00 pir on\n02:00 lamp on").contains("rule r")
    == are_one
  setter = "rule r\nwhen pir is on\nset house {first}"
  expect chain(setter, "02:00 pir on\n02:00 house {second}").contains("rule r") == are_one
  expect analyze("", "start pir {first}\n02:00 pir {second}").log.changes.is_empty() == are_one
}

test "long whole numbers are one just when they're written alike, and short ones when they're equal" (
  twins: Twins,
  sign: Sign,
) {
  (first, second) = twins.written()
  is_long = second.size >= 16
  are_one = if is_long { first == second } else { first.to_int() == second.to_int() }
  expect_one_just_when(are_one, "{sign.written}{first}", "{sign.written}{second}")
  if is_long {
    code = "{sign.written}{second}"
    expect chain("", "02:00 pir {code}") == "pir ? → {code} (sensor, Hall)"
  }
}

test "digits around an E are one just when they're written alike, but for capitals" (
  twins: Twins,
  exponents: (Exponent, Exponent),
) {
  (first, second) = twins.written()
  ends = [exponents.0, exponents.1].map(digits => digits.map(digit => "{digit}").join(""))
  (letter, end) = (each("E", "e"), ends[each(0, 1)])
  code = "{second}{letter}{end}"
  expect_one_just_when(first == second and ends[0] == end, "{first}E{ends[0]}", code)
  expect chain("", "02:00 pir {code}") == "pir ? → {second}e{end} (sensor, Hall)"
}
