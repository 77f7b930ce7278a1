// Reads a rules file. README.md describes the format.
import time
import tzdata
import ./clock
import ./home {
  Condition, Device, DeviceId, Effect, Home, Kind, Rule, RuleId, Span, Step, Trigger, Watch,
}
import ./syntax { BadLine, mistake }
import ./value { Test, Value, parse_number }

// With no `fade` of its own, an action has its light's, which a later line may give.
data Action { device: DeviceId, value: Value, fade: Span?, route: List<Step>, delay: Span }

type BlockKind = rule | scene

// A rule or a scene, with the scenes that it runs already unfolded into `actions`.
data Block {
  kind: BlockKind,
  name: Text,
  line: Int,
  triggers: List<Trigger> = [],
  conditions: List<Condition> = [],
  actions: List<Action> = [],
  // How long it has waited so far, which delays each later action.
  waited: Span = 0s,
}

type Reader {
  home: Home = Home {},
  blocks: List<Block> = [],
  fades: Map<DeviceId, Span> = Map(),
  has_tolerance: Bool = false,
}

pub fn parse(text: Str) -> Home {
  var reader = Reader {}
  syntax.each_line(text, is_room_number, (line, words) => reader.read(line, words))
  for block in reader.blocks {
    if block.kind is :rule { add_rule(edit reader.home, block, reader.fades) }
  }

  reader.home
}

// Returns whether the word is like the #2 of `light lamp in Bedroom #2`, and so isn't a comment.
fn is_room_number(before: [Str], word: Str) -> Bool {
  [kind, _, "in", ..] = before else return false
  digits = word.strip_prefix("#") else return false
  Kind.from_name(kind) is not none and not digits.is_empty() and digits.bytes.all(b => b.is_digit())
}

fn Reader.read(edit self, line: Int, words: [Str]) {
  match words {
    ["zone", name] => {
      if @home.zone_name is not none { fail mistake("the zone is given twice") }
      @home.zone = tzdata.load(name) else fail mistake("there's no time zone called {name}")
      @home.zone_name = name
    }
    ["tolerance", length] => {
      if @has_tolerance { fail mistake("the tolerance is given twice") }
      (@home.tolerance, @has_tolerance) = (parse_span(length), true)
    }
    ["rounding", name, amount] => {
      edit light = @home.devices[declared_light(@home, name, "rounding")]
      if light.rounding is not none { fail mistake("the rounding of {name} is given twice") }
      light.rounding = parse_rounding(amount)
    }
    ["rounding", ..] => fail mistake("expected `rounding LIGHT N`")
    ["fade", name, length] => {
      light = declared_light(@home, name, "fade")
      if @fades.has(light) { fail mistake("the fade of {name} is given twice") }
      @fades[light] = parse_span(length)
    }
    ["fade", ..] => fail mistake("expected `fade LIGHT TIME`")
    ["rule", name] => @open(Block { kind: :rule, name, line })
    ["scene", name] => @open(Block { kind: :scene, name, line })
    ["when" | "if" | "set" | "wait" | "run", ..] => {
      var block = @blocks.pop() else fail mistake("`{words[0]}` belongs in a rule")
      block.read(@home, @blocks, words)
      @blocks.push(block)
    }
    else => @declare(words)
  }
}

fn Reader.declare(edit self, words: [Str]) {
  kind = Kind.from_name(words[0]) else fail mistake(
    "expected a device, `rule NAME`, `scene NAME`, `zone NAME` or `tolerance TIME`"
  )
  [_, name, "in", _, ..] = words else fail mistake("expected `{kind.name} NAME in ROOM`")
  if name == "time" or name == "day" { fail mistake("a device can't be called {name}") }
  if @home.find_device(name) is not none { fail mistake("there's already a device called {name}") }
  @home.devices.push(Device { name, kind, room: words[3..].join(" ") })
}

fn Reader.open(edit self, take block: Block) {
  if @blocks.any(other => other.kind == block.kind and other.name == block.name) {
    fail mistake("there's already a {block.kind.name} called {block.name}")
  }

  @blocks.push(block)
}

// A test for a word such as <30 or home,night would never pass, and so would wrongly clear its
// rule.
fn has_slip(word: Str) -> Bool {
  word.bytes.any(b => b is '<' | '>' | '=' | '!' | ',' | '|' | '"')
}

// A block can run only the scenes in `earlier`, so no scene can lead back to itself.
fn Block.read(edit self, known: Home, earlier: [Block], words: [Str]) {
  match words {
    ["when" | "if", ..] if @kind is :scene => fail mistake("`{words[0]}` belongs in a rule")
    ["when" | "if", ..] if not @actions.is_empty() or @waited > 0s =>
      fail mistake("`{words[0]}` has to come before the rule's actions")
    ["when" | "if", _, "is", ..] if words[3..].first_where(has_slip) is some(word) =>
      fail mistake("{word} can't be tested for, since it has one of < > = ! , | \"")
    ["when", ..] => @triggers.push_unique(parse_trigger(known, words[1..]))
    ["if", ..] => @conditions.push(parse_condition(known, words[1..]))
    ["set", name, wanted] => {
      device = declared_device(known, name)
      kind = known.devices[device].kind
      if kind.is_input { fail mistake("{name} is a {kind.name}, so it can't be set") }
      @set(device, wanted, none)
    }
    ["set", name, wanted, "over", length] =>
      @set(declared_light(known, name, "over"), wanted, parse_span(length))
    ["set", _, _, "over", ..] => fail mistake("expected a length of time after `over`")
    ["wait", length] => @waited += parse_span(length)
    ["run", name] => {
      scene = earlier.first_where(block => block.kind is :scene and block.name == name)
        else fail mistake("no scene called {name} comes before this {@kind.name}")
      @run(scene)
    }
    else => fail mistake("expected `set DEVICE VALUE`, `wait TIME` or `run SCENE`")
  }
}

fn Block.set(edit self, device: DeviceId, wanted: Str, fade: Span?) {
  route = @waits()
  @actions.push(Action { device, value: Value.parse(wanted), fade, route, delay: @waited })
}

fn Block.run(edit self, scene: Block) {
  for action in scene.actions {
    var route = @waits()
    route.push(:scene(scene.name))
    route.extend(action.route)
    @actions.push(Action { ..action, route, delay: @waited + action.delay })
  }

  @waited += scene.waited
}

fn Block.waits(self) -> List<Step> {
  if @waited > 0s { [:wait(@waited)] } else { [] }
}

// Each of the rule's actions becomes an effect for each of its triggers.
fn add_rule(edit built: Home, block: Block, fades: Map<DeviceId, Span>) {
  if block.triggers.is_empty() {
    fail BadLine { line: block.line, message: "rule {block.name} has no `when`" }
  }

  built.rules.push(Rule {
    name: block.name,
    triggers: block.triggers,
    conditions: block.conditions,
  })

  rule = RuleId.at(built.rules, built.rules.size - 1)
  for trigger in block.triggers {
    for action in block.actions {
      fade = action.fade else fades.get(action.device) else 0s
      effect = Effect {
        rule,
        trigger,
        route: action.route,
        delay: action.delay,
        value: action.value,
        fade,
      }

      built.devices[action.device].effects.push_unique(effect)
    }
  }
}

fn parse_trigger(known: Home, words: [Str]) -> Trigger {
  match words {
    ["time", "is", alarm] =>
      :timer(time.TimeOfDay.parse(alarm) else fail mistake("expected a time such as 06:30"))
    [name, "changes"] => :watch(Watch { device: declared_device(known, name), test: none })
    [name, "is", ..] => {
      device = declared_device(known, name)
      rest = words[1..]
      end = rest.find("for") else return :watch(Watch { device, test: parse_test(rest) })
      [_, length] = rest[end..] else fail mistake("expected a length of time after `for`")
      :watch(Watch { device, test: parse_test(rest[..end]), hold: parse_span(length) })
    }
    else => fail mistake("expected `DEVICE is VALUE`, `DEVICE changes` or `time is 06:30`")
  }
}

fn parse_condition(known: Home, words: [Str]) -> Condition {
  match words {
    ["time", "is", window] =>
      :window(clock.Window.parse(window) else fail mistake("expected a range such as 22:00-06:00"))
    ["day", "is", _, ..] => :days(words[2..].map(name => parse_weekday(name)))
    [name, "is", ..] => :state(declared_device(known, name), parse_test(words[1..]))
    else => fail mistake("expected `DEVICE is VALUE`, `time is 22:00-06:00` or `day is sat sun`")
  }
}

fn parse_test(words: [Str]) -> Test {
  match words {
    ["is", "not", unwanted] => :differs(Value.parse(unwanted))
    ["is", "above", limit] => :above(parse_limit(limit))
    ["is", "below", limit] => :below(parse_limit(limit))
    ["is", wanted] if wanted is not ("not" | "above" | "below") => :equals(Value.parse(wanted))
    else => fail mistake("expected `is VALUE`, `is not VALUE`, `is above N` or `is below N`")
  }
}

fn parse_limit(text: Str) -> F64 {
  parse_number(text) else fail mistake("{text} isn't a number")
}

fn parse_rounding(text: Str) -> F64 {
  if parse_number(text) is some(amount) and amount >= 0.0 { return amount }
  fail mistake("expected a rounding of 0 or more, such as 0.5, not {text}")
}

fn parse_weekday(name: Str) -> clock.Weekday {
  clock.Weekday.from_name(name) else fail mistake("expected a day from mon to sun, not {name}")
}

fn parse_span(text: Str) -> Span {
  if time.parse_duration(text) is some(length) and length >= 0s { return length }
  fail mistake("expected a length of time such as 500ms, 2m or 1h30m, not {text}")
}

fn declared_device(known: Home, name: Str) -> DeviceId {
  known.find_device(name) else fail mistake("no device called {name} has been declared")
}

fn declared_light(known: Home, name: Str, keyword: Str) -> DeviceId {
  device = declared_device(known, name)
  kind = known.devices[device].kind
  if kind is not :light {
    fail mistake("`{keyword}` is for lights, and {name} is a {kind.name}")
  }

  device
}
