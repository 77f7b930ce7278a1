// These tests run the real main on a fake terminal. Time is simulated, so waiting takes no time.
import sockets { FakeSignals }
import system { FakeDisk, FakeEnv, FakeLog, FakeStdin, FakeStdout }
import unix { FakeTerminal }

fn disk_with_home() -> FakeDisk {
  var disk = FakeDisk.new()
  disk.files["home.rules"] = copy "light lamp in Hall".bytes
  disk.files["events.log"] = copy "2027-01-09 02:00:00 lamp on".bytes
  disk
}

with Env = FakeEnv { vars: Map(), arguments: ["home.rules", "events.log"] },
  Fs, Disk = disk_with_home(),
  Log = FakeLog.new(),
  Signals = FakeSignals.new(),
  Stdin = FakeStdin { input: [], stays_open: true },
  Stdout, Console = FakeStdout.new(),
  Terminal = FakeTerminal.new()

test "q quits, and the terminal is put back" {
  // If the q were lost, the program would rightly keep running.
  run_as_written()
  Stdin.after(2s, "q")
  expect main() == 0 and Terminal.mode is :normal
  expect Stdout.out.contains("Unexplained")
}

test "a key that comes straight after Esc is a key of its own" {
  run_as_written()
  Stdin.after(1s, "\r\x1bq")
  Stdin.after(9s, "\x03")
  expect main() == 0
}

test "Ctrl-C isn't a success" {
  run_as_written()
  Stdin.after(1s, "\x03")
  expect main() == 130
}

test "the terminal is put back after SIGTERM" {
  run_as_written()  // If the signal were lost, the program would rightly keep running.
  Signals.after(1s, :term)
  _ = main()
  expect Terminal.mode is :normal and Signals.exit_signal == :term
}

test "it says so if there's no terminal" {
  Terminal.attached = false
  expect main() == 1 and Log.lines.any(line => line.contains("can't use the terminal"))
}

test "a mistake is reported with its file and line, and can't send codes to the terminal" {
  run_as_written()
  Fs.files["events.log"] = copy "\n2027-01-09 02:00:00 \x1b[2Jspot on".bytes
  expect main() == 1 and Stdout.out.is_empty()
  expect Log.lines[0].starts_with(`whylight: "events.log", line 2: the rules don't declare`)
  expect not Log.lines[0].contains("\x1b")
}

test "a missing file is reported" {
  run_as_written()
  _ = Fs.files.swap_remove("home.rules")
  expect main() == 1 and Log.lines[0].contains("home.rules")
}

test "a reading with a unit is reported with its line" {
  run_as_written()
  Stdin.after(2s, "q")
  Fs.files["home.rules"] = copy "sensor lux in Hall\nrule r\nwhen lux is below 30".bytes
  Fs.files["events.log"] = copy "start lux 12lx".bytes
  expect main() == 1 and Stdout.out.is_empty()
  expect Log.lines[0].starts_with(`whylight: "events.log", line 1: 12lx isn't a number`)
}

test "a mistake with a fade or a rounding is reported with its line" {
  run_as_written()
  Stdin.after(2s, "q")
  lines = each(
    "fade pir 1s",
    "fade ghost 1s",
    "fade lamp",
    "fade lamp -1s",
    "rounding house 1",
    "rounding lamp -1",
    "rounding lamp x",
    "fade lamp 1s\nfade lamp 1s",
    "rounding lamp 1\nrounding lamp 1",
    "rule r\nwhen pir is on\nset house away over 1s",
    "rule r\nwhen pir is on\nset lamp 25 over",
  )
  rules = "light lamp in Hall\nlight spot in Hall\nsensor pir in Hall\nmode house in Hall\n{lines}"
  Fs.files["home.rules"] = copy rules.bytes
  expect main() == 1 and Stdout.out.is_empty()
  expect Log.lines[0].starts_with("whylight: \"home.rules\", line {rules.lines().size}: ")
}

test "a slip in a trigger's or a condition's value is reported with its line" {
  run_as_written()
  Stdin.after(2s, "q")
  (lines, line, value) = each(
    ("when pir is on\nif lux is <30", 7, "<30"),
    ("when pir is on\nif house is home,night", 7, "home,night"),
    ("when pir is on\nif house is \"night\"", 7, "\"night\""),
    ("when pir is on\nif house is not =night", 7, "=night"),
    ("when lux is <30", 6, "<30"),
  )
  devices = "light lamp in Hall\nsensor pir in Hall\nsensor lux in Hall\nmode house in Hall"
  Fs.files["home.rules"] = copy "{devices}\nrule walk\n{lines}\nset lamp on".bytes
  expect main() == 1 and Stdout.out.is_empty()
  expect Log.lines[0].starts_with("whylight: \"home.rules\", line {line}: {value} ")
}
