#!/usr/bin/env python3
"""Opens four logs of a million lines in the built program: a large house over a year, two rules
that trigger each other without end, a house whose lights all fade and drop out together, and a
wake-up light that fades every morning."""
import datetime, fcntl, os, pty, re, select, struct, subprocess, termios, time

START = datetime.datetime(2026, 1, 1)
LINES = 1_000_000
ROOMS = 100


def write(name, lines):
    with open(name, "w") as file:
        file.writelines(f"{line}\n" for line in lines)


def entry(seconds, device, value):
    return f"{START + datetime.timedelta(seconds=seconds)} {device} {value}"


def house_rules():
    yield "mode house in House"
    for room in range(ROOMS):
        yield f"light lamp{room} in Room {room}\nsensor pir{room} in Room {room}"
        yield f"rule walk{room}\nwhen pir{room} is on\nif house is home\nset lamp{room} on"
        yield f"rule idle{room}\nwhen pir{room} is off for 1m\nset lamp{room} off"
        yield f"rule holiday{room}\nwhen time is 19:00\nif house is away\nset lamp{room} on"


def house_log():
    yield "start house home"
    for visit in range(LINES // 4):
        room, at = visit % ROOMS, visit * 126
        yield entry(at, f"pir{room}", "on")
        yield entry(at + 1, f"lamp{room}", "on")
        yield entry(at + 20, f"pir{room}", "off")
        yield entry(at + 80, f"lamp{room}", "off")


def circle_rules():
    yield "light lamp in Hall"
    yield "rule dark\nwhen lamp is on\nwait 5s\nset lamp off"
    yield "rule bright\nwhen lamp is off\nwait 5s\nset lamp on"


def circle_log():
    for step in range(LINES):
        yield entry(step * 5, "lamp", "off" if step % 2 else "on")


def dimmer_rules():
    for room in range(ROOMS):
        yield f"light lamp{room} in Room {room}\nsensor pir{room} in Room {room}"
        yield f"fade lamp{room} 10m\nrounding lamp{room} 0.1"
        yield f"rule walk{room}\nwhen pir{room} changes\nset lamp{room} 96"


def dimmer_log():
    for room in range(ROOMS):
        yield f"start lamp{room} off"
    for hour in range(LINES // ROOMS // 100):
        levels = [*range(1, 96), 96.1, "off", "unavailable", 100 if hour % 2 else "off"]
        for room in range(ROOMS):
            yield entry(hour * 3600, f"pir{room}", "off" if hour % 2 else "on")
        for step, level in enumerate(levels, 1):
            for room in range(ROOMS):
                yield entry(hour * 3600 + step * 6, f"lamp{room}", level)


def waking_rules():
    yield "light lamp in Bedroom\nrule wake\nwhen time is 06:55\nset lamp 99 over 10m"


def waking_log():
    yield "start lamp off"
    for day in range(LINES // 100):
        alarm = day * 86400 + 6 * 3600 + 55 * 60
        for level in range(1, 100):
            yield entry(alarm + level * 6, "lamp", level)
        yield entry(alarm + 3600, "lamp", "off")


def run(rules, log, steps):
    """Each step is some keys, and text that the screen then has to show."""
    write("home.rules", rules)
    write("events.log", log)
    terminal, child_end = pty.openpty()
    fcntl.ioctl(terminal, termios.TIOCSWINSZ, struct.pack("HHHH", 40, 120, 0, 0))
    child = subprocess.Popen(
        [os.environ["PROGRAM"], "home.rules", "events.log"], stdin=child_end, stdout=child_end
    )
    try:
        for keys, wanted in steps:
            os.write(terminal, keys.encode())
            began, output = time.monotonic(), b""
            while wanted.encode() not in re.sub(rb"\x1b\[[0-9;?]*[a-zA-Z]", b"", output):
                assert select.select([terminal], [], [], 40)[0], f"it didn't show {wanted}"
                output += os.read(terminal, 1 << 16)
            print(f"{time.monotonic() - began:.2f} s: {wanted}")
        os.write(terminal, b"q")
        assert child.wait(10) == 0
    finally:
        child.kill()


run(house_rules(), house_log(), [
    ("", "500,000 changes in 200 groups"),
    ("s", "1,000,000 changes in 300 groups"),
    ("srr", "5,000 changes in 2 groups"),
    ("\r\r", "✓ if house is home"),
])
run(circle_rules(), circle_log(), [
    ("", "1,000,000 changes in"),
    ("l", "Log: 1,000,000 changes"),
    ("\x1b[F\r", "the chain goes on"),
])
run(dimmer_rules(), dimmer_log(), [
    ("", "990,000 changes in 401 groups"),
    # A lamp fades the 51 times that it begins from off. That puts it below its 100 dropouts.
    ("r", "51× lamp0 → 96"),
    ("\x1b[B\x1b[B\r\r", "set 96 over 10m (on the way)"),
])
run(waking_rules(), waking_log(), [
    ("", "10000× lamp → 99"),
    ("\r", "(99 changes)"),
    ("\x1b[F\r", "10000 of 10000"),
])
