# Runs $PROGRAM on pseudo-terminals that pause.
import contextlib
import itertools
import os
import signal
import subprocess
import termios
import time
import tty

signal.alarm(120)

HEAD, TAIL = bytes(range(100)), bytes(range(100, 200))
CHANGE = b"changed first=100+1 second=100+1 bits=2\n"


class Port:
    """A raw port, as after `stty raw min LEAST time TENTHS`."""

    def __init__(self, least=0, tenths=0):
        self.far_end, self.device = os.openpty()
        self.name = os.ttyname(self.device)
        tty.setraw(self.device)
        self.set_waiting(least, tenths)

    def set_waiting(self, least, tenths):
        modes = termios.tcgetattr(self.device)
        modes[tty.CC][termios.VMIN], modes[tty.CC][termios.VTIME] = least, tenths
        termios.tcsetattr(self.device, termios.TCSANOW, modes)

    def send(self, data):
        os.write(self.far_end, data)


@contextlib.contextmanager
def running(*args, stdin=subprocess.DEVNULL, cores=4):
    with subprocess.Popen(
        [os.environ["PROGRAM"], *args],
        stdin=stdin,
        stdout=subprocess.PIPE,
        env={**os.environ, "STET_CORES": str(cores)},
    ) as program:
        try:
            yield program
        finally:
            program.kill()


def pause(program):
    time.sleep(0.3)
    assert program.poll() is None, (program.args, program.returncode, program.stdout.read())


first, second = Port(), Port()
first.send(HEAD)
second.send(HEAD)
with running("compare", "--max-ber", "0", first.name, second.name) as program:
    pause(program)
    first.send(b"a" + TAIL)
    second.send(b"b" + TAIL)
    assert program.stdout.readline() == CHANGE

with open("file", "wb") as file:
    file.write(HEAD + b"a" + TAIL)


def check_pauses(port, names, **options):
    """The port is quiet before its first byte, and again partway. It has to be left as it was."""
    modes = termios.tcgetattr(port.device)
    with running("compare", "--totals", *names, **options) as program:
        for burst in HEAD, b"b" + TAIL:
            pause(program)
            port.send(burst)
        assert program.stdout.readline() == CHANGE, program.args
        assert termios.tcgetattr(port.device) == modes


# However long its reads are set to wait, and however it's given.
for least, tenths in itertools.product([0, 1], repeat=2):
    port = Port(least, tenths)
    check_pauses(port, ["file", port.name])
for name in "-", "/dev/stdin":
    port = Port()
    check_pauses(port, [name, "file"], stdin=port.device)

# Beside a pipe it has a pump, which may be on another core.
for order, cores in itertools.product([1, -1], [1, 4]):
    port, (pipe, tap) = Port(), os.pipe()
    os.write(tap, HEAD + b"a" + TAIL)
    check_pauses(port, [port.name, "-"][::order], stdin=pipe, cores=cores)


def processor_ticks(program):
    with open(f"/proc/{program.pid}/stat") as stat:
        return sum(map(int, stat.read().rpartition(")")[2].split()[11:13]))


# Another program may set the port later. Waiting takes no work, and a hang-up is still trouble.
port = Port(least=1)
with running("compare", "file", port.name) as program:
    pause(program)
    port.set_waiting(0, 0)
    port.send(HEAD)
    pause(program)
    ticks = processor_ticks(program)
    pause(program)
    assert processor_ticks(program) <= ticks + 2
    os.close(port.far_end)
    assert (program.wait(), program.stdout.read()) == (2, b"")

# apply reads a port in the same way.
with open("report", "w") as report:
    report.write("end first=100 second=100\n")
port = Port()
port.send(HEAD)
with running("apply", port.name, "report") as program:
    pause(program)
    port.send(b"more than the report has")
    assert program.wait() == 2

# A terminal that isn't raw ends at Ctrl-D, and another device when it has no more.
keyboard, terminal = os.openpty()
os.write(keyboard, b"abc\n\x04")
with running("compare", os.ttyname(terminal), "/dev/null") as program:
    assert program.stdout.read() == b"lost first=0+4 second=0+0\nend first=4 second=0\n"
    assert program.wait() == 1
