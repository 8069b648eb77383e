# Runs $PROGRAM on pseudo-terminals that pause.
import contextlib
import os
import signal
import subprocess
import termios
import time
import tty

signal.alarm(120)

HEAD, TAIL = bytes(range(100)), bytes(range(100, 200))
CHANGE = b"changed first=100+1 second=100+1 bits=2\n"


class Port:
    """A raw port, as after `stty raw min LEAST time TENTHS`."""

    def __init__(self, least=0, tenths=0):
        self.far_end, self.device = os.openpty()
        self.name = os.ttyname(self.device)
        tty.setraw(self.device)
        self.set_waiting(least, tenths)

    def set_waiting(self, least, tenths):
        modes = termios.tcgetattr(self.device)
        modes[tty.CC][termios.VMIN], modes[tty.CC][termios.VTIME] = least, tenths
        termios.tcsetattr(self.device, termios.TCSANOW, modes)

    def send(self, data):
        os.write(self.far_end, data)


@contextlib.contextmanager
def running(*args, stdin=subprocess.DEVNULL, cores=4):
    with subprocess.Popen(
        [os.environ["PROGRAM"], *args],
        stdin=stdin,
        stdout=subprocess.PIPE,
        env={**os.environ, "STET_CORES": str(cores)},
    ) as program:
        try:
            yield program
        finally:
            program.kill()


def pause(program):
    time.sleep(0.3)
    assert program.poll() is None, (program.args, program.returncode, program.stdout.read())


first, second = Port(), Port()
first.send(HEAD)
second.send(HEAD)
with running("compare", "--max-ber", "0", first.name, second.name) as program:
    pause(program)
    first.send(b"a" + TAIL)
    second.send(b"b" + TAIL)
    assert program.stdout.readline() == CHANGE
