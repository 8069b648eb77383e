# Runs $PROGRAM on a pseudo-terminal and a pipe: serial_link.py first|second named|stdin MIN, for the
# terminal's side, how it's given and the fewest bytes that its reads wait for.
import os
import random
import signal
import subprocess
import sys
import termios
import time
import tty

signal.alarm(60)
rng = random.Random(1)
port, device = os.openpty()
tty.setraw(device)
modes = termios.tcgetattr(device)
modes[tty.CC][termios.VMIN] = int(sys.argv[3])
termios.tcsetattr(device, termios.TCSANOW, modes)
pipe, tap = os.pipe()
if sys.argv[2] == "named":
    names, stdin = [os.ttyname(device), "-"], pipe
else:
    names, stdin = ["-", f"/dev/fd/{pipe}"], device

if sys.argv[1] == "second":
    names.reverse()

with subprocess.Popen(
    [os.environ["PROGRAM"], "compare", *names], stdin=stdin, stdout=subprocess.PIPE, pass_fds=[pipe]
) as program:
    outputs = [port, tap]
    size = 0
    for _ in range(3000):
        burst = rng.randbytes(rng.randrange(1, 300))
        size += len(burst)
        rng.shuffle(outputs)
        for output in outputs:
            os.write(output, burst)
            time.sleep(rng.choice([0, 0, 0.0002]))

    # One changed byte shows that the streams are still in step.
    tail = rng.randbytes(100)
    os.write(port, b"a" + tail)
    os.write(tap, b"b" + tail)
    line = program.stdout.readline().decode()
    program.kill()

assert line == f"changed first={size}+1 second={size}+1\n", line
