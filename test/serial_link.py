# Runs $PROGRAM on a pseudo-terminal and a pipe: serial_link.py first|second, for the terminal's side.
import os
import random
import signal
import subprocess
import sys
import time
import tty

signal.alarm(60)
rng = random.Random(1)
port, device = os.openpty()
tty.setraw(device)
names = [os.ttyname(device), "-"][:: 1 if sys.argv[1] == "first" else -1]
with subprocess.Popen(
    [os.environ["PROGRAM"], "compare", *names], stdin=subprocess.PIPE, stdout=subprocess.PIPE
) as program:
    outputs = [port, program.stdin.fileno()]
    size = 0
    for _ in range(3000):
        burst = rng.randbytes(rng.randrange(1, 300))
        size += len(burst)
        rng.shuffle(outputs)
        for output in outputs:
            os.write(output, burst)
            time.sleep(rng.choice([0, 0, 0.0002]))

    # One changed byte shows that the streams are still in step.
    tail = rng.randbytes(100)
    os.write(port, b"a" + tail)
    os.write(program.stdin.fileno(), b"b" + tail)
    line = program.stdout.readline().decode()
    program.kill()

assert line == f"changed first={size}+1 second={size}+1\n", line
