# Runs $PROGRAM on a stream that comes in records.
import os
import random
import signal
import socket
import subprocess

signal.alarm(60)
sent = random.Random(1).randbytes(140_000)
with open("sent", "wb") as file:
    file.write(sent)

near, far = socket.socketpair(socket.AF_UNIX, socket.SOCK_SEQPACKET)
with subprocess.Popen(
    [os.environ["PROGRAM"], "compare", "sent", "-"], stdin=far, stdout=subprocess.PIPE
) as program:
    with near:
        for at in range(0, len(sent), 1400):
            near.send(sent[at : at + 1400])

    report = program.stdout.read().decode()

assert report == "end first=140000 second=140000\n", report
