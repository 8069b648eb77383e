# Runs $PROGRAM on streams that come in records, and expects what files with the same bytes get.
import itertools
import os
import random
import signal
import socket
import subprocess
import threading

LARGEST_RECORD = 128 << 10

signal.alarm(120)
rng = random.Random(1)


def open_socket():
    ends = socket.socketpair(socket.AF_UNIX, socket.SOCK_SEQPACKET)
    return [end.detach() for end in ends]


def open_packet_pipe():
    return os.pipe2(os.O_DIRECT)


def send(output, data, sizes):
    with open(output, "wb", buffering=0) as records:
        at = 0
        while at < len(data):
            at += records.write(data[at : at + rng.choice(sizes)])


# Each input is a file's name and a way to give it. Returns the exit code and the output.
def run(words, inputs, sizes=(), cores=1):
    names, ends, senders, stdin = [], [], [], None
    for name, way in inputs:
        if way == "file":
            names.append(name)
            continue

        end, output = open_socket() if way == "socket" else open_packet_pipe()
        with open(name, "rb") as file:
            senders.append(threading.Thread(target=send, args=(output, file.read(), sizes)))

        ends.append(end)
        if way == "socket":  # A socket can't be opened by name.
            names.append("-")
            stdin = end
        else:
            names.append(f"/dev/fd/{end}")

    with subprocess.Popen(
        [os.environ["PROGRAM"], *words, *names],
        stdin=stdin,
        stdout=subprocess.PIPE,
        pass_fds=ends,
        env={**os.environ, "STET_CORES": str(cores)},
    ) as program:
        for end in ends:
            os.close(end)
        for sender in senders:
            sender.start()
        printed = program.stdout.read()

    for sender in senders:
        sender.join()
    return program.returncode, printed


def save(name, data):
    with open(name, "wb") as file:
        file.write(data)


# The damage keeps bytes waiting in the rings, so that records come where the rings wrap around.
sent = rng.randbytes(3_000_000)
save("sent", sent)
pieces = [sent[at : at + 50_000] for at in range(0, len(sent), 50_000)]
save("received", b"".join(rng.randbytes(3000) + piece[rng.randrange(6000) :] for piece in pieces))
save("report", run(["compare", "--bytes"], [("sent", "file"), ("received", "file")])[1])

for words, names in [
    (["compare"], ["sent", "received"]),
    (["compare", "--window", "10000"], ["sent", "received"]),
    (["compare", "--window", "300K"], ["received", "sent"]),
    (["apply"], ["sent", "report"]),
]:
    expected = run(words, zip(names, ["file", "file"]))
    assert expected[0] == (1 if words[0] == "compare" else 0)
    for ways in itertools.product(["file", "socket", "packet pipe"], repeat=2):
        if ways == ("socket", "socket"):
            continue
        for sizes in [[1400], [LARGEST_RECORD], [1, 188, 4096, 9000, 65_507, LARGEST_RECORD]]:
            for cores in [1, 4]:
                outcome = run(words, zip(names, ways), sizes, cores)
                assert outcome == expected, (words, ways, sizes, cores)
