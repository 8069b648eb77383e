# Runs $PROGRAM on a stream that falls silent after its first bytes. All of the cases run at once.
import itertools
import os
import random
import select
import signal
import subprocess
import threading
import time
from concurrent.futures import ThreadPoolExecutor

HEAD = 1000
SILENCE = 9

signal.alarm(120)
stream = random.Random(1).randbytes(3_000_000)
with open("file", "wb") as file:
    file.write(stream)


def send(output, data, is_released, early_size):
    with open(output, "wb") as pipe:
        pipe.write(data[:early_size])
        pipe.flush()
        if early_size < len(data):
            is_released.wait()
            pipe.write(data[early_size:])


def open_stderr(kind):
    if kind == "full":
        return os.open("/dev/full", os.O_WRONLY)

    reader, writer = os.pipe()
    os.close(reader)
    return writer


def check(other, awaited, cores, stderr="read"):
    data = stream[: 2 * HEAD] if other == "ended pipe" else stream
    is_released = threading.Event()

    def open_pipe(early_size):
        reader, writer = os.pipe()
        sending = (writer, data, is_released, early_size)
        threading.Thread(target=send, args=sending, daemon=True).start()
        return reader

    silent = open_pipe(HEAD)
    if "file" in other:
        source = os.open("file", os.O_RDWR if "writable" in other else os.O_RDONLY)
    else:
        source = open_pipe(2 * HEAD if other == "quiet pipe" else len(data))

    names = [f"/dev/fd/{silent}", "-" if "stdin" in other else f"/dev/fd/{source}"]
    sides = ["first", "second"]
    if awaited == "second":
        names.reverse()
        sides.reverse()

    started = time.monotonic()
    program = subprocess.Popen(
        [os.environ["PROGRAM"], "compare", *names],
        stdin=source,
        stdout=subprocess.PIPE,
        stderr=subprocess.PIPE if stderr == "read" else open_stderr(stderr),
        pass_fds=[silent, source],
        env={**os.environ, "STET_CORES": str(cores)},
        text=True,
    )

    messages = "" if stderr == "read" else None
    if stderr == "read" and other in ["pipe", "pipe on stdin"]:
        messages = (
            f"streamcmp: waiting for {sides[0]} at byte {HEAD} with no room for more of {sides[1]}; "
            "if one source feeds both, try a larger --window\n"
        )
        select.select([program.stderr], [], [], 30)
        assert time.monotonic() - started >= 5, "the warning came too soon"

    time.sleep(max(started + SILENCE - time.monotonic(), 0))
    is_released.set()
    out, err = program.communicate()
    outcome = (program.returncode, out, err)
    expected = (0, f"end first={len(data)} second={len(data)}\n", messages)
    assert outcome == expected, (other, awaited, cores, stderr, outcome)


others = ["pipe", "pipe on stdin", "quiet pipe", "ended pipe", "file", "writable file on stdin"]
cases = list(itertools.product(others, ["first", "second"], [1, 4]))
cases += itertools.product(["pipe"], ["first", "second"], [1, 4], ["closed", "full"])
with ThreadPoolExecutor(len(cases)) as pool:
    list(pool.map(lambda case: check(*case), cases))
