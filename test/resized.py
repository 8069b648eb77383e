# Runs $PROGRAM on a file whose size changes once the report has begun.
import itertools
import os
import random
import signal
import subprocess

# This is enough to be compared in legs. The report is far more than a pipe holds, so the comparison
# can't finish until it's read.
SIZE = 2_000_000

signal.alarm(120)
recorded = random.Random(1).randbytes(SIZE)
other = bytearray(recorded)
other[::100] = bytes(byte ^ 1 for byte in other[::100])
with open("other", "wb") as file:
    file.write(other)


# Returns the exit code, the last line of the report, and the messages.
def run(way, is_first, beside, cores, new_size):
    with open("rec", "wb") as file:
        file.write(recorded)

    stdin = open("rec", "r+b" if way == "stdin, open for writing" else "rb", buffering=0)
    stdin.seek(1 if way == "stdin, partly read" else 0)
    cat = subprocess.Popen(["cat", "other"], stdout=subprocess.PIPE)
    pipe = cat.stdout.fileno()
    names = ["rec" if way == "named" else "-", "other" if beside == "file" else f"/dev/fd/{pipe}"]
    with stdin, cat, subprocess.Popen(
        [os.environ["PROGRAM"], "compare", *(names if is_first else reversed(names))],
        stdin=stdin,
        stdout=subprocess.PIPE,
        stderr=subprocess.PIPE,
        pass_fds=[pipe],
        env={**os.environ, "STET_CORES": str(cores)},
    ) as program:
        lines = [program.stdout.readline()]
        os.truncate("rec", new_size)
        lines += program.stdout.readlines()
        return program.wait(), lines[-1].decode(), program.stderr.read().decode()


ways = ["named", "stdin", "stdin, open for writing", "stdin, partly read"]
sizes = [SIZE, SIZE + 1, SIZE - 1, 0]
for case in itertools.product(ways, [True, False], ["file", "pipe"], [1, 4], sizes):
    code, last_line, messages = run(*case)
    name = "rec" if case[0] == "named" else "standard input"
    refusal = f'streamcmp: "{name}": its size changed while it was being read\n'
    expected = (1, True, "") if case[-1] == SIZE else (2, False, refusal)
    assert (code, last_line.startswith("end "), messages) == expected, (case, code, messages)
