# Prints the report that --every should give, worked out from the streams and a report without it:
# totals.py FIRST SECOND INTERVAL < REPORT
import re
import sys
from decimal import ROUND_HALF_UP, Context

first, second, interval = open(sys.argv[1], "rb"), open(sys.argv[2], "rb"), int(sys.argv[3])
sums = dict.fromkeys(["stretches", "paired", "lost", "added", "garbled", "bits"], 0)
i = j = 0


def rate(part, whole):
    return f"{float(Context(prec=3, rounding=ROUND_HALF_UP).divide(part, whole or 1)):.2e}"


def figures():
    assert sums["paired"] + sums["garbled"] + sums["lost"] == i
    assert sums["paired"] + sums["garbled"] + sums["added"] == j
    unpaired = sums["lost"] + sums["added"] + sums["garbled"]
    ber, loss = rate(sums["bits"], 8 * sums["paired"]), rate(unpaired, sums["paired"] + unpaired)
    return " ".join(f"{name}={n}" for name, n in sums.items()) + f" ber={ber} loss={loss}"


def move_on(first_size, second_size):
    global i, j
    before, i, j = i, i + first_size, j + second_size
    if before // interval < i // interval:
        print(f"sofar first={i} second={j} {figures()}")


def number_at(stream, at, size):
    stream.seek(at)
    return int.from_bytes(stream.read(size), "big")


for line in sys.stdin.read().splitlines():
    numbers = [int(digits) for digits in re.findall(r"\d+", line)]
    while i < numbers[0]:
        size = min(numbers[0] - i, interval - i % interval)
        sums["paired"] += size
        move_on(size, size)
    if line.startswith("end"):
        print(f"total {figures()}")
    if line.startswith(("adrift", "end")):
        print(line)
        continue

    _, was, _, became = numbers
    sums["stretches"] += 1
    if was == became:
        bits = bin(number_at(first, i, was) ^ number_at(second, j, was)).count("1")
        sums["paired"] += was
        sums["bits"] += bits
        line += f" bits={bits}"
    else:
        sums["garbled"] += min(was, became)
        sums["lost" if was > became else "added"] += abs(was - became)
    print(line)
    move_on(was, became)
