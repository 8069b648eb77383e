# Writes two files in which the same bytes come again and again: repetitive.py KIND SEED SENT RECEIVED
import random
import sys

SIZE = 24_000_000

kind, rng = sys.argv[1], random.Random(int(sys.argv[2]))


def frames():
    """A test pattern whose frames differ only in a counter."""
    body = rng.randbytes(1312)
    return b"".join(n.to_bytes(4, "big") + body for n in range(SIZE // 1316)), 1316


def loop():
    """A clip that's played over and over."""
    period = rng.randrange(20_000, 300_000)
    return rng.randbytes(period) * (SIZE // period), period


def silence():
    """Long silences between short sounds."""
    parts = [bytes(rng.randrange(400_000)) + rng.randbytes(rng.randrange(3000)) for _ in range(120)]
    return b"".join(parts), 4096


def blocks():
    """A few disk blocks in any order."""
    choices = [rng.randbytes(4096) for _ in range(5)]
    return b"".join(rng.choices(choices, k=SIZE // 4096)), 4096


sent, period = {"frames": frames, "loop": loop, "silence": silence, "blocks": blocks}[kind]()

# Damage of a whole period leaves the files in step at several offsets. Some of it is at multiples of
# 512 KB, where legs can begin, and some is longer than the window.
edges = [(rng.randrange(1, 40) << 19) + rng.randrange(-40, 40) for _ in range(10)]
received = bytearray(sent)
for at in sorted(edges + rng.sample(range(len(sent)), 20), reverse=True):
    size = rng.choice([1, period, 2 * period, rng.randrange(1, 50_000)])
    received[at : at + rng.choice([0, size])] = rng.choice(
        [b"", rng.randbytes(size), sent[max(at - size, 0) : at]]
    )
at = rng.randrange(len(received) // 2)
received[at : at + 1_500_000] = rng.randbytes(1_500_000)

with open(sys.argv[3], "wb") as first, open(sys.argv[4], "wb") as second:
    first.write(sent)
    second.write(received)
