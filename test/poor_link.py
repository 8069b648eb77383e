# Writes what went into a poor data link, and what came out: poor_link.py SIZE SENT RECEIVED
import random
import sys

DATAGRAM = 1316

rng = random.Random(1)


def around(mean):
    return rng.randrange(mean // 2, mean * 3 // 2)


size, sent, received = int(sys.argv[1]), open(sys.argv[2], "wb"), open(sys.argv[3], "wb")
flip, next_dropout, next_noise = 0, around(10**7), around(10**8)
dropout_end = noise_end = 0
for at in range(0, size, DATAGRAM):
    datagram = bytearray(rng.randbytes(DATAGRAM))
    sent.write(datagram)
    if at >= next_dropout:
        dropout_end, next_dropout = at + rng.randrange(50_000, 500_000), at + around(10**7)
    if at >= next_noise:
        noise_end, next_noise = at + 3 * 10**6, at + around(10**8)
    if at < dropout_end or rng.randrange(100) == 0:
        continue
    if at < noise_end:
        datagram = bytearray(rng.randbytes(DATAGRAM))
    while flip < DATAGRAM:
        datagram[flip] ^= 1 << rng.randrange(8)
        flip += 1 + int(rng.expovariate(1 / 10_000))
    flip -= DATAGRAM
    received.write(datagram * (2 if rng.randrange(1000) == 0 else 1))
sent.close()
received.close()
