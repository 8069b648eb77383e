# Writes two files that differ only by bytes overwritten in or with filler:
# filler.py KIND SENT RECEIVED
import io
import random
import sys
import tarfile

rng = random.Random(1)


def archive():
    """Photos in a tar, with a dropout that's filled with zeros."""
    packed = io.BytesIO()
    with tarfile.open(fileobj=packed, mode="w") as tar:
        for number in range(1000):
            photo = tarfile.TarInfo(f"{number}.jpg")
            photo.size = rng.randrange(20_000, 100_000)
            tar.addfile(photo, io.BytesIO(rng.randbytes(photo.size)))
    return packed.getvalue(), {1 << 20: bytes(128 << 10)}


def bursts():
    """A recording with two bursts of noise in its silence."""
    sound = rng.randbytes(1 << 20) + bytes(8 << 20) + rng.randbytes(50 << 20)
    return sound, {at: rng.randbytes(600_000) for at in (2 << 20, 4 << 20)}


def flip():
    """Zeros with one flipped bit."""
    return bytes(1_000_000), {500_000: b"\1"}


sent, damage = {"archive": archive, "bursts": bursts, "flip": flip}[sys.argv[1]]()
with open(sys.argv[2], "wb") as first, open(sys.argv[3], "wb") as second:
    first.write(sent)
    second.write(sent)
    for at, overwritten in damage.items():
        second.seek(at)
        second.write(overwritten)
