# Runs $PROGRAM with the default match, and then with large ones.
import os
import pathlib
import random
import resource
import subprocess

K, M = 1 << 10, 1 << 20


def compare(*options, seconds):
    """Returns the report, and the processor time that it took, which has a limit."""
    before = os.times().children_user
    done = subprocess.run(
        [os.environ["PROGRAM"], "compare", *options, "sent", "received"],
        stdout=subprocess.PIPE,
        preexec_fn=lambda: resource.setrlimit(resource.RLIMIT_CPU, (seconds, seconds)),
    )
    assert done.returncode == 1, f"{options} ended with {done.returncode}, given {seconds} s"
    return done.stdout, os.times().children_user - before


def check(sent, received, window, matches, report_for=None):
    """Each match has to give the default's report, unless there's one for it."""
    pathlib.Path("sent").write_bytes(sent)
    pathlib.Path("received").write_bytes(received)
    usual, seconds = compare("--window", window, seconds=60)
    for match in matches:
        report, _ = compare("--window", window, "--match", str(match), seconds=3 + int(10 * seconds))
        expected = report_for(match) if report_for else usual
        assert report == expected, (window, match, report, expected)


def loss_report(match):
    """The stretch moves on by half windows, until the second stream ends within one."""
    half = (M - match + 2) // 2
    size = ((64 * M - 4_000_000 - M) // half + 1) * half
    return (
        "adrift first=1000000 second=1000000\n"
        f"changed first=1000000+{size + 3_000_000} second=1000000+{size}\n"
        "end first=67108864 second=64108864\n"
    ).encode()


rng = random.Random(1)
noise = rng.randbytes(64 * M)
check(noise, noise[:1_000_000] + noise[4_000_000:], "1M", [16 * K, 512 * K], loss_report)
check(noise, noise[:1_000_000] + rng.randbytes(30_000_000) + noise[31_000_000:], "64M", [M])


def sparse(size):
    """Filler with another byte here and there."""
    parts = (bytes(rng.randrange(3000)) + rng.randbytes(1) for _ in range(size // 1000))
    return b"".join(parts)[:size]


# Whatever replaces the noise, in either stream, and whether or not it fits the window.
SIZE = 12 * M
original = noise[: SIZE + 4 * M]
for damage in [
    rng.randbytes(SIZE),
    bytes(SIZE),
    sparse(SIZE),
    rng.randbytes(4096) * (SIZE // 4096),
    rng.randbytes(SIZE).translate(b"ab" * 128),
]:
    damaged = original[:M] + damage + original[SIZE + M :]
    for pair in (original, damaged), (damaged, original):
        check(*pair, "1M", [2 * K, 32 * K, 512 * K])
        check(*pair, "16M", [32 * K, 2 * M])
