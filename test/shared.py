# Runs $PROGRAM with one source as both of its inputs, for each kind and each pair of its names.
import itertools
import os
import socket
import subprocess

REFUSAL = b"streamcmp: both inputs are the same stream, which can only be read once\n"


# Returns the names that the source open at this descriptor has, when it's standard input too.
def names_of(source):
    names = ["-", "/dev/stdin", f"/dev/fd/{source}"]
    path = os.readlink(f"/proc/self/fd/{source}")
    if not path.startswith("/"):
        return names

    link = f"link{source}"
    os.symlink(path, link)
    return names + [path, link]


def run(command, source, names):
    done = subprocess.run(
        [os.environ["PROGRAM"], command, *names],
        stdin=source,
        pass_fds=[source],
        capture_output=True,
        timeout=10,
    )
    return done.returncode, done.stdout, done.stderr


os.mkfifo("fifo")
sockets = socket.socketpair()
streams = {
    "pipe": os.pipe()[0],
    "named pipe": os.open("fifo", os.O_RDWR),
    "terminal": os.openpty()[1],
    "other device": os.open("/dev/urandom", os.O_RDONLY),
    "socket": sockets[0].fileno(),
}

for kind, source in streams.items():
    for names in itertools.product(names_of(source), repeat=2):
        for command in ["compare", "apply"]:
            outcome = run(command, source, names)
            assert outcome == (2, b"", REFUSAL), (kind, command, names, outcome)

# A file gives all of its bytes under each name.
with open("file", "w+b", buffering=0) as file:
    file.write(b"abc")
    for names in itertools.product(names_of(file.fileno()), repeat=2):
        file.seek(0)
        expected = (2, b"", REFUSAL) if names == ("-", "-") else (0, b"end first=3 second=3\n", b"")
        assert run("compare", file.fileno(), names) == expected, names

# An empty stream has no bytes to share out, and scripts use this one in place of a missing file.
empty = os.open("/dev/null", os.O_RDONLY)
assert run("compare", empty, ["-", "/dev/null"]) == (0, b"end first=0 second=0\n", b"")
