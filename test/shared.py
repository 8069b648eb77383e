# Runs $PROGRAM with one source as both of its inputs.
import os
import subprocess

REFUSAL = b"streamcmp: both inputs are the same stream, which can only be read once\n"

port, device = os.openpty()
name = os.ttyname(device)
done = subprocess.run([os.environ["PROGRAM"], "compare", name, name], capture_output=True, timeout=10)
assert (done.returncode, done.stdout, done.stderr) == (2, b"", REFUSAL), done
