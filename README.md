# streamcmp

Compares two byte streams that are too long to store, such as what went into a recorder or a data link and what came out. It reads each once, through a fixed ring, finds its place again after a difference, and prints the stretches that were lost, added and changed. It takes about 18 MB, however long the streams are.

## Running it
Build it with `stet build -o tmp/streamcmp`, and then try:

    seq 1 100000 > tmp/sent
    sed -e '1000,1099d' -e '5000s/5/S/' -e '70000a extra' tmp/sent | tmp/streamcmp compare tmp/sent -

It prints each stretch as its offset and size in each stream, counting from 0, and then the streams' sizes:

    lost first=3889+500 second=3889+0
    changed first=23888+1 second=23388+1
    added first=408894+0 second=408394+6
    end first=588895 second=588401

A stream is a file, a named pipe, a device, or `-` for standard input. The exit code is 0 if the streams are equal, 1 if they differ, and 2 on trouble. A report with no `end` line is incomplete.

| Option | Default | Meaning |
|-|-|-|
| `-w`, `--window SIZE` | 1M | How far to look ahead in each stream, up to 1G. Memory is about 16 times this. |
| `-m`, `--match SIZE` | 32 | How many equal bytes in a row end a stretch, up to half the window. Raise it for data with long runs or repeats. |
| `-b`, `--bytes` | | Also print each stretch's new bytes in hex, on `bytes` lines before it. |

An `adrift` line means that the stretch which starts there doesn't end within the window. The comparer gets past damage of any length, but **not a loss or an addition that's larger than the window.** After one of those the report is still exact, but may call all the rest changed, so try a larger window.

`apply` rebuilds the second stream from the first and a report that was made with `--bytes`:

    sed 's/^777$/oops/' tmp/sent > tmp/received
    tmp/streamcmp compare --bytes tmp/sent tmp/received > tmp/report
    tmp/streamcmp apply tmp/sent tmp/report | cmp - tmp/received

## Speed
Measured on one core of a 2.1 GHz Xeon with the default options, in bytes of each stream:

| Streams | Speed |
|-|-|
| A terabyte through two pipes, with two differences | 17 minutes, in the same memory as a megabyte |
| Files with a changed byte every 10,000 | 1.6 GB/s |
| Files that lose one packet of 1,400 bytes in ten | 400 MB/s |
| Files with a changed byte every 100 | 200 MB/s |
| Unrelated noise | 120 MB/s |
| Unrelated data that has only two byte values | 10 MB/s |

## What's proved, and what's tested
Proved, for every call that returns:
- A ring gives back the bytes that it accepted, in order, and counts their offsets correctly.
- The bytes that are skipped as agreeing are equal in both streams.
- A stretch only ends where the next `--match` bytes are equal, or where both streams are equal to their ends. No collision of fingerprints can change that.
- Filling a ring, emptying it and searching it allocate no memory.

Only tested:
- That agreement is found at all, and that the nearest wins. The search and the whole comparer are checked against a slow model that tries every pair of offsets.
- That applying a report gives exactly the second stream, and that `apply` refuses a report that's cut short or doesn't add up.
- That the sizes of the reads don't change the report.
- That the whole program's memory doesn't grow. test/long.sh measures it on 4.4 GB, and slow/terabyte.sh on a terabyte.
- That a failed read or write is never taken for a finished comparison, and that one source can feed both pipes without stalling.

Indexes and sums that the compiler doesn't prove safe are checked at run time.

## The code
In src/, `ring` holds a stream's lookahead, and `input` fills it. `comparer` walks the two rings, and at a difference calls `search` on a span that doubles until the answer is certain. `search` matches the `rolling` fingerprints of the places that `sieve` can't rule out. `report` writes and reads the lines, and `patch` applies them.
