# streamcmp

Compares two byte streams that are too long to store, such as what went into a recorder or a data link and what came out. It reads each through a fixed ring, finds its place again after a difference, and prints the stretches that were lost, added and changed. It takes about 8 MB for pipes, and 17 MB for two files on four cores, however long they are.

## Running it
Build it with `stet build -o tmp/streamcmp`, and then try:

    seq 1 100000 > tmp/sent
    sed -e '1000,1099d' -e '5000s/5/S/' -e '70000a extra' tmp/sent | tmp/streamcmp compare tmp/sent -

It prints each stretch as its offset and size in each stream, counting from 0, and then the streams' sizes:

    lost first=3889+500 second=3889+0
    changed first=23888+1 second=23388+1
    added first=408894+0 second=408394+6
    end first=588895 second=588401

A stream is a file, a named pipe, a device, or `-` for standard input. The exit code is 0 if the streams are equal, 1 if they differ, and 2 on trouble. A report with no `end` line is incomplete.

| Option | Default | Meaning |
|-|-|-|
| `-w`, `--window SIZE` | 1M | How far to look ahead in each stream, up to 1G. Memory is about 5 times this for pipes, and 3 times for each core for files. |
| `-m`, `--match SIZE` | 32 | How many equal bytes in a row end a stretch, up to half the window. Raise it for data with long runs or repeats. |
| `-b`, `--bytes` | | Also print each stretch's new bytes in hex, on `bytes` lines before it. |

An `adrift` line means that the stretch which starts there doesn't end within the window. The comparer gets past damage of any length, but **not a loss or an addition that's larger than the window.** After one of those the report is still exact, but may call all the rest changed, so try a larger window.

`apply` rebuilds the second stream from the first and a report that was made with `--bytes`:

    sed 's/^777$/oops/' tmp/sent > tmp/received
    tmp/streamcmp compare --bytes tmp/sent tmp/received > tmp/report
    tmp/streamcmp apply tmp/sent tmp/report | cmp - tmp/received

## Speed
Two files of 512 KB or more are compared in parts, on up to four cores. Given four cores, the second of two pipes is read on a core of its own. The report is the same either way, and `STET_CORES=1` keeps the program to one core and less memory.

It's tuned for 4 GB of video through a poor data link, with flipped bits, lost and repeated datagrams, dropouts and bursts of noise. To time that, run `test/link.sh 4000000000` in an empty folder, with the program's path in `PROGRAM`. These were measured on four cores of a 2.1 GHz Xeon, with the default options and the files in the page cache:

| The poor link | Four cores | One core |
|-|-|-|
| As two files | 0.55 s, 17 MB | 2.0 s, 5 MB |
| As two pipes from `cat`, which take about 2.4 s just to drain | 3.2 s, 8 MB | 3.7 s, 7 MB |

| Other streams | Speed, in bytes of each |
|-|-|
| A terabyte through two pipes, with two differences | 13 minutes, in the same memory as a megabyte |
| Files that lose one packet of 1,400 bytes in ten | 3 GB/s |
| Files with a changed byte every 100 | 1.4 GB/s |
| Unrelated noise | 350 MB/s |
| Unrelated logs, or data that has only two byte values | 10 MB/s |

## What's proved, and what's tested
Proved, for every call that returns:
- A ring gives back the bytes that it accepted, in order, and counts their offsets correctly.
- The bytes that are skipped as agreeing are equal in both streams.
- A stretch only ends where the next `--match` bytes are equal, or where both streams are equal to their ends. No collision of fingerprints can change that.
- Queuing bytes in a ring, dropping them and searching them allocate no memory.

Only tested:
- That agreement is found at all, and that the nearest wins. The search and the whole comparer are checked against a slow model that tries every pair of offsets.
- That applying a report gives exactly the second stream, and that `apply` refuses a report that's cut short or doesn't add up.
- That the sizes of the reads don't change the report.
- That the bytes which are read reach the rings, and that several cores print the same report as one. The proofs are about one comparer, and not about joining the parts of a file.
- That the whole program's memory doesn't grow. test/long.sh measures it on 4.4 GB of pipes, test/link.sh on 300 MB of files, and slow/terabyte.sh on a terabyte.
- That a failed read or write is never taken for a finished comparison, and that one source can feed both pipes without stalling.

Indexes and sums that the compiler doesn't prove safe are checked at run time.

## The code
In src/, `ring` holds a stream's lookahead, and `input` fills it. `comparer` walks the two rings. At a difference it tries `shortcuts`, and then calls `search` on a span that grows until the answer is certain. `search` matches the `rolling` fingerprints of the places that `sieve` can't rule out with its `filter`. `printing` drives a comparer on one core. `relay` shares two files among several, which each start from a `guess`, and `pump` reads a pipe into a `tank` on another. `report` writes and reads the lines, and `patch` applies them.
