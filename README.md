# streamcmp

Compares two byte streams that are too long to store, such as what went into a recorder or a data link and what came out. It reads each through a fixed ring, finds its place again after a difference, and prints the stretches that were lost, added and changed. It can also measure a link's bit error rate and loss, and hold them to pass marks. It takes about 8 MB for pipes, and 17 MB for two files on four cores, however long they are.

## Running it
Build it with `stet build -o tmp/streamcmp`, and then try:

    seq 1 100000 > tmp/sent
    sed -e '1000,1099d' -e '5000s/5/S/' -e '70000a extra' tmp/sent | tmp/streamcmp compare tmp/sent -

It prints each stretch as its offset and size in each stream, counting from 0, and then the streams' sizes:

    lost first=3889+500 second=3889+0
    changed first=23888+1 second=23388+1
    added first=408894+0 second=408394+6
    end first=588895 second=588401

A stream is a file, a named pipe, a device, or `-` for standard input. Set a serial port up first, as with `stty -F PORT raw -echo`. The exit code is 0 if the streams are equal, 1 if they differ, and 2 on trouble, but see the pass marks below. **It's 102 if the program runs out of memory or can't start a thread,** 141 if its output pipe is closed, and 101 if it stops at a bug of its own. A report with no `end` line is incomplete.

A file has to keep its size while it's compared. If it has grown or shrunk by the end, as a recording that's still being written does, there's no `end` line and the exit code is 2. Only the size is checked, so a file that's overwritten in place isn't noticed.

| Option | Default | Meaning |
|-|-|-|
| `-w`, `--window SIZE` | 1M | How far to look ahead in each stream, up to 1G. Memory is about 5 times this for pipes, and 3 times for each core for files. |
| `-m`, `--match SIZE` | 32 | How many equal bytes in a row end a stretch, up to half the window. Raise it for data with patterns or repeated headers. |
| `--min-size SIZE` | | Only list stretches that have at least SIZE bytes in one stream or the other. SIZE is up to 1G. **It hides nothing if `--bytes` is given.** |
| `-b`, `--bytes` | | Also print each stretch's new bytes in hex, on `bytes` lines before it, and a `check` line just before `end`. |
| `-t`, `--totals` | | Count flipped bits, and print a `total` line. |
| `--every SIZE` | | Also print a `sofar` line at each multiple of SIZE in the first stream. SIZE is up to 1G. |
| `--max-ber RATE`, `--max-loss RATE` | | Exit with 0 if some bytes are paired and neither rate is above its mark, and 1 otherwise. If only one is given, the other is 0. |

An `adrift` line means that the stretch which starts there doesn't end within the window. The comparer goes on looking, but **can't get past a loss or an addition that's larger than the window less `--match`,** so the default is just too small for a loss of 1M. After one of those the report is still exact, but may call all the rest changed, so try a larger window.

**If one source feeds both streams, as `tee` does, such a loss can stall it and the comparison for good.** A stall can't be told from a quiet link, so `compare` goes on waiting. But once it has waited 5 seconds for one stream, and all that time had no room for more of the other, which hasn't ended and isn't a regular file, it prints this on standard error:

    streamcmp: waiting for second at byte N with no room for more of first; if one source feeds both, try a larger --window

N is how many bytes of the awaited stream have come. It's printed once for each such silence, and changes neither the report nor the exit code. There's room for two windows of the other stream, and two quiet streams with room left give no warning.

`apply` rebuilds the second stream from the first and a report that was made with `--bytes`:

    sed 's/^777$/oops/' tmp/sent > tmp/received
    tmp/streamcmp compare --bytes tmp/sent tmp/received > tmp/report
    tmp/streamcmp apply tmp/sent tmp/report | cmp - tmp/received

Such a report has a line like `check crc32=3138bb5b`, which is the CRC-32 of the whole second stream, as gzip computes it. If what `apply` wrote has another, as after the wrong first stream or a mistyped digit, it exits with 2. It also refuses a `check` line anywhere but just before `end`. A report with none is applied with only its sizes checked.

## Where a stretch ends
The bytes can't always settle what happened, so there's one rule. The streams agree wherever they have `--match` equal bytes, and a stretch ends at the nearest such point that counts. If those bytes all have the same value, and `--match` isn't 1, they're *filler*. **Filler only counts where it makes the stretch's two sizes equal.** So a flipped bit or a burst of noise in a silence is a change, and so is a dropout that's filled with zeros. If both streams end with no point that counts, the stretch ends at any equal bytes that reach both ends, filler or not.

The rule has limits, though a report is always exact about the bytes:
- **A loss or an addition that ends in filler may be called a change, with the loss or addition after it,** where the filler ends. That change counts toward `bits`, though none was flipped. In a stream that's mostly filler, this can go on: after a long loss, each short sound between silences is called changed. A `--match` that's longer than the filler prevents it.
- **Longer patterns and repeated headers can still cost the rest of the stream,** since the nearest agreement wins even if it's by chance. If packets of one size share a 40-byte header and two in a row are lost, every later packet is called changed, with no warning. Filler with one other byte in it is such a pattern too. The cure is a `--match` that's longer than what repeats, such as `--match 64` for those packets.

## Listing only the large stretches
With `--min-size`, a stretch that's smaller than SIZE in both streams is *hidden*, and gets no line. An `adrift` line and its stretch are always printed, whatever its size.

    sed -e '1000,1099d' -e '5000s/5/S/' -e '70000a extra' tmp/sent | tmp/streamcmp compare --min-size 100 tmp/sent -

    lost first=3889+500 second=3889+0
    hidden stretches=2
    end first=588895 second=588401

The `hidden` line comes after all the stretches and `sofar` lines, and before `total` and `end`. There's none if nothing was hidden, or if the run fails. A hidden stretch is still a difference, so the exit code, the totals, the `sofar` lines and the result are the same as without the option. It doesn't imply `--totals`.

A report with `--bytes` has to rebuild the second stream, which takes every stretch. So it lists them all, whatever `--min-size` is, and `apply` refuses a report that has a `hidden` line.

## Measuring a link
`--every` and the marks each imply `--totals`. They all work with `--bytes`, and `apply` takes such a report without checking its figures.

    sed -e '1000,1099d' -e '5000s/5/S/' tmp/sent | tmp/streamcmp compare --every 512K --max-ber 1e-6 --max-loss 0.001 tmp/sent -

    lost first=3889+500 second=3889+0
    changed first=23888+1 second=23388+1 bits=4
    sofar first=524288 second=523788 stretches=2 paired=523788 lost=500 added=0 garbled=0 bits=4 ber=9.55e-07 loss=9.54e-04
    total stretches=2 paired=588395 lost=500 added=0 garbled=0 bits=4 ber=8.50e-07 loss=8.49e-04 result=pass
    end first=588895 second=588395

| Figure | Meaning |
|-|-|
| `paired` | Bytes outside stretches, and those of stretches whose two sizes are equal. Each pair counts once. |
| `bits` | The bits that differ in paired bytes. A `changed` line whose sizes are equal has its own count, however long it is. |
| `garbled` | The smaller size of any other stretch. No bits are counted there, since nothing tells which bytes belong together. |
| `lost`, `added` | The excess of such a stretch, in the first stream or in the second. |
| `ber` | bits / (8 × paired) |
| `loss` | (lost + added + garbled) / (paired + lost + added + garbled) |

Rates are printed to three figures, rounded half up, and 0/0 is zero. A run that fails has no `total` line.

A `sofar` line covers everything before its offsets. A multiple that's reached through equal bytes gets its line at once, at exactly that offset. A stretch that reaches or passes multiples gets one line just after its own, with its end offsets.

A RATE is from 0 to 1, written as `0.001`, `1e-9` or `2.5e-07`, with at most 18 decimal places. The marks are compared with the exact rates, so a loss of a third fails `--max-loss 3.33e-01`. They never stop a run early, and trouble is still 2.

**A comparison that pairs no bytes fails, whatever the marks are,** since it has measured nothing. Without a mark, two empty streams are equal.

**The totals only add up the stretches,** so they share the limits in "Where a stretch ends". Damage in a repeating pattern can count as bytes added and lost, and not as bit errors, since the pattern agrees with itself a period further on. A transport stream with null packets needs about `--match 1K`.

## Other limits
- **Only a report that was made with `--bytes` can be applied.** Without it, a report has just offsets and sizes.
- **A writer that dies looks like a stream's end.** So if a source that feeds both streams dies, they can be called equal, and can pass if any bytes came. Check the sizes on the `end` line.
- **One source can't feed both `compare` and the `apply` that reads its report.** `apply` only reads the first stream as the report's lines come, and there are none while the streams agree. So all three stall, and there may be no warning. Save the first stream or the report, and apply it afterward.
- **A serial port is left as it is.** Unless it's in raw mode, the system changes line ends, takes Ctrl-D for the end and echoes what arrives, and the link gets the blame.
- **A raw port never ends.** Its pauses are waited through, even at `min 0 time 0`, and a hang-up is trouble. So it gets no `total` line or result: watch it with `--every`, or set it with `stty -F PORT raw -echo` and pipe in `head -c SIZE PORT`.
- **Two large files are read out of order,** and some of their bytes more than once. To have one read in order, pipe it in.

## Speed
Two files of 512 KB or more are compared in parts, on up to four cores. Given four cores, the second of two pipes is read on a core of its own. The report is the same either way, and `STET_CORES=1` keeps the program to one core and less memory.

It's tuned for 4 GB of video through a poor data link, with flipped bits, lost and repeated datagrams, dropouts and bursts of noise. To time that, run `test/link.sh 4000000000` in an empty folder, with the program's path in `PROGRAM`. These were measured on four cores of a 2.1 GHz Xeon, with the default options and the files in the page cache:

| The poor link | Four cores | One core |
|-|-|-|
| As two files | 0.55 s, 17 MB | 2.0 s, 5 MB |
| As two pipes from `cat`, which take about 2.4 s just to drain | 3.2 s, 8 MB | 3.7 s, 7 MB |

| Other streams | Speed, in bytes of each |
|-|-|
| A terabyte through two pipes, with two differences | 13 minutes, in the same memory as a megabyte |
| Files that lose one packet of 1,400 bytes in ten | 3 GB/s |
| Files with a changed byte every 100 | 1.4 GB/s |
| Unrelated noise | 350 MB/s |
| Unrelated logs, or data that has only two byte values | 10 MB/s |

Totals cost up to 5% on the poor link, and 10 to 20% with a changed byte every 100. `--every` costs about 0.1 µs more for each line, which only shows below 16K: at 1K, two files on four cores take twice as long. It also takes 2.5 MB more for those files.

With `--bytes`, two files on four cores take about twice as long, since the second is read again for its checksum. Finding the end of a loss that nearly fills a window of 1G takes up to three minutes, whatever the match is.

A large `--match` slows unrelated noise to about 160 MB/s at 16K, and 90 MB/s at 512K. The slowest streams are those that look alike everywhere but never agree for a whole match, as when bits are flipped more often than that. Those go at about 10 MB/s whatever the match is, and at 3 MB/s with `--window 64M`.

## What's proved, and what's tested
src/rules.stet defines *the report* on two whole streams: it goes a byte at a time, and at a difference it tries every pair of places in the windows. The program's pieces are proved against that. **The code that joins them is only tested, so what the whole command prints, and its exit code, are tested and not proved.** The proofs cover streams of up to 256 TB. They don't say that a run ends, that it's quick, or that it doesn't panic.

Proved of the report:
- Applying one that has `--bytes` to the first stream gives exactly the second, whatever `--min-size` is, and its stretches' offsets and sizes add up.
- It has a stretch, hidden or not, if the streams differ, and none if they're equal.
- Filler never ends a stretch whose sizes differ, unless the streams are equal from there to their ends.
- `--min-size` hides just the stretches that are smaller in both streams and don't follow an `adrift` line, and none with `--bytes`. It changes nothing else, and no total at any point.
- At each `sofar` line and at the end, the totals count every byte of both streams once, and no more flipped bits than there are bits in the paired bytes.

Proved of the pieces:
- **The search finds the nearest agreement in its windows, if there's any,** counting filler just where it makes the stretch's sizes equal. None of its shortcuts can miss one or make one up, even if fingerprints collide.
- **Given the streams' bytes, the comparer finds exactly what's in the report, in order,** however they're divided into reads. That includes each stretch's `bits`, whether it's adrift or hidden, and where each `sofar` line comes. If it's cut short, what it has found is the start of the report.
- Bytes are only skipped as agreeing if they're equal. A stretch only ends where the next `--match` bytes are equal, or where both streams are equal to their ends.
- The buffers keep just the bytes that were read, and give them back once and in order. They only say that a stream has ended after its last byte, and if a read found the end. For two named files that don't change, those are proved to be the files' own bytes.
- Every read of a pipe, a socket or a device is given room for 128 KB. That the buffer has this room is checked on every read. That a datagram or another record of up to that size then arrives whole is only tested.
- **When two files are shared among cores, a part that was compared ahead has the report's true lines,** even if it started from a wrong guess or was cut short. Parts are handed out for printing one at a time and in order, and what's printed of one goes on exactly from where printing had got to. Its `sofar` lines and totals are right if the totals before it were.
- Each stretch, hidden or not, is added to the totals as the table above says. The `sofar`, `total` and `hidden` lines show the figures that they're given. A hidden stretch has no line, and a count of 0 has no `hidden` line.
- **The verdict is a pass just if the comparison has reached its end, has paired at least one byte, and the exact rates of its totals are within both marks.** A mark of 0 for `ber` only passes if `bits` is 0, and one for `loss` if no byte is lost, added or garbled. That `result=` and the exit code show this verdict, and that an `end` line follows, is only tested.
- Before the `hidden`, `total` and `end` lines are written, each file's size is looked up again, and found to be the one that was noted when it was opened.
- The checksum is the CRC-32 of as much of the second stream as it has taken in, if it's given that stream's bytes.
- Accepting bytes in a buffer, dropping them and searching them allocate no memory. The program writes no files.

Only tested:
- That the whole command prints the report and exits with the right code, on any number of cores, and calls each stretch lost, added or changed rightly. test/repetitive.sh tries files on which the cores guess wrongly where to start.
- That bytes which are overwritten in or with filler aren't called lost or added, if nothing else repeats. test/filler.sh also tries an archive and a recording.
- That each option is read rightly and takes effect, including each SIZE and RATE, and which mark is which.
- That the totals are carried rightly from the start of a run to its end. That they fit both streams' offsets is also checked on every `sofar` and `total` line. The proof's rule for rounding is much like the code, so the rates are tested against long division too. test/totals.sh works out every figure for itself, on real files and pipes.
- That the `hidden` line has the right count and place, and that hiding neither changes the exit code nor delays a listed stretch. test/min_size.sh holds real files and pipes to their full reports.
- That no byte is lost while two pipes or devices are watched at once, and that one source can feed both without stalling. A read of a pipe or of standard input may be canceled then, and is trusted to have taken nothing. A named device's read isn't canceled while the comparison goes on, which is checked at run time. test/serial.sh tries a real terminal device both ways, and test/records.sh tries sockets and pipes that give records.
- That a raw port's pause isn't taken for its end, however its `min` and `time` are set. test/pause.sh tries pseudo-terminals, and no real port has been tried.
- That just the silences which hold up a stream get a warning, once each, and that it changes nothing else (test/silence.sh and test/stall.sh).
- That a stream which can only be read once is refused as both inputs (test/shared.sh).
- That the `apply` command rebuilds the second stream from the printed lines. It's also tested to refuse a report that's cut short, hides a stretch or doesn't add up, or whose checksum the output doesn't have.
- That the `check` line's checksum has taken in the whole second stream, on any number of cores.
- That each way of giving a file is recognized as one and has its size noted, and that its size is checked late enough (test/resized.sh).
- That a large `--match` takes at most a few seconds on 64 MB of noise with a loss or an overwritten part (test/large_match.sh).
- That a failed read or write is never taken for a stream's end, or for a finished comparison.
- That a comparison comes to an end, and that a stretch is printed as early as NOTES.md says.
- That the whole program's memory doesn't grow. test/long.sh measures it on 4.4 GB of pipes, test/link.sh on 300 MB of files, test/totals.sh with running totals, and slow/terabyte.sh on a terabyte.

The tests also compare the search and the comparer with a slow model of their own, in src/model.tests. Indexes and sums that the compiler doesn't prove safe are checked at run time.

## The code
In src/, `ring` holds a stream's lookahead, and `input` fills it. `comparer` walks the two rings. At a difference it tries `shortcuts`, and then calls `search` on a span that grows until the answer is certain. `search` looks up `rolling` fingerprints in a `run_table`, for the places that `sieve` can't rule out with its `filter` and `marks`. It leaves filler out of the table, and has `filler` look for that just where the streams are in step. `printing` drives a comparer on one core, and keeps the `checksum` up with it. `relay` shares two files among several, which each start from a `guess` and keep their lines in a `draft`, as an `excerpt` with gaps for the running totals. `flips` counts bits, `totals` adds up the stretches, and `rate` prints a rate and holds it to a mark. `pump` reads a device, or a pipe on another core, into a `tank`. `report` writes and reads the lines, and `patch` applies them, with a `reader` for each input. `rules` says what they all have to come to, and proofs/ has the lemmas. To read a module without its proofs, run `stet doc src/search.stet --code`.
