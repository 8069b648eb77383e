# Reviews

## 2027-01-07, at 7da0ab0
One bug was found, in speed. Every report that was checked followed the rules.

### Bug: a large `--match` takes minutes on 64 MB
Make 64 MB of noise, like compressed video, and a copy that has lost 3 MB:

    python3 -c 'import random
    a = random.Random(1).randbytes(64 << 20)
    open("a", "wb").write(a)
    open("b", "wb").write(a[:1000000] + a[4000000:])'
    time streamcmp compare --match 512K a b

**What's right:** a few seconds. The files take 0.4 s with the default match, and a rolling fingerprint costs the same for each byte however long the match is. README.md allows this value and advises raising it. It warns that a large one can bring the speed down to 2 MB/s, which would be 34 s here.

**What it did:** it gave the expected three lines, but after 129 s on four idle cores, and 103 s on one. That's 0.5 to 0.6 MB/s, or about an hour for 2 GB. On one core, `--match` 1K took 0.6 s, 4K 5 s, 16K 21 s, 64K 26 s and 256K 44 s. Damage that fits the window is slow too: with 30 MB of that file replaced by other noise, `--window 64M` took 0.7 s, and 55 s with `--match 1M`.

### Known gaps, for the owner to decide
README.md or NOTES.md names each of these, so they aren't counted as bugs. Each was tried, and could hurt a user.
1. **A chance agreement can put a loss in the wrong place, and `--min-size` then hides the signs of it.** Of 10,000 packets of 1,400 bytes with the same 40-byte header, two were lost at offset 14,000. `--min-size 2K` listed only `lost first=13995840+2800`, at the far end, and hid 9,987 false stretches. `ber` was 4.85e-01, though no bit was flipped.
2. **The advised `--match 1K` isn't enough for a transport stream that's mostly null packets.** 700 of 100,000 packets were lost in a row. With up to 30% null packets, scattered at random, the report was right. With 70% it had 3,678 stretches and `loss=8.00e-01`, in place of one and 7.00e-03.
3. **A dead source passes.** `compare --max-ber 0 <(false) <(false)` prints `paired=0` and `result=pass`, and exits with 0.
4. **A flipped bit in filler passes `--max-ber 0`.** One in a million zero bytes gave `bits=0`, and `result=pass` with `--max-loss 1e-5`.
5. **A loss one byte over the window less the match spoils the rest of the report.** A loss of 1,048,544 bytes was found exactly. With one more, the remaining 37 MB were called changed, after an `adrift` line.
6. **One source can stall everything.** Through `tee`, a loss of 5 MB stalled with the warning. Feeding both `compare` and `apply` stalled with none.
7. **A file that's overwritten in place isn't noticed.** With its first byte changed during the run, it was still called equal to its old contents.
8. **`--min-size` hides nothing with `--bytes`,** though its ticket makes no exception. That's the open question in NOTES.md.

### What else was tried
- 4,277 small random pairs against a separate model in Python, with every option mixed, and 1,279 pairs of 0.5 to 6 MB against the report from one core. Each was given in seven ways, as files, pipes with odd read sizes and standard input, on one to four cores. Every report with `--bytes` was applied.
- Nine kinds of data, such as zeros, test patterns, counters and transport streams, with four kinds of damage. One core and four agreed on those too.
- Files of 9 GB, `--window 1G`, `--match 512M`, `--window 2`, and odd spellings of SIZE and RATE.
- Files that shrink, grow, or are replaced or deleted during a run, links, files in /proc and /sys, and named pipes whose writers come late or have gone.
- Closed and non-blocking descriptors, a full disk, a reset socket, signals, reports that are cut short or have CR LF, and the program piped into itself.
- That a stretch is printed once twice its size and a match have come, on 300 pairs of pipes that stayed open.

Block devices and real serial ports weren't tried.

## 2027-01-07, a second look, at 514a416
Two bugs were found. In the first, the program breaks a promise in README.md. The second is small.

### Bug 1: damage that loses and adds nothing can spoil all the rest of the report
README.md says that the comparer "gets past damage of any length", and only excepts a loss or an addition that's larger than the window. Neither input here has any loss or addition.

**A dropout that's filled with zeros,** as a recorder or `dd conv=noerror,sync` leaves one. Make a tar of 1,000 photos, and zero 128K of a copy:

    python3 -c 'import io, random, tarfile
    r = random.Random(1)
    with tarfile.open("a", "w") as t:
        for i in range(1000):
            f = tarfile.TarInfo(f"{i}.jpg")
            f.size = r.randrange(20000, 100000)
            t.addfile(f, io.BytesIO(r.randbytes(f.size)))'
    cp a b
    dd if=/dev/zero of=b bs=128K seek=8 count=1 conv=notrunc
    streamcmp compare --max-loss 0.01 --max-ber 0.01 a b

**What's right:** it finds its place again soon after offset 1,179,648, and passes. The last 59.5 MB of the files are equal, at equal offsets. `--match 1K` gives that answer, with one stretch and `loss=0.00e+00`.

**What it did:** it never found its place again. It listed 5,771 stretches, called 53.7 MB of the 60.7 lost and as much added, and gave `loss=9.85e-01 result=fail`. The only `adrift` line came before the very last stretch. README.md's advice there is a larger window, but `--window 1G` gave the same totals, with no `adrift` line at all. At 20 random offsets each, a dropout of 16K gave a loss above 0.3 once, one of 64K 17 times, and one of 128K every time.

**Two bursts of noise in a silence,** each smaller than the window:

    python3 -c 'import random
    r = random.Random(1)
    a = bytearray(r.randbytes(1 << 20) + bytes(8 << 20) + r.randbytes(50 << 20))
    open("a", "wb").write(a)
    for at in 2 << 20, 4 << 20: a[at:at + 600000] = r.randbytes(600000)
    open("b", "wb").write(a)'
    streamcmp compare --totals a b

**What's right:** the last 50 MB aren't in any stretch, since they're equal, at equal offsets.

**What it did:** it called both bursts added, and then printed `adrift` and `changed first=8237184+53103027`, with `loss=8.61e-01`. Here it's the other way around: `--window 4M` helps, and `--match` 1K or 64K doesn't.

**For the owner:** SPEC.md's rule that the nearest agreement wins may require these reports, and the first was applied and did rebuild `b`. So the rule and the promise seem to conflict. README.md warns of chance agreements, of a flipped bit in filler, and that long runs need a larger match. It doesn't say that one overwritten block can cost the rest of the stream.

### Bug 2: running out of memory exits with 102
The input is `(ulimit -d 4000000; streamcmp compare --window 1G a a)`, where `a` has 20 MB. README.md and the help give 2 for trouble. It exited with 102, and printed `stopped: Memory` and a stack trace. It also exits with 102 if it can't start a thread. There's no `end` line, so only a script that tests for 2 is misled.

### More gaps, for the owner to decide
The numbers go on from the last review's.

9. **A serial port that's set to `min 0 time 0` ends at its first pause, and can pass.** Two such pseudo-terminals, otherwise raw, got 100 equal bytes, and different ones 0.3 s later. `--max-ber 0` gave `result=pass` and exit code 0. README.md's `stty raw -echo` prevents it, but this isn't among the harms that it names.
10. **Losses that are far smaller than the window can stall one source too.** Through `tee`, 30 losses of 100,000 bytes with 1,000 good bytes between them stalled, before any line was printed. So did 500 losses of 20,000 with 200 between. The warning came, and `--window 4M` cured both. README.md only expects this of a loss that's larger than the window.

### What else was tried, with no bug found
- About 1,000 runs of `compare` and `apply` in which `strace` made a read, a write, a size check, a poll or a thread's start fail, on one core and four. None gave a wrong or falsely finished output. The only hang was when every poll was made to fail, which isn't a real case.
- 6,000 reports with lines dropped, repeated, swapped or corrupted, or with numbers up to 2^64. `apply` never panicked, and only exited with 0 when its output was right.
- 600 pairs of pipes from one source, with losses and additions right up to the window less the match, and a window or more between them. None stalled, and each report was the same as for files.
- 420 timings on 24 MB: ten kinds of data, six of damage, `--match` from 8 to 1K and `--window` from 4K to 64M. The slowest took 3.1 s.
- Memory and descriptors while 135,000 packets trickled through each pairing of pipes and terminals, and memory on 4 MB and 400 MB of densely damaged files. Neither grew, and a quiet link used no processor time.
- File names that aren't UTF-8, look like options or go through a link and `..`, folders as inputs, repeated and empty options, a terminal that hangs up, and output appended to an input.

Block devices and real serial ports still haven't been tried.
