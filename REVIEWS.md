# Reviews

## 2027-01-07, at 7da0ab0
One bug was found, in speed. Every report that was checked followed the rules.

### Bug: a large `--match` takes minutes on 64 MB
Make 64 MB of noise, like compressed video, and a copy that has lost 3 MB:

    python3 -c 'import random
    a = random.Random(1).randbytes(64 << 20)
    open("a", "wb").write(a)
    open("b", "wb").write(a[:1000000] + a[4000000:])'
    time streamcmp compare --match 512K a b

**What's right:** a few seconds. The files take 0.4 s with the default match, and a rolling fingerprint costs the same for each byte however long the match is. README.md allows this value and advises raising it. It warns that a large one can bring the speed down to 2 MB/s, which would be 34 s here.

**What it did:** it gave the expected three lines, but after 129 s on four idle cores, and 103 s on one. That's 0.5 to 0.6 MB/s, or about an hour for 2 GB. On one core, `--match` 1K took 0.6 s, 4K 5 s, 16K 21 s, 64K 26 s and 256K 44 s. Damage that fits the window is slow too: with 30 MB of that file replaced by other noise, `--window 64M` took 0.7 s, and 55 s with `--match 1M`.

### Known gaps, for the owner to decide
README.md or NOTES.md names each of these, so they aren't counted as bugs. Each was tried, and could hurt a user.
1. **A chance agreement can put a loss in the wrong place, and `--min-size` then hides the signs of it.** Of 10,000 packets of 1,400 bytes with the same 40-byte header, two were lost at offset 14,000. `--min-size 2K` listed only `lost first=13995840+2800`, at the far end, and hid 9,987 false stretches. `ber` was 4.85e-01, though no bit was flipped.
2. **The advised `--match 1K` isn't enough for a transport stream that's mostly null packets.** 700 of 100,000 packets were lost in a row. With up to 30% null packets, scattered at random, the report was right. With 70% it had 3,678 stretches and `loss=8.00e-01`, in place of one and 7.00e-03.
3. **A dead source passes.** `compare --max-ber 0 <(false) <(false)` prints `paired=0` and `result=pass`, and exits with 0.
4. **A flipped bit in filler passes `--max-ber 0`.** One in a million zero bytes gave `bits=0`, and `result=pass` with `--max-loss 1e-5`.
5. **A loss one byte over the window less the match spoils the rest of the report.** A loss of 1,048,544 bytes was found exactly. With one more, the remaining 37 MB were called changed, after an `adrift` line.
6. **One source can stall everything.** Through `tee`, a loss of 5 MB stalled with the warning. Feeding both `compare` and `apply` stalled with none.
7. **A file that's overwritten in place isn't noticed.** With its first byte changed during the run, it was still called equal to its old contents.
8. **`--min-size` hides nothing with `--bytes`,** though its ticket makes no exception. That's the open question in NOTES.md.

### What else was tried
- 4,277 small random pairs against a separate model in Python, with every option mixed, and 1,279 pairs of 0.5 to 6 MB against the report from one core. Each was given in seven ways, as files, pipes with odd read sizes and standard input, on one to four cores. Every report with `--bytes` was applied.
- Nine kinds of data, such as zeros, test patterns, counters and transport streams, with four kinds of damage. One core and four agreed on those too.
- Files of 9 GB, `--window 1G`, `--match 512M`, `--window 2`, and odd spellings of SIZE and RATE.
- Files that shrink, grow, or are replaced or deleted during a run, links, files in /proc and /sys, and named pipes whose writers come late or have gone.
- Closed and non-blocking descriptors, a full disk, a reset socket, signals, reports that are cut short or have CR LF, and the program piped into itself.
- That a stretch is printed once twice its size and a match have come, on 300 pairs of pipes that stayed open.

Block devices and real serial ports weren't tried.
