# streamcmp

streamcmp compares two byte streams that are too long to store, such as what went into a recorder or a data link and what came out. It finds its place again after each difference, and prints the stretches that were lost, added and changed. It can also measure a link's bit error rate and loss. However long the streams are, it takes about 8 MB of memory for pipes, or 17 MB for two files on four cores.

## Comparing two streams
From the project's folder, build the program, and compare a file with a damaged copy of it:

    stet build -o tmp/streamcmp
    seq 1 100000 > tmp/sent
    sed -e '1000,1099d' -e '5000s/5/S/' -e '70000s/$/ extra/' tmp/sent > tmp/received
    tmp/streamcmp compare tmp/sent tmp/received

The report gives each stretch as its offset and size in each stream, counting from 0. The last line has the streams' sizes, and a report without it is incomplete.

    lost first=3889+500 second=3889+0
    changed first=23888+1 second=23388+1
    added first=408893+0 second=408393+6
    end first=588895 second=588401

A stream can be a file, a named pipe, a device, or `-` for standard input.

| Option | What it does |
|-|-|
| `-w`, `--window SIZE` | Sets how far to look ahead in each stream. The default is 1M. |
| `-m`, `--match SIZE` | Sets how many equal bytes in a row end a stretch, up to half the window. The default is 32. |
| `--min-size SIZE` | Lists only the stretches that have at least SIZE bytes in one stream or the other. |
| `-b`, `--bytes` | Prints each stretch's new bytes too, so that the report can be applied. |
| `-t`, `--totals` | Counts flipped bits, and prints a `total` line. |
| `--every SIZE` | Prints running totals at each multiple of SIZE in the first stream. |
| `--max-ber RATE`, `--max-loss RATE` | Sets a pass mark for the bit error rate, or for the loss. |

A SIZE is from 1 to 1G, such as `512` or `64K`. A RATE is from 0 to 1, such as `0.001` or `1e-9`.

| Exit code | Meaning |
|-|-|
| 0 | The streams are equal. If there's a pass mark, it means that they passed. |
| 1 | The streams differ. If there's a pass mark, it means that they failed. |
| 2 | There was trouble, such as a wrong option or a stream that can't be read. |
| 101 | The program stopped at a bug of its own. |
| 102 | It ran out of memory, or couldn't start a thread. |
| 141 | Its output pipe was closed. |

## Where a stretch ends
The streams agree wherever they have `--match` equal bytes, and a stretch ends at the nearest such point that counts. If those bytes all have the same value, and `--match` isn't 1, they're *filler*, which only counts where it makes the stretch's two sizes equal. So noise in a silence is a change, and so is a dropout that's filled with zeros. If both streams end with no point that counts, the stretch ends at any equal bytes that reach both ends, filler or not.

An `adrift` line means that the stretch which starts there doesn't end within the window. The program goes on looking for its end.

## Measuring a link
`--totals` adds up the damage. `--every` and the pass marks each imply it.

    tmp/streamcmp compare --every 512K --max-ber 1e-6 --max-loss 0.001 tmp/sent tmp/received

Each `sofar` line covers everything before its offsets:

    lost first=3889+500 second=3889+0
    changed first=23888+1 second=23388+1 bits=4
    added first=408893+0 second=408393+6
    sofar first=524288 second=523794 stretches=3 paired=523788 lost=500 added=6 garbled=0 bits=4 ber=9.55e-07 loss=9.65e-04
    total stretches=3 paired=588395 lost=500 added=6 garbled=0 bits=4 ber=8.50e-07 loss=8.59e-04 result=pass
    end first=588895 second=588401

| Figure | Meaning |
|-|-|
| `paired` | Bytes outside stretches, and those of stretches whose two sizes are equal. Each pair counts once. |
| `garbled` | The smaller size of any other stretch, where nothing tells which bytes belong together. |
| `lost`, `added` | The excess of such a stretch, in the first stream or in the second. |
| `bits` | The bits that differ in paired bytes. |
| `ber` | bits / (8 × paired) |
| `loss` | (lost + added + garbled) / (paired + lost + added + garbled) |

A comparison passes if it pairs some bytes and neither exact rate is above its mark. If you give only one mark, the other is 0.

## Listing only the large stretches
With `--min-size`, a stretch that's smaller than SIZE in both streams is *hidden*, unless it's adrift.

    tmp/streamcmp compare --min-size 100 tmp/sent tmp/received

A hidden stretch gets no line of its own, but still counts toward the totals and the exit code:

    lost first=3889+500 second=3889+0
    hidden stretches=2
    end first=588895 second=588401

## Rebuilding the second stream
`apply` rebuilds the second stream from the first and a report that was made with `--bytes`:

    tmp/streamcmp compare --bytes tmp/sent tmp/received > tmp/report
    tmp/streamcmp apply tmp/sent tmp/report | cmp - tmp/received

Such a report has each stretch's new bytes in hex, and a `check` line with the second stream's CRC-32, as gzip computes it. `apply` exits with 2 if the report is incomplete, or if what it wrote has another checksum. Rebuilding takes every stretch, so with `--bytes`, `--min-size` is accepted but hides nothing.

## Limits
A report is always exact about the bytes, but the bytes can't always settle what happened. In these cases it may show more damage than there was, and so may the totals:
- **A loss or an addition has to fit in the window less `--match`,** so the default is just too small for a loss of 1M. After a larger one, all the rest may be called changed. Try a larger `--window`.
- **In patterns and repeated headers, the nearest agreement may be by chance.** If packets of one size share a 40-byte header and two in a row are lost, every later packet is called changed, with no warning. Flipped bits in a pattern can also count as bytes lost and added. Use a `--match` that's longer than what repeats, such as 64 for those packets.
- **A transport stream's null packets repeat too,** and `--match 1K` isn't always enough. With 70% null packets, it gave about 3,600 stretches for one loss, where `--match 4K` gave one.
- **A loss or an addition that ends in filler may be called a change,** which counts toward `bits`, with the loss or addition where the filler ends. After a long loss in a stream that's mostly silence, each later sound may be called changed. Use a `--match` that's longer than the filler.

If one source feeds both streams, as `tee` does, it can stall for good:
- **A loss that doesn't fit the window can stall it, and so can many small losses close together.** Thirty losses of 100,000 bytes, with 1,000 good bytes between them, did so, and `--window 4M` cured it. A stall can't be told from a quiet link, so `compare` goes on waiting. But it warns on standard error once it has waited 5 seconds for one stream with no room for more of the other.
- **The source can't also feed the `apply` that reads the report.** All three stall, perhaps with no warning. Save the first stream or the report, and apply it afterward.

Each kind of input has limits of its own:
- **A pipe whose writer dies looks like a stream that has ended.** So if a source that feeds both streams dies, they can be called equal, and can pass if any bytes came. Check the sizes on the `end` line.
- **A file has to keep its size while it's compared,** or the exit code is 2. One that's overwritten in place isn't noticed.
- **Two large files are read out of order,** and some of their bytes more than once. To have one read in order, pipe it in.
- **A serial port has to be set up first,** as with `stty -F PORT raw -echo`. Otherwise the system changes line ends, takes Ctrl-D for the end and echoes what arrives, and the link gets the blame.
- **A raw port never ends.** Its pauses are waited through, and a hang-up is trouble, so it gets no `total` line or result. Watch it with `--every`, or set it up as above and pipe in `head -c SIZE PORT`.

## Speed and memory
The program uses up to four cores, and `STET_CORES=1` keeps it to one. Memory is about 5 times the window for pipes, and 3 times the window on each core for files.

It's tuned for 4 GB of video through a poor data link. To time that, run `test/link.sh 4000000000` in an empty folder, with the program's path in `PROGRAM`. These were measured on a 2.1 GHz Xeon with four cores, and the files in the page cache:

| Streams | Time or speed |
|-|-|
| The poor link, as two files | 0.55 s, or 2.0 s on one core |
| The poor link, as two pipes | 3.2 s, or 3.7 s on one core |
| A terabyte through two pipes, with two differences | 13 minutes |
| Files that lose one packet of 1,400 bytes in ten | 3 GB/s |
| Files with a changed byte every 100 | 1.4 GB/s |
| Unrelated noise | 350 MB/s, or 90 MB/s with `--match 512K` |
| Streams that look alike but never agree for a whole match | 10 MB/s, or 3 MB/s with `--window 64M` |
| A loss that nearly fills `--window 1G` | Up to three minutes |

Totals add up to 20%. Two files on four cores take about twice as long with `--bytes`, or with `--every 1K`.

## What's proved, and what's tested
src/rules.stet defines the report on two whole streams, in the slowest and plainest way, and the program's pieces are proved against that. **The code that joins the pieces is only tested, so what the whole command prints, and its exit code, are tested and not proved.** The proofs cover streams of up to 256 TB. They don't say that a run ends, that it's quick, or that it doesn't panic.

These are proved of the report as it's defined:
- Applying one that has `--bytes` to the first stream gives exactly the second.
- It has a stretch, hidden or not, just if the streams differ.
- Filler never ends a stretch whose sizes differ, unless the streams are equal from there to their ends.
- `--min-size` hides just the stretches described above, and changes no other stretch and no total.
- The totals count every byte of both streams once.

These are proved of the pieces:
- The search finds the nearest agreement in its windows, if there's any, even if fingerprints collide. Bytes are only taken to agree if they're equal.
- Given the streams' bytes, the comparer finds exactly what's in the report, in order, however they're divided into reads.
- The buffers give back just the bytes that were read, once and in order.
- When two files are shared among cores, a part that was compared ahead has the report's true lines from wherever it starts. What's printed of it goes on exactly from where printing had got to.
- Each stretch is added to the totals as the table above says, and the `sofar`, `total` and `hidden` lines show the figures that they're given.
- The verdict is a pass just if the comparison has reached its end, and its totals pair some bytes and are within both marks.
- Before the `hidden`, `total` and `end` lines are written, each file is found to have the size that was noted when it was opened.
- Given the second stream's bytes, the checksum is the CRC-32 of as many as it has taken in.
- Searching allocates no memory, and the program writes no files.

These are only tested, against slow models or on real files, pipes and sockets:
- The whole command reads its options rightly, prints the report and exits with the right code, on any number of cores. That includes calling each stretch lost, added or changed, and carrying the totals, the hidden count and the checksum through a run.
- The `apply` command rebuilds the second stream from the printed lines, and refuses a report that's cut short or doesn't fit.
- Bytes that are overwritten in or with filler aren't called lost or added, if nothing else repeats.
- No byte is lost from a pipe, a socket or a device. A canceled read of a pipe or of standard input is trusted to have taken nothing.
- A failed read or write, a file that changes size or a raw port's pause never passes for a finished comparison. The tests use pseudo-terminals, and no real port has been tried.
- One source can feed both streams, and just the silences that hold one up get a warning.
- A comparison ends, prints each stretch promptly, stays quick with a large `--match`, and takes no more memory for long streams than for short ones.

To check it all, run `stet prove --thorough`, and then `stet test --thorough --scripts`.

## The code
NOTES.md has the rules that must always hold, and the finer points of the program's behavior. The modules are in src/. To read one without its proofs, run `stet doc src/search.stet --code`.

| Job | Module | What it does |
|-|-|-|
| **Starting** | `main` | Reads the command line, and chooses the exit code. |
| **Reading** | `source`, `raw_port` | Open and read each kind of stream. |
| | `ring`, `input` | Hold each stream's lookahead, and keep it filled. |
| | `pump`, `tank` | Read ahead from a device, or from a pipe on another core. |
| | `stall` | Warns when one stream holds up the other. |
| **Comparing** | `comparer` | Walks the two rings, and turns them into events. |
| | `point`, `stretch` | Describe a place in both streams, and a difference. |
| | `shortcuts` | Counts equal bytes, and spots the commonest differences. |
| **Searching** | `search` | Finds the nearest agreement in two windows. |
| | `sieve`, `filter`, `bitmap` | Rule out most places quickly. |
| | `rolling`, `run_table` | Look up the rest by their fingerprints. |
| | `filler` | Recognizes filler, and finds where it counts. |
| **Measuring** | `flips`, `totals`, `rate` | Count bits, add up stretches, and hold rates to pass marks. |
| **Printing** | `report` | Writes and reads the lines. |
| | `printing` | Drives a comparer on one core, and prints its events. |
| | `progress`, `checksum` | Keep track of how far the report has got. |
| **Sharing cores** | `relay`, `guess` | Cut two files into parts, and guess where each starts. |
| | `draft`, `excerpt` | Keep a part's lines until its turn comes. |
| **Applying** | `patch`, `reader` | Rebuild the second stream. |
| **Proving** | `rules`, proofs/ | Define the report, and hold the lemmas. |

| Tests | What they do |
|-|-|
| src/NAME.tests | Test the module of that name. |
| src/main.tests, src/scenes/ | Run the whole command on a simulated machine, with a file for each subject. |
| src/model.tests | Holds the slow models, and makes inputs for the other tests. |
| test/ | Run the built program. The scripts share test/common.sh. |
| slow/terabyte.sh | Measures memory on a terabyte. It's only run by hand. |
