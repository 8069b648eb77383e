# Notes

## Rules that must always hold
1. Applying the reported differences to the first stream gives exactly the second. A report with a `check` line only applies with exit code 0 if the output has that CRC-32.
2. Bytes are never taken to match unless they have been compared.
3. Of the points of agreement in the lookahead, the nearest wins.
4. Filler never ends a stretch whose sizes differ, unless equal bytes go on to the end of both streams.
5. How the input is divided into reads, or among cores, never changes the report.
6. A terabyte takes no more memory than a megabyte.
7. A comparison that failed partway, or whose file has grown or shrunk, never looks like a finished one.
8. A warning never changes the report or the exit code, and loses no byte.
9. Every figure is exact, including each `bits=`, and every byte is counted once. On each `sofar` and `total` line, paired, garbled and lost add up to the first stream's offset or size, and paired, garbled and added to the second's.
10. Only a finished comparison that paired some bytes, and whose exact rates are within both marks, passes.
11. Hiding a stretch never changes a figure, the result or the exit code. Every stretch of `--min-size` or more is still listed, with the same line, in the same order, and as promptly.

## Other rules
### Where a stretch ends
- The nearest point is the one that passes over the fewest bytes in both streams together. A tie goes to the most even split, and then to the larger loss.
- Equal bytes that reach the end of both streams only count as agreement once both ends are in the windows.
- When a window has no agreement, both streams move on by half of it (less half a match). So long damage gets its exact ends if it also shifts the streams by no more than that. With a larger shift, the stretch may take in some good bytes.
- Once one stream ends within the window, it stays put, and its last bytes are looked for in all the rest of the other. That also prints `adrift` if the other goes on for more than a window.
- The sizes that filler has to make equal are the whole stretch's, including what it passed over while adrift.

### When lines are printed
- A stretch is printed as soon as no nearer end is possible, which takes up to twice its size in each stream, and a match. It doesn't wait for a full window, and only waits about 3 ms at a time for more of a pipe that might make the search quicker. Two large files are printed up to 64 MB's worth at a time.
- A multiple of `--every` that's reached through equal bytes gets its `sofar` line at once. A stretch that reaches or passes multiples gets one line just after its own, with its end offsets, so there are none while it's adrift. A stretch that starts at a multiple hasn't reached that one.
- A stretch's `bytes` lines come before its own, and each has at most 32 bytes.
- A report ends with its `hidden`, `total`, `check` and `end` lines, in that order. There's no `hidden` line if nothing was hidden. A run that fails has none of them, but may already have printed `sofar` lines.

### Reading the streams
- While one pipe or device is awaited, two windows of the other are read, and at least 128 KB. The five seconds before a warning start once they have been.
- A warning names the awaited stream and how many of its bytes have come. There's one for each silence, and none if the other stream has ended or is a regular file.
- A stream only counts as ended once its end has been read, which takes room. So one whose writer has gone can still get a warning, if its last bytes don't fit.
- A warning that can't be written is dropped. If standard error is a full pipe, the comparison waits until it's read.
- A device that's compared with a pipe or another device is read ahead from the start, whichever is awaited. If the comparison fails, what was read ahead is gone.
- Two files are shared among cores if both have at least 512 KB. Given four cores, the second of two pipes is read on a core of its own.
- A file that shrinks fails as soon as a read comes up short. One that grows only fails when the comparison is about to finish, so the lines before that may be about the file as it was opened. `apply` only refuses a file that shrinks.
- A file on standard input that's open for writing too, or has been partly read, is read in order from where it is. It counts as a regular file all the same.
- A source that gives a record at a time, such as a datagram socket on standard input, is read whole if its records have at most 128 KB. The system may drop the rest of a larger one without saying so, and an empty one looks like the end.
- A terminal that gives whole lines ends at Ctrl-D, and a device that isn't a terminal ends when a read gives nothing.
- One pipe, socket or character device can't be given as both inputs, apart from /dev/null. Nor can `-`, even if it's a file.

### Sizes and rates
- K, M and G are powers of 1,024.
- A RATE has no sign, a digit on each side of any point, and a lowercase `e`, so `.5`, `+0.5` and `1E-9` are refused. It has at most 18 decimal places, not counting zeros at its end.
- Rates are printed to three figures, rounded half up, and 0/0 is zero.

### Applying a report
- `apply` writes as it goes, so its output is incomplete or wrong unless it exits with 0.
- It names the first fault that it comes to. So offsets that don't follow are named ahead of a later `hidden` line, and a first stream that's too short ahead of a wrong checksum.
- It takes lines that end in CR LF, and a byte order mark before the first.
- It takes a `sofar` or `total` line anywhere before `check` or `end`, if it has the right fields in the right order, and doesn't check its figures. It only takes `bits=` on a `changed` line whose sizes are equal, and refuses a `hidden` line.
- It only takes a `check` line just before `end`, and with eight lowercase digits. A report with none is applied with only its sizes checked.
