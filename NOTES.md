# Notes

## Open questions
- **Should every report hold the new bytes?** The spec says that offsets are printed, and also that a report can be applied, which takes bytes. For now they are only printed with `--bytes`.
- **What makes agreement "convincing"?** For now it's 32 equal bytes in a row, or what `--match` says. Data with long runs or repeats can agree by chance nearer than the true place, and the nearer place still wins.
- **What should happen when more is lost or added than the lookahead holds?** The matching bytes are then never buffered together. For now the comparer says that it's adrift and goes on, and the report is still exact, but may call the rest of the streams changed.

## Rules that must always hold
1. Applying the reported differences to the first stream gives exactly the second.
2. Bytes are never taken to match unless they have been compared.
3. Of the points of agreement in the lookahead, the nearest wins.
4. How the input is divided into reads never changes the report.
5. A terabyte takes no more memory than a megabyte.
6. A comparison that failed partway never looks like a finished one.
