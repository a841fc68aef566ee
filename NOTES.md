# Notes

## Open questions about the spec

- **May a saver's helpers use the reserve?** The spec says that it goes only to the processes named,
  so they may not. If `save.sh` runs `gzip`, both have to be named.
- **Who pays for time whose owner no sample saw?** That's a child that lived between two samples, or
  a child's last moments. It never comes from the reserve, since its owner can't be shown to be a
  saver. So a saver's last moments can show as overrun while some of the reserve is still free.

## Rules that must always hold

1. Spent, granted and free seconds always equal the budget plus the reported overrun.
2. A finished child's time is counted once, even after it appears in its parent's totals.
3. The reserve goes only to the processes that I named for saving results, and an overrun by the
   others doesn't shrink it.
4. No process is stopped while there's time left that it may use.
5. A job that has run out of time doesn't get to keep computing.
6. Processes outside my job are never charged, limited or signaled.
