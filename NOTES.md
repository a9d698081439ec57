# Notes
README.md explains the terms. Comments in the code refer to the rules by their numbers.

## Open questions about the spec
None.

## Rules that must always hold
1. The current totals and every snapshot count a joint transaction in all its registers or in none,
   written off or not.
2. Each register's reading point is the latest that consistency allows, and never moves back. A
   written-off version counts as received, and a written-off transaction holds nothing back.
3. A published snapshot is never removed or replaced. It returns identical totals and losses after
   new logs, withdrawals, write-offs, renamings, cleanup and kills, even if a commit among its
   losses is withdrawn and corrected.
4. No catch is lost or counted twice, however late, often or out of order its log arrives, and
   whatever is written off or renamed. So a renaming keeps each register's total of each species.
   Withdrawing a commit that has never been counted is the only exception.
5. A command that's killed has happened completely or not at all, and one that succeeded lasts.
6. The report names every missing log that holds something back, and no other.
7. A damaged store is reported, and never gives wrong totals. That includes a backup that's copied
   over a change that any command has shown, within README.md's limits. A kill alone never looks
   like damage.
8. Withdrawing a commit moves no reading point and changes no total. Afterward the report, the
   totals and what's accepted next are as if it had never been sent, except that write-offs stay.
9. Once every log has arrived, the current totals and the report are as if nothing had been written
   off.
10. A command never harms a store other than the one that it began with. README.md gives the limit,
    for files that are swapped within one folder.

## Other rules that a user would notice

### Logs
- A commit is a repeat if it has the same changes and the same joint mark, in any order. It's
  compared as it was logged, whatever has been renamed or cleaned up since.
- A joint transaction's id is used once in the whole store, so a second pair of registers has to
  pick another. It's free again once all its parts are withdrawn.
- The registers are trusted about weights. A total may be negative, and the parts of a joint
  transaction needn't add up to zero.
- Names are compared byte for byte, even if they look alike. One can't be empty, begin or end with a
  space, or have control characters.
- An unknown field in a log is refused, and a blank line is skipped.
- A version has to fit in a signed 64-bit number. On the command line, a larger one is exit 2, and a
  name that begins with a dash goes after `--`.

### Write-offs
- Only the versions that are missing at the time are written off. If another in the range is
  withdrawn later, it's missing again.
- The written-off versions below a mistyped commit stay when that's withdrawn. They're in the
  report's table and in `losses` until the register makes them, so rule 9 covers only logs that have
  them.
- A written-off transaction stays so once it's counted. A part that arrives at a written-off version
  writes its transaction off even if it's the last part.
- `losses` lists what's written off even beyond a reading point, and joins neighboring versions into
  one run, whichever commands wrote them off.

### The report
- Every later commit in the same register counts as built on a transaction, and so do the other
  parts of those commits.
- The table has each register that has a written-off version, or that a commit in the store comes
  from or names, even in a written-off transaction. A register that has left the table stays in an
  earlier snapshot's line in `snapshots`, at 0.
- While a register has a written-off version with no commit, a part that it owes may be
  `in its written-off versions`. That follows `in those versions,` if missing ones are listed too.

### Totals, names and snapshots
- Totals are sorted by their columns. A name that a spreadsheet would run as a formula is printed
  with a ' before it, and so is such a part after a comma. A row that has such a name or a negative
  total has every field in quotes.
- A count has commas, as in `wrote off 1,000 versions`, and a version has none.
- A renaming moves the names that are shown as OLD at that moment. After A to B and B to C, renaming
  B again, even to B, leaves A shown as C. Renaming C to C leaves the names that are shown as C.
- Publishing a name again, with the same reading points and losses, succeeds and changes nothing.
  So a renaming since then doesn't reach the snapshot.

### The store
- `init` leaves an existing store as it is, and no other command makes one.
- STORE may be a link, but the manifest and the segments in it have to be plain files.
- A stray file with a later segment's name, such as 20270107.segment, is reported as an older
  manifest is. The segments' numbers may skip after a kill.
- Cleanup keeps every version that isn't counted yet, and removes only the store's own files.
