# Notes

## Open questions about the spec
None.

## Rules that must always hold
1. The current totals and every snapshot count a joint transaction in all its registers or in none,
   written off or not.
2. Each register's reading point is the latest that consistency allows, and never moves back. A
   written-off version counts as received, and a written-off transaction holds nothing back.
3. A published snapshot returns identical totals and losses after new logs, write-offs, renamings,
   cleanup and kills, and after a slip that it lists is withdrawn and corrected.
4. No catch is lost or counted twice, however late, often or out of order its log arrives.
   Withdrawing a commit that has never been counted is the only exception.
5. A command that's killed has happened completely or not at all, and one that succeeded lasts.
6. The report names every missing log that holds something back, and no other.
7. A damaged store is reported, and never gives wrong totals. That includes a backup that's copied
   over a change that any command has shown, within README.md's limits. A kill alone never looks
   like damage.
8. Withdrawing never moves a reading point, and never changes the current totals or a published
   snapshot.
9. Once a wrong commit is withdrawn, the report, the totals and what's accepted next are as if it
   had never been sent, except that write-offs stay.
10. Writing off loses no catch and counts none twice. Once every log has arrived, the current totals
    and the report are as if nothing had been written off.
11. Renaming loses no catch and counts none twice. Each register's total of each species stays the
    same.
12. A command never harms a store other than the one that it began with. README.md gives the limit,
    for files that are swapped within one folder.

## Other rules that a user would notice
- A published snapshot is never withdrawn, and its name is never given to other reading points. It
  keeps its line in `snapshots`, even if that lists a forgotten register at 0.
- A commit that has been read, which is one at or below its register's reading point, is never taken
  back, unless its version is written off and it isn't counted. A later commit puts its weight
  right. Any other commit may be withdrawn, and until then a different copy of its version is
  refused. A written-off version with no commit has `nothing to withdraw`, even if it's read.
- Withdrawing takes out one commit. The register's later commits stay, and so do the other parts of
  its transaction. Any line for that version is then judged by the usual rules, and counts as added.
- Only the versions that are missing at the time are written off. If another in the range is
  withdrawn later, it's missing again. A write-off outlasts the commit that turns up, so a version
  whose commit is withdrawn goes back among the losses.
- No write-off is ever taken back, even below a mistyped commit that's later withdrawn. Those
  versions stay in the report's table and in `losses` until the register makes them, so rule 10
  covers only logs that have them.
- A written-off transaction stays written off once it's counted, and until all its parts are
  withdrawn. A part that arrives at a written-off version writes its transaction off, even the last.
- `losses` lists what's written off even beyond a reading point, and joins neighboring versions into
  one run, whichever commands wrote them off.
- A version has to fit in a signed 64-bit number, in a log and on the command line, where a larger
  one is exit 2. A name that begins with a dash goes after `--`. A count has commas, as in
  `wrote off 1,000 versions`, and a version has none.
- Every later commit in the same register counts as built on a transaction, and so do the other
  parts of those commits.
- A register is known while it has a written-off version, or a commit in the store comes from it or
  names it, even in a written-off transaction. The report's table has just those. The report can't
  name a missing end of a log that nothing waits for.
- A joint transaction's id is used once in the whole store, so a second pair of islands picks
  another and sends again. It's free again once all its parts are withdrawn. A part that names other
  registers than those in the store do is refused, and so is a second part from the same register.
- A commit is a repeat if it has the same changes and the same joint mark, in any order. Repeats and
  contradictions are still recognized after cleanup.
- The registers are trusted about weights. A total may be negative, and the parts of a joint
  transaction needn't add up to zero.
- Names are compared byte for byte, even if they look alike. One can't be empty, begin or end with a
  space, or have control characters. An unknown field in a log is refused, and a blank line is
  skipped.
- A renaming moves the names that are shown as OLD at that moment. After A to B and B to C, renaming
  B again, even to B, leaves A shown as C. Renaming C to C leaves the names that are shown as C.
- A renaming only changes the vessel column of the totals. Commits are still compared as they were
  logged, so a copy with the new spelling is refused, and one with the old is a repeat.
- Totals are sorted by their columns, and a total of zero has no row. A name that a spreadsheet
  would run as a formula is printed with a ' before it, and so is such a part after a comma.
- In the report, "This holds north at 3" is how far north could be read if every other register's
  logs were complete. A reading point is the lowest such limit.
- While a register has a written-off version with no commit, the report says that a part it owes may
  be `in its written-off versions`, after `in those versions,` if it lists missing ones too.
- Publishing a name again succeeds while the reading points and the losses are the same, and is
  refused otherwise. Renamings since then don't count, and don't reach the snapshot.
- `init` leaves an existing store as it is, and no other command makes one.
- A stray file with a later segment's name, such as 20270107.segment, is reported as an older
  manifest is. The segments' numbers may skip after a kill.
- STORE may be a link, but the manifest and the segments in it have to be plain files.
- Cleanup keeps every version that isn't counted yet, and removes only the store's own files.
