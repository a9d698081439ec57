# Notes

## Open questions about the spec
- **Can a published snapshot be withdrawn?** The spec only says that it's pinned. For now it's kept
  for good, and its name is never given to other reading points.
- **Can a register take back a commit that it has sent?** For now it can't. The first copy of a
  version stands, and a different copy is refused. A wrong weight is put right by a later commit.
  A joint transaction whose other part never comes holds its register back until that part is sent.
  So one misspelled partner stops two registers for good: once north has named "suoth", its
  corrected line is refused, and so is every log of south's that has the true part. The alternative
  is a command that withdraws a commit which no reading point has reached.
- **May different registers use the same transaction id?** For now they can't. If two pairs of
  islands each have a "move-1", the log that comes second is always refused. The alternative is to
  identify a transaction by its id and its registers together.
- **Are names that look alike the same?** For now they aren't. "Mōana" with a combining macron, or
  with a zero-width space, gets a row of its own, and as a register's name it would be another
  register. The alternative is to normalize or refuse such names, which affects existing stores.
- **What counts as "built on" a transaction?** Logs don't say what a commit read, so every later
  commit in the same register counts, and so do the other parts of those commits.

## Rules that must always hold
1. A snapshot includes a joint transaction in all its registers or in none.
2. Each register's reading point is the latest that consistency allows.
3. A published snapshot returns identical totals after new logs, cleanup and kills.
4. No catch is lost or counted twice, however late, often or out of order its log arrives.
5. A command that's killed has happened completely or not at all, and one that succeeded lasts.
6. The report names every missing log that holds something back, and no other.
7. A damaged store is reported, and never gives wrong totals.

## Other rules that a user would notice
- A register is known once a commit comes from it or names it. The report can't name one that
  nothing has mentioned, or a missing end of a log that nothing waits for.
- A joint transaction's id is used once in the whole store. A part that names other registers than
  the first part did is refused, and so is a second part from the same register.
- A commit is a repeat if it has the same changes and the same joint mark, in any order. Repeats and
  contradictions are still recognized after cleanup.
- The registers are trusted about weights. A total may be negative, and the parts of a joint
  transaction needn't add up to zero.
- Names are compared byte for byte. One can't be empty, begin or end with a space, or have control
  characters. An unknown field in a log is refused, and a blank line is skipped.
- Totals are sorted by their columns, and a total of zero has no row. A name that a spreadsheet
  would run as a formula is printed with a ' before it, and so is such a part after a comma.
- In the report, "This holds north at 3" is how far north could be read if every other register's
  logs were complete. A reading point is the lowest such limit.
- Publishing a name again succeeds while the reading points are the same, and is refused after that.
- `init` leaves an existing store as it is, and no other command makes one.
- A manifest that's older than the files beside it counts as damage, so restore a backup into an
  empty folder. A stray file with a later segment's name, such as 20270107.segment, is reported in
  the same way. In a store from the first release, a manifest that's just one change behind is only
  noticed once this release has written there.
- Cleanup keeps every version beyond a reading point, and removes only the store's own files.
