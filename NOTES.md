# Notes

## Open questions about the spec
- **Can a published snapshot be withdrawn?** The spec only says that it's pinned. For now it's kept
  for good, and its name is never given to other reading points.
- **Can a register take back a commit that it has sent?** For now it can't. The first copy of a
  version stands, and a different copy is refused. A wrong weight is put right by a later commit.
  A joint transaction whose other part never comes holds its register back until that part is sent.
- **What counts as "built on" a transaction?** Logs don't say what a commit read, so every later
  commit in the same register counts, and so do the other parts of those commits.

## Rules that must always hold
1. A snapshot includes a joint transaction in all its registers or in none.
2. Each register's reading point is the latest that consistency allows.
3. A published snapshot returns identical totals after new logs, cleanup and kills.
4. No catch is lost or counted twice, however late, often or out of order its log arrives.
5. A command that's killed has happened completely or not at all, and one that succeeded lasts.
6. The report names every missing log that holds something back, and no other.
7. A damaged store is reported, and never gives wrong totals.
