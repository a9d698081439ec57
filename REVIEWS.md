# Reviews

## 2027-01-07, at 227676b
One bug was found. The program wasn't changed.

### Bug: a store that takes another's place during a write is destroyed
Input: the store's path is given to another store while a command that writes is running. An
operator might do that to move on to a new year or a restored backup, during a scheduled cleanup.

    change='{"vessel":"Aroha","species":"tuna","kg":1}'
    log() { seq $1 | sed 's/.*/{"register":"north","version":&,"changes":['"$change"']}/'; }
    catches old init; log 1000000 | catches old ingest -
    catches new init; log 5 | catches new ingest -; catches new publish May
    ln -s old data
    catches data cleanup & sleep 0.2; ln -sfn new data; wait
    catches new totals --snapshot May
    catches new totals

**The right answer** is `north,Aroha,tuna,5` from both of the last two commands, since a published
snapshot returns identical totals after cleanup (SPEC.md), and no catch is lost (rule 4 in
NOTES.md). The cleanup may finish on `old`, or fail.

**What it did,** in three runs out of three: the cleanup succeeded, with
`kept 1 of 1,000,000 stored versions`. Then `new` said `no snapshot is named May`, and gave `old`'s
totals, `north,Aroha,tuna,1000000`, with no warning. Its own commits and snapshot were gone for good.

- It's the same with no link, if `data` is a folder that's swapped by `mv data old; mv new data`.
- With `ingest`, `publish` or `rename-vessel` in place of `cleanup`, the command exits with 0, but
  its change can be read from neither store, against rule 5. `new` is left unreadable, with
  `the store is damaged`. Cleanup leaves it unreadable too, if `new` has three more snapshots.
- The swap has to come after the command has read its files and before it saves, so the sleep may
  need adjusting. An earlier swap gave exit 3, and did no harm.

### For the owner to decide
Each of these was tried, and could hurt a user. None is counted as a bug.

1. **Mending a slip can leave catch under the wrong vessel.** Aroha has 500 kg, Arhoa 40 and Tiare
   100. Rename Arhoa to Aroha, slip with Aroha to Tiare, and mend it with Aroha to Aroha. Tiare is
   then shown with 140 kg. That follows the ticket, and README.md warns of it, but no command lists
   the renamings or says which names were taken along. Should one?
2. **Publishing a name again after a renaming succeeds, and does nothing.** Publish June during that
   slip, mend it, and publish June again. It prints the usual line, and June still has all 640 kg
   under Tiare. These are the open questions in NOTES.md. Should `publish` refuse, or say so?
3. **An old manifest can go unnoticed in a store from the first release.** With that release,
   publish May, and then put back the manifest from just before. This release lists no snapshot,
   and lets May be published at other points. NOTES.md names the gap. Should README.md tell users to
   write to each old store once, after upgrading?
4. **Two typing slips count a catch twice, and can't be withdrawn.** One is a plain version 1 from
   "nroth". The other is version 30 for 2, once 2 to 29 are written off. You've settled both rules,
   but neither command warns at the time.
5. **A log that's cut at the end of a line looks complete,** if nothing waits for the rest. With
   three of five lines, the report says `Nothing is held back.` NOTES.md names the gap, and
   README.md doesn't.
6. **A stray file stops the store.** An empty 20270107.segment gives
   `its manifest is older than 20270107.segment`, which may send someone to a backup for nothing.
7. **Cleanup can make private data readable.** After `chmod 600` on a store's files, cleanup's new
   segment has mode 644, under the usual umask. README.md doesn't say to protect the folder instead.
8. **A row with a negative total is all in quotes,** as in `"tuna","-229"`, and other rows aren't.
   That's valid CSV, but a script that splits at commas won't read it as a number.

### Tried, with nothing else found
- About 450,000 random commands on 1,400 stores, against a separate model of the spec and the
  tickets. They mixed late, repeated and mistyped commits, crossed transactions in up to four
  registers, 64-bit weights and every command. Over half of the stores began under an earlier
  release, and were upgraded along the way. Totals, losses, reports, snapshots and exit codes agreed.
- Odd JSON and numbers, and names that look like formulas or options or have invisible characters.
- A log, a segment and a manifest cut short, a failed write, a backup copied over a store, links,
  a store inside another, totals piped into `ingest`, older releases on a newer store, and 40
  callers at once.
- A million commits, in order and reversed with 500,000 gaps, which were written off and found. Also
  the largest version, a chain of 3,000 renamings, 60 withdrawals, and 365 snapshots with 13,000
  losses each. No command that was timed took much over two seconds, except for a report of 300
  registers that all hold each other back, which took 19.
