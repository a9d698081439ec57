# Reviews

## 2027-01-08, at 81b377f
Two more bugs were found, both narrower than the one of 2027-01-07, which isn't fixed yet. The
program wasn't changed. Both scripts use this, which makes north's commits from a list of versions:

    change='{"vessel":"Aroha","species":"tuna","kg":1}'
    log() { sed 's/.*/{"register":"north","version":&,"changes":['"$change]$1"'}/'; }

### Bug 1: after a kill or a full disk, an older manifest silently loses a snapshot
Input: `publish` is killed just before it ends, and its snapshot is read. Before anything else is
written, the last backup is copied over the store.

    catches data init; echo 1 | log | catches data ingest -; cp -r data backup
    strace -f -o /dev/null -e inject=renameat:signal=KILL:when=3 catches data publish May
    catches data totals --snapshot May
    cp backup/* data/
    echo 2 | log | catches data ingest -; catches data publish May
    catches data totals --snapshot May

**The right answer** after the copy is exit 3 and `its manifest is older than`, as it is without the
kill. README.md advises against restoring like that, but says that an older manifest is reported as
damage. So does NOTES.md, whose only exception is a store from the first release.

**What it did:** every later command exited with 0, and gave no warning. May was gone, and was
published again, so its total went from `north,Aroha,tuna,1` to `north,Aroha,tuna,2`, against rules
3 and 7. It's the same with `error=ENOSPC` for `signal=KILL`, and a killed `ingest` loses commits
that were already in the totals. If the killed command is run again before the copy, it's noticed.

### Bug 2: mending 40 commits one at a time takes three minutes
Input: one register has a million commits that are held back. Forty early ones are each withdrawn
and sent again, as "Mending a mistake" in README.md shows for one.

    catches big init
    echo 1 | log ',"joint":{"id":"m","registers":["north","south"]}' | catches big ingest -
    seq 2 1000000 | log | catches big ingest -; catches big cleanup
    for v in $(seq 2 41); do
      catches big withdraw north $v; echo $v | log | catches big ingest -
    done
    catches big totals

**The right answer** takes about half a minute, since README.md says that at this size each
withdrawal adds about 15 ms. Withdrawing all 40 first, and then sending them, took 8 seconds.

**What it did:** the loop took 187 to 210 seconds, in three runs. Each mend added 70 ms or more to
every later command, so `totals` went from 0.04 seconds to about 3 to 6, until a cleanup. The totals
were right. With the million spread over 12 registers, one of them held back, it took 7 seconds.

### For the owner to decide
Each of these was tried, and could hurt a user. None is counted as a bug.

1. **A slip in a log that turns up keeps another island's log out for good.** Write off north's
   version 2, which then arrives as part of move-1, with "suoth" for "south". It's read at once, so
   it can't be withdrawn. North's corrected line is refused, and so is every log of south's that has
   the true part, while the report says `Nothing is held back.` That follows the tickets, but nobody
   wrote a slip off. Should a part that has never been counted be open to withdrawal?
2. **So does a part that's sent without its `joint`.** South's 200 kg is read as a plain commit, and
   can't be corrected. North is held until the move is written off, and the 200 kg count in both.
3. **After a write-off, the report points at the wrong log.** North has versions 1 and 5, and its
   part of move-1 was lost with 2 to 4, as in README.md. Once those are written off, the report asks
   for `the log after version 5`, which will never have it. Should it suggest `write-off-joint`?
4. **Losing a whole island takes an hour to write off.** With 12 islands, a million commits and a
   tenth of the transactions joint, it left 15,139 moves waiting. Each needs its own command, and
   the three that were timed took 0.24 seconds each.
5. **README.md doesn't say how to make a backup, and a bad one can't be read at all.** During writes,
   1 of 391 copies by `cp -r` was damaged, though `cp` succeeded. None of 391 by `flock data cp -r`
   was. Copying just the manifest and the new file names gives a damaged store too. Damage to the
   latest change also shuts out every earlier snapshot, and no command salvages them.
6. **README.md's 550 MB, and 80 MB after cleanup, are too low for some stores of a million commits.**
   If all are joint between 12 registers, it's 1,050 MB and 730 MB. Between 50, it's 3.2 GB and 17
   seconds, and 2.8 GB after cleanup. With 420,000 rows, `totals` takes 385 MB after cleanup.
7. **`totals --snapshot May --snapshot July` prints July alone,** and doesn't say which it is.

### Tried, with nothing else found
- 2,126 runs of the built program with one system call failed or interrupted, over every command
  that writes, and `totals`. They had a full or failing disk, no locks, no file descriptors, Ctrl-C
  and a hang-up. Each left the old state or the new, none claimed a false success, and a second run
  finished the work.
- A reader paused at each of its file calls while others wrote and cleaned up, and a writer behind
  three busy ones.
- 20 odd paths for a store, copies made of hard or symbolic links, a link planted as the next
  segment, and files that resemble the store's own during cleanup.
- Logs from pipes, FIFOs and slow or closed input, and with byte-order marks, other line endings,
  UTF-16, gzip or zeros at the end. Full and closed output. Snapshots named `help`, `none` and `--`.
- A million changes in one commit, a million half-received moves, and a million far-apart versions.

## 2027-01-07, at 227676b
One bug was found. The program wasn't changed.

### Bug: a store that takes another's place during a write is destroyed
Input: the store's path is given to another store while a command that writes is running. An
operator might do that to move on to a new year or a restored backup, during a scheduled cleanup.

    change='{"vessel":"Aroha","species":"tuna","kg":1}'
    log() { seq $1 | sed 's/.*/{"register":"north","version":&,"changes":['"$change"']}/'; }
    catches old init; log 1000000 | catches old ingest -
    catches new init; log 5 | catches new ingest -; catches new publish May
    ln -s old data
    catches data cleanup & sleep 0.2; ln -sfn new data; wait
    catches new totals --snapshot May
    catches new totals

**The right answer** is `north,Aroha,tuna,5` from both of the last two commands, since a published
snapshot returns identical totals after cleanup (SPEC.md), and no catch is lost (rule 4 in
NOTES.md). The cleanup may finish on `old`, or fail.

**What it did,** in three runs out of three: the cleanup succeeded, with
`kept 1 of 1,000,000 stored versions`. Then `new` said `no snapshot is named May`, and gave `old`'s
totals, `north,Aroha,tuna,1000000`, with no warning. Its own commits and snapshot were gone for good.

- It's the same with no link, if `data` is a folder that's swapped by `mv data old; mv new data`.
- With `ingest`, `publish` or `rename-vessel` in place of `cleanup`, the command exits with 0, but
  its change can be read from neither store, against rule 5. `new` is left unreadable, with
  `the store is damaged`. Cleanup leaves it unreadable too, if `new` has three more snapshots.
- The swap has to come after the command has read its files and before it saves, so the sleep may
  need adjusting. An earlier swap gave exit 3, and did no harm.

### For the owner to decide
Each of these was tried, and could hurt a user. None is counted as a bug.

1. **Mending a slip can leave catch under the wrong vessel.** Aroha has 500 kg, Arhoa 40 and Tiare
   100. Rename Arhoa to Aroha, slip with Aroha to Tiare, and mend it with Aroha to Aroha. Tiare is
   then shown with 140 kg. That follows the ticket, and README.md warns of it, but no command lists
   the renamings or says which names were taken along. Should one?
2. **Publishing a name again after a renaming succeeds, and does nothing.** Publish June during that
   slip, mend it, and publish June again. It prints the usual line, and June still has all 640 kg
   under Tiare. These are the open questions in NOTES.md. Should `publish` refuse, or say so?
3. **An old manifest can go unnoticed in a store from the first release.** With that release,
   publish May, and then put back the manifest from just before. This release lists no snapshot,
   and lets May be published at other points. NOTES.md names the gap. Should README.md tell users to
   write to each old store once, after upgrading?
4. **Two typing slips count a catch twice, and can't be withdrawn.** One is a plain version 1 from
   "nroth". The other is version 30 for 2, once 2 to 29 are written off. You've settled both rules,
   but neither command warns at the time.
5. **A log that's cut at the end of a line looks complete,** if nothing waits for the rest. With
   three of five lines, the report says `Nothing is held back.` NOTES.md names the gap, and
   README.md doesn't.
6. **A stray file stops the store.** An empty 20270107.segment gives
   `its manifest is older than 20270107.segment`, which may send someone to a backup for nothing.
7. **Cleanup can make private data readable.** After `chmod 600` on a store's files, cleanup's new
   segment has mode 644, under the usual umask. README.md doesn't say to protect the folder instead.
8. **A row with a negative total is all in quotes,** as in `"tuna","-229"`, and other rows aren't.
   That's valid CSV, but a script that splits at commas won't read it as a number.

### Tried, with nothing else found
- About 450,000 random commands on 1,400 stores, against a separate model of the spec and the
  tickets. They mixed late, repeated and mistyped commits, crossed transactions in up to four
  registers, 64-bit weights and every command. Over half of the stores began under an earlier
  release, and were upgraded along the way. Totals, losses, reports, snapshots and exit codes agreed.
- Odd JSON and numbers, and names that look like formulas or options or have invisible characters.
- A log, a segment and a manifest cut short, a failed write, a backup copied over a store, links,
  a store inside another, totals piped into `ingest`, older releases on a newer store, and 40
  callers at once.
- A million commits, in order and reversed with 500,000 gaps, which were written off and found. Also
  the largest version, a chain of 3,000 renamings, 60 withdrawals, and 365 snapshots with 13,000
  losses each. No command that was timed took much over two seconds, except for a report of 300
  registers that all hold each other back, which took 19.
