# catches

`catches` is a command that adds up the fish caught around a group of islands, for a fisheries
commission. Each island keeps its own records and sends them in late, out of order or not at all.
Some records only make sense together, as when one island hands 200 kg of tuna to another. If just
one side of that were added up, the tuna would be lost or counted twice.

So `catches` keeps all the records in a folder, called the *store*, and adds up only as much as fits
together. It says which missing records are holding the rest back, and it can publish totals that
never change afterward.

## Terms
- A *register* is one island's record of catches. The registers have no common clock.
- A *commit* is one entry in a register. It adds weight to vessels' catches, or takes some away.
- A *version* is a commit's number. Each register numbers its own commits 1, 2, 3 and so on.
- A *log* is a file of commits that a register sends in.
- A *joint transaction*, such as moving a catch, has one commit in each of two or more registers.
  Those commits are its *parts*. Any other commit is *plain*.
- A register's *reading point* is the version up to which its commits are *read*. Reading points are
  *consistent* if they skip no missing version and split no joint transaction, and `catches` always
  uses the latest that are. A commit beyond its register's reading point is *held back*.
- To *write off* a missing version or an incomplete transaction is to stop waiting for it, so that
  the reading points can pass it. The *losses* are what's written off and still left out.
- A commit is *counted* if it's in the totals. Every commit that's read is counted, except a part of
  a transaction that's among the losses.
- A *snapshot* keeps the reading points of one moment under a name, so that its totals stay the
  same.

## Try it
In this project's top folder, build the program and give it its name:

    stet build
    alias catches="$PWD/tmp/main"

Run the examples on this page from there, in order. In the logs in example/, north moves tuna to
south and then to east. South's log is late, so both moves are left out. The first lacks south's
part, and the second comes after it in north's log. Make a store named `data`, add the two logs that
have arrived, and ask what's missing:

    $ catches data init
    $ catches data ingest example/north.log example/east.log
    added 5 commits, skipped 0 repeats
    $ catches data report
    register  reading point  latest received
    east                  1                2
    north                 1                3
    south                 0                0

    Missing from south:
      the whole log, with its part of:
        move-1 (north version 2)
      This holds east at 1, north at 1.

Publish the totals so far as the snapshot May, and then add south's log. The current totals now have
both moves, while May's stay as they were, even after a cleanup:

    $ catches data publish May
    May: east at 1, north at 1
    $ catches data ingest example/south.log
    added 1 commit, skipped 0 repeats
    $ catches data cleanup
    kept 5 of 6 stored versions
    $ catches data totals --by vessel --by species
    vessel,species,kg
    Aroha,tuna,250
    Moana,tuna,200
    Tiare,tuna,50
    Tiare,wahoo,80
    $ catches data totals --snapshot May
    register,vessel,species,kg
    east,Tiare,wahoo,80
    north,Aroha,tuna,500

## Commands
Each command begins with the store's folder, as in `catches STORE report`. Several may run at once.
Those that write take turns, and those that only read don't keep them waiting.

| Command | What it does |
|-|-|
| `init` | Makes a store in a new or empty folder. |
| `ingest LOG...` | Adds the commits in these logs, or none of them if a line is refused. `-` is standard input. |
| `withdraw REGISTER VERSION` | Takes out one commit that has never been read, or one at a written-off version that isn't counted. See "Mending a mistake" below. |
| `write-off REGISTER FIRST LAST` | Stops waiting for the versions in that range that are missing. See "When a log is lost" below. |
| `write-off-joint ID` | Stops waiting for a joint transaction. |
| `rename-vessel OLD NEW` | Shows the catch logged as OLD under NEW in the totals. See "When a vessel has two names" below. |
| `losses` | Lists what's written off and isn't counted, now or at `--snapshot NAME`. |
| `report` | Prints each register's reading point and the highest version received from it, and the missing logs with what each holds back. |
| `totals` | Prints kilograms as CSV, at the current reading points or at `--snapshot NAME`. `--by` takes `register`, `vessel` or `species`, and may be repeated. |
| `publish NAME` | Keeps the current reading points, losses and vessels' names as a snapshot. |
| `snapshots` | Lists the snapshots and their reading points. |
| `cleanup` | Merges the old versions that no snapshot needs, and frees their files. |

The exit code is 1 if a log's line, a withdrawal, a write-off, a renaming or a snapshot's name is
refused, 2 for a wrong command line, and 3 if a file or the store is missing, damaged or can't be
written. Giving `--snapshot` more than once is a wrong command line. It's always safe to run a
command again after a failure or a kill.

## Logs
A log has one commit on each line, in JSON:

    {"register":"north","version":2,"changes":[{"vessel":"Aroha","species":"tuna","kg":-200}],"joint":{"id":"move-1","registers":["north","south"]}}

- Commits may arrive in any order, and more than once.
- `kg` is a whole number that's added to that vessel's catch. A negative one takes catch away.
- `joint` marks one part of a joint transaction, and is left out otherwise. Each of the two or more
  `registers` commits one part, with the same `id` and the same list.

**A log that's cut off at the end of a line looks complete,** unless a later version or another
register's part waits for the rest. The report can't name such a loss, so compare its "latest
received" column with what each register says that it sent.

## Mending a mistake
A mistyped partner, version or register leaves a false commit in the store, which can keep the true
ones out. As long as it hasn't been read, it can be withdrawn. In example/mend/, north's version 2
names "suoth" for "south":

    $ catches mend init
    $ catches mend ingest example/mend/north.log
    added 3 commits, skipped 0 repeats
    $ catches mend withdraw north 2
    withdrew north version 2
    $ catches mend ingest example/mend/north-corrected.log example/mend/south.log
    added 3 commits, skipped 2 repeats
    $ catches mend totals --by register
    register,kg
    north,340
    south,230

**Correct the log at its source.** The store answers as if the commit had never arrived, so it adds
the wrong line again if that's sent again.

- The register's later commits stay, and so do the other parts of the transaction. If several parts
  have the mistake, withdraw each of them.
- If there's no such commit, the command prints `nothing to withdraw`, and exits with 0.
- A commit that has been read can't be withdrawn, so put its weight right with a later one. A plain
  version 1 is read as soon as it arrives, even from a mistyped register.
- The exception is a commit that turned up at a written-off version. It can be withdrawn, read or
  not, for as long as it isn't counted, and its version goes back among the losses. The next
  section explains write-offs.

**To mend many commits, withdraw them all first, and then send the corrections as one batch.** If
you have to mend them one at a time, run `cleanup` every so often, since until then each mend slows
down every later command. With a million commits held back in one register, withdrawing and
resending 40 took 137 seconds one at a time, and 4 seconds as a batch.

## When a log is lost
One lost commit holds back all that comes after it. If it can't be had, write it off. In
example/loss/, north's versions 2 to 4 are lost, and with them its part of a move to south:

    $ catches loss init
    $ catches loss ingest example/loss/north.log example/loss/south.log
    added 4 commits, skipped 0 repeats
    $ catches loss write-off north 2 4
    wrote off 3 versions
    $ catches loss write-off-joint move-1
    wrote off move-1
    $ catches loss publish May
    May: north at 5, south at 2
    $ catches loss totals --by register
    register,kg
    north,540
    south,30
    $ catches loss losses
    north versions 2 to 4
    move-1 (south version 1)

Neither command implies the other. The versions now count as received and empty. The move holds
nothing back, and none of it is counted until all its parts have arrived and are read. Between the
two commands, the report looks for north's part `in its written-off versions or after version 5`.

**Totals may be off by what's lost,** in either direction, so give out `losses` with them. Here
south is short of the 200 kg that it took over, and north still has them.

If the log turns up, ingest it as usual. It completes move-1, which is then counted. It also has a
part of move-2, which is written off in its turn, so that no reading point moves back:

    $ catches loss ingest example/loss/found.log
    added 3 commits, skipped 0 repeats
    $ catches loss losses
    move-2 (north version 3)
    $ catches loss ingest example/loss/east.log
    added 1 commit, skipped 0 repeats
    $ catches loss losses
    Nothing is written off.
    $ catches loss totals --by register
    register,kg
    east,50
    north,297
    south,230

A snapshot never gains what turns up, so publish a new one to count it:

    $ catches loss totals --by register --snapshot May
    register,kg
    north,540
    south,30
    $ catches loss losses --snapshot May
    north versions 2 to 4
    move-1 (south version 1)

**Withdraw a typing mistake, and don't write it off.** A mistyped version or partner looks like a
loss in the report. Writing that off lets the false commit be read, and then it can never be
withdrawn, and keeps the true line out. No command takes a write-off back.

- `write-off` is refused if LAST is beyond the register's latest received version.
- `write-off-joint` is refused for an unknown id, or one whose parts have all arrived. If it's
  already written off, the command succeeds and changes nothing.

## When a vessel has two names
If a vessel changes its name, or is spelled in two ways, show all its catch under one. Going on from
"Try it":

    $ catches data rename-vessel Aroha Tiare
    renamed Aroha to Tiare
    $ catches data totals --by vessel
    vessel,kg
    Moana,200
    Tiare,380

That holds in every register, and for logs that arrive later, so neither name has to be in a log
yet. Rows that now have the same names become one.

**A snapshot keeps the names that it was published with,** so publish under a new name to show a
renaming:

    $ catches data totals --by vessel --snapshot May
    vessel,kg
    Aroha,500
    Tiare,80

- Any name that was shown as OLD is now shown as NEW too. After A to B and then B to C, both A and B
  are shown as C.
- Renaming OLD again replaces its earlier renaming. After A to B and then A to C, A is shown as C,
  and B as B.
- `rename-vessel A A` undoes a mistaken renaming, so that the catch logged as A is shown as A again.
  Any other names that the mistake took along stay where they are, so rename each of those too.
- Otherwise, a NEW that's itself shown under another name is refused, and the message gives that
  name.
- Repeating the last renaming prints the same and changes nothing.

## The store
Each change is saved as a new file, called a *segment*. A file called the *manifest* lists the
segments with their checksums. The last segment is empty, and shows that the manifest is the latest.
Earlier releases' stores open as they are. But once this release has written to a store, an earlier
one refuses it.

Keep the store on a local disk. On a network share, its lock may not keep out other machines.

**If the data is private, protect the folder, and not just its files,** as `chmod 700 data` does.
Commands keep making new files, which get the usual permissions and not those of the old ones.

### Backups
Make a backup while nothing is writing. This command keeps the writers waiting, and copies the store
into a new folder each time. It works whether `data` is a folder or a link to one:

    $ flock data/ cp -R data/. "$(mktemp -d "backup-$(date +%F)-XXXX")"

**Restore a backup whole, into an empty folder.** If it's copied over a store that has shown a
change since, every command exits with 3 and says `its manifest is older than`, even if the change's
command was killed or found the disk full. The sign is a segment file that the backup lacks, so two
cases can't be detected:
- A restore that also removes the newer files, as `rsync --delete` does.
- Losing just the last change, if an earlier release made it and was killed or failed as it ended,
  or if the first release made it. Run `init` on each store after upgrading, which closes that gap.

### Replacing a store
A command finishes on the store that it began with, even if a link is pointed elsewhere or the
folder is moved meanwhile. **So replace a store by swapping the folder, and not the files in it.** A
command that finds other files there when it comes to save exits with 3, and changes nothing. But it
can't detect files that are swapped while it's saving, and may damage them. Nor can it detect those
swapped while it waits for its logs or its turn, which it takes for its store.

### Time and memory
Every command reads the whole store into memory. With a million commits, that takes a second or two,
and as little as a tenth or two of a second after `cleanup`. The memory depends on how many of the
commits are joint, since cleanup keeps a record of every joint transaction:

| A million commits | Before cleanup | After cleanup |
|-|-|-|
| Few are joint | up to 550 MB | 80 MB |
| All are joint, between 2 registers | about 600 MB | about 200 MB |
| All are joint, between 12 registers | about 1,060 MB | about 750 MB |

The last of those is slower too, at about four seconds, or one after cleanup. With a million
commits, a report takes five seconds if nearly all are held back by 50 registers at once, and longer
with more of them. Until the next cleanup, each `write-off` adds up to about 10 ms to every
command. A withdrawal can add much more, as "Mending a mistake" says.

## What's proved and what's tested
The program is written in Stet, whose compiler proves claims about the code. `stet prove` checks the
proofs, and `stet test --scripts` runs the tests.

In short, it's proved that the reading points are the latest consistent ones, that a joint
transaction is counted in all its registers or in none, and that nothing later changes a snapshot's
totals in memory. That the store survives kills, power cuts and commands that run at once is only
tested.

The proofs are about a store's contents in memory, and about what one command saves and loads. There
they cover every input. They all share these gaps:
- They say that an answer is right, and not that there is one. A command could still panic or run
  out of memory.
- Reading the command line and the logs, passing them on, and printing the answers are only tested.
  Printing includes the CSV, the report's layout, the order of the losses, and each message with its
  counts and names.
- No proof says that the next command finds what this one saved, or covers a kill, two commands at
  once or a change of release. So **that anything lasts from one command to the next is only
  tested,** even a snapshot.

### Proved in memory
The rules are stated in src/rules.stet, src/ledger.stet, src/transactions.stet, src/totals.stet and
src/holdups.stet.

**Reading points**
- They skip no version and split no joint transaction, except for those that are written off.
- Each is the latest that this allows, and the search for them always ends.
- No new commit or write-off moves one back, or stops a commit from being counted.

**Totals**
- A plain commit is counted exactly when it's read, and a joint one when all its transaction's parts
  are. So the current totals and every snapshot count a transaction in all its registers or in none,
  written off or not.
- Each vessel's catch, under the name that it was logged with, is the sum of its changes in the
  counted commits, each taken once. That holds now and at every snapshot, after any commands.
- The totals have one row for each group whose catch isn't zero, with its sum, in order. That a
  catch goes into the right group, such as that of its vessel's new name, is only tested.
- Whatever is renamed, a register's rows for a species add up to its catch of that species, in the
  totals without `--by`.

**Snapshots**
- A new snapshot gets the current reading points, losses and vessels' names, and publishing changes
  nothing else. A name is refused exactly when it's already published with other points or losses.
- A snapshot's losses and the text of its totals stay the same after new commits, withdrawals,
  write-offs, renamings, snapshots and cleanups.

**The report**
- It names as missing exactly the versions in a register's gaps and the parts that the register
  owes, leaving out what's written off. Each register that it blames does hold something back.
  The line that says where a part may lie is only tested.
- "This holds" gives the furthest that could be read if the other registers' logs were complete.
  Each reading point is the lowest of the holds on its register, or else its highest version.

**New commits**
- A commit is refused only if it clashes with one in the store: the same version has other contents,
  or the same transaction has other registers or already has this register's part. Contents are
  compared by a hash, called their *fingerprint*, and what goes into that is only tested.
- A repeat or a refused commit changes nothing.

**Withdrawals**
- A withdrawal is refused exactly when its commit is read, unless that's at a written-off version
  and isn't counted. If it's refused, or there's no such commit, nothing changes.
- It never changes a reading point, a counted catch or a snapshot. All these rules go on holding, as
  if the commit had never been sent.
- Every write-off stays, except that a transaction's goes when its last part is withdrawn.

**Write-offs**
- A write-off is refused exactly as "When a log is lost" says, and then changes nothing. Otherwise
  it marks just the range's missing versions, or the one transaction.
- A part that turns up at a written-off version writes its transaction off too.
- The losses are exactly the written-off versions that have no commit, and the written-off
  transactions that aren't counted, with their arrived parts.
- Once every log has arrived, with a commit for each written-off version, every commit is read and
  counted, and nothing else is.

**Renamings**
- A renaming is refused exactly as "When a vessel has two names" says. If it's refused, or repeats
  the last renaming, nothing changes.
- Otherwise it records NEW as the name for OLD, and for any name that was shown as OLD. It changes
  nothing else, and nothing but a renaming changes a name.

### Proved of one command's saving and loading
These are in src/store.stet and src/store/. The *base* is the whole store as the last cleanup
saved it, and a *record* is one change since then.
- `ingest`, `withdraw`, `write-off`, `write-off-joint`, `rename-vessel` and `publish` save a record
  of exactly what they changed in memory, and `cleanup` saves the cleaned store as the base. No
  command saves a withdrawal that should be refused.
- A segment is saved before the manifest that lists it, under a number that the old one doesn't
  list. That manifest's empty last segment is saved before it too. Cleanup removes nothing before
  its manifest is saved.
- A command opens its store's folder at most once, and reaches every file but the logs through it.
- A command that only reads saves and removes nothing. It takes no lock, unless reading without one
  has failed.
- Loading applies each listed record to the base, once and in order. If those are the ones that were
  saved, the snapshots and the vessels' names come back as they were, and all the rules above hold.
- A record and a manifest decode to what was encoded. For a base that's only tested.

### Only tested
These things have tests, and no proof:
- What the commands print. Totals, losses and reports are compared with a model that tries every
  choice of reading points, and printed totals with plain sums of the logs.
- That one refused line keeps out all the logs of that `ingest`.
- That after a withdrawal the report's text, and the answer to each later commit, are exactly those
  of a store that was never sent the withdrawn one. So a forgotten register leaves the report.
- That once every log has arrived, the report's text is exactly that of a store with no write-offs.
- That a command happens whole or not at all, and lasts. Each one that writes is tried with a
  simulated kill, power cut and disk failure at its file operations, and beside other commands.
- Real kills. test/kills.sh kills each command that writes at every system call that makes a folder,
  writes, syncs, renames or removes, and is skipped without strace. test/large.sh kills `ingest`,
  `withdraw`, `publish` and `cleanup` as they start to load, start to write and commit, with a
  million commits.
- That a command stays with its store when a link or the folder is swapped, before any of its file
  operations, and stops if the files were swapped once it had read them. test/swaps.sh tries the
  built program, and is skipped without strace.
- Losing a long stretch of a log among a million commits, writing it off and finding it again,
  with a mistyped commit that's withdrawn (test/losses.sh).
- That cleanup frees anything, and which files it removes.
- That an older manifest is noticed, even after a kill, a power cut or a full disk, and the messages
  about a damaged store.
- The examples on this page, and its way to make a backup (test/readme.sh).
- Reading a store that the first release made. No test has one from the releases in between.

### Checked at run time
- Each of the store's files is compared with its checksum whenever it's read. It's proved that
  loading one fails if they don't match.
- A repeat is told from a different commit by a 64-bit fingerprint. Like the checksum, that catches
  accidents, and doesn't stop a forger.
- Loading stops with a panic at a record that can't be applied, which is any of these:
  - a commit that isn't new
  - a snapshot that reuses a name, or reads a missing version
  - a withdrawal of a commit that isn't there, or that a snapshot can't do without
  - a renaming or a write-off that would be refused, or a second write-off of a transaction
