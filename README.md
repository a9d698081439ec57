# catches

A storage engine for the logs of catch registers that have no common clock. It finds the latest
point at which all the registers can be read without splitting a joint transaction, answers totals
there, pins snapshots, and says which missing logs are holding things back.

## Try it
Build it with `stet build`, which writes tmp/main, and put that on your PATH as `catches`.

In example/, north moves tuna to south and then to east. South's log is late, so both moves are left
out: the first is half received, and the second is built on it.

    $ catches data init
    $ catches data ingest example/north.log example/east.log
    added 5 commits, skipped 0 repeats
    $ catches data report
    register  reading point  latest received
    east                  1                2
    north                 1                3
    south                 0                0

    Missing from south:
      the whole log, with its part of:
        move-1 (north version 2)
      This holds east at 1, north at 1.
    $ catches data publish May
    May: east at 1, north at 1
    $ catches data ingest example/south.log
    added 1 commit, skipped 0 repeats
    $ catches data cleanup
    kept 5 of 6 stored versions
    $ catches data totals --by vessel --by species
    vessel,species,kg
    Aroha,tuna,250
    Moana,tuna,200
    Tiare,tuna,50
    Tiare,wahoo,80
    $ catches data totals --snapshot May
    register,vessel,species,kg
    east,Tiare,wahoo,80
    north,Aroha,tuna,500

## Commands
Each begins with the store's folder, as in `catches STORE report`. Several may run at once.

| Command | What it does |
|-|-|
| `init` | Makes a store in a new or empty folder. |
| `ingest LOG...` | Adds the commits in these logs, or none of them if a line is refused. `-` is standard input. |
| `report` | Prints each register's reading point, and the missing logs with what each holds back. |
| `totals` | Prints kilograms as CSV, at the latest consistent point or at `--snapshot NAME`. `--by` takes `register`, `vessel` or `species`, and may be repeated. |
| `publish NAME` | Pins the latest consistent point as a snapshot. |
| `snapshots` | Lists the snapshots and their reading points. |
| `cleanup` | Merges the old versions that no snapshot needs, and frees their files. |

The exit code is 1 if a log's line or a snapshot's name is refused, 2 for a wrong command line, and
3 if a file or the store is missing, damaged or can't be written. It's always safe to run a command
again after a failure or a kill.

## Logs
A log has one commit on each line, in JSON:

    {"register":"north","version":2,"changes":[{"vessel":"Aroha","species":"tuna","kg":-200}],"joint":{"id":"move-1","registers":["north","south"]}}

- Each register numbers its own commits from 1. They may arrive in any order, and more than once.
- `kg` is a whole number that's added to that vessel's catch. A negative one takes catch away.
- `joint` marks one part of a joint transaction, and is left out otherwise. Each of the two or more
  `registers` commits one part, with the same `id` and the same list.

## The store
Each change is a new segment file, and a manifest that's replaced in one rename lists the segments
with their checksums. Every command reads the whole store into memory. With a million commits that
takes about a second and up to 500 MB, and a report takes five seconds if nearly all are held back
by 50 registers at once. After `cleanup` it takes a tenth of a second and 80 MB.

## What's proved and what's tested
Proved for every input, of the ledger in memory:
- The reading points skip no version, and include each recorded joint transaction in all its
  registers or in none. No other such points read further in any register, and the search ends.
- A new snapshot gets those points. New commits, cleanup and other snapshots never change its
  points or any vessel's weight there, and never make it split a transaction.
- An accepted commit's changes count exactly once, from its version on. A repeat or a refused
  commit changes nothing, and no commit moves a reading point back.
- Cleanup changes no weight at the current reading points or at any later ones.

Only tested:
- Reading logs, which commits are refused, matching up the parts of a transaction, adding weights up
  by column, and the report. Totals and reports are compared with a model that tries every choice
  of reading points.
- The files. Each command that writes is tried with a simulated kill, power cut and disk failure
  at its file operations, and beside other commands. A script kills the real program as it works
  on a million commits.

Checked at run time: each file's checksum, whenever it's read. A repeat is told from a different
commit by a 64-bit fingerprint. Both catch accidents, and neither stops a forger.
