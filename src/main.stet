// catches STORE COMMAND
//
// Reads the command line, runs the command, and prints its answer. README.md has the commands.
import cli
import io { Folder }
import system
import ./batch
import ./cut { Place, Version }
import ./ledger { NoSnapshot }
import ./logs { Name, RefusedLine }
import ./reading { Reading }
import ./report
import ./runs { Run }
import ./store { Outcome, StoreError }
import ./totals { Column }

// A new command can only change files through one of these, whose claims then cover it.
claim never uses files except [
  files.read,
  store.create,
  store.open,
  store.change,
  store.clean_up,
  store.load,
]

// Gathers the logs of catch registers, and reads them all at one consistent point.
data Options {
  store: cli.File,  // the folder that has the store
  command: Command,
}

type Command =
  | init  // make an empty store
  | ingest(logs: Logs)  // add the commits in these logs, or - for standard input
  | withdraw(register: Name, version: Version)  // take out a mistaken commit that isn't counted
  | write_off(WriteOff)  // stop waiting for the missing versions in a range
  | write_off_joint(id: Name)  // stop waiting for a joint transaction
  | rename_vessel(RenameVessel)  // show a vessel's catch under another name in the totals
  | losses(LossesOptions)  // list what's written off and isn't counted
  | report  // print the reading points, and the missing logs that hold them back
  | publish(name: Name)  // pin the latest consistent point as a snapshot
  | snapshots  // list the published snapshots and their reading points
  | totals(TotalsOptions)  // print the totals, as CSV
  | cleanup  // discard the old versions that no snapshot needs

type Logs = List<cli.FileOrDash> where it.size > 0

data WriteOff { register: Name, first: Version, last: Version }
  where first <= last, "FIRST is above LAST"

data RenameVessel { from: Name, to: Name }

data LossesOptions {
  snapshot: Name?,  // list them as they were when this snapshot was published
}

data TotalsOptions {
  snapshot: Name?,        // read this snapshot, in place of the latest consistent point
  columns: List<Column>,  // add up by these columns, in place of all three
}

Options is cli.Cli { store as "STORE", command as "COMMAND" }
WriteOff is cli.Cli { register as "REGISTER", first as "FIRST", last as "LAST" }
RenameVessel is cli.Cli { from as "OLD", to as "NEW" }
TotalsOptions is cli.Cli { columns as "--by" }

// The command asked for something that can't be done, and the store is as it was.
data Refusal { message: Text }

// A store's folder, or the failure to open it, which is kept to be reported later.
type Opened = folder(Folder) | store_error(StoreError) | io_error(io.Error)

fn Opened.of(path: Path) -> Opened {
  Opened.folder(store.open(path)) catch failure {
    match failure {
      StoreError(e) => :store_error(e)
      io.Error(e) => :io_error(e)
    }
  }
}

fn Opened.folder_or_fail(take self) -> Folder {
  match take self {
    :folder(folder) => folder
    :store_error(e) => fail e
    :io_error(e) => fail e
  }
}

fn ingest(path: Path, files: [cli.FileOrDash]) -> Text {
  // The store is opened first, since another may take its place while the logs come. It's locked
  // last, so that a slow sender holds nobody up. A fault in a log is reported before any in the
  // store.
  opened = Opened.of(path)
  var lines = logs.read(files)
  folder = opened.folder_or_fail()

  line_count = lines.size
  store.change(folder, (edit ledger) => {
    new_commits = batch.add_lines(edit ledger, replace(edit lines, []), files)
    added = new_commits.size.with_noun("commit", "commits")
    skipped = (line_count - new_commits.size).with_noun("repeat", "repeats")
    Outcome {
      record: if new_commits.is_empty() { none } else { :ingested(new_commits) },
      answer: "added {added}, skipped {skipped}\n",
    }
  })
}

fn withdraw(folder: Folder, place: Place) -> Text {
  store.change(folder, (edit ledger) => {
    was_there = ledger.withdraw(place) catch _ {
      fail Refusal { message: "{place.text()} has already been read, so it can't be withdrawn" }
    }

    if was_there {
      Outcome { record: :withdrew(place), answer: "withdrew {place.text()}\n" }
    } else {
      Outcome { record: none, answer: "nothing to withdraw\n" }
    }
  })
}

fn write_off(folder: Folder, register: Text, range: Run) -> Text {
  store.change(folder, (edit ledger) => {
    count = ledger.write_off(register, range) catch beyond {
      last = Place { register, version: range.last }
      fail Refusal { message: "{last.text()} is beyond the latest received, {beyond.highest}" }
    }

    Outcome {
      record: if count == 0 { none } else { :wrote_off(register, range) },
      answer: "wrote off {count.with_noun("version", "versions")}\n",
    }
  })
}

fn write_off_joint(folder: Folder, id: Text) -> Text {
  store.change(folder, (edit ledger) => {
    is_new = ledger.write_off_joint(id) catch reason {
      fail Refusal {
        message: match reason {
          :unknown => "no joint transaction is named {id}"
          :complete => "every part of {id} has arrived, so it can't be written off"
        },
      }
    }

    Outcome { record: if is_new { :wrote_off_joint(id) } else { none }, answer: "wrote off {id}\n" }
  })
}

fn rename_vessel(folder: Folder, from: Text, to: Text) -> Text {
  store.change(folder, (edit ledger) => {
    is_new = ledger.rename_vessel(from, to) catch renamed {
      fail Refusal { message: "{to} is itself shown as {renamed.shown}" }
    }

    Outcome {
      record: if is_new { :renamed_vessel(from, to) } else { none },
      answer: "renamed {from} to {to}\n",
    }
  })
}

fn publish(folder: Folder, name: Str) -> Text {
  store.change(folder, (edit ledger) => {
    is_new = ledger.publish(name) catch taken {
      difference = match taken {
        :other_points => "at earlier reading points"
        :other_losses => "with other losses"
      }

      fail Refusal { message: "{name} is already published, {difference}" }
    }

    reading = ledger.snapshots[name]
    Outcome {
      record: if is_new { :published(name, reading) } else { none },
      answer: describe_snapshot(name, reading),
    }
  })
}

fn describe_snapshot(name: Str, reading: Reading) -> Text {
  points = reading.points
  "{name}: {if points.is_empty() { "no registers" } else { cut.describe(points) }}\n"
}

fn show_totals(path: Path, options: TotalsOptions) -> Text {
  claim before totals.of(read, snapshot, _) {
    snapshot == options.snapshot and last store.load returned loaded and identical(read, loaded)
  }

  claim if succeeds { last totals.of returned text and text == result }

  columns: [Column] = if options.columns.is_empty() { Column.all } else { options.columns }
  ledger = store.load(path)
  totals.of(ledger, options.snapshot, columns) catch unknown { fail refuse_name(unknown) }
}

fn show_losses(path: Path, snapshot: Text?) -> Text {
  reading = store.load(path).reading_of(snapshot) catch NoSnapshot(unknown) {
    fail refuse_name(unknown)
  }

  reading.losses.text()
}

fn refuse_name(unknown: NoSnapshot) -> Refusal {
  Refusal { message: "no snapshot is named {unknown.name}" }
}

// Returns what to print.
fn run(path: Path, command: Command) -> Text {
  claim if command is :report | :snapshots | :totals(_) | :losses(_) {
    Folder.save never called and Folder.remove never called
  }

  // However many readers there are, none holds a writer up while the store can be read.
  claim before Folder.lock(_) {
    command is not (:report | :snapshots | :totals(_) | :losses(_))
      or store.load_catalog failed _
      or store.replay failed _
  }

  claim if command is not :cleanup { Folder.remove never called }

  // A path may come to name another store at any moment. So a command looks its store up once, and
  // reaches every file but the logs through the folder that it opened.
  claim Folder.open_to_read.calls.size + Folder.open_to_edit.calls.size <= 1
  claim never uses files except [
    logs.read,
    Folder.open_to_read,
    Folder.open_to_edit,
    Folder.open_or_create,
    Folder.lock,
    Folder.list_names,
    Folder.read,
    Folder.save,
    Folder.remove,
    Folder.sync,
  ]

  match command {
    :init => {
      store.create(path)
      ""
    }
    :ingest(files) => ingest(path, files)
    :withdraw(register, version) => withdraw(store.open(path), Place { register, version })
    :write_off(asked) =>
      write_off(store.open(path), asked.register, Run { first: asked.first, last: asked.last })
    :write_off_joint(id) => write_off_joint(store.open(path), id)
    :rename_vessel(asked) => rename_vessel(store.open(path), asked.from, asked.to)
    :losses(options) => show_losses(path, options.snapshot)
    :report => report.of(store.load(path)).text()
    :publish(name) => publish(store.open(path), name)
    :snapshots => store.load(path).snapshots.map(describe_snapshot).join("")
    :totals(options) => show_totals(path, options)
    :cleanup => {
      (before, after) = store.clean_up(store.open(path))
      "kept {after.with_commas()} of {before.with_noun("stored version", "stored versions")}\n"
    }
  }
}

fn report_error(exit_code: u8, message: Str) -> u8 {
  io.report(exit_code, "catches: {system.unquoted_line(message)}")
}

fn main() -> u8 {
  options = cli.read<Options>("catches", reject_repeats: true) catch e { return cli.report(e) }
  output = run(options.store.path(), options.command) catch failure {
    return match failure {
      Refusal(refusal) => report_error(1, refusal.message)
      RefusedLine(line) => report_error(1, "{line.message()}. Nothing was added.")
      StoreError(e) => report_error(3, "{options.store}: {e.message()}")
      io.Error(e) => report_error(3, e.unquoted())
    }
  }

  io.with_stdout(print => print(output)) catch e {
    return report_error(3, "the output is incomplete: {e.unquoted()}")
  }

  0
}
