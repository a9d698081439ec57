// A store that's missing, damaged or overwritten by a backup is reported, and gives no answers.
import sim
import xxh
import server/scenarios { CommandResult, read_file_bytes, run_command, write_file }
import ../main { after_b, before_b, catches, copy_into, failure, files_in, run_all, with_store }

const store_commands: List<Text> = [
  "ingest b.log",
  "withdraw a 2",
  "write-off a 1 3",
  "write-off-joint t1",
  "rename-vessel A B",
  "losses",
  "report",
  "publish June",
  "snapshots",
  "totals",
  "totals --snapshot May",
  "cleanup",
]

// The files of a store that has a base, a snapshot and a later log.
const store_files: List<Text> = [
  "00000002.segment", "00000003.segment", "00000004.segment", "manifest",
]

// Runs a command, and kills it just before one of its file operations. Returns false if it ended
// first.
fn kill_at(operation: Int, arguments: Str) -> Bool {
  (_, killed) =
    sim.pause_at_file_operation(operation, 1m, () => run_command(arguments), at => sim.kill(at))
  killed is not none
}

fn expect_old_manifest(outcome: CommandResult) {
  expect outcome.exit_code == 3 and outcome.stderr.contains("its manifest is older than")
}

test "a missing or damaged store is reported" with scenarios {
  with_store(() => {
    expect run_command("other {each("totals", "ingest a.log", "withdraw a 2")}")
      == failure(3, "other: there's no store here, or its manifest is gone")
    expect run_command(". init") == failure(3, ".: a new store needs an empty folder")

    write_file("s/00000001.segment", "")
    expect run_command("s totals")
      == failure(3, "s: the store is damaged: 00000001.segment is missing or has been changed")
  })
}

test "every command reports any damaged file, and leaves the store to be mended" with scenarios {
  with_store(() => {
    run_all(["cleanup", "publish May", "ingest c.log"])
    for name in store_files {
      saved = read_file_bytes("s/{name}") else panic("the store has {name}")
      write_file("s/{name}", concat([saved, "\0"]))
      for command in store_commands {
        expect run_command("s {command}")
          == failure(3, "s: the store is damaged: {name} is missing or has been changed")
      }

      write_file("s/{name}", saved)
      expect catches("snapshots") == "May: a at 1\n"
      expect catches("totals") == before_b + "c,c star,tuna,9\n"
    }
  })
}

test "a manifest from an older backup doesn't free a snapshot's name" with scenarios {
  with_store(() => {
    backup = read_file_bytes("s/manifest") else panic("a store has a manifest")
    _ = catches("ingest b.log")
    _ = catches("publish May")
    current = read_file_bytes("s/manifest") else panic("a store has a manifest")

    write_file("s/manifest", backup)
    for command in ["totals", "publish May", "cleanup"] {
      expect run_command("s {command}")
        == failure(3, "s: the store is damaged: its manifest is older than 00000003.segment")
    }

    write_file("s/manifest", current)
    expect catches("totals --snapshot May") == after_b
  })
}

test "a manifest that can't be understood is left alone" with scenarios {
  with_store(() => {
    manifest = concat([xxh.xxh64("\u{7f}").le_bytes(), "\u{7f}"])
    write_file("s/manifest", manifest)
    for command in store_commands + ["init"] {
      expect run_command("s {command}")
        == failure(3, "s: manifest was written by a release that this one can't read")
    }

    expect read_file_bytes("s/manifest") == manifest
  })
}

test "a backup that's copied over a killed publish doesn't free the name" with scenarios {
  with_store(() => {
    backup = files_in("s")
    for operation in 1..Int.max_value() {
      store = "s{operation}"
      copy_into(store, backup)
      if not kill_at(operation, "{store} publish May") { break }
      if run_command("{store} totals --snapshot May").stdout != before_b { continue }

      copy_into(store, backup)
      expect_old_manifest(run_command("{store} publish May"))
    }
  })
}

test "a backup that's made after a kill doesn't hide the second run" with scenarios {
  with_store(() => {
    files = files_in("s")
    for operation in 1..Int.max_value() {
      store = "s{operation}"
      copy_into(store, files)
      if not kill_at(operation, "{store} publish May") { break }
      if run_command("{store} snapshots") != CommandResult {} { continue }

      backup = files_in(store)
      expect run_command("{store} publish May").exit_code == 0
      copy_into(store, backup)
      expect_old_manifest(run_command("{store} snapshots"))
    }
  })
}
