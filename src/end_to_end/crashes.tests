// A command happens whole or not at all, whether it meets a kill, a power cut or a failing disk.
import server/scenarios { check_all_or_nothing, power_loss, run_command }
import ../main { catches, files_in, maybe_clean_up, run_all, with_gap, with_store }

// A run that follows an interrupted one may skip two numbers, so the new segments' names can vary.
fn check_write(command: Str, reads: [Text]) {
  next = files_in("s").keys().filter_map(name => name.trim_suffix(".segment").to_int()).max()
    else panic("a store holds the place of its next segment")
  new_segments = List.filled_by(6, later => "s/{(next + later).zero_pad(8)}.segment")
  check_all_or_nothing(command, reads: reads, ignored_files: new_segments)
}

test "whatever fails, a store is made or it isn't" with scenarios {
  with_store(() => check_all_or_nothing("other init", reads: ["other totals"]))
}

test "whatever fails, all the logs are added or none" with scenarios {
  with_store(() => check_write("s ingest b.log c.log", reads: ["s totals"]))
}

test "whatever fails, a commit is withdrawn whole or not at all" with scenarios {
  with_store(() => {
    _ = catches("publish May")
    maybe_clean_up()
    check_write("s withdraw a 2", reads: ["s report", "s totals", "s totals --snapshot May"])
  })
}

test "whatever fails, a write-off is made whole or not at all" with scenarios {
  set_time_limit(120s)
  with_gap(() => {
    _ = catches("publish May")
    maybe_clean_up()
    check_write(each("s write-off a 1 9", "s write-off-joint t1"), reads: [
      "s report",
      "s losses",
      "s totals",
      "s losses --snapshot May",
    ])
  })
}

test "whatever fails, a renaming is made whole or not at all" with scenarios {
  set_time_limit(120s)
  with_store(() => {
    run_all(["ingest b.log", "rename-vessel 'a star' 'b star'", "publish May"])

    maybe_clean_up()
    check_write("s rename-vessel 'b star' Rua", reads: ["s totals", "s totals --snapshot May"])
  })
}

test "whatever fails, a snapshot is published whole or not at all" with scenarios {
  with_store(() => check_write("s publish May", reads: ["s snapshots", "s totals --snapshot May"]))
}

test "a snapshot that anyone has been shown survives a power cut" with scenarios {
  with_store(() => {
    simulate(() => _ = run_command("s publish May"))
    shown = catches("snapshots")
    power_loss()
    if not shown.is_empty() { expect catches("snapshots") == shown }
  })
}

test "whatever fails in cleanup, no totals change" with scenarios {
  with_store(() => {
    _ = catches("publish May")
    _ = catches("ingest b.log")
    check_write("s cleanup", reads: ["s totals", "s totals --snapshot May"])
  })
}

test "whatever fails after a cleanup, a command is done whole or not at all" with scenarios {
  set_time_limit(120s)
  with_store(() => {
    run_all(["publish May", "cleanup", "ingest c.log"])
    check_write(each("s ingest b.log", "s publish June", "s cleanup", "s init"), reads: [
      "s report",
      "s snapshots",
      "s totals",
      "s totals --snapshot May",
    ])
  })
}
