// The commands publish, snapshots and cleanup.
import server/scenarios { CommandResult, power_loss, run_command, write_file }
import ../main { after_b, before_b, catches, failure, with_store }
import ../samples { local, log_of }

test "a published snapshot keeps its totals when new logs arrive" with scenarios {
  with_store(() => {
    expect catches("publish May") == "May: a at 1\n"
    _ = catches("ingest b.log")
    expect catches("publish 'June 2027'") == "June 2027: a at 3, b at 2\n"

    power_loss()
    expect catches("snapshots") == "May: a at 1\nJune 2027: a at 3, b at 2\n"
    expect catches("totals --snapshot May") == before_b
    expect catches("totals --snapshot 'June 2027'") == after_b
    expect run_command("s totals --snapshot July") == failure(1, "no snapshot is named July")
  })
}

test "cleanup changes no totals" with scenarios {
  with_store(() => {
    _ = catches("publish May")
    _ = catches("ingest b.log")
    expect catches("cleanup") == "kept 3 of 5 stored versions\n"
    expect catches("ingest a.log b.log") == "added 0 commits, skipped 5 repeats\n"
    expect catches("totals --snapshot May") == before_b
    expect catches("totals") == after_b
  })
}

test "a name can be published again only while the reading points are the same" with scenarios {
  with_store(() => {
    _ = catches("publish May")
    write_file("early.log", log_of([local("d", 2, 1)]))
    _ = catches("ingest early.log")
    expect catches("publish May") == "May: a at 1\n"

    _ = catches("ingest b.log")
    expect run_command("s publish May")
      == failure(1, "May is already published, at earlier reading points")
    expect catches("totals --snapshot May") == before_b
  })
}

test "an empty store can be published" with scenarios {
  with_store(() => {
    expect run_command("other init") == CommandResult {}
    expect run_command("other publish start").stdout == "start: no registers\n"
    expect run_command("other ingest a.log").exit_code == 0
    expect run_command("other totals --snapshot start").stdout == "register,vessel,species,kg\n"
  })
}
