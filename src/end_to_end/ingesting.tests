// The command ingest, and how the totals and the report follow the logs that have arrived.
import server/scenarios { CommandResult, run_command, write_file }
import ../logs { Change, Commit }
import ../main { after_b, before_b, catches, failure, pipe_in, with_empty_store, with_store }
import ../samples { landed, local, log_of, part }

test "a moved catch is left out until both logs have arrived" with scenarios {
  with_store(() => {
    expect catches("totals") == before_b
    expect catches("ingest a.log b.log") == "added 2 commits, skipped 3 repeats\n"
    expect catches("totals") == after_b
    expect catches("totals --by species") == "species,kg\ntuna,610\n"
    expect catches("totals --by species --by register")
      == "species,register,kg\ntuna,a,340\ntuna,b,270\n"
  })
}

test "the report names a missing log until it arrives" with scenarios {
  with_store(() => {
    expect catches("report").contains("Missing from b:")
    _ = catches("ingest b.log")
    expect catches("report").ends_with("Nothing is held back.\n")
  })
}

test "a log may come on standard input, with blank lines and CR LF" with scenarios {
  with_store(() => {
    log = "\r\n" + log_of([local("c", 1, 9), local("c", 1, 9)]).replace("\n", "\r\n").trim_end()
    expect pipe_in(log).stdout == "added 1 commit, skipped 1 repeat\n"
  })
}

test "a refused log adds nothing, and a row that a spreadsheet could run is quoted" with scenarios {
  with_empty_store(() => {
    first = landed("north", 1, [("Aroha", "tuna", 500)])
    second = landed("north", 2, [("Aroha", "tuna", -20)])
    write_file("late.log", log_of([
      landed("north", 3, [("Aroha", "tuna", 40)]),
      landed("north", 4, [("Aroha", "tuna", 5), ("=Rua", "tuna", 9), ("Moana", "tuna", -30)]),
    ]))
    write_file("bad.log", "\n" + log_of([landed("north", 1, [("Aroha", "tuna", 501)])]))

    log = (log_of([second]) + "\n" + log_of([first, second])).replace("\n", "\r\n").trim_end()
    expect pipe_in(log) == CommandResult { stdout: "added 2 commits, skipped 1 repeat\n" }
    expect catches("publish May") == "May: north at 2\n"
    expect run_command("s ingest late.log bad.log") == failure(
      1,
      "bad.log, line 2: north version 1 has already arrived with other contents. Nothing was added.",
    )

    expect catches("ingest late.log") == "added 2 commits, skipped 0 repeats\n"
    expect catches("cleanup") == "kept 4 of 6 stored versions\n"
    expect catches("snapshots") == "May: north at 2\n"
    expect catches("totals --by vessel") == """
      vessel,kg
      "'=Rua","9"
      Aroha,525
      "Moana","-30"

      """
  })
}

test "a fault in a log is reported before a store that can't be opened" with scenarios {
  with_store(() => {
    store = each("other", "a.log")
    expect run_command("{store} ingest lost.log") == failure(3, "lost.log: no such file or folder")
    expect run_command("{store} ingest -", input: `{"register":"b","version":0,"changes":[]}`)
      == failure(1, `-, line 1: "version": must be at least 1. Nothing was added.`)
  })
}

test "a commit may have thousands of changes on its line" with scenarios {
  with_store(() => {
    changes = List.filled_by(5000, n => Change { vessel: "canoe {n}", species: "opah", kg: 2 })
    write_file("fleet.log", log_of([Commit { register: "c", version: 1, changes }]))
    _ = catches("ingest fleet.log")
    expect catches("totals --by species") == "species,kg\nopah,10000\ntuna,500\n"
  })
}

test "one bad line keeps out every log of the command" with scenarios {
  with_store(() => {
    write_file("bad.log", "\n" + log_of([local("a", 1, 501)]))
    expect run_command("s ingest b.log bad.log") == failure(
      1,
      "bad.log, line 2: a version 1 has already arrived with other contents. Nothing was added.",
    )

    write_file("bad.log", log_of([part("c", 1, 200, "t1", "a")]))
    expect run_command("s ingest bad.log") == failure(
      1,
      "bad.log, line 1: joint transaction t1 is already between a, b. Nothing was added.",
    )

    write_file("bad.log", log_of([part("b", 3, 200, "t1", "a")]))
    expect run_command("s ingest b.log bad.log") == failure(
      1,
      "bad.log, line 1: joint transaction t1 is already b version 2. Nothing was added.",
    )

    write_file("bad.log", `{"register":"b","version":0,"changes":[]}`)
    expect run_command("s ingest b.log bad.log")
      == failure(1, `bad.log, line 1: "version": must be at least 1. Nothing was added.`)

    expect run_command("s ingest b.log lost.log") == failure(3, "lost.log: no such file or folder")
    expect catches("totals") == before_b
  })
}

test "an unknown field is named, on its own line" with scenarios {
  with_store(() => {
    log = log_of([local("c", 1, 9)]) + `{"register":"c","version":2,"changes":[],"date":1}`
    expect pipe_in(log) == failure(
      1,
      `-, line 2: "date": the name at column 42 isn't allowed here. Nothing was added.`,
    )
  })
}

test "wherever a line is spoiled, the refusal names that line and no other" with scenarios {
  good = log_of([part("c", 1, 9, "t2", "d")])
  with_store(() => {
    for at in 0..good.size - 1 {
      spoiled = concat([good.bytes[..at], "?", good.bytes[at + 1..]])
      outcome = pipe_in(concat([good, "\n", spoiled]))
      expect outcome.stderr.starts_with("catches: -, line 3: ")
      expect outcome.stderr.count("line ") == 1
    }
  })
}
