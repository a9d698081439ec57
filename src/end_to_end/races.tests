// Commands that run at once act as if they took turns, and readers keep no writer waiting.
import tasks
import server/scenarios { HostProcess, check_concurrent, set_disk_fault, start_command, wait }
import ../main { after_b, before_b, catches, run_all, send, with_store }
import ../samples { local }

table Concurrent | arguments: Str {
  init           | "s init"
  ingest_b       | "s ingest b.log"
  ingest_c       | "s ingest c.log"
  withdraw       | "s withdraw a 3"
  publish        | "s publish May"
  totals         | "s totals"
  cleanup        | "s cleanup"
}

test "two commands at once act as if one ran after the other" (
  first: Concurrent,
  second: Concurrent,
) with scenarios {
  with_store(() => check_concurrent(first.arguments, second.arguments, reads: [
    "s totals", "s snapshots",
  ]))
}

test "a withdrawal comes before the log that lets its commit be read, or is refused"
    with scenarios {
  (first, second) = each(
    ("s withdraw a 2", "s ingest b.log"),
    ("s ingest b.log", "s withdraw a 2"),
    ("s withdraw a 2", "s withdraw a 2"),
  )
  with_store(() => check_concurrent(first, second, reads: ["s report", "s totals"]))
}

test "a write-off and another command at once act as if one ran after the other" with scenarios {
  first = each("s write-off b 1 2", "s write-off-joint t1")
  second =
    each(first, "s ingest b.log", "s withdraw b 3", "s withdraw a 2", "s publish May", "s cleanup")
  with_store(() => {
    send([local("b", 3, 1)])
    check_concurrent(first, second, reads: ["s report", "s losses", "s totals", "s snapshots"])
  })
}

test "a renaming and another command at once act as if one ran after the other" with scenarios {
  first = "s rename-vessel 'a star' Rua"
  second = each(
    first,
    "s rename-vessel Rua 'a star'",
    "s rename-vessel Rua Toru",
    "s ingest b.log",
    "s publish May",
    "s cleanup",
  )
  with_store(() => check_concurrent(first, second, reads: ["s totals", "s totals --snapshot May"]))
}

test "a reader never finds its files cleaned away" with scenarios {
  with_store(() => {
    _ = catches("ingest b.log")
    simulate(only: [:slow], () => {
      outputs = tasks.map(["totals", "cleanup", "totals"], command => catches(command))
      expect outputs[0] == after_b and outputs[2] == after_b
    })
  })
}

test "a reader that's paused anywhere during a write sees before it or after" with scenarios {
  with_store(() => {
    run_all(["publish May", "cleanup", "ingest c.log"])
    check_concurrent("s totals", each("s ingest b.log", "s cleanup"), reads: ["s totals"])
  })
}

test "readers that keep overlapping don't keep a log out" with scenarios {
  with_store(() => {
    set_disk_fault(:slow(1s))
    var readers: List<HostProcess> = [start_command("s totals")]
    wait(500ms)
    writer = start_command("s ingest b.log")
    for _ in 0..60 {
      readers.push(start_command("s totals"))
      wait(500ms)
    }

    expect writer.exit_code() == 0
    for reader in readers {
      expect reader.wait_for_exit(1m) == 0 and [before_b, after_b].has(reader.stdout())
    }
  })
}

test "several commands at once lose nothing, and publish no half of a move" with scenarios {
  with_store(() => {
    commands: List<Text> = [
      "ingest b.log", "cleanup", "publish May", "ingest c.log b.log", "cleanup",
    ]
    simulate(only: [], () => _ = tasks.map(commands, command => catches(command)))

    with_c = "c,c star,tuna,9\n"
    expect catches("totals") == after_b + with_c
    expect [before_b, after_b, after_b + with_c].has(catches("totals --snapshot May"))
  })
}
