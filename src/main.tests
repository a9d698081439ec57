// These tests run the real main on a simulated machine. Those in end_to_end/ share the helpers.
import server/scenarios {
  CommandResult, main_host, power_loss, run_command, start_command, write_file,
}
import ./logs { Change, Commit }
import ./samples { landed, local, log_of, part }

// Runs a command on the store s, which has to succeed, and returns what it prints.
pub fn catches(arguments: Str) -> Text {
  outcome = run_command("s {arguments}")
  expect outcome.stderr == "" and outcome.exit_code == 0
  outcome.stdout
}

pub fn failure(exit_code: Int, message: Str) -> CommandResult {
  CommandResult { exit_code, stderr: "catches: {message}\n" }
}

// Runs each of these as `catches` does, whatever it prints.
pub fn run_all(commands: [Str]) {
  for command in commands { _ = catches(command) }
}

// Gives `ingest` a log on standard input.
pub fn pipe_in(log: [u8]) -> CommandResult { run_command("s ingest -", input: log) }

// Ingests these commits, which have to be accepted.
pub fn send(commits: [Commit]) { expect pipe_in(log_of(commits)).exit_code == 0 }

// The test runs twice, once with a cleanup here and once without.
pub fn maybe_clean_up() {
  if each(false, true) { _ = catches("cleanup") }
}

// Runs each command, and expects its output. The test runs twice, once with a cleanup after every
// command and once with none.
pub fn check_transcript(transcript: [(Text, Text)], after_each: fn() = do_nothing) {
  cleans_up = each(false, true)
  for (command, output) in transcript {
    expect catches(command) == output
    if cleans_up { _ = catches("cleanup") }
    after_each()
  }
}

pub fn do_nothing() {}

pub fn with_machine(scene: fn()) { scenarios.run(main, autostart: false, scene) }

pub fn with_empty_store(scene: fn()) {
  with_machine(() => {
    expect catches("init") == ""
    scene()
  })
}

// Starts with a store that has a.log, in which a moves 200 kg to b. b.log hasn't arrived yet.
pub fn with_store(scene: fn()) {
  with_empty_store(() => {
    write_file("a.log", log_of([
      local("a", 1, 500),
      part("a", 2, -200, "t1", "b"),
      local("a", 3, 40),
    ]))
    write_file("b.log", log_of([local("b", 1, 70), part("b", 2, 200, "t1", "a")]))
    write_file("c.log", log_of([local("c", 1, 9)]))
    expect catches("ingest a.log") == "added 3 commits, skipped 0 repeats\n"
    scene()
  })
}

// The same, with a's version 9 too, which leaves its versions 4 to 8 to be written off.
pub fn with_gap(scene: fn()) {
  with_store(() => {
    send([local("a", 9, 1)])
    scene()
  })
}

pub const before_b = "register,vessel,species,kg\na,a star,tuna,500\n"
pub const after_b = "register,vessel,species,kg\na,a star,tuna,340\nb,b star,tuna,270\n"

// The contents of each file in a folder, by name.
pub type Files = Map<Text, List<u8>>

pub fn files_in(folder: Str) -> Files {
  main_host().run_function(
    () => Map.of(io.list_names("./{folder}"), name => (name, io.read("./{folder}/{name}")))
  )
}

pub fn copy_into(folder: Str, files: Files) {
  for name, contents in files { write_file("{folder}/{name}", contents) }
}

test "a moved catch is left out until both logs have arrived" with scenarios {
  with_store(() => {
    expect catches("totals") == before_b
    expect catches("ingest a.log b.log") == "added 2 commits, skipped 3 repeats\n"
    expect catches("totals") == after_b
    expect catches("totals --by species") == "species,kg\ntuna,610\n"
    expect catches("totals --by species --by register")
      == "species,register,kg\ntuna,a,340\ntuna,b,270\n"
  })
}

test "the report names a missing log until it arrives" with scenarios {
  with_store(() => {
    expect catches("report").contains("Missing from b:")
    _ = catches("ingest b.log")
    expect catches("report").ends_with("Nothing is held back.\n")
  })
}

test "a log may come on standard input, with blank lines and CR LF" with scenarios {
  with_store(() => {
    log = "\r\n" + log_of([local("c", 1, 9), local("c", 1, 9)]).replace("\n", "\r\n").trim_end()
    expect pipe_in(log).stdout == "added 1 commit, skipped 1 repeat\n"
  })
}

test "a refused log adds nothing, and a row that a spreadsheet could run is quoted" with scenarios {
  with_empty_store(() => {
    first = landed("north", 1, [("Aroha", "tuna", 500)])
    second = landed("north", 2, [("Aroha", "tuna", -20)])
    write_file("late.log", log_of([
      landed("north", 3, [("Aroha", "tuna", 40)]),
      landed("north", 4, [("Aroha", "tuna", 5), ("=Rua", "tuna", 9), ("Moana", "tuna", -30)]),
    ]))
    write_file("bad.log", "\n" + log_of([landed("north", 1, [("Aroha", "tuna", 501)])]))

    log = (log_of([second]) + "\n" + log_of([first, second])).replace("\n", "\r\n").trim_end()
    expect pipe_in(log) == CommandResult { stdout: "added 2 commits, skipped 1 repeat\n" }
    expect catches("publish May") == "May: north at 2\n"
    expect run_command("s ingest late.log bad.log") == failure(
      1,
      "bad.log, line 2: north version 1 has already arrived with other contents. Nothing was added.",
    )

    expect catches("ingest late.log") == "added 2 commits, skipped 0 repeats\n"
    expect catches("cleanup") == "kept 4 of 6 stored versions\n"
    expect catches("snapshots") == "May: north at 2\n"
    expect catches("totals --by vessel") == """
      vessel,kg
      "'=Rua","9"
      Aroha,525
      "Moana","-30"

      """
  })
}

test "a fault in a log is reported before a store that can't be opened" with scenarios {
  with_store(() => {
    store = each("other", "a.log")
    expect run_command("{store} ingest lost.log") == failure(3, "lost.log: no such file or folder")
    expect run_command("{store} ingest -", input: `{"register":"b","version":0,"changes":[]}`)
      == failure(1, `-, line 1: "version": must be at least 1. Nothing was added.`)
  })
}

test "a commit may have thousands of changes on its line" with scenarios {
  with_store(() => {
    changes = List.filled_by(5000, n => Change { vessel: "canoe {n}", species: "opah", kg: 2 })
    write_file("fleet.log", log_of([Commit { register: "c", version: 1, changes }]))
    _ = catches("ingest fleet.log")
    expect catches("totals --by species") == "species,kg\nopah,10000\ntuna,500\n"
  })
}

test "one bad line keeps out every log of the command" with scenarios {
  with_store(() => {
    write_file("bad.log", "\n" + log_of([local("a", 1, 501)]))
    expect run_command("s ingest b.log bad.log") == failure(
      1,
      "bad.log, line 2: a version 1 has already arrived with other contents. Nothing was added.",
    )

    write_file("bad.log", log_of([part("c", 1, 200, "t1", "a")]))
    expect run_command("s ingest bad.log") == failure(
      1,
      "bad.log, line 1: joint transaction t1 is already between a, b. Nothing was added.",
    )

    write_file("bad.log", log_of([part("b", 3, 200, "t1", "a")]))
    expect run_command("s ingest b.log bad.log") == failure(
      1,
      "bad.log, line 1: joint transaction t1 is already b version 2. Nothing was added.",
    )

    write_file("bad.log", `{"register":"b","version":0,"changes":[]}`)
    expect run_command("s ingest b.log bad.log")
      == failure(1, `bad.log, line 1: "version": must be at least 1. Nothing was added.`)

    expect run_command("s ingest b.log lost.log") == failure(3, "lost.log: no such file or folder")
    expect catches("totals") == before_b
  })
}

test "an unknown field is named, on its own line" with scenarios {
  with_store(() => {
    log = log_of([local("c", 1, 9)]) + `{"register":"c","version":2,"changes":[],"date":1}`
    expect pipe_in(log) == failure(
      1,
      `-, line 2: "date": the name at column 42 isn't allowed here. Nothing was added.`,
    )
  })
}

test "wherever a line is spoiled, the refusal names that line and no other" with scenarios {
  good = log_of([part("c", 1, 9, "t2", "d")])
  with_store(() => {
    for at in 0..good.size - 1 {
      spoiled = concat([good.bytes[..at], "?", good.bytes[at + 1..]])
      outcome = pipe_in(concat([good, "\n", spoiled]))
      expect outcome.stderr.starts_with("catches: -, line 3: ")
      expect outcome.stderr.count("line ") == 1
    }
  })
}

test "a published snapshot keeps its totals when new logs arrive" with scenarios {
  with_store(() => {
    expect catches("publish May") == "May: a at 1\n"
    _ = catches("ingest b.log")
    expect catches("publish 'June 2027'") == "June 2027: a at 3, b at 2\n"

    power_loss()
    expect catches("snapshots") == "May: a at 1\nJune 2027: a at 3, b at 2\n"
    expect catches("totals --snapshot May") == before_b
    expect catches("totals --snapshot 'June 2027'") == after_b
    expect run_command("s totals --snapshot July") == failure(1, "no snapshot is named July")
  })
}

test "cleanup changes no totals" with scenarios {
  with_store(() => {
    _ = catches("publish May")
    _ = catches("ingest b.log")
    expect catches("cleanup") == "kept 3 of 5 stored versions\n"
    expect catches("ingest a.log b.log") == "added 0 commits, skipped 5 repeats\n"
    expect catches("totals --snapshot May") == before_b
    expect catches("totals") == after_b
  })
}

test "a name can be published again only while the reading points are the same" with scenarios {
  with_store(() => {
    _ = catches("publish May")
    write_file("early.log", log_of([local("d", 2, 1)]))
    _ = catches("ingest early.log")
    expect catches("publish May") == "May: a at 1\n"

    _ = catches("ingest b.log")
    expect run_command("s publish May")
      == failure(1, "May is already published, at earlier reading points")
    expect catches("totals --snapshot May") == before_b
  })
}

test "an empty store can be published" with scenarios {
  with_store(() => {
    expect run_command("other init") == CommandResult {}
    expect run_command("other publish start").stdout == "start: no registers\n"
    expect run_command("other ingest a.log").exit_code == 0
    expect run_command("other totals --snapshot start").stdout == "register,vessel,species,kg\n"
  })
}

test "a wrong command line exits with 2" with scenarios {
  with_store(() => {
    expect run_command(each("", "s", "s ingest", "s publish ''", "s totals --by island")).exit_code
      == 2
    expect run_command("--help").stdout.contains("usage")
  })
}

test "--snapshot can only be given once" with scenarios {
  command = each("totals", "losses")
  options = each(
    "--snapshot May --snapshot July",
    "--snapshot July --snapshot May",
    "--snapshot=May --snapshot May",
  )
  with_store(() => {
    _ = catches("publish May")
    outcome = run_command("s {command} {options}")
    expect outcome.exit_code == 2 and outcome.stdout == "" and outcome.stderr.contains("--snapshot")
  })
}

test "a reader that goes away ends the tool with 141" with scenarios {
  with_store(() => {
    process = start_command("s totals")
    process.close_output()
    expect process.wait_for_exit(1m) == 141
  })
}
