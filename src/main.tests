// These tests run the real main on a simulated machine. Those in end_to_end/ share the helpers.
import server/scenarios {
  CommandResult, main_host, power_loss, read_file_bytes, run_command, start_command, write_file,
}
import ./logs { Change, Commit, Name }
import ./samples { caught_by, landed, local, log_of, part }

// Runs a command on the store s, which has to succeed, and returns what it prints.
pub fn catches(arguments: Str) -> Text {
  outcome = run_command("s {arguments}")
  expect outcome.stderr == "" and outcome.exit_code == 0
  outcome.stdout
}

pub fn failure(exit_code: Int, message: Str) -> CommandResult {
  CommandResult { exit_code, stderr: "catches: {message}\n" }
}

// Runs each of these as `catches` does, whatever it prints.
pub fn run_all(commands: [Str]) {
  for command in commands { _ = catches(command) }
}

// Gives `ingest` a log on standard input.
fn pipe_in(log: [u8]) -> CommandResult { run_command("s ingest -", input: log) }

// Ingests these commits, which have to be accepted.
pub fn send(commits: [Commit]) { expect pipe_in(log_of(commits)).exit_code == 0 }

// The test runs twice, once with a cleanup here and once without.
pub fn maybe_clean_up() {
  if each(false, true) { _ = catches("cleanup") }
}

// Runs each command, and expects its output. The test runs twice, once with a cleanup after every
// command and once with none.
fn check_transcript(transcript: [(Text, Text)], after_each: fn() = do_nothing) {
  cleans_up = each(false, true)
  for (command, output) in transcript {
    expect catches(command) == output
    if cleans_up { _ = catches("cleanup") }
    after_each()
  }
}

fn do_nothing() {}

pub fn with_machine(scene: fn()) { scenarios.run(main, autostart: false, scene) }

pub fn with_empty_store(scene: fn()) {
  with_machine(() => {
    expect catches("init") == ""
    scene()
  })
}

// Starts with a store that has a.log, in which a moves 200 kg to b. b.log hasn't arrived yet.
pub fn with_store(scene: fn()) {
  with_empty_store(() => {
    write_file("a.log", log_of([
      local("a", 1, 500),
      part("a", 2, -200, "t1", "b"),
      local("a", 3, 40),
    ]))
    write_file("b.log", log_of([local("b", 1, 70), part("b", 2, 200, "t1", "a")]))
    write_file("c.log", log_of([local("c", 1, 9)]))
    expect catches("ingest a.log") == "added 3 commits, skipped 0 repeats\n"
    scene()
  })
}

// The same, with a's version 9 too, which leaves its versions 4 to 8 to be written off.
pub fn with_gap(scene: fn()) {
  with_store(() => {
    send([local("a", 9, 1)])
    scene()
  })
}

pub const before_b = "register,vessel,species,kg\na,a star,tuna,500\n"
pub const after_b = "register,vessel,species,kg\na,a star,tuna,340\nb,b star,tuna,270\n"

fn north_log(partner: Name) -> Text {
  commits = [
    local("north", 1, 500),
    part("north", 2, -200, "move-1", partner),
    local("north", 3, 40),
  ]
  log_of(caught_by("Aroha", commits))
}

// North's versions 2 to 4 are written off, and version 2 has turned up with a misspelled partner.
fn with_slip(scene: fn()) {
  with_empty_store(() => {
    sent: List<(Text, Name, List<Commit>)> = [
      ("north", "Aroha", [local("north", 1, 500), local("north", 5, 40)]),
      ("east", "Tiare", [part("east", 1, 50, "move-2", "north")]),
      ("slip", "Aroha", [part("north", 2, -200, "move-1", "suoth")]),
      ("corrected", "Aroha", [part("north", 2, -200, "move-1", "south")]),
      ("south", "Moana", [part("south", 1, 200, "move-1", "north"), local("south", 2, 30)]),
    ]
    for (log, vessel, commits) in sent {
      write_file("{log}.log", log_of(caught_by(vessel, commits)))
    }

    expect catches("ingest north.log east.log") == "added 3 commits, skipped 0 repeats\n"
    expect catches("write-off north 2 4") == "wrote off 3 versions\n"
    expect catches("ingest slip.log") == "added 1 commit, skipped 0 repeats\n"
    scene()
  })
}

// The contents of each file in a folder, by name.
pub type Files = Map<Text, List<u8>>

pub fn files_in(folder: Str) -> Files {
  main_host().run_function(
    () => Map.of(io.list_names("./{folder}"), name => (name, io.read("./{folder}/{name}")))
  )
}

pub fn copy_into(folder: Str, files: Files) {
  for name, contents in files { write_file("{folder}/{name}", contents) }
}

test "a moved catch is left out until both logs have arrived" with scenarios {
  with_store(() => {
    expect catches("totals") == before_b
    expect catches("ingest a.log b.log") == "added 2 commits, skipped 3 repeats\n"
    expect catches("totals") == after_b
    expect catches("totals --by species") == "species,kg\ntuna,610\n"
    expect catches("totals --by species --by register")
      == "species,register,kg\ntuna,a,340\ntuna,b,270\n"
  })
}

test "the report names a missing log until it arrives" with scenarios {
  with_store(() => {
    expect catches("report").contains("Missing from b:")
    _ = catches("ingest b.log")
    expect catches("report").ends_with("Nothing is held back.\n")
  })
}

test "a log may come on standard input, with blank lines and CR LF" with scenarios {
  with_store(() => {
    log = "\r\n" + log_of([local("c", 1, 9), local("c", 1, 9)]).replace("\n", "\r\n").trim_end()
    expect pipe_in(log).stdout == "added 1 commit, skipped 1 repeat\n"
  })
}

test "a refused log adds nothing, and a row that a spreadsheet could run is quoted" with scenarios {
  with_empty_store(() => {
    first = landed("north", 1, [("Aroha", "tuna", 500)])
    second = landed("north", 2, [("Aroha", "tuna", -20)])
    write_file("late.log", log_of([
      landed("north", 3, [("Aroha", "tuna", 40)]),
      landed("north", 4, [("Aroha", "tuna", 5), ("=Rua", "tuna", 9), ("Moana", "tuna", -30)]),
    ]))
    write_file("bad.log", "\n" + log_of([landed("north", 1, [("Aroha", "tuna", 501)])]))

    log = (log_of([second]) + "\n" + log_of([first, second])).replace("\n", "\r\n").trim_end()
    expect pipe_in(log) == CommandResult { stdout: "added 2 commits, skipped 1 repeat\n" }
    expect catches("publish May") == "May: north at 2\n"
    expect run_command("s ingest late.log bad.log") == failure(
      1,
      "bad.log, line 2: north version 1 has already arrived with other contents. Nothing was added.",
    )

    expect catches("ingest late.log") == "added 2 commits, skipped 0 repeats\n"
    expect catches("cleanup") == "kept 4 of 6 stored versions\n"
    expect catches("snapshots") == "May: north at 2\n"
    expect catches("totals --by vessel") == """
      vessel,kg
      "'=Rua","9"
      Aroha,525
      "Moana","-30"

      """
  })
}

test "a fault in a log is reported before a store that can't be opened" with scenarios {
  with_store(() => {
    store = each("other", "a.log")
    expect run_command("{store} ingest lost.log") == failure(3, "lost.log: no such file or folder")
    expect run_command("{store} ingest -", input: `{"register":"b","version":0,"changes":[]}`)
      == failure(1, `-, line 1: "version": must be at least 1. Nothing was added.`)
  })
}

test "a commit may have thousands of changes on its line" with scenarios {
  with_store(() => {
    changes = List.filled_by(5000, n => Change { vessel: "canoe {n}", species: "opah", kg: 2 })
    write_file("fleet.log", log_of([Commit { register: "c", version: 1, changes }]))
    _ = catches("ingest fleet.log")
    expect catches("totals --by species") == "species,kg\nopah,10000\ntuna,500\n"
  })
}

test "one bad line keeps out every log of the command" with scenarios {
  with_store(() => {
    write_file("bad.log", "\n" + log_of([local("a", 1, 501)]))
    expect run_command("s ingest b.log bad.log") == failure(
      1,
      "bad.log, line 2: a version 1 has already arrived with other contents. Nothing was added.",
    )

    write_file("bad.log", log_of([part("c", 1, 200, "t1", "a")]))
    expect run_command("s ingest bad.log") == failure(
      1,
      "bad.log, line 1: joint transaction t1 is already between a, b. Nothing was added.",
    )

    write_file("bad.log", log_of([part("b", 3, 200, "t1", "a")]))
    expect run_command("s ingest b.log bad.log") == failure(
      1,
      "bad.log, line 1: joint transaction t1 is already b version 2. Nothing was added.",
    )

    write_file("bad.log", `{"register":"b","version":0,"changes":[]}`)
    expect run_command("s ingest b.log bad.log")
      == failure(1, `bad.log, line 1: "version": must be at least 1. Nothing was added.`)

    expect run_command("s ingest b.log lost.log") == failure(3, "lost.log: no such file or folder")
    expect catches("totals") == before_b
  })
}

test "an unknown field is named, on its own line" with scenarios {
  with_store(() => {
    log = log_of([local("c", 1, 9)]) + `{"register":"c","version":2,"changes":[],"date":1}`
    expect pipe_in(log) == failure(
      1,
      `-, line 2: "date": the name at column 42 isn't allowed here. Nothing was added.`,
    )
  })
}

test "wherever a line is spoiled, the refusal names that line and no other" with scenarios {
  good = log_of([part("c", 1, 9, "t2", "d")])
  with_store(() => {
    for at in 0..good.size - 1 {
      spoiled = concat([good.bytes[..at], "?", good.bytes[at + 1..]])
      outcome = pipe_in(concat([good, "\n", spoiled]))
      expect outcome.stderr.starts_with("catches: -, line 3: ")
      expect outcome.stderr.count("line ") == 1
    }
  })
}

test "a published snapshot keeps its totals when new logs arrive" with scenarios {
  with_store(() => {
    expect catches("publish May") == "May: a at 1\n"
    _ = catches("ingest b.log")
    expect catches("publish 'June 2027'") == "June 2027: a at 3, b at 2\n"

    power_loss()
    expect catches("snapshots") == "May: a at 1\nJune 2027: a at 3, b at 2\n"
    expect catches("totals --snapshot May") == before_b
    expect catches("totals --snapshot 'June 2027'") == after_b
    expect run_command("s totals --snapshot July") == failure(1, "no snapshot is named July")
  })
}

test "cleanup changes no totals" with scenarios {
  with_store(() => {
    _ = catches("publish May")
    _ = catches("ingest b.log")
    expect catches("cleanup") == "kept 3 of 5 stored versions\n"
    expect catches("ingest a.log b.log") == "added 0 commits, skipped 5 repeats\n"
    expect catches("totals --snapshot May") == before_b
    expect catches("totals") == after_b
  })
}

test "a name can be published again only while the reading points are the same" with scenarios {
  with_store(() => {
    _ = catches("publish May")
    write_file("early.log", log_of([local("d", 2, 1)]))
    _ = catches("ingest early.log")
    expect catches("publish May") == "May: a at 1\n"

    _ = catches("ingest b.log")
    expect run_command("s publish May")
      == failure(1, "May is already published, at earlier reading points")
    expect catches("totals --snapshot May") == before_b
  })
}

test "an empty store can be published" with scenarios {
  with_store(() => {
    expect run_command("other init") == CommandResult {}
    expect run_command("other publish start").stdout == "start: no registers\n"
    expect run_command("other ingest a.log").exit_code == 0
    expect run_command("other totals --snapshot start").stdout == "register,vessel,species,kg\n"
  })
}

test "a part with a misspelled partner is withdrawn, and the right logs come in" with scenarios {
  cleans_up = each(false, true)
  with_empty_store(() => {
    south = [part("south", 1, 200, "move-1", "north"), local("south", 2, 30)]
    write_file("south.log", log_of(caught_by("Moana", south)))
    write_file("north.log", north_log("suoth"))
    write_file("north-corrected.log", north_log("south"))
    expect catches("ingest north.log") == "added 3 commits, skipped 0 repeats\n"
    if cleans_up { _ = catches("cleanup") }

    expect run_command("s withdraw north 1")
      == failure(1, "north version 1 has already been read, so it can't be withdrawn")
    expect catches("withdraw north 2") == "withdrew north version 2\n"
    if cleans_up { _ = catches("cleanup") }

    expect catches("withdraw north 2") == "nothing to withdraw\n"
    expect catches("report") == """
      register  reading point  latest received
      north                 1                3

      Missing from north:
        version 2
        This holds north at 1.

      """

    expect catches("ingest south.log north-corrected.log") == "added 3 commits, skipped 2 repeats\n"
    expect catches("totals")
      == "register,vessel,species,kg\nnorth,Aroha,tuna,340\nsouth,Moana,tuna,230\n"
  })
}

test "a withdrawn line counts as added if it's sent again" with scenarios {
  with_store(() => {
    report = catches("report")
    _ = catches("withdraw a {each(2, 3)}")
    expect catches("ingest a.log") == "added 1 commit, skipped 2 repeats\n"
    expect catches("report") == report
    _ = catches("ingest b.log")
    expect catches("totals") == after_b
  })
}

test "a forgotten register leaves the report, and stays in an earlier snapshot" with scenarios {
  with_store(() => {
    report = catches("report")
    send([local("-x", 30, 9)])
    expect catches("publish May") == "May: -x at 0, a at 1\n"
    expect catches("withdraw -- -x 30") == "withdrew -x version 30\n"
    maybe_clean_up()

    expect catches("report") == report
    run_all(["publish May", "publish June"])
    expect catches("snapshots") == "May: -x at 0, a at 1\nJune: a at 1\n"
    expect catches("totals --snapshot May") == before_b
  })
}

test "a withdrawal that's refused or finds nothing leaves the store as it was" with scenarios {
  with_store(() => {
    manifest = read_file_bytes("s/manifest")
    expect run_command("s withdraw a 1").exit_code == 1
    for place in ["a 4", "b 1", "z 1"] {
      expect catches("withdraw {place}") == "nothing to withdraw\n"
    }

    for place in ["", "a", "a 0", "a -2", "a 2.0", "a two", "a 2 3", "'' 2", "'a ' 2"] {
      expect run_command("s withdraw {place}").exit_code == 2
    }

    expect read_file_bytes("s/manifest") == manifest
  })
}

test "a lost log is written off, and counts when it turns up" with scenarios {
  with_machine(() => {
    north = [local("north", 1, 500), local("north", 5, 40)]
    south = [part("south", 1, 200, "move-1", "north"), local("south", 2, 30)]
    found = [
      part("north", 2, -200, "move-1", "south"),
      part("north", 3, -50, "move-2", "east"),
      local("north", 4, 7),
    ]
    write_file("north.log", log_of(caught_by("Aroha", north)))
    write_file("south.log", log_of(caught_by("Moana", south)))
    write_file("found.log", log_of(caught_by("Aroha", found)))

    header = "register,vessel,species,kg\n"
    check_transcript([
      ("init", ""),
      ("ingest north.log south.log", "added 4 commits, skipped 0 repeats\n"),
      ("losses", "Nothing is written off.\n"),
      ("write-off north 1 4", "wrote off 3 versions\n"),
      ("write-off-joint move-1", "wrote off move-1\n"),
      ("publish May", "May: north at 5, south at 2\n"),
      ("ingest found.log", "added 3 commits, skipped 0 repeats\n"),
      ("losses --snapshot May", "north versions 2 to 4\nmove-1 (south version 1)\n"),
      ("totals", header + "north,Aroha,tuna,347\nsouth,Moana,tuna,230\n"),
      ("totals --snapshot May", header + "north,Aroha,tuna,540\nsouth,Moana,tuna,30\n"),
      ("losses", "move-2 (north version 3)\n"),
      ("write-off-joint move-1", "wrote off move-1\n"),
    ])

    expect run_command("s publish May") == failure(1, "May is already published, with other losses")
  })
}

test "a slip at a written-off version is withdrawn, and no snapshot changes" with scenarios {
  with_slip(() => {
    without_move = "register,kg\nnorth,540\n"
    with_slip_listed = "north versions 3 to 4\nmove-1 (north version 2)\n"
    check_transcript(
      [
        ("publish May", "May: east at 0, north at 5\n"),
        ("withdraw north 2", "withdrew north version 2\n"),
        ("withdraw north 2", "nothing to withdraw\n"),
        ("losses", "north versions 2 to 4\n"),
        ("totals --by register", without_move),
        ("ingest corrected.log south.log", "added 3 commits, skipped 0 repeats\n"),
        ("totals --by register", "register,kg\nnorth,340\nsouth,230\n"),
      ],
      after_each: () => {
        expect catches("totals --snapshot May --by register") == without_move
        expect catches("losses --snapshot May") == with_slip_listed
      },
    )

    expect run_command("s withdraw north 2")
      == failure(1, "north version 2 has already been read, so it can't be withdrawn")
  })
}

test "the report says that a part may be in the written-off versions" with scenarios {
  with_slip(() => {
    expect catches("withdraw north 2") == "withdrew north version 2\n"
    expect catches("ingest corrected.log south.log") == "added 3 commits, skipped 0 repeats\n"
    expect catches("report") == """
      register  reading point  latest received
      east                  0                1
      north                 5                5
      south                 2                2

      Missing from north:
        in its written-off versions or after version 5, its part of:
          move-2 (east version 1)
        This holds east at 0.

      """
  })
}

test "losses are listed in runs by register, and then by id" with scenarios {
  with_store(() => {
    send([local("d", 5, 1), local("-x", Int.max_value(), 1), part("c", 2, 1, "t0", "b")])
    expect catches("write-off d 4 4") == "wrote off 1 version\n"
    expect catches("write-off d 2 5") == "wrote off 2 versions\n"
    expect catches("write-off -- -x 7 {Int.max_value()}")
      == "wrote off 9,223,372,036,854,775,800 versions\n"
    run_all(["write-off-joint t1", "write-off-joint t0", "write-off c 1 1"])
    send([part("b", 2, 1, "t0", "c")])
    expect catches("losses") == """
      -x versions 7 to 9223372036854775806
      c version 1
      d versions 2 to 4
      t0 (b version 2, c version 2)
      t1 (a version 2)

      """
  })
}

test "a write-off that's refused or finds nothing leaves the store as it was" with scenarios {
  with_store(() => {
    _ = catches("ingest b.log")
    manifest = read_file_bytes("s/manifest")
    expect catches("write-off a 1 3") == "wrote off 0 versions\n"
    expect run_command("s write-off a 1 4")
      == failure(1, "a version 4 is beyond the latest received, 3")
    expect run_command("s write-off z 1 1")
      == failure(1, "z version 1 is beyond the latest received, 0")
    expect run_command("s write-off-joint t1")
      == failure(1, "every part of t1 has arrived, so it can't be written off")
    expect run_command("s write-off-joint t2") == failure(1, "no joint transaction is named t2")
    expect run_command("s losses --snapshot May") == failure(1, "no snapshot is named May")

    for operands in ["", "a 1", "a 0 1", "a 3 2", "z 9 8", "a 1 2.0", "a 1 2 3", "'a ' 1 2"] {
      expect run_command("s write-off {operands}").exit_code == 2
    }

    for id in ["", "''", "t1 t2"] { expect run_command("s write-off-joint {id}").exit_code == 2 }
    expect read_file_bytes("s/manifest") == manifest
  })
}

test "a renamed vessel is shown under one name, even in a log that comes later" with scenarios {
  cleans_up = each(false, true)
  with_empty_store(() => {
    write_file("all.log", log_of([
      landed("north", 1, [("Aroha", "tuna", 500), ("Aroha", "wahoo", 20), ("Moana", "tuna", 70)]),
      landed("north", 2, [("Arhoa", "tuna", 40), ("Arhoa", "wahoo", -20)]),
      landed("south", 1, [("Arhoa", "tuna", 5), ("Tiare", "tuna", 100)]),
    ]))
    expect catches("rename-vessel Arhoa Aroha") == "renamed Arhoa to Aroha\n"
    if cleans_up { _ = catches("cleanup") }

    expect catches("ingest all.log") == "added 3 commits, skipped 0 repeats\n"
    expect run_command("s rename-vessel Moana Arhoa")
      == failure(1, "Arhoa is itself shown as Aroha")
    expect catches("rename-vessel Aroha Tiare") == "renamed Aroha to Tiare\n"
    expect catches("totals") == """
      register,vessel,species,kg
      north,Moana,tuna,70
      north,Tiare,tuna,540
      south,Tiare,tuna,105

      """

    expect catches("publish June") == "June: north at 2, south at 1\n"
    if cleans_up { _ = catches("cleanup") }

    expect catches("totals --snapshot June --by vessel") == "vessel,kg\nMoana,70\nTiare,645\n"
  })
}

test "a slip is mended even after cleanup, and no published snapshot changes" with scenarios {
  with_store(() => {
    _ = catches("ingest b.log")
    joined = "vessel,kg\nb star,610\n"
    check_transcript(
      [
        ("publish May", "May: a at 3, b at 2\n"),
        ("rename-vessel 'a star' 'b star'", "renamed a star to b star\n"),
        ("totals --by vessel", joined),
        ("publish May", "May: a at 3, b at 2\n"),
        ("totals --snapshot May", after_b),
        ("publish June", "June: a at 3, b at 2\n"),
        ("rename-vessel 'a star' 'a star'", "renamed a star to a star\n"),
        ("totals", after_b),
        ("totals --snapshot June --by vessel", joined),
      ],
      after_each: () => power_loss(),
    )
  })
}

test "commits are compared as they were logged, whatever is renamed" with scenarios {
  with_store(() => {
    expect catches("rename-vessel -- 'a star' -x") == "renamed a star to -x\n"
    expect catches("ingest a.log") == "added 0 commits, skipped 3 repeats\n"
    respelled = log_of(caught_by("-x", [local("a", 1, 500)]))
    expect pipe_in(respelled).exit_code == 1
  })
}

test "a renaming that's refused or repeated leaves the store as it was" with scenarios {
  with_store(() => {
    _ = catches("rename-vessel A B")
    manifest = read_file_bytes("s/manifest")
    expect catches("rename-vessel A B") == "renamed A to B\n"
    expect catches("rename-vessel B B") == "renamed B to B\n"
    expect run_command("s rename-vessel B A") == failure(1, "A is itself shown as B")
    for names in ["", "A", "A B C", "'' B", "A ''", "'A ' B", "A ' B'", "A 'B\tC'"] {
      expect run_command("s rename-vessel {names}").exit_code == 2
    }

    expect read_file_bytes("s/manifest") == manifest
  })
}

test "a wrong command line exits with 2" with scenarios {
  with_store(() => {
    expect run_command(each("", "s", "s ingest", "s publish ''", "s totals --by island")).exit_code
      == 2
    expect run_command("--help").stdout.contains("usage")
  })
}

test "--snapshot can only be given once" with scenarios {
  command = each("totals", "losses")
  options = each(
    "--snapshot May --snapshot July",
    "--snapshot July --snapshot May",
    "--snapshot=May --snapshot May",
  )
  with_store(() => {
    _ = catches("publish May")
    outcome = run_command("s {command} {options}")
    expect outcome.exit_code == 2 and outcome.stdout == "" and outcome.stderr.contains("--snapshot")
  })
}

test "a reader that goes away ends the tool with 141" with scenarios {
  with_store(() => {
    process = start_command("s totals")
    process.close_output()
    expect process.wait_for_exit(1m) == 141
  })
}
