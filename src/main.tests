// Helpers for the tests in end_to_end/, which run the real main on a simulated machine.
import server/scenarios { CommandResult, main_host, run_command, write_file }
import ./logs { Commit }
import ./samples { local, log_of, part }

// Runs a command on the store s, which has to succeed, and returns what it prints.
pub fn catches(arguments: Str) -> Text {
  outcome = run_command("s {arguments}")
  expect outcome.stderr == "" and outcome.exit_code == 0
  outcome.stdout
}

pub fn failure(exit_code: Int, message: Str) -> CommandResult {
  CommandResult { exit_code, stderr: "catches: {message}\n" }
}

// Runs each of these as `catches` does, whatever it prints.
pub fn run_all(commands: [Str]) {
  for command in commands { _ = catches(command) }
}

// Gives `ingest` a log on standard input.
pub fn pipe_in(log: [u8]) -> CommandResult { run_command("s ingest -", input: log) }

// Ingests these commits, which have to be accepted.
pub fn send(commits: [Commit]) { expect pipe_in(log_of(commits)).exit_code == 0 }

// The test runs twice, once with a cleanup here and once without.
pub fn maybe_clean_up() {
  if each(false, true) { _ = catches("cleanup") }
}

// Runs each command, and expects its output. The test runs twice, once with a cleanup after every
// command and once with none.
pub fn check_transcript(transcript: [(Text, Text)], after_each: fn() = do_nothing) {
  cleans_up = each(false, true)
  for (command, output) in transcript {
    expect catches(command) == output
    if cleans_up { _ = catches("cleanup") }
    after_each()
  }
}

pub fn do_nothing() {}

// Each `with_` function sets up a new machine, and runs the scene there. This one has no store.
pub fn with_machine(scene: fn()) { scenarios.run(main, autostart: false, scene) }

pub fn with_empty_store(scene: fn()) {
  with_machine(() => {
    expect catches("init") == ""
    scene()
  })
}

// Starts with a store that has a.log, in which a moves 200 kg to b. b.log hasn't arrived yet.
pub fn with_store(scene: fn()) {
  with_empty_store(() => {
    write_file("a.log", log_of([
      local("a", 1, 500),
      part("a", 2, -200, "t1", "b"),
      local("a", 3, 40),
    ]))
    write_file("b.log", log_of([local("b", 1, 70), part("b", 2, 200, "t1", "a")]))
    write_file("c.log", log_of([local("c", 1, 9)]))
    expect catches("ingest a.log") == "added 3 commits, skipped 0 repeats\n"
    scene()
  })
}

// The same, with a's version 9 too, which leaves its versions 4 to 8 to be written off.
pub fn with_gap(scene: fn()) {
  with_store(() => {
    send([local("a", 9, 1)])
    scene()
  })
}

// The totals in `with_store`, before and after b.log arrives.
pub const before_b = "register,vessel,species,kg\na,a star,tuna,500\n"
pub const after_b = "register,vessel,species,kg\na,a star,tuna,340\nb,b star,tuna,270\n"

// The contents of each file in a folder, by name.
pub type Files = Map<Text, List<u8>>

pub fn files_in(folder: Str) -> Files {
  main_host().run_function(
    () => Map.of(io.list_names("./{folder}"), name => (name, io.read("./{folder}/{name}")))
  )
}

pub fn copy_into(folder: Str, files: Files) {
  for name, contents in files { write_file("{folder}/{name}", contents) }
}
