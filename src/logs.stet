// Reads the logs that registers send, which have one commit on each line, in JSON.
import cli
import io
import json { Json }
import unicode
import xxh
import ./cut { Version }

// Names are printed as they are, so none may disturb a terminal or hide a space at its end.
pub type Name = Text
  where is_name(it), "must not be empty, begin or end with a space, or have control characters"

fn is_name(text: Str) -> Bool {
  for char in text.chars {
    if char.is_unsafe_to_print() { return false }
  }

  not text.is_empty() and unicode.trim(text).size == text.size
}

// Adds to a vessel's catch of one species, or takes from it if `kg` is negative.
pub data Change { vessel: Name, species: Name, kg: Int }

// Marks a commit as one part of a joint transaction. Every part has the same mark.
pub data JointMark { id: Name, registers: List<Name> }
  where registers.size >= 2, "must name at least two registers",
    Set.of(registers).size == registers.size, "must not name a register twice"

pub data Commit {
  register: Name,
  version: Version,
  changes: List<Change>,
  joint: JointMark? = none,
}
  where joint is not some(mark) or mark.registers.has(register),
    "a joint transaction must name the register that commits it"

pub Commit is Json

// A commit, and where it was read. `log` is a position among the command's logs.
pub data Line { commit: Commit, log: Size, number: Int }

pub data RefusedLine { log: Text, number: Int, reason: Text }

pub fn RefusedLine.message(self) -> Text { "{@log}, line {@number}: {@reason}" }

pub fn refuse_line(file: cli.FileOrDash, number: Int, reason: Text) -> RefusedLine {
  RefusedLine { log: file.text(), number, reason }
}

pub fn read(files: [cli.FileOrDash]) -> List<Line> {
  var lines = List<Line>()
  for log, file in files {
    var number = 0
    io.reader_or_stdin(file.path()).each_line(line => {
      number += 1
      if line.trim().is_empty() { return }
      commit = parse_commit(line) catch e { fail refuse_line(file, number, explain(e)) }
      lines.push(Line { commit, log, number })
    })
  }

  lines
}

// A misspelled field is refused, since skipping a "joint" would split its transaction.
fn parse_commit(line: [u8]) -> Commit { json.decode_strict<Commit>(line) }

// Says why a line was refused. The decoder sees one line at a time, so it takes each for the first.
fn explain(error: json.Error) -> Text { error.public_message().replace("line 1: ", "") }

// Tells a repeat of a commit from a different one with the same version, even after cleanup has
// discarded its changes. The order of the changes and of the registers doesn't count. Fingerprints
// are saved, so a later release has to work them out in the same way.
pub fn Commit.fingerprint(self) -> u64 {
  var lines = @changes.map(change => "{change.vessel}\t{change.species}\t{change.kg}")
  lines.sort()
  if @joint is some(mark) {
    lines.push("\t{mark.id}\t{mark.registers.sorted().join("\t")}")
  }

  xxh.xxh64(lines.join("\n"))
}
