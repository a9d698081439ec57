// Adds the lines of one command's logs to a ledger.
import cli
import ./ledger { Ledger, place_of }
import ./logs { Commit, Line }
import ./rules { has_ingested }

// Returns the commits that weren't repeats. If a line is refused, those before it are still in the
// ledger, so the caller mustn't save it.
pub fn add_lines(
  edit ledger: Ledger,
  take lines: List<Line>,
  files: [cli.FileOrDash],
) -> List<Commit> {
  claim if succeeds { has_ingested(old ledger, ledger, result) }
  claim if succeeds and result.is_empty() { identical(ledger, old ledger) }

  // No line is passed over.
  claim if succeeds {
    every line in old lines {
      ledger.fingerprint(place_of(line.commit)) == line.commit.fingerprint()
    }
  }

  var new_commits = List<Commit>()
  for line in take lines {
    spec was = ledger
    is_new = ledger.add(line.commit) catch conflict {
      fail logs.refuse_line(files[line.log], line.number, conflict.message())
    }

    if is_new {
      proof rules.ingests_one_more(old ledger, was, ledger, new_commits, line.commit)
      new_commits.push(take line.commit)
    }
  }

  new_commits
}
