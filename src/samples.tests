// Commits and ledgers for the other tests.
import json
import ./cut { Version }
import ./ledger { Ledger }
import ./logs { Change, Commit, JointMark, Name }

// A commit that changes the tuna of one vessel, which is named after the register.
pub fn local(register: Name, version: Version, kg: Int) -> Commit {
  Commit { register, version, changes: [Change { vessel: "{register} star", species: "tuna", kg }] }
}

// The same, as one part of the joint transaction `id`.
pub fn part(register: Name, version: Version, kg: Int, id: Name, partner: Name) -> Commit {
  Commit { ..local(register, version, kg), joint: JointMark { id, registers: [register, partner] } }
}

// A commit with these vessels, species and weights.
pub fn landed(register: Name, version: Version, rows: [(Name, Name, Int)]) -> Commit {
  changes = rows.map(((vessel, species, kg)) => Change { vessel, species, kg })
  Commit { register, version, changes }
}

// The same commits, with all their changes given to one vessel.
pub fn caught_by(vessel: Name, commits: [Commit]) -> List<Commit> {
  commits.map(commit => Commit {
    ..commit,
    changes: commit.changes.map(change => Change { ..change, vessel }),
  })
}

pub fn ledger_of(commits: [Commit]) -> Ledger {
  var ledger = Ledger.new()
  for commit in commits { _ = ledger.add(commit) }
  ledger
}

pub fn log_of(commits: [Commit]) -> Text {
  commits.map(commit => json.encode(commit) + "\n").join("")
}
