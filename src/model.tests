// A slow model of the spec, which tries every choice of reading points. It shares no logic with the
// program. The tests make up what three registers did, and deliver it in any order.
import ./logs { Change, Commit, JointMark }

pub type Island = a | b | c
pub type Vessel = aroha | moana
pub type Kg = Int where -3 <= it <= 3
pub type Lag = Int where 0 <= it <= 2

// A part with a lag goes before that many earlier commits, so two registers may disagree on order.
pub type Event =
  | land(Island, Vessel, Kg)
  | move(from: Island, to: Island, kg: Kg, lag: Lag)
  | share_out(Kg, Lag)

pub type Events = List<Event> where it.size <= 10

// Every commit that the registers made. The joint ones move catch, so they add up to nothing.
pub fn commits_of(events: [Event]) -> List<Commit> {
  var logs = List.filled(3, List<Commit>())
  for number, event in events {
    id = "t{number}"
    match event {
      :land(island, vessel, kg) => commit(edit logs, island, "{vessel.name}", kg, none, 0)
      :move(from, to, kg, lag) => if from != to {
        mark = JointMark { id, registers: ["{from.name}", "{to.name}"] }
        commit(edit logs, from, "aroha", -kg, mark, 0)
        commit(edit logs, to, "moana", kg, mark, lag)
      }
      :share_out(kg, lag) => {
        mark = JointMark { id, registers: ["c", "a", "b"] }
        commit(edit logs, :a, "moana", -2 * kg, mark, lag)
        commit(edit logs, :b, "aroha", kg, mark, 0)
        commit(edit logs, :c, "aroha", kg, mark, 0)
      }
    }
  }

  for edit log in logs {
    for index, edit each in log { each.version = index + 1 }
  }

  logs.flat_map(log => copy log)
}

fn commit(
  edit logs: [List<Commit>],
  island: Island,
  vessel: Str,
  kg: Int,
  joint: JointMark?,
  lag: Int,
) {
  species = if joint is none { "landed" } else { "moved" }
  edit log = logs[Int(island)]
  log.insert(max(log.size - lag, 0), Commit {
    register: "{island.name}",
    version: 1,
    changes: [Change { vessel, species, kg }],
    joint,
  })
}

// The commits that have been delivered.
pub data Model { commits: List<Commit> = [] }

pub fn Model.deliver(edit self, commit: Commit) { _ = @commits.push_unique(commit) }

pub type Withdrawal = withdrawn | already_read | nothing

pub fn Model.withdraw(edit self, register: Str, version: Int) -> Withdrawal {
  if version <= @latest()[position(register)] { return :already_read }
  if not @has(register, version) { return :nothing }
  @commits.retain(commit => commit.register != register or commit.version != version)
  :withdrawn
}

// A point for each of a, b and c.
pub type Cut = [Int; 3]

fn position(register: Str) -> Int { Int(register[0] - 'a') }

fn is_in(commit: Commit, cut: Cut) -> Bool { commit.version <= cut[position(commit.register)] }

pub fn Model.highest(self, register: Str) -> Int {
  @commits.filter(commit => commit.register == register).map(commit => commit.version).max() else 0
}

pub fn Model.has(self, register: Str, version: Int) -> Bool {
  @commits.any(commit => commit.register == register and commit.version == version)
}

pub fn Model.part(self, id: Str, register: Str) -> Commit? {
  try @commits.first_where(commit => commit.register == register and commit.joint?.id == id)
}

// What's missing only counts against the cut if it's missing from one of the `blamed` registers.
fn Model.allows(self, cut: Cut, blamed: [Str]) -> Bool {
  for register in blamed {
    for version in 1..=cut[position(register)] {
      if not @has(register, version) { return false }
    }
  }

  for commit in @commits {
    if not is_in(commit, cut) { continue }
    mark = commit.joint else continue
    for register in mark.registers {
      is_allowed = if @part(mark.id, register) is some(other) {
        is_in(other, cut)
      } else {
        not blamed.any(name => name == register)
      }

      if not is_allowed { return false }
    }
  }

  true
}

pub fn Model.latest(self, blamed: [Str] = ["a", "b", "c"]) -> Cut {
  var best: Cut = [0, 0, 0]
  for a in 0..=@highest("a") {
    for b in 0..=@highest("b") {
      for c in 0..=@highest("c") {
        if a + b + c > best.sum() and @allows([a, b, c], blamed) { best = [a, b, c] }
      }
    }
  }

  best
}

// The rows of totals, as register, vessel, species and kg.
pub fn Model.totals(self, cut: Cut) -> List<List<Text>> {
  var rows = List<List<Text>>()
  for register in ["a", "b", "c"] {
    for vessel in ["aroha", "moana"] {
      for species in ["landed", "moved"] {
        kg = @commits
          .filter(commit => commit.register == register and is_in(commit, cut))
          .flat_map(commit => copy commit.changes)
          .sum(change => if change.vessel == vessel and change.species == species {
            change.kg
          } else {
            0
          })

        if kg != 0 { rows.push([register, vessel, species, "{kg}"]) }
      }
    }
  }

  rows
}
