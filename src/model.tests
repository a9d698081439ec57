// A slow model of the spec, which tries every choice of reading points. It shares no logic with the
// program. The tests make up what three registers did, and deliver it in any order.
import ./logs { Change, Commit, JointMark }

pub type Island = a | b | c
pub type Vessel = aroha | moana
pub type VesselName = aroha | kiri | moana | tiare  // No log has kiri or tiare.
pub type Kg = Int where -3 <= it <= 3
pub type Lag = Int where 0 <= it <= 2

// A part with a lag goes before that many earlier commits, so two registers may disagree on order.
pub type Event =
  | land(Island, Vessel, Kg)
  | move(from: Island, to: Island, kg: Kg, lag: Lag)
  | share_out(Kg, Lag)

pub type Events = List<Event> where it.size <= 10

// Every commit that the registers made. The joint ones move catch, so they add up to nothing.
pub fn commits_of(events: [Event]) -> List<Commit> {
  var logs = List.filled(3, List<Commit>())
  for number, event in events {
    id = "t{number}"
    match event {
      :land(island, vessel, kg) => commit(edit logs, island, "{vessel.name}", kg, none, 0)
      :move(from, to, kg, lag) => if from != to {
        mark = JointMark { id, registers: ["{from.name}", "{to.name}"] }
        commit(edit logs, from, "aroha", -kg, mark, 0)
        commit(edit logs, to, "moana", kg, mark, lag)
      }
      :share_out(kg, lag) => {
        mark = JointMark { id, registers: ["c", "a", "b"] }
        commit(edit logs, :a, "moana", -2 * kg, mark, lag)
        commit(edit logs, :b, "aroha", kg, mark, 0)
        commit(edit logs, :c, "aroha", kg, mark, 0)
      }
    }
  }

  for edit log in logs {
    for index, edit each in log { each.version = index + 1 }
  }

  logs.flat_map(log => copy log)
}

fn commit(
  edit logs: [List<Commit>],
  island: Island,
  vessel: Str,
  kg: Int,
  joint: JointMark?,
  lag: Int,
) {
  species = if joint is none { "landed" } else { "moved" }
  edit log = logs[Int(island)]
  log.insert(max(log.size - lag, 0), Commit {
    register: "{island.name}",
    version: 1,
    changes: [Change { vessel, species, kg }],
    joint,
  })
}

// The commits that have been delivered, and the versions and transactions that are written off.
pub data Model {
  commits: List<Commit> = [],
  versions: List<(Text, Int)> = [],
  ids: List<Text> = [],
  shown: List<VesselName> = copy VesselName.all,  // by the position of the name that's logged
}

pub fn Model.deliver(edit self, commit: Commit) {
  _ = @commits.push_unique(commit)
  if commit.joint is some(mark) and @is_written_off(commit.register, commit.version) {
    _ = @ids.push_unique(mark.id)
  }
}

// Returns how many versions were written off, or none for a refusal.
pub fn Model.write_off(edit self, register: Text, first: Int, last: Int) -> Int? {
  if last > @highest(register) { return none }
  count_before = @versions.size
  for version in first..=last {
    if not @is_received(register, version) { @versions.push((register, version)) }
  }

  @versions.size - count_before
}

// Returns false for a refusal.
pub fn Model.write_off_joint(edit self, id: Text) -> Bool {
  if @ids.has(id) { return true }
  mark = @parts(id).first()?.joint else return false
  if @parts(id).size == mark.registers.size { return false }
  @ids.push(id)
  true
}

// Returns false for a refusal.
pub fn Model.rename(edit self, from: VesselName, to: VesselName) -> Bool {
  if from != to and @shown[Int(to)] != to { return false }
  @shown = @shown.map(name => if name == from { to } else { name })
  @shown[Int(from)] = to
  true
}

fn Model.is_shown_as(self, logged: Str, vessel: VesselName) -> Bool {
  VesselName.all.any(each => each.name == logged and @shown[Int(each)] == vessel)
}

pub type Withdrawal = withdrawn | already_read | nothing

pub fn Model.withdraw(edit self, register: Str, version: Int) -> Withdrawal {
  at = @commits.find_where(commit => commit.register == register and commit.version == version)
    else return :nothing
  cut = @latest()
  is_excepted = @is_written_off(register, version) and not @is_counted(@commits[at], cut)
  if is_in(@commits[at], cut) and not is_excepted { return :already_read }
  _ = @commits.remove(at)
  @ids = @ids.filter(id => not @parts(id).is_empty())
  :withdrawn
}

// A point for each of a, b and c.
pub type Cut = [Int; 3]

fn position(register: Str) -> Int { Int(register[0] - 'a') }

fn is_in(commit: Commit, cut: Cut) -> Bool { commit.version <= cut[position(commit.register)] }

pub fn Model.highest(self, register: Str) -> Int {
  places = @commits.map(commit => ("{commit.register}", Int(commit.version))) + @versions
  places.filter(place => place.0 == register).map(place => place.1).max() else 0
}

pub fn Model.has(self, register: Str, version: Int) -> Bool {
  @commits.any(commit => commit.register == register and commit.version == version)
}

fn Model.is_written_off(self, register: Str, version: Int) -> Bool {
  @versions.any(place => place.0 == register and place.1 == version)
}

pub fn Model.is_received(self, register: Str, version: Int) -> Bool {
  @has(register, version) or @is_written_off(register, version)
}

fn Model.parts(self, id: Str) -> List<Commit> { @commits.filter(commit => commit.joint?.id == id) }

pub fn Model.part(self, id: Str, register: Str) -> Commit? {
  try @commits.first_where(commit => commit.register == register and commit.joint?.id == id)
}

// What's missing only counts against the cut if it's missing from one of the `blamed` registers.
fn Model.allows(self, cut: Cut, blamed: [Str]) -> Bool {
  for register in blamed {
    for version in 1..=cut[position(register)] {
      if not @is_received(register, version) { return false }
    }
  }

  for commit in @commits {
    if not is_in(commit, cut) { continue }
    mark = commit.joint else continue
    if @ids.has(mark.id) { continue }
    for register in mark.registers {
      is_allowed = if @part(mark.id, register) is some(other) {
        is_in(other, cut)
      } else {
        not blamed.any(name => name == register)
      }

      if not is_allowed { return false }
    }
  }

  true
}

pub fn Model.latest(self, blamed: [Str] = ["a", "b", "c"]) -> Cut {
  var best: Cut = [0, 0, 0]
  for a in 0..=@highest("a") {
    for b in 0..=@highest("b") {
      for c in 0..=@highest("c") {
        if a + b + c > best.sum() and @allows([a, b, c], blamed) { best = [a, b, c] }
      }
    }
  }

  best
}

fn Model.is_counted(self, commit: Commit, cut: Cut) -> Bool {
  mark = commit.joint else return is_in(commit, cut)
  @parts(mark.id).count(part => is_in(part, cut)) == mark.registers.size
}

// What `losses` prints.
pub fn Model.losses(self) -> Text {
  var lines = List<Text>()
  for register in ["a", "b", "c"] {
    var start = 1
    for version in 1..=@highest(register) + 1 {
      if @is_written_off(register, version) and not @has(register, version) { continue }
      if start == version - 1 { lines.push("{register} version {start}\n") }
      if start < version - 1 { lines.push("{register} versions {start} to {version - 1}\n") }
      start = version + 1
    }
  }

  cut = @latest()
  for id in @ids.sorted() {
    if @is_counted(@parts(id)[0], cut) { continue }
    places = @parts(id).map(part => "{part.register} version {part.version}").sorted()
    lines.push("{id} ({places.join(", ")})\n")
  }

  if lines.is_empty() { "Nothing is written off.\n" } else { lines.join("") }
}

// The rows of totals, as register, vessel, species and kg.
pub fn Model.totals(self, cut: Cut) -> List<List<Text>> {
  var rows = List<List<Text>>()
  for register in ["a", "b", "c"] {
    for vessel in VesselName.all {
      for species in ["landed", "moved"] {
        kg = @commits
          .filter(commit => commit.register == register and @is_counted(commit, cut))
          .flat_map(commit => copy commit.changes)
          .sum(change => if @is_shown_as(change.vessel, vessel) and change.species == species {
            change.kg
          } else {
            0
          })

        if kg != 0 { rows.push([register, vessel.name, species, "{kg}"]) }
      }
    }
  }

  rows
}
