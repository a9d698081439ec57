import ./cut { Version }
import ./logs { JointMark, Name }
import ./model { Event, Island, Kg, Model, VesselName }
import ./report
import ./samples { ledger_of, local, part }
import ./totals { Column }

// The tuna in a register at the current reading points.
fn Ledger.tuna(self, register: Str) -> i128 {
  account = Account { register, vessel: "{register} star", species: "tuna" }
  @balances(@reading()).get(account) else 0
}

test "a moved catch shows in both registers or in neither" {
  var ledger = ledger_of([local("a", 1, 500), part("a", 2, -200, "t1", "b"), local("a", 3, 40)])
  expect ledger.tuna("a") == 500 and ledger.tuna("b") == 0

  expect ledger.add(part("b", 1, 200, "t1", "a"))
  expect ledger.tuna("a") == 340 and ledger.tuna("b") == 200
}

test "commits beyond a gap wait for it to be filled" {
  var ledger = ledger_of([local("a", 3, 4), local("a", 1, 1), local("a", Int.max_value(), 8)])
  expect ledger.tuna("a") == 1

  expect ledger.add(local("a", 2, 2))
  expect ledger.tuna("a") == 7
}

test "a repeat counts once" {
  commits = [part("a", 1, 5, "t1", "b"), local("a", 3, 1)]
  var ledger = ledger_of(commits)
  expect not ledger.add(commits[each(0, 1)])
  expect ledger == ledger_of(commits)
}

test "a commit that contradicts an earlier one is refused, and changes nothing" {
  commits = [part("a", 1, 5, "t1", "b"), local("a", 3, 1)]
  var ledger = ledger_of(commits)
  expect ledger.add(local("a", each(1, 3), 5)) fails :other_contents(_)
  expect ledger.add(part("a", 2, 5, "t1", "b")) fails :second_part("t1", _)
  expect ledger.add(part("b", 1, 5, "t1", "c")) fails :other_registers("t1", _)
  expect ledger.add(part("c", 1, 5, "t1", "a")) fails :other_registers("t1", _)
  expect ledger == ledger_of(commits)
}

fn part_of_t1(register: Name, registers: List<Name>) -> Commit {
  Commit { ..local(register, 1, 5), joint: JointMark { id: "t1", registers } }
}

test "a part has to name just the registers that the first did, in any order" {
  var ledger = ledger_of([part_of_t1("b", ["c", "b", "a"])])
  expect ledger.add(part_of_t1("a", ["a", "b"])) fails :other_registers("t1", ["a", "b", "c"])
  expect ledger.add(part_of_t1("a", ["a", "b", "c", "d"])) fails :other_registers("t1", _)

  expect ledger.add(part_of_t1("a", ["a", "b", "c"]))
  expect ledger.tuna("a") == 0
  expect ledger.add(part_of_t1("c", ["b", "a", "c"]))
  expect ledger.tuna("a") == 5
}

test "a total may need more than 64 bits" {
  ledger = ledger_of([local("a", 1, Int.max_value()), local("a", 2, Int.max_value())])
  expect ledger.tuna("a") == i128(Int.max_value()) * 2
}

test "an account that comes to nothing isn't listed" {
  ledger = ledger_of([local("a", 1, 5), local("a", 2, -5), local("b", 2, 9)])
  expect ledger.balances(ledger.reading()).is_empty()
}

test "cleanup keeps what snapshots and later readers need" {
  var ledger = ledger_of([local("a", 1, 1), local("a", 2, 2)])
  expect ledger.publish("May")
  for commit in [
    local("a", 3, 4),
    local("a", 4, 8),
    part("a", 5, 16, "t1", "b"),
    part("a", 6, 32, "t2", "b"),
  ] {
    expect ledger.add(commit)
  }

  ledger.clean_up()
  expect ledger.entry_count() == 4
  expect ledger.balances(ledger.snapshots["May"]).values() == [3]
  expect ledger.tuna("a") == 15

  expect ledger.add(part("b", 1, -16, "t1", "a"))
  expect ledger.tuna("a") == 31
}

test "old commits are still known after cleanup" {
  var ledger =
    ledger_of([part("a", 1, 5, "t1", "b"), part("b", 1, -5, "t1", "a"), local("a", 2, -5)])
  ledger.clean_up()
  expect ledger.histories.size == 1

  expect not ledger.add(local("a", 2, -5))
  expect ledger.add(local("a", 2, 5)) fails :other_contents(_)
  expect ledger.add(part("a", 3, 5, "t1", "b")) fails :second_part("t1", _)
}

fn at(register: Text, version: Version) -> Place { Place { register, version } }

test "a withdrawn commit makes way for the right one, before or after cleanup" {
  var ledger = ledger_of([local("a", 1, 500), part("a", 2, -900, "t1", "x"), local("a", 3, 40)])
  if each(false, true) { ledger.clean_up() }
  expect ledger.withdraw(at("a", 2))
  expect ledger == ledger_of([local("a", 1, 500), local("a", 3, 40)])

  expect ledger.add(part("b", 1, 200, "t1", "a")) and ledger.add(part("a", 2, -200, "t1", "b"))
  expect ledger.tuna("a") == 340 and ledger.tuna("b") == 200
}

test "withdrawing a commit that has been read, or isn't there, changes nothing" {
  commits = [local("a", 1, 1), local("a", 2, 2), local("a", 4, 4)]
  var ledger = ledger_of(commits)
  expect ledger.withdraw(at("a", each(1, 2))) fails AlreadyRead {}
  expect not ledger.withdraw(each(at("a", 3), at("a", Int.max_value()), at("b", 1)))
  expect ledger == ledger_of(commits)
}

test "a transaction awaits a withdrawn part again, and is forgotten with its last" {
  others = [part("b", 2, -5, "t1", "a")]
  var ledger = ledger_of([part("a", 1, 5, "t1", "b")] + others)
  expect ledger.withdraw(at("a", 1))
  expect ledger == ledger_of(others)
  expect ledger.add(part("a", 1, 5, "t1", "c")) fails :other_registers("t1", ["a", "b"])

  expect ledger.withdraw(at("b", 2))
  expect ledger == Ledger.new()
}

test "a commit may be withdrawn whatever its version, and with no changes" {
  version = each(2, Int.max_value())
  var ledger = ledger_of([Commit { register: "a", version, changes: [] }])
  expect ledger.withdraw(at("a", version))
  expect ledger == Ledger.new()
}

test "a written-off transaction holds nothing back, and counts once all its parts are read" {
  var ledger = ledger_of([local("a", 1, 500), part("a", 2, -200, "t1", "b"), local("a", 3, 40)])
  expect ledger.write_off_joint("t1") and ledger.publish("May")
  expect ledger.tuna("a") == 540

  expect ledger.add(part("b", 2, 200, "t1", "a"))
  if each(false, true) { ledger.clean_up() }
  expect ledger.tuna("a") == 540 and ledger.tuna("b") == 0
  expect ledger.reading().losses.joints["t1"] == [at("a", 2), at("b", 2)]
  expect ledger.publish("May") fails :other_losses

  expect ledger.add(local("b", 1, 70))
  if each(false, true) { ledger.clean_up() }
  expect ledger.tuna("a") == 340 and ledger.tuna("b") == 270
  expect ledger.reading().losses == Losses {}
  expect ledger.balances(ledger.snapshots["May"]).values() == [540]
  expect not ledger.write_off_joint("t1")
}

test "only a transaction that awaits a part can be written off" {
  commits = [part("a", 1, 5, "t1", "b"), part("b", 9, -5, "t1", "a")]
  var ledger = ledger_of(commits)
  expect ledger.write_off_joint("t1") fails :complete
  expect ledger.write_off_joint("t2") fails :unknown
  expect ledger == ledger_of(commits)
}

test "a part that's read can't be withdrawn, though it isn't counted" {
  var ledger = ledger_of([part("a", 1, 5, "t1", "b")])
  expect ledger.write_off_joint("t1")
  expect ledger.withdraw(at("a", 1)) fails AlreadyRead {}
}

test "a transaction stays written off until it's forgotten" {
  var ledger = ledger_of([part("a", 2, 5, "t1", "b")])
  expect ledger.write_off_joint("t1") and ledger.add(part("b", 2, -5, "t1", "a"))
  expect ledger.withdraw(at("a", 2))
  expect ledger.reading().losses.joints["t1"] == [at("b", 2)]

  expect ledger.withdraw(at("b", 2))
  expect ledger == Ledger.new()
}

fn versions(first: Version, last: Version) -> Run { Run { first, last } }

test "any number of versions are written off, and a commit that turns up is counted at once" {
  end = Int.max_value()
  var ledger = ledger_of([local("a", 1, 1), local("a", end, 8)])
  expect ledger.write_off("a", versions(1, end)) == end - 2 and ledger.publish("May")
  expect ledger.write_off("a", versions(1, end)) == 0
  expect ledger.tuna("a") == 9
  if each(false, true) { ledger.clean_up() }

  expect ledger.add(local("a", end - 1, 4)) and ledger.add(local("a", 7, 2))
  if each(false, true) { ledger.clean_up() }
  expect ledger.tuna("a") == 15
  expect ledger.reading().losses.versions["a"].list == [versions(2, 6), versions(8, end - 2)]
  expect ledger.balances(ledger.snapshots["May"]).values() == [9]
}

test "nothing beyond the latest received version is written off" {
  commits = [part("a", 3, 5, "t1", "b")]
  var ledger = ledger_of(commits)
  expect ledger.write_off("a", versions(1, 4)) fails BeyondHighest { highest: 3 }
  expect ledger.write_off(each("b", "c"), versions(1, 1)) fails BeyondHighest { highest: 0 }
  expect ledger == ledger_of(commits)
}

test "a part that turns up writes its transaction off, and moves no reading point back" {
  var ledger = ledger_of([local("a", 2, 40)])
  expect ledger.write_off("a", versions(1, 1)) == 1
  expect ledger.add(part("a", 1, -5, "t1", "b"))
  expect ledger.reading_points()["a"] == 2 and ledger.tuna("a") == 40
  expect not ledger.write_off_joint("t1")

  expect ledger.add(part("b", 1, 5, "t1", "a"))
  expect ledger.tuna("a") == 35 and ledger.tuna("b") == 5
}

test "withdrawing takes back no write-off" {
  var ledger = ledger_of([local("a", 3, 1), part("b", 1, 5, "t1", "a")])
  expect ledger.write_off("a", versions(2, 3)) == 1
  expect ledger.add(part("a", 2, -5, "t1", "b"))
  expect ledger.withdraw(at("a", 2)) and ledger.withdraw(at("a", 3))
  expect not ledger.withdraw(at("a", 2))
  expect ledger.reading().losses.versions["a"].list == [versions(2, 2)]
  expect ledger.reading().losses.joints["t1"] == [at("b", 1)]
  expect report.of(ledger).highest["a"] == 2
}

test "a commit at a written-off version is withdrawn only until it's counted" {
  var ledger = ledger_of([local("a", 3, 40), part("b", 2, 5, "t1", "a")])
  expect ledger.write_off("a", versions(1, 2)) == 2
  expect ledger.add(local("a", 1, 1)) and ledger.add(part("a", 2, -9, "t1", "b"))
  expect ledger.publish("May")
  if each(false, true) { ledger.clean_up() }
  expect ledger.withdraw(at("a", 1)) fails AlreadyRead {}

  // Both parts have arrived, but b's is beyond a gap.
  expect ledger.withdraw(at("a", 2)) and not ledger.withdraw(at("a", 2))
  expect ledger.add(local("b", 1, 70))
  expect ledger.reading_points()["a"] == 3 and ledger.reading_points()["b"] == 2
  expect ledger.withdraw(at("b", 2)) fails AlreadyRead {}

  expect ledger.add(part("a", 2, -5, "t1", "b"))
  expect ledger.withdraw(at("a", 2)) fails AlreadyRead {}
  expect ledger.tuna("a") == 36 and ledger.tuna("b") == 75
  expect ledger.balances(ledger.snapshots["May"]).values() == [41]
}

// There are so few registers, versions and ids that these commits often clash.
type Early = Int where 1 <= it <= 4
type Id = t1 | t2
type Mark = plain | with_next(Id) | with_previous(Id) | with_all(Id) | misspelled(Id)
data Sent { island: Island, version: Early, kg: Kg, mark: Mark }

fn Sent.commit(self) -> Commit {
  register: Name = "{@island.name}"
  next: Name = "{Island.all[(Int(@island) + 1) % 3].name}"
  previous: Name = "{Island.all[(Int(@island) + 2) % 3].name}"
  joint: JointMark? = match @mark {
    :plain => none
    :with_next(id) => JointMark { id: "{id.name}", registers: [register, next] }
    :with_previous(id) => JointMark { id: "{id.name}", registers: [register, previous] }
    :with_all(id) => JointMark { id: "{id.name}", registers: [register, next, previous] }
    :misspelled(id) => JointMark { id: "{id.name}", registers: [register, "suoth"] }
  }

  Commit { ..local(register, @version, @kg), joint }
}

fn Ledger.answer_to(edit self, commit: Commit) -> Text {
  is_new = @add(commit) catch conflict { return conflict.message() }
  if is_new { "added" } else { "repeat" }
}

type Step = send(List<Sent>) | withdraw(u8) | publish | cleanup
type Steps = List<Step> where it.size <= 20

test "a ledger answers as one that was never sent the withdrawn commits" (steps: Steps) {
  var ledger = Ledger.new(), kept = List<Commit>(), published = Map<Text, (Reading, Balances)>()
  for number, step in steps {
    reading = ledger.reading()
    points = reading.points
    balances = ledger.balances(reading)
    match step {
      :send(log) => for sent in log.first_items(6) {
        var never_sent = ledger_of(kept)
        answer = ledger.answer_to(sent.commit())
        expect answer == never_sent.answer_to(sent.commit())
        if answer == "added" { kept.push(sent.commit()) }
      }
      :withdraw(index) => if not kept.is_empty() {
        position = Int(index) % kept.size
        place = at(kept[position].register, kept[position].version)
        if place.version <= point_of(points, place.register) {
          expect ledger.withdraw(place) fails AlreadyRead {}
        } else {
          expect ledger.withdraw(place)
          _ = kept.remove(position)
        }

        expect is_same(ledger.reading_points(), points)
        expect ledger.balances(ledger.reading()) == balances
      }
      :publish => {
        expect ledger.publish("p{number}")
        published["p{number}"] = (reading, balances)
      }
      :cleanup => ledger.clean_up()
    }

    never_sent = ledger_of(kept)
    expect ledger.reading_points() == never_sent.reading_points()
    expect report.of(ledger).text() == report.of(never_sent).text()
    expect ledger.balances(ledger.reading()) == never_sent.balances(never_sent.reading())
    for name, (pinned, weights) in published {
      expect ledger.snapshots[name] == pinned and ledger.balances(pinned) == weights
    }
  }
}

// Each number picks one of the commits that were lost at first. `withdraw` picks any commit.
type Recovery =
  | find(u8)
  | find_mistyped(u8)
  | withdraw(u8)
  | write_off(u8, more: Early)
  | write_off_joint(u8)
  | publish(Id)
  | cleanup

fn Ledger.rows(self, reading: Reading) -> List<List<Text>> {
  totals.add_up(@balances(reading), reading.renamings, Column.all)
    .map(row => row.names + ["{row.kg}"])
}

// The commit with another weight, as a part of a transaction that can never be whole.
fn mistyped(commit: Commit) -> Commit {
  part(commit.register, commit.version, 77, "{commit.register}{commit.version}", "suoth")
}

// However long a slip has been in the store, it has to make way for the true line.
fn withdraw_slip(edit ledger: Ledger, edit delivered: Model, true_line: Commit) {
  if not delivered.commits.has(mistyped(true_line)) { return }
  expect ledger.withdraw(at(true_line.register, true_line.version))
  expect delivered.withdraw(true_line.register, true_line.version) == :withdrawn
}

data Published { cut: model.Cut, rows: List<List<Text>>, losses: Text }

test "any run of write-offs agrees with the model, and ends as if there had been none" (
  events: [Event; 8],
  picks: [u8; 3],
  steps: [Recovery; 30],
) {
  // Each landing gets a weight of its own, so that none is miscounted unseen.
  var commits = model.commits_of([Event.share_out(1, 0)] + events[..])
  for edit commit in commits {
    if commit.joint is none { commit.changes[0].kg = 10 << commit.version }
  }

  lost = picks.map(index => commits[Int(index) % commits.size])
  var delivered = Model {}, published = Map<Text, Published>()
  for commit in commits {
    if not lost.has(commit) { delivered.deliver(commit) }
  }

  var ledger = ledger_of(delivered.commits)
  for step in steps {
    points_before = ledger.reading_points()
    match step {
      :find(index) => {
        commit = lost[index % 3]
        withdraw_slip(edit ledger, edit delivered, commit)
        expect ledger.add(commit) == not delivered.has(commit.register, commit.version)
        delivered.deliver(commit)
      }
      :find_mistyped(index) => {
        slip = mistyped(lost[index % 3])
        if delivered.is_received(slip.register, slip.version)
            and not delivered.has(slip.register, slip.version) {
          expect ledger.add(slip)
          delivered.deliver(slip)
        }
      }
      :withdraw(index) => {
        commit = commits[Int(index) % commits.size]
        was_there: Bool? = ledger.withdraw(at(commit.register, commit.version)) catch _ { none }
        expect delivered.withdraw(commit.register, commit.version)
          == if was_there is none {
            :already_read
          } else if was_there == true {
            :withdrawn
          } else {
            :nothing
          }

        expect is_same(ledger.reading_points(), points_before)
      }
      :write_off(index, more) => {
        commit = lost[index % 3]
        range = versions(max(commit.version - more + 1, 1), commit.version)
        count: Int? = ledger.write_off(commit.register, range) catch _ { none }
        expect count == delivered.write_off(commit.register, range.first, range.last)
      }
      :write_off_joint(index) => {
        id = lost[index % 3].joint?.id else "unknown"
        is_new: Bool? = ledger.write_off_joint(id) catch _ { none }
        expect (is_new is not none) == delivered.write_off_joint(id)
      }
      :publish(name) => {
        cut = delivered.latest()
        now = Published { cut, rows: delivered.totals(cut), losses: delivered.losses() }
        is_new: Bool? = ledger.publish(name.name) catch _ { none }
        expect (is_new is not none) == (published.get_or_insert(name.name, now) == now)
      }
      :cleanup => {
        ledger.clean_up()
        ledger = bytes.try_decode<Ledger>(bytes.encode(ledger)) else panic("a base reads back")
      }
    }

    reading = ledger.reading()
    cut = delivered.latest()
    expect Island.all.map(island => Int(point_of(reading.points, island.name))) == cut
    expect points_before.all((register, point) => point <= point_of(reading.points, register))
    expect ledger.rows(reading) == delivered.totals(cut)
    expect reading.losses.text() == delivered.losses()

    // Moving a catch never makes or loses any, so a split transaction would show here.
    expect totals.add_up(ledger.balances(reading), reading.renamings, [:species])
      .all(row => row.names != ["moved"])
    for name, then in published {
      expect ledger.rows(ledger.snapshots[name]) == then.rows
      expect ledger.snapshots[name].losses.text() == then.losses
    }
  }

  for commit in lost { withdraw_slip(edit ledger, edit delivered, commit) }
  for commit in commits { _ = ledger.add(commit) }
  never_lost = ledger_of(commits)
  expect ledger.reading() == never_lost.reading()
  expect ledger.rows(ledger.reading()) == never_lost.rows(never_lost.reading())
  expect report.of(ledger).text() == report.of(never_lost).text()
  for name, then in published { expect ledger.rows(ledger.snapshots[name]) == then.rows }
}

test "a snapshot keeps the names that it was published with" {
  var ledger = ledger_of([local("a", 1, 5), local("b", 1, 7)])
  expect ledger.publish("May")
  expect ledger.rename_vessel("a star", "b star") and ledger.publish("June")
  expect ledger.rename_vessel("b star", "Rua")
  expect not ledger.publish(each("May", "June"))
  if each(false, true) { ledger.clean_up() }

  expect totals.of(ledger, "May", [:vessel]) == "vessel,kg\na star,5\nb star,7\n"
  expect totals.of(ledger, "June", [:vessel]) == "vessel,kg\nb star,12\n"
  expect totals.of(ledger, none, [:vessel]) == "vessel,kg\nRua,12\n"
}

test "any run of renamings agrees with the model, and keeps each register's catch" (
  events: [Event; 8],
  steps: [(VesselName, VesselName); 12],
) {
  var delivered = Model { commits: model.commits_of(events) }
  var ledger = ledger_of(delivered.commits), published = List<Text>()
  cut = delivered.latest()
  by_species = totals.of(ledger, none, [:register, :species])
  for number, (from, to) in steps {
    expect ledger.publish("p{number}")
    published.push(totals.of(ledger, none, Column.all))
    if delivered.rename(from, to) {
      _ = ledger.rename_vessel(from.name, to.name)
      expect not ledger.rename_vessel(from.name, to.name)
    } else {
      expect ledger.rename_vessel(from.name, to.name) fails refusal
        and refusal.shown == delivered.shown[Int(to)].name
    }

    ledger = bytes.try_decode<Ledger>(bytes.encode(ledger)) else panic("a base reads back")
    expect ledger.rows(ledger.reading()) == delivered.totals(cut)
    expect totals.of(ledger, none, [:register, :species]) == by_species
  }

  for number, text in published { expect totals.of(ledger, "p{number}", Column.all) == text }
}
