import ./logs { Commit, JointMark }
import ./model { Events, Model }
import ./samples { ledger_of, local, part }

fn report_on(commits: [Commit]) -> Text { of(ledger_of(commits)).text() }

test "complete logs hold nothing back" {
  expect report_on([part("b", 1, 5, "t1", "a"), part("a", 1, -5, "t1", "b"), local("a", 2, 1)])
    == """
      register  reading point  latest received
      a                     2                2
      b                     1                1

      Nothing is held back.

      """
}

test "a register that's only held back by another isn't blamed" {
  commits = [
    local("a", 1, 1),
    part("a", 2, 1, "t1", "c"),
    part("a", 3, 1, "t2", "b"),
    part("b", 1, 1, "t2", "a"),
    local("d", 1, 1),
  ]
  expect report_on(commits) == """
    register  reading point  latest received
    a                     1                3
    b                     0                1
    c                     0                0
    d                     1                1

    Missing from c:
      the whole log, with its part of:
        t1 (a version 2)
      This holds a at 1, b at 0.

    """
}

test "each missing log is shown with what it alone would hold back" {
  commits = [
    local("a", 1, 1),
    part("a", 7, 1, "t3", "b"),
    part("a", 3, 1, "t1", "b"),
    part("b", 1, 1, "t2", "a"),
  ]
  expect report_on(commits) == """
    register  reading point  latest received
    a                     1                7
    b                     0                1

    Missing from a:
      version 2
      versions 4 to 6
      in those versions or after version 7, its part of:
        t2 (b version 1)
      This holds a at 1, b at 0.

    Missing from b:
      the log after version 1, with its part of:
        t1 (a version 3)
        t3 (a version 7)
      This holds a at 2.

    """
}

test "a transaction in four registers is listed under each that owes a part" {
  mark = JointMark { id: "t1", registers: ["d", "c", "b", "a"] }
  commits = [
    Commit { ..local("d", 1, 1), joint: mark },
    Commit { ..local("b", 1, 1), joint: mark },
    local("a", 1, 1),
  ]
  expect report_on(commits) == """
    register  reading point  latest received
    a                     1                1
    b                     0                1
    c                     0                0
    d                     0                1

    Missing from a:
      the log after version 1, with its part of:
        t1 (b version 1, d version 1)
      This holds b at 0, d at 0.

    Missing from c:
      the whole log, with its part of:
        t1 (b version 1, d version 1)
      This holds b at 0, d at 0.

    """
}

test "a part that has arrived beyond a gap is held back by the gap" {
  commits = [part("a", 1, 1, "t1", "b"), part("b", Int.max_value(), 1, "t1", "a")]
  expect of(ledger_of(commits)).missing == [
    MissingLog {
      register: "b",
      gaps: [Run { first: 1, last: Int.max_value() - 1 }],
      lost: [],
      parts: [],
      holds: Map.of_pairs([("a", 0), ("b", 0)]),
    },
  ]
}

test "a written-off transaction isn't waited for, and the registers that it names stay known" {
  var ledger = ledger_of([part("a", 1, 1, "t1", "c"), part("a", 2, 1, "t2", "b")])
  expect ledger.write_off_joint("t1")
  expect of(ledger).text() == """
    register  reading point  latest received
    a                     1                2
    b                     0                0
    c                     0                0

    Missing from b:
      the whole log, with its part of:
        t2 (a version 2)
      This holds a at 1.

    """
}

test "the written-off versions are named beside any gaps, until their commits turn up" {
  var ledger = ledger_of([local("a", 3, 1), part("b", 1, 1, "t1", "a")])
  expect ledger.write_off("a", Run.of(1)) == 1
  expect of(ledger).text().contains("""
    Missing from a:
      version 2
      in those versions, in its written-off versions or after version 3, its part of:
        t1 (b version 1)
    """)

  expect ledger.add(local("a", 1, 1))
  expect of(ledger).text().contains("\n  in those versions or after version 3, its part of:\n")
}

test "the report agrees with the model, whichever commits are lost" (
  events: Events,
  lost: List<u8>,
) {
  var delivered = Model { commits: model.commits_of(events) }
  for index in lost.first_items(4) {
    if not delivered.commits.is_empty() {
      _ = delivered.commits.swap_remove(Int(index) % delivered.commits.size)
    }
  }

  expect_agreement(of(ledger_of(delivered.commits)), delivered)
}

test "the report agrees with the model, whichever losses are written off" (
  events: Events,
  lost: List<u8>,
  is_written_off: [Bool; 8],
) {
  var delivered = Model { commits: model.commits_of(events) }, missing = List<Commit>()
  for index in lost.first_items(4) {
    if not delivered.commits.is_empty() {
      missing.push(delivered.commits.swap_remove(Int(index) % delivered.commits.size))
    }
  }

  var ledger = ledger_of(delivered.commits)
  for at, commit in missing {
    if is_written_off[at]
        and delivered.write_off(commit.register, commit.version, commit.version) is not none {
      _ = ledger.write_off(commit.register, Run.of(commit.version))
    }

    if is_written_off[4 + at]
        and commit.joint is some(mark)
        and delivered.write_off_joint(mark.id) {
      _ = ledger.write_off_joint(mark.id)
    }
  }

  for commit in missing {
    expect_agreement(of(ledger), delivered)
    expect_where_to_look(of(ledger), delivered, missing)
    delivered.deliver(commit)
    expect ledger.add(commit)
  }
}

// The report points to each stretch of a log that has no commit, and to no other. So wherever an
// awaited part really is among the `lost` commits, that's where it says to look.
fn expect_where_to_look(report: Report, delivered: Model, lost: [Commit]) {
  for log in report.missing {
    if log.parts.is_empty() { continue }
    (_, some(section)) = report.text().cut_text("Missing from {log.register}:\n")
      else panic("each missing log has a heading")
    line = section.lines()[log.gaps.size]
    highest = delivered.highest(log.register)
    var has_gap = false, has_loss = false
    for version in 1..=highest {
      if delivered.has(log.register, version) { continue }
      if delivered.is_received(log.register, version) { has_loss = true } else { has_gap = true }
    }

    expect line
      == "  " + match (has_gap, has_loss) {
        (false, false) if highest == 0 => "the whole log, with its part of:"
        (false, false) => "the log after version {highest}, with its part of:"
        (true, false) => "in those versions or after version {highest}, its part of:"
        (false, true) => "in its written-off versions or after version {highest}, its part of:"
        (true, true) =>
          "in those versions, in its written-off versions or after version {highest}, its part of:"
      }

    for commit in lost {
      if commit.register != log.register or log.parts.all(owed => owed.id != commit.joint?.id) {
        continue
      }

      expect commit.version > highest
        or log.gaps.any(gap => gap.first <= commit.version <= gap.last)
        or line.contains("written-off")
    }
  }
}

fn expect_agreement(report: Report, delivered: Model) {
  names = ["a", "b", "c"]
  for position, register in names {
    expect point_of(report.points, register) == delivered.latest()[position]
    expect point_of(report.highest, register) == delivered.highest(register)

    var holds = Points()
    for other, point in delivered.latest(blamed: [register]) {
      if point < delivered.highest(names[other]) { holds[names[other]] = point }
    }

    log = report.missing.first_where(each => each.register == register) else {
      expect holds.is_empty()
      continue
    }

    expect not holds.is_empty() and log.holds == holds
    for version in 1..=delivered.highest(register) + 1 {
      expect log.gaps.any(gap => gap.first <= version <= gap.last)
        == (version < delivered.highest(register) and not delivered.is_received(register, version))
    }

    var owed = Set<Text>()
    for commit in delivered.commits {
      mark = commit.joint else continue
      if delivered.ids.has(mark.id) { continue }
      if mark.registers.has(register) and delivered.part(mark.id, register) is none {
        _ = owed.add(mark.id)
      }
    }

    expect log.parts.map(each => each.id).sorted() == owed.keys().sorted()
  }
}
