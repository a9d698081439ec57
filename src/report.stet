// Says where each register is read, and which missing logs are holding it back.
part holdups, proofs/report

import unicode
import ./cut {
  Joint, Joints, Place, Point, Points, Ties, Version, includes, is_all_out, is_at_or_before,
  keeps_all_together, point_of,
}
import ./ledger { Ledger, received_to }
import ./rules { Accepted }
import ./runs { Run, is_in }

// `points` has the reading points, and `highest` the highest version that's received from each
// register that's been heard of. The text calls that the "latest received".
pub data Report { points: Points, highest: Points, missing: List<MissingLog> }

// All that one register is known to owe.
pub data MissingLog {
  register: Text,
  gaps: List<Run>,
  lost: List<Run>,  // the written-off versions that have no commit
  parts: List<AwaitedPart>,
  holds: Points,  // the registers that it holds back, and how far they could go without it
}

// `arrived` has the transaction's parts in other registers.
pub data AwaitedPart { id: Text, arrived: List<Place> }

pub fn of(ledger: Ledger) -> Report {
  claim ledger.is_latest(result.points)
  claim every register: Text {
    point_of(result.highest, register) == ledger.highest(register)
  }

  // Rule 6.
  claim every register: Text {
    (any log in result.missing { log.register == register })
      == (has_gap(ledger, register) or is_awaited(ledger.joints, register))
  }

  claim every log in result.missing { is_right(ledger, log) }
  claim every register: Text {
    if has_its_parts(ledger) { explains(ledger, result, register) }
  } by {
    explains_reading_point(ledger, result, register)
  }

  var awaited = awaited_parts(ledger.joints)
  highest = highest_versions(ledger, awaited.keys())
  ties = Ties.of(ledger.joints)
  var missing = List<MissingLog>()
  spec owed = awaited
  registers = highest.keys().sorted()
  prove every j in 0..registers.size {
    every i in 0..j { registers[i] != registers[j] }
  }

  for done, register in registers {
    invariant every at in done..registers.size {
      identical(awaited.get(registers[at]), owed.get(registers[at]))
    }

    invariant every log in missing {
      is_right(ledger, log)
        and (has_gap(ledger, log.register) or is_awaited(ledger.joints, log.register))
    }

    invariant every name in registers[..done] {
      if has_gap(ledger, name) or is_awaited(ledger.joints, name) {
        any log in missing { log.register == name }
      }
    }

    parts = awaited.swap_remove(register) else []
    if MissingLog.of(ledger, ties, highest, register, parts) is some(log) { missing.push(log) }
  }

  Report { points: ledger.reading_points(), highest, missing }
}

// The parts that each register owes. One that only owes written-off parts is listed with none.
fn awaited_parts(joints: Joints) -> Map<Text, List<AwaitedPart>> {
  claim every register: Text {
    has_right_parts(joints, register, result.get(register) else [])
  }

  claim every register: Text { result.has(register) or not is_awaited(joints, register) }

  var awaited = Map<Text, List<AwaitedPart>>()
  for id, joint in joints {
    invariant every register, parts in awaited {
      every part in parts { is_owed(joints, register, part) }
    }

    invariant every each, done in joints {
      _rest.has(each)
        or done.is_written_off
        or every register in done.awaited { lists(awaited, register, each) }
    }

    spec before = awaited
    for at, register in joint.awaited {
      invariant every name, parts in awaited {
        every part in parts { is_owed(joints, name, part) }
      }

      invariant joint.is_written_off
        or every name in joint.awaited[..at] { lists(awaited, name, id) }
      invariant every name: Text {
        every each: Text {
          if lists(before, name, each) { lists(awaited, name, each) }
        }
      }

      edit owed = awaited.get_or_insert(register, [])
      if not joint.is_written_off {
        owed.push(AwaitedPart { id, arrived: joint.arrived.sorted() })
      }
    }
  }

  awaited
}

spec fn lists(awaited: Map<Text, List<AwaitedPart>>, register: Str, id: Str) -> Bool {
  awaited.get(register) is some(parts) and any part in parts { part.id == id }
}

// Lists the `awaited` registers too, even if nothing has come from them.
fn highest_versions(ledger: Ledger, awaited: [Text]) -> Points {
  claim every register: Text { point_of(result, register) == ledger.highest(register) }
  claim every register in awaited { result.has(register) }

  var highest = Points()
  for register in awaited { highest[register] = 0 }
  for register, receipts in ledger.registers { highest[register] = receipts.highest() }
  highest
}

// Returns none if the register isn't known to owe anything.
fn MissingLog.of(
  ledger: Ledger,
  ties: Ties,
  highest: Points,
  register: Text,
  take parts: List<AwaitedPart>,
) -> MissingLog? {
  proved require ties.is_index_of(ledger.joints), has_right_parts(ledger.joints, register, parts)
  proved require every name: Text { point_of(highest, name) == ledger.highest(name) }

  claim (result is not none) == (has_gap(ledger, register) or is_awaited(ledger.joints, register))
  claim if result is some(log) { log.register == register and is_right(ledger, log) }

  gaps = ledger.registers.get(register)?.gaps() else []
  prove parts.is_empty()
    or (is_owed(ledger.joints, register, parts[0]) and is_awaited(ledger.joints, register))
  if gaps.is_empty() and parts.is_empty() { return none }
  parts.sort_with((a, b) => a.arrived < b.arrived)

  // Suppose that every other register's logs were complete, and see what would still be left out.
  unwanted = blocked_commits(register, gaps, parts)
  proof blocks_just_these(ledger, register, gaps, parts, unwanted)
  limit = ties.leave_out(highest, unwanted, proof_only(ledger.joints))
  proof finds_the_limit(ledger, register, highest, unwanted, limit)
  holds = lowered(highest, limit)
  proof shows_the_limit(ledger, register, highest, limit, holds)
  lost = ledger.registers.get(register)?.lost().list else []
  MissingLog { register, gaps, lost, parts, holds }
}

// The register's first missing version, and the commits that await a part from it.
fn blocked_commits(register: Text, gaps: [Run], parts: [AwaitedPart]) -> List<Place> {
  claim are_blocked(result, register, gaps, parts)

  var places = List<Place>()
  for part in parts { places.extend(part.arrived) }
  if gaps.first() is some(gap) { places.push(Place { register, version: gap.first }) }
  places
}

// The registers that `limit` reads less of than `highest` does.
fn lowered(highest: Points, limit: Points) -> Points {
  claim are_lowered(result, highest, limit)

  var points = copy limit
  points.retain((name, point) => point < point_of(highest, name))
  points
}

pub fn Report.text(self) -> Text {
  var rows: List<List<Text>> = [["register", "reading point", "latest received"]]
  for register in @highest.keys().sorted() {
    rows.push([register, "{point_of(@points, register)}", "{@highest[register]}"])
  }

  var text = unicode.format_table(rows, [:left, :right, :right])
  if @missing.is_empty() { text.add("\nNothing is held back.\n") }
  for log in @missing { text.add(log.text(@highest[log.register])) }
  text
}

fn MissingLog.text(self, highest: Point) -> Text {
  var text = "\nMissing from {@register}:\n"
  for gap in @gaps { text.add("  {gap.text()}\n") }

  // A part doesn't say which version it will have in another register.
  if not @parts.is_empty() { text.add("  {@where_parts_lie(highest)}\n") }
  for part in @parts {
    text.add("    {cut.describe_parts(part.id, part.arrived)}\n")
  }

  text + "  This holds {cut.describe(@holds)}.\n"
}

fn MissingLog.where_parts_lie(self, highest: Point) -> Text {
  if highest == 0 { return "the whole log, with its part of:" }
  var places = List<Str>()
  if not @gaps.is_empty() { places.push("in those versions") }
  if not @lost.is_empty() { places.push("in its written-off versions") }
  if places.is_empty() { return "the log after version {highest}, with its part of:" }
  "{places.join(", ")} or after version {highest}, its part of:"
}
