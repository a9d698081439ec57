// Says where each register is read, and which missing logs are holding it back.
import unicode
import ./cut { Place, Point, Points, Ties, point_of }
import ./ledger { Ledger }
import ./receipts { Gap }

// `latest` has the highest version that has arrived from each register that's been heard of.
pub data Report { reading: Points, latest: Points, missing: List<MissingLog> }

// All that one register is known to owe.
pub data MissingLog {
  register: Text,
  gaps: List<Gap>,
  parts: List<AwaitedPart>,
  holds: Points,  // the registers that it holds back, and how far they could go without it
}

// `arrived` has the transaction's parts in other registers.
pub data AwaitedPart { id: Text, arrived: List<Place> }

pub fn of(ledger: Ledger) -> Report {
  var latest = Points()
  for register, receipts in ledger.registers { latest[register] = receipts.latest() }

  var awaited = Map<Text, List<AwaitedPart>>()
  for id, joint in ledger.joints {
    for register in joint.awaited {
      awaited.get_or_insert(register, []).push(AwaitedPart { id, arrived: joint.arrived.sorted() })
      _ = latest.get_or_insert(register, 0)
    }
  }

  ties = Ties.of(ledger.joints)
  var missing = List<MissingLog>()
  for register in latest.keys().sorted() {
    gaps = ledger.registers.get(register)?.gaps() else []
    var parts = awaited.swap_remove(register) else []
    if gaps.is_empty() and parts.is_empty() { continue }
    parts.sort_with((a, b) => a.arrived < b.arrived)

    // Suppose that every other register's logs were complete, and see what would still be left out.
    var unwanted = parts.flat_map(part => copy part.arrived)
    if gaps.first() is some(gap) { unwanted.push(Place { register, version: gap.first }) }
    var holds = ties.pull_back(latest, unwanted)
    holds.retain((name, point) => point < latest[name])
    missing.push(MissingLog { register, gaps, parts, holds })
  }

  Report { reading: ledger.reading_points(), latest, missing }
}

pub fn Report.text(self) -> Text {
  var rows: List<List<Text>> = [["register", "reading point", "latest received"]]
  for register in @latest.keys().sorted() {
    rows.push([register, "{point_of(@reading, register)}", "{@latest[register]}"])
  }

  var text = unicode.format_table(rows, [:left, :right, :right])
  if @missing.is_empty() { text.add("\nNothing is held back.\n") }
  for log in @missing { text.add(log.text(@latest[log.register])) }
  text
}

fn MissingLog.text(self, latest: Point) -> Text {
  var text = "\nMissing from {@register}:\n"
  for gap in @gaps {
    text.add(
      if gap.first == gap.last {
        "  version {gap.first}\n"
      } else {
        "  versions {gap.first} to {gap.last}\n"
      }
    )
  }

  // A part doesn't say which version it will have in another register.
  if not @parts.is_empty() { text.add("  {where_parts_lie(@gaps, latest)}\n") }
  for part in @parts {
    places = part.arrived.map(place => "{place.register} version {place.version}")
    text.add("    {part.id} ({places.join(", ")})\n")
  }

  text + "  This holds {cut.describe(@holds)}.\n"
}

fn where_parts_lie(gaps: [Gap], latest: Point) -> Text {
  if latest == 0 { return "the whole log, with its part of:" }
  if gaps.is_empty() { return "the log after version {latest}, with its part of:" }
  "in those versions or after version {latest}, its part of:"
}
