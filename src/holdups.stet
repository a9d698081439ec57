// What it means for a missing log to hold something back, which is rule 6. Nothing here runs.
part of report

pub spec fn has_gap(ledger: Ledger, register: Str) -> Bool {
  received_to(ledger.registers, register) < ledger.highest(register)
}

pub spec fn waits_for(joint: Joint, register: Str) -> Bool {
  joint.awaited.has(register) and not joint.is_written_off
}

pub spec fn is_awaited(joints: Joints, register: Str) -> Bool {
  any _, joint in joints { waits_for(joint, register) }
}

// The points could be read if every other register's logs were complete.
pub spec fn is_allowed_by(ledger: Ledger, register: Str, points: Points) -> Bool {
  (every name, point in points { point <= ledger.highest(name) })
    and point_of(points, register) <= received_to(ledger.registers, register)
    and keeps_all_together(points, ledger.joints)
    and every _, joint in ledger.joints {
      if waits_for(joint, register) { is_all_out(joint, points) }
    }
}

// A register's limit is the furthest that could be read while its own logs stay as they are.
pub spec fn is_limit_of(ledger: Ledger, register: Str, points: Points) -> Bool {
  is_allowed_by(ledger, register, points) and every other: Points {
    if is_allowed_by(ledger, register, other) { is_at_or_before(other, points) }
  }
}

// `holds` has just the registers that the limit keeps below their highest version.
pub spec fn shows_limit(ledger: Ledger, holds: Points, limit: Points) -> Bool {
  every name: Text {
    holds.get(name)
      == if point_of(limit, name) < ledger.highest(name) {
        some(point_of(limit, name))
      } else {
        none
      }
  }
}

pub spec fn has_right_holds(ledger: Ledger, register: Str, holds: Points) -> Bool {
  opaque

  any limit: Points {
    is_limit_of(ledger, register, limit) and shows_limit(ledger, holds, limit)
  }
}

pub spec fn has_right_gaps(ledger: Ledger, register: Text, gaps: [Run]) -> Bool {
  every version: Version {
    is_in(version, gaps)
      == (version < ledger.highest(register)
        and ledger.fingerprint(Place { register, version }) is none
        and not ledger.is_written_off(Place { register, version }))
  }
}

pub spec fn has_right_losses(ledger: Ledger, register: Text, lost: [Run]) -> Bool {
  every version: Version {
    is_in(version, lost) == ledger.is_lost(Place { register, version })
  }
}

pub spec fn is_owed(joints: Joints, register: Str, part: AwaitedPart) -> Bool {
  joints.get(part.id) is some(joint)
    and waits_for(joint, register)
    and (every place in joint.arrived { part.arrived.has(place) })
    and every place in part.arrived { joint.arrived.has(place) }
}

pub spec fn has_right_parts(joints: Joints, register: Str, parts: [AwaitedPart]) -> Bool {
  (every part in parts { is_owed(joints, register, part) }) and every id, joint in joints {
    if waits_for(joint, register) {
      any part in parts { part.id == id }
    }
  }
}

// All that the report says of one register is true and complete, and it holds something back.
pub spec fn is_right(ledger: Ledger, log: MissingLog) -> Bool {
  opaque

  has_right_gaps(ledger, log.register, log.gaps)
    and has_right_losses(ledger, log.register, log.lost)
    and has_right_parts(ledger.joints, log.register, log.parts)
    and (not has_its_parts(ledger)
      or (has_right_holds(ledger, log.register, log.holds) and not log.holds.is_empty()))
}

// Nothing is held back unexplained, and no log is blamed for more than is really held back: each
// reading point is the lowest of the holds on its register, or else its highest version.
pub spec fn explains(ledger: Ledger, report: Report, register: Text) -> Bool {
  reading_point = point_of(report.points, register)
  (every log in report.missing {
    log.holds.get(register) is not some(point) or reading_point <= point
  })
    and (reading_point == ledger.highest(register)
      or any log in report.missing { log.holds.get(register) == reading_point })
}

// Each transaction has a part, and the ledger has a receipt for each.
pub spec fn has_its_parts(ledger: Ledger) -> Bool {
  every _, joint in ledger.joints {
    not joint.arrived.is_empty()
      and every part in joint.arrived { ledger.fingerprint(part) is not none }
  }
}

pub proof fn accepted_parts_have_receipts(ledger: Ledger, accepted: Accepted) {
  require rules.stands_for(ledger, accepted)

  claim has_its_parts(ledger)
}
