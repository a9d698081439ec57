part of report

spec fn are_blocked(places: [Place], register: Text, gaps: [Run], parts: [AwaitedPart]) -> Bool {
  (gaps.first() is not some(gap) or places.has(Place { register, version: gap.first }))
    and (every part in parts {
      every place in part.arrived { places.has(place) }
    })
    and every place in places {
      (place.register == register and gaps.first()?.first == place.version)
        or any part in parts { part.arrived.has(place) }
    }
}

spec fn are_lowered(holds: Points, highest: Points, limit: Points) -> Bool {
  every name: Text {
    holds.get(name)
      == if point_of(limit, name) < point_of(highest, name) { limit.get(name) } else { none }
  }
}

spec fn leaves_out(points: Points, places: [Place]) -> Bool {
  every place in places { not includes(points, place) }
}

spec fn is_up_to_highest(ledger: Ledger, points: Points) -> Bool {
  every name, point in points { point <= ledger.highest(name) }
}

spec fn blocks(ledger: Ledger, register: Str, unwanted: [Place]) -> Bool {
  opaque

  every points: Points {
    if is_up_to_highest(ledger, points) and keeps_all_together(points, ledger.joints) {
      is_allowed_by(ledger, register, points) == leaves_out(points, unwanted)
    }
  }
}

proof fn blocks_just_these(
  ledger: Ledger,
  register: Text,
  gaps: [Run],
  parts: [AwaitedPart],
  unwanted: [Place],
) {
  require are_blocked(unwanted, register, gaps, parts),
    has_right_parts(ledger.joints, register, parts)
  require gaps.first()?.first
    == if has_gap(ledger, register) {
      some(received_to(ledger.registers, register) + 1)
    } else {
      none
    }

  claim blocks(ledger, register, unwanted)
}

proof fn finds_the_limit(
  ledger: Ledger,
  register: Str,
  highest: Points,
  unwanted: [Place],
  limit: Points,
) {
  require blocks(ledger, register, unwanted),
    every name: Text { point_of(highest, name) == ledger.highest(name) }
  require cut.is_best_without(limit, highest, unwanted, ledger.joints)

  claim if has_its_parts(ledger) { is_limit_of(ledger, register, limit) }
}

proof fn shows_the_limit(
  ledger: Ledger,
  register: Str,
  highest: Points,
  limit: Points,
  holds: Points,
) {
  require every name: Text {
    point_of(highest, name) == ledger.highest(name) and limit.has(name) == highest.has(name)
  }

  require are_lowered(holds, highest, limit),
    has_gap(ledger, register) or is_awaited(ledger.joints, register)

  claim if has_its_parts(ledger) and is_limit_of(ledger, register, limit) {
    has_right_holds(ledger, register, holds) and not holds.is_empty()
  }

  prove shows_limit(ledger, holds, limit)

  if has_its_parts(ledger) and is_limit_of(ledger, register, limit) {
    prove every _, joint in ledger.joints {
      if waits_for(joint, register) { holds.has(joint.arrived[0].register) }
    }
  }
}

proof fn hold_is_real(ledger: Ledger, blamed: Str, holds: Points, points: Points, register: Text) {
  require has_right_holds(ledger, blamed, holds), ledger.is_consistent(points)

  claim if holds.get(register) is some(point) { point_of(points, register) <= point }

  prove is_allowed_by(ledger, blamed, points)
}

// Each of the logs allows the points, and no register is read less than one of them says.
spec fn meets_holds(ledger: Ledger, logs: [MissingLog], points: Points) -> Bool {
  is_up_to_highest(ledger, points)
    and keeps_all_together(points, ledger.joints)
    and (every log in logs { is_allowed_by(ledger, log.register, points) })
    and every name: Text {
      point_of(points, name) == ledger.highest(name)
        or any log in logs { log.holds.get(name) == point_of(points, name) }
    }
}

proof fn allowed_is_consistent(ledger: Ledger, logs: [MissingLog], points: Points) {
  require meets_holds(ledger, logs, points)
  require every name: Text {
    if has_gap(ledger, name) or is_awaited(ledger.joints, name) {
      any log in logs { log.register == name }
    }
  }

  claim ledger.is_consistent(points)

  prove every _, joint in ledger.joints {
    joint.is_written_off or joint.awaited.is_empty() or is_all_out(joint, points)
  } by {
    if not joint.is_written_off and joint.awaited.first() is some(name) {
      prove is_awaited(ledger.joints, name) and is_allowed_by(ledger, name, points)
    }
  }
}

// Only proofs call this. A spec function couldn't edit the Map in place.
fn lowest(a: Points, b: Points) -> Points {
  claim every name: Text {
    point_of(result, name) == min(point_of(a, name), point_of(b, name))
  }

  var points = copy a
  for name, edit point in points { point = min(point, point_of(b, name)) }
  points
}

proof fn meets_one_more(
  ledger: Ledger,
  logs: [MissingLog],
  log: MissingLog,
  points: Points,
  limit: Points,
) {
  require meets_holds(ledger, logs, points),
    is_allowed_by(ledger, log.register, limit),
    shows_limit(ledger, log.holds, limit)

  claim meets_holds(ledger, logs + [log], lowest(points, limit))

  both = lowest(points, limit)
  prove every place: Place {
    includes(both, place) == (includes(points, place) and includes(limit, place))
  }

  prove is_up_to_highest(ledger, both)
  prove keeps_all_together(both, ledger.joints)
}

proof fn all_holds_can_be_met(ledger: Ledger, logs: [MissingLog], highest: Points) {
  require has_its_parts(ledger), every log in logs { is_right(ledger, log) }
  require every name: Text { point_of(highest, name) == ledger.highest(name) }

  claim any points: Points { meets_holds(ledger, logs, points) }

  if logs.last() is some(log) {
    earlier = logs[..logs.size - 1]
    all_holds_can_be_met(ledger, earlier, highest)
    prove has_right_holds(ledger, log.register, log.holds)
    prove identical(logs, earlier + [log])
    prove every points: Points {
      every limit: Points {
        if meets_holds(ledger, earlier, points)
            and is_limit_of(ledger, log.register, limit)
            and shows_limit(ledger, log.holds, limit) {
          any both: Points { meets_holds(ledger, logs, both) }
        }
      }
    } by {
      meets_one_more(ledger, earlier, log, points, limit)
    }
  }
}

proof fn explains_reading_point(ledger: Ledger, report: Report, register: Text) {
  require has_its_parts(ledger), ledger.is_latest(report.points)
  require every log in report.missing { is_right(ledger, log) }
  require every name: Text { point_of(report.highest, name) == ledger.highest(name) }
  require every name: Text {
    if has_gap(ledger, name) or is_awaited(ledger.joints, name) {
      any log in report.missing { log.register == name }
    }
  }

  claim explains(ledger, report, register)

  prove every log in report.missing {
    if log.holds.get(register) is some(point) { point_of(report.points, register) <= point }
  } by {
    hold_is_real(ledger, log.register, log.holds, report.points, register)
  }

  all_holds_can_be_met(ledger, report.missing, report.highest)
  prove every points: Points {
    if meets_holds(ledger, report.missing, points) {
      point_of(points, register) <= point_of(report.points, register)
    }
  } by {
    allowed_is_consistent(ledger, report.missing, points)
  }

  prove point_of(report.points, register) <= ledger.highest(register)
}
