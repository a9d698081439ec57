part of report

spec fn are_blocked(places: [Place], register: Text, gaps: [Gap], parts: [AwaitedPart]) -> Bool {
  (gaps.first() is not some(gap) or places.has(Place { register, version: gap.first }))
    and (every part in parts {
      every place in part.arrived { places.has(place) }
    })
    and every place in places {
      (place.register == register and gaps.first()?.first == place.version)
        or any part in parts { part.arrived.has(place) }
    }
}

spec fn are_lowered(holds: Points, latest: Points, limit: Points) -> Bool {
  every name: Text {
    holds.get(name)
      == if point_of(limit, name) < point_of(latest, name) { limit.get(name) } else { none }
  }
}

spec fn leaves_out(points: Points, places: [Place]) -> Bool {
  every place in places { not includes(points, place) }
}

spec fn is_up_to_highest(ledger: Ledger, points: Points) -> Bool {
  every name, point in points { point <= highest(ledger, name) }
}

spec fn blocks(ledger: Ledger, register: Str, unwanted: [Place]) -> Bool {
  opaque

  every points: Points {
    if is_up_to_highest(ledger, points) and keeps_all_together(points, ledger.joints) {
      is_allowed_by(ledger, register, points) == leaves_out(points, unwanted)
    }
  }
}

proof fn blocks_just_these(
  ledger: Ledger,
  register: Text,
  gaps: [Gap],
  parts: [AwaitedPart],
  unwanted: [Place],
) {
  require are_blocked(unwanted, register, gaps, parts),
    has_right_parts(ledger.joints, register, parts)
  require gaps.first()?.first
    == if has_gap(ledger, register) {
      some(unbroken_to(ledger.registers, register) + 1)
    } else {
      none
    }

  claim blocks(ledger, register, unwanted)

  prove every id, joint in ledger.joints {
    if joint.awaited.has(register) {
      every place in joint.arrived { unwanted.has(place) }
    }
  } by {
    if parts.first_where(part => part.id == id) is some(part) {
      prove is_owed(ledger.joints, register, part)
        and every place in joint.arrived { part.arrived.has(place) }
    }
  }

  prove every points: Points {
    if is_allowed_by(ledger, register, points) { leaves_out(points, unwanted) }
  } by {
    prove every part in parts { leaves_out(points, part.arrived) } by {
      prove is_all_out(ledger.joints[part.id], points)
    }
  }
}

proof fn finds_the_limit(
  ledger: Ledger,
  register: Str,
  latest: Points,
  unwanted: [Place],
  limit: Points,
) {
  require blocks(ledger, register, unwanted),
    every name: Text { point_of(latest, name) == highest(ledger, name) }
  require cut.is_best_without(limit, latest, unwanted, ledger.joints)

  claim if has_its_parts(ledger) { is_limit_of(ledger, register, limit) }

  if has_its_parts(ledger) {
    prove every _, joint in ledger.joints {
      every part in joint.arrived { includes(latest, part) }
    }

    prove is_up_to_highest(ledger, limit)
      and keeps_all_together(limit, ledger.joints)
      and leaves_out(limit, unwanted)
    prove is_allowed_by(ledger, register, limit)
    prove every other: Points {
      if is_allowed_by(ledger, register, other) { is_at_or_before(other, limit) }
    } by {
      prove is_up_to_highest(ledger, other)
        and is_at_or_before(other, latest)
        and leaves_out(other, unwanted)
    }
  }
}

proof fn shows_the_limit(
  ledger: Ledger,
  register: Str,
  latest: Points,
  limit: Points,
  holds: Points,
) {
  require every name: Text {
    point_of(latest, name) == highest(ledger, name) and limit.has(name) == latest.has(name)
  }

  require are_lowered(holds, latest, limit),
    has_gap(ledger, register) or is_awaited(ledger.joints, register)

  claim if has_its_parts(ledger) and is_limit_of(ledger, register, limit) {
    has_right_holds(ledger, register, holds) and not holds.is_empty()
  }

  prove shows_limit(ledger, holds, limit)

  if has_its_parts(ledger) and is_limit_of(ledger, register, limit) {
    prove if has_gap(ledger, register) { holds.has(register) }
    prove every _, joint in ledger.joints {
      if joint.awaited.has(register) { holds.has(joint.arrived[0].register) }
    } by {
      prove not includes(limit, joint.arrived[0])
        and joint.arrived[0].version <= highest(ledger, joint.arrived[0].register)
    }
  }
}
