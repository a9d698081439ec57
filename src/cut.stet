// Finds the latest reading points at which no joint transaction is split.

// A register numbers its commits 1, 2, 3 and so on.
pub type Version = Int where it >= 1

// The last version that's read from a register, or 0 to read nothing.
pub type Point = Int where it >= 0

// A point for each register, by name. Nothing is read from a register that isn't listed.
pub type Points = Map<Text, Point>

// One commit of one register.
pub data Place { register: Text, version: Version }

pub Place is Ordered

// As in "north version 2".
pub fn Place.text(self) -> Text { "{@register} version {@version}" }

// The parts of a joint transaction that have arrived, and the registers that still owe one. Once
// it's written off, the reading points pay it no heed.
pub data Joint { arrived: List<Place>, awaited: List<Text>, is_written_off: Bool = false }

// Joint transactions by id.
pub type Joints = Map<Text, Joint>

pub fn point_of(points: Points, register: Str) -> Point {
  claim every version: Version {
    (version <= result) == includes(points, Place { register, version })
  }

  points.get(register) else 0
}

pub spec fn includes(points: Points, place: Place) -> Bool {
  points.get(place.register) is some(point) and place.version <= point
}

pub spec fn is_all_in(joint: Joint, points: Points) -> Bool {
  joint.awaited.is_empty() and every part in joint.arrived { includes(points, part) }
}

pub spec fn is_all_out(joint: Joint, points: Points) -> Bool {
  every part in joint.arrived { not includes(points, part) }
}

pub spec fn splits_none(points: Points, joints: Joints) -> Bool {
  every _, joint in joints {
    joint.is_written_off or is_all_in(joint, points) or is_all_out(joint, points)
  }
}

// The parts that have arrived are all read, or none is. Others may still be awaited.
pub spec fn keeps_together(points: Points, joint: Joint) -> Bool {
  joint.is_written_off
    or is_all_out(joint, points)
    or every part in joint.arrived { includes(points, part) }
}

pub spec fn keeps_all_together(points: Points, joints: Joints) -> Bool {
  every _, joint in joints { keeps_together(points, joint) }
}

pub spec fn is_at_or_before(early: Points, late: Points) -> Bool {
  every register, point in early { point <= point_of(late, register) }
}

// `received` says how far each register's versions have arrived or are written off, without a gap.
pub fn latest_points(received: Points, joints: Joints) -> Points {
  claim is_at_or_before(result, received)
  claim splits_none(result, joints)
  claim terminates

  // No consistent choice reads further in any register.
  claim every other: Points {
    if is_at_or_before(other, received) and splits_none(other, joints) {
      is_at_or_before(other, result)
    }
  }

  Ties.of(joints).leave_out(received, half_received(received, joints), proof_only(joints))
}

// The parts that have arrived of the transactions that aren't whole yet.
fn half_received(received: Points, joints: Joints) -> List<Place> {
  claim every _, joint in joints {
    joint.is_written_off
      or is_all_in(joint, received)
      or every part in joint.arrived { result.has(part) }
  }

  claim every other: Points {
    if is_at_or_before(other, received) and splits_none(other, joints) {
      every part in result { not includes(other, part) }
    }
  }

  var parts = List<Place>()
  for _, joint in joints {
    if not joint.is_written_off and not joint.is_whole_at(received) { parts.extend(joint.arrived) }
  }

  parts
}

pub fn Joint.is_whole_at(self, points: Points) -> Bool {
  claim result == is_all_in(self, points)

  @awaited.is_empty() and @arrived.all(part => part.version <= point_of(points, part.register))
}

// As in "north at 3, south at 0", in order of name.
pub fn describe(points: Points) -> Text {
  points.keys().sorted().map(register => "{register} at {points[register]}").join(", ")
}

// As in "move-1 (north version 2, south version 1)".
pub fn describe_parts(id: Str, parts: [Place]) -> Text {
  places = parts.map(part => part.text())
  "{id} ({places.join(", ")})"
}

// Says that `version` of some register commits together with `partner`.
data Tie { version: Version, partner: Place }

// An index of the joint transactions. It has each register's ties, in order of version.
pub type Ties { by_register: Map<Text, List<Tie>> }
  claim every _, ties in @by_register { is_in_order(ties) }

spec fn is_in_order(ties: [Tie]) -> Bool {
  every i in 0..ties.size {
    every j in i..ties.size { ties[i].version <= ties[j].version }
  }
}

spec fn has_tie(by_register: Map<Text, List<Tie>>, part: Place, partner: Place) -> Bool {
  by_register.get(part.register) is some(ties) and ties.has(Tie { version: part.version, partner })
}

spec fn ties_all_parts(by_register: Map<Text, List<Tie>>, joint: Joint) -> Bool {
  joint.is_written_off or every part in joint.arrived {
    every partner in joint.arrived { partner == part or has_tie(by_register, part, partner) }
  }
}

spec fn breaks_no_tie(points: Points, by_register: Map<Text, List<Tie>>) -> Bool {
  every register, ties in by_register {
    every tie in ties {
      if includes(points, tie.partner) { tie.version <= point_of(points, register) }
    }
  }
}

// There's a tie between every two parts of a transaction that isn't written off, and no other.
pub spec fn Ties.is_index_of(self, joints: Joints) -> Bool {
  (every _, joint in joints { ties_all_parts(@by_register, joint) }) and every points: Points {
    if keeps_all_together(points, joints) { breaks_no_tie(points, @by_register) }
  }
}

pub fn Ties.of(joints: Joints) -> Ties {
  claim result.is_index_of(joints)

  var by_register = Map<Text, List<Tie>>()
  for _, joint in joints {
    invariant every id, done in joints { _rest.has(id) or ties_all_parts(by_register, done) }
    invariant every points: Points {
      if keeps_all_together(points, joints) { breaks_no_tie(points, by_register) }
    }

    add_ties(edit by_register, joint)
  }

  for _, edit ties in by_register { ties.sort_by_int(tie => tie.version) }
  Ties { by_register }
}

fn add_ties(edit by_register: Map<Text, List<Tie>>, joint: Joint) {
  claim ties_all_parts(by_register, joint)
  claim every part: Place {
    every partner: Place {
      if has_tie(old by_register, part, partner) { has_tie(by_register, part, partner) }
    }
  }

  claim every points: Points {
    if breaks_no_tie(points, old by_register) and keeps_together(points, joint) {
      breaks_no_tie(points, by_register)
    }
  }

  if joint.is_written_off { return }
  for done, part in joint.arrived {
    invariant every i in 0..done {
      every each in joint.arrived {
        each == joint.arrived[i] or has_tie(by_register, joint.arrived[i], each)
      }
    }

    for tied, partner in joint.arrived {
      invariant every i in 0..done {
        every each in joint.arrived {
          each == joint.arrived[i] or has_tie(by_register, joint.arrived[i], each)
        }
      }

      invariant every each in joint.arrived[..tied] {
        each == part or has_tie(by_register, part, each)
      }

      if partner == part { continue }
      by_register.get_or_insert(part.register, []).push(Tie { version: part.version, partner })
    }
  }
}

// The commits that are tied to a register's versions from `first` to `last`.
fn Ties.partners(self, register: Str, first: Version, last: Version) -> List<Place> {
  require first <= last

  claim every partner in result {
    @by_register.get(register) is some(ties)
      and any tie in ties { first <= tie.version <= last and tie.partner == partner }
  }

  claim if @by_register.get(register) is some(ties) {
    every tie in ties {
      if first <= tie.version <= last { result.has(tie.partner) }
    }
  }

  ties = @by_register.get(register) else return []
  start = ties.partition_point(tie => tie.version < first)
  end = ties.partition_point(tie => tie.version <= last)
  ties[start..end].map(tie => tie.partner)
}

// Lowers `start` just enough to leave out the `unwanted` commits and everything built on them.
// Each tie is followed at most once, so a long chain of transactions takes no repeated passes.
pub fn Ties.pull_back(self, start: Points, unwanted: [Place]) -> Points {
  claim is_at_or_before(result, start)
  claim every register: Text { result.has(register) == start.has(register) }
  claim every place in unwanted { not includes(result, place) }

  // A commit that's dropped takes its partners with it.
  claim every register, ties in @by_register {
    every tie in ties {
      if point_of(result, register) < tie.version <= point_of(start, register) {
        not includes(result, tie.partner)
      }
    }
  }

  // Nothing else is dropped.
  claim every other: Points {
    if @allows(other, start, unwanted) { is_at_or_before(other, result) }
  }

  var points = copy start, to_drop = copy unwanted
  while to_drop.pop() is some(place) {
    decreases (points.values().sum(), to_drop.size)
    invariant is_at_or_before(points, start)
    invariant every register: Text { points.has(register) == start.has(register) }
    invariant every each in unwanted { not includes(points, each) or to_drop.has(each) }
    invariant every register, ties in @by_register {
      every tie in ties {
        if point_of(points, register) < tie.version <= point_of(start, register) {
          not includes(points, tie.partner) or to_drop.has(tie.partner)
        }
      }
    }

    invariant every other: Points {
      if @allows(other, start, unwanted) { @allows(other, points, to_drop) }
    }

    point = point_of(points, place.register)
    if place.version > point { continue }
    points[place.register] = place.version - 1
    to_drop.append(@partners(place.register, place.version, point))
  }

  points
}

// As `pull_back`, in terms of the transactions that the ties came from.
pub fn Ties.leave_out(self, start: Points, unwanted: [Place], joints: ProofOnly<Joints>) -> Points {
  proved require @is_index_of(joints)

  claim every register: Text { result.has(register) == start.has(register) }
  claim is_best_without(result, start, unwanted, joints)

  points = @pull_back(start, unwanted)

  // If one part of a transaction is dropped, its ties drop the others.
  prove every _, joint in joints {
    every part in joint.arrived {
      every partner in joint.arrived {
        if not joint.is_written_off and includes(start, part) and not includes(points, part) {
          not includes(points, partner)
        }
      }
    }
  }

  points
}

// The points read as much of `start` as they can without an unwanted commit or a lone part.
pub spec fn is_best_without(
  points: Points,
  start: Points,
  unwanted: [Place],
  joints: Joints,
) -> Bool {
  is_at_or_before(points, start)
    and (every place in unwanted { not includes(points, place) })
    and (every _, joint in joints {
      if every part in joint.arrived { includes(start, part) } { keeps_together(points, joint) }
    })
    and every other: Points {
      if is_at_or_before(other, start)
          and keeps_all_together(other, joints)
          and every place in unwanted { not includes(other, place) } {
        is_at_or_before(other, points)
      }
    }
}

spec fn Ties.allows(self, points: Points, limits: Points, unwanted: [Place]) -> Bool {
  is_at_or_before(points, limits)
    and breaks_no_tie(points, @by_register)
    and every place in unwanted { not includes(points, place) }
}
