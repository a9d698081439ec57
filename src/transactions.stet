// The bookkeeping of a ledger's joint transactions: which parts have arrived, which are awaited,
// and which transactions are left out of the totals.
import ./conflicts { Conflict }
import ./cut { Joint, Joints, Place, Points, splits_none }
import ./logs { JointMark }

// A part `is_late` if its version was written off. A reading point may have passed it, so its
// transaction has to be written off too.
pub fn add_part(edit joints: Joints, mark: JointMark, place: Place, is_late: Bool) {
  proved require mark.registers.has(place.register)

  claim fails
    == ((old joints).get(mark.id) is some(joint) and not has_room_for(joint, mark, place.register))
  claim if fails {
    identical(joints, old joints)
  } else {
    has_added_part(old joints, joints, mark, place, is_late)
  }

  claim every points: Points {
    if splits_none(points, old joints) and (is_late or not cut.includes(points, place)) {
      splits_none(points, joints)
    }
  }

  if joints.get(mark.id) is some(known) { check_agrees(known, mark, place) }

  edit joint =
    joints.get_or_insert_by(mark.id, () => Joint { arrived: [], awaited: copy mark.registers })
  joint.awaited.retain(register => register != place.register)
  joint.arrived.push(place)
  if is_late { joint.is_written_off = true }
}

fn check_agrees(joint: Joint, mark: JointMark, place: Place) {
  claim succeeds == has_room_for(joint, mark, place.register)

  registers = joint.arrived.map(part => part.register) + joint.awaited
  if Set.of(registers) != Set.of<Text>(mark.registers) {
    fail Conflict.other_registers(mark.id, registers.sorted())
  }

  if joint.arrived.first_where(part => part.register == place.register) is some(first) {
    fail Conflict.second_part(mark.id, first)
  }
}

// The transaction has its earlier parts and this one, and awaits the rest. No other has changed.
pub spec fn has_added_part(
  was: Joints,
  now: Joints,
  mark: JointMark,
  place: Place,
  is_late: Bool,
) -> Bool {
  (was.get(mark.id) is not some(known) or has_room_for(known, mark, place.register))
    and now.get(mark.id) is some(joint)
    and joint.arrived == (was.get(mark.id)?.arrived else []) + [place]
    and is_between(joint, mark.registers)
    and joint.is_written_off == (is_late or is_joint_written_off(was, mark.id))
    and (every register in joint.awaited {
      register != place.register
        and (was.get(mark.id) is not some(earlier) or earlier.awaited.has(register))
    })
    and every id: Text { id == mark.id or identical(now.get(id), was.get(id)) }
}

// The transaction is between the registers that the mark names, and has no part from this one yet.
pub spec fn has_room_for(joint: Joint, mark: JointMark, register: Str) -> Bool {
  is_between(joint, mark.registers) and not has_part_from(joint, register)
}

pub spec fn is_between(joint: Joint, registers: [Text]) -> Bool {
  every register: Text {
    registers.has(register) == (joint.awaited.has(register) or has_part_from(joint, register))
  }
}

pub spec fn has_part_from(joint: Joint, register: Str) -> Bool {
  any part in joint.arrived { part.register == register }
}

pub spec fn is_joint_written_off(joints: Joints, id: Str) -> Bool {
  joints.get(id) is some(joint) and joint.is_written_off
}

pub fn remove_part(edit joints: Joints, place: Place) {
  claim has_removed_part(old joints, joints, place)

  ids: List<Text> =
    joints.filter_map((id, joint) => if joint.arrived.has(place) { id } else { none })
  prove every id: Text {
    ids.has(id) == (joints.get(id) is some(known) and known.arrived.has(place))
  }

  prove every j in 0..ids.size {
    every i in 0..j { ids[i] != ids[j] }
  }

  for done, id in ids {
    invariant every each: Text {
      if ids[..done].has(each) {
        (old joints).get(each) is some(known) and has_lost_part(known, joints.get(each), place)
      } else {
        identical(joints.get(each), (old joints).get(each))
      }
    }

    edit joint = joints[id]
    joint.arrived.retain(part => part != place)
    joint.awaited.push(place.register)
    if joint.arrived.is_empty() { joints.swap_remove(id) }
  }
}

// The transaction that had this part awaits it again, or is forgotten if it has no other.
pub spec fn has_removed_part(was: Joints, now: Joints, place: Place) -> Bool {
  every id: Text {
    if was.get(id) is some(known) and known.arrived.has(place) {
      has_lost_part(known, now.get(id), place)
    } else {
      identical(now.get(id), was.get(id))
    }
  }
}

pub spec fn has_lost_part(was: Joint, now: Joint?, place: Place) -> Bool {
  left = was.arrived.filter(part => part != place)
  joint = now else return left.is_empty()
  not left.is_empty()
    and joint.arrived == left
    and joint.awaited == was.awaited + [place.register]
    and joint.is_written_off == was.is_written_off
}

pub fn uncounted_joints(joints: Joints, points: Points) -> Map<Text, List<Place>> {
  claim lists_uncounted(result, joints, points)

  var listed = Map<Text, List<Place>>()
  for id, joint in joints {
    invariant every each, parts in listed {
      joints.get(each) is some(done)
        and is_uncounted(done, points)
        and every part: Place { parts.has(part) == done.arrived.has(part) }
    }

    invariant every each, done in joints {
      if is_uncounted(done, points) { _rest.has(each) or listed.has(each) }
    }

    if is_loss(joint, points) { listed[id] = joint.arrived.sorted() }
  }

  listed
}

pub fn is_uncounted_part(joints: Joints, place: Place, points: Points) -> Bool {
  claim result
    == any _, joint in joints { joint.arrived.has(place) and is_uncounted(joint, points) }

  joints.any((_, joint) => is_loss(joint, points) and joint.arrived.has(place))
}

// A written-off transaction is among the losses until all its parts are read.
fn is_loss(joint: Joint, points: Points) -> Bool {
  claim result == is_uncounted(joint, points)

  joint.is_written_off and not joint.is_whole_at(points)
}

pub spec fn is_uncounted(joint: Joint, points: Points) -> Bool {
  joint.is_written_off and not cut.is_all_in(joint, points)
}

pub spec fn lists_uncounted(
  listed: Map<Text, List<Place>>,
  joints: Joints,
  points: Points,
) -> Bool {
  every id: Text {
    if joints.get(id) is some(joint) and is_uncounted(joint, points) {
      listed.get(id) is some(parts)
        and every part: Place { parts.has(part) == joint.arrived.has(part) }
    } else {
      not listed.has(id)
    }
  }
}
