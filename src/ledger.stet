// All that a store knows, and the rules by which it changes. Nothing here touches a file.
import bytes { Bytes }
import ./accounts {
  Account, Balances, Histories, has_added, has_removed_changes, kg_of, reads_the_same,
}
import ./conflicts { Conflict }
import ./cut { Joint, Joints, Place, Point, Points, is_at_or_before, point_of, splits_none }
import ./history
import ./logs { Commit }
import ./reading { Losses, Reading, counts, covers, is_lost_version }
import ./receipts { Receipts }
import ./renamings { Renamings, has_renamed }
import ./runs { Run, Runs }
import ./transactions {
  has_added_part, has_removed_part, has_room_for, is_joint_written_off, is_uncounted_part,
  lists_uncounted, uncounted_joints,
}

pub type Ledger {
  pub readonly registers: Map<Text, Receipts> = Map(),
  pub readonly joints: Joints = Map(),
  pub readonly histories: Histories = Map(),
  pub readonly snapshots: Map<Text, Reading> = Map(),  // in the order that they were published
  pub readonly renamings: Renamings = Renamings.new(),
}
  claim every _, pinned in @snapshots { are_received(pinned.points, @registers) }

  // Whatever happens, a published snapshot keeps its points and its weights, and stays consistent.
  claim every method { keeps_snapshots(old self, self) }

pub spec fn keeps_snapshots(was: Ledger, now: Ledger) -> Bool {
  every name, pinned in was.snapshots {
    now.has_snapshot(name, pinned)
      and (not was.has_commits_of(pinned)
        or (now.has_commits_of(pinned) and reads_the_same(pinned, was.histories, now.histories)))
      and (splits_none(pinned.points, now.joints) or not splits_none(pinned.points, was.joints))
  }
}

// Each version that the reading counts has its commit. That's true of whatever is published.
pub spec fn Ledger.has_commits_of(self, reading: Reading) -> Bool {
  every place: Place {
    if counts(reading, place) { @fingerprint(place) is not none }
  }
}

pub spec fn Ledger.has_snapshot(self, name: Str, reading: Reading) -> Bool {
  @snapshots.get(name) is some(pinned) and identical(pinned, reading)
}

pub Ledger is Bytes { is_saved = true }

pub fn Ledger.new() -> Ledger { Ledger {} }

// A version is received if it has arrived or is written off. This is the last one before a gap.
pub fn received_to(registers: Map<Text, Receipts>, register: Str) -> Point {
  if registers.get(register) is some(receipts) { receipts.received_to() } else { 0 }
}

// Every version that the points read is received.
pub fn are_received(points: Points, registers: Map<Text, Receipts>) -> Bool {
  every register, point in points { point <= received_to(registers, register) }
}

// The points skip no version and split no joint transaction, except for those written off.
pub spec fn Ledger.is_consistent(self, points: Points) -> Bool {
  are_received(points, @registers) and splits_none(points, @joints)
}

// How far each register's versions have arrived or are written off, without a gap.
pub fn Ledger.received(self) -> Points {
  claim every register: Text {
    point_of(result, register) == received_to(@registers, register)
  }

  var points = Points()
  for register, receipts in @registers { points[register] = receipts.received_to() }
  points
}

pub spec fn Ledger.is_current_or_later(self, points: Points) -> Bool {
  every other: Points {
    if @is_consistent(other) { is_at_or_before(other, points) }
  }
}

pub spec fn Ledger.is_latest(self, points: Points) -> Bool {
  @is_consistent(points) and @is_current_or_later(points)
}

pub fn Ledger.reading_points(self) -> Points {
  claim @is_latest(result)

  cut.latest_points(@received(), @joints)
}

// The reading has the latest points and names, and its losses are just what's written off and not
// counted.
pub spec fn Ledger.is_current(self, reading: Reading) -> Bool {
  @is_latest(reading.points)
    and identical(reading.renamings, @renamings)
    and lists_uncounted(reading.losses.joints, @joints, reading.points)
    and every place: Place { is_lost_version(reading.losses, place) == @is_lost(place) }
}

pub spec fn Ledger.is_lost(self, place: Place) -> Bool {
  @is_written_off(place) and @fingerprint(place) is none
}

pub fn Ledger.reading(self) -> Reading {
  claim @is_current(result)

  points = @reading_points()
  losses = Losses { versions: @lost_versions(), joints: uncounted_joints(@joints, points) }
  Reading { points, losses, renamings: @renamings }
}

fn Ledger.lost_versions(self) -> Map<Text, Runs> {
  claim every place: Place {
    is_lost_version(Losses { versions: result }, place) == @is_lost(place)
  }

  claim every _, lost in result { not lost.list.is_empty() }

  var by_register = Map<Text, Runs>()
  for register, receipts in @registers {
    invariant every place: Place {
      is_lost_version(Losses { versions: by_register }, place)
        == (@is_lost(place) and not _rest.has(place.register))
    }

    lost = receipts.lost()
    if not lost.list.is_empty() { by_register[register] = lost }
  }

  by_register
}

pub data NoSnapshot { name: Text }

// A snapshot's reading, or else the current one.
pub fn Ledger.reading_of(self, snapshot: Text?) -> Reading {
  claim if snapshot is not some(name) {
    succeeds and identical(result, @reading())
  } else {
    succeeds == @snapshots.has(name) and (fails or @has_snapshot(name, result))
  }

  name = snapshot else return @reading()
  @snapshots.get(name) else fail NoSnapshot { name }
}

pub fn Ledger.balances(self, reading: Reading) -> Balances {
  claim every account: Account {
    (result.get(account) else 0) == kg_of(@histories, account, reading)
  }

  claim every _, kg in result { kg != 0 }

  counted = reading.counted()
  var balances = Balances()
  for account, entries in @histories {
    versions = counted.get(account.register) else continue
    kg = history.read(entries, versions)
    if kg != 0 { balances[account] = kg }
  }

  balances
}

pub type NameTaken = other_points | other_losses

// Pins the current reading under a name. Returns false if that name already has its points and
// losses, so that it's safe to publish again after a crash.
pub fn Ledger.publish(edit self, name: Str) -> Bool {
  claim if (old @snapshots).get(name) is some(pinned) {
    succeeds
        == ((old self).is_latest(pinned.points) and pinned.losses == (old self).reading().losses)
      and identical(self, old self)
      and (fails or not result)
  } else {
    succeeds and result
  }

  claim if succeeds {
    @snapshots.get(name) is some(pinned) and @is_latest(pinned.points)
  }

  claim if succeeds and result {
    has_pinned(old self, self, name, @snapshots[name]) and (old self).is_current(@snapshots[name])
  }

  current = @reading()
  if @snapshots.get(name) is some(pinned) {
    if not is_same(pinned.points, current.points) { fail NameTaken.other_points }
    if pinned.losses != current.losses { fail NameTaken.other_losses }
    return false
  }

  @snapshots[name] = current
  true
}

fn is_same(a: Points, b: Points) -> Bool {
  a.all((register, point) => point == point_of(b, register))
    and b.all((register, point) => point == point_of(a, register))
}

// Restores a snapshot that `publish` made in an earlier run.
pub fn Ledger.pin(edit self, name: Str, reading: Reading) {
  require not @snapshots.has(name), are_received(reading.points, @registers)

  claim has_pinned(old self, self, name, reading)

  @snapshots[name] = reading
}

// The snapshot comes after the earlier ones, and nothing else is different.
pub spec fn has_pinned(was: Ledger, now: Ledger, name: Str, reading: Reading) -> Bool {
  identical(now, Ledger { ..was, snapshots: now.snapshots })
    and now.has_snapshot(name, reading)
    and now.snapshots.keys() == was.snapshots.keys() + [name]
    and every other, pinned in was.snapshots { now.has_snapshot(other, pinned) }
}

// Returns false for a repeat of a commit that has already arrived, which changes nothing.
pub fn Ledger.add(edit self, commit: Commit) -> Bool {
  claim fails == (old self).is_contradicted_by(commit)

  // A version counts exactly once, the first time that it's accepted.
  claim if succeeds { result == ((old self).fingerprint(place_of(commit)) is none) }
  claim if succeeds and result {
    has_accepted(old self, self, commit)
  } else {
    identical(self, old self)
  }

  place = Place { register: commit.register, version: commit.version }
  fingerprint = commit.fingerprint()
  if @fingerprint(place) is some(known) {
    if known != fingerprint { fail Conflict.other_contents(place) }
    return false
  }

  if commit.joint is some(mark) {
    transactions.add_part(edit @joints, mark, place, @is_written_off(place))
  }

  @registers.get_or_insert(commit.register, Receipts.new()).add(commit.version, fingerprint)
  accounts.add_changes(edit @histories, commit)
  true
}

pub spec fn place_of(commit: Commit) -> Place {
  Place { register: commit.register, version: commit.version }
}

// The ledger has gained the commit's receipt, weights and joint part, and nothing else.
pub spec fn has_accepted(was: Ledger, now: Ledger, commit: Commit) -> Bool {
  place = place_of(commit)
  was.fingerprint(place) is none
    and now.fingerprint(place) == commit.fingerprint()
    and (every other: Place {
      other == place or now.fingerprint(other) == was.fingerprint(other)
    })
    and has_same_write_offs(was, now)
    and has_added(was.histories, now.histories, commit, commit.changes)
    and identical(now.snapshots, was.snapshots)
    and identical(now.renamings, was.renamings)
    // So a reading point never moves back.
    and (every points: Points {
      if was.is_consistent(points) { now.is_consistent(points) }
    })
    and if commit.joint is some(mark) {
      has_added_part(was.joints, now.joints, mark, place, was.is_written_off(place))
    } else {
      identical(now.joints, was.joints)
    }
}

pub spec fn has_same_write_offs(was: Ledger, now: Ledger) -> Bool {
  every place: Place { now.is_written_off(place) == was.is_written_off(place) }
}

// The only reasons to refuse a commit.
pub spec fn Ledger.is_contradicted_by(self, commit: Commit) -> Bool {
  if @fingerprint(place_of(commit)) is some(known) {
    known != commit.fingerprint()
  } else {
    commit.joint is some(mark)
      and @joints.get(mark.id) is some(joint)
      and not has_room_for(joint, mark, commit.register)
  }
}

pub fn Ledger.fingerprint(self, place: Place) -> u64? {
  receipts = try @registers.get(place.register)
  receipts.fingerprint(place.version)
}

pub fn Ledger.is_written_off(self, place: Place) -> Bool {
  @registers.get(place.register) is some(receipts) and receipts.is_written_off(place.version)
}

pub data AlreadyRead {}

// Takes out a commit that no answer relies on. Returns false if there's no such commit, so that
// it's safe to withdraw again after a crash.
pub fn Ledger.withdraw(edit self, place: Place) -> Bool {
  claim succeeds == (old self).may_withdraw(place)
  claim if succeeds { result == ((old self).fingerprint(place) is not none) }
  claim if succeeds and result {
    has_removed(old self, self, place)
  } else {
    identical(self, old self)
  }

  if @fingerprint(place) is none { return false }
  if @relies_on(place) { fail AlreadyRead {} }

  // allow(slow-guard): it loops over the snapshots and transactions, once for each withdrawal
  @remove(place)
  true
}

// Without the commit at this place, a reading point would move back or the totals would lose it.
fn Ledger.relies_on(self, place: Place) -> Bool {
  claim if @fingerprint(place) is not none { result == not @may_withdraw(place) }

  points = @reading_points()
  is_read = place.version <= point_of(points, place.register)

  // A reading point passes a written-off version with or without its commit.
  if @is_written_off(place) {
    is_read and not is_uncounted_part(@joints, place, points)
  } else {
    is_read
  }
}

// The version is beyond its register's reading point, or is written off and counts for nothing.
pub spec fn Ledger.may_withdraw(self, place: Place) -> Bool {
  every points: Points {
    if @is_consistent(points) and cut.includes(points, place) {
      @is_lost(place) or (@is_written_off(place) and is_uncounted_part(@joints, place, points))
    }
  }
}

// Repeats what `withdraw` did in an earlier run, without searching for the reading points again.
pub fn Ledger.remove(edit self, place: Place) {
  require @fingerprint(place) is not none
  require @snapshots_keep_totals_without(place)
  require @snapshots_stay_consistent_without(place)

  claim has_removed(old self, self, place)

  transactions.remove_part(edit @joints, place)
  edit receipts = @registers[place.register]
  receipts.remove(place.version)
  if receipts.is_empty() { @registers.swap_remove(place.register) }
  accounts.remove_changes(edit @histories, place)
}

fn Ledger.snapshots_keep_totals_without(self, place: Place) -> Bool {
  @snapshots.all((_, pinned) => pinned.leaves_out(place))
}

// A snapshot that reads the commit mustn't be left with a gap or a split transaction.
fn Ledger.snapshots_stay_consistent_without(self, place: Place) -> Bool {
  is_read = @snapshots.any((_, pinned) => place.version <= point_of(pinned.points, place.register))
  if not is_read { return true }
  @is_written_off(place)
    and @joints.all((_, joint) => joint.is_written_off or not joint.arrived.has(place))
}

// The ledger has lost the commit's receipt, weights and joint part, and nothing else.
pub spec fn has_removed(was: Ledger, now: Ledger, place: Place) -> Bool {
  was.fingerprint(place) is not none
    and now.fingerprint(place) is none
    and (every other: Place {
      other == place or now.fingerprint(other) == was.fingerprint(other)
    })
    and has_same_write_offs(was, now)
    // A register is forgotten with its last commit, unless it has a written-off version.
    and (now.registers.get(place.register) is not some(receipts) or receipts.highest() > 0)
    and has_removed_changes(was.histories, now.histories, place)
    and has_removed_part(was.joints, now.joints, place)
    and identical(now.snapshots, was.snapshots)
    and identical(now.renamings, was.renamings)
    // So a reading point that's short of the commit doesn't move.
    and every points: Points {
      if not cut.includes(points, place) {
        now.is_consistent(points) == was.is_consistent(points)
      } else {
        was.is_written_off(place) or not now.is_consistent(points)
      }
    }
}

pub data BeyondHighest { highest: Point }

// The highest version that has arrived from a register, or is written off.
pub spec fn Ledger.highest(self, register: Str) -> Int {
  if @registers.get(register) is some(receipts) { receipts.highest() } else { 0 }
}

// Stops waiting for the versions in the range that are missing, and returns how many those were.
pub fn Ledger.write_off(edit self, register: Text, range: Run) -> Int {
  claim succeeds == (range.last <= (old self).highest(register))
  claim if succeeds { has_written_off(old self, self, register, range) }
  claim if fails or result == 0 { identical(self, old self) }

  edit receipts = @registers.get(register) else fail BeyondHighest { highest: 0 }
  highest = receipts.highest()
  if range.last > highest { fail BeyondHighest { highest } }
  receipts.write_off(range)
}

// The versions in the range that have no commit are written off, and nothing else is different.
pub spec fn has_written_off(was: Ledger, now: Ledger, register: Text, range: Run) -> Bool {
  identical(now, Ledger { ..was, registers: now.registers })
    and (every place: Place {
      now.fingerprint(place) == was.fingerprint(place)
        and now.is_written_off(place)
          == (was.is_written_off(place)
            or (place.register == register
              and range.first <= place.version <= range.last
              and was.fingerprint(place) is none))
    })
    // So a reading point never moves back.
    and every points: Points {
      if was.is_consistent(points) { now.is_consistent(points) }
    }
}

pub type NotAwaited = unknown | complete

// Stops waiting for a transaction. Returns false if it's already written off, so that it's safe to
// do again after a crash.
pub fn Ledger.write_off_joint(edit self, id: Str) -> Bool {
  claim succeeds
    == ((old @joints).get(id) is some(joint)
      and (joint.is_written_off or not joint.awaited.is_empty()))
  claim if succeeds { result == not is_joint_written_off(old @joints, id) }
  claim if succeeds and result {
    has_written_off_joint(old self, self, id)
  } else {
    identical(self, old self)
  }

  edit joint = @joints.get(id) else fail NotAwaited.unknown
  if joint.is_written_off { return false }
  if joint.awaited.is_empty() { fail NotAwaited.complete }
  joint.is_written_off = true
  true
}

// The transaction is marked as written off, and nothing else is different.
pub spec fn has_written_off_joint(was: Ledger, now: Ledger, id: Str) -> Bool {
  identical(now, Ledger { ..was, joints: now.joints })
    and was.joints.get(id) is some(joint)
    and now.joints.get(id) == Joint { ..joint, is_written_off: true }
    and every other: Text {
      other == id or identical(now.joints.get(other), was.joints.get(other))
    }
}

// Shows a vessel's catch under another name, except in the snapshots that are already published.
// Returns false if it's already shown so.
pub fn Ledger.rename_vessel(edit self, from: Text, to: Text) -> Bool {
  claim succeeds == (from == to or (old @renamings).shown(to) == to)
  claim if succeeds { has_renamed_vessel(old self, self, from, to) }
  claim if succeeds { result == ((old @renamings).shown(from) != to) }
  claim if fails or not result { identical(self, old self) }

  @renamings.rename(from, to)
}

// Nothing is different but the names that are shown.
pub spec fn has_renamed_vessel(was: Ledger, now: Ledger, from: Text, to: Text) -> Bool {
  identical(now, Ledger { ..was, renamings: now.renamings })
    and has_renamed(was.renamings, now.renamings, from, to)
}

// Merges the versions that neither a snapshot nor the current reading can tell apart.
// Fingerprints and joint transactions stay, so that an old log is still known if it's sent again.
pub fn Ledger.clean_up(edit self) {
  claim has_cleaned_up(old self, self)

  @histories = accounts.compact(@histories, @snapshots.values(), @reading())
}

pub spec fn has_cleaned_up(was: Ledger, now: Ledger) -> Bool {
  identical(now, Ledger { ..was, histories: now.histories })
    and keeps_snapshots(was, now)
    // What counts now always will, so this covers the totals now and all those to come.
    and any current: Reading {
      was.is_current(current) and every reading: Reading {
        if covers(reading, current) { reads_the_same(reading, was.histories, now.histories) }
      }
    }
}

pub fn Ledger.entry_count(self) -> Int {
  var count = 0
  for _, entries in @histories { count += entries.size }
  count
}
