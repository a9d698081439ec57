// Keeps a ledger in a folder.
//
// Each change is one record in a new segment file, which is never changed afterward. The manifest
// lists the segments that count, in order, each with its checksum. Cleanup writes the whole ledger
// as one segment, the base, which takes the place of all those before it.
//
// An empty file holds the place of the next segment. There's never a segment beyond the manifest's
// next one, and with an older manifest there always is, since making that file is the very step by
// which a change happens:
//
// 1. The new segment is saved.
// 2. The manifest names it as pending, which doesn't count yet.
// 3. The place after it is held, and from then on it counts.
// 4. The manifest lists it, so that it no longer depends on an empty file.
//
// Each step is one rename, so a crash leaves the old ledger or the new one.
//
// The folder is opened once, so a command stays with it even if its path is given to another.
part replay, proofs/store

import bytes { Bytes }
import file_trees
import io { Folder }
import xxh
import ./cut { Place }
import ./ledger {
  Ledger, has_cleaned_up, has_pinned, has_removed, has_renamed_vessel, has_written_off,
  has_written_off_joint, keeps_snapshots,
}
import ./logs { Commit }
import ./reading { Reading }
import ./renamings { Renamings, after_renaming }
import ./rules { Accepted, has_ingested, is_current, may_withdraw, stands_for }
import ./runs { Run }

pub type Record =
  | ingested(List<Commit>)
  | published(name: Text, reading: Reading)
  | withdrew(Place)
  | wrote_off(register: Text, range: Run)
  | wrote_off_joint(id: Text)
  | renamed_vessel(from: Text, to: Text)

Record is Bytes { is_saved = true }

data Segment { number: Size, checksum: u64 }
type Addition = change(Segment) | base(Segment)
data Manifest { base: Segment?, changes: List<Segment>, pending: Addition? }

Manifest is Bytes { is_saved = true }

pub type StoreError =
  | no_store
  | not_empty
  | damaged(file: Text)
  | old_manifest(newer_file: Text)
  | unknown_format(file: Text)
  | replaced

pub fn StoreError.message(self) -> Text {
  match self {
    :no_store => "there's no store here, or its manifest is gone"
    :not_empty => "a new store needs an empty folder"
    :damaged(file) => "the store is damaged: {file} is missing or has been changed"
    :old_manifest(file) => "the store is damaged: its manifest is older than {file}"
    :unknown_format(file) => "{file} was written by a release that this one can't read"
    :replaced => "the store's files were replaced while this command was running"
  }
}

const manifest_name = "manifest"

fn segment_name(number: Int) -> Text { "{number.zero_pad(8)}.segment" }

// Returns none for a name that no segment has.
fn segment_number(name: Str) -> Int? {
  number = try name.trim_suffix(".segment").to_int()
  if number >= 1 and name == segment_name(number) { number } else { none }
}

fn Addition.number(self) -> Size {
  match self {
    :change(segment) | :base(segment) => segment.number
  }
}

fn Manifest.after(self, addition: Addition) -> Manifest {
  match addition {
    :change(segment) => Manifest { base: @base, changes: @changes + [segment], pending: none }
    :base(segment) => Manifest { base: segment, changes: [], pending: none }
  }
}

fn Manifest.next_number(self) -> Size {
  claim @base is not some(base) or base.number < result
  claim every listed in @changes { listed.number < result }
  claim @pending is not some(abandoned) or abandoned.number() + 1 < result

  // A segment that was left pending must never come to count, so the place after it stays free.
  skipped = if @pending is some(abandoned) { abandoned.number() + 1 } else { 0 }
  last = max(@changes.map(listed => listed.number).max() else 0, @base?.number else 0)
  max(last, skipped) + 1
}

// Makes an empty store. One that's already there is left as it is.
pub fn create(path: Path) {
  claim before save_manifest(_, saved) {
    last load_manifest returned saved
      or (last Folder.list_names returned names
        and names.all(name => file_trees.is_unfinished(name)))
  }

  folder = Folder.open_or_create(path)
  _lock = folder.lock()
  is_empty = folder.list_names().all(name => file_trees.is_unfinished(name))
  manifest = if is_empty {
    Manifest { base: none, changes: [], pending: none }
  } else {
    load_manifest(folder) catch StoreError(:no_store) { fail StoreError.not_empty }
  }

  save_manifest(folder, manifest)
  hold_next_place(folder, manifest)
}

// Opens a store that's to be changed.
pub fn open(path: Path) -> Folder {
  claim never uses files except [Folder.open_to_edit]

  Folder.open_to_edit(path) catch io.Error { reason: :missing, .. } { fail StoreError.no_store }
}

// Readers that overlap would keep a writer from ever getting the lock, so this does without it. The
// checksums show that the segments are the manifest's, whatever a writer does meanwhile.
pub fn load(path: Path) -> Ledger {
  claim before replay(_, manifest) { last load_manifest returned manifest }
  claim if succeeds { last replay returned ledger and identical(result, ledger) }
  claim never uses files except [files.read, Folder.lock, Folder.sync]

  folder = Folder.open_to_read(path) catch io.Error { reason: :missing, .. } {
    fail StoreError.no_store
  }

  replay(folder, load_manifest(folder)) catch StoreError(_) {
    // What looked like damage may have been a writer's work, such as cleanup removing a segment.
    _lock = folder.lock(shared: true)
    replay(folder, load_manifest(folder))
  }
}

// Lets `make_change` edit the ledger, and saves the record that it returns, if any. Other writers
// wait meanwhile. If it fails, nothing is saved.
pub fn change<E>(folder: Folder, make_change: fn(edit Ledger) -> Record? fails E) {
  claim before replay(_, manifest) { last load_manifest returned manifest }

  // Whatever a command does to the ledger is saved, and nothing else is.
  claim before save_change(_, manifest, record, now) {
    last load_manifest returned manifest and last replay returned was and is_fair(record, was, now)
  }

  claim if succeeds { save_change returned _ }
  claim save_change.calls.size <= 1
  claim never uses files except [files.read, Folder.lock, Folder.sync, save_change, make_change]

  _lock = folder.lock()
  manifest = load_manifest(folder)
  var ledger = replay(folder, manifest)
  record = make_change(edit ledger)
  save_change(folder, manifest, record, proof_only(ledger))
}

fn save_change(folder: Folder, manifest: Manifest, record: Record?, _after: ProofOnly<Ledger>) {
  claim before save_segment(_, listed, contents) {
    listed == manifest and record is some(change) and bytes.spells(contents, change)
  }

  // The manifest only names the new segment once that's durable.
  claim before commit(_, listed, addition) {
    listed == manifest
      and if record is none {
        addition is none
      } else {
        last save_segment returned segment and addition == :change(segment)
      }
  }

  claim if succeeds {
    last commit returned saved
      and saved.base == manifest.base
      and (record is none
        or (last save_segment returned segment and saved.changes == manifest.changes + [segment]))
  }

  claim never uses files except [save_segment, commit]

  addition: Addition? = if record is some(change) {
    :change(save_segment(folder, manifest, bytes.encode(change)))
  } else {
    none
  }

  _ = commit(folder, manifest, addition)
}

// Makes a saved segment count, and returns the new manifest. With none, it still saves the manifest
// and holds the next place, since an earlier run may have failed to finish doing so.
fn commit(folder: Folder, manifest: Manifest, addition: Addition?) -> Manifest {
  // The manifest loses nothing, and lists no more until an older one would be noticed.
  claim before save_manifest(_, saved) {
    (saved.base == manifest.base and saved.changes == manifest.changes)
      or (addition is some(added)
        and saved == manifest.after(added)
        and hold_next_place(_, saved) returned _)
  }

  // No crash leaves a place held that the manifest doesn't account for.
  claim before hold_next_place(_, next) {
    if addition is some(added) {
      last save_manifest(_, Manifest { ..manifest, pending: added }) returned _
        and next == manifest.after(added)
    } else {
      last save_manifest(_, manifest) returned _ and next == manifest
    }
  }

  claim if succeeds {
    last save_manifest(_, result) returned _
      and hold_next_place(_, result) returned _
      and result == if addition is some(added) { manifest.after(added) } else { manifest }
  }

  claim never uses files except [check_unchanged, save_manifest, hold_next_place]

  check_unchanged(folder, manifest)
  added = addition else {
    save_manifest(folder, manifest)
    hold_next_place(folder, manifest)
    return manifest
  }

  next = manifest.after(added)
  save_manifest(folder, Manifest { ..manifest, pending: added })
  hold_next_place(folder, next)
  save_manifest(folder, next)
  next
}

// Returns how many versions of catches there were before, and how many are left.
pub fn clean_up(folder: Folder) -> (Int, Int) {
  claim before replay(_, manifest) { last load_manifest returned manifest }

  // The new base is the whole ledger, cleaned up, and is durable before the manifest names it.
  claim before save_base(_, manifest, now) {
    last load_manifest returned manifest and last replay returned was and has_cleaned_up(was, now)
  }

  claim before commit(_, manifest, addition) {
    last load_manifest returned manifest
      and (addition is none or (last save_base returned base and addition == :base(base)))
  }

  // No file is removed before a manifest that does without it is durable.
  claim before remove_leftovers(_, kept) {
    last commit returned kept
      and kept.changes.is_empty()
      and (last load_manifest returned kept or (last save_base returned base and kept.base == base))
  }

  claim never uses files except [
    files.read,
    Folder.lock,
    Folder.sync,
    save_base,
    commit,
    remove_leftovers,
  ]

  _lock = folder.lock()
  manifest = load_manifest(folder)
  var ledger = replay(folder, manifest), addition: Addition? = none
  count_before = ledger.entry_count()
  if not manifest.changes.is_empty() {
    ledger.clean_up()
    addition = :base(save_base(folder, manifest, ledger))
  }

  remove_leftovers(folder, commit(folder, manifest, addition))
  (count_before, ledger.entry_count())
}

fn save_base(folder: Folder, manifest: Manifest, ledger: Ledger) -> Segment {
  claim before save_segment(_, listed, contents) {
    listed == manifest and contents == bytes.encode(ledger)
  }

  claim if succeeds { last save_segment returned saved and saved == result }

  save_segment(folder, manifest, bytes.encode(ledger))
}

// Removes the segments that the base has replaced, and whatever crashes have left.
fn remove_leftovers(folder: Folder, manifest: Manifest) {
  next = manifest.next_number()
  for name in folder.list_names() {
    is_unlisted =
      segment_number(name) is some(number) and number < next and manifest.base?.number != number

    // If a power cut brings one back, the next cleanup removes it.
    if is_unlisted or is_half_saved(name) { folder.remove(name, durable: false) }
  }
}

// A file that's being saved is named after the one that it's to become.
fn is_half_saved(name: Str) -> Bool {
  file_trees.is_unfinished(name) and (name.contains(manifest_name) or name.contains(".segment"))
}

// The lock only keeps other commands out, so someone may have moved or copied another store's files
// into the folder.
fn check_unchanged(folder: Folder, manifest: Manifest) {
  claim if succeeds { last load_manifest returned manifest }

  if load_manifest(folder) != manifest { fail StoreError.replaced }
}

// Applies the record in each of the manifest's segments to its base, once and in order.
fn replay(folder: Folder, manifest: Manifest) -> Ledger {
  claim before load_segment<Ledger>(_, segment) { manifest.base == segment }
  claim before load_record(_, segment) { manifest.changes.get(load_record.calls.size) == segment }
  claim if succeeds { load_record.calls.size == manifest.changes.size }
  claim if succeeds and manifest.base is none { has_replayed(Ledger.new(), result, records_read()) }
  claim if succeeds and manifest.base is not none {
    any load_segment<Ledger>(_, _) returned saved { has_replayed(saved, result, records_read()) }
  }

  var ledger = if manifest.base is some(base) {
    load_segment<Ledger>(folder, base)
  } else {
    Ledger.new()
  }

  spec start = ledger
  for segment in manifest.changes {
    // The ledger is the base with every record that has been read so far.
    invariant has_replayed(start, ledger, records_read())

    spec was = ledger
    spec records = records_read()
    record = load_record(folder, segment)
    apply(edit ledger, record)
    proof replays_one_more(start, was, ledger, records, record)
  }

  ledger
}

spec fn records_read() -> [Record] {
  load_record.calls.map(call => call.result else :ingested([]))
}

fn load_record(folder: Folder, segment: Segment) -> Record {
  claim if succeeds {
    last load_segment<Record>(_, segment) returned saved and identical(result, saved)
  }

  load_segment<Record>(folder, segment)
}

fn load_segment<T: Bytes<bytes.Anywhere> + Owned>(folder: Folder, segment: Segment) -> T {
  // Rule 7: nothing is taken from a file that doesn't match its checksum.
  claim if succeeds {
    any Folder.read returned contents {
      xxh.xxh64(contents) == segment.checksum
        and bytes.try_decode<T>(contents) is some(decoded)
        and identical(result, decoded)
    }
  }

  claim Folder.read.calls.size <= 1

  name = segment_name(segment.number)
  saved = folder.read(name) catch io.Error { reason: :missing, .. } {
    fail StoreError.damaged(name)
  }

  if xxh.xxh64(saved) != segment.checksum { fail StoreError.damaged(name) }
  bytes.try_decode<T>(saved) else fail StoreError.unknown_format(name)
}

// The segment gets a number after those in the manifest, so it replaces nothing that counts.
fn save_segment(folder: Folder, manifest: Manifest, contents: [u8]) -> Segment {
  claim if succeeds {
    result.checksum == xxh.xxh64(contents)
      and any Folder.save(_, _, saved, _, durable) returned _ { saved == contents and durable }
  }

  claim if succeeds {
    (manifest.base is not some(base) or base.number < result.number)
      and every listed in manifest.changes { listed.number < result.number }
  }

  segment = Segment { number: manifest.next_number(), checksum: xxh.xxh64(contents) }
  check_unchanged(folder, manifest)
  folder.save(segment_name(segment.number), contents)
  segment
}

// What's still pending in the result doesn't count.
fn load_manifest(folder: Folder) -> Manifest {
  claim if succeeds {
    last read_manifest returned saved
      and last Folder.list_names returned names
      and result == saved.given(names)
  }

  saved = read_manifest(folder)
  names = folder.list_names()
  manifest = saved.given(names)
  next = manifest.next_number()
  for name in names {
    if segment_number(name) is some(number) and number > next { fail StoreError.old_manifest(name) }
  }

  // A writer may have been killed between its rename and its sync. Nothing should be shown or built
  // on that a power cut could still take back.
  folder.sync()
  manifest
}

// A pending segment counts if the place after it is held.
fn Manifest.given(self, names: [Text]) -> Manifest {
  if @pending is some(added) and names.has(segment_name(added.number() + 1)) {
    @after(added)
  } else {
    self
  }
}

// The file begins with the checksum of the rest.
fn read_manifest(folder: Folder) -> Manifest {
  claim if succeeds {
    any Folder.read returned contents {
      contents.le64(0) is some(sum)
        and xxh.xxh64(contents[8..]) == sum
        and bytes.try_decode<Manifest>(contents[8..]) == result
    }
  }

  saved = folder.read(manifest_name) catch io.Error { reason: :missing, .. } {
    fail StoreError.no_store
  }

  checksum = saved.le64(0) else fail StoreError.damaged(manifest_name)
  if xxh.xxh64(saved[8..]) != checksum { fail StoreError.damaged(manifest_name) }
  bytes.try_decode<Manifest>(saved[8..]) else fail StoreError.unknown_format(manifest_name)
}

fn save_manifest(folder: Folder, manifest: Manifest) {
  claim if succeeds {
    any Folder.save(_, _, contents, _, durable) returned _ {
      durable and contents.size >= 8 and bytes.spells(contents[8..], manifest)
    }
  }

  encoded = bytes.encode(manifest)
  folder.save(manifest_name, concat([xxh.xxh64(encoded).le_bytes(), encoded]))
}

fn hold_next_place(folder: Folder, manifest: Manifest) {
  claim if succeeds {
    any Folder.save(_, name, _, _, durable) returned _ {
      durable and name == segment_name(manifest.next_number())
    }
  }

  folder.save(segment_name(manifest.next_number()), [])
}
