// Keeps a ledger in a folder.
//
// Each change is one record in a new segment file, which is never changed afterward. The manifest
// lists the segments that count, in order, each with its checksum. Cleanup writes the whole ledger
// as one segment, the base, which takes the place of all those before it.
//
// A command opens the folder once, so it stays with it even if its path is given to another.
//
// This file has the operations. Of the parts in store/, files.stet has the names and formats of the
// files, protocol.stet says when a segment counts, and replay.stet applies a record to a ledger.
part store/files, store/protocol, store/replay, proofs/store

import bytes { Bytes }
import file_trees
import io { Folder }
import xxh
import ./cut { Place }
import ./ledger {
  Ledger, has_cleaned_up, has_pinned, has_removed, has_renamed_vessel, has_written_off,
  has_written_off_joint, keeps_snapshots,
}
import ./logs { Commit }
import ./reading { Reading }
import ./renamings { Renamings, after_renaming }
import ./rules { Accepted, has_ingested, is_current, may_withdraw, stands_for }
import ./runs { Run }

pub type Record =
  | ingested(List<Commit>)
  | published(name: Text, reading: Reading)
  | withdrew(Place)
  | wrote_off(register: Text, range: Run)
  | wrote_off_joint(id: Text)
  | renamed_vessel(from: Text, to: Text)

Record is Bytes { is_saved = true }

pub type StoreError =
  | no_store
  | not_empty
  | damaged(file: Text)
  | old_manifest(newer_file: Text)
  | unknown_format(file: Text)
  | replaced

pub fn StoreError.message(self) -> Text {
  match self {
    :no_store => "there's no store here, or its manifest is gone"
    :not_empty => "a new store needs an empty folder"
    :damaged(file) => "the store is damaged: {file} is missing or has been changed"
    :old_manifest(file) => "the store is damaged: its manifest is older than {file}"
    :unknown_format(file) => "{file} was written by a release that this one can't read"
    :replaced => "the store's files were replaced while this command was running"
  }
}

// Makes an empty store. One that's already there is left as it is.
pub fn create(path: Path) {
  claim before save_manifest(_, saved) {
    (last load_catalog returned loaded and saved == loaded.manifest())
      or (last Folder.list_names returned names
        and names.all(name => file_trees.is_unfinished(name)))
  }

  folder = Folder.open_or_create(path)
  _lock = folder.lock()
  is_empty = folder.list_names().all(name => file_trees.is_unfinished(name))
  catalog = if is_empty {
    Catalog { base: none, changes: [], abandoned: none }
  } else {
    load_catalog(folder) catch StoreError(:no_store) { fail StoreError.not_empty }
  }

  settle(folder, catalog)
}

// Opens a store that's to be changed.
pub fn open(path: Path) -> Folder {
  claim never uses files except [Folder.open_to_edit]

  Folder.open_to_edit(path) catch io.Error { reason: :missing, .. } { fail StoreError.no_store }
}

// Readers that overlap would keep a writer from ever getting the lock, so this does without it. The
// checksums show that the segments are the manifest's, whatever a writer does meanwhile.
pub fn load(path: Path) -> Ledger {
  claim before replay(_, catalog) { last load_catalog returned catalog }
  claim if succeeds { last replay returned ledger and identical(result, ledger) }
  claim never uses files except [files.read, Folder.lock, Folder.sync]

  folder = Folder.open_to_read(path) catch io.Error { reason: :missing, .. } {
    fail StoreError.no_store
  }

  replay(folder, load_catalog(folder)) catch StoreError(_) {
    // What looked like damage may have been a writer's work, such as cleanup removing a segment.
    _lock = folder.lock(shared: true)
    replay(folder, load_catalog(folder))
  }
}

// What a command made of a ledger: the record of its change, if there was one, and what to print.
pub data Outcome { record: Record?, answer: Text }

// Lets `make_change` edit the ledger, saves its record, and only then returns its answer. Other
// writers wait meanwhile. If it fails, nothing is saved.
pub fn change<E>(folder: Folder, make_change: fn(edit Ledger) -> Outcome fails E) -> Text {
  claim before replay(_, catalog) { last load_catalog returned catalog }

  // Whatever a command does to the ledger is saved, and nothing else is.
  claim before save_change(_, catalog, record, now) {
    last load_catalog returned catalog and last replay returned was and is_fair(record, was, now)
  }

  claim if succeeds { save_change returned _ }
  claim save_change.calls.size <= 1
  claim never uses files except [files.read, Folder.lock, Folder.sync, save_change, make_change]

  _lock = folder.lock()
  catalog = load_catalog(folder)
  var ledger = replay(folder, catalog)
  outcome = make_change(edit ledger)
  save_change(folder, catalog, outcome.record, proof_only(ledger))
  outcome.answer
}

// `_after` is the ledger once it has changed. Nothing here reads it, but the claim in `change` can
// only compare it with the record if it's an argument of this call.
fn save_change(folder: Folder, catalog: Catalog, record: Record?, _after: ProofOnly<Ledger>) {
  claim before save_segment(_, listed, contents) {
    listed == catalog and record is some(change) and bytes.spells(contents, change)
  }

  // The manifest only names the new segment once that's durable.
  claim before install(_, listed, addition) {
    listed == catalog and last save_segment returned segment and addition == :change(segment)
  }

  claim before settle(_, listed) { listed == catalog and record is none }
  claim if succeeds and record is none { last settle(_, catalog) returned _ }
  claim if succeeds and record is not none {
    last install returned saved
      and saved.base == catalog.base
      and last save_segment returned segment
      and saved.changes == catalog.changes + [segment]
  }

  claim never uses files except [save_segment, install, check_unchanged, settle]

  if record is some(change) {
    segment = save_segment(folder, catalog, bytes.encode(change))
    _ = install(folder, catalog, :change(segment))
  } else {
    check_unchanged(folder, catalog)
    settle(folder, catalog)
  }
}

// Returns how many versions of catches there were before, and how many are left.
pub fn clean_up(folder: Folder) -> (Int, Int) {
  claim before replay(_, catalog) { last load_catalog returned catalog }

  // The new base is the whole ledger, cleaned up, and is durable before the manifest names it.
  claim before save_base(_, catalog, now) {
    last load_catalog returned catalog and last replay returned was and has_cleaned_up(was, now)
  }

  claim before install(_, catalog, addition) {
    last load_catalog returned catalog and last save_base returned base and addition == :base(base)
  }

  claim before settle(_, catalog) { last load_catalog returned catalog }

  // No file is removed before a manifest that does without it is durable.
  claim before remove_leftovers(_, kept) {
    kept.changes.is_empty()
      and if install never called {
        last settle(_, kept) returned _ and last load_catalog returned kept
      } else {
        settle never called
          and last install returned kept
          and last save_base returned base
          and kept.base == base
      }
  }

  claim never uses files except [
    files.read,
    Folder.lock,
    Folder.sync,
    save_base,
    install,
    settle,
    remove_leftovers,
  ]

  _lock = folder.lock()
  catalog = load_catalog(folder)
  var ledger = replay(folder, catalog)
  count_before = ledger.entry_count()
  kept = if catalog.changes.is_empty() {
    check_unchanged(folder, catalog)
    settle(folder, catalog)
    catalog
  } else {
    ledger.clean_up()
    install(folder, catalog, :base(save_base(folder, catalog, ledger)))
  }

  remove_leftovers(folder, kept)
  (count_before, ledger.entry_count())
}

fn save_base(folder: Folder, catalog: Catalog, ledger: Ledger) -> Segment {
  claim before save_segment(_, listed, contents) {
    listed == catalog and contents == bytes.encode(ledger)
  }

  claim if succeeds { last save_segment returned saved and saved == result }

  save_segment(folder, catalog, bytes.encode(ledger))
}

// Applies the record in each of the catalog's segments to its base, once and in order.
fn replay(folder: Folder, catalog: Catalog) -> Ledger {
  claim before load_segment<Ledger>(_, segment) { catalog.base == segment }
  claim before load_record(_, segment) { catalog.changes.get(load_record.calls.size) == segment }
  claim if succeeds { load_record.calls.size == catalog.changes.size }
  claim if succeeds and catalog.base is none { has_replayed(Ledger.new(), result, records_read()) }
  claim if succeeds and catalog.base is not none {
    any load_segment<Ledger>(_, _) returned saved { has_replayed(saved, result, records_read()) }
  }

  var ledger = if catalog.base is some(base) {
    load_segment<Ledger>(folder, base)
  } else {
    Ledger.new()
  }

  spec start = ledger
  for segment in catalog.changes {
    // The ledger is the base with every record that has been read so far.
    invariant has_replayed(start, ledger, records_read())

    spec was = ledger
    spec records = records_read()
    record = load_record(folder, segment)
    apply(edit ledger, record)
    proof replays_one_more(start, was, ledger, records, record)
  }

  ledger
}

// The records that `replay` has loaded so far. A load that failed has no result, so it stands here
// as a record that changes nothing. No claim depends on that, since the failure ends the replay.
spec fn records_read() -> [Record] {
  load_record.calls.map(call => call.result else :ingested([]))
}

fn load_record(folder: Folder, segment: Segment) -> Record {
  claim if succeeds {
    last load_segment<Record>(_, segment) returned saved and identical(result, saved)
  }

  load_segment<Record>(folder, segment)
}
