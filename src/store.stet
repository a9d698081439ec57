// Keeps a ledger in a folder.
//
// Each change is one record in a new segment file, which is never changed afterward. The manifest
// lists the segments that count, in order, each with its checksum. It's replaced in one rename once
// the new segment is durable, so a crash leaves the old ledger or the new one.
import bytes { Bytes }
import file_trees
import io
import xxh
import ./cut { Points }
import ./ledger { Ledger }
import ./logs { Commit }

pub type Record = ingested(List<Commit>) | published(name: Text, points: Points)

Record is Bytes { is_saved = true }

data Segment { number: Size, checksum: u64 }
data Manifest { segments: List<Segment> }

Manifest is Bytes { is_saved = true }

pub type StoreError = no_store | not_empty | damaged(file: Text)

pub fn StoreError.message(self) -> Text {
  match self {
    :no_store => "there's no store here, or its manifest is gone"
    :not_empty => "a new store needs an empty folder"
    :damaged(file) => "the store is damaged: {file} is missing or has been changed"
  }
}

const manifest_name = "manifest"

fn Segment.name(self) -> Text { "{@number.zero_pad(8)}.segment" }

// Makes an empty store. One that's already there is left as it is.
pub fn create(folder: Path) {
  io.make_folders(folder)
  _lock = io.lock("{folder}/")
  is_empty = io.list_names(folder).all(name => file_trees.is_unfinished(name))
  manifest = if is_empty {
    Manifest { segments: [] }
  } else {
    load_manifest(folder) catch StoreError(:no_store) { fail StoreError.not_empty }
  }

  save_manifest(folder, manifest)
}

pub fn load(folder: Path) -> Ledger {
  _lock = lock(folder, shared: true)
  ledger = replay(folder, load_manifest(folder))

  // A writer may have been killed between its rename and its sync. Nobody should be shown what a
  // power cut could still take back.
  io.sync(folder)
  ledger
}

// Lets `make_change` edit the ledger, and saves the record that it returns, if any. Other runs wait
// meanwhile. If it fails, nothing is saved.
pub fn change<E>(folder: Path, make_change: fn(edit Ledger) -> Record? fails E) {
  _lock = lock(folder, shared: false)
  var manifest = load_manifest(folder)
  var ledger = replay(folder, manifest)
  if make_change(edit ledger) is some(record) {
    manifest.segments.push(save_segment(folder, manifest, record))
  }

  // This is saved even if nothing is new, since an earlier run may have failed to make it durable.
  save_manifest(folder, manifest)
}

fn lock(folder: Path, shared: Bool) -> io.Lock {
  io.lock("{folder}/", shared: shared) catch io.Error { reason: :missing, .. } {
    fail StoreError.no_store
  }
}

fn replay(folder: Path, manifest: Manifest) -> Ledger {
  var ledger = Ledger.new()
  for segment in manifest.segments {
    record = load_segment(folder, segment)
    apply(edit ledger, record) catch _ { fail StoreError.damaged(segment.name()) }
  }

  ledger
}

fn apply(edit ledger: Ledger, take record: Record) {
  match take record {
    :ingested(commits) => for commit in commits { _ = ledger.add(commit) }
    :published(name, points) => ledger.pin(name, points)
  }
}

fn load_segment(folder: Path, segment: Segment) -> Record {
  name = segment.name()
  saved = io.read("{folder}/{name}") catch io.Error { reason: :missing, .. } {
    fail StoreError.damaged(name)
  }

  if xxh.xxh64(saved) != segment.checksum { fail StoreError.damaged(name) }
  bytes.try_decode<Record>(saved) else fail StoreError.damaged(name)
}

// The segment gets a number after those in the manifest, so it can only replace a crash's leftover.
fn save_segment(folder: Path, manifest: Manifest, record: Record) -> Segment {
  encoded = bytes.encode(record)
  segment = Segment {
    number: (manifest.segments.last()?.number else 0) + 1,
    checksum: xxh.xxh64(encoded),
  }

  io.save("{folder}/{segment.name()}", encoded)
  segment
}

// The file begins with the checksum of the rest.
fn load_manifest(folder: Path) -> Manifest {
  saved = io.read("{folder}/{manifest_name}") catch io.Error { reason: :missing, .. } {
    fail StoreError.no_store
  }

  checksum = saved.le64(0) else fail StoreError.damaged(manifest_name)
  if xxh.xxh64(saved[8..]) != checksum { fail StoreError.damaged(manifest_name) }
  bytes.try_decode<Manifest>(saved[8..]) else fail StoreError.damaged(manifest_name)
}

fn save_manifest(folder: Path, manifest: Manifest) {
  encoded = bytes.encode(manifest)
  io.save("{folder}/{manifest_name}", concat([xxh.xxh64(encoded).le_bytes(), encoded]))
}
