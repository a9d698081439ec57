import system { FakeDisk }
import ./model { Events }
import ./samples { ledger_of, local, part }

with Fs, Disk, FileInfo, FileControl = FakeDisk.new()

fn add(commit: Commit) {
  _ = change(open("s"), (edit ledger) => {
    Outcome { record: if ledger.add(commit) { :ingested([commit]) } else { none }, answer: "" }
  })
}

fn sample_commits() -> List<Commit> { [local("a", 1, 5), part("a", 3, -2, "t1", "b")] }

fn make_sample_store() {
  create("s")
  for commit in sample_commits() { add(commit) }
}

test "a ledger is read back as it was saved, even after a power cut" {
  make_sample_store()
  Disk.restart(each(0..10))
  expect load("s") == ledger_of(sample_commits())
}

test "creating a store again keeps what it has" {
  make_sample_store()
  create("s")
  expect load("s") == ledger_of(sample_commits())
}

test "a repeat or a refused change writes no segment" {
  make_sample_store()
  add(local("a", 1, 5))
  expect add(local("a", 1, 6)) fails :other_contents(_)
  expect io.list_names("s")
    == ["00000001.segment", "00000002.segment", "00000003.segment", "manifest"]
  expect io.read("s/00000003.segment").is_empty()
}

test "a missing store isn't taken for an empty one" {
  expect load("s") fails :no_store
  expect add(local("a", 1, 5)) fails :no_store

  make_sample_store()
  io.remove("s/manifest")
  expect load("s") fails :no_store
  expect create("s") fails :not_empty
}

test "cleanup leaves its base, the empty next segment, and files that aren't the store's" {
  make_sample_store()
  Fs.files["s/000000001.segment"] = []
  Fs.files["s/.00000008.segment.bb46af1227a30b0c.saving~"] = []  // A kill left this half saved.
  Fs.files["s/.manifest.a1f6d4953bacabe4.saving~"] = []
  Fs.files["s/notes.segment"] = []
  for _ in 0..2 {
    expect clean_up(open("s")) == (2, 2)
    expect io.list_names("s")
      == ["000000001.segment", "00000003.segment", "00000004.segment", "manifest", "notes.segment"]
    expect io.read("s/00000004.segment").is_empty()

    Fs.files["s/00000004.segment"] = [1]  // A kill left this unlisted.
  }

  add(local("a", 2, 1))
  expect load("s") == ledger_of(sample_commits() + [local("a", 2, 1)])
}

test "cleanup removes nothing from a damaged store" {
  make_sample_store()
  Fs.files["s/00000002.segment"] = []
  expect clean_up(open("s")) fails :damaged(_)
  expect io.list_names("s").size == 4
}

test "a file that only looks like a later segment is reported, and not removed" {
  make_sample_store()
  Fs.files["s/20270107.segment"] = [1]
  expect clean_up(open("s")) fails :old_manifest("20270107.segment")
  expect Fs.files.has("s/20270107.segment")
}

test "a changed byte or a cut anywhere in a file is noticed" {
  make_sample_store()
  _ = clean_up(open("s"))
  add(local("b", 1, 1))
  for name in io.list_names("s") {
    saved = io.read("s/{name}")
    for at in 0..saved.size {
      var changed = copy saved
      changed[at] ^= 1
      for damaged in [changed, copy saved[..at]] {
        Fs.files["s/{name}"] = damaged
        expect load("s") fails :damaged(file) and file == name
      }
    }

    Fs.files["s/{name}"] = saved
  }
}

test "a finished change doesn't depend on the empty next segment" {
  make_sample_store()
  io.remove("s/00000003.segment")
  expect load("s") == ledger_of(sample_commits())
}

test "cleanup removes a segment that was left pending, whose number is never used again" {
  create("s")
  folder = open("s")
  empty = load_catalog(folder)
  abandoned = save_segment(folder, empty, bytes.encode(Record.ingested([local("b", 1, 1)])))
  save_manifest(folder, Manifest { ..empty.manifest(), pending: :change(abandoned) })
  _ = clean_up(folder)
  expect io.list_names("s") == ["00000003.segment", "manifest"]

  add(local("a", 1, 5))
  expect io.list_names("s") == ["00000003.segment", "00000004.segment", "manifest"]
  expect load("s") == ledger_of([local("a", 1, 5)])
}

test "a lost or swapped segment is noticed" {
  make_sample_store()
  io.rename("s/00000002.segment", "s/00000001.segment")
  expect load("s") fails :damaged("00000001.segment")

  io.remove("s/00000001.segment")
  expect load("s") fails :damaged("00000001.segment")
}

type Write = new_commit | repeat | publish | cleanup | init
type Writes = List<Write> where it.size <= 6

fn write(kind: Write, number: Size) {
  match kind {
    :new_commit => add(local("b", number + 1, 1))
    :repeat => add(local("a", 1, 5))
    :publish => _ = change(open("s"), (edit ledger) => {
      name = "p{number}"
      expect ledger.publish(name)
      Outcome { record: :published(name, ledger.snapshots[name]), answer: "" }
    })
    :cleanup => _ = clean_up(open("s"))
    :init => create("s")
  }
}

test "with any earlier manifest, nothing is read, written or removed" (writes: Writes) {
  create("s")
  var manifests: List<List<u8>> = [io.read("s/manifest")]
  for number, kind in [Write.repeat] + writes {
    write(kind, number)
    _ = manifests.push_unique(io.read("s/manifest"))
  }

  _ = manifests.pop()
  for earlier in manifests {
    io.save("s/manifest", earlier)
    files = copy Fs.files
    expect load("s") fails StoreError(_)
    for kind in Write.all { expect write(kind, 99) fails StoreError(_) }
    expect Fs.files == files
  }
}

// A save makes about five changes to the disk, so the last of these come after a write has ended.
type Stage = Int where 0 <= it <= 24
type Mishap = nothing | disk_error(Stage) | power_cut(Stage, seed: u8)

// A backup is made before each attempt, and another during it.
data Attempt { kind: Write, mishap: Mishap, backup_at: Stage }

type Files = Map<Text, List<u8>>

// What would be read if the backup were copied over the store.
fn load_after_copying(backup: Files) -> Ledger {
  files = copy Fs.files
  io.remove_tree("copy")
  for from in [files, backup] {
    for path, contents in from {
      if path.strip_prefix("s/") is some(name) { Fs.files["copy/{name}"] = contents }
    }
  }

  load("copy")
}

test "whatever fails, no backup that's copied over a store hides a change" (
  attempts: [Attempt; 4],
) {
  make_sample_store()
  var backups = List<(Files, Ledger)>(), hasty_backups = List<Files>()
  for number, attempt in attempts {
    backups.push((copy Fs.files, load("s")))
    Disk.snapshot_at = attempt.backup_at
    match attempt.mishap {
      :nothing => {}
      :disk_error(stage) => Fs.failing_changes = [stage]
      :power_cut(stage, _) => Disk.power_loss_after = stage
    }

    write(attempt.kind, number) catch io.Error(_) {}
    if Disk.has_snapshot() { hasty_backups.push(Disk.at_snapshot().files) }
    Disk.snapshot_at = -1
    Fs.failing_changes = []
    if attempt.mishap is :power_cut(_, seed) { Disk.restart(seed) }

    shown = load("s")
    for (backup, shown_then) in backups {
      if shown_then != shown { expect load_after_copying(backup) fails :old_manifest(_) }
    }

    for backup in hasty_backups {
      expect (load_after_copying(backup) catch StoreError(:old_manifest(_)) { shown }) == shown
    }
  }
}

test "a failed write and then a power cut never leave a manifest that seems old" {
  make_sample_store()
  Fs.failing_changes = [each(0..16)]
  add(local("b", 1, 1)) catch io.Error(_) {}

  Fs.failing_changes = []
  Disk.power_loss_after = each(0..8)
  write(each(:new_commit, :cleanup), 1) catch io.Error(_) {}
  Disk.restart(each(0..10))
  expect load("s").registers.has("a")
}

test "a segment that can't be understood isn't skipped" {
  make_sample_store()
  var catalog = load_catalog(open("s"))
  catalog.changes.push(save_segment(open("s"), catalog, [0x7f]))
  save_manifest(open("s"), catalog.manifest())
  expect load("s") fails :unknown_format("00000003.segment")
}

test "any ledger reads back from a base, with its snapshots in order" (
  events: Events,
  order: List<u8>,
) {
  var unsent = model.commits_of(events), ledger = Ledger.new()
  for number, index in order {
    if unsent.is_empty() { break }
    expect ledger.add(unsent.swap_remove(Int(index) % unsent.size))
    if index % 3 == 0 { expect ledger.publish("p{index} {number}") }
  }

  ledger.clean_up()
  restored = bytes.try_decode<Ledger>(bytes.encode(ledger))
  expect restored == ledger and restored?.snapshots.keys() == ledger.snapshots.keys()
}
