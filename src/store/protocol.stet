// When a segment counts, and the steps by which a new one comes to.
//
// An empty file holds the place of the next segment. There's never a segment beyond the manifest's
// next one, and with an older manifest there always is, since making that file is the very step by
// which a change happens:
//
// 1. The new segment is saved.
// 2. The manifest names it as pending, which doesn't count yet.
// 3. The place after it is held, and from then on it counts.
// 4. The manifest lists it, so that it no longer depends on an empty file.
//
// Each step is one rename, so a crash leaves the old ledger or the new one.
part of store

fn Addition.number(self) -> Size {
  match self {
    :change(segment) | :base(segment) => segment.number
  }
}

// A pending segment counts if the place after it is held.
fn Manifest.given(self, names: [Text]) -> Manifest {
  if @pending is some(added) and names.has(segment_name(added.number() + 1)) {
    @after(added)
  } else {
    self
  }
}

fn Manifest.after(self, addition: Addition) -> Manifest {
  match addition {
    :change(segment) => Manifest { base: @base, changes: @changes + [segment], pending: none }
    :base(segment) => Manifest { base: segment, changes: [], pending: none }
  }
}

fn Manifest.next_number(self) -> Size {
  claim @base is not some(base) or base.number < result
  claim every listed in @changes { listed.number < result }
  claim @pending is not some(abandoned) or abandoned.number() + 1 < result

  // A segment that was left pending must never come to count, so the place after it stays free.
  skipped = if @pending is some(abandoned) { abandoned.number() + 1 } else { 0 }
  last = max(@changes.map(listed => listed.number).max() else 0, @base?.number else 0)
  max(last, skipped) + 1
}

// What's still pending in the result doesn't count.
fn load_manifest(folder: Folder) -> Manifest {
  claim if succeeds {
    last read_manifest returned saved
      and last Folder.list_names returned names
      and result == saved.given(names)
  }

  saved = read_manifest(folder)
  names = folder.list_names()
  manifest = saved.given(names)
  next = manifest.next_number()
  for name in names {
    if segment_number(name) is some(number) and number > next { fail StoreError.old_manifest(name) }
  }

  // A writer may have been killed between its rename and its sync. Nothing should be shown or built
  // on that a power cut could still take back.
  folder.sync()
  manifest
}

// Step 1. The segment gets a number after those in the manifest, so it replaces none that counts.
fn save_segment(folder: Folder, manifest: Manifest, contents: [u8]) -> Segment {
  claim if succeeds {
    result.checksum == xxh.xxh64(contents)
      and any Folder.save(_, _, saved, _, durable) returned _ { saved == contents and durable }
  }

  claim if succeeds {
    (manifest.base is not some(base) or base.number < result.number)
      and every listed in manifest.changes { listed.number < result.number }
  }

  segment = Segment { number: manifest.next_number(), checksum: xxh.xxh64(contents) }

  // If another store's files were swapped in, a segment that counts could have this number.
  check_unchanged(folder, manifest)
  folder.save(segment_name(segment.number), contents)
  segment
}

// Steps 2 to 4, which make a saved segment count. Returns the new manifest.
fn install(folder: Folder, manifest: Manifest, addition: Addition) -> Manifest {
  // The manifest loses nothing, and lists no more until an older one would be noticed.
  claim before save_manifest(_, saved) {
    (saved.base == manifest.base and saved.changes == manifest.changes)
      or (saved == manifest.after(addition) and hold_next_place(_, saved) returned _)
  }

  // No crash leaves a place held that the manifest doesn't account for.
  claim before hold_next_place(_, next) {
    last save_manifest(_, Manifest { ..manifest, pending: addition }) returned _
      and next == manifest.after(addition)
  }

  claim if succeeds {
    last save_manifest(_, result) returned _
      and hold_next_place(_, result) returned _
      and result == manifest.after(addition)
  }

  claim never uses files except [check_unchanged, save_manifest, hold_next_place]

  // A large segment is slow to save, so the files may have been swapped since step 1 looked.
  check_unchanged(folder, manifest)
  next = manifest.after(addition)
  save_manifest(folder, Manifest { ..manifest, pending: addition })
  hold_next_place(folder, next)
  save_manifest(folder, next)
  next
}

// Saves the manifest and holds the next place, without adding a segment. A command that writes does
// this when it has nothing to add, since an earlier run may have been stopped before it did both.
fn settle(folder: Folder, manifest: Manifest) {
  claim before save_manifest(_, saved) { saved == manifest }
  claim before hold_next_place(_, next) {
    last save_manifest(_, manifest) returned _ and next == manifest
  }

  claim if succeeds {
    last save_manifest(_, manifest) returned _ and hold_next_place(_, manifest) returned _
  }

  claim never uses files except [save_manifest, hold_next_place]

  save_manifest(folder, manifest)
  hold_next_place(folder, manifest)
}

fn hold_next_place(folder: Folder, manifest: Manifest) {
  claim if succeeds {
    any Folder.save(_, name, _, _, durable) returned _ {
      durable and name == segment_name(manifest.next_number())
    }
  }

  folder.save(segment_name(manifest.next_number()), [])
}

// The lock only keeps other commands out, so someone may have moved or copied another store's files
// into the folder. A writer looks before it saves a segment, and again before it touches the
// manifest, since either would damage that store.
fn check_unchanged(folder: Folder, manifest: Manifest) {
  claim if succeeds { last load_manifest returned manifest }

  if load_manifest(folder) != manifest { fail StoreError.replaced }
}

// Removes the segments that the base has replaced, and whatever crashes have left.
fn remove_leftovers(folder: Folder, manifest: Manifest) {
  next = manifest.next_number()
  for name in folder.list_names() {
    is_unlisted =
      segment_number(name) is some(number) and number < next and manifest.base?.number != number

    // If a power cut brings one back, the next cleanup removes it.
    if is_unlisted or is_half_saved(name) { folder.remove(name, durable: false) }
  }
}
