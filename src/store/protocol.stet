// When a segment counts, and the steps by which a new one comes to.
//
// An empty file holds the place of the next segment. There's never a segment beyond the manifest's
// next one, and with an older manifest there always is, since making that file is the very step by
// which a change happens:
//
// 1. The new segment is saved.
// 2. The manifest names it as pending, which doesn't count yet.
// 3. The place after it is held, and from then on it counts.
// 4. The manifest lists it, so that it no longer depends on an empty file.
//
// Each step is one rename, so a crash leaves the old ledger or the new one. A segment whose writer
// was stopped between steps 2 and 3 is abandoned, and never counts.
part of store

// The segments that count, and any that was abandoned. A reader holds no lock, so it may take a
// running writer's segment for abandoned, and then it just sees the store from before that change.
data Catalog { base: Segment?, changes: List<Segment>, abandoned: Addition? }

// A pending segment counts if the place after it is among the `names` in the folder.
fn Manifest.catalog(self, names: [Text]) -> Catalog {
  listed = Catalog { base: @base, changes: @changes, abandoned: @pending }
  if @pending is some(added) and names.has(segment_name(added.number() + 1)) {
    listed.after(added)
  } else {
    listed
  }
}

// An abandoned segment is saved as pending again, which keeps `next_number` clear of it.
fn Catalog.manifest(self) -> Manifest {
  claim result.catalog([]) == self

  Manifest { base: @base, changes: @changes, pending: @abandoned }
}

fn Catalog.after(self, addition: Addition) -> Catalog {
  match addition {
    :change(segment) => Catalog { base: @base, changes: @changes + [segment], abandoned: none }
    :base(segment) => Catalog { base: segment, changes: [], abandoned: none }
  }
}

fn Catalog.next_number(self) -> Size {
  claim @base is not some(base) or base.number < result
  claim every listed in @changes { listed.number < result }
  claim @abandoned is not some(added) or added.number() + 1 < result

  // An abandoned segment must never come to count, so the place after it stays free.
  skipped = if @abandoned is some(added) { added.number() + 1 } else { 0 }
  last = max(@changes.map(listed => listed.number).max() else 0, @base?.number else 0)
  max(last, skipped) + 1
}

fn Addition.number(self) -> Size {
  match self {
    :change(segment) | :base(segment) => segment.number
  }
}

fn load_catalog(folder: Folder) -> Catalog {
  claim if succeeds {
    last read_manifest returned manifest
      and last Folder.list_names returned names
      and result == manifest.catalog(names)
  }

  manifest = read_manifest(folder)
  names = folder.list_names()
  catalog = manifest.catalog(names)
  next = catalog.next_number()
  for name in names {
    if segment_number(name) is some(number) and number > next { fail StoreError.old_manifest(name) }
  }

  // A writer may have been killed between its rename and its sync. Nothing should be shown or built
  // on that a power cut could still take back.
  folder.sync()
  catalog
}

// Step 1. The segment gets a number after those in the catalog, so it replaces none that counts.
fn save_segment(folder: Folder, catalog: Catalog, contents: [u8]) -> Segment {
  claim if succeeds {
    result.checksum == xxh.xxh64(contents)
      and any Folder.save(_, _, saved, _, durable) returned _ { saved == contents and durable }
  }

  claim if succeeds {
    (catalog.base is not some(base) or base.number < result.number)
      and every listed in catalog.changes { listed.number < result.number }
  }

  segment = Segment { number: catalog.next_number(), checksum: xxh.xxh64(contents) }

  // If another store's files were swapped in, a segment that counts could have this number.
  check_unchanged(folder, catalog)
  folder.save(segment_name(segment.number), contents)
  segment
}

// Steps 2 to 4, which make a saved segment count. Returns the new catalog.
fn install(folder: Folder, catalog: Catalog, addition: Addition) -> Catalog {
  // The manifest loses nothing, and lists no more until an older one would be noticed.
  claim before save_manifest(_, saved) {
    (saved.base == catalog.base and saved.changes == catalog.changes)
      or (saved == catalog.after(addition).manifest()
        and hold_next_place(_, catalog.after(addition)) returned _)
  }

  // No crash leaves a place held that the manifest doesn't account for.
  claim before hold_next_place(_, next) {
    last save_manifest(_, Manifest { ..catalog.manifest(), pending: addition }) returned _
      and next == catalog.after(addition)
  }

  claim if succeeds {
    last save_manifest(_, result.manifest()) returned _
      and hold_next_place(_, result) returned _
      and result == catalog.after(addition)
  }

  claim never uses files except [check_unchanged, save_manifest, hold_next_place]

  // A large segment is slow to save, so the files may have been swapped since step 1 looked.
  check_unchanged(folder, catalog)
  next = catalog.after(addition)
  save_manifest(folder, Manifest { ..catalog.manifest(), pending: addition })
  hold_next_place(folder, next)
  save_manifest(folder, next.manifest())
  next
}

// Saves the manifest and holds the next place, without adding a segment. A command that writes does
// this when it has nothing to add, since an earlier run may have been stopped before it did both.
fn settle(folder: Folder, catalog: Catalog) {
  claim before save_manifest(_, saved) { saved == catalog.manifest() }
  claim before hold_next_place(_, next) {
    last save_manifest(_, catalog.manifest()) returned _ and next == catalog
  }

  claim if succeeds {
    last save_manifest(_, catalog.manifest()) returned _ and hold_next_place(_, catalog) returned _
  }

  claim never uses files except [save_manifest, hold_next_place]

  save_manifest(folder, catalog.manifest())
  hold_next_place(folder, catalog)
}

fn hold_next_place(folder: Folder, catalog: Catalog) {
  claim if succeeds {
    any Folder.save(_, name, _, _, durable) returned _ {
      durable and name == segment_name(catalog.next_number())
    }
  }

  folder.save(segment_name(catalog.next_number()), [])
}

// The lock only keeps other commands out, so someone may have moved or copied another store's files
// into the folder. A writer looks before it saves a segment, and again before it touches the
// manifest, since either would damage that store.
fn check_unchanged(folder: Folder, catalog: Catalog) {
  claim if succeeds { last load_catalog returned catalog }

  if load_catalog(folder) != catalog { fail StoreError.replaced }
}

// Removes the segments that the base has replaced, and whatever crashes have left.
fn remove_leftovers(folder: Folder, catalog: Catalog) {
  next = catalog.next_number()
  for name in folder.list_names() {
    is_unlisted =
      segment_number(name) is some(number) and number < next and catalog.base?.number != number

    // If a power cut brings one back, the next cleanup removes it.
    if is_unlisted or is_half_saved(name) { folder.remove(name, durable: false) }
  }
}
