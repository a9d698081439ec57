// The names and formats of a store's files.
part of store

data Segment { number: Size, checksum: u64 }
type Addition = change(Segment) | base(Segment)

// This is what the manifest's file holds. It can't tell by itself whether its `pending` segment
// counts, so commands work from the Catalog that protocol.stet makes of it.
data Manifest { base: Segment?, changes: List<Segment>, pending: Addition? }

Manifest is Bytes { is_saved = true }

const manifest_name = "manifest"

fn segment_name(number: Int) -> Text { "{number.zero_pad(8)}.segment" }

// Returns none for a name that no segment has.
fn segment_number(name: Str) -> Int? {
  number = try name.trim_suffix(".segment").to_int()
  if number >= 1 and name == segment_name(number) { number } else { none }
}

// A file that's being saved is named after the one that it's to become.
fn is_half_saved(name: Str) -> Bool {
  file_trees.is_unfinished(name) and (name.contains(manifest_name) or name.contains(".segment"))
}

// The file begins with the checksum of the rest.
fn read_manifest(folder: Folder) -> Manifest {
  claim if succeeds {
    any Folder.read returned contents {
      contents.le64(0) is some(sum)
        and xxh.xxh64(contents[8..]) == sum
        and bytes.try_decode<Manifest>(contents[8..]) == result
    }
  }

  saved = folder.read(manifest_name) catch io.Error { reason: :missing, .. } {
    fail StoreError.no_store
  }

  checksum = saved.le64(0) else fail StoreError.damaged(manifest_name)
  if xxh.xxh64(saved[8..]) != checksum { fail StoreError.damaged(manifest_name) }
  bytes.try_decode<Manifest>(saved[8..]) else fail StoreError.unknown_format(manifest_name)
}

fn save_manifest(folder: Folder, manifest: Manifest) {
  claim if succeeds {
    any Folder.save(_, _, contents, _, durable) returned _ {
      durable and contents.size >= 8 and bytes.spells(contents[8..], manifest)
    }
  }

  encoded = bytes.encode(manifest)
  folder.save(manifest_name, concat([xxh.xxh64(encoded).le_bytes(), encoded]))
}

fn load_segment<T: Bytes<bytes.Anywhere> + Owned>(folder: Folder, segment: Segment) -> T {
  // Rule 7: nothing is taken from a file that doesn't match its checksum.
  claim if succeeds {
    any Folder.read returned contents {
      xxh.xxh64(contents) == segment.checksum
        and bytes.try_decode<T>(contents) is some(decoded)
        and identical(result, decoded)
    }
  }

  claim Folder.read.calls.size <= 1

  name = segment_name(segment.number)
  saved = folder.read(name) catch io.Error { reason: :missing, .. } {
    fail StoreError.damaged(name)
  }

  if xxh.xxh64(saved) != segment.checksum { fail StoreError.damaged(name) }
  bytes.try_decode<T>(saved) else fail StoreError.unknown_format(name)
}
