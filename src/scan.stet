// What a start finds in the folder. That's enough to tell whether it's a new edition, and to save
// it as one, but not to serve it.
part of collection

pub type Scan {
  pub readonly layout: Layout,
  pub readonly paths: List<Text>,
  // This changes if the piece size does, or any file's path, size or contents.
  pub readonly fingerprint: Text,
  digests: List<Digest>,
  folder: io.Folder,
}

// Lays out every regular file in the folder and below it, in the order of their paths, and reads
// them all to hash the pieces.
pub fn Scan.of(path: Path, piece_size: PieceSize) -> Scan {
  claim never uses files except [files.read]

  // Each piece's digest is that of its place in the files, if they don't change meanwhile.
  claim if succeeds { result.digests.size == result.layout.piece_count() }
  claim if succeeds {
    every contents: List<u8> {
      if is_on_disk(result.layout, :listed(result.paths), contents) {
        every piece, digest in result.digests {
          digest == sha256.sha256(result.layout.bytes_of(piece, contents))
        }
      }
    }
  }

  folder = io.Folder.open_to_read(path)
  files = list_files(folder)
  layout = Layout(piece_size, files.map(file => Size(file.stat.size)))
  paths = files.map(file => file.name)
  var digests = List<Digest>()
  for piece in 0..layout.piece_count() {
    digests.push(sha256.sha256(read_unchecked(folder, layout, :listed(paths), piece)))
  }

  fingerprint = fingerprint_of(layout, paths, digests)
  Scan { layout, paths, fingerprint, digests, folder }
}

fn list_files(folder: io.Folder) -> List<io.Entry> {
  var entries = folder.walk(enter: _ => true)
  entries.retain(entry => entry.stat.kind is :file)
  entries
}

// Lists the folder again, and returns a path that has been added, removed or resized since the
// scan.
pub fn Scan.find_changed_path(self) -> Text? {
  claim if succeeds {
    any list_files(_) returned found { (result is none) == @is_listed_as(found) }
  }

  found = list_files(@folder)
  for file, path in @paths {
    invariant file <= found.size
      and every earlier in 0..file { @has_entry(earlier, found[earlier]) }

    entry = found.get(file) else return path
    if entry.name == path and entry.stat.size == @layout.files[file].size() { continue }

    // Both lists are in the same order, so if this file comes later now, that one is new.
    return if found.any(other => other.name == path) { entry.name } else { path }
  }

  found.get(@paths.size)?.name
}

spec fn Scan.is_listed_as(self, found: [io.Entry]) -> Bool {
  found.size == @paths.size and every file, entry in found { @has_entry(file, entry) }
}

spec fn Scan.has_entry(self, file: Size, entry: io.Entry) -> Bool {
  @paths.get(file) == entry.name and @layout.files.get(file)?.size() == entry.stat.size
}

fn fingerprint_of(layout: Layout, paths: [Text], digests: [Digest]) -> Text {
  var hash = sha256.Sha256.new()
  hash.add("{layout.piece_size} {paths.size}\n")
  for file, path in paths { hash.add("{layout.files[file].size()} {path.size} {path}\n") }

  for digest in digests { hash.add(digest) }

  codec.hex(hash.digest())
}

// Reads the files again to hash each one. That goes through the pieces' checks, so that a file
// which has changed since the scan can't be saved under this fingerprint with other contents.
pub fn Scan.read_edition(self) -> Edition {
  var files = List<Frozen<File>>(), piece: Size = 0, bytes = List<u8>(), at: Size = 0
  files.reserve(@paths.size)
  for file, span in @layout.files {
    var hash = sha256.Sha256.new(), left = span.size()
    while left > 0 {
      if at == bytes.size {
        bytes = read_checked(@folder, @layout, :listed(@paths), piece, @digests[piece])
        piece += 1
        at = 0
      }

      size = min(left, bytes.size - at)
      hash.add(bytes[at..at + size])
      at += size
      left -= size
    }

    files.push(Frozen.of(File { path: @paths[file], size: span.size(), digest: hash.digest() }))
  }

  Edition { piece_size: @layout.piece_size, files }
}
