// The published files, as they are on the server's disk, and the digest of each piece.
import codec
import io
import sha256
import ./edition { Digest, Edition, File, Gap }
import ./layout { Layout, Part, PieceSize }

pub type Collection {
  pub readonly layout: Layout,
  pub readonly names: List<Text>,
  digests: List<Digest> = [],      // Private, so that no reply can give one out.
  files: List<Frozen<File>> = [],  // Private too, as a file may be a whole piece.
  // This changes if the piece size does, or any file's name, size or contents.
  pub readonly fingerprint: Text = "",
  // How the editions that members are still on compare with this one, by their fingerprints.
  pub gaps: Map<Text, Frozen<Gap>> = Map(),
  folder: io.Folder,
}

pub data Damaged { piece: Size }

pub Damaged is Shown {
  fn text(self) -> LogLine { "piece {@piece} has changed on disk" }
}

// Lays out every regular file in the folder and below it, in the order of their paths, and reads
// them all to hash the pieces.
pub fn open(path: Path, piece_size: PieceSize) -> Collection {
  claim never uses files except [files.read]

  // Each piece's digest is that of its place in the files, if they don't change meanwhile.
  claim if succeeds { result.digests.size == result.layout.piece_count() }
  claim if succeeds {
    every contents: List<u8> {
      if result.is_on_disk(contents) {
        every piece, digest in result.digests {
          digest == sha256.sha256(result.layout.bytes_of(piece, contents))
        }
      }
    }
  }

  folder = io.Folder.open_to_read(path)
  files = list_files(folder)
  var collection = Collection {
    layout: Layout(piece_size, files.map(file => Size(file.stat.size))),
    names: files.map(file => file.name),
    folder,
  }

  for piece in 0..collection.layout.piece_count() {
    collection.digests.push(sha256.sha256(collection.read_unchecked(piece)))
  }

  collection.fingerprint = collection.compute_fingerprint()
  collection
}

fn list_files(folder: io.Folder) -> List<io.Entry> {
  var entries = folder.walk(enter: _ => true)
  entries.retain(entry => entry.stat.kind is :file)
  entries
}

// Lists the folder again, and returns a path that has been added, removed or resized since `open`.
pub fn Collection.find_changed_path(self) -> Text? {
  claim if succeeds {
    any list_files(_) returned found { (result is none) == @is_listed_as(found) }
  }

  found = list_files(@folder)
  for file, name in @names {
    invariant file <= found.size
      and every earlier in 0..file { @has_entry(earlier, found[earlier]) }

    entry = found.get(file) else return name
    if entry.name == name and entry.stat.size == @layout.files[file].size() { continue }

    // Both lists are in the same order, so if this file comes later now, that one is new.
    return if found.any(other => other.name == name) { entry.name } else { name }
  }

  found.get(@names.size)?.name
}

spec fn Collection.is_listed_as(self, found: [io.Entry]) -> Bool {
  found.size == @names.size and every file, entry in found { @has_entry(file, entry) }
}

spec fn Collection.has_entry(self, file: Size, entry: io.Entry) -> Bool {
  @names.get(file) == entry.name and @layout.files.get(file)?.size() == entry.stat.size
}

fn Collection.compute_fingerprint(self) -> Text {
  var hash = sha256.Sha256.new()
  hash.add("{@layout.piece_size} {@names.size}\n")
  for file, name in @names {
    hash.add("{@layout.files[file].size()} {name.size} {name}\n")
  }

  for digest in @digests { hash.add(digest) }

  codec.hex(hash.digest())
}

// Reads the files again to hash each one. That goes through the pieces' checks, so that a file
// which has changed since `open` can't be saved under this fingerprint with other contents.
pub fn Collection.read_edition(self) -> Edition {
  var files = List<Frozen<File>>(), piece: Size = 0, bytes = List<u8>(), at: Size = 0
  files.reserve(@names.size)
  for file, span in @layout.files {
    var hash = sha256.Sha256.new(), left = span.size()
    while left > 0 {
      if at == bytes.size {
        bytes = @read_piece(piece)
        piece += 1
        at = 0
      }

      size = min(left, bytes.size - at)
      hash.add(bytes[at..at + size])
      at += size
      left -= size
    }

    files.push(Frozen.of(File { path: @names[file], size: span.size(), digest: hash.digest() }))
  }

  Edition { piece_size: @layout.piece_size, files }
}

pub spec fn Collection.has_digest(self, piece: Int, digest: [u8]) -> Bool {
  0 <= piece < @digests.size and digest == @digests[piece]
}

// Whether a member's digest of a piece is the published one.
pub fn Collection.matches(self, piece: Size, digest: [u8]) -> Bool {
  claim result == @has_digest(piece, digest)

  @digests.get(piece) is some(published) and digest == published
}

// Takes the files' digests from this collection's saved edition, so that a start needn't hash them.
pub fn Collection.use_file_digests(edit self, take saved: Edition) { @files = saved.files }

pub spec fn Collection.has_file_digest(self, file: Int, digest: [u8]) -> Bool {
  0 <= file < @files.size and digest == @files[file].digest
}

// Whether a member's digest of a whole file is the published one.
pub fn Collection.matches_file(self, file: Size, digest: [u8]) -> Bool {
  claim result == @has_file_digest(file, digest)

  @files.get(file) is some(published) and digest == published.digest
}

// Fails if the piece on disk is no longer the one that was published.
pub fn Collection.read_piece(self, piece: Size) -> List<u8> {
  claim if succeeds { @has_digest(piece, sha256.sha256(result)) }

  bytes = @read_unchecked(piece)
  if sha256.sha256(bytes) != @digests[piece] { fail Damaged { piece } }
  bytes
}

fn Collection.read_unchecked(self, piece: Size) -> List<u8> {
  claim never uses files except [files.read]
  claim every contents: List<u8> {
    if succeeds and piece < @layout.piece_count() and @is_on_disk(contents) {
      result == @layout.bytes_of(piece, contents)
    }
  }

  var bytes = List<u8>()
  parts = @layout.parts_of(piece)
  spec start = piece * @layout.piece_size
  for done, part in parts {
    invariant start + bytes.size == @layout.reach(parts[..done], start)
    invariant every contents: List<u8> {
      if @is_on_disk(contents) {
        every at, byte in bytes { contents.get(start + at) == byte }
      }
    }

    bytes.append(@read_part(part))
  }

  bytes
}

fn Collection.read_part(self, part: Part) -> List<u8> {
  proved require @layout.is_part(part)
  claim if succeeds { result.size == part.size }
  claim every contents: List<u8> {
    if succeeds and @is_on_disk(contents) {
      every at, byte in result { contents.get(@layout.start_of(part) + at) == byte }
    }
  }

  file = @folder.open(@names[part.file])
  file.read_exact(part.offset, part.size) else fail Damaged { piece: part.piece }
}

// `contents` is the files laid end to end, as every read of them has found them so far.
spec fn Collection.is_on_disk(self, contents: [u8]) -> Bool {
  contents.size == @layout.total_size() and every io.Folder.open(_, name) returned opened {
    every file, span in @layout.files {
      if @names.get(file) == name {
        span.end <= contents.size and io.holds(opened.name, contents[span.start..span.end])
      }
    }
  }
}
