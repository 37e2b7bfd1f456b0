// The published files, as they are on the server's disk, and the digest of each piece.
import codec
import io
import sha256
import ./layout { Layout, PieceSize }

pub type Digest = [u8; 32]

pub type Collection {
  pub readonly layout: Layout,
  pub readonly names: List<Text>,
  pub readonly digests: List<Digest> = [],
  // This changes if the piece size does, or any file's name, size or contents.
  pub readonly fingerprint: Text = "",
  folder: io.Folder,
}

pub data Damaged { piece: Size }

pub Damaged is Shown {
  fn text(self) -> LogLine { "piece {@piece} has changed on disk" }
}

// Lays out every regular file in the folder and below it, in the order of their paths, and reads
// them all to hash the pieces.
pub fn open(path: Path, piece_size: PieceSize) -> Collection {
  folder = io.Folder.open_to_read(path)
  files = folder.walk(enter: _ => true).filter(entry => entry.stat.kind is :file)
  var collection = Collection {
    layout: Layout(piece_size, files.map(file => Size(file.stat.size))),
    names: files.map(file => file.name),
    folder,
  }

  for piece in 0..collection.layout.piece_count() {
    collection.digests.push(sha256.sha256(collection.read_unchecked(piece)))
  }

  collection.fingerprint = collection.compute_fingerprint()
  collection
}

fn Collection.compute_fingerprint(self) -> Text {
  var hash = sha256.Sha256.new()
  hash.add("{@layout.piece_size} {@names.size}\n")
  for file, name in @names {
    hash.add("{@layout.files[file].size()} {name.size} {name}\n")
  }

  for digest in @digests { hash.add(digest) }

  codec.hex(hash.digest())
}

// Fails if the piece on disk is no longer the one that was published.
pub fn Collection.read_piece(self, piece: Size) -> List<u8> {
  bytes = @read_unchecked(piece)
  if sha256.sha256(bytes) != @digests[piece] { fail Damaged { piece } }
  bytes
}

fn Collection.read_unchecked(self, piece: Size) -> List<u8> {
  var bytes = List<u8>()
  for part in @layout.parts_of(piece) {
    file = @folder.open(@names[part.file])
    bytes.append(file.read_exact(part.offset, part.size) else fail Damaged { piece })
  }

  bytes
}
