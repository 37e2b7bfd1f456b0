// The current edition, with all that it takes to serve it.
part pieces, scan

import codec
import io
import sha256
import ./edition { Digest, Edition, File, Gap }
import ./layout { Layout, Part, PieceSize }

pub type Collection {
  pub readonly layout: Layout,
  pub readonly fingerprint: Text,
  // How the editions that members are still on compare with this one, by their fingerprints.
  pub readonly gaps: Map<Text, Frozen<Gap>>,
  digests: List<Digest>,      // Private, so that no reply can give one out.
  files: List<Frozen<File>>,  // Private too, as a file may be a whole piece.
  folder: io.Folder,
}
  claim @files.size == @layout.files.size

// `saved` is the scan's edition, as the store has it. Taking the files from there saves hashing
// them at each start, and keeps just one copy of their paths in memory.
pub fn Collection.new(
  take scan: Scan,
  take saved: Edition,
  take gaps: Map<Text, Frozen<Gap>>,
) -> Collection {
  require saved.files.size == scan.layout.files.size

  Scan { layout, fingerprint, digests, folder, .. } = take scan
  Collection { layout, fingerprint, gaps, digests, files: saved.files, folder }
}

pub fn Collection.path_of(self, file: Size) -> Str { @files[file].path }

pub spec fn Collection.has_digest(self, piece: Int, digest: [u8]) -> Bool {
  0 <= piece < @digests.size and digest == @digests[piece]
}

// Whether a member's digest of a piece is the published one.
pub fn Collection.matches(self, piece: Size, digest: [u8]) -> Bool {
  claim result == @has_digest(piece, digest)

  @digests.get(piece) is some(published) and digest == published
}

pub spec fn Collection.has_file_digest(self, file: Int, digest: [u8]) -> Bool {
  0 <= file < @files.size and digest == @files[file].digest
}

// Whether a member's digest of a whole file is the published one.
pub fn Collection.matches_file(self, file: Size, digest: [u8]) -> Bool {
  claim result == @has_file_digest(file, digest)

  @files.get(file) is some(published) and digest == published.digest
}

// Fails if the piece on disk is no longer the one that was published.
pub fn Collection.read_piece(self, piece: Size) -> List<u8> {
  claim if succeeds { @has_digest(piece, sha256.sha256(result)) }

  read_checked(@folder, @layout, :saved(@files), piece, @digests[piece])
}
