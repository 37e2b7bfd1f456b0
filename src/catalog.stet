// The editions that are saved, by their fingerprints.
import server/store
import ./edition { Edition, File }
import ./layout { PieceSize }

// The store limits a row to 64 MiB, which a large edition's paths could exceed.
const files_per_row = 1_000

pub type Catalog {
  piece_sizes: store.Table<Text, PieceSize> = store.Table(),
  files: store.Table<(Text, Int), List<Frozen<File>>> = store.Table(),
}

pub Catalog is store.Tables

pub fn Catalog.new() -> Catalog { Catalog {} }

pub fn Catalog.has(self, fingerprint: Str) -> Bool { @piece_sizes.has(fingerprint) }

pub fn Catalog.get(self, fingerprint: Str) -> Edition? {
  piece_size = try @piece_sizes.get(fingerprint)
  Edition { piece_size, files: @files.all().under(fingerprint).values().join([]) }
}

pub fn Catalog.add(edit self, fingerprint: Str, edition: Edition) {
  claim every other: Text { @has(other) == (other == fingerprint or old @has(other)) }

  @piece_sizes.put(fingerprint, edition.piece_size)
  for row, files in edition.files.chunks(files_per_row) { @files.put((fingerprint, row), files) }
}

pub fn Catalog.keep_only(edit self, fingerprints: [Text]) {
  claim every kept in fingerprints { @has(kept) == old @has(kept) }

  for fingerprint in @piece_sizes.all().keys() {
    if fingerprints.has(fingerprint) { continue }
    @piece_sizes.remove(fingerprint)
    for key in @files.all().under(fingerprint).keys() { @files.remove(key) }
  }
}
