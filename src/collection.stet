// The published files, as they are on the server's disk.
import io
import ./layout { Layout, PieceSize }

pub type Collection { pub readonly layout: Layout, pub readonly names: List<Text> }

// Lays out every regular file in the folder and below it, in the order of their paths.
pub fn open(path: Path, piece_size: PieceSize) -> Collection {
  folder = io.Folder.open_to_read(path)
  files = folder.walk(enter: _ => true).filter(entry => entry.stat.kind is :file)
  Collection {
    layout: Layout(piece_size, files.map(file => Size(file.stat.size))),
    names: files.map(file => file.name),
  }
}
