// An edition is the files and the piece size. This is what's saved about one, so that it can be
// compared with later ones once its files are gone.
import ./layout { PieceSize }

pub type Digest = [u8; 32]

// A file is unchanged between two editions if all of this is the same in both.
pub data File { path: Text, size: Size, digest: Digest }

pub data Edition { piece_size: PieceSize, files: List<Frozen<File>> }
