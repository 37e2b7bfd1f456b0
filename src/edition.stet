// An edition is the files and the piece size. This is what's saved about one, so that it can be
// compared with later ones once its files are gone.
import ./layout { Layout, PieceSize }

pub type Digest = [u8; 32]

// A file is unchanged between two editions if all of this is the same in both.
pub data File { path: Text, size: Size, digest: Digest }

pub data Edition { piece_size: PieceSize, files: List<Frozen<File>> }

pub fn Edition.layout(self) -> Layout {
  Layout(@piece_size, @files.map(file => file.size)) catch _ {
    panic("an edition is within the limits, or it wouldn't have been published")
  }
}

// For each of these files, the number of the one that has its path in the other edition.
pub fn Edition.numbers_in(self, other: Edition) -> List<Size?> {
  var numbers = Map<Str, Size>()
  for number, file in other.files { numbers[file.path] = number }

  @files.map(file => numbers.get(file.path))
}

// A member's own edition, and the current one. No edition in between matters.
pub data Gap { from: Edition, to: Edition }

// For each file of the current edition, its old number if it's unchanged.
pub fn Gap.origins(self) -> List<Size?> {
  var origins = @to.numbers_in(@from)
  for file in 0..origins.size {
    if origins[file] is some(origin) and @from.files[origin] != @to.files[file] {
      origins[file] = none
    }
  }

  origins
}

pub type Kind = removed | added | changed
pub data Difference { kind: Kind, path: Str }

// Returns the files that are gone, in their old order, and then those that are new or different.
pub fn Gap.differences(self) -> List<Difference> {
  var differences = List<Difference>()
  for file, number in @from.numbers_in(@to) {
    if number is none {
      differences.push(Difference { kind: :removed, path: @from.files[file].path })
    }
  }

  for file, number in @to.numbers_in(@from) {
    if number is some(earlier) and @from.files[earlier] == @to.files[file] { continue }
    kind: Kind = if number is none { :added } else { :changed }
    differences.push(Difference { kind, path: @to.files[file].path })
  }

  differences
}
