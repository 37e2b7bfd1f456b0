// An edition is the files and the piece size. This is what's saved about one, so that it can be
// compared with later ones once its files are gone.
import ./layout { Layout, PieceSize }

pub type Digest = [u8; 32]

// A file is unchanged between two editions if all of this is the same in both.
pub data File { path: Text, size: Size, digest: Digest }

pub data Edition { piece_size: PieceSize, files: List<Frozen<File>> }

fn Edition.layout(self) -> Layout {
  Layout(@piece_size, @files.map(file => file.size)) catch _ {
    panic("an edition is within the limits, or it wouldn't have been published")
  }
}

// For each of these files, the number of the one that has its path in the other edition.
fn Edition.numbers_in(self, other: Edition) -> List<Size?> {
  var numbers = Map<Str, Size>()
  numbers.reserve(other.files.size)
  for number, file in other.files { numbers[file.path] = number }

  @files.map(file => numbers.get(file.path))
}

pub type Kind = removed | added | changed
pub data Difference { kind: Kind, file: Frozen<File> }

// How an earlier edition compares with the current one. No edition in between matters.
pub type Gap {
  pub readonly old_layout: Layout,
  pub readonly new_numbers: List<Size?>,  // For each old file, the new one that has its path.
  pub readonly origins: List<Size?>,      // For each new file, its old number if it's unchanged.
  // The files that are gone, in their old order, and then those that are new or different.
  pub readonly differences: List<Difference>,
}

pub fn Gap.new(from: Edition, to: Edition) -> Gap {
  new_numbers = from.numbers_in(to)
  var differences = List<Difference>()
  for file, number in new_numbers {
    if number is none {
      differences.push(Difference { kind: :removed, file: from.files[file] })
    }
  }

  var origins = to.numbers_in(from)
  for file in 0..to.files.size {
    if origins[file] is some(origin) and from.files[origin] == to.files[file] { continue }
    kind: Kind = if origins[file] is none { :added } else { :changed }
    differences.push(Difference { kind, file: to.files[file] })
    origins[file] = none
  }

  Gap { old_layout: from.layout(), new_numbers, origins, differences }
}
