// An edition is the files and the piece size. This is what's saved about one, so that it can be
// compared with later ones once its files are gone.
import ./layout { Layout, PieceSize }

pub type Digest = [u8; 32]

// A file is unchanged between two editions if all of this is the same in both.
pub data File { path: Text, size: Size, digest: Digest }

pub data Edition { piece_size: PieceSize, files: List<Frozen<File>> }

spec fn Edition.has_path(self, path: Str) -> Bool {
  any file in @files { file.path == path }
}

// This is true of any folder's files.
spec fn Edition.has_distinct_paths(self) -> Bool {
  every later in 0..@files.size {
    every earlier in 0..later { @files[earlier].path != @files[later].path }
  }
}

fn Edition.layout(self) -> Layout {
  claim result.piece_size == @piece_size and result.files.size == @files.size
  claim every number, file in @files { result.files[number].size() == file.size }

  Layout(@piece_size, @files.map(file => file.size)) catch _ {
    panic("an edition is within the limits, or it wouldn't have been published")
  }
}

// For each of these files, the number of the one that has its path in the other edition.
fn Edition.numbers_in(self, other: Edition) -> List<Size?> {
  claim @is_numbered_as(result, other)

  var numbers = Map<Str, Size>()
  numbers.reserve(other.files.size)
  for number, file in other.files { numbers[file.path] = number }

  @files.map(file => numbers.get(file.path))
}

spec fn Edition.is_numbered_as(self, numbers: [Size?], other: Edition) -> Bool {
  numbers.size == @files.size and every i, file in @files {
    if numbers[i] is some(number) {
      number < other.files.size and other.files[number].path == file.path
    } else {
      not other.has_path(file.path)
    }
  }
}

pub type Kind = removed | added | changed
pub data Difference { kind: Kind, file: Frozen<File> }

spec fn Difference.is_between(self, from: Edition, to: Edition) -> Bool {
  match @kind {
    :removed => from.files.has(@file) and not to.has_path(@file.path)
    :added => to.files.has(@file) and not from.has_path(@file.path)
    :changed => to.files.has(@file) and from.has_path(@file.path) and not from.files.has(@file)
  }
}

// How an earlier edition compares with the current one. No edition in between matters.
pub type Gap {
  pub readonly old_layout: Layout,
  pub readonly new_numbers: List<Size?>,  // For each old file, the new one that has its path.
  pub readonly origins: List<Size?>,      // For each new file, its old number if it's unchanged.
  // The files that are gone, in their old order, and then those that are new or different.
  pub readonly differences: List<Difference>,
}

pub fn Gap.new(from: Edition, to: Edition) -> Gap {
  claim identical(result.old_layout, from.layout())
  claim from.is_numbered_as(result.new_numbers, to)

  // A file has an origin only if it's unchanged, and always if it is.
  claim result.origins.size == to.files.size
  claim every i, file in to.files {
    if result.origins[i] is some(origin) {
      origin < from.files.size and from.files[origin] == file
    } else {
      if from.has_distinct_paths() { not from.files.has(file) }
    }
  }

  // The differences are just the files that are gone, new or different.
  claim if from.has_distinct_paths() {
    every difference in result.differences { difference.is_between(from, to) }
  }

  claim every file in from.files {
    to.has_path(file.path) or any difference in result.differences { difference.file == file }
  }

  claim every file in to.files {
    from.files.has(file) or any difference in result.differences { difference.file == file }
  }

  new_numbers = from.numbers_in(to)
  var differences = List<Difference>()
  for file, number in new_numbers {
    if number is none {
      differences.push(Difference { kind: :removed, file: from.files[file] })
    }
  }

  var origins = to.numbers_in(from)
  for file in 0..to.files.size {
    if origins[file] is some(origin) and from.files[origin] == to.files[file] { continue }
    kind: Kind = if origins[file] is none { :added } else { :changed }
    differences.push(Difference { kind, file: to.files[file] })
    origins[file] = none
  }

  Gap { old_layout: from.layout(), new_numbers, origins, differences }
}

pub spec fn Gap.new_number_of(self, file: Size) -> Size? {
  if file < @new_numbers.size { @new_numbers[file] } else { none }
}

pub spec fn Gap.origin_of(self, file: Size) -> Size? {
  if file < @origins.size { @origins[file] } else { none }
}
