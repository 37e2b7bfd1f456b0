// A set of parts, each of which is one file's bytes in one piece. It takes a bit for each part.
import bitset { BitSet }
import bytes { Bytes }
import ./layout { Layout }

// From one part of a collection to the next, the piece or the file goes up and neither goes down.
// So no two parts have the same `piece + file`, and that's the number that stands for each.
pub type PartSet { numbers: BitSet = BitSet.new() }

pub PartSet is Bytes

pub fn PartSet.new() -> PartSet { PartSet {} }

// Returns the parts of these pieces, leaving out those of the `excepted` files.
pub fn PartSet.of(layout: Layout, pieces: BitSet, excepted: [Size] = []) -> PartSet {
  claim every piece: Size, file: Size {
    result.has(layout, piece, file)
      == (layout.touches(piece, file) and pieces.has(piece) and not excepted.has(file))
  }

  skipped = BitSet.of(excepted)
  var numbers = BitSet.new(), file: Size = 0
  while file < layout.files.size {
    invariant every p: Size, f: Size {
      if layout.touches(p, f) {
        numbers.has(p + f) == (f < file and pieces.has(p) and not excepted.has(f))
      }
    }

    span = layout.pieces_of(file)
    next = pieces.first_from(span.start) else break
    if not skipped.has(file) {
      for piece in span.start..span.end {
        invariant every p: Size, f: Size {
          if layout.touches(p, f) {
            is_done = f < file or (f == file and p < piece)
            numbers.has(p + f) == (is_done and pieces.has(p) and not excepted.has(f))
          }
        }

        if pieces.has(piece) { numbers.add(piece + file) }
      }
    }

    // A few pieces mustn't cost a walk through every file.
    file = if next < span.end { file + 1 } else { max(file + 1, layout.files_before(next)) }
  }

  PartSet { numbers }
}

// A piece and a file that don't touch aren't a part, though they may add up to one's number.
pub fn PartSet.has(self, layout: Layout, piece: Size, file: Size) -> Bool {
  @numbers.has(piece + file) and file < layout.files.size and layout.pieces_of(file).has(piece)
}

pub fn PartSet.add(edit self, layout: Layout, piece: Size, file: Size) {
  proved require layout.touches(piece, file)
  claim every p: Size, f: Size {
    @has(layout, p, f) == (old @has(layout, p, f) or (p == piece and f == file))
  }

  @numbers.add(piece + file)
}

pub fn PartSet.remove(edit self, layout: Layout, piece: Size, file: Size) {
  claim every p: Size, f: Size {
    @has(layout, p, f) == (old @has(layout, p, f) and not (p == piece and f == file))
  }

  if @has(layout, piece, file) { @numbers.remove(piece + file) }
}

pub fn PartSet.remove_file(edit self, layout: Layout, file: Size) {
  require file < layout.files.size
  claim every p: Size, f: Size { @has(layout, p, f) == (old @has(layout, p, f) and f != file) }

  pieces = layout.pieces_of(file)
  for piece in pieces.start..pieces.end {
    invariant every p: Size, f: Size {
      @has(layout, p, f) == (old @has(layout, p, f) and not (f == file and p < piece))
    }

    @remove(layout, piece, file)
  }
}

pub fn PartSet.add_all(edit self, other: PartSet) { @numbers.add_all(other.numbers) }

pub fn PartSet.remove_all(edit self, other: PartSet) { @numbers.remove_all(other.numbers) }

// This is `==`, in terms that a proof can follow.
pub fn PartSet.is_same_as(self, other: PartSet) -> Bool {
  @numbers.has_all(other.numbers) and other.numbers.has_all(@numbers)
}
