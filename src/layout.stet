// Where the files and the pieces lie. Files are laid end to end, and the whole is cut into equal
// pieces that ignore their boundaries. Only the last piece may be shorter. Both count from 0.
import bitset { BitSet }

pub const max_piece_size = 16 << 20
pub const max_pieces = 1 << 18
pub const max_files = 100_000

pub type PieceSize = Int where 1 <= it <= max_piece_size

// The numbers from `start` up to, but not including, `end`.
pub data Span { start: Size, end: Size } where start <= end

pub fn Span.size(self) -> Size { @end - @start }

pub fn Span.has(self, number: Int) -> Bool { @start <= number < @end }

pub fn Span.any(self, test: fn(Size) -> Bool) -> Bool {
  for number in @start..@end {
    if test(number) { return true }
  }

  false
}

pub type Layout { pub readonly piece_size: PieceSize, pub readonly files: List<Span> }
  claim are_end_to_end(@files)
  claim every later in 0..@files.size {
    every earlier in 0..later { @files[earlier].end <= @files[later].start }
  }

spec fn are_end_to_end(files: [Span]) -> Bool {
  every i in 0..files.size {
    files[i].start == if i == 0 { 0 } else { files[i - 1].end }
  }
}

pub type TooLarge = too_many_files | too_many_pieces

pub TooLarge is Shown {
  fn text(self) -> LogLine {
    match self {
      :too_many_files => "the collection has over {max_files} files"
      :too_many_pieces => "the collection has over {max_pieces} pieces, so raise --piece-size"
    }
  }
}

pub fn Layout.new(piece_size: PieceSize, sizes: [Size]) -> Layout fails TooLarge {
  // These are README.md's limits, written out so that a slip in the constants is noticed.
  claim succeeds == (sizes.size <= 100_000 and sizes.sum() <= 262_144 * piece_size)
  claim if succeeds {
    result.piece_size == piece_size
      and result.files.size == sizes.size
      and result.total_size() == sizes.sum()
  }

  claim if succeeds {
    every i in 0..sizes.size { result.files[i].size() == sizes[i] }
  }

  if sizes.size > max_files { fail TooLarge.too_many_files }
  var files = List<Span>()
  for file, size in sizes {
    invariant (files.last()?.end else 0) == sizes[..file].sum() <= max_pieces * piece_size

    start = files.last()?.end else 0
    if size > max_pieces * piece_size - start { fail TooLarge.too_many_pieces }
    files.push(Span { start, end: start + size })
  }

  Layout { piece_size, files }
}

pub fn Layout.total_size(self) -> Size { @files.last()?.end else 0 }

pub fn Layout.piece_count(self) -> Size {
  claim every piece: Size { (piece < result) == (piece * @piece_size < @total_size()) }

  @total_size().ceil_div(@piece_size)
}

// A piece's bytes, where `contents` is the files laid end to end.
pub spec fn Layout.bytes_of(self, piece: Size, contents: [u8]) -> [u8] {
  contents[min(piece * @piece_size, contents.size)..min((piece + 1) * @piece_size, contents.size)]
}

// A piece touches a file if they have a byte in common.
pub spec fn Layout.touches(self, piece: Int, file: Int) -> Bool {
  0 <= file < @files.size
    and max(@files[file].start, piece * @piece_size)
      < min(@files[file].end, (piece + 1) * @piece_size)
}

// Whether a piece has the byte at this offset of a file.
pub spec fn Layout.has_byte(self, piece: Int, file: Int, offset: Int) -> Bool {
  0 <= file < @files.size and 0 <= offset < @files[file].size() and @piece_at(file, offset) == piece
}

pub spec fn Layout.piece_at(self, file: Int, offset: Int) -> Int {
  ((@files.get(file)?.start else 0) + offset) / @piece_size
}

// Returns the pieces that cover a file. An empty file has none.
pub fn Layout.pieces_of(self, file: Size) -> Span {
  require file < @files.size
  claim every piece: Int { result.has(piece) == @touches(piece, file) }

  bytes = @files[file]
  start = bytes.start / @piece_size
  Span { start, end: if bytes.size() == 0 { start } else { bytes.end.ceil_div(@piece_size) } }
}

// Whether all of a piece's bytes are this file's.
pub spec fn Layout.lies_within(self, piece: Int, file: Int) -> Bool {
  @touches(piece, file)
    and @files[file].start <= piece * @piece_size
    and min((piece + 1) * @piece_size, @total_size()) <= @files[file].end
}

// Returns a file's pieces, less those that it shares with a neighbor.
pub fn Layout.pieces_within(self, file: Size) -> Span {
  require file < @files.size
  claim every piece: Int { result.has(piece) == @lies_within(piece, file) }

  bytes = @files[file]
  start = bytes.start.ceil_div(@piece_size)
  end = if bytes.end == @total_size() { @piece_count() } else { bytes.end / @piece_size }
  Span { start, end: max(start, end) }
}

// The bytes that a piece and a file have in common. `offset` counts from the start of the file.
pub data Part { piece: Size, file: Size, offset: Size, size: Size }

// Whether this part lies earlier in the collection than another.
pub spec fn Part.comes_before(self, other: Part) -> Bool {
  @file < other.file or (@file == other.file and @piece < other.piece)
}

pub spec fn Layout.is_part(self, part: Part) -> Bool {
  if not @touches(part.piece, part.file) { return false }
  bytes = @files[part.file]
  bytes.start + part.offset == max(bytes.start, part.piece * @piece_size)
    and bytes.start + part.offset + part.size == min(bytes.end, (part.piece + 1) * @piece_size)
}

pub fn Layout.part(self, piece: Size, file: Size) -> Part {
  proved require @touches(piece, file)
  claim result.piece == piece and result.file == file and @is_part(result)

  bytes = @files[file]
  start = max(bytes.start, piece * @piece_size)
  end = min(bytes.end, (piece + 1) * @piece_size)
  Part { piece, file, offset: start - bytes.start, size: end - start }
}

// Counts the files that end before a piece begins.
pub fn Layout.files_before(self, piece: Size) -> Size {
  @files.partition_point(bytes => bytes.end <= piece * @piece_size)
}

// Returns what a piece is made of, in order.
pub fn Layout.parts_of(self, piece: Size) -> List<Part> {
  claim every part in result { part.piece == piece and @is_part(part) }

  // Together they're the piece, with no byte left out, repeated or out of place.
  claim @are_adjacent(result, piece * @piece_size)
  claim if piece < @piece_count() {
    @reach(result, piece * @piece_size) == min((piece + 1) * @piece_size, @total_size())
  }

  var parts = List<Part>()
  first = @files_before(piece)
  end = @files.partition_point(bytes => bytes.start < (piece + 1) * @piece_size)
  for file in first..end {
    invariant if first < end {
      @reach(parts, piece * @piece_size)
        == if file == first {
          piece * @piece_size
        } else {
          min(@files[file - 1].end, (piece + 1) * @piece_size)
        }
    }

    if @pieces_of(file).has(piece) { parts.push(@part(piece, file)) }
  }

  parts
}

// Where a part starts in the whole collection.
pub spec fn Layout.start_of(self, part: Part) -> Int {
  (@files.get(part.file)?.start else 0) + part.offset
}

// The first part starts at `start`, and each other one starts where the one before it ends.
pub spec fn Layout.are_adjacent(self, parts: [Part], start: Int) -> Bool {
  every i in 0..parts.size {
    @start_of(parts[i]) == if i == 0 { start } else { @start_of(parts[i - 1]) + parts[i - 1].size }
  }
}

// Where the last part ends in the whole collection, or `start` if there are none.
pub spec fn Layout.reach(self, parts: [Part], start: Int) -> Int {
  if parts.last() is some(part) { @start_of(part) + part.size } else { start }
}

// Returns what these pieces are made of, in the collection's order.
pub fn Layout.parts_in(self, listed: BitSet) -> List<Part> {
  claim every part in result { @is_part(part) }
  claim every piece: Size, file: Size {
    if listed.has(piece) and @touches(piece, file) { has_part(result, piece, file) }
  }

  claim every later in 0..result.size {
    every earlier in 0..later { result[earlier].comes_before(result[later]) }
  }

  var parts = List<Part>()
  for file in 0..@files.size {
    invariant every part in parts { @is_part(part) and part.file < file }

    pieces = @pieces_of(file)
    for piece in pieces.start..pieces.end {
      invariant every p: Size, f: Size {
        if (f < file or (f == file and p < piece)) and listed.has(p) and @touches(p, f) {
          has_part(parts, p, f)
        }
      }

      invariant every part in parts {
        part.file < file or (part.file == file and part.piece < piece)
      }

      if listed.has(piece) { parts.push(@part(piece, file)) }
    }
  }

  parts
}

// Counts what `parts_in` would return, without taking the memory for it.
pub fn Layout.count_parts_in(self, listed: BitSet) -> Int {
  var count = 0
  for file in 0..@files.size {
    pieces = @pieces_of(file)
    count += listed.count_in(pieces.start, pieces.end)
  }

  count
}

pub spec fn has_part(parts: [Part], piece: Int, file: Int) -> Bool {
  any part in parts { part.piece == piece and part.file == file }
}
