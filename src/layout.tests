test "a file is covered by the pieces that hold its bytes" {
  layout = Layout(4, [6, 0, 2, 5])
  expect layout.piece_count() == 4
  expect layout.pieces_of(0) == Span { start: 0, end: 2 }
  expect layout.pieces_of(1).size() == 0
  expect layout.pieces_of(2) == Span { start: 1, end: 2 }
  expect layout.pieces_of(3) == Span { start: 2, end: 4 }
}

test "a collection may be empty, or as large as the limits and no larger" {
  expect Layout(4, []).piece_count() == 0
  expect Layout(max_piece_size, [max_pieces * max_piece_size]).piece_count() == max_pieces
  expect Layout(2, [2 * max_pieces, 1]) fails :too_many_pieces
  expect Layout(2, List.filled(max_files + 1, Size(0))) fails :too_many_files
}

type SmallPieceSize = Int where 1 <= it <= 5
type SmallFileSize = Int where 0 <= it <= 12

test "the pieces' parts are the files' bytes, in order, cut into equal lengths" (
  piece_size: SmallPieceSize,
  sizes: List<SmallFileSize>,
) {
  var bytes = List<(Int, Int)>()
  for file, size in sizes {
    for offset in 0..size { bytes.push((file, offset)) }
  }

  layout = Layout(piece_size, sizes.map(size => Size(size)))
  pieces = bytes.chunks(piece_size).list()
  expect layout.piece_count() == pieces.size
  for piece, expected in pieces {
    var found = List<(Int, Int)>()
    for part in layout.parts_of(piece) {
      for at in 0..part.size { found.push((part.file, part.offset + at)) }
    }

    expect found == expected
  }
}

test "a piece lies within a file exactly when that file is its only part" (
  piece_size: SmallPieceSize,
  sizes: List<SmallFileSize>,
) {
  layout = Layout(piece_size, sizes.map(size => Size(size)))
  for file in 0..sizes.size {
    for piece in 0..=layout.piece_count() {
      owners = layout.parts_of(piece).map(part => part.file)
      expect layout.pieces_within(file).has(piece) == (owners == [file])
    }
  }
}
