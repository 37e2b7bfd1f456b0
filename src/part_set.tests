import ./samples { sample }

fn PartSet.list(self) -> List<(Int, Int)> {
  var parts = List<(Int, Int)>()
  for piece in 0..=sample.piece_count() {
    for file in 0..=sample.files.size {
      if @has(sample, piece, file) { parts.push((piece, file)) }
    }
  }

  parts
}

test "a set has the parts of its pieces, apart from the excepted files'" {
  expect PartSet.of(sample, BitSet.of([1, 4])).list() == [(1, 0), (1, 1), (1, 2), (4, 3)]
  expect PartSet.of(sample, BitSet.of([1, 3]), excepted: [2, 0]).list() == [(1, 1), (3, 3)]
}

test "a piece and a file that don't touch aren't taken for a part" {
  var parts = PartSet.of(sample, BitSet.of([1]))
  parts.remove(sample, 2, 0)
  parts.remove(sample, 0, 2)
  expect parts.list() == [(1, 0), (1, 1), (1, 2)]

  parts.remove(sample, 1, 1)
  expect parts.list() == [(1, 0), (1, 2)]
}
