import sha256
import ./edition { Edition, File }
import ./layout { PieceSize }
import ./samples { download_of, sample }

fn Download.complete_files(self) -> List<Size> {
  @status(sample).filter(status => status.is_complete()).map(status => status.file)
}

test "a file is complete only once its edge pieces are verified too" {
  expect download_of([2], [1, 2]).status(sample)
    == [FileStatus { file: 2, pieces: 3, missing: 1, has_part_apart: false }]
  expect download_of([2], [2, 3]).complete_files() == []
  expect download_of([2], [1, 2, 3]).complete_files() == [2]
}

test "an empty file is complete as soon as it's chosen" {
  expect download_of([4], []).complete_files() == [4]
}

test "a whole file that came as a scrap isn't finished until it's chosen and moved" {
  var download = download_of([0], [0, 1])
  expect download.complete_files() == [0]
  expect download.finished_by(sample, 1) == [0]

  download.select(sample, [1])
  expect download.complete_files() == []

  download.confirm_moves(sample, [Move { piece: 1, file: 1 }])
  expect download.complete_files() == [1]
}

test "a failed check takes back every file that the piece touches" {
  var download = download_of([0, 1, 3], [0, 1, 3, 4])
  download.record_check(sample, 1, false)
  expect download.complete_files() == [3]
}

test "a discard that includes a wanted piece gives up nothing" {
  var download = download_of([0], [0, 1])
  download.select(sample, [2])
  expect download.discard(sample, [0, 1]) fails :still_needed
  expect download.verified.list() == [0, 1]

  download.discard(sample, [0, 0, 4])
  expect download.verified.list() == [1]
}

test "unknown, repeated and unwanted numbers are rejected" {
  var download = download_of([0], [])
  expect download.select(sample, [1, 5]) fails :no_such_file
  expect download.select(sample, [1, 2, 1]) fails :repeated_file
  expect download.record_check(sample, 5, true) fails :no_such_piece
  expect download.record_check(sample, 2, true) fails :not_wanted
  expect download.discard(sample, [1 << 56]) fails :no_such_piece
}

// ## Files that a member already has

test "a whole file verifies its own pieces, and none that it shares" {
  (file, pieces): (Size, List<Size>) = each((0, [0]), (1, []), (2, [2]), (3, [4]), (4, []))
  var download = download_of([0, 1, 2, 3, 4], [])
  download.record_whole_file(sample, file, true)
  expect download.verified.list() == pieces
  expect download.complete_files() == [4]
}

test "a whole file's parts count as moved, and its neighbors' don't" {
  var download = download_of([0], [1])
  download.select(sample, [1, 2, 3])
  download.record_check(sample, 3, true)
  download.record_whole_file(sample, 2, true)
  expect download.complete_files() == [2]
}

test "a file that's unknown, unchosen or different changes nothing" {
  var download = download_of([0], [0])
  expect download.record_whole_file(sample, 5, each(true, false)) fails :no_such_file
  expect download.record_whole_file(sample, 2, each(true, false)) fails :not_wanted
  expect download.record_whole_file(sample, 0, false) fails :mismatch
  expect download == download_of([0], [0])
}

// ## Upgrading

fn edition_of(piece_size: PieceSize, contents: [(Str, Str)]) -> Edition {
  files = contents.map(((path, text)) => {
    Frozen.of(File { path, size: text.size, digest: sha256.sha256(text) })
  })

  Edition { piece_size, files }
}

// These lie as `sample` has them.
const first_files: [(Str, Str)] = [
  ("a", "AAAAaa"),
  ("b", "B"),
  ("c", "cCCCCcc"),
  ("d", "ddD"),
  ("e", ""),
]

fn layout_of(piece_size: PieceSize, contents: [(Str, Str)]) -> Layout {
  Layout(piece_size, contents.map(file => file.1.size))
}

fn Download.upgraded_to(self, piece_size: PieceSize, contents: [(Str, Str)]) -> Download {
  gap = Gap(edition_of(4, first_files), edition_of(piece_size, contents))
  @upgraded(gap, layout_of(piece_size, contents))
}

test "an upgrade keeps the chosen paths that are left, in their order" {
  files = [("0", "new"), ("a", "changed"), ("d", "ddD"), ("e", ""), ("z", "B")]
  expect download_of([3, 1, 4, 0], []).upgraded_to(4, files).ranking == [2, 3, 1]
}

test "a new piece is verified only if all the old ones that it's made from were" {
  download = download_of([0, 1, 2, 3], [0, 1, 3, 4])
  expect download.upgraded_to(3, first_files).verified.list() == [0, 1, 4, 5]
  expect download.upgraded_to(8, first_files).verified.list() == [0, 2]
  expect download.upgraded_to(17, first_files).verified.list() == []
}

test "no byte of a changed or renamed file carries over, and an empty file gets in no piece's way" {
  files = [("a", "AAAAaX"), ("bb", "B"), ("d", "ddD"), ("e", "E")]
  download = download_of([0, 1, 2, 3], [0, 1, 2, 3, 4])
  expect download.upgraded_to(1, files).verified.list() == [7, 8, 9]

  with_empty_files = [("b", "B"), ("c", ""), ("cc", ""), ("d", "ddD")]
  expect download.upgraded_to(4, with_empty_files).verified.list() == [0]
}

test "a new part is apart if any of its bytes was, even in a piece that was never verified" {
  var download = download_of([0], [])
  download.select(sample, [2])
  layout = layout_of(3, first_files)
  set_apart = download.upgraded_to(3, first_files).set_apart
  expect [2, 3, 4].map(piece => set_apart.has(layout, piece, 2)) == [true, false, false]
}
