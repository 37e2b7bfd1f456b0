import ./samples { download_of, sample }

fn Download.complete_files(self) -> List<Size> {
  @status(sample).filter(status => status.is_complete()).map(status => status.file)
}

test "a file is complete only once its edge pieces are verified too" {
  expect download_of([2], [1, 2]).status(sample)
    == [FileStatus { file: 2, pieces: 3, missing: 1, has_part_apart: false }]
  expect download_of([2], [2, 3]).complete_files() == []
  expect download_of([2], [1, 2, 3]).complete_files() == [2]
}

test "an empty file is complete as soon as it's chosen" {
  expect download_of([4], []).complete_files() == [4]
}

test "a whole file that came as a scrap isn't finished until it's chosen and moved" {
  var download = download_of([0], [0, 1])
  expect download.complete_files() == [0]
  expect download.finished_by(sample, 1) == [0]

  download.select(sample, [1])
  expect download.complete_files() == []

  download.confirm_moves(sample, [Move { piece: 1, file: 1 }])
  expect download.complete_files() == [1]
}

test "a failed check takes back every file that the piece touches" {
  var download = download_of([0, 1, 3], [0, 1, 3, 4])
  download.record_check(sample, 1, false)
  expect download.complete_files() == [3]
}

test "a discard that includes a wanted piece gives up nothing" {
  var download = download_of([0], [0, 1])
  download.select(sample, [2])
  expect download.discard(sample, [0, 1]) fails :still_needed
  expect download.holdings.verified.list() == [0, 1]

  download.discard(sample, [0, 0, 4])
  expect download.holdings.verified.list() == [1]
}

test "unknown, repeated and unwanted numbers are rejected" {
  var download = download_of([0], [])
  expect download.select(sample, [1, 5]) fails :no_such_file
  expect download.select(sample, [1, 2, 1]) fails :repeated_file
  expect download.record_check(sample, 5, true) fails :no_such_piece
  expect download.record_check(sample, 2, true) fails :not_wanted
  expect download.discard(sample, [1 << 56]) fails :no_such_piece
}
