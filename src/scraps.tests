import ./samples { download_of, sample }

fn summary(download: Download) -> List<Text> {
  advise(sample, download).map(scrap => {
    part = scrap.part
    "{scrap.advice.name} {part.file}[{part.offset}..{part.offset + part.size}]"
  })
}

test "a file's edge pieces bring scraps of its neighbors, which are then kept" {
  expect summary(download_of([2], [])) == ["await 0[4..6]", "await 1[0..1]", "await 3[0..2]"]
  expect summary(download_of([2], [1])) == ["keep 0[4..6]", "keep 1[0..1]", "await 3[0..2]"]
  expect summary(download_of([0, 1, 2, 3], [1])) == []
}

test "a dropped file is discarded, apart from what a wanted piece needs" {
  var download = download_of([0], [0, 1])
  download.select(sample, [2])
  expected: List<Text> = [
    "discard 0[0..4]", "keep 0[4..6]", "keep 1[0..1]", "reuse 2[0..1]", "await 3[0..2]",
  ]
  expect summary(download) == expected

  // A client that missed the reply sends the same selection again.
  download.select(sample, [2])
  expect summary(download) == expected
}

test "a file that's chosen again reuses whatever wasn't discarded" {
  var download = download_of([0], [0, 1])
  download.select(sample, [])
  download.discard(sample, [1])
  download.select(sample, [0])
  expect summary(download) == ["reuse 0[0..4]", "await 1[0..1]", "await 2[0..1]"]
}

test "a scrap from a piece that failed its check is reused only once the piece passes" {
  var download = download_of([0], [1])
  download.select(sample, [0, 1, 2, 3])
  expect summary(download) == ["reuse 1[0..1]", "reuse 2[0..1]"]

  download.record_check(sample, 1, false)
  expect summary(download) == []
  download.record_check(sample, 1, true)
  expect summary(download) == ["reuse 1[0..1]", "reuse 2[0..1]"]
}
