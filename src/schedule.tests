//     piece  0    1    2    3    4
//     file   0000 0012 2222 2233 3    File 4 is empty.
const sample: Layout = Layout(4, [6, 1, 7, 3, 0])

fn order_for(ranking: [Size], verified: [Size] = []) -> List<Size> {
  var download = Download {}
  download.select(sample, ranking)
  for piece in verified { download.record_check(sample, piece, true) }

  fetch_order(sample, download)
}

test "preferred files come first" {
  expect order_for([3, 0]) == [3, 4, 0, 1]
  expect order_for([0, 3]) == [0, 1, 3, 4]
}

test "a shared piece is scheduled once, with the better of its files" {
  expect order_for([3, 2, 0]) == [3, 4, 1, 2, 0]
  expect order_for([1, 0, 2]) == [1, 0, 2, 3]
}

test "verified pieces and empty files need no fetching" {
  expect order_for([2, 0], verified: [1, 3]) == [2, 0]
  expect order_for([4]) == []
  expect order_for([]) == []
}
