import ./samples { download_of, sample }

fn order_for(ranking: [Size], verified: [Size] = []) -> List<Size> {
  fetch_order(sample, download_of(ranking, verified))
}

test "preferred files come first" {
  expect order_for([3, 0]) == [3, 4, 0, 1]
  expect order_for([0, 3]) == [0, 1, 3, 4]
}

test "a shared piece is scheduled once, with the better of its files" {
  expect order_for([3, 2, 0]) == [3, 4, 1, 2, 0]
  expect order_for([1, 0, 2]) == [1, 0, 2, 3]
}

test "verified pieces and empty files need no fetching" {
  expect order_for([2, 0], verified: [1, 3]) == [2, 0]
  expect order_for([4]) == []
  expect order_for([]) == []
}
