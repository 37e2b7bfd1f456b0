// Which pieces a member should fetch, and in what order.
import bitset { BitSet }
import ./download { Download }
import ./layout { Layout }

pub fn fetch_order(layout: Layout, download: Download) -> List<Size> {
  // Every wanted piece that isn't verified is scheduled, and no other.
  claim every piece: Size {
    result.has(piece) == (download.wants(layout, piece) and not download.has_verified(piece))
  }

  // No piece is scheduled twice, however many chosen files share it.
  claim has_no_repeats(result)

  // The best file, the best two and so on are each finished as early as any order could.
  claim every count: Int { top_files_come_first(layout, download, count, result) }

  // A file's pieces are in ascending order, apart from those that go ahead with a better file.
  claim every rank: Size { ascends_at_rank(layout, download, rank, result) }

  var order = List<Size>(), scheduled = BitSet.new()
  for rank, file in download.ranking {
    pieces = layout.pieces_of(file)
    for piece in pieces.start..pieces.end {
      invariant every other: Size { scheduled.has(other) == order.has(other) }
      invariant every other: Size {
        order.has(other)
          == ((download.top_files_need(layout, rank, other) or pieces.start <= other < piece)
            and not download.has_verified(other))
      }

      invariant has_no_repeats(order)
      invariant every count: Int { top_files_come_first(layout, download, count, order) }
      invariant every other_rank: Size { ascends_at_rank(layout, download, other_rank, order) }

      if not download.has_verified(piece) and scheduled.add(piece) { order.push(piece) }
    }
  }

  order
}

spec fn has_no_repeats(order: [Size]) -> Bool {
  every later in 0..order.size {
    every earlier in 0..later { order[earlier] != order[later] }
  }
}

// Nothing that the `count` most preferred files need comes after a piece that they don't.
spec fn top_files_come_first(
  layout: Layout,
  download: Download,
  count: Int,
  order: [Size],
) -> Bool {
  every later in 0..order.size {
    every earlier in 0..later {
      if download.top_files_need(layout, count, order[later]) {
        download.top_files_need(layout, count, order[earlier])
      }
    }
  }
}

// The pieces that the file of this rank needs, and no better file does, are in ascending order.
spec fn ascends_at_rank(layout: Layout, download: Download, rank: Int, order: [Size]) -> Bool {
  every later in 0..order.size {
    every earlier in 0..later {
      if is_first_needed_at(layout, download, rank, order[earlier])
          and is_first_needed_at(layout, download, rank, order[later]) {
        order[earlier] < order[later]
      }
    }
  }
}

spec fn is_first_needed_at(layout: Layout, download: Download, rank: Int, piece: Int) -> Bool {
  download.top_files_need(layout, rank + 1, piece)
    and not download.top_files_need(layout, rank, piece)
}
