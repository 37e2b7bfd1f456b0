// How a download is saved. It takes two rows, so that verifying a piece doesn't write a long
// ranking again.
//
// This is the only file that knows about data from before MOVED. A server of that time kept no
// parts apart. It saved the ranking before the latest change as `previous`, and the pieces that had
// been verified ever since as `carried_over`. It listed those pieces' parts to reuse if their files
// were newly chosen. Nothing writes those two fields any more, but a row has them until it's
// replaced.
part of download

pub type Selection { ranking: List<Size> = [], previous: List<Size> = [] }

pub Selection is Bytes

pub fn Selection.new() -> Selection { Selection {} }

pub fn Selection.of(download: Download) -> Selection { Selection { ranking: download.ranking } }

// Whether this row needn't be written again. `previous` means nothing without `carried_over`.
pub fn Selection.records(self, download: Download) -> Bool {
  claim result == identical(@ranking, download.ranking)

  @ranking == download.ranking
}

pub type Holdings {
  verified: BitSet = BitSet.new(),
  carried_over: BitSet = BitSet.new(),
  set_apart: PartSet = PartSet.new(),
}
  claim @verified.has_all(@carried_over)

pub Holdings is Bytes

pub fn Holdings.new() -> Holdings { Holdings {} }

pub fn Holdings.of(download: Download) -> Holdings {
  Holdings { verified: download.verified, set_apart: download.set_apart }
}

// Whether this row needn't be written again. An old one always has to be, or a part that has been
// moved would be set apart once more.
pub fn Holdings.records(self, download: Download) -> Bool {
  claim if result {
    every piece: Int {
      @verified.has(piece) == download.has_verified(piece) and not @carried_over.has(piece)
    }
  }

  claim if result {
    every layout: Layout, piece: Size, file: Size {
      @set_apart.has(layout, piece, file) == download.set_apart.has(layout, piece, file)
    }
  }

  not @is_old()
    and @verified.has_all(download.verified)
    and download.verified.has_all(@verified)
    and @set_apart.is_same_as(download.set_apart)
}

fn Holdings.is_old(self) -> Bool { @carried_over.first_from(0) is not none }

// The parts that an old server listed to reuse are set apart. That takes the edition's layout, so
// it can't be done as the store is opened.
pub fn Download.from_rows(
  selection: Selection,
  take holdings: Holdings,
  layout: Layout,
) -> Download {
  claim identical(result.ranking, selection.ranking)
  claim identical(result.verified, (old holdings).verified)
  claim if every piece: Int { not (old holdings).carried_over.has(piece) } {
    identical(result.set_apart, (old holdings).set_apart)
  }

  claim every piece: Size, file: Size {
    was_to_reuse = layout.touches(piece, file)
      and selection.ranking.has(file)
      and (old holdings).carried_over.has(piece)
      and not selection.previous.has(file)
    result.is_apart(layout, piece, file)
      == (result.is_scrap(layout, piece, file)
        or (old holdings).set_apart.has(layout, piece, file)
        or was_to_reuse)
  }

  if holdings.is_old() {
    holdings.set_apart.add_all(
      PartSet.of(layout, holdings.carried_over, excepted: selection.previous)
    )
  }

  Download {
    ranking: selection.ranking,
    verified: holdings.verified,
    set_apart: holdings.set_apart,
  }
}
