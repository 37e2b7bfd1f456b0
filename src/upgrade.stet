// Carries a download over to another edition. Its files and pieces have other numbers there, so a
// byte is known by its file's path and its offset in that file.
part of download

// Takes a download as it was saved in `gap.from`, and returns it as it is in `gap.to`.
pub fn Download.upgraded(take self, gap: Gap) -> Download {
  shift = Shift { from: gap.from.layout(), to: gap.to.layout(), origins: gap.origins() }
  before = @migrated(shift.from)
  numbers = gap.from.numbers_in(gap.to)
  Download {
    selection: Selection { ranking: before.ranking().filter_map(file => numbers[file]) },
    holdings: Holdings {
      verified: shift.carry_verified(before.holdings.verified),
      set_apart: shift.carry_apart(before.parts_apart(shift.from)),
    },
  }
}

fn Download.parts_apart(self, layout: Layout) -> PartSet {
  var parts = PartSet.of(layout, @wanted_or_verified(layout), excepted: @ranking())
  parts.add_all(@holdings.set_apart)
  parts
}

// `origins` has the old number of each new file that's unchanged.
data Shift { from: Layout, to: Layout, origins: List<Size?> }

// Returns the old pieces that a new part's bytes lay in, given its file's old number.
fn Shift.sources_of(self, piece: Size, file: Size, origin: Size) -> Span {
  part = @to.part(piece, file)
  start = @from.files[origin].start + part.offset
  Span { start: start / @from.piece_size, end: (start + part.size).ceil_div(@from.piece_size) }
}

// Returns the new pieces whose bytes are all unchanged, and all lay in these old pieces.
fn Shift.carry_verified(self, verified: BitSet) -> BitSet {
  var carried = BitSet.new()
  _ = carried.add_range(0, @to.piece_count())
  for file in 0..@to.files.size {
    pieces = @to.pieces_of(file)
    for piece in pieces.start..pieces.end {
      is_carried = @origins[file] is some(origin)
        and not @sources_of(piece, file, origin).any(source => not verified.has(source))
      if not is_carried { carried.remove(piece) }
    }
  }

  carried
}

// Returns the new parts of unchanged files that have a byte of any of these old parts.
fn Shift.carry_apart(self, apart: PartSet) -> PartSet {
  var carried = PartSet.new()
  for file in 0..@to.files.size {
    origin = @origins[file] else continue
    pieces = @to.pieces_of(file)
    for piece in pieces.start..pieces.end {
      if @sources_of(piece, file, origin).any(source => apart.has(@from, source, origin)) {
        carried.add(@to, piece, file)
      }
    }
  }

  carried
}
